# Reviews

## 2027-01-07, of b16ea57

I played the editor against the built server, with the sample grammar and one transcript at 0.9
unless it says otherwise. I tried about 100 edge cases of names, numbers, punctuation, chains and the
floor, and 30,000 drawn texts in odd Unicode. I ran 20,000 drawn utterances with and without their
faint transcripts, and 1,500 conversations answered in random order. I also tried the time limits,
bad and cut-off lines, 900 editors at once, 50,000 names and 1,000 commands. There was no panic, and
no fault in order, waiting, scratching or the floor. All four bugs are in how words are read.

### Bugs, worst first

1. **"That" beside a dash or an ellipsis is taken for a variable, which is destroyed unasked.**
   - Input: the names are `size` and `that`. "Describe size" works, with the subject `size`. Then
     she says "Delete that—". "Delete - that", "Delete ...that" and "Rename that - to total" go the
     same way.
   - Right answer: it acts on `size`, as "Delete that." and "Delete … that" do. NOTES.md says that a
     name slot can't take "that" for a variable called `that`, and that punctuation in a spoken name
     counts as a space.
   - What it did: it sent `delete` (or `rename`) of `that`, with no choice. With the names `size`
     and `chat`, "Describe that—" described `chat`.

2. **A new name loses her decimal point, and so gets another number.**
   - Input: "rename timeout 1.5 to delay 1.5", with the name `timeout1_5`.
   - Right answer: a name that keeps 1.5, such as `delay1_5`, or else a question first. Rule 7 says
     that a number spoken in a name never means another, and README.md doesn't except new names. The
     owner has said of `timeout15` and `alpha5`, "Those aren't my numbers" (9b7a7ab), though that
     was about finding names.
   - What it did: it renamed `timeout1_5` to `delay15`, unasked. "Declare alpha .5" made `alpha5`,
     and "new constant alpha .5" made `ALPHA_5`.

3. **Dictation loses its line breaks and spacing, with no warning.**
   - Input: the transcript `"type # old\nreturn total"`, with a line break, as some recognizers
     write for "new line".
   - Right answer: it inserts `"# old\nreturn total"`. README.md says that a `text` slot takes "the
     rest of the transcript", and neither it nor NOTES.md says that spacing is changed.
   - What it did: it inserted `"# old return total"`, which puts the code inside the comment. Tabs,
     runs of spaces and no-break spaces also became one space.

4. **A close name can still change her number.** This is minor, since she's asked before it's
   destroyed.
   - Input: "describe itemEight" or "describe itemeight" with only `itemEighty`, "describe item
     sixty" with only `itemSixth`, or "describe test ２１" (full-width digits) with only `test２２`.
   - Right answer: `unknown_name`, as for "item eight". See rule 7, and README.md's "A close name
     never changes a number that she said".
   - What it did: it described that name each time.

### For the owner to decide

I saw each of these. They follow the written rules or a stated limit, but could hurt.

- **A missed "scratch that" lets a deletion run.** While "delete size" waits for names, "scratch
  that" at 0.19 is `too_faint`, as the ticket asks, and "Scratch that—" at 0.9 is `not_understood`.
  `size` is then deleted unasked. Should a dash be ignored, as a period is?
- **A missed command doesn't stop the next.** "Go to line ten" at 0.19 is dropped, and "type hello"
  straight after it types wherever the cursor was.
- **A correction in the same breath becomes a name.** "Rename size to total scratch that" renames
  `size` to `totalScratchThat`, unasked.
- **A transcript that isn't understood can destroy something.** "Delete size then blah" at 0.9,
  beside "describe size then save" at 0.5, deletes `size` unasked and saves.
- **A sign or a slash in a number is dropped.** "Delete offset -1" deletes `offset1` unasked, even
  beside `offsetMinus1`. "Delete ratio 1/2" deletes `ratio12`.
- **The stated limits on names destroy unasked.** "Delete sha 256" deletes `sha256` beside
  `shaTwoFiftySix`, "delete item 21" deletes `item21` beside `itemtwentyone`, and "delete layer eleven
  twenty eight" deletes `layer_1_128`. "Delete if then save" deletes `if` beside `ifThenSave`. The
  owner has accepted these. One that README.md doesn't list: "delete item one hundred and one" deletes
  `item101` beside `itemOneHundredOne`, though "delete item 101" asks about both.
- **A name slot can block a fixed phrase.** If the grammar has both "copy that" and
  "copy {name:name}", then "copy that" is dropped as `nothing_to_refer_to` when there's no subject.
- **Contrived input is costly, as README.md says.** A name of 400,000 words held up another editor
  for two seconds. A backlog of 88 renames with 4,000-letter words cut off its own connection, with no
  `closing`.
