# Reviews

## 2027-01-07, of b16ea57

I played the editor against the built server, with the sample grammar and one transcript at 0.9
unless it says otherwise. I tried about 100 edge cases of names, numbers, punctuation, chains and the
floor, and 30,000 drawn texts in odd Unicode. I ran 20,000 drawn utterances with and without their
faint transcripts, and 1,500 conversations answered in random order. I also tried the time limits,
bad and cut-off lines, 900 editors at once, 50,000 names and 1,000 commands. There was no panic, and
no fault in order, waiting, scratching or the floor. All four bugs are in how words are read.

### Bugs, worst first

1. **"That" beside a dash or an ellipsis is taken for a variable, which is destroyed unasked.**
   - Input: the names are `size` and `that`. "Describe size" works, with the subject `size`. Then
     she says "Delete that—". "Delete - that", "Delete ...that" and "Rename that - to total" go the
     same way.
   - Right answer: it acts on `size`, as "Delete that." and "Delete … that" do. NOTES.md says that a
     name slot can't take "that" for a variable called `that`, and that punctuation in a spoken name
     counts as a space.
   - What it did: it sent `delete` (or `rename`) of `that`, with no choice. With the names `size`
     and `chat`, "Describe that—" described `chat`.

2. **A new name loses her decimal point, and so gets another number.**
   - Input: "rename timeout 1.5 to delay 1.5", with the name `timeout1_5`.
   - Right answer: a name that keeps 1.5, such as `delay1_5`, or else a question first. Rule 7 says
     that a number spoken in a name never means another, and README.md doesn't except new names. The
     owner has said of `timeout15` and `alpha5`, "Those aren't my numbers" (9b7a7ab), though that
     was about finding names.
   - What it did: it renamed `timeout1_5` to `delay15`, unasked. "Declare alpha .5" made `alpha5`,
     and "new constant alpha .5" made `ALPHA_5`.

3. **Dictation loses its line breaks and spacing, with no warning.**
   - Input: the transcript `"type # old\nreturn total"`, with a line break, as some recognizers
     write for "new line".
   - Right answer: it inserts `"# old\nreturn total"`. README.md says that a `text` slot takes "the
     rest of the transcript", and neither it nor NOTES.md says that spacing is changed.
   - What it did: it inserted `"# old return total"`, which puts the code inside the comment. Tabs,
     runs of spaces and no-break spaces also became one space.

4. **A close name can still change her number.** This is minor, since she's asked before it's
   destroyed.
   - Input: "describe itemEight" or "describe itemeight" with only `itemEighty`, "describe item
     sixty" with only `itemSixth`, or "describe test ２１" (full-width digits) with only `test２２`.
   - Right answer: `unknown_name`, as for "item eight". See rule 7, and README.md's "A close name
     never changes a number that she said".
   - What it did: it described that name each time.

### For the owner to decide

I saw each of these. They follow the written rules or a stated limit, but could hurt.

- **A missed "scratch that" lets a deletion run.** While "delete size" waits for names, "scratch
  that" at 0.19 is `too_faint`, as the ticket asks, and "Scratch that—" at 0.9 is `not_understood`.
  `size` is then deleted unasked. Should a dash be ignored, as a period is?
- **A missed command doesn't stop the next.** "Go to line ten" at 0.19 is dropped, and "type hello"
  straight after it types wherever the cursor was.
- **A correction in the same breath becomes a name.** "Rename size to total scratch that" renames
  `size` to `totalScratchThat`, unasked.
- **A transcript that isn't understood can destroy something.** "Delete size then blah" at 0.9,
  beside "describe size then save" at 0.5, deletes `size` unasked and saves.
- **A sign or a slash in a number is dropped.** "Delete offset -1" deletes `offset1` unasked, even
  beside `offsetMinus1`. "Delete ratio 1/2" deletes `ratio12`.
- **The stated limits on names destroy unasked.** "Delete sha 256" deletes `sha256` beside
  `shaTwoFiftySix`, "delete item 21" deletes `item21` beside `itemtwentyone`, and "delete layer eleven
  twenty eight" deletes `layer_1_128`. "Delete if then save" deletes `if` beside `ifThenSave`. The
  owner has accepted these. One that README.md doesn't list: "delete item one hundred and one" deletes
  `item101` beside `itemOneHundredOne`, though "delete item 101" asks about both.
- **A name slot can block a fixed phrase.** If the grammar has both "copy that" and
  "copy {name:name}", then "copy that" is dropped as `nothing_to_refer_to` when there's no subject.
- **Contrived input is costly, as README.md says.** A name of 400,000 words held up another editor
  for two seconds. A backlog of 88 renames with 4,000-letter words cut off its own connection, with no
  `closing`.

## 2027-01-07, second review, of d014d6f

The code is as it was for the review above, so I looked where that one didn't: other grammars, the
places where slots and steps meet, and deadlines under load. I tried about 180 cases on the built
server, with the sample grammar and one transcript at 0.9 unless it says otherwise.

These found no fault, and nothing panicked:
- With no floor, 60,000 drawn messages got the same replies as from the build before it (b42724a).
- In 6,000 drawn utterances, giving the transcripts or the names twice changed no reply, and reversing
  them never changed what was destroyed unasked.
- Memory stayed at 3 MB over 60,000 chains on one connection.
- Names that arrived while the server was stalled were still taken. I also tried a half-closed
  connection, repeated JSON fields, a grammar cut short, and the largest numbers.

### Bugs, worst first

1. **A dash or an ellipsis hides a joiner, and the next command becomes part of a new name.**
   - Input: "Rename size to total—then save.", with the name `size`. "Total…then save" and
     "total ...then save" go the same way.
   - Right answer: a chain that renames `size` to `total` and saves, as for "total — then save" and
     "total… then save", or else no action. NOTES.md says that punctuation in a spoken name counts as
     a space, and `totalThenSave` is the very fault that the owner asked chains to mend (0f85675).
   - What it did: it renamed `size` to `totalThenSave`, unasked, and didn't save. "Rename size to
     total and — then save" renamed it to `totalAnd`.

2. **A dash hides a toss-up, and a variable is deleted unasked.**
   - Input: "Delete line five — then save.", with the name `lineFive`. "Delete line five—" goes the
     same way, and so does "Delete line #5" with `line5`.
   - Right answer: a choice between deleting the variable and deleting line 5, as for "Delete line
     five, then save." She said the same words, so rule 3 applies. The owner has asked for that choice
     (9b7a7ab, case 4).
   - What it did: it deleted the variable, with no choice.

3. **A number is cut in two where slots meet, so she gets another number's name.**
   - Input: the grammar also has a harmless "comment {name:name} {note:text}". She says "comment test
     twenty one is flaky", with the names `test21`, `test20`.
   - Right answer: `test21` and "is flaky", as for "comment test 21 is flaky". See rule 7. Even as a
     tie, NOTES.md gives it to the editor's first name.
   - What it did: it sent `test20` and "one is flaky". If the command is destructive and only `test20`
     is in scope, it sent that unasked. The tie rule fails without numbers too: "comment user count is
     stale", with `userCount`, `user`, sent `user` and "count is stale".

4. **Three small ones**, which few users would meet.
   - **The editor can get less than its five seconds.** With the joiner ";", one utterance has
     "describe size" at 0.9, and 31 transcripts at 0.5 of "describe size" and 4,000 " ;". Names sent
     3.5 s after `ask_for_names` should be taken. It was dropped as `names_timed_out`, which came
     2.3 s after the question when I timed it.
   - **Marks count toward a slot's 12 words.** "Declare u , s , e , r , i , d , s" has seven words,
     and NOTES.md says that a mark by itself is ignored. It was `not_understood`, though it works with
     each comma straight after its letter.
   - **Case matters for a Turkish ı.** "New constant ışık" made `IŞIK`. "Describe ışık" should find
     that, since a name matches "whatever its case", but it was `unknown_name`. "Delete ışık", with
     `IŞIK`, `ışık`, deleted the second unasked.

### For the owner to decide

I saw each of these too. They follow the written rules or a stated limit, but could hurt.

- **A chain can destroy what no transcript asked it to.** "Describe total then delete that" at 0.9,
  beside "describe size then save" at 0.6, with only the name `size`, describes `size` and then
  deletes it unasked. Should a subject be doubtful if a likelier transcript named something else?
- **A much less likely deletion runs if the likeliest transcript comes to nothing.** "Delete size" at
  0.46 runs unasked beside "don't delete size" at 0.9, or beside "describe total" at 0.9 with no
  `total` in scope.
- **"Scratch that" with a correction cancels nothing.** While "delete size" waits for names, "scratch
  that then delete sizes" is `not_understood`, and `size` is then deleted.
- **A number that's partly in digits becomes another.** "Delete test twenty 1" deletes `test201`
  unasked, even beside `test21`.
- **Rule 8 doesn't cover "point" or ordinals**, and README.md doesn't list that limit. "Delete timeout
  1.5" deletes `timeout1_5` beside `timeoutOnePointFive`, and "delete timeout one point five" deletes
  the other. "Delete item 2nd" deletes `item2nd` beside `itemSecond`. None of them asks.
- **Symbols don't tell names apart.** With only `operator+` in scope, "delete operator ==" deletes it
  unasked. "Delete c++" deletes `c`.
- **A new name can come out wrong, unasked.** If the recognizer writes "rename size to userCount", it
  becomes `usercount`, and "new constant maxSize" makes `MAXSIZE`. "Rename size to that" makes a
  variable called `that`, and "rename size to 5" makes `5`.
- **A curly apostrophe misses a phrase.** With "what's {name:name}" in the grammar, "what’s size" is
  `not_understood`.
- **One long dictation can end the connection.** With "document {owner:pascal} {method:camel}
  {param:camel} {note:text}", ten transcripts of about 8,000 bytes of plain words ran it out of
  memory, with no `closing`. Ten of 2,000 bytes were fine.
