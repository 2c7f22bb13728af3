# Notes

## Open questions about the spec
- **Should "rename size to that then save" be refused?** Here it's cut at "then" and isn't understood.
  A new name's slot doesn't take "that" alone, so by the letter of the rule for cutting there would be
  no cut, and `size` would be renamed to `thatThenSave` unasked. The cost is that no new name can start
  with "that" and a joiner.
- **Should a refused new name still cast doubt on another way to divide the words?** Here it doesn't,
  since it's no reading. With `time` and `timeToLive` in scope, "rename time to live to 2" renames
  `time` to `liveTo2` unasked.

## Rules that must always hold
1. My actions happen in the order that I spoke them, and none happens twice.
2. A command that depends on an earlier one doesn't run until that one has worked.
3. Chained or not, nothing is destroyed on a toss-up: if there are two equally good readings, I'm
   asked first. That goes even for one that "that" carries over from an earlier command.
4. "Scratch that" cancels all that's left of my latest unfinished utterance, and nothing else. What
   it cancels never runs.
5. Nothing that I say vanishes: chained or not, each number gets exactly one final reply.
6. A command only names something that my editor told the server about.
7. A number that I speak in a name means that number, and never another. This has the limits that
   README.md gives.
8. If a spelled-out name and one with digits both fit, I'm asked before either is destroyed, whether
   the recognizer wrote my number in words or in digits. This has the limits that README.md gives.
9. No step of a chain runs unless every step before it has worked.
10. Nothing is ever done or offered that only a faint transcript asked for.
11. With no floor, no transcript is faint, so the floor changes no reply.
12. What I dictate arrives as the recognizer wrote it.
13. Outside dictation, a pause between my words never changes what's done, whether it's written as a
    comma, a dash or an ellipsis. README.md says when such a mark isn't a pause.
14. Nothing is destroyed unasked on a transcript that another leads by more than 0.05, even through
    "that".

## Other rules that a user would notice
- An utterance is finished once its action is sent or it's dropped, so "scratch that" is never an
  undo. It passes over an utterance that wasn't understood, and cancels the one before it if that's
  still unfinished. A chain is unfinished while any of its steps is.
- Two readings are "equally good" if they're within 0.05 on the recognizer's scale of 0 to 1, once
  each confidence is rounded to three places.
- Commands depend on each other as README.md says, and a failure drops the commands that were already
  waiting for it. Later ones run as usual.
- A reading's score is its transcript's confidence, less 0.15 for each name that's only close.
- A phrase needs each dash, bracket or "#" that it has, as in "ls -l" or "#define". It only needs a
  quote, an ellipsis or sentence punctuation that's apart from the word before it, and that isn't a
  quote around a word. If the grammar has both "zoom" and "zoom -", then "zoom -" is a tie.
- Only pauses and closing marks are joined to the word before dictation. So "type—(a)" inserts "(a)",
  and "type—# a" inserts "# a".
- A name matches exactly whatever its case (but for a Turkish ı), separators and spacing, unless a
  separator splits a number, or is missing at her point. Curly quotes, long dashes and "…" are
  separators too, and are left out of a new name.
- Only if no name matches exactly, one is close if she said whole words from it ("count" for
  `userCount`), or four or more letters with one of them wrong, added or missing.
- A wrong letter isn't forgiven in digits that she said, or if it turns one spelled-out number into
  another. So "item 2" doesn't find `item`, but "item for" finds `itemFour`.
- A leading zero only counts after a point or another number: "agent 007" also matches `agent7`, but
  "20 07" is 2007 and never 207.
- Punctuation in a spoken name counts as a space, as in "utf-eight", except for a minus, or a point
  straight before a digit. So "1 .5" is read as "1.5", but "1. 5" and "1 . 5" as "1 5".
- Such a point starts her number unless it follows one, in digits or in words. So "alpha.5" is only
  close to `alpha5`, as "alpha .5" is, but "gain one .5" matches `gain1_5` exactly.
- In a new name, such a point has to follow a digit. So "gain 1 .5" makes `gain1_5`, and "alpha.5" and
  "gain one .5" are refused.
- The separator in `gain_1_125` counts as the one for her point, so "gain 1.125" matches it exactly,
  as "gain 1,125" does.
- Only a `number` slot takes commas, so "choose 1,000" isn't a built-in phrase.
- Two transcripts that lead to the same action aren't a tie.
- A tie between harmless readings goes to the higher score, and then to the first transcript, the
  first command and phrase in the grammar and the editor's first name, comparing `name` slots from the
  left. A choice lists them in that order too. "That" has its subject's place among the editor's names,
  or comes last if that isn't listed.
- "1 .5" and "one .5" are each one spoken number, which a `name` slot and its neighbor don't split.
- A destructive reading is confirmed even with no rival if it's a guess: a name is only close, some
  transcript leads its own by more than 0.05 or is more than twice as likely, a built-in phrase is
  about as likely, so is a transcript that was set aside and whose first piece fits, or it takes a
  doubtful subject as "that". A doubtful subject doesn't lower its score.
- A rival piece that's a built-in phrase makes its step a guess, as it would an utterance.
- A transcript is cut after a built-in phrase that a command's phrase also takes, and so isn't
  understood.
- A faint transcript that's about as likely as a reading makes it a guess if it would lead to a
  different action. That's assumed if it has a name or "that", and none of the others has, since the
  server doesn't ask or wait to find out.
- A faint built-in phrase never stops a command, but makes it a guess if it's about as likely.
- Against a built-in phrase, a chain is as likely as its likeliest understood transcript, even if a
  step has a reading from a likelier one.
- A joiner starts at its own first word, so a mark before it stays with the piece before. A joiner may
  itself be a mark. A quote, an ellipsis or sentence punctuation then has to be apart from the word
  before it, but a dash needn't be, so with the joiner "—", "save—undo" is a chain.
- A joiner at the very end leaves an empty piece, which counts as a piece and never fits.
- "Scratch that" wins unless it's faint or another command leads it by more than 0.05, even if that
  command is destructive. Nothing is destroyed, and she can say the canceled command again.
- "That" means nothing after a command that failed, was scratched, wasn't understood, was too faint
  or had no subject. It never reaches further back, and a name slot can't take it for a variable
  called `that`.
- "That" also means nothing after a "scratch that" which may have been a command: one was about as
  likely, even a faint one, or some transcript was more than twice as likely.
- An utterance waits, and is waited for, as any of its transcripts would be, however unlikely, except
  for those that are faint or were set aside.
- Names and outcomes that the server isn't waiting for are ignored.
- A choice and an idle connection stay open for any length of time. A pause of 10 seconds in the
  middle of a line closes the connection.
- A connection that needs over 256 MiB, or 10 seconds of work at a stretch, is cut off with no
  `closing`.
- An unknown field in a message or in the grammar is an error.
