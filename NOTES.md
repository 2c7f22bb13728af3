# Notes

## Rules that must always hold
1. My actions happen in the order that I spoke them, and none happens twice.
2. A command that depends on an earlier one doesn't run until that one has worked. A step of a chain
   depends on every step before it.
3. Chained or not, nothing is destroyed unasked if there are two equally good readings, or if another
   transcript leads its own by more than 0.05. That goes even for doubt that "that" carries over from
   an earlier command. Within the limits that README.md gives, a spelled-out name and one with digits
   are equally good if both fit, whether the recognizer wrote my number in words or in digits.
4. "Scratch that" cancels all that's left of my latest unfinished utterance, and nothing else. What
   it cancels never runs.
5. Nothing that I say vanishes: chained or not, each number gets exactly one final reply.
6. A command only names something that my editor told the server about.
7. A number that I speak in a name means that number, and never another. This has the limits that
   README.md gives.
8. Nothing is ever done or offered that only a faint transcript asked for.
9. What I dictate arrives as the recognizer wrote it.
10. Outside dictation, a pause between my words never changes what's done, whether it's written as a
    comma, a dash or an ellipsis. README.md says when such a mark isn't a pause.

## Other rules that a user would notice

### Ties
- A tie between harmless readings goes to the higher score, and then to the first transcript, the
  first command and phrase in the grammar and the editor's first name, comparing `name` slots from the
  left. A choice lists them in that order too. "That" has its subject's place among the editor's names,
  or comes last if that isn't listed.
- Against a built-in phrase, a chain is as likely as its likeliest understood transcript, even if a
  step has a reading from a likelier one.

### Waiting, scratching and "that"
- An utterance waits, and is waited for, as any of its transcripts would be, however unlikely, except
  for those that are faint or were set aside.
- "Scratch that" passes over an utterance that wasn't understood, and cancels the one before it if
  that's still unfinished.
- "That" never reaches back past the command before. It means nothing if that one failed, was
  scratched, wasn't understood or had no subject. It also means nothing after a "scratch that" which
  may have been a command: one was about as likely, even a faint one, or some transcript was more than
  twice as likely.

### Phrases, joiners and dictation
- A phrase needs each dash, bracket or "#" that it has, as in "ls -l" or "#define". It only needs a
  quote, an ellipsis or sentence punctuation that's apart from the word before it, and that isn't a
  quote around a word.
- A joiner starts at its own first word, so a mark before it stays with the piece before. A joiner may
  itself be a mark. A quote, an ellipsis or sentence punctuation then has to be apart from the word
  before it, but a dash needn't be, so with the joiner "—", "save—undo" is a chain.
- A joiner at the very end leaves an empty piece, which counts as a piece and never fits.
- A transcript is cut after a built-in phrase that a command's phrase also takes, and so isn't
  understood.
- Only pauses and closing marks are joined to the word before dictation. So "type—(a)" inserts "(a)",
  and "type—# a" inserts "# a".

### Names and numbers
- Punctuation in a spoken name counts as a space, as in "utf-eight", except for a minus, or a point
  straight before a digit. So "1 .5" is read as "1.5", but "1. 5" and "1 . 5" as "1 5". Curly quotes,
  long dashes and "…" are separators in any name, and are left out of a new one.
- Such a point starts her number unless it follows one, in digits or in words. So "alpha.5" is only
  close to `alpha5`. "1 .5" and "one .5" are each one number, which slots don't split, and "gain one .5"
  matches `gain1_5` exactly. In a new name the point has to follow a digit, so "gain 1 .5" makes
  `gain1_5`, and "alpha.5" and "gain one .5" are refused.
- The separator in `gain_1_125` counts as the one for her point, so "gain 1.125" matches it exactly,
  as "gain 1,125" does.
- A wrong letter isn't forgiven in digits that she said, but may turn another word into a number. So
  "item 2" doesn't find `item`, but "item for" finds `itemFour`.
- A leading zero only counts after a point or another number: "agent 007" also matches `agent7`, but
  "20 07" is 2007 and never 207.
- Only a `number` slot takes commas, so "choose 1,000" isn't a built-in phrase.

### The connection
- Names and outcomes that the server isn't waiting for are ignored.
- A choice and an idle connection stay open for any length of time. A pause of 10 seconds in the
  middle of a line closes the connection.
- A connection that needs over 256 MiB, or 10 seconds of work at a stretch, is cut off with no
  `closing`.
- An unknown field in a message or in the grammar is an error.
