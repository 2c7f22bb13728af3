# Notes

## Open questions about the spec
- **When is an utterance finished?** Here, once its action has been sent or it has been dropped. So
  "scratch that" is never an undo. It also passes over an utterance that wasn't understood, and
  cancels the one before it if that's still unfinished.
- **How close is "equally good"?** Here, within 0.05 on the recognizer's scale of 0 to 1, since two
  confidences are hardly ever exactly equal.
- **What does a command depend on?** Here, "that" depends on the command before it, and a command
  that needs the names or the cursor depends on the earlier ones that may change them.
- **What if the earlier command doesn't work?** Here, the commands that were waiting for it are
  dropped, because she said them expecting it to work.

## Rules that must always hold
1. My actions happen in the order that I spoke them, and none happens twice.
2. A command that depends on an earlier one doesn't run until that one has worked.
3. Nothing is destroyed on a toss-up: if there are two equally good readings, I'm asked first.
4. "Scratch that" cancels my latest unfinished utterance and no other, and that one never runs.
5. Nothing that I say vanishes: each utterance gets exactly one final reply, with its number.
6. A command only names something that my editor told the server about.
