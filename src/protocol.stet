// The messages between an editor and the server. Each is one line of JSON.
import json { Json }
import ./actions { Action, Value }
import ./speech { Transcript }

const max_transcripts = 32

pub type Request = utterance(Spoken) | names(Names) | choose(Choose) | outcome(Outcome)
pub Request is Json { tag = :member("type") }

pub type Transcripts = List<Transcript> where it.size <= max_transcripts

// `showing` is the number of the choice that was on the screen when she began to speak. Without it,
// a repeated "choose one" could answer a choice that she hasn't seen.
pub data Spoken { transcripts: Transcripts, showing: Int? = none }

// The answer to `ask_for_names`, with the nearest names first.
pub data Names { utterance: Int, names: List<Text> }

// The answer to a `choice`. Its options count from 1, and 0 turns them all down.
pub data Choose { utterance: Int, option: Int }

// The answer to an `action`, once the editor has tried it. `subject` is the name that the action
// was about, which the next command may call "that".
pub data Outcome { utterance: Int, ok: Bool, subject: Text? = none }

// In a reply, `utterance` is a place in the spoken sequence, counted from 1 on each connection.
pub type Reply =
  | chain(Chained)
  | ask_for_names(AskForNames)
  | action(Act)
  | choice(Choice)
  | bad_choice(Choose)
  | chose(Chose)
  | scratched(Scratched)
  | dropped(Dropped)
  | closing(Closing)

pub Reply is Json { tag = :member("type") }

// The steps have `utterance` and the numbers that follow it.
pub data Chained { utterance: Int, steps: Int }

pub data AskForNames { utterance: Int }
pub data Act { utterance: Int, action: Text, arguments: Map<Text, Value> }
pub data Choice { utterance: Int, options: List<Action> }
pub data Chose { utterance: Int, choice: Int, option: Int }
pub data Scratched { utterance: Int, canceled: Int }

pub type DropReason =
  | not_understood
  | too_faint
  | unknown_name
  | nothing_to_refer_to
  | names_timed_out
  | unclear
  | no_such_option
  | declined
  | dependency_failed
  | scratched
  | nothing_to_scratch
  | too_many_open

pub data Dropped { utterance: Int, reason: DropReason }

pub type CloseReason = bad_message | line_too_long | too_slow | server_full | shutting_down
pub data Closing { reason: CloseReason, detail: Text? = none }

pub fn Reply.line(self) -> Text { "{json.encode(self)}\n" }
