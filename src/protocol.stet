// The messages between an editor and the server. Each is one line of JSON.
import json { Json }
import ./actions { Value }
import ./speech { Transcript }

const max_transcripts = 32

pub type Request = utterance(Spoken)
pub Request is Json { tag = :member("type") }

pub type Transcripts = List<Transcript> where it.size <= max_transcripts
pub data Spoken { transcripts: Transcripts }

// In a reply, `utterance` is a place in the spoken sequence, counted from 1 on each connection.
pub type Reply = action(Act) | dropped(Dropped) | closing(Closing)
pub Reply is Json { tag = :member("type") }

pub data Act { utterance: Int, action: Text, arguments: Map<Text, Value> }

pub type DropReason = not_understood
pub data Dropped { utterance: Int, reason: DropReason }

pub type CloseReason = bad_message | line_too_long | too_slow | server_full | shutting_down
pub data Closing { reason: CloseReason, detail: Text? = none }

pub fn Reply.line(self) -> Text { "{json.encode(self)}\n" }
