// The sample grammar, and the ways in which the tests vary it.
import json
import ./grammar { Definition, Grammar, Source }
import ./intent { Intent }
import ./speech { Transcript }

pub const file: [u8] = embed "../grammar.json"

// The sample's file with one of its fields left out.
pub fn file_without(field: Str) -> Text {
  var tree = json.decode<json.Tree>(file)
  _ = tree.remove(field) else panic("the sample has that field")
  tree.json()
}

// A command to add to the sample.
pub fn command(action: Str, phrase: Str, destructive: Bool = false) -> Definition {
  Definition { action, say: [phrase], destructive, changes_context: true }
}

// The sample with the `extra` commands after its own. It keeps its floor unless it's given another.
pub fn source(extra: [Definition] = [], floor: F64? = none) -> Source {
  var changed = json.decode_strict<Source>(file)
  changed.commands.extend(extra)
  if floor is some(least) { changed.min_confidence = least }
  changed
}

pub fn compiled(extra: [Definition] = [], floor: F64? = none) -> Grammar {
  grammar.compile(source(extra, floor))
}

pub fn transcripts(heard: [(Str, F64)]) -> List<Transcript> {
  heard.map(((text, confidence)) => Transcript { text, confidence })
}

// Returns what an utterance is taken for. Nothing is faint unless there's a `floor`.
pub fn hear(heard: [(Str, F64)], extra: [Definition] = [], floor: F64 = 0.0) -> Intent {
  intent.recognize(compiled(extra, floor), transcripts(heard))
}
