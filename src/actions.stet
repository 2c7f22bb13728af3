// What the editor is told to do.
import json { Json }

pub type Value = number(Int) | text(Text)
pub Value is Json { tag = :untagged }

// `arguments` has a value for each slot in the phrase that was said.
pub data Action { name: Text, arguments: Map<Text, Value> }
pub Action is Json { name as "action" }
