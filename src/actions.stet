// What the editor is told to do.
import json { Json }

pub type Value = number(Int) | text(Text)
pub Value is Json { tag = :untagged }
