import json

const sample_grammar: [u8] = embed "../grammar.json"

fn hear(transcripts: [(Str, F64)]) -> Intent {
  recognize(
    grammar.compile(json.decode_strict<grammar.Source>(sample_grammar)),
    transcripts.map(((text, confidence)) => Transcript { text, confidence }),
  )
}

expect hear([("Scratch that!", 0.9)]) is :scratch(false)
expect hear([("scratch the", 0.9), ("scratch that", 0.1)]) is :scratch(true)
expect hear([("scratch that one", 0.9)]) is :not_understood
expect hear([("type scratch that", 0.9)]) is :command(_)

test "scratch that wins unless a command is clearly likelier" {
  expect hear([("delete hat", 0.5), ("scratch that", 0.45)]) is :scratch(true)
  expect hear([("delete hat", 0.5), ("scratch that", 0.44)]) is :command([parse])
    and not parse.is_guess
}

test "a command that's no likelier than scratch that is a guess" {
  heard = hear([("delete hat", 0.4), ("delete cat", 0.3), ("scratch that", 0.3)])
  expect heard is :command([hat, cat]) and not hat.is_guess and cat.is_guess
}

expect hear([("Choose three.", 0.9)]) is :choose(3)
expect hear([("choose none", 0.9)]) is :choose(0)
expect hear([("choose to", 0.5), ("choose 2", 0.5)]) is :choose(2)
expect hear([("choose one", 0.6), ("choose none", 0.4)]) is :choose(1)

test "an option isn't chosen on a toss-up or a long shot" {
  expect hear([("choose one", 0.52), ("choose none", 0.48)]) is :unclear
  expect hear([("choose one", 0.52), ("line one", 0.48)]) is :unclear
  expect hear([("choose one", 0.48), ("line one", 0.52)]) is :unclear
  expect hear([("shoes on", 0.9), ("choose one", 0.1)]) is :unclear
  expect hear([("choose one", 0.52), ("scratch that", 0.48)]) is :scratch(false)
}

// The ways in which a recognizer may dress up some words.
fn punctuated(plain: Str) -> List<Text> {
  var forms: List<Text> = ["\"{plain}.\"", "“{plain}”", "'{plain}'", "« {plain} »"]
  for mark in [".", ",", ";", ":", "!", "?", "...", "…"] {
    for gap in [mark, " {mark}"] {
      forms.append([plain + gap, plain.replace(" ", "{gap} "), "{mark} {plain}"])
    }
  }

  forms
}

test "a recognizer's punctuation never changes what's meant, outside dictation" {
  plain = each(
    "scratch that",
    "choose two",
    "save file",
    "undo that",
    "go to line forty two",
    "declare user count",
    "describe that",
    "rename time to live to expiry",
    "delete line 5",
    "good morning",
  )
  for form in punctuated(plain) { expect hear([(form, 0.9)]) == hear([(plain, 0.9)]) }
}
