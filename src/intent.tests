import ./sample { hear }

expect hear([("Scratch that!", 0.9)]) is :scratch(false)
expect hear([("scratch the", 0.9), ("scratch that", 0.1)]) is :scratch(true)
expect hear([("scratch that one", 0.9)]) is :not_understood
expect hear([("type scratch that", 0.9)]) is :command(_)

test "scratch that wins unless a command is clearly likelier" {
  expect hear([("delete hat", 0.5), ("scratch that", 0.45)]) is :scratch(true)
  expect hear([("delete hat", 0.5), ("scratch that", 0.44)])
      is :command([Sifted { parses: [parse], .. }])
    and not parse.is_guess
}

test "a command that's no likelier than scratch that is a guess" {
  heard = hear([("delete hat", 0.4), ("delete cat", 0.3), ("scratch that", 0.3)])
  expect heard is :command([Sifted { parses: [hat, cat], .. }])
    and not hat.is_guess
    and cat.is_guess
}

test "a built-in phrase competes with a chain's likeliest understood transcript" {
  expect hear([("save then undo", 0.5), ("scratch that", 0.45)]) is :scratch(true)
  expect hear([("save then undo", 0.5), ("scratch that", 0.44)]) is :command([_, _])
  expect hear([("save then undo", 0.45), ("choose one", 0.5)]) is :unclear
  expect hear([("save then under", 0.6), ("scratch that", 0.45)]) is :scratch(false)
  expect hear([("save then under", 0.6), ("save then undo", 0.5), ("scratch that", 0.45)])
    is :scratch(true)
}

expect hear([("Choose three.", 0.9)]) is :choose(3)
expect hear([("choose none", 0.9)]) is :choose(0)
expect hear([("choose 1,000", 0.9)]) is :not_understood
expect hear([("choose to", 0.5), ("choose 2", 0.5)]) is :choose(2)
expect hear([("choose one", 0.6), ("choose none", 0.4)]) is :choose(1)

test "an option isn't chosen on a toss-up or a long shot" {
  expect hear([("choose one", 0.52), ("choose none", 0.48)]) is :unclear
  expect hear([("choose one", 0.52), ("line one", 0.48)]) is :unclear
  expect hear([("choose one", 0.48), ("line one", 0.52)]) is :unclear
  expect hear([("shoes on", 0.9), ("choose one", 0.1)]) is :unclear
  expect hear([("choose one", 0.52), ("scratch that", 0.48)]) is :scratch(false)
}

test "a faint built-in phrase is never carried out, and never stops a command" {
  said = each("scratch that", "choose one")
  expect hear([(said, 0.19), ("good morning", 0.3)], floor: 0.2) is :too_faint
  expect hear([(said, 0.19), ("delete hat", 0.2)], floor: 0.2)
      is :command([Sifted { parses: [parse], .. }])
    and parse.is_guess
}

test "a faint transcript is still a rival to a built-in phrase" {
  rival = each("choose two", "scratch that", "line one")
  expect hear([(rival, 0.19), ("choose one", 0.24)], floor: 0.2) is :unclear
  expect hear([(rival, 0.19), ("choose one", 0.241)], floor: 0.2) is :choose(1)
  expect hear([("choose won", 0.19), ("choose one", 0.2)], floor: 0.2) is :choose(1)
  expect hear([(rival, 0.19), ("scratch that", 0.2)], floor: 0.2) == :scratch(rival == "line one")
}

const built_in_phrases: List<Text> = [
  "scratch that", "Scratch that.", "choose two", "Choose 3", "choose none", "choose for",
]

test "no phrase in the grammar changes what a built-in one means, or how it competes" {
  said = each(built_in_phrases)
  phrase = each(
    said,
    `choose {what:name}`,
    `choose {option:number}`,
    `scratch {words:text}`,
    `{verb:camel} that`,
  )
  extra = sample.command("extra", phrase, destructive: true)
  for rival in built_in_phrases + ["save", "good morning"] {
    for confidence in [0.0, 0.39, 0.4, 0.45, 0.46, 0.9] {
      transcripts: List<(Str, F64)> = [(said, 0.4), (rival, confidence)]
      expect hear(transcripts, [extra]) == hear(transcripts)
    }
  }
}

test "a catch-all phrase takes the other transcripts, and never a built-in one" {
  (said, phrase) = (each(built_in_phrases), each(`{words:text}`, `{name:name}`, `{name:snake}`))
  catch_all = sample.command("extra", phrase, destructive: true)
  expect hear([(said, 0.9)], [catch_all]) == hear([(said, 0.9)])
  expect hear([(said, 0.5), ("shoes too", 0.48)], [catch_all]) is :unclear | :scratch(true)
  expect hear([(said, 0.5), ("shoes too", 0.9)], [catch_all])
    == hear([("shoes too", 0.9)], [catch_all])
  expect hear([("{said} again", 0.9)], [catch_all]) is :command([Sifted { parses: [_], .. }])
}

// The ways in which a recognizer may dress up some words.
fn punctuated(plain: Str) -> List<Text> {
  var forms: List<Text> = ["\"{plain}.\"", "“{plain}”", "'{plain}'", "« {plain} »"]
  for mark in [".", ",", ";", ":", "!", "?", "...", "…"] {
    for gap in [mark, " {mark}"] {
      forms.append([plain + gap, plain.replace(" ", "{gap} "), "{mark} {plain}"])
    }
  }

  forms
}

test "a recognizer's punctuation never changes what's meant, outside dictation" {
  plain = each(
    "scratch that",
    "choose two",
    "save file",
    "undo that",
    "go to line forty two",
    "declare user count",
    "describe that",
    "rename time to live to expiry",
    "delete line 5",
    "good morning",
  )
  for form in punctuated(plain) { expect hear([(form, 0.9)]) == hear([(plain, 0.9)]) }
}

const sayings: List<Text> = [
  "scratch that",
  "choose two",
  "delete that",
  "delete line twenty-one",
  "delete line 1,204 then undo that",
  "rename time to live to expiry and then save file",
  "describe if-then-save",
  "declare a b c d e f g h i j k l then save",
  "good morning",
]

table Pause | mark: Str {
  no_mark   | " "
  comma     | ","
  em_dash   | "—"
  en_dash   | "–"
  hyphen    | "-"
  hyphens   | "--"
  rule      | "----"
  ellipsis  | "…"
  points    | "..."
  more      | "....."
}

table Spacing | form: Str {
  apart       | " _ "
  trailing    | "_ "
  leading     | " _"
  tight       | "_"
}

// Writes a pause before `next`, unless it would be a hyphen inside a word, or start a number.
fn write_pause(pause: Pause, spacing: Spacing, next: Str) -> Text {
  joins_words = pause is :hyphen and spacing is :tight
  starts_number = pause is :hyphen | :em_dash | :en_dash | :comma
    and spacing is :leading
    and next.get(0) is some('0'..='9')
  if joins_words or starts_number { " " } else { spacing.form.replace("_", pause.mark) }
}

// Puts the pauses before each word in turn, and after the last.
fn with_pauses(plain: Str, pauses: [(Pause, Spacing)]) -> Text {
  var text = ""
  for at, word in "{plain} ".split(' ') {
    (pause, spacing) = pauses[at % pauses.size]
    text.add(write_pause(pause, spacing, word) + word)
  }

  text
}

test "no way to write a pause changes what's meant" {
  pause = (each(Pause.all), each(Spacing.all))
  for plain in sayings {
    expect hear([(with_pauses(plain, [pause]), 0.9)]) == hear([(plain, 0.9)])
  }
}

test "no mix of pauses changes what's meant" (pauses: List<(Pause, Spacing)>) {
  if pauses.is_empty() { return }
  for plain in sayings {
    expect hear([(with_pauses(plain, pauses), 0.9)]) == hear([(plain, 0.9)])
  }
}

test "brackets and a number sign are ignored as quotes are, even beside a pause" {
  form = each("“_”", "(_)", "[_]", "\{_}", "#_", "(\"#_\").", "( _ )", "# _")
  gap = each(" ", "—", "...", "- ", ",")
  for plain in sayings {
    said = plain.words().map(word => form.replace("_", word)).join(gap)
    expect hear([(said, 0.9)]) == hear([(plain, 0.9)])
  }
}

test "that is never a variable, whatever marks surround it" {
  marks = "!\"#$%&'()*+,-./:;<=>?@[\\]^_`\{|}~—–…¿。•“（"
  before = each(marks.char_list())
  for after in marks.chars {
    for said in ["delete {before}that{after}", "delete {before} that {after}"] {
      expect hear([(said, 0.9)]) == hear([("delete that", 0.9)])
    }
  }
}

table Keystroke | text: Str {
  letter        | "a"
  accented      | "E\u{301}"
  digit         | "5"
  joiner        | "then"
  space         | " "
  tab           | "\t"
  line_break    | "\n"
  return_key    | "\r"
  fixed_space   | "\u{a0}"
  point         | "."
  comma         | ","
  quote         | "\""
  hyphen        | "-"
  dash          | "—"
  ellipsis      | "…"
  bracket       | "("
  hash          | "#"
}

// Returns each text that the last step may insert. `phrase` is added to the grammar.
fn dictations(said: Str, phrase: Str) -> List<Text> {
  :command(steps) = hear([(said, 0.9)], [sample.command("extra", phrase)]) else return []
  steps[steps.size - 1].parses.filter_map(parse => {
    slot = try parse.slots.last()
    if slot.label == "rest" and slot.content is :value(:text(text)) { copy text } else { none }
  })
}

test "what she dictates arrives as it was written" (keys: List<Keystroke>, other: Text) {
  (phrase, start) = each(
    (`write {rest:text}`, "Write"),
    (`write {rest:text}`, "save,\nthen “write”..."),
    (`write : {rest:text}`, "write :"),
    (`at {line:number} {rest:text}`, "at 12,"),
  )
  text = keys.map(key => key.text).join("") + each("", other.first_bytes(1000))
  typed = text.trim_chars(" ")
  expect dictations("{start} {text}", phrase) == if typed == "" { [] } else { [typed] }
}

test "a phrase that's only dictation takes the whole transcript" {
  text = each("\n", "\ta  b\n", "- a", "(a)—b, ...")
  expect dictations(" {text} ", `{rest:text}`) == [text]
}
