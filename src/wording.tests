import ./sample { hear }

expect without_marks(words(" Save,  FILE. ")) == ["save", "file"]
expect without_marks(words("line 1.5")) == ["line", "1.5"]
expect without_marks(words("a-b -c—5 (-6)...#7,8,d")) == ["a-b", "c", "5", "-6", "7,8", "d"]

// The ways in which a recognizer may dress up some words.
fn punctuated(plain: Str) -> List<Text> {
  var forms: List<Text> = ["\"{plain}.\"", "“{plain}”", "'{plain}'", "« {plain} »"]
  for mark in [".", ",", ";", ":", "!", "?", "...", "…"] {
    for gap in [mark, " {mark}"] {
      forms.append([plain + gap, plain.replace(" ", "{gap} "), "{mark} {plain}"])
    }
  }

  forms
}

test "a recognizer's punctuation never changes what's meant, outside dictation" {
  plain = each(
    "scratch that",
    "choose two",
    "save file",
    "undo that",
    "go to line forty two",
    "declare user count",
    "describe that",
    "rename time to live to expiry",
    "delete line 5",
    "good morning",
  )
  for form in punctuated(plain) { expect hear([(form, 0.9)]) == hear([(plain, 0.9)]) }
}

const sayings: List<Text> = [
  "scratch that",
  "choose two",
  "delete that",
  "delete line twenty-one",
  "delete line 1,204 then undo that",
  "rename time to live to expiry and then save file",
  "describe if-then-save",
  "declare a b c d e f g h i j k l then save",
  "good morning",
]

table Pause | mark: Str {
  no_mark   | " "
  comma     | ","
  em_dash   | "—"
  en_dash   | "–"
  hyphen    | "-"
  hyphens   | "--"
  rule      | "----"
  ellipsis  | "…"
  points    | "..."
  more      | "....."
}

table Spacing | form: Str {
  apart       | " _ "
  trailing    | "_ "
  leading     | " _"
  tight       | "_"
}

// Writes a pause before `next`, unless it would be a hyphen inside a word, or start a number.
fn write_pause(pause: Pause, spacing: Spacing, next: Str) -> Text {
  joins_words = pause is :hyphen and spacing is :tight
  starts_number = pause is :hyphen | :em_dash | :en_dash | :comma
    and spacing is :leading
    and next.get(0) is some('0'..='9')
  if joins_words or starts_number { " " } else { spacing.form.replace("_", pause.mark) }
}

// Puts the pauses before each word in turn, and after the last.
fn with_pauses(plain: Str, pauses: [(Pause, Spacing)]) -> Text {
  var text = ""
  for at, word in "{plain} ".split(' ') {
    (pause, spacing) = pauses[at % pauses.size]
    text.add(write_pause(pause, spacing, word) + word)
  }

  text
}

test "no way to write a pause changes what's meant" {
  pause = (each(Pause.all), each(Spacing.all))
  for plain in sayings {
    expect hear([(with_pauses(plain, [pause]), 0.9)]) == hear([(plain, 0.9)])
  }
}

test "no mix of pauses changes what's meant" (pauses: List<(Pause, Spacing)>) {
  if pauses.is_empty() { return }
  for plain in sayings {
    expect hear([(with_pauses(plain, pauses), 0.9)]) == hear([(plain, 0.9)])
  }
}

test "brackets and a number sign are ignored as quotes are, even beside a pause" {
  form = each("“_”", "(_)", "[_]", "\{_}", "#_", "(\"#_\").", "( _ )", "# _")
  gap = each(" ", "—", "...", "- ", ",")
  for plain in sayings {
    said = plain.words().map(word => form.replace("_", word)).join(gap)
    expect hear([(said, 0.9)]) == hear([(plain, 0.9)])
  }
}

test "that is never a variable, whatever marks surround it" {
  marks = "!\"#$%&'()*+,-./:;<=>?@[\\]^_`\{|}~—–…¿。•“（"
  before = each(marks.char_list())
  for after in marks.chars {
    for said in ["delete {before}that{after}", "delete {before} that {after}"] {
      expect hear([(said, 0.9)]) == hear([("delete that", 0.9)])
    }
  }
}

table Keystroke | text: Str {
  letter        | "a"
  accented      | "E\u{301}"
  digit         | "5"
  joiner        | "then"
  space         | " "
  tab           | "\t"
  line_break    | "\n"
  return_key    | "\r"
  fixed_space   | "\u{a0}"
  point         | "."
  comma         | ","
  quote         | "\""
  hyphen        | "-"
  dash          | "—"
  ellipsis      | "…"
  bracket       | "("
  hash          | "#"
}

// Returns each text that the last step may insert. `phrase` is added to the grammar.
fn dictations(said: Str, phrase: Str) -> List<Text> {
  :command(steps) = hear([(said, 0.9)], [sample.command("extra", phrase)]) else return []
  steps[steps.size - 1].parses.filter_map(parse => {
    slot = try parse.slots.last()
    if slot.label == "rest" and slot.content is :value(:text(text)) { copy text } else { none }
  })
}

test "what she dictates arrives as it was written" (keys: List<Keystroke>, other: Text) {
  (phrase, start) = each(
    (`write {rest:text}`, "Write"),
    (`write {rest:text}`, "save,\nthen “write”..."),
    (`write : {rest:text}`, "write :"),
    (`at {line:number} {rest:text}`, "at 12,"),
  )
  text = keys.map(key => key.text).join("") + each("", other.first_bytes(1000))
  typed = text.trim_chars(" ")
  expect dictations("{start} {text}", phrase) == if typed == "" { [] } else { [typed] }
}

test "a phrase that's only dictation takes the whole transcript" {
  text = each("\n", "\ta  b\n", "- a", "(a)—b, ...")
  expect dictations(" {text} ", `{rest:text}`) == [text]
}
