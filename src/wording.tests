import ./sample { hear }

expect without_marks(tokens(" Save,  FILE. ")) == ["save", "file"]
expect without_marks(tokens("line 1.5")) == ["line", "1.5"]
expect without_marks(tokens("a-b -c—5 (-6)...#7,8,d")) == ["a-b", "c", "5", "-6", "7,8", "d"]

fn kinds(text: Str) -> List<Kind> { tokens(text).map(token => copy token.kind) }

test "a mark's kind says whether it belongs to the word before, and what can ask for it" {
  expect kinds("(Go).") == [:mark("("), :word("go"), :joined_mark(")")]
  expect kinds("“Go”.") == [:mark(none), :word("go"), :joined_mark(none)]
  expect kinds("go—( . “->”")
    == [:word("go"), :joined_mark("—"), :mark("("), :mark("."), :word("->")]
  expect kinds("go\n") == [:word("go"), :final_space]
}

test "the tokens make up the transcript" (text: Text) {
  expect tokens(text).map(token => token.space + token.written).join("") == text.trim_chars(" ")
}

const sayings: List<Text> = [
  "scratch that",
  "choose two",
  "save file",
  "undo that",
  "go to line forty two",
  "declare user count",
  "describe that",
  "delete that",
  "delete line 5",
  "delete line twenty-one",
  "delete line 1,204 then undo that",
  "rename time to live to expiry",
  "rename time to live to expiry and then save file",
  "describe if-then-save",
  "declare a b c d e f g h i j k l then save",
  "good morning",
]

fn means_the_same(said: Str, plain: Str) -> Bool { hear([(said, 0.9)]) == hear([(plain, 0.9)]) }

// What a recognizer may write between two words. Only a pause divides them without a space.
table Punctuation | mark: Str | is_pause: Bool {
  space           | " "       | true
  comma           | ","       | true
  em_dash         | "—"       | true
  en_dash         | "–"       | true
  hyphen          | "-"       | true
  hyphens         | "--"      | true
  rule            | "----"    | true
  ellipsis        | "…"       | true
  points          | "..."     | true
  more            | "....."   | true
  period          | "."       | false
  semicolon       | ";"       | false
  colon           | ":"       | false
  exclamation     | "!"       | false
  question        | "?"       | false
}

table Spacing | form: Str {
  apart       | " _ "
  trailing    | "_ "
  leading     | " _"
  tight       | "_"
}

data Gap { punctuation: Punctuation, spacing: Spacing }

// Writes the gap before `next`. It's only a space if its mark would be part of a word or a number.
fn Gap.before(self, next: Str) -> Text {
  sticks = not @punctuation.is_pause and @spacing is :leading | :tight and next != ""
  joins_words = @punctuation is :hyphen and @spacing is :tight
  starts_number = @punctuation is :hyphen | :em_dash | :en_dash | :comma
    and @spacing is :leading
    and next.get(0) is some('0'..='9')
  if sticks or joins_words or starts_number { return " " }
  @spacing.form.replace("_", @punctuation.mark)
}

type Place = everywhere | at_start | between_words | at_end

// Puts the gaps in turn before each word and after the last, or at just some of those places.
fn punctuate(plain: Str, gaps: [Gap], places: Place = :everywhere) -> Text {
  var text = ""
  for at, word in "{plain} ".split(' ') {
    place: Place = if at == 0 { :at_start } else if word == "" { :at_end } else { :between_words }
    if places is :everywhere or places == place {
      text.add(gaps[at % gaps.size].before(word))
    } else if place is :between_words {
      text.add(" ")
    }

    text.add(word)
  }

  text
}

test "no pause or sentence punctuation changes what's meant, outside dictation" {
  gap = Gap { punctuation: each(Punctuation.all), spacing: each(Spacing.all) }
  places = each(Place.all)
  for plain in sayings {
    expect means_the_same(punctuate(plain, [gap], places), plain)
  }
}

test "no mix of pauses and sentence punctuation changes what's meant" (gaps: List<Gap>) {
  if gaps.is_empty() { return }
  for plain in sayings { expect means_the_same(punctuate(plain, gaps), plain) }
}

test "quotes around all of her words are ignored" {
  form = each("\"_.\"", "“_”", "'_'", "« _ »")
  for plain in sayings { expect means_the_same(form.replace("_", plain), plain) }
}

test "brackets and a number sign are ignored as quotes are, even beside a pause" {
  form = each("“_”", "(_)", "[_]", "\{_}", "#_", "(\"#_\").", "( _ )", "# _")
  gap = each(" ", "—", "...", "- ", ",")
  for plain in sayings {
    said = plain.words().map(word => form.replace("_", word)).join(gap)
    expect means_the_same(said, plain)
  }
}

test "that is never a variable, whatever marks surround it" {
  marks = "!\"#$%&'()*+,-./:;<=>?@[\\]^_`\{|}~—–…¿。•“（"
  before = each(marks.char_list())
  for after in marks.chars {
    for said in ["delete {before}that{after}", "delete {before} that {after}"] {
      expect means_the_same(said, "delete that")
    }
  }
}

table Keystroke | text: Str {
  letter        | "a"
  accented      | "E\u{301}"
  digit         | "5"
  joiner        | "then"
  space         | " "
  tab           | "\t"
  line_break    | "\n"
  return_key    | "\r"
  fixed_space   | "\u{a0}"
  point         | "."
  comma         | ","
  quote         | "\""
  hyphen        | "-"
  dash          | "—"
  ellipsis      | "…"
  bracket       | "("
  hash          | "#"
}

// Returns each text that the last step may insert. `phrase` is added to the grammar.
fn dictations(said: Str, phrase: Str) -> List<Text> {
  :command(steps) = hear([(said, 0.9)], [sample.command("extra", phrase)]) else return []
  steps[steps.size - 1].parses.filter_map(parse => {
    slot = try parse.slots.last()
    if slot.label == "rest" and slot.content is :value(:text(text)) { copy text } else { none }
  })
}

test "what she dictates arrives as it was written" (keys: List<Keystroke>, other: Text) {
  (phrase, start) = each(
    (`write {rest:text}`, "Write"),
    (`write {rest:text}`, "save,\nthen “write”..."),
    (`write : {rest:text}`, "write :"),
    (`at {line:number} {rest:text}`, "at 12,"),
  )
  text = keys.map(key => key.text).join("") + each("", other.first_bytes(1000))
  typed = text.trim_chars(" ")
  expect dictations("{start} {text}", phrase) == if typed == "" { [] } else { [typed] }
}

test "a phrase that's only dictation takes the whole transcript" {
  text = each("\n", "\ta  b\n", "- a", "(a)—b, ...")
  expect dictations(" {text} ", `{rest:text}`) == [text]
}
