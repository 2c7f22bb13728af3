import ./scope { Match, Matches, Scope }

fn contents(phrase: Str, said: Str) -> List<List<Content>> {
  compile(phrase).fit(wording.tokens(said)).filter_map(way => {
    if way is :filled(slots) { slots.map(slot => copy slot.content) } else { none }
  })
}

fn values(phrase: Str, said: Str) -> List<List<Value>> {
  contents(phrase, said).map(fit => fit.map(content => {
    :value(value) = content else panic("the slot has no value")
    copy value
  }))
}

expect contents(`show {it:name}`, "show User count.") == [[:spoken_name(["user", "count"])]]
expect contents(`show {it:name}`, "show that") == [[:that]]
expect values("save file", "Save file.") == [[]]
expect values("save\tfile\n", each("save file", "\nsave\nfile\n")) == [[]]
expect values("save file", "save").is_empty() and values("save", "save file").is_empty()
expect values(`line {n:number}`, "line forty two") == [[:number(42)]]
expect values(`line {n:number}`, "line dance").is_empty()
expect values(`type {words:text}`, "Type Hello,  a + B.") == [[:text("Hello,  a + B.")]]
expect values(`type {words:text}`, "type").is_empty()

test "a number slot takes any number with its thousands set off" (number: Size) {
  expect values(`line {n:number}`, "line {number.with_commas()}") == [[:number(number)]]
}

test "commas in a number are taken just if they set off its thousands" {
  digits = "12045006"[..each(1..=8)]
  number = digits.to_int() else panic("it's digits")

  // Each bit of `places` puts a comma before a digit.
  for places in 0..(1 << digits.size) {
    var written = ""
    for at, digit in digits.bytes {
      if ((places >> at) & 1) == 1 { written.add(",") }
      written.add("{Char(digit)}")
    }

    is_number = written == digits or written == number.with_commas()
    expect values(`line {n:number}`, "line {written}")
      == if is_number { [[:number(number)]] } else { [] }
  }
}

test "commas don't make a number of anything else" {
  said = each(
    "1,,204",
    "1, 204",
    "1,204 five",
    "-1,204",
    "1,20x",
    "one,204",
    "1,204.5",
    "9,223,372,036,854,775,808",
  )
  expect values(`line {n:number}`, "line {said}").is_empty()
}

test "every way to divide the words is found" {
  expect values(`map {a:camel} to {b:snake}`, "map time to live to ttl")
    == [[:text("time"), :text("live_to_ttl")], [:text("timeToLive"), :text("ttl")]]
}

test "a way is refused if any of its new names is only that" {
  ways = compile(`{a:camel} {b:camel}`).fit(wording.tokens("that one that"))
  expect ways == [:refused, :refused]
  expect compile(`{a:camel} {b:camel}`).fit(wording.tokens("that one x")) is [:refused, :filled(_)]
  expect compile(`{a:camel} now`).fit(wording.tokens("that")).is_empty()
}

test "only a text slot takes more than twelve words" {
  expect values(`{a:snake}`, "x ".repeat(12)).size == 1
  expect values(`{a:snake}`, "x ".repeat(13)).is_empty()
  expect values(`{a:text}`, "x ".repeat(500)).size == 1
}

test "one mark in a phrase isn't taken for another" {
  expect values("press .", "press .") == [[]]
  expect values("press ,", "press .").is_empty()
}

test "a bad phrase is refused" {
  expect compile(" ") fails :empty
  expect compile(
    each(`go {line}`, `go {:number}`, `go {a:color}`, `go {a:number`, `go a}`)
  ) fails :bad_slot
  expect compile(`{a:number} to {a:number}`) fails :repeated_label
  expect compile(`{a:number} {b:number} {c:number} {d:number} {e:number}`) fails :too_many_slots
  expect compile(`type {a:text} now`) fails :text_not_last
}

const marks: List<Text> = [
  ".", ",", ";", ":", "!", "?", "...", "…", "'", "\"", "-", "--", "—", "–", "#", "(", "]", "()",
  "->", ">", "?!",
]

test "a mark in a phrase fits itself and no other" {
  (written, said) = (each(marks), each(marks))
  expect values("press {written}", "press {said}").size == if said == written { 1 } else { 0 }
}

test "dictation keeps each mark, wherever it stands" {
  text = each("_", "_ a", "a _ b", "a _", "_a_").replace("_", each(marks))
  expect values(`type {words:text}`, "type {text}") == [[:text(text)]]
}

test "dictation leaves out the marks that belong to the word before, and keeps its own" {
  (start, text) =
    (each("type—", "type...", "(type),", "type: "), each("a", "(a)", "“a”", "# a", "-1", "\n"))
  expect values(`type {words:text}`, start + text) == [[:text(text)]]
  expect values(`type {words:text}`, start).is_empty()
}

test "a phrase still needs the marks that it has" {
  (phrase, without) = each(("ls -l", "ls l"), ("step i--", "step i"), ("#define it", "define it"))
  expect values(phrase, each(phrase, "“{phrase}.”")) == [[]]
  expect values(phrase, without).is_empty()
}

test "a number with a minus is never taken for one without" (number: Size) {
  said = each(" _", " (_)", "..._", ", #_").replace("_", "{each("-", "–", "—")}{number}")
  expect values(`line {n:number}`, "line{said}").is_empty()
  expect contents(`{it:name}`, "line{said}") is [[:spoken_name(words)]]
    and Scope(["line{number}"]).find(words)
      == Matches { found: [Match { name: "line{number}", place: 0 }], is_exact: false }
}

// Something that she may say in a new name, and how it's written there if it can be.
table Term         | said: Str        | in_snake: Str | in_pascal: Str {
  plain            | "delay"          | "delay"       | "Delay"
  capitals         | "HTTP"           | "http"        | "Http"
  camel            | "userCount"      | "user_count"  | "UserCount"
  accented         | "Cafe\u{301}Été" | "café_été"    | "CaféÉté"
  ends_in_capitals | "toJSON"         | "to_json"     | "ToJson"
  apostrophe       | "o'Brien"        | "obrien"      | "Obrien"
  hyphenated       | "utf-8-bit"      | "utf_8_bit"   | "Utf8Bit"
  that             | "(That)"         | "that"        | "That"
  whole            | "56"             | "56"          | "56"
  decimal          | "1.05"           | "1_05"        | "1_05"
  version          | "v1.2.3"         | "v1_2_3"      | "V1_2_3"
  fraction         | "alpha .5"       | ""            | ""
  close_fraction   | "alpha.5"        | ""            | ""
  negative         | "-1"             | ""            | ""
  long_negative    | "–2.5"           | ""            | ""
}

fn new_names(said: Str, style: Style) -> List<List<Value>> { values("\{it:{style.name}}", said) }

test "a new name has just her words and numbers, or else it's refused" (
  first: Term,
  rest: List<Term>,
) {
  var terms: List<Term> = [first]
  terms.extend(rest.first_items(each(0, 2, 5)))
  said = terms.map(term => term.said).join(" ")
  if terms == [:that] or first is :whole | :decimal or terms.any(term => term.in_snake == "") {
    expect Style.all.all(style => new_names(said, style).is_empty())
    return
  }

  snake = terms.map(term => term.in_snake).join("_")
  pascal = terms.map(term => term.in_pascal).join("")
  for style in Style.all {
    name = match style {
      :snake => snake
      :constant => unicode.upper(snake)
      :pascal => pascal
      :camel => pascal[..1].lower_ascii() + pascal[1..]
    }

    expect new_names(said, style) == [[:text(name)]]
  }
}

test "the words that make a name with a point find it again" (
  whole: u16,
  fraction: u16,
  style: Style,
) {
  said = "maxGain {whole}{each(".", " .", ".0")}{fraction}"
  expect new_names(said, style) is [[:text(name)]]
    and contents(`{it:name}`, said) is [[:spoken_name(words)]]
    and Scope([name]).find(words).is_exact
}
