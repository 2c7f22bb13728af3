fn define(action: Str, say: List<Text>) -> Definition {
  Definition { action, say, destructive: false, changes_context: false }
}

test "an action is defined once" {
  source = Source { commands: [define("save", ["save"]), define("save", ["write"])] }
  expect compile(source) fails :repeated_action("save")
}

test "a command needs a phrase" {
  expect compile(Source { commands: [define("save", [])] }) fails :nothing_to_say("save")
  expect compile(Source { commands: [define("save", [" "])] }) fails :bad_phrase(" ", :empty)
}

fn with_joiners(joiners: List<Text>, say: List<Text>) -> Grammar {
  compile(Source { commands: [define("act", say)], joiners })
}

test "a joiner needs words, and can't have a slot" {
  expect with_joiners(["then", each("", " ")], ["save"]) fails :bad_joiner(_, :empty)
  expect with_joiners([each(`after {n:number}`, `{then`)], ["save"]) fails :bad_joiner(_, :has_slot)
}

test "a joiner can't be in a command's phrase" {
  phrase = each("and then", "And then, save", "now and , then", `{a:name} and then {b:name}`)
  expect with_joiners(["next", "and then"], ["save", phrase]) fails :joiner_in_phrase("and then", _)
}

test "part of a joiner may be in a command's phrase" {
  _ = with_joiners(["and then"], ["then and", "band then", `and {a:name} then`, `and {then:name}`])
}

const phrases: List<Text> = ["save", "press .", `show {name:name}`, `type {words:text}`]

fn pieces_of(said: Str, joiners: List<Text> = ["then", "and then"]) -> List<Text> {
  tokens = wording.tokens(said)
  commands = with_joiners(joiners, phrases)
  commands.cut(tokens).map(wording.as_dictated)
}

test "a transcript is cut at each joiner that follows a whole command" {
  expect pieces_of("Save, and then show x THEN oops") == ["Save,", "show x", "oops"]
  expect pieces_of("show then branch then save") == ["show then branch", "save"]
  expect pieces_of("oops then save then save") == ["oops then save then save"]
  expect pieces_of("save then then save") == ["save", "then save"]
  expect pieces_of("save then") == ["save", ""]
  expect pieces_of("save then save", []) == ["save then save"]
}

test "dictation runs to the end" {
  expect pieces_of("save then type if done then save") == ["save", "type if done then save"]
}

test "the longest joiner that starts at a cut is left out" {
  joiners: List<Text> = each(["and", "and then"], ["and then", "and"])
  expect pieces_of("save and then save and save", joiners) == ["save", "save", "save"]
}

test "a mark before a joiner stays with its piece" {
  expect pieces_of("press . and , then , save") == ["press .", ", save"]
  expect pieces_of("save ; save", [";"]) == ["save", "save"]
  expect pieces_of("press ; ; . ; save", [";"]) == ["press ; ; .", "save"]
}

test "a joiner may be a mark that's otherwise a pause" {
  mark = each("—", "-", "--", "...", "…", ",")
  expect pieces_of("show x {mark} show {mark} y", [mark]) == ["show x", "show {mark} y"]
  expect pieces_of("save and {mark} then save", ["and {mark} then"]) == ["save", "save"]
}

test "a dash is a joiner even without spaces, and sentence punctuation after a word never is" {
  expect pieces_of("show x—save", ["—"]) == ["show x", "save"]
  mark = each(";", ",", "...")
  expect pieces_of("show x{mark} save", [mark]).size == 1
}

test "the longest command can be followed by another, however many marks are around it" {
  (size, marks) = (each(1..=14), ". ".repeat(each(0, 40)))
  expect pieces_of("{marks}show {"x ".repeat(size)}{marks}then save").size
    == if size <= 12 { 2 } else { 1 }
}

type Term = save | show | x | also | then

// The rule in README.md, for "save" and "show {name:name}", with the joiners "then" and "also
// then".
fn cut_in_model(said: [Term]) -> List<Text> {
  var pieces: List<List<Text>> = [[]], rest = said
  while rest.first() is some(term) {
    piece = copy pieces[pieces.size - 1]
    is_whole = piece == ["save"] or (piece.size is 2..=13 and piece[0] == "show")
    if is_whole and rest is [:then, ..] | [:also, :then, ..] {
      pieces.push([])
      rest = rest[if term is :also { 2 } else { 1 }..]
    } else {
      pieces[pieces.size - 1].push(term.name)
      rest = rest[1..]
    }
  }

  pieces.map(piece => piece.join(" "))
}

test "the cuts are those that a plain model makes" (said: List<Term>) {
  expect pieces_of(said.map(term => term.name).join(" "), ["then", "also then"])
    == cut_in_model(said)
}

fn floor_of(written: Str) -> Score {
  compile(json.decode_strict<Source>(`{"commands":[],"min_confidence":` + written + "}")).floor
}

test "the floor is rounded to three places, and is 0 if it's left out" {
  expect ["0", "0.1994", "0.1995", "0.2004", "1"].map(floor_of) == [0, 199, 200, 200, 1000]
  expect compile(Source { commands: [] }).floor == 0
}

test "the floor has to be a number from 0 to 1" {
  expect floor_of(
    each("1.5", "1.0001", "-0.1", "-0.0001", `"low"`, `"0.2"`, "null", "true", "[0]")
  ) fails json.Error { .. }
}
