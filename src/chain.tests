import ./grammar { Definition }
import ./sample

// Describes each step by its parses' actions and scores, with a "?" after each guess.
fn steps_of(heard: [(Str, F64)], extra: [Definition] = []) -> List<Text> {
  chain = read(sample.compiled(extra), sample.transcripts(heard)) else return []
  chain.steps.map(parses => parses.map(describe).join(", "))
}

fn describe(parse: Parse) -> Text {
  "{parse.command.action} {parse.score}{if parse.is_guess() { "?" } else { "" }}"
}

test "a transcript is understood only if every piece fits" {
  expect steps_of([("save then undo", 0.9)]) == ["save 900", "undo 900"]
  expect steps_of([(each("save then", "save then safe", "declare total then safe"), 0.9)])
    .is_empty()
}

test "a piece that's a built-in phrase never fits" {
  said = each("save then scratch that", "save then choose two", "choose two then save")
  expect steps_of([(said, 0.9)], [sample.command("extra", `{words:snake}`)]).is_empty()
}

test "the likeliest understood transcript, or the first of equals, sets the number of steps" {
  expect steps_of([("save", 0.5), ("save then undo", 0.6)]).size == 2
  expect steps_of([("save", 0.5), ("save then under", 0.6)]).size == 1
  expect steps_of([("save", 0.5), ("save then undo", 0.5001)]).size == 1
  expect steps_of([("save then undo", 0.5), ("save", 0.5)]).size == 2
  expect steps_of([("safe", 0.0), ("save then undo", 0.0)]).size == 2
}

test "a step has the pieces at its place in each transcript of that length, understood or not" {
  expect steps_of([("undo then safe", 0.9), ("save then line two", 0.8), ("line one", 0.7)])
    == ["undo 900, save 800?", "go_to_line 800?"]
}

test "a reading is a guess unless it leads each set-aside transcript that starts with a command" {
  rival = each("undo", "undo then undo then oops")
  expect steps_of([("save then save", 0.9), (rival, 0.85)]) == ["save 900?", "save 900?"]
  expect steps_of([("save then save", 0.9), ("undo then oops", 0.89), (rival, 0.849)])
    == ["save 900, undo 890?", "save 900"]
  expect steps_of([("save", 0.9), ("save then safe", 0.85)]) == ["save 900?"]
  expect steps_of([("save then save", 0.9), ("save than save", 0.95)]) == ["save 900", "save 900"]
}

test "a long shot is a guess, even beside a transcript that's set aside" {
  expect steps_of([("save then undo", 0.44), ("good morning", 0.9)]) == ["save 440?", "undo 440?"]
  expect steps_of([("save", 0.01), ("good morning", 0.03)]) == ["save 10?"]
}

test "a built-in phrase casts doubt on every step, and a built-in piece on its own step" {
  expect steps_of([("save then undo", 0.9), ("scratch that", 0.85)]) == ["save 900?", "undo 900?"]
  expect steps_of([("save then undo", 0.9), ("save then scratch that", 0.85)])
    == ["save 900, save 850", "undo 900?"]
}
