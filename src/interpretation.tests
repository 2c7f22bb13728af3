import random
import ./grammar { Definition, Source }
import ./intent
import ./speech { Transcript }
import ./number_speaker { Manner, Sayable, say_number }

// Returns the arguments of the action or of each option. The transcripts are equally likely.
fn outcomes(
  phrases: List<Text>,
  said: [Text],
  in_scope: [Text],
  destructive: Bool = true,
) -> List<Text> {
  definition = Definition { action: "act", say: phrases, destructive, changes_context: false }
  commands = grammar.compile(Source { commands: [definition] })
  transcripts = said.map(text => Transcript { text, confidence: 0.9 })
  :command([step]) = intent.recognize(commands, transcripts) else return []
  found: List<Action> = match interpret(step, Scope(in_scope), Subject {
    name: "size",
    is_doubtful: false,
  }) {
    :act(action, _) => [action]
    :ask(options) => options
    :no_reading => []
  }

  found.map(action => action.arguments.values().map(describe).join("|"))
}

fn describe(value: actions.Value) -> Text {
  match value {
    :number(number) => "{number}"
    :text(text) => text
  }
}

test "a number goes whole to a name or to the slot beside it" (number: Sayable) {
  manner = each(Manner.whole, Manner.with_and, Manner.hyphenated)
  words = say_number(number, manner).words().map(word => copy word.trim_chars("-"))
  spoken = words.join(each(" ", ", ", "—"))

  // Each of these names would take just a part of her number.
  var halves = List<Text>()
  for at in 1..words.size {
    halves.append(["test_{words[..at].join("_")}", "{words[at..].join("_")}_test"])
  }

  expect outcomes([`{a:name} {b:text}`], ["test {spoken}"], halves + ["test"]) == ["test|{spoken}"]
  whole = "test{number}"
  name_first = outcomes([`{a:name} {b:text}`], ["test {spoken} fails"], halves + [whole])
  name_last = outcomes([`{a:snake} {b:name}`], ["x {spoken} test"], halves + ["test"])
  if words.size < 12 {
    expect name_first == ["{whole}|fails"]
    expect name_last == ["x_{words.join("_").replace("-", "_")}|test"]
  } else {
    // Only dictation has room for the longest numbers and another word.
    expect name_first.size == 5 and name_first.all(option => option.ends_with("|{spoken} fails"))
    expect name_last.is_empty()
  }
}

test "two numbers in a row may go to two slots, and the parts of one never do" {
  in_scope: List<Text> = ["test20", "test21", "test1", "oneTest"]
  expect outcomes([`{a:name} {b:number}`], ["test twenty one two"], in_scope) == ["test21|2"]
  expect outcomes([`{a:name} {b:number}`], ["test 20 1"], in_scope) == ["test20|1"]
  expect outcomes([`{a:name} {b:number}`], ["test-twenty one"], in_scope).is_empty()
  expect outcomes([`{a:number} {b:name}`], ["twenty one test"], ["oneTest", "test"]) == ["21|test"]
  expect outcomes([`{a:name} {b:text}`], ["test 1 .5 fails"], ["test1", "test1_5"])
    == ["test1_5|fails"]
}

test "ways to fill a phrase are in the editor's order, by their names from the left" (seed: u32) {
  var in_scope: List<Text> = ["a", "aB", "a_b", "bC", "b_c", "c"], rng = random.new(seed)
  rng.shuffle(edit in_scope)
  var ways = List<Text>()
  for left in in_scope {
    for right in in_scope {
      if (left + right).replace("_", "").lower_ascii() == "abc" { ways.push("{left}|{right}") }
    }
  }

  phrases: List<Text> = [`{z:name} {y:name}`]
  expect outcomes(phrases, ["a b c"], in_scope) == ways
  expect outcomes(phrases, ["a b c"], in_scope + in_scope.reversed(), false) == [ways[0]]
}

test "the first transcript and the first phrase come before the editor's first name" {
  expect outcomes([`{x:name}`], ["b", "a"], ["a", "b"]) == ["b", "a"]
  expect outcomes([`a {x:name}`, `{x:name} b`], ["a b"], ["a", "b"]) == ["b", "a"]
}

test "the order of ties doesn't depend on the order of the parses" (seed: u32) {
  say: List<Text> = [`{x:name} {y:text}`, `a {x:name} {y:text}`]
  definition = Definition { action: "act", say, destructive: true, changes_context: false }
  commands = grammar.compile(Source { commands: [definition] })
  transcripts = ["a b c", "a b d"].map(text => Transcript { text, confidence: 0.9 })
  :command([step]) = intent.recognize(commands, transcripts) else panic("it's a command")
  var parses = copy step.parses, rng = random.new(seed)
  rng.shuffle(edit parses)
  in_scope = Scope(["b", "aB", "a"])
  expect readings.list(parses, in_scope, none) == readings.list(step.parses, in_scope, none)
}

test "that has its subject's place among the editor's names, and a new name has none" {
  phrases: List<Text> = [`{x:name} {y:text}`]
  expect outcomes(phrases, ["that one x"], ["size", "thatOne"]) == ["size|one x", "thatOne|x"]
  in_scope: List<Text> = each(["thatOne", "size"], ["thatOne"])
  expect outcomes(phrases, ["that one x"], in_scope) == ["thatOne|x", "size|one x"]
  expect outcomes([`{x:camel} {y:name}`], ["a b c"], ["a", "c", "bC"]) == ["aB|c", "a|bC"]
}
