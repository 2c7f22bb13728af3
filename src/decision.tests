fn named(name: Str) -> Action { Action { name, arguments: Map() } }

fn harmless(name: Str, score: Int) -> Reading {
  Reading { action: named(name), score, is_destructive: false, guess: none }
}

fn destructive(name: Str, score: Int) -> Reading {
  Reading { ..harmless(name, score), is_destructive: true }
}

fn asks(options: [Str]) -> Decision { :ask(options.map(named)) }

expect decide([]) == :no_reading

test "a destructive action needs a lead of more than 0.05" {
  expect decide([destructive("a", 500), destructive("b", 500)]) == asks(["a", "b"])
  expect decide([destructive("a", 450), destructive("b", 500)]) == asks(["b", "a"])
  expect decide([destructive("a", 449), destructive("b", 500)]) == :act(named("b"), false)
}

test "a tie is asked about if either side is destructive" {
  expect decide([destructive("a", 500), harmless("b", 490)]) == asks(["a", "b"])
  expect decide([harmless("a", 500), destructive("b", 490)]) == asks(["a", "b"])
}

test "a harmless tie goes to the first" {
  expect decide([harmless("a", 500), harmless("b", 500), destructive("c", 100)])
    == :act(named("a"), true)
}

test "two ways to the same action aren't a tie" {
  expect decide([destructive("a", 500), destructive("a", 500)]) == :act(named("a"), false)
}

test "a guess is confirmed only if it's destructive" {
  expect decide([Reading { ..destructive("a", 500), guess: :close_name }]) == asks(["a"])
  expect decide([Reading { ..harmless("a", 500), guess: :close_name }]) == :act(named("a"), true)
}

test "a faint reading casts doubt on a different action, and is never offered" {
  expect decide([destructive("a", 210)], [harmless("b", 160)]) == asks(["a"])
  expect decide([harmless("a", 210)], [destructive("b", 160)]) == :act(named("a"), true)
  expect decide([destructive("a", 210)], [destructive("a", 190), destructive("b", 159)])
    == :act(named("a"), false)
  expect decide([], [harmless("a", 190)]) == :no_reading
}

test "a choice has the best five, each once" {
  readings = ["a", "b", "c", "d", "e", "f", "f"].map(
    name => destructive(name, if name == "f" { 510 } else { 500 })
  )
  expect decide(readings) == asks(["f", "a", "b", "c", "d"])
}
