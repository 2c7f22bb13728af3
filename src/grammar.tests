fn define(action: Str, say: List<Text>) -> Definition {
  Definition { action, say, destructive: false, changes_context: false }
}

test "an action is defined once" {
  source = Source { commands: [define("save", ["save"]), define("save", ["write"])] }
  expect compile(source) fails :repeated_action("save")
}

test "a command needs a phrase" {
  expect compile(Source { commands: [define("save", [])] }) fails :nothing_to_say("save")
  expect compile(Source { commands: [define("save", [" "])] }) fails :bad_phrase(" ", :empty)
}

fn with_joiners(joiners: List<Text>, phrases: List<Text>) -> Grammar {
  compile(Source { commands: [define("act", phrases)], joiners })
}

test "a joiner needs words, and can't have a slot" {
  expect with_joiners(["then", each("", " ")], ["save"]) fails :bad_joiner(_, :empty)
  expect with_joiners([each(`after {n:number}`, `{then`)], ["save"]) fails :bad_joiner(_, :has_slot)
}

test "a joiner can't be in a command's phrase" {
  phrase = each("and then", "And then, save", "now and , then", `{a:name} and then {b:name}`)
  expect with_joiners(["next", "and then"], ["save", phrase]) fails :joiner_in_phrase("and then", _)
}

test "part of a joiner may be in a command's phrase" {
  _ = with_joiners(["and then"], ["then and", "band then", `and {a:name} then`, `and {then:name}`])
}
