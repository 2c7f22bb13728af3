fn define(action: Str, say: List<Text>) -> Definition {
  Definition { action, say, destructive: false, changes_context: false }
}

test "an action is defined once" {
  source = Source { commands: [define("save", ["save"]), define("save", ["write"])] }
  expect compile(source) fails :repeated_action("save")
}

test "a command needs a phrase" {
  expect compile(Source { commands: [define("save", [])] }) fails :nothing_to_say("save")
  expect compile(Source { commands: [define("save", [" "])] }) fails :bad_phrase(" ", :empty)
}
