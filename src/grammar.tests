fn define(action: Str, say: List<Text>) -> Definition { Definition { action, say } }

test "an action is defined once" {
  source = Source { commands: [define("save", ["save"]), define("save", ["write"])] }
  expect compile(source) fails Invalid { problem: :repeated_action, .. }
}

test "a command needs a phrase" {
  expect compile(Source { commands: [define("save", [])] }) fails Invalid {
    problem: :nothing_to_say,
    ..,
  }

  expect compile(Source { commands: [define("save", [" "])] }) fails Invalid {
    problem: :nothing_to_say,
    ..,
  }
}
