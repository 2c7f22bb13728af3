// These tests run the real main, with the sample grammar, on a simulated network and clock.
import json
import tasks
import server/scenarios { checkpoint, send_sigterm, write_bytes }

with scenarios

const sample_grammar: [u8] = embed "../grammar.json"

fn with_server(scene: fn()) {
  scenarios.run(
    main,
    settings: ["--port", "8090", "--grammar", "grammar.json"],
    files: [("grammar.json", sample_grammar)],
    scene,
  )
}

// Sends a line as the named editor, and returns the lines that come back.
fn send(line: Str, editor: Str = "editor") -> List<Text> {
  replies(write_bytes(editor, "{line}\n", 200ms))
}

fn replies(reply: scenarios.Reply) -> List<Text> {
  reply.bytes().utf8_lossy().lines().map(line => copy line)
}

fn utterance(transcripts: [(Str, F64)]) -> Text {
  list = transcripts.map(
    ((text, confidence)) => "\{\"text\":{json.quote(text)},\"confidence\":{confidence}}"
  )
  `{"type":"utterance","transcripts":[` + list.join(",") + "]}"
}

fn say(text: Str) -> List<Text> { send(utterance([(text, 0.9)])) }

fn action(number: Int, name: Str, arguments: Str = "\{}") -> Text {
  "\{\"type\":\"action\",\"utterance\":{number},\"action\":\"{name}\",\"arguments\":{arguments}}"
}

fn dropped(number: Int, reason: Str) -> Text {
  "\{\"type\":\"dropped\",\"utterance\":{number},\"reason\":\"{reason}\"}"
}

test "each utterance is numbered, whether or not it's understood" {
  with_server(() => {
    expect say("Save file.") == [action(1, "save")]
    expect say("good morning") == [dropped(2, "not_understood")]
    expect send(utterance([])) == [dropped(3, "not_understood")]
    expect say("undo") == [action(4, "undo")]
  })
}

test "the likeliest transcript that's a command wins" {
  with_server(() => {
    expect send(utterance([("undo", 0.2), ("safe", 0.5), ("save", 0.3)])) == [action(1, "save")]
  })
}

test "slots become arguments" {
  with_server(() => {
    expect say("go to line forty two") == [action(1, "go_to_line", `{"line":42}`)]
    expect say("declare user count") == [action(2, "declare", `{"name":"userCount"}`)]
    expect say(`type say "Hi"`) == [action(3, "insert", `{"text":"say \"Hi\""}`)]
  })
}

test "editors that speak at once each have their own sequence" {
  with_server(() => {
    both = "{utterance([("save", 0.9)])}\n{utterance([("undo", 0.9)])}"
    answers = simulate(only: [], () => tasks.map_index(3, i => send(both, "editor-{i}")))
    expect answers.all(answer => answer == [action(1, "save"), action(2, "undo")])
  })
}

test "a bad message closes the connection, and nothing after it runs" {
  bad = each(
    "save",
    `{"type":"song"}`,
    utterance([("save", 1.5)]),
    utterance(List.filled(33, ("save", 0.5))),
  )
  with_server(() => {
    reply = write_bytes("editor", "{bad}\n{utterance([("save", 0.9)])}\n", 1s)
    expect replies(reply) is [line] and line.starts_with(`{"type":"closing","reason":"bad_message"`)
    expect reply.is_closed()
  })
}

test "half a line isn't waited for forever" {
  with_server(() => {
    expect replies(write_bytes("editor", `{"type":`, 20s))
      == [`{"type":"closing","reason":"too_slow"}`]
  })
}

test "a shutdown tells an idle editor, and doesn't wait for it" {
  with_server(() => {
    expect say("save") == [action(1, "save")]
    since = checkpoint()
    send_sigterm()
    expect since.exit_codes() == [0]
    expect checkpoint().at - since.at < 1000
    expect replies(write_bytes("editor", "", 1s)) == [`{"type":"closing","reason":"shutting_down"}`]
  })
}
