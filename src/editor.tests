// Plays the editor in the scenes of main.tests.
import json
import server/scenarios { write_bytes }

// What the editor sends. Each of these that sends something returns the server's replies.

// Sends a line as the named editor, and returns the lines that come back.
pub fn send(line: Str, editor: Str = "editor") -> List<Text> {
  replies(write_bytes(editor, "{line}\n", 200ms))
}

// Returns the lines that the server sends by itself within this time.
pub fn listen(limit: Duration) -> List<Text> { replies(write_bytes("editor", "", limit)) }

pub fn replies(reply: scenarios.Reply) -> List<Text> {
  reply.bytes().utf8_lossy().lines().map(line => copy line)
}

pub fn utterance(transcripts: [(Str, F64)]) -> Text {
  list = transcripts.map(
    ((text, confidence)) => "\{\"text\":{json.quote(text)},\"confidence\":{confidence}}"
  )
  `{"type":"utterance","transcripts":[` + list.join(",") + "]}"
}

pub fn say(text: Str) -> List<Text> { send(utterance([(text, 0.9)])) }

// Speaks while the choice for utterance `showing` is on the screen.
pub fn say_at_choice(showing: Int, text: Str) -> List<Text> {
  send_at_choice(showing, [(text, 0.9)])
}

pub fn send_at_choice(showing: Int, transcripts: [(Str, F64)]) -> List<Text> {
  send(utterance(transcripts).replace(`"transcripts"`, "\"showing\":{showing},\"transcripts\""))
}

pub fn give_names(number: Int, names: List<Text>) -> List<Text> {
  send("\{\"type\":\"names\",\"utterance\":{number},\"names\":{json.encode(names)}}")
}

pub fn choose(number: Int, option: Int) -> List<Text> {
  send("\{\"type\":\"choose\",\"utterance\":{number},\"option\":{option}}")
}

pub fn report(number: Int, ok: Bool) -> List<Text> {
  send("\{\"type\":\"outcome\",\"utterance\":{number},\"ok\":{ok}}")
}

pub fn report_subject(number: Int, subject: Str) -> List<Text> {
  send("\{\"type\":\"outcome\",\"utterance\":{number},\"ok\":true,\"subject\":\"{subject}\"}")
}

// Returns the replies to a connection's first utterance, once the editor has given these names.
pub fn replies_among(text: Str, names: List<Text>) -> List<Text> {
  expect say(text) == [asks_for_names(1)]
  give_names(1, names)
}

// The replies that a test may expect.

pub fn asks_for_names(number: Int) -> Text {
  "\{\"type\":\"ask_for_names\",\"utterance\":{number}}"
}

pub fn bad_choice(number: Int, option: Int) -> Text {
  "\{\"type\":\"bad_choice\",\"utterance\":{number},\"option\":{option}}"
}

pub fn chose(number: Int, showing: Int, option: Int) -> Text {
  "\{\"type\":\"chose\",\"utterance\":{number},\"choice\":{showing},\"option\":{option}}"
}

pub fn choice(number: Int, options: List<Text>) -> Text {
  "\{\"type\":\"choice\",\"utterance\":{number},\"options\":[{options.join(",")}]}"
}

pub fn deletion(name: Str) -> Text {
  "\{\"action\":\"delete\",\"arguments\":\{\"name\":\"{name}\"}}"
}

pub fn renaming(from: Str, to: Str) -> Text {
  "\{\"action\":\"rename\",\"arguments\":\{\"from\":\"{from}\",\"to\":\"{to}\"}}"
}

// A choice of which of these names to delete.
pub fn which_to_delete(number: Int, names: [Str]) -> Text { choice(number, names.map(deletion)) }

pub fn action(number: Int, name: Str, arguments: Str = "\{}") -> Text {
  "\{\"type\":\"action\",\"utterance\":{number},\"action\":\"{name}\",\"arguments\":{arguments}}"
}

pub fn insertion(number: Int, text: Str) -> Text {
  action(number, "insert", "\{\"text\":{json.quote(text)}}")
}

pub fn dropped(number: Int, reason: Str) -> Text {
  "\{\"type\":\"dropped\",\"utterance\":{number},\"reason\":\"{reason}\"}"
}

pub fn chain(number: Int, steps: Int) -> Text {
  "\{\"type\":\"chain\",\"utterance\":{number},\"steps\":{steps}}"
}

// The replies when utterance `number` cancels this many steps, from `canceled` on.
pub fn scratched(number: Int, canceled: Int, steps: Int = 1) -> List<Text> {
  List.filled_by(steps, at => dropped(canceled + at, "scratched"))
    + ["\{\"type\":\"scratched\",\"utterance\":{number},\"canceled\":{canceled}}"]
}

pub fn note_on(name: Str, note: Str) -> Text { "\{\"name\":\"{name}\",\"note\":\"{note}\"}" }

pub fn which_comment(number: Int, notes: [Text]) -> Text {
  choice(number, notes.map(note => "\{\"action\":\"comment\",\"arguments\":{note}}"))
}
