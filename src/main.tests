// These tests run the real main, with the sample grammar, on a simulated network and clock.
// editor.tests plays the editor.
import json
import tasks
import server/scenarios { checkpoint, send_sigterm, wait, write_bytes }
import ./editor {
  action, asks_for_names, bad_choice, chain, choice, choose, chose, deletion, dropped, give_names,
  insertion, listen, note_on, renaming, replies, replies_among, report, report_subject, say,
  say_at_choice, scratched, send, send_at_choice, utterance, which_comment, which_to_delete,
}
import ./grammar { Definition }
import ./sample

with scenarios

// ---- Setting the scene ----

fn with_server(scene: fn()) { with_grammar(sample.file, scene) }

fn with_commands(extra: [Definition], scene: fn()) {
  with_grammar(json.encode(sample.source(extra)), scene)
}

// The last command takes any transcript as dictation.
fn with_dictation(scene: fn()) {
  with_commands([sample.command("dictate", `{words:text}`)], scene)
}

fn with_comments(destructive: Bool, scene: fn()) {
  with_commands([sample.command("comment", `comment {name:name} {note:text}`, destructive)], scene)
}

fn with_no_floor(scene: fn()) { with_grammar(sample.file_without("min_confidence"), scene) }

fn with_grammar(contents: [u8], scene: fn()) {
  scenarios.run(
    main,
    settings: ["--port", "8090", "--grammar", "grammar.json"],
    files: [("grammar.json", contents)],
    scene,
  )
}

fn open_choice_with_dictation() {
  dictation = `{"action":"dictate","arguments":{"words":"delete size"}}`
  expect replies_among("delete size", ["size", "SIZE"])
    == [choice(1, [deletion("size"), deletion("SIZE"), dictation])]
}

fn open_choice_in_chain() {
  expect say("describe size then delete that then save") == [chain(1, 3), asks_for_names(1)]
  expect give_names(1, ["size", "SIZE"]) == [action(1, "describe", `{"name":"size"}`)]
  expect report_subject(1, "size") == [which_to_delete(2, ["size"])]
}

// ---- Commands and their slots ----

test "each utterance is numbered, whether or not it's understood" {
  with_server(() => {
    expect say("Save file.") == [action(1, "save")]
    expect say("good morning") == [dropped(2, "not_understood")]
    expect send(utterance([])) == [dropped(3, "not_understood")]
    expect say("undo") == [action(4, "undo")]
  })
}

test "the likeliest transcript that's a command wins" {
  with_server(() => {
    expect send(utterance([("undo", 0.2), ("safe", 0.5), ("save", 0.3)])) == [action(1, "save")]
  })
}

test "slots become arguments" {
  with_server(() => {
    expect say("go to line forty two") == [action(1, "go_to_line", `{"line":42}`)]
    _ = report(1, true)
    expect say("declare user count") == [action(2, "declare", `{"name":"userCount"}`)]
    _ = report(2, true)
    expect say(`type say "Hi"`) == [action(3, "insert", `{"text":"say \"Hi\""}`)]
  })
}

test "dictation keeps its line breaks, tabs and runs of spaces" {
  (said, typed) = each(
    ("type # old\nreturn total", "# old\nreturn total"),
    ("type  a\tb   c\n ", "a\tb   c\n"),
    ("type \n", "\n"),
    ("type ...args", "...args"),
    ("type - 1", "- 1"),
    ("Type... hello", "hello"),
  )
  with_server(() => { expect say(said) == [insertion(1, typed)] })
}

test "a line number may have its thousands set off" {
  with_server(() => {
    expect say(each("go to line 1,204", "Go to line 1,204."))
      == [action(1, "go_to_line", `{"line":1204}`)]
  })
}

test "a comma anywhere else in a number isn't understood" {
  with_server(() => {
    expect say(each("line 1,20", "line 1204,000")) == [dropped(1, "not_understood")]
  })
}

test "the names in scope turn user count into userCount" {
  with_server(() => {
    expect say("rename user count to total") == [asks_for_names(1)]
    expect give_names(1, ["users", "userCount"])
      == [action(1, "rename", `{"from":"userCount","to":"total"}`)]
  })
}

test "the names in scope settle which transcript was meant, and how it divides" {
  with_server(() => {
    expect send(utterance([("describe cash", 0.6), ("describe cache", 0.4)])) == [asks_for_names(1)]
    expect give_names(1, ["cache"]) == [action(1, "describe", `{"name":"cache"}`)]

    expect say("rename time to live to expiry") == [asks_for_names(2)]
    expect give_names(2, ["timeToLive"])
      == [action(2, "rename", `{"from":"timeToLive","to":"expiry"}`)]
  })
}

test "a name slot blocks a fixed phrase until there's a subject" {
  extra = [sample.command("copy", "copy that"), sample.command("copy_name", `copy {name:name}`)]
  with_commands(extra, () => {
    expect say("copy that") == [dropped(1, "nothing_to_refer_to")]
    expect say("describe size") == [asks_for_names(2)]
    expect give_names(2, ["size"]) == [action(2, "describe", `{"name":"size"}`)]
    expect report_subject(2, "size").is_empty()
    expect say("copy that") == [action(3, "copy")]
  })
}

// ---- Numbers in names ----

test "twenty one in a name is 21" {
  with_server(() => {
    expect replies_among("delete test twenty one", ["test20", "test201", "test21"])
      == [action(1, "delete", `{"name":"test21"}`)]
  })
}

test "a name with another number isn't found" {
  (said, names): (Str, List<Text>) = each(
    ("delete test twenty one", ["test201", "test22"]),
    ("describe base sixty four", ["base640", "base65"]),
  )
  with_server(() => {
    expect replies_among(said, names) == [dropped(1, "unknown_name")]
  })
}

test "a name's number ends with its slot" {
  with_server(() => {
    expect replies_among("rename read int thirty two to read word", ["readInt16", "readInt32"])
      == [action(1, "rename", `{"from":"readInt32","to":"readWord"}`)]
  })
}

test "a number isn't cut in two where slots meet" {
  names: List<Text> = each(["test20", "test21"], ["test21", "test20"])
  with_comments(each(false, true), () => {
    expect replies_among("comment test twenty one is flaky", names)
      == [action(1, "comment", note_on("test21", "is flaky"))]
  })
}

test "a name with half of her number is only close" {
  (said, reply) = each(
    (
      "comment test twenty one is flaky",
      which_comment(1, [note_on("test20", "twenty one is flaky")]),
    ),
    ("Comment test twenty is flaky", action(1, "comment", note_on("test20", "is flaky"))),
  )
  with_comments(true, () => { expect replies_among(said, ["test20"]) == [reply] })
}

test "a name's number can be said whole or in parts" {
  (said, other, meant) = each(
    ("base sixty four", "base604", "base64"),
    ("sha two fifty six", "sha2506", "SHA_256"),
    ("sha two five six", "sha2506", "SHA_256"),
    ("sha two hundred and fifty six", "sha2506", "SHA_256"),
    ("buffer ten twenty four", "buffer10204", "buffer1024"),
    ("limit one hundred", "limit1", "limit100"),
    ("utf eight", "utf16Decoder", "utf8Decoder"),
  )
  with_server(() => {
    expect replies_among("describe {said}", [other, meant])
      == [action(1, "describe", "\{\"name\":\"{meant}\"}")]
  })
}

test "a name in digits ties with one that's spelled out" {
  with_server(() => {
    expect replies_among("delete item twenty one", ["item21", "itemTwentyOne"])
      == [which_to_delete(1, ["item21", "itemTwentyOne"])]
  })
}

test "a spelled-out name ties with one in digits when the recognizer writes digits too" {
  with_server(() => {
    expect replies_among("delete item 21", ["itemTwentyOne", "item21"])
      == [which_to_delete(1, ["itemTwentyOne", "item21"])]
  })
}

test "digits find a spelled-out name" {
  with_server(() => {
    expect replies_among("delete item 21", ["ITEM_TWENTY_ONE"])
      == [action(1, "delete", `{"name":"ITEM_TWENTY_ONE"}`)]
  })
}

test "digits don't find another spelled-out number, or part of a spelled-out name" {
  with_server(() => {
    expect replies_among("delete item 21", ["itemTwoOne", "itemTwenty", "itemTwentyOneCount"])
      == [dropped(1, "unknown_name")]
  })
}

test "a spelled-out name ties with a line number in digits" {
  with_server(() => {
    expect replies_among("delete line 5", ["lineFive"])
      == [choice(1, [deletion("lineFive"), `{"action":"delete_line","arguments":{"line":5}}`])]
  })
}

test "a hyphen beside a number doesn't hide the name in digits" {
  (said, both): (Str, List<Text>) =
    each(("utf-eight", ["utf8", "utfEight"]), ("sha two-fifty-six", ["sha256", "shaTwoFiftySix"]))
  with_server(() => {
    expect replies_among("delete {said}", both) == [which_to_delete(1, both.map(name => name[..]))]
  })
}

test "a hyphen beside a number doesn't let it find another" {
  (said, name) =
    each(("item-eight", "itemEighty"), ("item-twenty", "itemTwentyOne"), ("row 20- 07", "row207"))
  with_server(() => {
    expect replies_among("describe {said}", [name]) == [dropped(1, "unknown_name")]
  })
}

test "a number isn't found in two that a name keeps apart, or in the start of a longer one" {
  (said, name) = each(
    ("delete test twenty one", "test2_1"),
    ("delete conv 11", "conv1_1"),
    ("delete grid twelve three", "grid_1_23"),
    ("describe test twenty one", "my_test_2_1"),
    ("describe limit one", "limit_1_000"),
  )
  with_server(() => {
    expect replies_among(said, [name]) == [dropped(1, "unknown_name")]
  })
}

test "a name that runs her decimal's digits together is confirmed before it's destroyed" {
  with_server(() => {
    expect replies_among("delete timeout 1.5", ["timeout15"]) == [which_to_delete(1, ["timeout15"])]
  })
}

test "a name with a separator at her point beats one without" {
  with_server(() => {
    expect replies_among("delete timeout 1.5", ["timeout15", "timeout1_5"])
      == [action(1, "delete", `{"name":"timeout1_5"}`)]
  })
}

test "a version still finds a name that leaves out its point" {
  with_server(() => {
    expect replies_among("describe py 3.11", ["py311"])
      == [action(1, "describe", `{"name":"py311"}`)]
  })
}

test "a zero after a point isn't lost" {
  with_server(() => {
    expect replies_among("delete alpha .05", ["alpha5"]) == [dropped(1, "unknown_name")]
  })
}

test "a name that lacks the point before her number is confirmed before it's destroyed" {
  with_server(() => {
    expect replies_among("delete alpha .5", ["alpha5"]) == [which_to_delete(1, ["alpha5"])]
  })
}

test "part of a name with a number is a guess" {
  with_server(() => {
    expect replies_among("delete base sixty four", ["base64Encode"])
      == [which_to_delete(1, ["base64Encode"])]
  })
}

test "a number that's partly in digits is two numbers" {
  with_server(() => {
    expect replies_among("delete test twenty 1", ["test21", "test201"])
      == [action(1, "delete", `{"name":"test201"}`)]
  })
}

test "an and that a name lacks hides a tie, which digits don't" {
  (said, reply) = each(
    ("delete item one hundred and one", action(1, "delete", `{"name":"item101"}`)),
    ("delete item 101", which_to_delete(1, ["itemOneHundredOne", "item101"])),
  )
  with_server(() => {
    expect replies_among(said, ["itemOneHundredOne", "item101"]) == [reply]
  })
}

// ---- New names ----

test "a new name keeps its number in words" {
  with_server(() => {
    expect say("declare base sixty four") == [action(1, "declare", `{"name":"baseSixtyFour"}`)]
  })
}

test "a rename keeps her decimal point" {
  with_server(() => {
    expect replies_among("Rename timeout 1.5 to delay 1.5", ["timeout1_5"])
      == [action(1, "rename", `{"from":"timeout1_5","to":"delay1_5"}`)]
  })
}

test "a new name keeps her points and the starts of her words" {
  (said, name) = each(
    ("Declare v 1.2.3", "v1_2_3"),
    ("declare userCount", "userCount"),
    ("new constant maxSize", "MAX_SIZE"),
    ("declare HTTP server", "httpServer"),
    ("declare sha 2 56", "sha256"),
    ("Declare that one", "thatOne"),
    ("Declare gain 1 .5", "gain1_5"),
    ("New constant limit 1,000", "LIMIT_1_000"),
  )
  with_server(() => {
    expect say(said) == [action(1, "declare", "\{\"name\":\"{name}\"}")]
  })
}

test "what can't be a new name isn't understood" {
  said = each(
    "Declare alpha .5",
    "declare gain one .5",
    "declare offset -1",
    "declare 2 things",
    "declare that",
    "rename size to that",
  )
  with_server(() => {
    expect say(said) == [dropped(1, "not_understood")]
    expect say("{said} then save") == [dropped(2, "not_understood")]
  })
}

test "in a new name, a capital after a capital or a digit doesn't start a word" {
  (said, name) = each(("HTTPServer", "httpserver"), ("utf8Decoder", "utf8decoder"))
  with_server(() => {
    expect say("declare {said}") == [action(1, "declare", "\{\"name\":\"{name}\"}")]
  })
}

test "a new name that starts with that can be followed by another command" {
  with_server(() => {
    expect say("declare that one then save")
      == [chain(1, 2), action(1, "declare", `{"name":"thatOne"}`)]
    expect report(1, true) == [action(2, "save")]
  })
}

test "a refused new name is no rival to another way of dividing the words" {
  both = choice(1, [renaming("time", "liveToExpiry"), renaming("timeToLive", "expiry")])
  (last, reply) =
    each(("expiry", both), ("2", action(1, "rename", `{"from":"time","to":"liveTo2"}`)))
  with_server(() => {
    expect replies_among("rename time to live to {last}", ["time", "timeToLive"]) == [reply]
  })
}

// ---- Spoken order ----

test "names are asked for concurrently, and the actions keep their order" {
  with_server(() => {
    expect say("describe width") == [asks_for_names(1)]
    expect say("describe height") == [asks_for_names(2)]
    expect say("save").is_empty()
    expect give_names(2, ["height"]).is_empty()
    expect give_names(1, ["width"]) == [
      action(1, "describe", `{"name":"width"}`),
      action(2, "describe", `{"name":"height"}`),
      action(3, "save"),
    ]
  })
}

test "an unknown name drops its utterance, and frees those behind it" {
  with_server(() => {
    expect say("describe width") == [asks_for_names(1)]
    expect say("save").is_empty()
    expect give_names(1, ["height"]) == [dropped(1, "unknown_name"), action(2, "save")]
  })
}

test "names that weren't asked for, or were already given, are ignored" {
  with_server(() => {
    expect give_names(1, ["width"]).is_empty()
    expect say("describe width") == [asks_for_names(1)]
    expect say("describe height") == [asks_for_names(2)]
    expect give_names(2, ["height"]).is_empty()
    expect give_names(2, ["Height"]).is_empty()
    expect give_names(1, [])
      == [dropped(1, "unknown_name"), action(2, "describe", `{"name":"height"}`)]
  })
}

// ---- Ties and choices ----

test "a destructive tie asks first, and later actions wait for the answer" {
  with_server(() => {
    expect say("delete user count") == [asks_for_names(1)]
    expect give_names(1, ["userCount", "user_count"])
      == [which_to_delete(1, ["userCount", "user_count"])]
    expect say("save").is_empty()
    expect choose(1, 2) == [action(1, "delete", `{"name":"user_count"}`), action(2, "save")]
    expect choose(1, 1) == [bad_choice(1, 1)]
  })
}

test "two transcripts can tie, and the choice can be turned down" {
  option = each(-1, 3, Int.min_value())
  with_server(() => {
    _ = send(utterance([("delete cash", 0.48), ("delete cache", 0.52)]))
    expect give_names(1, ["cash", "cache"]) == [which_to_delete(1, ["cache", "cash"])]
    expect choose(1, option) == [bad_choice(1, option)]
    expect choose(1, 0) == [dropped(1, "declined")]
  })
}

test "transcripts that are just 0.05 apart tie, even with four decimal places" {
  with_server(() => {
    _ = send(utterance([("delete cash", 0.5505), ("delete cache", 0.5005)]))
    expect give_names(1, ["cash", "cache"]) == [which_to_delete(1, ["cash", "cache"])]
  })
}

test "a tie between two ways to fill a phrase goes to the editor's first name" {
  names: List<Text> = each(["userCount", "user"], ["user", "userCount"])
  notes =
    names.map(name => note_on(name, if name == "user" { "count is stale" } else { "is stale" }))
  destructive = each(false, true)
  with_comments(destructive, () => {
    expect replies_among("comment user count is stale", names)
      == [if destructive { which_comment(1, notes) } else { action(1, "comment", notes[0]) }]
  })
}

test "a step's options are in the order of their transcripts, and then of the editor's names" {
  start = "save then comment user count is"
  heard = utterance([("{start} old", 0.1), ("{start} stale", 0.9), ("{start} whole", 0.9)])
  notes = [
    note_on("userCount", "is stale"),
    note_on("user", "count is stale"),
    note_on("userCount", "is whole"),
    note_on("user", "count is whole"),
  ]
  with_comments(true, () => {
    expect send(heard) == [chain(1, 2), action(1, "save")]
    expect report(1, true) == [asks_for_names(2)]
    expect give_names(2, ["userCount", "user"]) == [which_comment(2, notes)]
  })
}

test "a choice can be answered by voice, but only the one that she saw" {
  with_server(() => {
    _ = say("delete size")
    _ = give_names(1, ["size", "SIZE"])
    expect say("choose two") == [dropped(2, "no_such_option")]
    expect say_at_choice(1, "choose three") == [dropped(3, "no_such_option")]
    expect say("delete width").is_empty()
    expect say_at_choice(1, "choose two")
      == [chose(5, 1, 2), action(1, "delete", `{"name":"SIZE"}`)]

    _ = report(1, true)
    expect give_names(4, ["width", "WIDTH"]) == [which_to_delete(4, ["width", "WIDTH"])]
    expect say_at_choice(1, "choose two") == [dropped(6, "no_such_option")]
    expect say_at_choice(4, "choose none") == [chose(7, 4, 0), dropped(4, "declined")]
  })
}

test "an option can be picked by voice when the grammar takes any words" {
  with_dictation(() => {
    open_choice_with_dictation()
    expect say_at_choice(1, "choose two")
      == [chose(2, 1, 2), action(1, "delete", `{"name":"SIZE"}`)]
  })
}

test "another transcript still competes with a spoken option, which is never dictated" {
  with_dictation(() => {
    open_choice_with_dictation()
    expect send_at_choice(1, [("choose two", 0.5), ("shoes too", 0.48)]) == [dropped(2, "unclear")]
    expect say("choose two") == [dropped(3, "no_such_option")]
    expect choose(1, 1) == [action(1, "delete", `{"name":"size"}`)]
    expect report(1, true).is_empty()
  })
}

test "a choice is shown in its turn, and can't be answered sooner" {
  with_server(() => {
    _ = say("describe width")
    _ = say("delete size")
    expect give_names(2, ["size", "SIZE"]).is_empty()
    expect choose(2, 1) == [bad_choice(2, 1)]
    expect give_names(1, ["width"])
      == [action(1, "describe", `{"name":"width"}`), which_to_delete(2, ["size", "SIZE"])]
  })
}

// ---- Guesses ----

test "deleting on a guess is confirmed, even with only one reading" {
  with_server(() => {
    _ = say("delete count")
    expect give_names(1, ["userCount"]) == [which_to_delete(1, ["userCount"])]
    _ = choose(1, 0)

    _ = send(utterance([("the leet size", 0.9), ("delete size", 0.44)]))
    expect give_names(2, ["size"]) == [which_to_delete(2, ["size"])]
  })
}

test "a deletion is confirmed just if another transcript leads it by more than 0.05" {
  (asks, deletes) = (which_to_delete(1, ["size"]), action(1, "delete", `{"name":"size"}`))
  (confidence, reply) = each((0.46, asks), (0.849, asks), (0.85, deletes))
  rival = each("don't delete size", "describe total", "the lead size")
  with_server(() => {
    expect send(utterance([("Delete size", confidence), (rival, 0.9)])) == [asks_for_names(1)]
    expect give_names(1, ["size"]) == [reply]
  })
}

test "a deletion is confirmed if a transcript is over twice as likely, however small its lead" {
  (asks, deletes) = (which_to_delete(1, ["size"]), action(1, "delete", `{"name":"size"}`))
  (confidence, reply) = each((0.019, asks), (0.02, deletes))
  with_no_floor(() => {
    expect send(utterance([("good morning", 0.04), ("delete size", confidence)]))
      == [asks_for_names(1)]
    expect give_names(1, ["size"]) == [reply]
  })
}

test "a harmless command runs even if another transcript leads it" {
  with_server(() => {
    expect send(utterance([("Save", 0.5), ("safe", 0.9)])) == [action(1, "save")]
  })
}

test "two chains don't mix into a deletion that neither asked for" {
  heard = utterance([("Describe total then delete that", 0.9), ("describe size then save", 0.6)])
  with_server(() => {
    expect send(heard) == [chain(1, 2), asks_for_names(1)]
    expect give_names(1, ["size"]) == [action(1, "describe", `{"name":"size"}`)]
    expect report_subject(1, "size") == [which_to_delete(2, ["size"])]
  })
}

// ---- Scratching ----

test "scratch that cancels the latest unfinished utterance, and no other" {
  with_server(() => {
    _ = say("describe width")
    _ = say("describe height")
    expect say("scratch that") == scratched(3, 2)
    expect give_names(2, ["height"]).is_empty()
    expect give_names(1, ["width"]) == [action(1, "describe", `{"name":"width"}`)]
    expect say("scratch that") == [dropped(4, "nothing_to_scratch")]
  })
}

test "each scratch goes back one further, through a held action and an open choice" {
  with_server(() => {
    _ = say("delete size")
    expect give_names(1, ["size", "SIZE"]) == [which_to_delete(1, ["size", "SIZE"])]
    expect say("save").is_empty()
    expect say("good morning") == [dropped(3, "not_understood")]
    expect say("scratch that") == scratched(4, 2)
    expect say("scratch that") == scratched(5, 1)
    expect choose(1, 1) == [bad_choice(1, 1)]
  })
}

test "one editor can't scratch another's utterance" {
  with_server(() => {
    _ = say("describe width")
    expect send(utterance([("scratch that", 0.9)]), "other") == [dropped(1, "nothing_to_scratch")]
    expect give_names(1, ["width"]) == [action(1, "describe", `{"name":"width"}`)]
  })
}

test "scratch that cancels nothing if it shares a breath with a command" {
  with_server(() => {
    expect say("delete size") == [asks_for_names(1)]
    expect say("scratch that then delete sizes") == [dropped(2, "not_understood")]
    expect give_names(1, ["size"]) == [action(1, "delete", `{"name":"size"}`)]
  })
}

test "scratch that may end up in a new name" {
  with_server(() => {
    expect replies_among("Rename size to total scratch that", ["size"])
      == [action(1, "rename", `{"from":"size","to":"totalScratchThat"}`)]
  })
}

// ---- Waiting for earlier commands ----

test "names aren't asked for until every earlier change has worked" {
  with_server(() => {
    expect say("go to line nine") == [action(1, "go_to_line", `{"line":9}`)]
    expect say("rename user count to total").is_empty()
    expect say("describe total").is_empty()
    expect report(2, true).is_empty()  // It hasn't been sent, so this means nothing.
    expect report(1, true) == [asks_for_names(2)]
    expect give_names(2, ["userCount"])
      == [action(2, "rename", `{"from":"userCount","to":"total"}`)]
    expect report(2, true) == [asks_for_names(3)]
    expect give_names(3, ["total"]) == [action(3, "describe", `{"name":"total"}`)]
  })
}

test "a failure drops the commands that were waiting for it, and no others" {
  with_server(() => {
    _ = say("go to line nine")
    expect say("type return").is_empty()
    expect say("save").is_empty()
    expect report(1, false) == [dropped(2, "dependency_failed"), action(3, "save")]
    expect say("undo") == [action(4, "undo")]
  })
}

test "a command that's dropped takes those that depend on it along" {
  with_server(() => {
    _ = say("rename user count to total")
    expect say("delete total").is_empty()
    expect give_names(1, ["total"]) == [dropped(1, "unknown_name"), dropped(2, "dependency_failed")]
  })
}

// ---- "That" ----

test "that waits for the command before, and means its subject" {
  with_server(() => {
    _ = say("describe width")
    expect say("rename that to size").is_empty()
    expect say("delete that").is_empty()
    expect give_names(1, ["width"]) == [action(1, "describe", `{"name":"width"}`)]
    expect report_subject(1, "width") == [action(2, "rename", `{"from":"width","to":"size"}`)]
    expect report_subject(2, "size") == [action(3, "delete", `{"name":"size"}`)]
  })
}

test "that is confirmed before it's destroyed, if the command before was a toss-up" {
  with_server(() => {
    expect say("describe size") == [asks_for_names(1)]
    expect say("delete that").is_empty()
    expect give_names(1, ["size", "SIZE"]) == [action(1, "describe", `{"name":"size"}`)]
    expect report_subject(1, "size") == [which_to_delete(2, ["size"])]
    expect choose(2, 1) == [action(2, "delete", `{"name":"size"}`)]
  })
}

test "that is destroyed unasked if the command before was clear" {
  with_server(() => {
    expect say("describe size") == [asks_for_names(1)]
    expect say("delete that").is_empty()
    expect give_names(1, ["size"]) == [action(1, "describe", `{"name":"size"}`)]
    expect report_subject(1, "size") == [action(2, "delete", `{"name":"size"}`)]
  })
}

test "doubt outlasts a pause and a harmless command, and ends when she picks an option" {
  with_server(() => {
    expect replies_among("describe count", ["userCount"])
      == [action(1, "describe", `{"name":"userCount"}`)]
    _ = report_subject(1, "userCount")
    expect say("describe that") == [action(2, "describe", `{"name":"userCount"}`)]
    _ = report_subject(2, "userCount")
    wait(2h)
    expect say("rename that to total") == [choice(3, [renaming("userCount", "total")])]
    expect choose(3, 1) == [action(3, "rename", `{"from":"userCount","to":"total"}`)]
    _ = report_subject(3, "total")
    expect say("delete that") == [action(4, "delete", `{"name":"total"}`)]
  })
}

test "that is dropped if the command before fails" {
  with_server(() => {
    _ = say("save")
    expect say("delete that").is_empty()
    expect report(1, false) == [dropped(2, "dependency_failed")]
  })
}

test "that never reaches back past the command before" {
  between = each("good morning", "save")
  with_server(() => {
    _ = say("declare width")
    _ = report_subject(1, "width")
    expect say("describe that") == [action(2, "describe", `{"name":"width"}`)]
    _ = say(between)
    _ = report(3, true)
    _ = report_subject(2, "width")
    expect say("delete that") == [dropped(4, "nothing_to_refer_to")]
  })
}

test "that doesn't reach back past a command that may have been taken for scratch that" {
  heard: List<(Str, F64)> = each(
    [("describe hat", 0.52), ("scratch that", 0.48)],
    [("the scribe hat", 0.9), ("scratch that", 0.05)],
  )
  with_no_floor(() => {
    _ = say("declare width")
    _ = report_subject(1, "width")
    expect send(utterance(heard)) == [dropped(2, "nothing_to_scratch")]
    expect say("delete that") == [dropped(3, "nothing_to_refer_to")]
  })
}

test "after a scratch that comes too late, she can still delete that" {
  with_server(() => {
    _ = say("declare width")
    _ = report_subject(1, "width")
    expect send(utterance([("scratch that", 0.5), ("scratch hat", 0.48)]))
      == [dropped(2, "nothing_to_scratch")]
    expect say("delete that") == [action(3, "delete", `{"name":"width"}`)]
  })
}

test "a that which means nothing doesn't fall back on a less likely name" {
  with_server(() => {
    _ = send(utterance([("delete that", 0.6), ("delete hat", 0.4)]))
    expect give_names(1, ["hat"]) == [dropped(1, "nothing_to_refer_to")]
    _ = send(utterance([("delete that", 0.4), ("delete hat", 0.6)]))
    expect give_names(2, ["hat"]) == [action(2, "delete", `{"name":"hat"}`)]
  })
}

// ---- Punctuation ----

test "that isn't taken for a variable, whatever punctuation is around it" {
  said = each(
    "delete that .",
    "delete “that”",
    "Delete that—",
    "Delete - that",
    "Delete ...that",
    "Delete (that)",
  )
  with_server(() => {
    _ = say("declare width")
    _ = report_subject(1, "width")
    expect say(said) == [action(2, "delete", `{"name":"width"}`)]
  })
}

test "scratch that cancels, whatever punctuation is around it" {
  with_server(() => {
    _ = say("delete width")
    expect say(each("Scratch that .", "Scratch that…", "Scratch that—", `"Scratch that."`))
      == scratched(2, 1)
  })
}

test "a period that stands apart doesn't hide a tie" {
  with_server(() => {
    expect replies_among("delete line 5 .", ["line5"]) is [reply]
      and reply.starts_with(`{"type":"choice"`)
  })
}

test "a dash or an ellipsis doesn't hide a joiner" {
  said = each(
    "Rename size to total—then save.",
    "rename size to total ...then save",
    "rename size—to total--then save",
    "rename size to total and — then save",
  )
  with_server(() => {
    expect say(said) == [chain(1, 2), asks_for_names(1)]
    expect give_names(1, ["size"]) == [action(1, "rename", `{"from":"size","to":"total"}`)]
    expect report(1, true) == [action(2, "save")]
  })
}

test "a dash is a pause before dictation, and is typed inside it" {
  with_server(() => {
    expect say("Go to line ten—then type—a—b ...")
      == [chain(1, 2), action(1, "go_to_line", `{"line":10}`)]
    expect report(1, true) == [insertion(2, "a—b ...")]
  })
}

test "marks don't count toward a slot's twelve words" {
  with_server(() => {
    expect say("Declare u , s , e , r , i , d , s") == [action(1, "declare", `{"name":"uSERIDS"}`)]
  })
}

test "a hyphen inside a word isn't a pause" {
  with_server(() => {
    expect replies_among("describe if-then-save", ["ifThenSave"])
      == [action(1, "describe", `{"name":"ifThenSave"}`)]
    expect say("go to line twenty-one") == [action(2, "go_to_line", `{"line":21}`)]
  })
}

test "a dash or a number sign doesn't hide a tie" {
  with_server(() => {
    expect replies_among(each("Delete line five—", "delete line #5"), ["lineFive"])
      == [choice(1, [deletion("lineFive"), `{"action":"delete_line","arguments":{"line":5}}`])]
  })
}

test "a name that lacks her minus is confirmed before it's destroyed" {
  with_server(() => {
    expect replies_among("Delete line -5", ["lineFive"]) == [which_to_delete(1, ["lineFive"])]
  })
}

test "a negative number or a range isn't a line number" {
  with_server(() => {
    expect replies_among(each("Delete line -5", "delete line 5–7"), [])
      == [dropped(1, "unknown_name")]
    expect say("Go to line -5") == [dropped(2, "not_understood")]
  })
}

test "curly quotes and an ellipsis don't end up in a new name" {
  with_server(() => {
    expect replies_among("rename count to {each("“total”", "total…")}", ["count"])
      == [action(1, "rename", `{"from":"count","to":"total"}`)]
  })
}

test "a curly apostrophe or a long dash doesn't hide a name" {
  (said, name) = each(("user’s count", "usersCount"), ("test twenty–one", "test21"))
  with_server(() => {
    expect replies_among("delete {said}", [name]) == [action(1, "delete", "\{\"name\":\"{name}\"}")]
  })
}

test "a minus straight after a pause is still a minus" {
  with_server(() => {
    expect replies_among("delete offset…-1", ["offset1"]) == [which_to_delete(1, ["offset1"])]
  })
}

test "a phrase with a mark ties with the same phrase without it" {
  (zoom_in, zoom_out) = (sample.command("zoom_in", "zoom"), sample.command("zoom_out", "zoom -"))
  extra = each([zoom_in, zoom_out], [zoom_out, zoom_in])
  with_commands(extra, () => {
    expect say("Zoom -") == [action(1, extra[0].action)]
    expect say("zoom") == [action(2, "zoom_in")]
  })
}

// ---- Time limits and the backlog ----

test "an editor has five seconds to give the names" {
  with_server(() => {
    _ = say("describe width")
    expect say("save").is_empty()
    expect listen(4s).is_empty()
    expect listen(1s) == [dropped(1, "names_timed_out"), action(2, "save")]
    expect give_names(1, ["width"]).is_empty()
  })
}

test "an action with no outcome after thirty seconds counts as failed" {
  with_server(() => {
    _ = say("line nine")
    expect say("delete width").is_empty()
    expect listen(29s).is_empty()
    expect listen(1s) == [dropped(2, "dependency_failed")]
    expect report(1, true).is_empty()
    expect say("delete width") == [asks_for_names(3)]
  })
}

test "a choice stays open for as long as she takes" {
  with_server(() => {
    _ = say("delete size")
    _ = give_names(1, ["size", "SIZE"])
    wait(2h)
    expect choose(1, 1) == [action(1, "delete", `{"name":"size"}`)]
  })
}

test "only a hundred utterances may be open" {
  with_server(() => {
    expect send(List.filled(100, utterance([("describe x", 0.9)])).join("\n")).size == 100
    expect say("save") == [dropped(101, "too_many_open")]
    expect give_names(1, []) == [dropped(1, "unknown_name")]
    expect say("describe x") == [asks_for_names(102)]
    expect say("scratch that") == scratched(103, 102)
  })
}

// ---- Chains ----

test "each step of a chain has its own number, and waits until the one before has worked" {
  with_server(() => {
    expect say("Rename user count to total, and then describe that then save.")
      == [chain(1, 3), asks_for_names(1)]
    expect give_names(1, ["userCount"])
      == [action(1, "rename", `{"from":"userCount","to":"total"}`)]
    expect report_subject(1, "total") == [action(2, "describe", `{"name":"total"}`)]
    expect say("save").is_empty()
    expect report(2, true) == [action(3, "save"), action(4, "save")]
  })
}

test "a step asks for names only when the one before has worked" {
  with_server(() => {
    expect say("save then describe width") == [chain(1, 2), action(1, "save")]
    expect listen(20s).is_empty()
    expect report(1, true) == [asks_for_names(2)]
    expect give_names(2, ["width"]) == [action(2, "describe", `{"name":"width"}`)]
  })
}

test "a joiner in dictation is dictated" {
  with_server(() => {
    expect say("go to line ten then type if done then save")
      == [chain(1, 2), action(1, "go_to_line", `{"line":10}`)]
    expect report(1, true) == [action(2, "insert", `{"text":"if done then save"}`)]
  })
}

test "a name may start with a joiner" {
  with_server(() => {
    expect replies_among("describe then branch", ["thenBranch"])
      == [action(1, "describe", `{"name":"thenBranch"}`)]
  })
}

test "a grammar with no joiners has no chains" {
  with_grammar(sample.file_without("joiners"), () => {
    expect say("declare total then save") == [action(1, "declare", `{"name":"totalThenSave"}`)]
  })
}

test "no step runs unless the whole chain is understood" {
  with_server(() => {
    expect say("go to line one twenty then type return total") == [dropped(1, "not_understood")]
    expect say("rename user count to total then safe") == [dropped(2, "not_understood")]
    expect say("delete count then scratch that") == [dropped(3, "not_understood")]
    expect say("save then") == [dropped(4, "not_understood")]
    expect listen(1m).is_empty()
  })
}

test "a step that's dropped takes the rest of its chain along" {
  with_server(() => {
    expect say("describe total then save then undo") == [chain(1, 3), asks_for_names(1)]
    expect give_names(1, ["size"]) == [
      dropped(1, "unknown_name"),
      dropped(2, "dependency_failed"),
      dropped(3, "dependency_failed"),
    ]
  })
}

test "a step that fails, or has no outcome, takes the rest of its chain along" {
  with_server(() => {
    expect say("save then save") == [chain(1, 2), action(1, "save")]
    expect report(1, false) == [dropped(2, "dependency_failed")]
    expect say("save then save") == [chain(3, 2), action(3, "save")]
    expect listen(30s) == [dropped(4, "dependency_failed")]
  })
}

test "steps wait, and are waited for, as separate utterances would" {
  with_server(() => {
    _ = say("line nine")
    expect say("save then undo then save") == [chain(2, 3), action(2, "save")]
    expect say("type done").is_empty()
    expect report(1, false) == [3, 4, 5].map(number => dropped(number, "dependency_failed"))
  })
}

test "after a chain, that means the subject of its last step" {
  with_server(() => {
    _ = say("declare width then declare height")
    expect say("delete that").is_empty()
    _ = report_subject(1, "width")
    expect report_subject(2, "height") == [action(3, "delete", `{"name":"height"}`)]
  })
}

test "doubt goes from one step to the next, and the chain goes on after her choice" {
  with_server(() => {
    open_choice_in_chain()
    expect say_at_choice(2, "choose one")
      == [chose(4, 2, 1), action(2, "delete", `{"name":"size"}`)]

    expect report(2, true) == [action(3, "save")]
  })
}

test "scratch that cancels all that's left of a chain" {
  with_server(() => {
    open_choice_in_chain()
    expect say("scratch that") == scratched(4, 2, steps: 2)
    expect say("scratch that") == [dropped(5, "nothing_to_scratch")]
  })
}

test "each scratch cancels one utterance, chained or not, and leaves the steps that were sent" {
  with_server(() => {
    expect say("line nine then save then save")
      == [chain(1, 3), action(1, "go_to_line", `{"line":9}`)]
    expect say("save then undo") == [chain(4, 2)]
    expect say("save").is_empty()
    expect say("scratch that") == scratched(7, 6)
    expect say("scratch that") == scratched(8, 4, steps: 2)
    expect say("scratch that") == scratched(9, 2, steps: 2)
    expect say("undo").is_empty()
    expect report(1, true) == [action(10, "undo")]
  })
}

test "a piece of a transcript that isn't understood is still a rival" {
  with_server(() => {
    expect send(utterance([("delete size then safe", 0.9), ("delete sizes then save", 0.86)]))
      == [chain(1, 2), asks_for_names(1)]
    expect give_names(1, ["size", "sizes"]) == [which_to_delete(1, ["size", "sizes"])]
    expect choose(1, 1) == [action(1, "delete", `{"name":"size"}`)]
    expect report(1, true) == [action(2, "save")]
  })
}

test "a rename is confirmed if it's unclear whether she said a joiner" {
  (confidence, is_chain, reply) = each(
    (0.85, true, choice(1, [renaming("userCount", "total")])),
    (0.84, true, action(1, "rename", `{"from":"userCount","to":"total"}`)),
    (0.92, false, choice(1, [renaming("userCount", "totalThanSave")])),
  )
  with_server(() => {
    heard = utterance([
      ("rename user count to total then save", 0.9),
      ("rename user count to total than save", confidence),
    ])

    expect send(heard)
      == if is_chain { [chain(1, 2), asks_for_names(1)] } else { [asks_for_names(1)] }
    expect give_names(1, ["userCount"]) == [reply]
  })
}

test "a chain that doesn't fit whole is turned away with one number" {
  with_server(() => {
    expect send(List.filled(98, utterance([("save", 0.9)])).join("\n")).size == 98
    expect say("save then save then save") == [dropped(99, "too_many_open")]
    expect say("save then save") == [chain(100, 2), action(100, "save")]
    expect say("save") == [dropped(102, "too_many_open")]
    expect report(100, true) == [action(101, "save")]
  })
}

// ---- The floor ----

test "an utterance is too faint if all that's understood of it is below the floor" {
  with_server(() => {
    expect send(utterance([("good morning", 0.95), ("undo", 0.02)])) == [dropped(1, "too_faint")]
    expect send(utterance([("delete user count", 0.01)])) == [dropped(2, "too_faint")]
    expect send(utterance([("Good morning", 0.1)])) == [dropped(3, "not_understood")]
    expect listen(1m).is_empty()
  })
}

test "a confidence is rounded before it's compared with the floor" {
  with_server(() => {
    expect send(utterance([("Save", 0.2)])) == [action(1, "save")]
    expect send(utterance([("save", 0.1996)])) == [action(2, "save")]
    expect send(utterance([("save", 0.199)])) == [dropped(3, "too_faint")]
  })
}

test "with no floor, nothing is faint" {
  with_no_floor(() => {
    expect send(utterance([("save", 0.0)])) == [action(1, "save")]
  })
}

test "with a floor of 1, only a certain transcript counts" {
  with_grammar(json.encode(sample.source(floor: 1.0)), () => {
    expect send(utterance([("save", 1.0)])) == [action(1, "save")]
    expect say("save") == [dropped(2, "too_faint")]
  })
}

test "a chain that's too faint takes one number" {
  with_server(() => {
    expect send(utterance([("go to line ten then safe", 0.6), ("go to line ten then save", 0.15)]))
      == [dropped(1, "too_faint")]
    expect say("save") == [action(2, "save")]
  })
}

test "that means nothing after an utterance that's too faint" {
  with_server(() => {
    expect replies_among("Describe size", ["size"]) == [action(1, "describe", `{"name":"size"}`)]
    expect report_subject(1, "size").is_empty()
    expect send(utterance([(each("Undo", "scratch that", "choose one"), 0.1)]))
      == [dropped(2, "too_faint")]
    expect say("delete that") == [dropped(3, "nothing_to_refer_to")]
  })
}

test "a faint built-in phrase leaves a choice open" {
  with_server(() => {
    expect replies_among("Delete size", ["size", "SIZE"]) == [which_to_delete(1, ["size", "SIZE"])]
    expect send(utterance([("Scratch that", 0.1)])) == [dropped(2, "too_faint")]
    expect send_at_choice(1, [("choose one", 0.1)]) == [dropped(3, "too_faint")]
    expect say_at_choice(1, "Choose two")
      == [chose(4, 1, 2), action(1, "delete", `{"name":"SIZE"}`)]
  })
}

test "a faint transcript asks for no names, and isn't fallen back on" {
  with_server(() => {
    expect send(utterance([("save", 0.9), ("describe size", 0.1)])) == [action(1, "save")]
    expect send(utterance([("describe total", 0.9), ("undo", 0.1)])) == [asks_for_names(2)]
    expect give_names(2, ["size"]) == [dropped(2, "unknown_name")]
  })
}

test "a step doesn't fall back on a faint transcript's piece" {
  with_server(() => {
    expect send(utterance([("save then describe total", 0.9), ("save then undo", 0.1)]))
      == [chain(1, 2), action(1, "save")]
    expect report(1, true) == [asks_for_names(2)]
    expect give_names(2, ["size"]) == [dropped(2, "unknown_name")]
  })
}

test "a faint transcript neither waits nor is waited for" {
  with_server(() => {
    heard = utterance([("save", 0.2), ("delete that", 0.19)])
    expect send(heard) == [action(1, "save")]
    expect say("undo") == [action(2, "undo")]
    expect send(heard) == [action(3, "save")]
  })
}

test "a close name doesn't take a transcript below the floor" {
  with_server(() => {
    expect send(utterance([("Describe count", 0.25)])) == [asks_for_names(1)]
    expect give_names(1, ["userCount"]) == [action(1, "describe", `{"name":"userCount"}`)]
  })
}

test "a deletion is confirmed just if a faint rival makes it a toss-up, and that isn't offered" {
  (asks, deletes) = (which_to_delete(1, ["size"]), action(1, "delete", `{"name":"size"}`))
  (rival, confidence, reply) = each(
    ("delete width", 0.16, asks),
    ("delete width", 0.159, deletes),
    ("save", 0.19, asks),
    ("delete that", 0.19, asks),
    ("delete size then save", 0.19, asks),
    ("scratch that", 0.19, asks),
    ("Delete size.", 0.19, deletes),
    ("delete sighs", 0.19, deletes),
  )
  with_server(() => {
    expect send(utterance([(rival, confidence), ("delete size", 0.21)])) == [asks_for_names(1)]
    expect give_names(1, ["size", "width"]) == [reply]
  })
}

test "a faint rival whose name isn't looked up is taken to make a toss-up" {
  with_server(() => {
    _ = say("declare width")
    _ = report_subject(1, "width")
    expect send(utterance([("delete that", 0.21), ("delete hat", 0.19)]))
      == [which_to_delete(2, ["width"])]
  })
}

test "a toss-up with a faint rival leaves the subject doubtful" {
  with_server(() => {
    _ = send(utterance([("describe size", 0.21), ("describe sizes", 0.19)]))
    expect give_names(1, ["size", "sizes"]) == [action(1, "describe", `{"name":"size"}`)]
    _ = report_subject(1, "size")
    expect say("delete that") == [which_to_delete(2, ["size"])]
  })
}

// ---- The connection ----

test "editors that speak at once each have their own sequence" {
  with_server(() => {
    both = "{utterance([("save", 0.9)])}\n{utterance([("undo", 0.9)])}"
    answers = simulate(only: [], () => tasks.map_index(3, i => send(both, "editor-{i}")))
    expect answers.all(answer => answer == [action(1, "save"), action(2, "undo")])
  })
}

test "a bad message closes the connection, and nothing after it runs" {
  bad = each(
    "save",
    `{"type":"song"}`,
    utterance([("save", 1.5)]),
    utterance(List.filled(33, ("save", 0.5))),
  )
  with_server(() => {
    reply = write_bytes("editor", "{bad}\n{utterance([("save", 0.9)])}\n", 1s)
    expect replies(reply) is [line] and line.starts_with(`{"type":"closing","reason":"bad_message"`)
    expect reply.is_closed()
  })
}

test "half a line isn't waited for forever" {
  with_server(() => {
    expect replies(write_bytes("editor", `{"type":`, 20s))
      == [`{"type":"closing","reason":"too_slow"}`]
  })
}

test "a shutdown tells an idle editor, and doesn't wait for it" {
  with_server(() => {
    expect say("save") == [action(1, "save")]
    since = checkpoint()
    send_sigterm()
    expect since.exit_codes() == [0]
    expect checkpoint().at - since.at < 1000
    expect replies(write_bytes("editor", "", 1s)) == [`{"type":"closing","reason":"shutting_down"}`]
  })
}
