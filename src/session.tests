// Random conversations, watched by a listener who knows only the rules and the messages.
import json
import random
import ./speech { Transcript }

const sample_grammar: [u8] = embed "../grammar.json"

table Phrase    | words: Str       | needs_context: Bool | changes_context: Bool {
  save          | "save"           | false               | false
  move          | "line nine"      | false               | true
  dictate       | "type hello"     | true                | true
  describe      | "describe width" | true                | false
  delete        | "delete size"    | true                | true
  describe_that | "describe that"  | true                | false
  mumble        | "good morning"   | false               | false
  scratch       | "scratch that"   | false               | false
}

// `which` picks one of the editor's open jobs. `:stray` sends answers that may not be awaited.
type Step =
  | say(Phrase)
  | give_names(which: u8, are_known: Bool)
  | choose(option: u8)
  | report(which: u8, ok: Bool)
  | stray(which: u8)
  | pause(seconds: u8)

type Fate = unfinished | acted(at: MonotonicTime) | worked | came_to_nothing

data Record {
  phrase: Phrase,
  depends_on: List<Int>,
  previous_command: Int?,
  fate: Fate = :unfinished,
  was_asked: Bool = false,
  was_answered: Bool = false,
  was_offered: Bool = false,
  chosen: Int? = none,
}

type Watcher {
  commands: Grammar,
  session: Session,
  now: MonotonicTime,
  records: Map<Int, Record> = Map(),
  last_action: Int = 0,
}

fn Watcher.new() -> Watcher {
  commands = grammar.compile(json.decode_strict<grammar.Source>(sample_grammar))
  Watcher { commands, session: Session(), now: Clock.monotonic() }
}

fn Watcher.numbers(self, test: fn(Record) -> Bool) -> List<Int> {
  @records.filter_map((number, record) => if test(record) { number } else { none })
}

fn Watcher.unfinished(self) -> List<Int> { @numbers(record => record.fate is :unfinished) }

fn Watcher.may_start(self, number: Int) -> Bool {
  @records[number].depends_on.all(earlier => @records[earlier].fate is :worked)
}

fn Watcher.is_doomed(self, number: Int) -> Bool {
  @records[number].depends_on.any(earlier => @records[earlier].fate is :came_to_nothing)
}

fn Watcher.take_step(edit self, step: Step) {
  match step {
    :say(phrase) => @say(phrase)
    :give_names(which, are_known) => {
      asked = @numbers(record => record.was_asked and not record.was_answered)
      if asked.is_empty() { return }
      number = asked[which % asked.size]
      @records[number].was_answered = true
      @send(:names(Names {
        utterance: number,
        names: if are_known { ["width", "size", "SIZE"] } else { [] },
      }))
    }
    :choose(option) => for number in @numbers(
      record => record.was_offered and record.fate is :unfinished
    ) {
      @records[number].chosen = Int(option % 4)
      @send(:choose(Choose { utterance: number, option: option % 4 }))
    }
    :report(which, ok) => {
      acted = @numbers(record => record.fate is :acted(_))
      if acted.is_empty() { return }
      number = acted[which % acted.size]
      @records[number].fate = if ok { :worked } else { :came_to_nothing }
      @send(:outcome(Outcome { utterance: number, ok, subject: "subject{number}" }))
    }
    :stray(which) => @send_stray(@records.size - which % 4)
    :pause(seconds) => {
      @now += 1s * seconds
      for _, edit record in @records {
        if record.fate is :acted(at) and @now - at >= 30s { record.fate = :came_to_nothing }
      }

      @watch(@session.expire(@now))
    }
  }
}

fn Watcher.say(edit self, phrase: Phrase) {
  number = @records.size + 1
  previous_command = @numbers(record => record.phrase is not :scratch).last()
  depends_on = @records.keys().filter(earlier => {
    record = @records[earlier]
    record.fate is :unfinished | :acted(_)
      and ((phrase.needs_context and record.phrase.changes_context)
        or (phrase is :describe_that and earlier == previous_command))
  })

  before = @unfinished()
  @records[number] = Record { phrase, depends_on, previous_command }
  @send(:utterance(Spoken { transcripts: [Transcript { text: phrase.words, confidence: 0.9 }] }))
  if phrase is :scratch {
    expect @unfinished() == before.first_items(max(before.size - 1, 0))
    if before.last() is some(latest) { expect @records[latest].fate is :came_to_nothing }
  }
}

// Sends each answer that this utterance isn't waiting for. None of them may have any effect.
fn Watcher.send_stray(edit self, number: Int) {
  record = @records.get(number) else return
  if not record.was_asked or record.was_answered {
    expect @receive(:names(Names { utterance: number, names: ["size"] })).is_empty()
  }

  if record.fate is not :acted(_) {
    expect @receive(:outcome(Outcome { utterance: number, ok: true, subject: "stray" })).is_empty()
  }

  if not record.was_offered or record.fate is not :unfinished {
    expect @receive(:choose(Choose { utterance: number, option: 1 })) is [:bad_choice(_)]
  }
}

fn Watcher.receive(edit self, request: Request) -> List<Reply> {
  @session.receive(@commands, request, @now)
}

fn Watcher.send(edit self, request: Request) { @watch(@receive(request)) }

fn Watcher.watch(edit self, replies: List<Reply>) {
  for reply in replies { @check(reply) }

  // Nothing waits without a reason.
  for place, number in @unfinished() {
    record = @records[number]
    expect not @is_doomed(number)
    if not @may_start(number) { continue }
    if record.phrase is :describe | :delete { expect record.was_asked }
    if place == 0 {
      expect record.was_offered or (record.was_asked and not record.was_answered)
    }
  }
}

fn Watcher.check(edit self, reply: Reply) {
  match reply {
    :ask_for_names(ask) => {
      expect @may_start(ask.utterance) and not @records[ask.utterance].was_asked
      @records[ask.utterance].was_asked = true
    }
    :choice(choice) => {
      expect @unfinished().first() == choice.utterance
        and not @records[choice.utterance].was_offered
      @records[choice.utterance].was_offered = true
    }
    :action(act) => @check_action(act)
    :dropped(dropped) => {
      expect (dropped.reason is :dependency_failed) == @is_doomed(dropped.utterance)
      @finish(dropped.utterance, :came_to_nothing)
    }
    :scratched(scratched) => @finish(scratched.utterance, :came_to_nothing)
    :bad_choice(answer) => expect answer.option == 3
    :chose(_) | :closing(_) => panic("nothing calls for this reply")
  }
}

fn Watcher.check_action(edit self, act: Act) {
  expect act.utterance > @last_action and @unfinished().first() == act.utterance
  expect @may_start(act.utterance)
  record = @records[act.utterance]
  if record.phrase is :delete {
    expect record.chosen is some(1 | 2)
    expect act.arguments["name"] == :text(if record.chosen == 1 { "size" } else { "SIZE" })
  }

  if record.phrase is :describe_that {
    expect record.previous_command is some(previous)
      and act.arguments["name"] == :text("subject{previous}")
  }

  @last_action = act.utterance
  @finish(act.utterance, :acted(@now))
}

fn Watcher.finish(edit self, number: Int, fate: Fate) {
  expect @records[number].fate is :unfinished
  @records[number].fate = fate
}

// Each utterance gets its final reply, even if the editor only turns down choices from here on.
fn Watcher.wind_down(edit self) {
  for _ in @unfinished() {
    @take_step(:choose(0))
    @take_step(:pause(30))
  }

  expect @unfinished().is_empty()
  @take_step(:pause(30))
  expect @session.next_deadline() is none
}

test "the rules hold in any conversation" (steps: List<Step>) {
  var watcher = Watcher()
  for step in steps { watcher.take_step(step) }
  watcher.wind_down()
}

// Generated lists are short, and their editor fails too often for a backlog to build up.
test "the rules hold in long conversations with a slow editor" {
  var watcher = Watcher(), rng = random.new(each(0..40))
  for _ in 0..250 {
    which = u8(rng.below(256))
    watcher.take_step(match rng.below(20) {
      0..=6 => :say(Phrase.all[rng.below(Phrase.all.size)])
      7..=10 => :give_names(which, rng.below(10) > 0)
      11..=12 => :choose(which)
      13..=17 => :report(which, rng.below(10) > 0)
      18 => :stray(which)
      else => :pause(which % 7)
    })
  }

  expect watcher.last_action > 0
  watcher.wind_down()
}
