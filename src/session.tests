// Random conversations, watched by a listener who knows only the rules and the messages.
import random
import ./actions { Value }
import ./sample
import ./speaker { Candidate, Heard, Likelihood, Phrase, Purpose, Verdict }

type Candidates = List<Candidate> where it.size <= 4

// What was on the screen when she began to speak.
type Screen = open_choice | earlier_choice | no_choice

// `which` picks one of the editor's open jobs. `:stray` sends answers that may not be awaited.
type Step =
  | say(Phrase)
  | say_unclearly(Candidates, Screen)
  | give_names(which: u8, are_known: Bool)
  | choose(option: u8)
  | report(which: u8, ok: Bool)
  | stray(which: u8)
  | pause(seconds: u8)

type Fate = unfinished | acted(at: MonotonicTime) | worked | came_to_nothing

data Record {
  heard: Heard,
  first_step: Int,
  purpose: Purpose,
  depends_on: List<Int> = [],
  previous_command: Int?,
  fate: Fate = :unfinished,
  refusal: DropReason? = none,  // Why it has to be dropped, whatever it means.
  asked_at: MonotonicTime? = none,
  has_names: Bool? = none,
  was_offered: Bool = false,
  chosen: Int? = none,
  is_doubtful: Bool = false,
}

fn Record.may_be(self, test: fn(Phrase) -> Bool) -> Bool {
  @heard.pieces.any(each => test(each.phrase))
}

fn Record.needs_names(self) -> Bool { @may_be(phrase => phrase.has_name()) }

fn Record.awaits_names(self) -> Bool { @asked_at is not none and @has_names is none }

type Watcher {
  commands: Grammar,
  floor: Int,
  session: Session,
  now: MonotonicTime,
  records: Map<Int, Record> = Map(),
  last_action: Int = 0,
  reasons: Set<DropReason> = Set(),
  spoken_choices: Int = 0,
  scratched_chains: Int = 0,
}

fn sample_with_floor(floor: Int) -> Grammar { sample.compiled(floor: F64(floor) / 1000.0) }

fn Watcher.new(floor: Int = 0) -> Watcher {
  Watcher { commands: sample_with_floor(floor), floor, session: Session(), now: Clock.monotonic() }
}

fn Watcher.numbers(self, test: fn(Record) -> Bool) -> List<Int> {
  @records.filter_map((number, record) => if test(record) { number } else { none })
}

fn Watcher.unfinished(self) -> List<Int> { @numbers(record => record.fate is :unfinished) }

fn Watcher.open(self) -> List<Int> { @numbers(record => record.fate is :unfinished | :acted(_)) }

fn Watcher.open_choice(self) -> Int? {
  @numbers(record => record.was_offered and record.fate is :unfinished).first()
}

// Returns what's to become of an utterance, or none if that can't be known yet.
fn Watcher.verdict(self, number: Int) -> Verdict? {
  record = @records[number]
  if record.refusal is some(reason) { return :drop(reason) }
  if record.depends_on.any(earlier => @records[earlier].fate is :came_to_nothing) {
    return :drop(:dependency_failed)
  }

  if not @may_start(number) or (record.needs_names() and record.has_names is none) { return none }
  that = if record.previous_command is some(previous) and @records[previous].fate is :worked {
    speaker.Subject { name: "subject{previous}", is_doubtful: @records[previous].is_doubtful }
  } else {
    none
  }

  verdict = speaker.verdict_on(record.heard, record.has_names else false, that)
  match (verdict, record.chosen) {
    (:offer(_), some(0)) => :drop(:declined)
    (:offer(options), some(option)) => :send(options[option - 1], false)
    else => verdict
  }
}

fn Watcher.may_start(self, number: Int) -> Bool {
  @records[number].depends_on.all(earlier => @records[earlier].fate is :worked)
}

fn Watcher.take_step(edit self, step: Step) {
  match step {
    :say(phrase) => @say([Candidate { phrase, likelihood: :top }], :open_choice)
    :say_unclearly(said, screen) => @say(said, screen)
    :give_names(which, are_known) => {
      asked = @numbers(record => record.awaits_names())
      if asked.is_empty() { return }
      number = asked[which % asked.size]
      @records[number].has_names = are_known
      @send(:names(Names {
        utterance: number,
        names: if are_known { speaker.known_names } else { [] },
      }))
    }
    :choose(option) => {
      answer = Choose { utterance: @open_choice() else return, option: option % 4 }
      if @pick(answer.utterance, answer.option) {
        @send(:choose(answer))
      } else {
        expect @receive(:choose(answer)) == [:bad_choice(answer)]
      }
    }
    :report(which, ok) => {
      acted = @numbers(record => record.fate is :acted(_))
      if acted.is_empty() { return }
      number = acted[which % acted.size]
      @records[number].fate = if ok { :worked } else { :came_to_nothing }
      @send(:outcome(Outcome { utterance: number, ok, subject: "subject{number}" }))
    }
    :stray(which) => @send_stray(@records.size - which % 4)
    :pause(seconds) => {
      @now += 1s * seconds
      for _, edit record in @records {
        if record.fate is :acted(at) and @now - at >= 30s { record.fate = :came_to_nothing }
        if record.awaits_names() and record.asked_at is some(at) and @now - at >= 5s {
          record.refusal = :names_timed_out
        }
      }

      @watch(@session.expire(@now))
    }
  }
}

// Notes her answer to a choice. Returns false if that isn't open, or has no such option.
fn Watcher.pick(edit self, number: Int, option: Int) -> Bool {
  is_valid = @open_choice() == number
    and @verdict(number) is some(:offer(options))
    and option <= options.size
  if is_valid { @records[number].chosen = option }
  is_valid
}

fn Watcher.say(edit self, said: List<Candidate>, screen: Screen) {
  number = @records.size + 1
  showing = match screen {
    :open_choice => @open_choice()
    :earlier_choice =>
      @numbers(record => record.was_offered and record.fate is not :unfinished).last()
    :no_choice => none
  }

  previous_command =
    @numbers(record => record.purpose is :command | :lost(_) | :scratch(true)).last()
  var record = Record {
    heard: Heard { pieces: [] },
    first_step: number,
    purpose: speaker.purpose_of(said, @floor),
    previous_command,
  }

  steps = speaker.steps_of(said, @floor)
  var expected: Reply? = none
  match record.purpose {
    :command if @open().size + steps.size > 100 => record.refusal = :too_many_open
    :command => {}
    :scratch(_) => if @unfinished().last() is some(latest) {
      canceled = @unfinished().filter(each => each >= @records[latest].first_step)
      for step in canceled { @records[step].refusal = :scratched }
      expected = :scratched(Scratched { utterance: number, canceled: canceled[0] })
      if canceled.size > 1 { @scratched_chains += 1 }
    } else {
      record.refusal = :nothing_to_scratch
    }
    :choose(option) => if showing is some(choice) and @pick(choice, option) {
      expected = :chose(Chose { utterance: number, choice, option })
      @spoken_choices += 1
    } else {
      record.refusal = :no_such_option
    }
    :lost(reason) => record.refusal = reason
  }

  if expected is not none { record.fate = :came_to_nothing }
  @records[number] = record
  var replies =
    @receive(:utterance(Spoken { transcripts: said.map(each => each.transcript()), showing }))
  if record.purpose is :command and record.refusal is none {
    @add_steps(record, steps)
    if steps.size > 1 {
      expect replies.remove(0) == :chain(Chained { utterance: number, steps: steps.size })
    }
  }

  if expected is some(reply) {
    _ = replies.remove(replies.find(reply) else panic("a built-in phrase wasn't answered"))
  }

  @watch(replies)
}

fn Watcher.add_steps(edit self, first: Record, steps: [Heard]) {
  for at, heard in steps {
    number = first.first_step + at
    var record = Record { ..first, heard }
    if at > 0 { record.previous_command = number - 1 }
    record.depends_on = @dependencies(record)
    if at > 0 { record.depends_on.push(number - 1) }
    @records[number] = record
  }
}

fn Watcher.dependencies(self, record: Record) -> List<Int> {
  @open().filter(earlier => {
    (record.may_be(phrase => phrase.needs_context)
        and @records[earlier].may_be(phrase => phrase.changes_context))
      or (record.may_be(phrase => phrase.role is :that) and earlier == record.previous_command)
  })
}

// Sends each answer that this utterance isn't waiting for. None of them may have any effect.
fn Watcher.send_stray(edit self, number: Int) {
  record = @records.get(number) else return
  if not record.awaits_names() {
    expect @receive(:names(Names { utterance: number, names: ["size"] })).is_empty()
  }

  if record.fate is not :acted(_) {
    expect @receive(:outcome(Outcome { utterance: number, ok: true, subject: "stray" })).is_empty()
  }

  if not record.was_offered or record.fate is not :unfinished {
    expect @receive(:choose(Choose { utterance: number, option: 1 })) is [:bad_choice(_)]
  }
}

fn Watcher.receive(edit self, request: Request) -> List<Reply> {
  @session.receive(@commands, request, @now)
}

fn Watcher.send(edit self, request: Request) { @watch(@receive(request)) }

fn Watcher.watch(edit self, replies: List<Reply>) {
  for reply in replies { @check(reply) }

  // Nothing waits without a reason.
  for place, number in @unfinished() {
    record = @records[number]
    match @verdict(number) {
      none => expect record.awaits_names() == @may_start(number)
      some(:send(_, _)) => expect place > 0
      some(:offer(_)) => expect record.was_offered == (place == 0)
      some(:drop(reason)) => panic("utterance {number} wasn't dropped as {reason}")
    }
  }

  // The server wakes up when an answer is late, and not otherwise.
  deadlines = @records.filter_map((_, record) => match (record.fate, record.asked_at) {
    (:acted(at), _) => at + 30s
    (:unfinished, some(at)) if record.awaits_names() => at + 5s
    else => none
  })

  expect @session.next_deadline() == deadlines.min()
}

fn describe(name: Str, arguments: Map<Text, Value>) -> Text {
  var text = copy name
  for _, value in arguments {
    text.add(match value {
      :number(number) => " {number}"
      :text(words) => " {words}"
    })
  }

  text
}

fn Watcher.check(edit self, reply: Reply) {
  match reply {
    :ask_for_names(ask) => {
      record = @records[ask.utterance]
      expect @may_start(ask.utterance) and record.needs_names() and record.asked_at is none
      @records[ask.utterance].asked_at = @now
    }
    :choice(choice) => {
      expect @unfinished().first() == choice.utterance
        and not @records[choice.utterance].was_offered
      options = choice.options.map(option => describe(option.name, option.arguments))
      expect @verdict(choice.utterance) == :offer(options)
      @records[choice.utterance].was_offered = true
    }
    :action(act) => {
      expect act.utterance > @last_action and @unfinished().first() == act.utterance
      some(:send(action, is_doubtful)) =
        @verdict(act.utterance) else panic("nothing calls for this action")
      expect action == describe(act.action, act.arguments)
      @records[act.utterance].is_doubtful = is_doubtful
      @last_action = act.utterance
      @finish(act.utterance, :acted(@now))
    }
    :dropped(dropped) => {
      expect @verdict(dropped.utterance) == :drop(dropped.reason)
      @reasons.add(dropped.reason)
      @finish(dropped.utterance, :came_to_nothing)
    }
    :chain(_) | :scratched(_) | :chose(_) | :bad_choice(_) | :closing(_) =>
      panic("nothing calls for this reply")
  }
}

fn Watcher.finish(edit self, number: Int, fate: Fate) {
  expect @records[number].fate is :unfinished
  @records[number].fate = fate
}

// Each utterance gets its final reply, even if the editor only turns down choices from here on.
fn Watcher.wind_down(edit self) {
  for _ in @unfinished() {
    @take_step(:choose(0))
    @take_step(:pause(30))
  }

  expect @unfinished().is_empty()
  @take_step(:pause(30))
  expect @session.next_deadline() is none
}

test "the rules hold in any conversation" (steps: List<Step>, floor: Likelihood?) {
  var watcher = Watcher(floor.map(least => least.score) else 0)
  for step in steps { watcher.take_step(step) }
  watcher.wind_down()
}

test "the rules hold for any two transcripts" {
  first = Candidate { phrase: each(Phrase.all), likelihood: each(Likelihood.top, Likelihood.lower) }
  second = Candidate { phrase: each(Phrase.all), likelihood: each(Likelihood.all) }
  var watcher = Watcher(each(0, 700, 900))
  before: List<Step> = [:say(:delete_tie), :give_names(0, true)]
  after: List<Step> = [:choose(1), :report(0, true), :give_names(0, true), :choose(1)]
  for step in before + [:say_unclearly([first, second], :open_choice)] + after {
    watcher.take_step(step)
  }

  watcher.wind_down()
}

// This states the harm, and doesn't rely on the model's idea of what she said.
test "that never reaches back past what may have been another command" {
  first = Candidate { phrase: each(Phrase.all), likelihood: :top }
  second = Candidate { phrase: each(Phrase.all), likelihood: each(Likelihood.all) }
  is_command = first.is_command() or (second.is_command() and second.likelihood is :top | :tied)
  is_garbled = first.phrase is :mumble and second.likelihood is :long_shot
  if not is_command and not is_garbled { return }

  var watcher = Watcher()
  steps: List<Step> = [:say(:move), :report(0, true), :say_unclearly([first, second], :no_choice)]
  for step in steps { watcher.take_step(step) }
  delete_that = Candidate { phrase: :delete_that, likelihood: :top }
  replies = watcher.receive(:utterance(Spoken { transcripts: [delete_that.transcript()] }))
  expect not replies.any(reply => reply is :action(_))
}

// Says something and gives the known names. Returns whether that's carried out unasked, in which
// case it works.
fn runs_unasked(edit session: Session, commands: Grammar, said: [Candidate]) -> Bool {
  now = Clock.monotonic()
  spoken = Spoken { transcripts: said.map(each => each.transcript()) }
  var replies = session.receive(commands, :utterance(spoken), now)
  if replies is [:ask_for_names(ask)] {
    names = Names { utterance: ask.utterance, names: speaker.known_names }
    replies = session.receive(commands, :names(names), now)
  }

  [:action(act)] = replies else return false
  outcome = Outcome { utterance: act.utterance, ok: true, subject: "width" }
  session.receive(commands, :outcome(outcome), now).is_empty()
}

// This doesn't rely on the model either. It asks a server in which every command is destructive.
test "that is destroyed unasked just if the command before could have destroyed it unasked" {
  var source = sample.source()
  commands = grammar.compile(source)
  for edit definition in source.commands { definition.destructive = true }
  all_destructive = grammar.compile(source)
  first = Candidate { phrase: each(Phrase.all), likelihood: :top }
  describe_that = Candidate { phrase: :describe_that, likelihood: :top }
  delete_that = Candidate { phrase: :delete_that, likelihood: :top }
  steps_between = each(0, 2)
  for phrase in Phrase.all {
    for likelihood in Likelihood.all {
      said = [first, Candidate { phrase, likelihood }]
      var session = Session(), cautious = Session()
      if not runs_unasked(edit session, commands, said) { continue }
      for _ in 0..steps_between { expect runs_unasked(edit session, commands, [describe_that]) }
      expect runs_unasked(edit session, commands, [delete_that])
        == runs_unasked(edit cautious, all_destructive, said)
    }
  }
}

fn in_one_breath(phrases: [Phrase], likelihood: Likelihood) -> Candidate {
  Candidate { phrase: phrases[0], likelihood, rest: copy phrases[1..] }
}

// Returns all of the replies to one utterance, if every action works and has this subject.
fn replies_to(commands: Grammar, said: [Candidate], subject: Text?) -> List<Reply> {
  var session = Session(), replies = List<Reply>()
  var requests: List<Request> = [
    :utterance(Spoken { transcripts: said.map(each => each.transcript()) }),
  ]
  while requests.pop() is some(request) {
    for reply in session.receive(commands, request, Clock.monotonic()) {
      if reply is :ask_for_names(ask) {
        requests.push(:names(Names { utterance: ask.utterance, names: speaker.known_names }))
      } else if reply is :action(act) {
        requests.push(:outcome(Outcome { utterance: act.utterance, ok: true, subject }))
      }

      replies.push(reply)
    }
  }

  replies
}

// Returns the places of the steps that delete something unasked.
fn unasked_deletions(commands: Grammar, said: [Candidate], subject: Text? = none) -> List<Int> {
  replies_to(commands, said, subject).filter_map(reply => {
    if reply is :action(act) and act.action == "delete" { act.utterance - 1 } else { none }
  })
}

// This states the harm too.
test "if two chains tie, a step destroys something unasked only if both would have it do so" {
  commands = sample.compiled()
  var chains: List<List<Phrase>> = [[]]
  for at in 0..13 {
    for phrase in [Phrase.save, Phrase.delete, Phrase.delete_number] {
      chains.push(chains[at] + [phrase])
    }
  }

  first = chains[each(1..40)]
  for second in chains[1..] {
    places = unasked_deletions(commands, [in_one_breath(first, :top), in_one_breath(second, :tied)])
    expect places.all(
      at => first.size == second.size and first[at] is :delete and second[at] is :delete
    )
    if first == second and not first.has(:delete_number) {
      expect places.size == first.count(phrase => phrase is :delete)
    }
  }
}

test "beside a clearly less likely transcript, only what the leader asks for is destroyed unasked" {
  commands = sample_with_floor(0)
  leader = each(short_utterances(:top))
  phrases: List<Phrase> = [leader.phrase] + leader.rest
  for other in short_utterances(:beaten) + short_utterances(:half) {
    for at in unasked_deletions(commands, [other, leader], "total") {
      has_clear_subject = at > 0 and phrases[0] is :save | :move | :describe | :delete
      expect phrases[at] is :delete or (phrases[at] is :delete_that and has_clear_subject)
    }
  }
}

// Returns each action that's sent or offered, with its step's number.
fn proposals(commands: Grammar, said: [Candidate]) -> Set<(Int, Text)> {
  Set.of(replies_to(commands, said, "total").flat_map(reply => match reply {
    :choice(choice) =>
      choice.options.map(each => (choice.utterance, describe(each.name, each.arguments)))
    :action(act) => [(act.utterance, describe(act.action, act.arguments))]
    else => []
  }))
}

// Each phrase by itself, as a later step, and as the step before a "delete that".
fn short_utterances(likelihood: Likelihood) -> List<Candidate> {
  Phrase.all.flat_map(phrase => [
    in_one_breath([phrase], likelihood),
    in_one_breath([:describe, phrase], likelihood),
    in_one_breath([phrase, :delete_that], likelihood),
  ])
}

// These two state the harms of a floor, without the model.
test "a faint transcript never adds to what's done or offered" {
  commands = sample_with_floor(900)
  audible = each(short_utterances(:top))
  alone = proposals(commands, [audible])
  for faint in short_utterances(:tied) + short_utterances(:long_shot) {
    expect alone.has_all(proposals(commands, [faint, audible]))
  }
}

test "a floor never has a step destroy something unasked that it wouldn't with no floor" {
  (commands, no_floor) = (sample_with_floor(900), sample_with_floor(0))
  audible = each(short_utterances(:top))
  for faint in short_utterances(:tied) + short_utterances(:beaten) {
    allowed = unasked_deletions(no_floor, [faint, audible], "total")
    expect unasked_deletions(commands, [faint, audible], "total").all(at => allowed.has(at))
  }
}

fn draw_speech(edit rng: random.Rng) -> Step {
  if rng.below(2) == 0 { return :say(Phrase.all[rng.below(Phrase.all.size)]) }

  var said = List<Candidate>()
  may_chain = rng.below(2) == 0
  for _ in 0..2 + rng.below(3) {
    size = if may_chain { 1 + rng.below(4) } else { 1 }
    phrases = List.filled_by(size, _ => Phrase.all[rng.below(Phrase.all.size)])
    said.push(in_one_breath(phrases, Likelihood.all[rng.below(Likelihood.all.size)]))
  }

  :say_unclearly(said, Screen.all[rng.below(Screen.all.size)])
}

// Generated lists are short, and their editor fails too often for a backlog to build up.
fn Watcher.converse(edit self, edit rng: random.Rng, steps: Int) {
  for _ in 0..steps {
    which = u8(rng.below(256))
    @take_step(match rng.below(20) {
      0..=6 => draw_speech(edit rng)
      7..=10 => :give_names(which, rng.below(10) > 0)
      11..=12 => :choose(which)
      13..=17 => :report(which, rng.below(10) > 0)
      18 => :stray(which)
      else => :pause(which % 7)
    })
  }
}

test "the rules hold in long conversations with a slow editor" {
  var watcher = Watcher(each(0, 450, 850)), rng = random.new(each(0..40))
  watcher.converse(edit rng, 250)
  expect watcher.last_action > 0
  watcher.wind_down()
}

test "the rules hold when the editor stalls until too many are open, and then goes on" {
  var reasons = Set<DropReason>(), spoken_choices = 0, scratched_chains = 0, later_steps = 0
  for seed, floor in [0, 0, 0, 0, 850] {
    var watcher = Watcher(floor), rng = random.new(seed)
    watcher.converse(edit rng, 200)
    while watcher.open().size < 100 { watcher.take_step(draw_speech(edit rng)) }
    for _ in 0..20 { watcher.take_step(draw_speech(edit rng)) }
    watcher.converse(edit rng, 200)
    watcher.wind_down()
    reasons.add_all(watcher.reasons)
    spoken_choices += watcher.spoken_choices
    scratched_chains += watcher.scratched_chains
    later_steps += watcher.records.count(
      (number, each) => number > each.first_step and each.fate is :worked
    )
  }

  // These conversations reach every way in which an utterance can end.
  expect DropReason.all.filter(reason => not reasons.has(reason)).is_empty() and spoken_choices > 0
  expect scratched_chains > 0 and later_steps > 0
}
