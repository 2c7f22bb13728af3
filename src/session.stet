// One editor's conversation with the server. It does no input or output.
part session_rules

import ./actions { Action }
import ./grammar { Grammar, Parse }
import ./intent
import ./interpretation
import ./outbox { Outbox }
import ./protocol {
  Act, AskForNames, Chained, Choice, Choose, Chose, DropReason, Dropped, Names, Outcome, Reply,
  Request, Scratched, Spoken,
}
import ./readings { Subject }
import ./scope { Scope }
import ./sequence { Sequence, Utterance }
import ./sieve { Sifted }

const max_open_utterances = 100
const names_timeout = 5s
const outcome_timeout = 30s

// How far an unfinished utterance has got.
type Stage =
  | heard(Sifted)
  | asking_for_names(Sifted, deadline: MonotonicTime)
  | ambiguous(List<Action>)  // Its choice is shown when its turn comes.
  | choosing(List<Action>)
  | ready(Action, is_doubtful: Bool)
  | failed(DropReason)

// What "that" means. It stays `subject_of` if that command doesn't work, or has no subject.
type Referent = nothing | subject_of(Int) | known(Subject)

fn Referent.learn(edit self, outcome: Outcome, is_doubtful: Bool) {
  if self == :subject_of(outcome.utterance) and outcome.subject is some(name) {
    self = :known(Subject { name, is_doubtful })
  }
}

fn Referent.subject(self) -> Subject? {
  if self is :known(subject) { subject } else { none }
}

data Progress {
  stage: Stage,
  changes_context: Bool,
  that: Referent,
  said: ProofOnly<Sifted>,
  resolved_in: ProofOnly<Context?> = proof_only(none),
}

// What the editor had told the server when an utterance was resolved.
data Context { in_scope: Scope, subject: Subject? }

// An utterance whose action has been sent, and whose outcome isn't known yet.
data Running { number: Int, changes_context: Bool, is_doubtful: Bool, deadline: MonotonicTime }

pub type Session {
  line: Sequence<Progress>,
  running: List<Running> = [],
  that: Referent = :nothing,  // for the next command
  outbox: Outbox,
  // Each list of names, option and success that it has accepted from the editor.
  answers: ProofOnly<List<Request>> = proof_only([]),
}
  // Each utterance has had one final reply, unless it's unfinished. No other number has had any.
  claim every number: Int {
    @outbox.posted.count(reply => is_final_for(reply, number))
      == if is_finished(number, @line) { 1 } else { 0 }
  }
  // The actions that are sent are those of the released utterances, so they're in spoken order.
  claim are_actions_of(actions_in(@outbox.posted), @line.acted)
  claim are_in_spoken_order(actions_in(@outbox.posted))
  // An action that needs the context is never sent while an earlier change to it has no outcome.
  claim every done in @line.acted {
    if may_need_context(done.work.said.parses) {
      every sent in @running { not sent.changes_context or sent.number >= done.number }
    }
  }
  // No step of a chain is sent unless every step before it has worked.
  claim every reply in @outbox.posted {
    if reply is :chain(chain) { runs_in_turn(chain, @line) }
  }
  // An action names only what the editor gave. It's beyond doubt, or the option that she picked, or
  // else it's harmless and leaves its subject doubtful.
  claim every done in @line.acted {
    is_justified(done.number, done.work, @answers, @outbox.posted, @line.acted)
  }
  // The rest say why those stay true.
  claim are_released_in_order(@running, @line.acted)
  claim was_reported(@that.subject(), @answers, @line.acted)
  claim every queued in @line.unfinished { awaits_earlier_changes(queued, @running, @line) }
  claim every queued in @line.unfinished { awaits_only_open(queued, @running, @line) }
  claim every queued in @line.unfinished {
    queued.work.changes_context == may_change_context(queued.work.said.parses)
      and (queued.awaited.is_empty() or queued.work.stage is :heard(_) | :failed(_))
  }
  claim every queued in @line.unfinished {
    is_justified(queued.number, queued.work, @answers, @outbox.posted, @line.acted)
  }
  claim every queued in @line.unfinished {
    was_reported(queued.work.that.subject(), @answers, @line.acted)
  }

pub fn Session.new() -> Session {
  claim result.is_at_rest() and result.line.spoken == 0

  Session { line: Sequence.new(), outbox: Outbox() }
}

// Takes one message from the editor, and returns what to send back.
pub fn Session.receive(
  edit self,
  commands: Grammar,
  request: Request,
  now: MonotonicTime,
) -> List<Reply> {
  proved require @is_at_rest()
  claim @is_at_rest() and returns_all_replies(result, old @outbox, @outbox)

  // Each utterance, or each of its steps, gets the next number.
  claim @line.spoken
    == old @line.spoken
      + if request is :utterance(spoken) {
        count_numbers(intent.recognize(commands, spoken.transcripts), old self)
      } else {
        0
      }

  // It makes up no answers.
  claim adds_only_answer(request, commands, old @answers, @answers)

  // An action only counts as having worked if the editor says so, while its outcome is awaited.
  claim @line.worked
    == old @line.worked
      + if request is :outcome(outcome) { successes_in(outcome, old @running) } else { [] }

  // An action's outcome is awaited from when it's sent until the editor reports it.
  claim @awaits_actions_after((old @line.acted).size)
  claim every sent in old @running {
    @running.has(sent) or (request is :outcome(outcome) and outcome.utterance == sent.number)
  }

  // "Scratch that" cancels all that's left of the latest unfinished utterance, and the others stay
  // just as they were.
  claim if request is :utterance(spoken)
      and intent.recognize(commands, spoken.transcripts) is :scratch(_) {
    answers_scratch(result, old @line.unfinished, @line.unfinished)
  }

  match request {
    :utterance(spoken) => @hear(commands, spoken)
    :names(answer) => @take_names(answer)
    :choose(answer) => if not @choose(answer) { @outbox.post(:bad_choice(answer)) }
    :outcome(outcome) => @take_outcome(outcome)
  }

  spec is_scratch =
    request is :utterance(spoken) and intent.recognize(commands, spoken.transcripts) is :scratch(_)
  prove if is_scratch { are_waiting(@line.unfinished) } by {
    // Without this, the proof needs a long search.
    front_keeps_waiting(old @line.unfinished, @line.unfinished)
  }

  replies = @advance(now)
  replies
}

// Returns when `expire` will next have something to do.
pub fn Session.next_deadline(self) -> MonotonicTime? {
  // Only a choice that she hasn't answered holds up the line with no time limit.
  claim if @is_at_rest() and result is none and @line.unfinished.first() is some(first) {
    first.work.stage is :choosing(_)
  }

  var deadlines = @running.map(sent => sent.deadline)
  for queued in @line.unfinished {
    if queued.work.stage is :asking_for_names(_, deadline) { deadlines.push(deadline) }
  }

  deadlines.min()
}

// Gives up on the answers that the editor is late with, and returns what to send it.
pub fn Session.expire(edit self, now: MonotonicTime) -> List<Reply> {
  claim @is_at_rest() and returns_all_replies(result, old @outbox, @outbox)
  claim @line.spoken == old @line.spoken
    and @line.worked == old @line.worked
    and identical(@answers, old @answers)
  claim @awaits_actions_after((old @line.acted).size)
  claim every sent in old @running { @running.has(sent) or sent.deadline <= now }

  for at in 0..@line.unfinished.size {
    if @line.unfinished[at].work.stage is :asking_for_names(_, deadline) and deadline <= now {
      @set_stage(at, :failed(:names_timed_out))
    }
  }

  for late in @running.filter(sent => sent.deadline <= now) {
    invariant every sent in old @running { @running.has(sent) or sent.deadline <= now }

    @take_outcome(Outcome { utterance: late.number, ok: false })
  }

  @advance(now)
}

fn Session.hear(edit self, commands: Grammar, spoken: Spoken) {
  claim @line.spoken
    == old @line.spoken + count_numbers(intent.recognize(commands, spoken.transcripts), old self)

  // Each step of a command joins the line, unless that would leave more than 100 open.
  claim if intent.recognize(commands, spoken.transcripts) is :command(steps)
      and has_room(steps.size, old self) {
    adds_steps(steps, old @line, @line)
      and announces(@outbox.posted[(old @outbox.posted).size..], old @line.spoken + 1, steps.size)
  }

  // These are its part of the claims of `receive`, which need a long search without them.
  claim adds_only_answer(Request.utterance(spoken), commands, old @answers, @answers)
  claim if intent.recognize(commands, spoken.transcripts) is :scratch(_) {
    answers_scratch(
      @outbox.posted[(old @outbox.posted).size..],
      old @line.unfinished,
      @line.unfinished,
    )
  }

  match intent.recognize(commands, spoken.transcripts) {
    :command(steps) if @line.unfinished.size + @running.size + steps.size > max_open_utterances =>
      @lose_command(:too_many_open)
    :command(steps) => @enqueue_steps(steps)
    :scratch(may_be_command) => @scratch(may_be_command)
    :choose(option) => @choose_by_voice(spoken.showing, option)
    :unclear => @lose_command(:unclear)
    :too_faint => @lose_command(:too_faint)
    :not_understood => @lose_command(:not_understood)
  }
}

fn Session.enqueue_steps(edit self, steps: [Sifted]) {
  claim adds_steps(steps, old @line, @line) and @line.spoken == old @line.spoken + steps.size
  claim announces(@outbox.posted[(old @outbox.posted).size..], old @line.spoken + 1, steps.size)

  first_step = @line.spoken + 1
  for at, said in steps {
    invariant adds_steps(steps[..at], old @line, @line) and @line.spoken == old @line.spoken + at

    @enqueue(said, first_step)
  }

  if steps.size > 1 {
    @outbox.post(:chain(Chained { utterance: first_step, steps: steps.size }))
  }
}

// Until it's resolved, an utterance may be any parse that isn't faint, so it has all their needs.
fn Session.enqueue(edit self, said: Sifted, first_step: Int) {
  proved require 1 <= first_step <= @line.spoken + 1
  proved require every number in first_step..=@line.spoken { is_unfinished(number, @line) }
  proved require every queued in @line.unfinished { sequence.is_in_or_before(queued, first_step) }

  // It depends on just the utterances that README.md says, and becomes what "that" refers to.
  claim @line.unfinished.last() is some(last)
    and identical(last.work.said, said)
    and last.work.that == old @that
    and @that == :subject_of(last.number)
    and every number: Int {
      last.depends_on.has(number)
        == (first_step <= number < last.number or is_dependency(number, said.parses, old self))
    }

  var depends_on = if said.parses.any(parse => parse.needs_context()) {
    @context_changers()
  } else {
    []
  }

  if said.parses.any(parse => parse.says_that())
      and @that is :subject_of(number)
      and @is_open(number) {
    depends_on.push_unique(number)
  }

  spec others = depends_on
  for earlier_step in first_step..@line.spoken + 1 {
    invariant every number: Int {
      depends_on.has(number) == (others.has(number) or first_step <= number < earlier_step)
    }

    depends_on.push_unique(earlier_step)
  }

  changes_context = said.parses.any(parse => parse.command.changes_context)
  progress = Progress { stage: :heard(said), changes_context, that: @that, said: proof_only(said) }

  @that = :subject_of(@line.add(progress, depends_on, first_step))
}

// Whether an utterance may still have an outcome.
fn Session.is_open(self, number: Int) -> Bool {
  @line.find(number) is not none or @running.any(sent => sent.number == number)
}

// Returns the utterances that may yet change the editor's context.
fn Session.context_changers(self) -> List<Int> {
  claim every number: Int { result.has(number) == is_context_changer(number, self) }

  var numbers = List<Int>()
  for sent in @running {
    if sent.changes_context { numbers.push(sent.number) }
  }

  for queued in @line.unfinished {
    if queued.work.changes_context { numbers.push(queued.number) }
  }

  numbers
}

fn Session.scratch(edit self, may_be_command: Bool) {
  claim answers_scratch(
    @outbox.posted[(old @outbox.posted).size..],
    old @line.unfinished,
    @line.unfinished,
  )

  if may_be_command { @that = :nothing }  // As for any other command that's lost.
  if @line.unfinished.is_empty() { return @turn_away(:nothing_to_scratch) }
  canceled = @line.scratch()
  prove every later in 0..canceled.size {
    every earlier in 0..later { canceled[earlier] < canceled[later] }
  }

  prove every each: Int {
    is_finished(each, @line) == (is_finished(each, old @line) or canceled.has(each))
  }

  spec start = @outbox.posted.size
  for at, number in canceled {
    // The steps before `at` have been dropped in order, and that's each one's only final reply.
    invariant @outbox.posted.size == start + at and every place in 0..at {
      @outbox.posted[start + place] is :dropped(dropped)
        and dropped.utterance == canceled[place]
        and dropped.reason is :scratched
    }

    invariant every each: Int {
      @outbox.posted.count(reply => is_final_for(reply, each))
        == if is_finished(each, old @line) or canceled[..at].has(each) { 1 } else { 0 }
    }

    @outbox.post(:dropped(Dropped { utterance: number, reason: :scratched }))
  }

  @outbox.post(:scratched(Scratched { utterance: @line.take_number(), canceled: canceled[0] }))
}

// This and the next two have claims so that the proof of `hear` needn't look inside them, which
// takes a long search.
fn Session.choose_by_voice(edit self, showing: Int?, option: Int) {
  claim @line.spoken == old @line.spoken + 1
  claim identical(@answers, old @answers)
    or (showing is some(choice)
      and identical(
        @answers,
        old @answers + [Request.choose(Choose { utterance: choice, option })],
      ))

  if showing is some(choice) and @choose(Choose { utterance: choice, option }) {
    @outbox.post(:chose(Chose { utterance: @line.take_number(), choice, option }))
  } else {
    @turn_away(:no_such_option)
  }
}

// She may go on to say "that" for this command, so it mustn't mean the one before.
fn Session.lose_command(edit self, reason: DropReason) {
  claim @line.spoken == old @line.spoken + 1

  @that = :nothing
  @turn_away(reason)
}

fn Session.turn_away(edit self, reason: DropReason) {
  claim @line.spoken == old @line.spoken + 1

  @outbox.post(:dropped(Dropped { utterance: @line.take_number(), reason }))
}

// An answer that isn't awaited is ignored, since it may have crossed with a `dropped`.
fn Session.take_names(edit self, answer: Names) {
  claim identical(@answers, old @answers)
    or identical(@answers, old @answers + [Request.names(answer)])

  at = @line.find(answer.utterance) else return
  :asking_for_names(said, _) = @line.unfinished[at].work.stage else return
  in_scope = Scope(answer.names)
  stage = resolve(said, in_scope, @line.unfinished[at].work.that)
  @answers = proof_only(@answers + [Request.names(answer)])
  @settle(at, stage, proof_only(in_scope))
}

// Sets the stage that an utterance resolved to, and notes for proofs what that was based on.
fn Session.settle(edit self, at: Size, stage: Stage, in_scope: ProofOnly<Scope>) {
  proved require at < @line.unfinished.size and @line.unfinished[at].awaited.is_empty()
  proved require was_listed(
    in_scope,
    @line.unfinished[at].number,
    @line.unfinished[at].work.said.parses,
    @answers,
  )
  proved require is_resolution(
    stage,
    @line.unfinished[at].work.said,
    in_scope,
    @line.unfinished[at].work.that.subject(),
  )

  context: ProofOnly<Context?> =
    proof_only(Context { in_scope, subject: @line.unfinished[at].work.that.subject() })
  @line.update(at, (edit progress) => {
    progress.stage = stage
    progress.resolved_in = context
  })
}

fn resolve(said: Sifted, in_scope: Scope, that: Referent) -> Stage {
  claim is_resolution(result, said, in_scope, that.subject())

  // If she most likely said "delete that", she doesn't want "delete hat" in its place.
  subject = that.subject()
  if subject is none
      and said.parses.max_by(parse => (parse.score, parse.says_that())) is some(likeliest)
      and likeliest.says_that() {
    return :failed(:nothing_to_refer_to)
  }

  match interpretation.interpret(said, in_scope, subject) {
    :act(action, is_doubtful) => :ready(action, is_doubtful)
    :ask(options) => :ambiguous(options)
    :no_reading => :failed(:unknown_name)
  }
}

// Returns false if that choice isn't open, or has no such option.
fn Session.choose(edit self, answer: Choose) -> Bool {
  at = @line.find(answer.utterance) else return false
  :choosing(options) = @line.unfinished[at].work.stage else return false
  if not (0 <= answer.option <= options.size) { return false }
  @answers = proof_only(@answers + [Request.choose(answer)])
  @set_stage(
    at,
    if answer.option == 0 { :failed(:declined) } else { :ready(options[answer.option - 1], false) },
  )
  true
}

// Only an action that was sent can have an outcome, and only one.
fn Session.take_outcome(edit self, outcome: Outcome) {
  claim @line.worked == old @line.worked + successes_in(outcome, old @running)
  claim every sent in old @running { @running.has(sent) or sent.number == outcome.utterance }
  claim identical(@line.acted, old @line.acted)
  claim identical(@answers, old @answers)
    or (outcome.ok and identical(@answers, old @answers + [Request.outcome(outcome)]))

  at = @running.find_where(sent => sent.number == outcome.utterance) else return
  if not outcome.ok { @fail_dependents(outcome.utterance) }
  is_doubtful = @running.remove(at).is_doubtful
  if not outcome.ok { return }

  @answers = proof_only(@answers + [Request.outcome(outcome)])
  @line.report_success(outcome.utterance)
  prove every each in @line.unfinished { awaits_earlier_changes(each, @running, @line) }
  prove every each in @line.unfinished { awaits_only_open(each, @running, @line) }
  prove is_doubtful or was_sure(outcome.utterance, @line.acted)

  @that.learn(outcome, is_doubtful)
  for queued in 0..@line.unfinished.size {
    invariant every each in @line.unfinished {
      was_reported(each.work.that.subject(), @answers, @line.acted)
    }

    @line.update(queued, (edit progress) => progress.that.learn(outcome, is_doubtful))
  }
}

fn Session.fail_dependents(edit self, number: Int) {
  claim @line.unfinished.size == (old @line.unfinished).size
  claim every at, was in old @line.unfinished {
    if was.awaited.has(number) {
      @line.unfinished[at].work.stage is :failed(:dependency_failed)
    } else {
      identical(@line.unfinished[at], was)
    }
  }

  for at in 0..@line.unfinished.size {
    // The dependents before `at` have failed, and nothing else has changed.
    invariant every place, was in old @line.unfinished {
      if place < at and was.awaited.has(number) {
        @line.unfinished[place].work.stage is :failed(:dependency_failed)
      } else {
        identical(@line.unfinished[place], was)
      }
    }

    if @line.unfinished[at].awaited.has(number) { @set_stage(at, :failed(:dependency_failed)) }
  }
}

fn Session.set_stage(edit self, at: Size, stage: Stage) {
  proved require at < @line.unfinished.size
    and (@line.unfinished[at].awaited.is_empty() or stage is :failed(_))
  proved require is_justified(
    @line.unfinished[at].number,
    Progress { ..@line.unfinished[at].work, stage },
    @answers,
    @outbox.posted,
    @line.acted,
  )
  claim @line.unfinished.size == (old @line.unfinished).size
  claim every place, was in old @line.unfinished {
    if place == at {
      identical(@line.unfinished[place].work.stage, stage)
    } else {
      identical(@line.unfinished[place], was)
    }
  }

  @line.update(at, (edit progress) => progress.stage = stage)
}

// Takes each utterance as far as it can go, and returns the replies that are due. An utterance
// only waits for earlier ones, so one pass is enough.
fn Session.advance(edit self, now: MonotonicTime) -> List<Reply> {
  claim @is_at_rest() and returns_all_replies(result, old @outbox, @outbox)
  claim @line.worked == old @line.worked and (old @running).is_prefix_of(@running)
  claim @awaits_actions_after((old @line.acted).size)
  claim identical(@answers, old @answers)
  claim if are_waiting(old @line.unfinished) {
    identical(@line, old @line) and identical(@outbox.posted, old @outbox.posted)
  }

  var at: Size = 0
  while at < @line.unfinished.size {
    invariant at <= @line.unfinished.size and are_waiting(@line.unfinished[..at])
    invariant if are_waiting(old @line.unfinished) { identical(self, old self) }

    if not @step(at, now) { at += 1 }
  }

  @outbox.flush()
}

// Moves the utterance at `at` on by one stage, or finishes it. Returns false if it has to wait.
fn Session.step(edit self, at: Size, now: MonotonicTime) -> Bool {
  require at < @line.unfinished.size
  claim result == not is_waiting((old @line.unfinished)[at], at)
  claim result or identical(self, old self)
  claim at <= @line.unfinished.size
    and identical(@line.unfinished[..at], (old @line.unfinished)[..at])

  number = @line.unfinished[at].number
  match @line.unfinished[at].work.stage {
    :heard(_) if not @line.unfinished[at].awaited.is_empty() => return false
    :heard(said) if said.parses.any(parse => parse.needs_names()) => {
      @set_stage(at, :asking_for_names(said, now + names_timeout))
      @outbox.post(:ask_for_names(AskForNames { utterance: number }))
    }
    :heard(said) => {
      no_names = Scope([])
      stage = resolve(said, no_names, @line.unfinished[at].work.that)
      @settle(at, stage, proof_only(no_names))
    }
    :ambiguous(options) if at == 0 => {
      @outbox.post(:choice(Choice { utterance: number, options }))
      @set_stage(at, :choosing(options))
    }
    :asking_for_names(_, _) | :ambiguous(_) | :choosing(_) => return false
    :ready(action, is_doubtful) => {
      act = Act { utterance: number, action: action.name, arguments: action.arguments }
      changes_context = @line.unfinished[at].work.changes_context
      if @line.release(at) is none { return false }
      @running.push(Running {
        number,
        changes_context,
        is_doubtful,
        deadline: now + outcome_timeout,
      })

      @outbox.post(:action(act))
    }
    :failed(reason) => {
      @fail_dependents(number)
      @outbox.post(:dropped(Dropped { utterance: @line.drop(at), reason }))
    }
  }

  true
}
