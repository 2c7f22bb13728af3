// The terms that the session's claims use, grouped by the rules in NOTES.md.
part of session

// Rule 1: actions happen in spoken order, and none twice.

spec fn actions_in(replies: [Reply]) -> [Act] {
  replies.flat_map(reply => if reply is :action(act) { [act] } else { [] })
}

spec fn are_actions_of(acts: [Act], released: [Utterance<Progress>]) -> Bool {
  acts.size == released.size and every at, act in acts {
    act.utterance == released[at].number
      and released[at].work.stage is :ready(action, _)
      and act.action == action.name
      and identical(act.arguments, action.arguments)
  }
}

spec fn are_in_spoken_order(acts: [Act]) -> Bool {
  every later in 0..acts.size {
    every earlier in 0..later { acts[earlier].utterance < acts[later].utterance }
  }
}

// Rule 2: a command waits for those that it depends on, and a step for those before it.

spec fn may_change_context(parses: [Parse]) -> Bool {
  any parse in parses { parse.command.changes_context }
}

// A slot with no value yet is a name, or "that".
spec fn may_need_context(parses: [Parse]) -> Bool {
  any parse in parses {
    parse.command.needs_context or any slot in parse.slots { slot.content is not :value(_) }
  }
}

spec fn may_say_that(parses: [Parse]) -> Bool {
  any parse in parses {
    any slot in parse.slots { slot.content is :that }
  }
}

spec fn is_running(number: Int, running: [Running]) -> Bool {
  any sent in running { sent.number == number }
}

spec fn is_context_changer(number: Int, session: Session) -> Bool {
  (any sent in session.running { sent.number == number and sent.changes_context })
    or any queued in session.line.unfinished {
      queued.number == number and queued.work.changes_context
    }
}

// Whether a command that's spoken now depends on this earlier one.
spec fn is_dependency(number: Int, parses: [Parse], session: Session) -> Bool {
  is_open = is_running(number, session.running) or is_unfinished(number, session.line)
  (may_need_context(parses) and is_context_changer(number, session))
    or (may_say_that(parses) and session.that == :subject_of(number) and is_open)
}

// Whether it waits for each earlier change to the context, sent or not, if it needs the context.
spec fn awaits_earlier_changes(
  queued: Utterance<Progress>,
  running: [Running],
  line: Sequence<Progress>,
) -> Bool {
  if not may_need_context(queued.work.said.parses) { return true }
  (every sent in running { not sent.changes_context or queued.awaited.has(sent.number) })
    and every other in line.unfinished {
      if other.number < queued.number and other.work.changes_context {
        queued.awaited.has(other.number)
      }
    }
}

spec fn successes_in(outcome: Outcome, running: [Running]) -> [Int] {
  if outcome.ok and is_running(outcome.utterance, running) { [outcome.utterance] } else { [] }
}

// Whether it's waiting for the outcome of each action but the first `count`.
spec fn Session.awaits_actions_after(self, count: Int) -> Bool {
  every at, done in @line.acted { at < count or is_running(done.number, @running) }
}

spec fn are_released_in_order(running: [Running], released: [Utterance<Progress>]) -> Bool {
  (every later in 0..running.size {
    every earlier in 0..later { running[earlier].number < running[later].number }
  })
    and every sent in running {
      any done in released {
        done.number == sent.number
          and sent.changes_context == may_change_context(done.work.said.parses)
          and (sent.is_doubtful or done.work.stage is :ready(_, false))
      }
    }
}

// Whether the numbers that the editor was told of are that chain's, and none acted out of turn.
spec fn runs_in_turn(chain: Chained, line: Sequence<Progress>) -> Bool {
  end = chain.utterance + chain.steps
  end <= line.spoken + 1
    and (every queued in line.unfinished {
      if chain.utterance <= queued.number < end { queued.first_step == chain.utterance }
    })
    and every done in line.acted {
      if done.number < end {
        every number in chain.utterance..done.number { line.worked.has(number) }
      }
    }
}

// Rule 4: "scratch that" cancels all that's left of the latest unfinished utterance, and no other.

// Whether each unfinished step of the latest utterance was canceled, and nothing else happened.
spec fn answers_scratch(
  replies: [Reply],
  before: [Utterance<Progress>],
  after: [Utterance<Progress>],
) -> Bool {
  if before.last() is some(latest) {
    after.size < before.size
      and identical(after, before[..after.size])
      and (every at, queued in before {
        (at >= after.size) == (queued.first_step == latest.first_step)
      })
      and are_cancellations(replies, before[after.size..])
  } else {
    replies is [:dropped(dropped)] and dropped.reason is :nothing_to_scratch and after.is_empty()
  }
}

// Whether each step is dropped in order, and then the first is given as canceled.
spec fn are_cancellations(replies: [Reply], steps: [Utterance<Progress>]) -> Bool {
  replies.size == steps.size + 1
    and (every at, step in steps {
      replies[at] is :dropped(dropped)
        and dropped.utterance == step.number
        and dropped.reason is :scratched
    })
    and replies[steps.size] is :scratched(scratched)
    and steps.first()?.number == scratched.canceled
}

// Rule 5: nothing that she says vanishes, or waits without a reason.

// A chain takes a number for each step, unless it's turned away.
spec fn count_numbers(heard: intent.Intent, session: Session) -> Int {
  if heard is :command(steps) and has_room(steps.size, session) { steps.size } else { 1 }
}

spec fn has_room(steps: Int, session: Session) -> Bool {
  session.line.unfinished.size + session.running.size + steps <= 100
}

spec fn adds_steps(steps: [Sifted], before: Sequence<Progress>, after: Sequence<Progress>) -> Bool {
  after.unfinished.size == before.unfinished.size + steps.size and every at, said in steps {
    queued = after.unfinished[before.unfinished.size + at]
    queued.number == before.spoken + 1 + at
      and queued.first_step == before.spoken + 1
      and identical(queued.work.said, said)
  }
}

// Whether the editor is told of a chain just if there are two or more steps.
spec fn announces(replies: [Reply], first_step: Int, steps: Int) -> Bool {
  if steps < 2 { return replies.is_empty() }
  replies is [:chain(chain)] and chain.utterance == first_step and chain.steps == steps
}

spec fn returns_all_replies(replies: [Reply], before: Outbox, after: Outbox) -> Bool {
  identical(after.sent, before.sent + replies)
}

spec fn is_final_for(reply: Reply, number: Int) -> Bool {
  match reply {
    :action(act) => act.utterance == number
    :scratched(scratched) => scratched.utterance == number
    :chose(chose) => chose.utterance == number
    :dropped(dropped) => dropped.utterance == number
    :chain(_) | :ask_for_names(_) | :choice(_) | :bad_choice(_) | :closing(_) => false
  }
}

spec fn is_unfinished(number: Int, line: Sequence<Progress>) -> Bool {
  any queued in line.unfinished { queued.number == number }
}

spec fn is_finished(number: Int, line: Sequence<Progress>) -> Bool {
  1 <= number <= line.spoken and not is_unfinished(number, line)
}

// Whether every reply has been handed over, and nothing more can happen without the editor.
pub spec fn Session.is_at_rest(self) -> Bool {
  identical(@outbox.sent, @outbox.posted) and are_waiting(@line.unfinished)
}

spec fn are_waiting(unfinished: [Utterance<Progress>]) -> Bool {
  every place, queued in unfinished { is_waiting(queued, place) }
}

proof fn front_keeps_waiting(whole: [Utterance<Progress>], front: [Utterance<Progress>]) {
  require are_waiting(whole) and front.size <= whole.size and identical(front, whole[..front.size])
  claim are_waiting(front)
}

spec fn is_waiting(queued: Utterance<Progress>, place: Size) -> Bool {
  match queued.work.stage {
    :heard(_) => not queued.awaited.is_empty()
    :asking_for_names(_, _) | :choosing(_) => true
    :ambiguous(_) | :ready(_, _) => place > 0
    :failed(_) => false
  }
}

// Whether it only waits for earlier utterances that may still have an outcome.
spec fn awaits_only_open(
  queued: Utterance<Progress>,
  running: [Running],
  line: Sequence<Progress>,
) -> Bool {
  every number in queued.awaited {
    number < queued.number
      and (queued.work.stage is :failed(_)
        or is_running(number, running)
        or is_unfinished(number, line))
  }
}

// Rules 3 and 6: an action names only what the editor gave, and she's asked if there's doubt.

// Whether an utterance's stage follows from what she said and what the editor has answered.
spec fn is_justified(
  number: Int,
  work: Progress,
  answers: [Request],
  replies: [Reply],
  released: [Utterance<Progress>],
) -> Bool {
  if work.stage is :heard(said) | :asking_for_names(said, _) { return identical(said, work.said) }

  if work.stage is :failed(_) { return true }
  context = work.resolved_in else return false
  was_listed(context.in_scope, number, work.said.parses, answers)
    and was_reported(context.subject, answers, released)
    and (is_resolution(work.stage, work.said, context.in_scope, context.subject)
      or match work.stage {
        :choosing(options) => was_offered(options, number, replies) and every option in options {
          is_grounded(option, work.said.parses, context.in_scope, context.subject)
        }
        :ready(action, false) => was_picked(action, number, answers, replies)
          and is_grounded(action, work.said.parses, context.in_scope, context.subject)
        else => false
      })
}

spec fn is_resolution(stage: Stage, said: Sifted, in_scope: Scope, subject: Subject?) -> Bool {
  match stage {
    :ready(action, is_doubtful) =>
      interpretation.may_run_unasked(action, is_doubtful, said, in_scope, subject)
    :ambiguous(options) => every option in options {
      is_grounded(option, said.parses, in_scope, subject)
    }
    :failed(_) => true
    :heard(_) | :asking_for_names(_, _) | :choosing(_) => false
  }
}

spec fn is_grounded(action: Action, parses: [Parse], in_scope: Scope, subject: Subject?) -> Bool {
  any parse in parses { interpretation.carries_out(action, parse, in_scope, subject) }
}

// Whether the names in scope are those that the editor gave for this utterance, if it needs any.
spec fn was_listed(in_scope: Scope, number: Int, parses: [Parse], answers: [Request]) -> Bool {
  needs_names = any parse in parses {
    any slot in parse.slots { slot.content is :spoken_name(_) }
  }

  not needs_names or any answer in answers {
    answer is :names(given) and given.utterance == number and in_scope.lists(given.names)
  }
}

// Whether the editor reported this subject. Unless it's doubtful, that has to have been for an
// action which was itself beyond doubt, or which she picked.
spec fn was_reported(
  subject: Subject?,
  answers: [Request],
  released: [Utterance<Progress>],
) -> Bool {
  that = subject else return true
  any answer in answers {
    answer is :outcome(outcome)
      and outcome.subject == that.name
      and (that.is_doubtful or was_sure(outcome.utterance, released))
  }
}

spec fn was_sure(number: Int, released: [Utterance<Progress>]) -> Bool {
  any done in released {
    done.number == number and done.work.stage is :ready(_, false)
  }
}

spec fn was_offered(options: [Action], number: Int, replies: [Reply]) -> Bool {
  any reply in replies {
    reply is :choice(choice)
      and choice.utterance == number
      and identical(choice.options[..], options)
  }
}

spec fn was_picked(action: Action, number: Int, answers: [Request], replies: [Reply]) -> Bool {
  any reply in replies {
    reply is :choice(choice) and choice.utterance == number and any answer in answers {
      answer is :choose(pick)
        and pick.utterance == number
        and 1 <= pick.option <= choice.options.size
        and identical(choice.options[pick.option - 1], action)
    }
  }
}

spec fn adds_only_answer(
  request: Request,
  commands: Grammar,
  before: [Request],
  after: [Request],
) -> Bool {
  identical(after, before)
    or (after.last() is some(answer)
      and identical(after, before + [answer])
      and gives_answer(request, answer, commands))
}

// Whether the editor gave `answer` by sending `request`. She may pick an option by voice.
spec fn gives_answer(request: Request, answer: Request, commands: Grammar) -> Bool {
  if request is :utterance(spoken) {
    answer is :choose(pick)
      and spoken.showing == pick.utterance
      and intent.recognize(commands, spoken.transcripts) is :choose(option)
      and option == pick.option
  } else {
    identical(answer, request)
  }
}
