// The terms that the session's claims use.
part of session

spec fn returns_all_replies(replies: [Reply], before: Outbox, after: Outbox) -> Bool {
  identical(after.sent, before.sent + replies)
}

spec fn is_final_for(reply: Reply, number: Int) -> Bool {
  match reply {
    :action(act) => act.utterance == number
    :scratched(scratched) => scratched.utterance == number
    :chose(chose) => chose.utterance == number
    :dropped(dropped) => dropped.utterance == number
    :ask_for_names(_) | :choice(_) | :bad_choice(_) | :closing(_) => false
  }
}

spec fn is_finished(number: Int, line: Sequence<Progress>) -> Bool {
  1 <= number <= line.spoken and not is_unfinished(number, line)
}

spec fn actions_in(replies: [Reply]) -> [Act] {
  replies.flat_map(reply => if reply is :action(act) { [act] } else { [] })
}

spec fn are_actions_of(acts: [Act], released: [Utterance<Progress>]) -> Bool {
  acts.size == released.size and every at, act in acts {
    act.utterance == released[at].number
      and released[at].work.stage is :ready(action)
      and act.action == action.name
      and identical(act.arguments, action.arguments)
  }
}

spec fn are_in_spoken_order(acts: [Act]) -> Bool {
  every later in 0..acts.size {
    every earlier in 0..later { acts[earlier].utterance < acts[later].utterance }
  }
}

spec fn may_change_context(parses: [Parse]) -> Bool {
  any parse in parses { parse.command.changes_context }
}

// A slot with no value yet is a name, or "that".
spec fn may_need_context(parses: [Parse]) -> Bool {
  any parse in parses {
    parse.command.needs_context or any slot in parse.slots { slot.content is not :value(_) }
  }
}

spec fn may_say_that(parses: [Parse]) -> Bool {
  any parse in parses {
    any slot in parse.slots { slot.content is :that }
  }
}

spec fn is_running(number: Int, running: [Running]) -> Bool {
  any sent in running { sent.number == number }
}

spec fn is_unfinished(number: Int, line: Sequence<Progress>) -> Bool {
  any queued in line.unfinished { queued.number == number }
}

spec fn is_context_changer(number: Int, session: Session) -> Bool {
  (any sent in session.running { sent.number == number and sent.changes_context })
    or any queued in session.line.unfinished {
      queued.number == number and queued.work.changes_context
    }
}

// Whether a command that's spoken now depends on this earlier one.
spec fn is_dependency(number: Int, parses: [Parse], session: Session) -> Bool {
  is_open = is_running(number, session.running) or is_unfinished(number, session.line)
  (may_need_context(parses) and is_context_changer(number, session))
    or (may_say_that(parses) and session.that == :subject_of(number) and is_open)
}

// Whether every reply has been handed over, and nothing more can happen without the editor.
pub spec fn Session.is_at_rest(self) -> Bool {
  identical(@outbox.sent, @outbox.posted) and are_waiting(@line.unfinished)
}

spec fn are_waiting(unfinished: [Utterance<Progress>]) -> Bool {
  every place, queued in unfinished { is_waiting(queued, place) }
}

spec fn is_waiting(queued: Utterance<Progress>, place: Size) -> Bool {
  match queued.work.stage {
    :heard(_) => not queued.awaited.is_empty()
    :asking_for_names(_, _) | :choosing(_) => true
    :ambiguous(_) | :ready(_) => place > 0
    :failed(_) => false
  }
}

// Whether the latest unfinished utterance was canceled, and nothing else happened.
spec fn answers_scratch(
  replies: [Reply],
  before: [Utterance<Progress>],
  after: [Utterance<Progress>],
) -> Bool {
  if before.last() is some(latest) {
    replies is [:dropped(dropped), :scratched(scratched)]
      and dropped.utterance == latest.number
      and dropped.reason is :scratched
      and scratched.canceled == latest.number
      and identical(after, before[..before.size - 1])
  } else {
    replies is [:dropped(dropped)] and dropped.reason is :nothing_to_scratch
  }
}
