// The terms that the session's claims use.
part of session

spec fn returns_all_replies(replies: [Reply], before: Outbox, after: Outbox) -> Bool {
  identical(after.sent, before.sent + replies) and identical(after.sent, after.posted)
}

spec fn is_final_for(reply: Reply, number: Int) -> Bool {
  match reply {
    :action(act) => act.utterance == number
    :scratched(scratched) => scratched.utterance == number
    :chose(chose) => chose.utterance == number
    :dropped(dropped) => dropped.utterance == number
    :ask_for_names(_) | :choice(_) | :bad_choice(_) | :closing(_) => false
  }
}

spec fn is_finished(number: Int, line: Sequence<Progress>) -> Bool {
  1 <= number <= line.spoken and every queued in line.unfinished { queued.number != number }
}

spec fn actions_in(replies: [Reply]) -> [Act] {
  replies.flat_map(reply => if reply is :action(act) { [act] } else { [] })
}

spec fn are_actions_of(acts: [Act], released: [Utterance<Progress>]) -> Bool {
  acts.size == released.size and every at, act in acts {
    act.utterance == released[at].number
      and released[at].work.stage is :ready(action)
      and act.action == action.name
      and identical(act.arguments, action.arguments)
  }
}

spec fn are_in_spoken_order(acts: [Act]) -> Bool {
  every later in 0..acts.size {
    every earlier in 0..later { acts[earlier].utterance < acts[later].utterance }
  }
}
