// Works out what an utterance means, given the names in scope. This is where the rules about the
// search, the readings and the decision meet.
import ./actions { Action }
import ./decision { Decision }
import ./grammar { Parse }
import ./readings {
  Arguments, Reading, Subject, agree_on, count_close, fills, has_all_readings, is_reading_of,
  is_true_to, look_up,
}
import ./scope { Scope }
import ./sieve { Sifted }

// `subject` is what "that" means, if it means anything.
pub fn interpret(said: Sifted, in_scope: Scope, subject: Subject?) -> Decision {
  // It names only what the editor gave. A toss-up or a guess is doubtful, and destroys nothing.
  claim if result is :act(action, is_doubtful) {
    may_run_unasked(action, is_doubtful, said, in_scope, subject)
  }

  // The options of a choice name only what the editor gave too.
  claim if result is :ask(options) {
    every option in options {
      any parse in said.parses { carries_out(option, parse, in_scope, subject) }
    }
  }

  // It only gives up if no parse can be filled in.
  claim if result is :no_reading {
    every parse in said.parses {
      every arguments: Arguments { not fills(arguments, parse.slots, in_scope, subject) }
    }
  }

  found = readings.list(said.parses, in_scope, subject)
  faint = readings.list(said.faint, in_scope, subject)
  prove every reading in found {
    every parse in said.parses {
      if is_reading_of(reading, parse, parse.slots, in_scope, subject) {
        carries_out(reading.action, parse, in_scope, subject)
      }
    }
  }

  prove every best in found {
    every parse in said.parses {
      if is_reading_of(best, parse, parse.slots, in_scope, subject)
          and not best.is_guess()
          and leads(best, found)
          and leads(best, faint) {
        is_beyond_doubt(best.action, said, in_scope, subject)
      }
    }
  } by {
    clear_lead_is_beyond_doubt(best, parse, found, faint, said, in_scope, subject)
  }

  decision.decide(found, faint)
}

// Whether `action` is the parse's command, and names only what the editor has told the server of.
pub spec fn carries_out(action: Action, parse: Parse, in_scope: Scope, subject: Subject?) -> Bool {
  opaque
  action.name == parse.command.action
    and (every label, _ in action.arguments {
      any slot in parse.slots { slot.label == label }
    })
    and every slot in parse.slots {
      action.arguments.get(slot.label) is some(argument) and match slot.content {
        :value(value) => argument == value
        :that => argument is :text(name) and subject is some(that) and that.name == name
        :spoken_name(_) => argument is :text(name)
          and any entry in in_scope.entries { entry.name == name }
      }
    }
}

// Whether `action` may be sent without asking her. Only a harmless one may be doubtful.
pub spec fn may_run_unasked(
  action: Action,
  is_doubtful: Bool,
  said: Sifted,
  in_scope: Scope,
  subject: Subject?,
) -> Bool {
  opaque
  if not is_doubtful { return is_beyond_doubt(action, said, in_scope, subject) }
  any parse in said.parses {
    carries_out(action, parse, in_scope, subject) and not parse.command.is_destructive
  }
}

spec fn is_beyond_doubt(action: Action, said: Sifted, in_scope: Scope, subject: Subject?) -> Bool {
  opaque
  any parse in said.parses {
    carries_out(action, parse, in_scope, subject)
      and not parse.is_guess()
      and (every slot in parse.slots {
        if slot.content is :that { subject is some(that) and not that.is_doubtful }
      })
      and has_only_sure_names(action, parse, in_scope)
      and has_no_rival(action, parse.score, said.parses, in_scope, subject)
      and has_no_rival(action, parse.score, said.faint, in_scope, subject)
  }
}

// Whether each name that she said fits just one name in scope, in words or in digits, and `action`
// has that one.
spec fn has_only_sure_names(action: Action, parse: Parse, in_scope: Scope) -> Bool {
  every slot in parse.slots {
    if slot.content is :spoken_name(words) {
      (any entry in in_scope.entries { scope.fits(entry, words) })
        and every entry in in_scope.entries {
          if scope.fits(entry, words) {
            action.arguments.get(slot.label) is some(:text(name)) and name == entry.name
          }
        }
    }
  }
}

// Whether every way to fill in a parse that comes within 0.05 of `score` is the same action.
spec fn has_no_rival(
  action: Action,
  score: Int,
  parses: [Parse],
  in_scope: Scope,
  subject: Subject?,
) -> Bool {
  every rival in parses {
    every arguments: Arguments {
      if fills(arguments, rival.slots, in_scope, subject)
          and rival.score - 150 * count_close(rival.slots, in_scope, subject) >= score - 50 {
        rival.command.action == action.name and agree_on(rival.slots, action.arguments, arguments)
      }
    }
  }
}

proof fn lone_reading_has_sure_names(
  action: Action,
  parse: Parse,
  in_scope: Scope,
  subject: Subject?,
) {
  require fills(SpecMap.of(action.arguments), parse.slots, in_scope, subject)
  require every slot in parse.slots {
    is_true_to(look_up(slot.content, in_scope, subject), slot.content, in_scope, subject)
  }

  require every slot in parse.slots { look_up(slot.content, in_scope, subject).is_exact }
  require every arguments: Arguments {
    if fills(arguments, parse.slots, in_scope, subject) {
      agree_on(parse.slots, action.arguments, arguments)
    }
  }

  claim has_only_sure_names(action, parse, in_scope)

  prove every slot in parse.slots {
    every value in look_up(slot.content, in_scope, subject).values() {
      action.arguments.get(slot.label) == value
    }
  } by {
    prove fills(
      SpecMap.of(action.arguments).with_entry(slot.label, value),
      parse.slots,
      in_scope,
      subject,
    )
  }
}

spec fn leads(best: Reading, others: [Reading]) -> Bool {
  every other in others { other.action == best.action or other.score < best.score - 50 }
}

proof fn clear_lead_is_beyond_doubt(
  best: Reading,
  parse: Parse,
  found: [Reading],
  faint: [Reading],
  said: Sifted,
  in_scope: Scope,
  subject: Subject?,
) {
  require any each in said.parses { identical(each, parse) }
  require is_reading_of(best, parse, parse.slots, in_scope, subject)
  require every each in said.parses { has_all_readings(found, each, in_scope, subject) }
  require every each in said.faint { has_all_readings(faint, each, in_scope, subject) }
  require not best.is_guess()
  require leads(best, found) and leads(best, faint)

  claim is_beyond_doubt(best.action, said, in_scope, subject)

  prove carries_out(best.action, parse, in_scope, subject)
  prove every slot in parse.slots { look_up(slot.content, in_scope, subject).is_exact }
  prove best.score == parse.score
  prove has_no_rival(best.action, parse.score, said.parses, in_scope, subject)
  prove has_no_rival(best.action, parse.score, said.faint, in_scope, subject)

  lone_reading_has_sure_names(best.action, parse, in_scope, subject)
}
