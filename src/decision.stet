// Decides whether an utterance is clear enough to act on.
import ./actions { Action }
import ./guesses { Cause }
import ./readings { Reading }
import ./speech

const max_options = 5

// An action is doubtful if she'd have been asked about it, had it been destructive.
pub type Decision = act(Action, is_doubtful: Bool) | ask(List<Action>) | no_reading

// The `faint` readings are never carried out or offered, but can make the best one a guess.
pub fn decide(readings: [Reading], faint: [Reading] = []) -> Decision {
  // An action is doubtful just if it's a guess, or any other action is within 0.05 of it, even a
  // faint one. Nothing is destroyed by one that is.
  claim if result is :act(action, is_doubtful) {
    any best in readings {
      identical(best.action, action)
        and (every other in readings { other.score <= best.score })
        and is_doubtful
          != (not best.is_guess()
            and every other in readings { other.action == action or other.score < best.score - 50 }
            and every other in faint { other.action == action or other.score < best.score - 50 })
        and not (best.is_destructive and is_doubtful)
    }
  }

  // She's asked whenever a destructive reading and a different one are both among the best.
  claim every risky in readings {
    every other in readings {
      if risky.is_destructive
          and other.action != risky.action
          and is_among_best(risky, readings)
          and is_among_best(other, readings) {
        result is :ask(_)
      }
    }
  }

  // She's only asked if something could be destroyed, and the choice is short.
  claim if result is :ask(options) {
    (any risky in readings { risky.is_destructive and is_among_best(risky, readings) })
      and 1 <= options.size <= 5
      and every option in options {
        any reading in readings { reading.action == option }
      }
  }

  // A choice has only the best readings, each action once, with the likeliest first. One of them is
  // left out only if the choice is full, and then none that's offered is less likely.
  claim if result is :ask(options) {
    (every option in options {
      any reading in readings {
        identical(reading.action, option) and is_among_best(reading, readings)
      }
    })
      and is_ranked(options, readings)
      and every reading in readings {
        if is_among_best(reading, readings) and not options.has(reading.action) {
          options.size == 5 and every option in options { outranks(option, reading, readings) }
        }
      }
  }

  claim (result is :no_reading) == readings.is_empty()

  best = readings.max_by(reading => reading.score) else return :no_reading
  contenders = readings.filter(reading => speech.is_about_as_good(reading.score, best.score))
  prove every reading in readings {
    is_among_best(reading, readings) == (reading.score >= best.score - 50)
  }

  is_risky = contenders.any(reading => reading.is_destructive)
  has_rival = contenders.any(reading => reading.action != best.action)
  is_guess = why_guess(best, faint) is not none
  if (is_risky and has_rival) or (best.is_destructive and is_guess) {
    options = shortlist(contenders)
    prove every option in options {
      every rival in readings {
        if outranks(option, rival, contenders) { outranks(option, rival, readings) }
      }
    }

    prove every option in options {
      every rival in readings {
        is_among_best(rival, readings) or outranks(option, rival, readings)
      }
    }

    :ask(options)
  } else {
    :act(best.action, has_rival or is_guess)
  }
}

fn why_guess(best: Reading, faint: [Reading]) -> Cause? {
  has_faint_rival = faint.any(
    rival => rival.action != best.action and speech.is_about_as_good(rival.score, best.score)
  )
  if has_faint_rival { :faint_rival } else { best.guess }
}

spec fn is_among_best(reading: Reading, readings: [Reading]) -> Bool {
  every other in readings { other.score - reading.score <= 50 }
}

// Whether some reading of `action` is at least as likely as `rival`.
spec fn outranks(action: Action, rival: Reading, readings: [Reading]) -> Bool {
  any reading in readings {
    identical(reading.action, action) and reading.score >= rival.score
  }
}

// Whether no action is listed twice, or after a less likely one.
spec fn is_ranked(options: [Action], readings: [Reading]) -> Bool {
  every later in 0..options.size {
    every earlier in 0..later {
      options[earlier] != options[later] and every rival in readings {
        if rival.action == options[later] { outranks(options[earlier], rival, readings) }
      }
    }
  }
}

// Returns the best few actions, each once. Equal ones keep their order.
fn shortlist(readings: [Reading]) -> List<Action> {
  claim result.size <= 5 and is_ranked(result, readings)
  claim every option in result {
    any reading in readings { identical(reading.action, option) }
  }

  claim every rival in readings {
    result.has(rival.action)
      or (result.size == 5 and every option in result { outranks(option, rival, readings) })
  }

  var options = List<Action>()
  ranked = readings.sorted_by(each => -each.score)
  for at, reading in ranked {
    invariant every done in ranked[..at] { options.has(done.action) }
    invariant every option in options {
      any done in ranked[..at] { identical(done.action, option) }
    }

    if options.size == max_options { break }
    proof stays_ranked(options, reading.action, readings)
    options.push_unique(reading.action)
  }

  options
}

proof fn stays_ranked(options: [Action], next: Action, readings: [Reading]) {
  require is_ranked(options, readings)
  require every option in options {
    every rival in readings {
      options.has(rival.action) or outranks(option, rival, readings)
    }
  }

  claim options.has(next) or is_ranked(options + [next], readings)
}
