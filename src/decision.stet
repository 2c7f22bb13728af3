// Decides whether an utterance is clear enough to act on.
import ./actions { Action }
import ./readings { Reading }
import ./speech

const max_options = 5

pub type Decision = act(Action) | ask(List<Action>) | no_reading

pub fn decide(readings: [Reading]) -> Decision {
  // Nothing is destroyed on a guess, or if any other action is within 0.05 of it.
  claim if result is :act(action) {
    any best in readings {
      best.action == action
        and (every other in readings { other.score <= best.score })
        and if best.is_destructive {
          not best.is_guess
            and every other in readings { other.action == action or other.score < best.score - 50 }
        }
    }
  }

  // She's asked whenever a destructive reading and a different one are both among the best.
  claim every risky in readings {
    every other in readings {
      if risky.is_destructive
          and other.action != risky.action
          and is_among_best(risky, readings)
          and is_among_best(other, readings) {
        result is :ask(_)
      }
    }
  }

  // She's only asked if something could be destroyed, and the choice is short.
  claim if result is :ask(options) {
    (any risky in readings { risky.is_destructive and is_among_best(risky, readings) })
      and 1 <= options.size <= 5
      and every option in options {
        any reading in readings { reading.action == option }
      }
  }

  claim (result is :no_reading) == readings.is_empty()

  best = readings.max_by(reading => reading.score) else return :no_reading
  contenders = readings.filter(reading => speech.is_about_as_good(reading.score, best.score))
  is_risky = contenders.any(reading => reading.is_destructive)
  has_rival = contenders.any(reading => reading.action != best.action)
  if (is_risky and has_rival) or (best.is_destructive and best.is_guess) {
    :ask(shortlist(contenders))
  } else {
    :act(best.action)
  }
}

spec fn is_among_best(reading: Reading, readings: [Reading]) -> Bool {
  every other in readings { other.score - reading.score <= 50 }
}

// Returns the best few actions, each once. Equal ones keep their order.
fn shortlist(readings: [Reading]) -> List<Action> {
  var options = List<Action>()
  for reading in readings.sorted_by(each => -each.score) {
    if options.size == max_options { break }
    options.push_unique(reading.action)
  }

  options
}
