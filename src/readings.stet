// Turns the ways in which an utterance matches the grammar into the actions that it may mean.
import ./actions { Action, Value }
import ./grammar { Parse }
import ./pattern { Slot }
import ./scope { Scope }

// What a reading loses for each name that's only close to what was said.
const close_name_penalty = 150

pub data Reading { action: Action, score: Int, is_destructive: Bool, is_guess: Bool }

// Returns a reading for each way to fill in each parse's names. An action may have several.
// `subject` is what "that" means, if it means anything.
pub fn list(parses: [Parse], in_scope: Scope, subject: Text?) -> List<Reading> {
  parses.flat_map(parse => {
    var readings: List<Reading> = [without_arguments(parse)]
    for slot in parse.slots {
      if readings.is_empty() { break }
      (values, is_exact) = values_for(slot, in_scope, subject)
      readings = readings.flat_map(reading => values.map(value => {
        with_argument(reading, slot.label, value, is_exact)
      }))
    }

    readings
  })
}

fn without_arguments(parse: Parse) -> Reading {
  Reading {
    action: Action { name: parse.command.action, arguments: Map() },
    score: parse.score,
    is_destructive: parse.command.is_destructive,
    is_guess: parse.is_guess,
  }
}

// Returns what a slot may mean, and whether that's exactly what was said.
fn values_for(slot: Slot, in_scope: Scope, subject: Text?) -> (List<Value>, Bool) {
  match slot.content {
    :value(value) => ([copy value], true)
    :that => if subject is some(name) { ([Value.text(name)], true) } else { ([], true) }
    :spoken_name(words) => {
      matches = in_scope.find(words.map(word => word[..]))
      (matches.names.map(name => Value.text(name)), matches.is_exact)
    }
  }
}

fn with_argument(take reading: Reading, label: Str, value: Value, is_exact: Bool) -> Reading {
  reading.action.arguments[label] = value
  if not is_exact {
    reading.score -= close_name_penalty
    reading.is_guess = true
  }

  reading
}
