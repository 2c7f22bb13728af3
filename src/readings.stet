// Turns the ways in which an utterance matches the grammar into the actions that it may mean.
import ./actions { Action, Value }
import ./grammar { Parse }
import ./pattern { Content }
import ./scope { Scope }

// What a reading loses for each name that's only close to what was said.
const close_name_penalty = 150

pub data Reading { action: Action, score: Int, is_destructive: Bool, is_guess: Bool }

// Returns a reading for each way to fill in each parse's names. An action may have several.
// `subject` is what "that" means, if it means anything.
pub fn list(parses: [Parse], in_scope: Scope, subject: Text?) -> List<Reading> {
  var readings = List<Reading>()
  var meanings = Map<Content, Meaning>()  // Transcripts share words, and a search is slow.
  for parse in parses {
    var partial: List<Reading> = [without_arguments(parse)]
    for slot in parse.slots {
      if partial.is_empty() { break }
      meaning =
        meanings.get_or_insert_by(slot.content, () => look_up(slot.content, in_scope, subject))
      partial = partial.flat_map(reading => meaning.values.map(value => {
        with_argument(reading, slot.label, value, meaning.is_exact)
      }))
    }

    readings.append(partial)
  }

  readings
}

fn without_arguments(parse: Parse) -> Reading {
  Reading {
    action: Action { name: parse.command.action, arguments: Map() },
    score: parse.score,
    is_destructive: parse.command.is_destructive,
    is_guess: parse.is_guess,
  }
}

// What a slot may mean, and whether that's exactly what was said.
data Meaning { values: List<Value>, is_exact: Bool }

fn look_up(content: Content, in_scope: Scope, subject: Text?) -> Meaning {
  match content {
    :value(value) => Meaning { values: [value], is_exact: true }
    :that => Meaning {
      values: if subject is some(name) { [:text(name)] } else { [] },
      is_exact: true,
    }
    :spoken_name(words) => {
      matches = in_scope.find(words.map(word => word[..]))
      Meaning { values: matches.names.map(name => Value.text(name)), is_exact: matches.is_exact }
    }
  }
}

fn with_argument(take reading: Reading, label: Str, value: Value, is_exact: Bool) -> Reading {
  reading.action.arguments[label] = value
  if not is_exact {
    reading.score -= close_name_penalty
    reading.is_guess = true
  }

  reading
}
