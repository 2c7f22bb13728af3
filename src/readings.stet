// Turns the ways in which an utterance matches the grammar into the actions that it may mean.
import ./actions { Action, Value }
import ./grammar { Origin, Parse }
import ./guesses { Cause }
import ./pattern { Content, Slot, are_labeled_apart }
import ./scope { Scope }

// What a reading loses for each name that's only close to what was said.
const close_name_penalty = 150

pub data Reading { action: Action, score: Int, is_destructive: Bool, guess: Cause? }

pub fn Reading.is_guess(self) -> Bool { @guess is not none }

// Of equally likely readings, the one with the lower rank comes first. `name_places` says where the
// editor listed the name in each name slot, from the left.
data Rank is Ordered { origin: Origin, name_places: List<Size> }

// A reading only has its rank until it's sorted, since there may be very many and `decide` copies
// them.
data Ranked { reading: Reading, rank: Rank }

spec fn readings_in(ranked: [Ranked]) -> [Reading] { ranked.map(each => each.reading) }

// What "that" means. It's doubtful if the command that it comes from was.
pub data Subject { name: Text, is_doubtful: Bool }

// For claims about any way to fill in some slots.
pub type Arguments = SpecMap<Text, Value>

// Returns a reading for each way to fill in each parse's names. An action may have several.
// They're in order of rank, and equals keep the order of their parses.
// `subject` is what "that" means, if it means anything.
pub fn list(parses: [Parse], in_scope: Scope, subject: Subject?) -> List<Reading> {
  // Each reading comes from a parse, and has that parse's score and its warnings.
  claim every reading in result {
    any parse in parses {
      is_reading_of(reading, parse, parse.slots, in_scope, subject)
    }
  }

  // No way to fill in a parse is left out.
  claim every parse in parses { has_all_readings(result, parse, in_scope, subject) }

  var ranked = List<Ranked>()
  var meanings = Map<Content, Meaning>()  // Transcripts share words, and a search is slow.
  for at, parse in parses {
    invariant every each in ranked {
      any done in parses {
        is_reading_of(each.reading, done, done.slots, in_scope, subject)
      }
    }

    invariant every done in parses[..at] {
      has_all_readings(readings_in(ranked), done, in_scope, subject)
    }

    ranked.append(fill_in(parse, in_scope, subject, edit meanings))
  }

  in_order_of_rank(ranked)
}

fn in_order_of_rank(take ranked: List<Ranked>) -> List<Reading> {
  claim every reading in result {
    any each in old ranked { identical(each.reading, reading) }
  }

  claim every each in old ranked {
    any reading in result { identical(each.reading, reading) }
  }

  ranked.sort_with((a, b) => a.rank < b.rank)
  spec sorted = readings_in(ranked)
  var readings = List<Reading>()
  for at, each in take ranked {
    invariant identical(readings[..], sorted[..at])

    readings.push(take each.reading)
  }

  readings
}

pub spec fn has_all_readings(
  found: [Reading],
  parse: Parse,
  in_scope: Scope,
  subject: Subject?,
) -> Bool {
  every arguments: Arguments {
    if fills(arguments, parse.slots, in_scope, subject) {
      any reading in found {
        is_reading_of(reading, parse, parse.slots, in_scope, subject)
          and agree_on(parse.slots, reading.action.arguments, arguments)
      }
    }
  }
}

// Whether `reading` is `parse` with these of its slots filled in.
pub spec fn is_reading_of(
  reading: Reading,
  parse: Parse,
  slots: [Slot],
  in_scope: Scope,
  subject: Subject?,
) -> Bool {
  close_names = count_close(slots, in_scope, subject)
  reading.action.name == parse.command.action
    and fills(SpecMap.of(reading.action.arguments), slots, in_scope, subject)
    and (every slot in slots {
      is_true_to(look_up(slot.content, in_scope, subject), slot.content, in_scope, subject)
    })
    and (every label, _ in reading.action.arguments {
      any slot in slots { slot.label == label }
    })
    and reading.score == parse.score - 150 * close_names
    and reading.is_destructive == parse.command.is_destructive
    and reading.is_guess() == (parse.is_guess() or takes_doubt(parse, subject) or close_names > 0)
}

pub spec fn count_close(slots: [Slot], in_scope: Scope, subject: Subject?) -> Int {
  slots.count(slot => not look_up(slot.content, in_scope, subject).is_exact)
}

// Whether each slot's argument is one of the things that it may mean.
pub spec fn fills(arguments: Arguments, slots: [Slot], in_scope: Scope, subject: Subject?) -> Bool {
  every slot in slots {
    arguments.get(slot.label) is some(value)
      and look_up(slot.content, in_scope, subject).values().has(value)
  }
}

pub spec fn agree_on(slots: [Slot], a: Map<Text, Value>, b: Arguments) -> Bool {
  every slot in slots { a.get(slot.label) == b.get(slot.label) }
}

// Returns the readings of one parse. `meanings` remembers what has been looked up.
fn fill_in(
  parse: Parse,
  in_scope: Scope,
  subject: Subject?,
  edit meanings: Map<Content, Meaning>,
) -> List<Ranked> {
  proved require are_current(meanings, in_scope, subject)
  claim are_current(meanings, in_scope, subject)
  claim every each in result {
    is_reading_of(each.reading, parse, parse.slots, in_scope, subject)
  }

  claim every arguments: Arguments {
    if fills(arguments, parse.slots, in_scope, subject) {
      any reading in readings_in(result) {
        agree_on(parse.slots, reading.action.arguments, arguments)
      }
    }
  }

  var partial: List<Ranked> = [without_arguments(parse, subject)]
  for at, slot in parse.slots {
    invariant are_current(meanings, in_scope, subject)
    invariant every each in partial {
      is_reading_of(each.reading, parse, parse.slots[..at], in_scope, subject)
    }

    invariant every arguments: Arguments {
      if fills(arguments, parse.slots, in_scope, subject) {
        any reading in readings_in(partial) {
          agree_on(parse.slots[..at], reading.action.arguments, arguments)
        }
      }
    }

    if partial.is_empty() { break }
    meaning =
      meanings.get_or_insert_by(slot.content, () => look_up(slot.content, in_scope, subject))
    spec before = partial
    partial = with_each_value(partial, slot.label, meaning)
    prove is_current(meaning, slot.content, in_scope, subject)
    prove every next in partial {
      every each in before {
        if adds_argument(next.reading, each.reading, slot.label, meaning) {
          is_reading_of(next.reading, parse, parse.slots[..at + 1], in_scope, subject)
        }
      }
    } by {
      stays_reading(next.reading, each.reading, parse, at, meaning, in_scope, subject)
    }

    prove every arguments: Arguments {
      if fills(arguments, parse.slots, in_scope, subject) {
        any next in readings_in(partial) {
          agree_on(parse.slots[..at + 1], next.action.arguments, arguments)
        }
      }
    } by {
      keeps_agreeing(
        parse.slots,
        at,
        meaning.values(),
        readings_in(before),
        readings_in(partial),
        arguments,
      )
    }
  }

  partial
}

spec fn are_current(meanings: Map<Content, Meaning>, in_scope: Scope, subject: Subject?) -> Bool {
  every content, meaning in meanings { is_current(meaning, content, in_scope, subject) }
}

spec fn is_current(meaning: Meaning, content: Content, in_scope: Scope, subject: Subject?) -> Bool {
  meaning == look_up(content, in_scope, subject) and is_true_to(meaning, content, in_scope, subject)
}

fn without_arguments(parse: Parse, subject: Subject?) -> Ranked {
  reading = Reading {
    action: Action { name: parse.command.action, arguments: Map() },
    score: parse.score,
    is_destructive: parse.command.is_destructive,
    guess: if takes_doubt(parse, subject) { :doubtful_subject } else { parse.guess },
  }

  Ranked { reading, rank: Rank { origin: parse.origin, name_places: [] } }
}

fn takes_doubt(parse: Parse, subject: Subject?) -> Bool {
  parse.says_that() and subject is some(that) and that.is_doubtful
}

// What a slot may mean, and whether that's exactly what was said.
pub data Meaning { fillers: List<Filler>, is_exact: Bool }

// A value for a slot. If it's a name slot, `place` is where the editor listed the name.
pub data Filler { value: Value, place: Size? }

pub spec fn Meaning.values(self) -> [Value] { @fillers.map(filler => filler.value) }

pub fn look_up(content: Content, in_scope: Scope, subject: Subject?) -> Meaning {
  claim is_true_to(result, content, in_scope, subject)

  match content {
    :value(value) => Meaning { fillers: [Filler { value, place: none }], is_exact: true }
    :that => {
      that = subject else return Meaning { fillers: [], is_exact: true }
      filler = Filler { value: :text(that.name), place: in_scope.place_of(that.name) }
      Meaning { fillers: [filler], is_exact: true }
    }
    :spoken_name(words) => {
      matches = in_scope.find(words)
      fillers = matches.found.map(each => Filler { value: :text(each.name), place: each.place })
      Meaning { fillers, is_exact: matches.is_exact }
    }
  }
}

// Whether `meaning` has only what the editor told the server of, and hides no name that fits.
pub spec fn is_true_to(
  meaning: Meaning,
  content: Content,
  in_scope: Scope,
  subject: Subject?,
) -> Bool {
  opaque
  match content {
    :value(value) => meaning.is_exact and meaning.values() == [value]
    :that => meaning.is_exact and every value in meaning.values() {
      value is :text(name) and subject is some(that) and that.name == name
    }
    :spoken_name(words) => (every value in meaning.values() {
      value is :text(name) and any entry in in_scope.entries { entry.name == name }
    })
      and meaning.is_exact == (any entry in in_scope.entries { scope.fits(entry, words) })
      and every entry in in_scope.entries {
        if scope.fits(entry, words) {
          (any value in meaning.values() { value is :text(name) and name == entry.name })
            or (meaning.values().size == 5 and meaning.values()[0] != meaning.values()[1])
        }
      }
  }
}

fn with_each_value(partial: [Ranked], label: Text, meaning: Meaning) -> List<Ranked> {
  claim has_each_value(readings_in(result), readings_in(partial), label, meaning.values())
  claim every next in result {
    any each in partial { adds_argument(next.reading, each.reading, label, meaning) }
  }

  partial.flat_map(each => meaning.fillers.map(filler => Ranked {
    reading: with_argument(each.reading, label, filler.value, meaning.is_exact),
    rank: with_place(each.rank, filler.place),
  }))
}

fn with_argument(take reading: Reading, label: Str, value: Value, is_exact: Bool) -> Reading {
  reading.action.arguments[label] = value
  if not is_exact {
    reading.score -= close_name_penalty
    reading.guess = :close_name
  }

  reading
}

fn with_place(take rank: Rank, place: Size?) -> Rank {
  if place is some(listed) { rank.name_places.push(listed) }
  rank
}

// Whether `after` is `before` with one of the things that a slot may mean.
spec fn adds_argument(after: Reading, before: Reading, label: Text, meaning: Meaning) -> Bool {
  opaque
  after.action.name == before.action.name
    and after.is_destructive == before.is_destructive
    and after.score == before.score - (if meaning.is_exact { 0 } else { 150 })
    and after.is_guess() == (before.is_guess() or not meaning.is_exact)
    and any value in meaning.values() {
      is_extended(after.action.arguments, before.action.arguments, label, value)
    }
}

spec fn has_each_value(after: [Reading], before: [Reading], label: Text, values: [Value]) -> Bool {
  every reading in before {
    every value in values {
      any next in after {
        is_extended(next.action.arguments, reading.action.arguments, label, value)
      }
    }
  }
}

spec fn is_extended(
  after: Map<Text, Value>,
  before: Map<Text, Value>,
  label: Text,
  value: Value,
) -> Bool {
  after.get(label) == value
    and every other: Text { other == label or after.get(other) == before.get(other) }
}

proof fn stays_reading(
  after: Reading,
  before: Reading,
  parse: Parse,
  at: Size,
  meaning: Meaning,
  in_scope: Scope,
  subject: Subject?,
) {
  require at < parse.slots.size
  require is_current(meaning, parse.slots[at].content, in_scope, subject)
  require is_reading_of(before, parse, parse.slots[..at], in_scope, subject)
  require adds_argument(after, before, parse.slots[at].label, meaning)
  claim is_reading_of(after, parse, parse.slots[..at + 1], in_scope, subject)

  prove fills(SpecMap.of(after.action.arguments), parse.slots[..at + 1], in_scope, subject)
}

proof fn keeps_agreeing(
  slots: [Slot],
  at: Size,
  values: [Value],
  before: [Reading],
  after: [Reading],
  arguments: Arguments,
) {
  require at < slots.size and arguments.get(slots[at].label) is some(value) and values.has(value)
  require are_labeled_apart(slots)
  require any reading in before { agree_on(slots[..at], reading.action.arguments, arguments) }
  require has_each_value(after, before, slots[at].label, values)
  claim any next in after { agree_on(slots[..at + 1], next.action.arguments, arguments) }
}
