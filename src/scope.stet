// The names that the editor says are in scope, and which of them some spoken words may mean.
import ./close_names { Query }
import ./names
import ./spelling { Entry, SpokenName, has_respelling, has_spelling, respell }

// A choice is short, so more matches than this couldn't be offered.
const max_matches = 5

pub type Scope { pub readonly entries: List<Entry> }
  claim every entry in @entries { entry.letters == names.letters(entry.name) }
  claim every entry in @entries { entry.in_digits == respell(entry.name) }

pub fn Scope.new(in_scope: [Text]) -> Scope {
  claim result.lists(in_scope)

  Scope {
    entries: in_scope.map(name => Entry {
      name,
      letters: names.letters(name),
      in_digits: respell(name),
    }),
  }
}

// Whether it has just these names, in this order.
pub spec fn Scope.lists(self, in_scope: [Text]) -> Bool {
  @entries.size == in_scope.size and every at, name in in_scope { @entries[at].name == name }
}

// A name that isn't listed, as the subject of "that" may not be, comes after them all.
pub fn Scope.place_of(self, name: Str) -> Size {
  @entries.find_where(entry => entry.name == name) else @entries.size
}

// A name that was found, and the first place where the editor listed it.
pub data Match { name: Text, place: Size }

pub data Matches { found: List<Match>, is_exact: Bool }

// Takes words in lower case. Returns the names that sound just like them, or else those that are
// close, in the editor's order.
pub fn Scope.find(self, words: [Text]) -> Matches {
  // It returns the editor's first five names that fit, or else its first five that are close.
  claim result.is_exact == any entry in @entries { fits(entry, words) }
  claim if result.is_exact {
    are_first_few(result.found, @entries, entry => fits(entry, words))
  }

  claim if not result.is_exact {
    are_first_few(result.found, @entries, entry => nearly_fits(entry, words))
  }

  spoken = SpokenName(words)
  if spoken.as_said.letters.is_empty() { return Matches { found: [], is_exact: false } }

  if not spoken.has_leading_mark {
    exact = @first_few(entry => spoken.sounds_like(entry))
    if not exact.is_empty() { return Matches { found: exact, is_exact: true } }
  }

  query = Query(words)
  Matches { found: @first_few(entry => query.is_close(entry)), is_exact: false }
}

// Whether a name sounds just like the words, as said or with their numbers in digits. If they
// have digits, the name's own number words may be read as digits too. No name can show a point or a
// minus that starts a number.
pub spec fn fits(entry: Entry, words: [Text]) -> Bool {
  spoken = SpokenName(words)
  (said, with_digits) = (spoken.as_said, spoken.with_digits)
  not said.letters.is_empty()
    and not spoken.has_leading_mark
    and (has_spelling(entry, said)
      or has_spelling(entry, with_digits)
      or (not said.number_ends.is_empty()
        and (has_respelling(entry, said) or has_respelling(entry, with_digits))))
}

spec fn nearly_fits(entry: Entry, words: [Text]) -> Bool {
  not SpokenName(words).as_said.letters.is_empty() and Query(words).is_close(entry)
}

// Whether `found` has the first five names that match, each once, in the editor's order.
spec fn are_first_few(found: [Match], entries: [Entry], is_match: fn(Entry) -> Bool) -> Bool {
  found.size <= 5
    and (every entry in entries {
      not is_match(entry) or has_name(found, entry.name) or found.size == 5
    })
    and every at, each in found {
      not has_name(found[..at], each.name)
        and entries.get(each.place) is some(entry)
        and entry.name == each.name
        and is_match(entry)
        and every nearer in entries[..each.place] {
          not is_match(nearer) or has_name(found[..at], nearer.name)
        }
    }
}

spec fn has_name(found: [Match], name: Str) -> Bool {
  any each in found { each.name == name }
}

fn Scope.first_few(self, is_match: fn(Entry) -> Bool) -> List<Match> {
  claim are_first_few(result, @entries, is_match)

  var found = List<Match>()
  for place, entry in @entries {
    if found.size == max_matches { break }
    if is_match(entry) and not found.any(each => each.name == entry.name) {
      found.push(Match { name: entry.name, place })
    }
  }

  found
}
