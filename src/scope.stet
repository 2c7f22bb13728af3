// The names that the editor says are in scope, and which of them some spoken words may mean.
import ./fragments { Fragment }
import ./name_numbers {
  is_digits, join_number_words, put_in_digits, put_speech_in_digits, runs_of_digits, without_digits,
  words_joining_thousands, words_splitting_thousands,
}
import ./names
import ./numbers

// A choice is short, so more matches than this couldn't be offered.
const max_matches = 5

// One wrong letter in a shorter word makes it a different word.
const min_misheard_letters = 4

pub type Scope { pub readonly entries: List<Entry> }
  claim every entry in @entries { entry.letters == names.letters(entry.name) }
  claim every entry in @entries { entry.in_digits == respell(entry.name) }

pub data Entry { name: Text, letters: Text, in_digits: Box<Respelled>? }

// A name with its number words written as digits.
pub data Respelled { letters: Text, words: List<Text> }

pub fn Scope.new(in_scope: [Text]) -> Scope {
  claim result.lists(in_scope)

  Scope {
    entries: in_scope.map(name => Entry {
      name,
      letters: names.letters(name),
      in_digits: respell(name),
    }),
  }
}

// Returns none if the name has no number words.
fn respell(name: Str) -> Box<Respelled>? {
  // Splitting a name is slow, so rule out most of them first.
  if not names.may_have_word(name, numbers.starts_spelled_out) { return none }

  as_written = words_joining_thousands(name)
  words = put_in_digits(as_written)
  if words == as_written { none } else { Box.of(Respelled { letters: words.join(""), words }) }
}

// Whether it has just these names, in this order.
pub spec fn Scope.lists(self, in_scope: [Text]) -> Bool {
  @entries.size == in_scope.size and every at, name in in_scope { @entries[at].name == name }
}

// A name that isn't listed, as the subject of "that" may not be, comes after them all.
pub fn Scope.place_of(self, name: Str) -> Size {
  @entries.find_where(entry => entry.name == name) else @entries.size
}

pub data Matches { names: List<Text>, is_exact: Bool }

// Takes words in lower case. Returns the names that sound just like them, or else those that are
// close, in the editor's order.
pub fn Scope.find(self, words: [Text]) -> Matches {
  // No name is made up.
  claim every name in result.names { @entries.any(entry => entry.name == name) }

  // A name that fits as said never hides one that fits with digits, or the other way around.
  claim every entry in @entries {
    if fits(entry, words) {
      result.is_exact and (result.names.has(entry.name) or result.names.size == 5)
    }
  }

  // No other name passes for an exact match.
  claim if result.is_exact {
    every name in result.names {
      @entries.any(entry => entry.name == name and fits(entry, words))
    }
  }

  // It returns the editor's first five names that fit, or else its first five that are close.
  claim result.is_exact == any entry in @entries { fits(entry, words) }
  claim if result.is_exact {
    are_first_few(result.names, @entries, entry => fits(entry, words))
  }

  claim if not result.is_exact {
    are_first_few(result.names, @entries, entry => nearly_fits(entry, words))
  }

  spoken = SpokenName(words)
  if spoken.as_said.letters.is_empty() { return Matches { names: [], is_exact: false } }

  exact = @first_few(entry => not spoken.has_leading_mark and spoken.sounds_like(entry))
  if not exact.is_empty() { return Matches { names: exact, is_exact: true } }

  query = Query(words)
  Matches { names: @first_few(entry => query.is_close(entry)), is_exact: false }
}

// Whether a name sounds just like the words, as said or with their numbers in digits. If they
// have digits, the name's own number words may be read as digits too. No name can show a point or a
// minus that starts a number.
pub spec fn fits(entry: Entry, words: [Text]) -> Bool {
  spoken = SpokenName(words)
  (said, with_digits) = (spoken.as_said, spoken.with_digits)
  not said.letters.is_empty()
    and not spoken.has_leading_mark
    and (has_spelling(entry, said)
      or has_spelling(entry, with_digits)
      or (not said.number_ends.is_empty()
        and (has_respelling(entry, said) or has_respelling(entry, with_digits))))
}

spec fn has_spelling(entry: Entry, spelling: Spelling) -> Bool {
  splits_number = not spelling.number_ends.is_empty()
    and spelling.is_split_by(words_joining_thousands(entry.name))
  entry.letters == spelling.letters
    and not splits_number
    and (spelling.points.is_empty()
      or spelling.has_points_in(words_splitting_thousands(entry.name)))
}

spec fn has_respelling(entry: Entry, spelling: Spelling) -> Bool {
  name = entry.in_digits else return false
  name.letters == spelling.letters
    and not spelling.is_split_by(name.words)
    and (spelling.points.is_empty()
      or spelling.has_points_in(put_in_digits(words_splitting_thousands(entry.name))))
}

spec fn nearly_fits(entry: Entry, words: [Text]) -> Bool {
  not SpokenName(words).as_said.letters.is_empty() and Query(words).is_close(entry)
}

// Whether `found` has the first five names that match, each once, in the editor's order.
spec fn are_first_few(found: [Text], entries: [Entry], is_match: fn(Entry) -> Bool) -> Bool {
  found.size <= 5
    and (every entry in entries {
      not is_match(entry) or found.has(entry.name) or found.size == 5
    })
    and every place, name in found {
      not found[..place].has(name) and any at, entry in entries {
        entry.name == name and is_match(entry) and every nearer in entries[..at] {
          not is_match(nearer) or found[..place].has(nearer.name)
        }
      }
    }
}

fn Scope.first_few(self, is_match: fn(Entry) -> Bool) -> List<Text> {
  claim are_first_few(result, @entries, is_match)

  var found = List<Text>()
  for entry in @entries {
    if found.size == max_matches { break }
    if is_match(entry) { found.push_unique(entry.name) }
  }

  found
}

// Her words for a name, in the two spellings that may match. A leading mark is a point or a minus
// that starts a number, as in "alpha .5" or "offset -1".
data SpokenName { as_said: Spelling, with_digits: Spelling, has_leading_mark: Bool }

// Takes words in lower case.
fn SpokenName.new(words: [Text]) -> SpokenName {
  said = fragments.split(words)
  with_digits = put_speech_in_digits(said)
  SpokenName {
    as_said: Spelling(said),
    with_digits: Spelling(with_digits),
    // This reads the digits, since the point in "one .5" follows a number.
    has_leading_mark: fragments.has_leading_mark(with_digits),
  }
}

// What can be heard of some words. `number_ends` has the count of digits up to the end of each
// number, so it's 2 and 4 for "x86 64". `points` has the count up to each point between two digits.
data Spelling { letters: Text, number_ends: Set<Int>, points: Set<Int> }

fn Spelling.new(said: [Fragment]) -> Spelling {
  var number_ends = Set<Int>(), points = Set<Int>(), digits = 0
  for at, fragment in said {
    if fragment.prefix is some(:point) and fragments.ends_in_digit(said[..at]) {
      points.add(digits)
    }

    for run in runs_of_digits(fragment.text) {
      digits += run.size
      number_ends.add(digits)
    }
  }

  Spelling { letters: letters_of(said), number_ends, points }
}

fn letters_of(said: [Fragment]) -> Text { names.letters(fragments.texts(said).join("")) }

// Whether a name sounds just like it, if any leading mark is left aside.
inline fn SpokenName.sounds_like(self, entry: Entry) -> Bool {
  has_digits = not @as_said.number_ends.is_empty()
  @as_said.is_all_of(entry)
    or @with_digits.is_all_of(entry)
    or (has_digits and (@as_said.is_respelling_of(entry) or @with_digits.is_respelling_of(entry)))
}

inline fn Spelling.is_all_of(self, entry: Entry) -> Bool {
  @is_all_but_points_of(entry)
    and (@points.is_empty() or @has_points_in(words_splitting_thousands(entry.name)))
}

inline fn Spelling.is_all_but_points_of(self, entry: Entry) -> Bool {
  entry.letters == @letters
    and (@number_ends.is_empty() or not @is_split_by(words_joining_thousands(entry.name)))
}

inline fn Spelling.is_respelling_of(self, entry: Entry) -> Bool {
  entry.in_digits is some(name)
    and name.letters == @letters
    and not @is_split_by(name.words)
    and (@points.is_empty() or @has_points_in(put_in_digits(words_splitting_thousands(entry.name))))
}

// Takes the parts of a name with the same letters. Returns whether one ends at each of her points.
fn Spelling.has_points_in(self, parts: [Text]) -> Bool {
  var digits = 0, found = 0
  for part in parts {
    if not is_digits(part) { continue }
    digits += part.size
    if @points.has(digits) { found += 1 }
  }

  found == @points.size
}

// Takes words that have the same digits. Returns whether one ends partway through a number, as the
// 2 of test2_1 does in "test 21".
fn Spelling.is_split_by(self, words: [Text]) -> Bool {
  var digits = 0
  for word in words {
    if not is_digits(word) { continue }
    digits += word.size
    if not @number_ends.has(digits) { return true }
  }

  false
}

// What a search for close names needs to know of her words. It's worked out once for all the names.
data Query { spoken: SpokenName, has_number_words: Bool, gaps: List<Gap> }

fn Query.new(words: [Text]) -> Query {
  spoken = SpokenName(words)
  Query {
    has_number_words: spoken.with_digits.letters != spoken.as_said.letters,
    spoken,
    gaps: gaps_for_numbers(words),
  }
}

inline fn Query.is_close(self, entry: Entry) -> Bool {
  // A close name has what she said as whole words, or has just her letters where she had a point,
  // or would fit but for a mark that starts her number, or is one letter off and keeps her digits.
  claim if result {
    (not @spoken.with_digits.points.is_empty()
        and (entry.letters == @spoken.as_said.letters
          or entry.letters == @spoken.with_digits.letters))
      or (@spoken.has_leading_mark
        and (has_spelling(entry, @spoken.as_said)
          or has_spelling(entry, @spoken.with_digits)
          or has_respelling(entry, @spoken.as_said)
          or has_respelling(entry, @spoken.with_digits)))
      or spells_run(@spoken.as_said.letters, words_joining_thousands(entry.name))
      or spells_run(@spoken.with_digits.letters, words_joining_thousands(entry.name))
      or (is_one_letter_off(@spoken.as_said.letters, entry.letters)
        and @spoken.as_said.letters.char_count() >= 4
        and (runs_of_digits(@spoken.as_said.letters).is_empty()
          or runs_of_digits(@spoken.as_said.letters) == runs_of_digits(entry.letters)))
  }

  (is_misheard(@spoken.as_said.letters, entry.letters) and not @changes_number(entry))
    or is_part_of(@spoken.as_said, entry, keep_numbers_whole: @has_number_words)
    or (@has_number_words and is_part_of(@spoken.with_digits, entry, keep_numbers_whole: false))
    or (not @spoken.with_digits.points.is_empty()
      and (@spoken.as_said.is_all_but_points_of(entry)
        or @spoken.with_digits.is_all_but_points_of(entry)))
    or (@spoken.has_leading_mark and @spoken.sounds_like(entry))
}

// Whether the two are the same but for at most one letter of each, in the same place.
spec fn is_one_letter_off(a: [u8], b: [u8]) -> Bool {
  any start in 0..=a.size {
    any end in 0..=a.size { are_alike_around_letter(a, b, start, end) }
  }
}

spec fn are_alike_around_letter(a: [u8], b: [u8], start: Size, end: Size) -> Bool {
  opaque
  start + end <= min(a.size, b.size)
    and a[..start] == b[..start]
    and a[a.size - end..] == b[b.size - end..]
    and a[start..a.size - end].char_count() <= 1
    and b[start..b.size - end].char_count() <= 1
}

// Whether `said` is the letters of one or more of the words in a row.
spec fn spells_run(said: [u8], words: [Text]) -> Bool {
  any first in 0..words.size {
    any end in first + 1..=words.size { words[first..end].flat_map(word => word.bytes) == said }
  }
}

// Whether the two differ by at most one letter that's added, lost or changed.
fn is_misheard(said: Str, letters: Str) -> Bool {
  claim if result { is_one_letter_off(said, letters) and said.char_count() >= 4 }

  if (said.size - letters.size).abs() > 4 { return false }  // A letter has at most four bytes.

  start = said.common_prefix(letters).size
  end = said[start..].common_suffix(letters[start..]).size
  prove are_alike_around_letter(said, letters, start, end)
    == (said[start..said.size - end].char_count() <= 1
      and letters[start..letters.size - end].char_count() <= 1)
  said[start..said.size - end].char_count() <= 1
    and letters[start..letters.size - end].char_count() <= 1
    and said.char_count() >= min_misheard_letters
}

// Whether the one letter by which a name differs changes a number that she said, as it does from
// "test 21" to test201, or from "item eight" to itemEighty.
fn Query.changes_number(self, entry: Entry) -> Bool {
  said_digits = runs_of_digits(@spoken.as_said.letters)
  if not said_digits.is_empty()
      and (said_digits != runs_of_digits(entry.letters)
        or @spoken.as_said.is_split_by(words_joining_thousands(entry.name))) {
    return true
  }

  if not @has_number_words { return false }

  // A name such as itemeighty doesn't show where its number starts, but her words do.
  if @gaps.any(gap => gap.holds_number(entry.letters)) { return true }

  name = put_speech_in_digits(fragments.split(words_joining_thousands(entry.name)))
  without_digits(letters_of(name)) == without_digits(@spoken.with_digits.letters)
}

// The letters that she said on each side of a number that she spelled out.
data Gap { before: Text, after: Text }

fn gaps_for_numbers(words: [Text]) -> List<Gap> {
  heard = fragments.split(words).map(fragment => names.letters(fragment.text))
  var gaps = List<Gap>(), start: Size = 0
  for run in heard.chunks_by(word => numbers.is_spelled_out(word)) {
    end = start + run.size
    if numbers.is_spelled_out(run[0]) {
      gaps.push(Gap { before: heard[..start].join(""), after: heard[end..].join("") })
    }

    start = end
  }

  gaps
}

fn Gap.holds_number(self, letters: Str) -> Bool {
  letters.strip_prefix(@before)?.strip_suffix(@after) is some(middle)
    and numbers.is_spelled_out(middle)
}

// Whether what was said is one or more whole words in a row, as "count" is in userCount.
fn is_part_of(said: Spelling, entry: Entry, keep_numbers_whole: Bool) -> Bool {
  // Splitting a name is slow, so rule out most of them first.
  if entry.letters.size <= said.letters.size or not entry.letters.contains(said.letters) {
    return false
  }

  words = words_joining_thousands(entry.name)
  is_run_of(said, words) and (not keep_numbers_whole or is_run_of(said, join_number_words(words)))
}

fn is_run_of(said: Spelling, words: [Text]) -> Bool {
  claim if result { spells_run(said.letters, words) }

  for first in 0..words.size {
    var rest = said.letters[..]
    for at, word in words[first..] {
      invariant said.letters == words[first..first + at].flat_map(each => each.bytes) + rest.bytes

      rest = rest.strip_prefix(word) else break
      if rest.is_empty() and not said.is_split_by(words[first..=first + at]) { return true }
    }
  }

  false
}
