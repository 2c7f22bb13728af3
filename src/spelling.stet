// The ways to spell a name in scope and her words for it, and whether the two sound just alike.
import ./fragments { Fragment }
import ./name_numbers {
  is_digits, put_in_digits, put_speech_in_digits, runs_of_digits, words_joining_thousands,
  words_splitting_thousands,
}
import ./names
import ./numbers

// A name in scope, with the spellings that are worked out once for all of its searches.
pub data Entry { name: Text, letters: Text, in_digits: Box<Respelled>? }

// A name with its number words written as digits.
pub data Respelled { letters: Text, words: List<Text> }

// Returns none if the name has no number words.
pub fn respell(name: Str) -> Box<Respelled>? {
  // Splitting a name is slow, so rule out most of them first.
  if not names.may_have_word(name, numbers.starts_spelled_out) { return none }

  as_written = words_joining_thousands(name)
  words = put_in_digits(as_written)
  if words == as_written { none } else { Box.of(Respelled { letters: words.join(""), words }) }
}

// Her words for a name, in the two spellings that may match. A leading mark is a point or a minus
// that starts a number, as in "alpha .5" or "offset -1".
pub data SpokenName { as_said: Spelling, with_digits: Spelling, has_leading_mark: Bool }

// Takes words in lower case.
pub fn SpokenName.new(words: [Text]) -> SpokenName {
  said = fragments.split(words)
  with_digits = put_speech_in_digits(said)
  SpokenName {
    as_said: Spelling(said),
    with_digits: Spelling(with_digits),
    // This reads the digits, since the point in "one .5" follows a number.
    has_leading_mark: fragments.has_leading_mark(with_digits),
  }
}

// What can be heard of some words. `number_ends` has the count of digits up to the end of each
// number, so it's 2 and 4 for "x86 64". `points` has the count up to each point between two digits.
pub data Spelling { letters: Text, number_ends: Set<Int>, points: Set<Int> }

fn Spelling.new(said: [Fragment]) -> Spelling {
  var number_ends = Set<Int>(), points = Set<Int>(), digits = 0
  for at, fragment in said {
    if fragment.prefix is some(:point) and fragments.ends_in_digit(said[..at]) {
      points.add(digits)
    }

    for run in runs_of_digits(fragment.text) {
      digits += run.size
      number_ends.add(digits)
    }
  }

  Spelling { letters: letters_of(said), number_ends, points }
}

pub fn letters_of(said: [Fragment]) -> Text { names.letters(fragments.texts(said).join("")) }

// Whether a name sounds just like it, if any leading mark is left aside.
pub inline fn SpokenName.sounds_like(self, entry: Entry) -> Bool {
  has_digits = not @as_said.number_ends.is_empty()
  @as_said.is_all_of(entry)
    or @with_digits.is_all_of(entry)
    or (has_digits and (@as_said.is_respelling_of(entry) or @with_digits.is_respelling_of(entry)))
}

inline fn Spelling.is_all_of(self, entry: Entry) -> Bool {
  @is_all_but_points_of(entry)
    and (@points.is_empty() or @has_points_in(words_splitting_thousands(entry.name)))
}

pub inline fn Spelling.is_all_but_points_of(self, entry: Entry) -> Bool {
  entry.letters == @letters
    and (@number_ends.is_empty() or not @is_split_by(words_joining_thousands(entry.name)))
}

inline fn Spelling.is_respelling_of(self, entry: Entry) -> Bool {
  entry.in_digits is some(name)
    and name.letters == @letters
    and not @is_split_by(name.words)
    and (@points.is_empty() or @has_points_in(put_in_digits(words_splitting_thousands(entry.name))))
}

// Takes the words of a name with the same letters. Returns whether one ends at each of her points.
fn Spelling.has_points_in(self, words: [Text]) -> Bool {
  var digits = 0, found = 0
  for word in words {
    if not is_digits(word) { continue }
    digits += word.size
    if @points.has(digits) { found += 1 }
  }

  found == @points.size
}

// Takes words that have the same digits. Returns whether one ends partway through a number, as the
// 2 of test2_1 does in "test 21".
pub fn Spelling.is_split_by(self, words: [Text]) -> Bool {
  var digits = 0
  for word in words {
    if not is_digits(word) { continue }
    digits += word.size
    if not @number_ends.has(digits) { return true }
  }

  false
}

// The terms that claims use for a match. They're kept apart from the code above, which they check.

pub spec fn has_spelling(entry: Entry, spelling: Spelling) -> Bool {
  splits_number = not spelling.number_ends.is_empty()
    and spelling.is_split_by(words_joining_thousands(entry.name))
  entry.letters == spelling.letters
    and not splits_number
    and (spelling.points.is_empty()
      or spelling.has_points_in(words_splitting_thousands(entry.name)))
}

pub spec fn has_respelling(entry: Entry, spelling: Spelling) -> Bool {
  name = entry.in_digits else return false
  name.letters == spelling.letters
    and not spelling.is_split_by(name.words)
    and (spelling.points.is_empty()
      or spelling.has_points_in(put_in_digits(words_splitting_thousands(entry.name))))
}
