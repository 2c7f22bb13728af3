// Which names are close to what she said, for when none matches exactly.
import ./fragments
import ./name_numbers {
  join_number_words, put_speech_in_digits, runs_of_digits, without_digits, words_joining_thousands,
}
import ./names
import ./numbers
import ./spelling { Entry, Spelling, SpokenName, has_respelling, has_spelling, letters_of }

// One wrong letter in a shorter word makes it a different word.
const min_misheard_letters = 4

// What a search for close names needs to know of her words. It's worked out once for all the names.
pub type Query { spoken: SpokenName, has_number_words: Bool, gaps: List<Gap> }

pub fn Query.new(words: [Text]) -> Query {
  spoken = SpokenName(words)
  Query {
    has_number_words: spoken.with_digits.letters != spoken.as_said.letters,
    spoken,
    gaps: gaps_for_numbers(words),
  }
}

pub inline fn Query.is_close(self, entry: Entry) -> Bool {
  // A close name has what she said as whole words, or has just her letters where she had a point,
  // or would fit but for a mark that starts her number, or is one letter off and keeps her digits.
  claim if result {
    (said, with_digits) = (@spoken.as_said, @spoken.with_digits)
    (not with_digits.points.is_empty()
        and (entry.letters == said.letters or entry.letters == with_digits.letters))
      or (@spoken.has_leading_mark
        and (has_spelling(entry, said)
          or has_spelling(entry, with_digits)
          or has_respelling(entry, said)
          or has_respelling(entry, with_digits)))
      or spells_run(said.letters, words_joining_thousands(entry.name))
      or spells_run(with_digits.letters, words_joining_thousands(entry.name))
      or (is_one_letter_off(said.letters, entry.letters)
        and said.letters.char_count() >= 4
        and (runs_of_digits(said.letters).is_empty()
          or runs_of_digits(said.letters) == runs_of_digits(entry.letters)))
  }

  said = @spoken.as_said
  with_digits = @spoken.with_digits
  (is_misheard(said.letters, entry.letters) and not @changes_number(entry))
    or is_part_of(said, entry, keep_numbers_whole: @has_number_words)
    or (@has_number_words and is_part_of(with_digits, entry, keep_numbers_whole: false))
    or (not with_digits.points.is_empty()
      and (said.is_all_but_points_of(entry) or with_digits.is_all_but_points_of(entry)))
    or (@spoken.has_leading_mark and @spoken.sounds_like(entry))
}

// Whether the two are the same but for at most one letter of each, in the same place.
spec fn is_one_letter_off(a: [u8], b: [u8]) -> Bool {
  any start in 0..=a.size {
    any end in 0..=a.size { are_alike_around_letter(a, b, start, end) }
  }
}

spec fn are_alike_around_letter(a: [u8], b: [u8], start: Size, end: Size) -> Bool {
  opaque
  start + end <= min(a.size, b.size)
    and a[..start] == b[..start]
    and a[a.size - end..] == b[b.size - end..]
    and a[start..a.size - end].char_count() <= 1
    and b[start..b.size - end].char_count() <= 1
}

// Whether `said` is the letters of one or more of the words in a row.
spec fn spells_run(said: [u8], words: [Text]) -> Bool {
  any first in 0..words.size {
    any end in first + 1..=words.size { words[first..end].flat_map(word => word.bytes) == said }
  }
}

// Whether the two differ by at most one letter that's added, lost or changed.
fn is_misheard(said: Str, letters: Str) -> Bool {
  claim if result { is_one_letter_off(said, letters) and said.char_count() >= 4 }

  if (said.size - letters.size).abs() > 4 { return false }  // A letter has at most four bytes.

  start = said.common_prefix(letters).size
  end = said[start..].common_suffix(letters[start..]).size
  prove are_alike_around_letter(said, letters, start, end)
    == (said[start..said.size - end].char_count() <= 1
      and letters[start..letters.size - end].char_count() <= 1)
  said[start..said.size - end].char_count() <= 1
    and letters[start..letters.size - end].char_count() <= 1
    and said.char_count() >= min_misheard_letters
}

// Whether the one letter by which a name differs changes a number that she said, as it does from
// "test 21" to test201, or from "item eight" to itemEighty.
fn Query.changes_number(self, entry: Entry) -> Bool {
  said_digits = runs_of_digits(@spoken.as_said.letters)
  if not said_digits.is_empty()
      and (said_digits != runs_of_digits(entry.letters)
        or @spoken.as_said.is_split_by(words_joining_thousands(entry.name))) {
    return true
  }

  if not @has_number_words { return false }

  // A name such as itemeighty doesn't show where its number starts, but her words do.
  if @gaps.any(gap => gap.holds_number(entry.letters)) { return true }

  name = put_speech_in_digits(fragments.split(words_joining_thousands(entry.name)))
  without_digits(letters_of(name)) == without_digits(@spoken.with_digits.letters)
}

// The letters that she said on each side of a number that she spelled out.
data Gap { before: Text, after: Text }

fn gaps_for_numbers(words: [Text]) -> List<Gap> {
  heard = fragments.split(words).map(fragment => names.letters(fragment.text))
  var gaps = List<Gap>(), start: Size = 0
  for run in heard.chunks_by(word => numbers.is_spelled_out(word)) {
    end = start + run.size
    if numbers.is_spelled_out(run[0]) {
      gaps.push(Gap { before: heard[..start].join(""), after: heard[end..].join("") })
    }

    start = end
  }

  gaps
}

fn Gap.holds_number(self, letters: Str) -> Bool {
  letters.strip_prefix(@before)?.strip_suffix(@after) is some(middle)
    and numbers.is_spelled_out(middle)
}

// Whether what was said is one or more whole words in a row, as "count" is in userCount.
fn is_part_of(said: Spelling, entry: Entry, keep_numbers_whole: Bool) -> Bool {
  // Splitting a name is slow, so rule out most of them first.
  if entry.letters.size <= said.letters.size or not entry.letters.contains(said.letters) {
    return false
  }

  words = words_joining_thousands(entry.name)
  is_run_of(said, words) and (not keep_numbers_whole or is_run_of(said, join_number_words(words)))
}

fn is_run_of(said: Spelling, words: [Text]) -> Bool {
  claim if result { spells_run(said.letters, words) }

  for first in 0..words.size {
    var rest = said.letters[..]
    for at, word in words[first..] {
      invariant said.letters == words[first..first + at].flat_map(each => each.bytes) + rest.bytes

      rest = rest.strip_prefix(word) else break
      if rest.is_empty() and not said.is_split_by(words[first..=first + at]) { return true }
    }
  }

  false
}
