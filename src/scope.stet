// The names that the editor says are in scope, and which of them some spoken words may mean.
import ./names
import ./numbers

// A choice is short, so more matches than this couldn't be offered.
const max_matches = 5

// One wrong letter in a shorter word makes it a different word.
const min_misheard_letters = 4

pub type Scope { pub readonly entries: List<Entry> }
pub data Entry { name: Text, letters: Text }

pub fn Scope.new(in_scope: [Text]) -> Scope {
  claim every entry in result.entries { in_scope.has(entry.name) }

  Scope { entries: in_scope.map(name => Entry { name, letters: names.letters(name) }) }
}

pub data Matches { names: List<Text>, is_exact: Bool }

// Takes words in lower case. Returns the names that sound just like them, as said or with their
// numbers in digits, or else those that are close, in the editor's order.
pub fn Scope.find(self, words: [Str]) -> Matches {
  // No name is made up.
  claim every name in result.names { @entries.any(entry => entry.name == name) }

  said = names.letters(words.join(""))
  if said.is_empty() { return Matches { names: [], is_exact: false } }

  with_digits = names.letters(numbers.group(words).map(as_digits).join(""))
  exact = @first_few(entry => entry.letters == said or entry.letters == with_digits)
  if not exact.is_empty() { return Matches { names: exact, is_exact: true } }

  close = @first_few(entry => {
    is_misheard(said, entry.letters)
      or is_part_of(said, entry)
      or (with_digits != said and is_part_of(with_digits, entry))
  })

  Matches { names: close, is_exact: false }
}

fn Scope.first_few(self, is_match: fn(Entry) -> Bool) -> List<Text> {
  var found = List<Text>()
  for entry in @entries {
    if found.size == max_matches { break }
    if is_match(entry) { found.push_unique(entry.name) }
  }

  found
}

fn as_digits(group: [Str]) -> Text {
  if numbers.parse(group) is some(number) { "{number}" } else { group.join("") }
}

// Whether the two differ by at most one letter that's added, lost or changed.
fn is_misheard(said: Str, letters: Str) -> Bool {
  if (said.size - letters.size).abs() > 4 { return false }  // A letter has at most four bytes.

  start = said.common_prefix(letters).size
  end = said[start..].common_suffix(letters[start..]).size
  said[start..said.size - end].char_count() <= 1
    and letters[start..letters.size - end].char_count() <= 1
    and said.char_count() >= min_misheard_letters
}

// Whether what was said is one or more whole words in a row, as "count" is in userCount.
fn is_part_of(said: Str, entry: Entry) -> Bool {
  // Splitting a name is slow, so rule out most of them first.
  if entry.letters.size <= said.size or not entry.letters.contains(said) { return false }

  words = names.split(entry.name).map(names.letters)
  for first in 0..words.size {
    var rest = said
    for word in words[first..] {
      rest = rest.strip_prefix(word) else break
      if rest.is_empty() { return true }
    }
  }

  false
}
