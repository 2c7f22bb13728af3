// Reads a whole number that's written in digits or spoken in English.
import ./fragments { Fragment }

const below_twenty: List<Text> = [
  "zero", "one", "two", "three", "four", "five", "six", "seven", "eight", "nine", "ten", "eleven",
  "twelve", "thirteen", "fourteen", "fifteen", "sixteen", "seventeen", "eighteen", "nineteen",
]

const tens: List<Text> = [
  "twenty", "thirty", "forty", "fifty", "sixty", "seventy", "eighty", "ninety",
]

const first_words: List<Text> = below_twenty + tens
const number_words: List<Text> = first_words + ["hundred", "thousand", "and"]

// The longest is "nine hundred and ninety nine thousand and nine hundred and ninety nine".
pub const max_number_words = 12

// The most words that make one number, or else a word by itself. `spelled_out` is that number if
// they're its words, and none if it's in digits or there isn't one.
pub data Group { words: [Str], spelled_out: Int? }

pub fn Group.as_written(self) -> Text { @words.join("") }

// Digits that are already there stay as they are.
pub fn Group.in_digits(self) -> Text {
  if @spelled_out is some(number) { "{number}" } else { @as_written() }
}

// Divides words in lower case into groups, from the left.
pub fn group(words: [Str]) -> List<Group> {
  var groups = List<Group>(), rest = words
  while not rest.is_empty() {
    next = first_group(rest)
    rest = rest[next.words.size..]
    groups.push(next)
  }

  groups
}

// Whether the fragment at `at` carries on a number that started before it, as `group` reads them.
// So does a point that follows a number, as in "1 .5".
pub fn continues_at(said: [Fragment], at: Size) -> Bool {
  next = said.get(at) else return false
  words = fragments.texts(said)
  var end: Size = 0, follows_spelled_number = false
  while end < at {
    previous = first_group(words[end..])
    end += previous.words.size
    follows_spelled_number = previous.spelled_out is not none
  }

  if end > at { return true }
  next.prefix is some(:point) and (follows_spelled_number or fragments.ends_in_digit(said[..at]))
}

fn first_group(words: [Str]) -> Group {
  require not words.is_empty()

  var found = Group { words: words[..1], spelled_out: none }
  for end in 1..=min(words.size, max_number_words) {
    // The start of a number is a number too, unless it ends in "and".
    if parse_words(words[..end]) is some(number) {
      found = Group { words: words[..end], spelled_out: number }
    } else if not words[end - 1].ends_with("and") {
      break
    }
  }

  found
}

// Whether some letters are nothing but the words of numbers, run together, as "sixtyfour" is.
pub fn is_spelled_out(letters: Str) -> Bool {
  var rest = letters
  while not rest.is_empty() {
    // The longest word is always right, since no word starts with "teen", "ty" or "y".
    size = number_words
        .filter_map(word => if rest.starts_with(word) { word.size } else { none })
        .max()
      else return false
    rest = rest[size..]
  }

  not letters.is_empty()
}

// Whether some text starts with a word that a number can start with, in upper or lower case.
pub fn starts_spelled_out(text: [u8]) -> Bool {
  first = (text.first() else return false).lower_ascii()
  first_words.any(word => word[0] == first and text.starts_with_no_case_ascii(word))
}

// Like `parse`, but also takes digits with commas that set off their thousands, as in "1,204".
pub fn parse_with_commas(words: [Str]) -> Int? {
  if words is not [_] or not words[0].has(',') { return parse(words) }

  groups = words[0].split(',').list()
  if groups[0].size is not 1..=3 or groups[1..].any(digits => digits.size != 3) { return none }
  groups.join("").parse_digits(10)
}

// Takes words in lower case, and returns none unless all of them make up one number.
pub fn parse(words: [Str]) -> Int? {
  if words is [digits] and digits.parse_digits(10) is some(number) { return Int.of(number) }
  parse_words(words)
}

fn parse_words(words: [Str]) -> Int? {
  // A recognizer may write "twenty-one" as one word.
  var parts = List<Str>()
  for word in words {
    for part in word.split('-') { parts.push(part) }
  }

  if parts == ["zero"] { return 0 }
  if parts.has("thousand") { thousands(parts) } else { hundreds(parts, 100) }
}

fn thousands(words: [Str]) -> Int? {
  at = try words.find("thousand")
  rest = words[at + 1..]
  low = if rest.is_empty() { 0 } else { try hundreds(without_and(rest), 10) }
  (try hundreds(words[..at], 10)) * 1000 + low
}

// There must be fewer than `limit` hundreds. "Twelve hundred" is only a number by itself.
fn hundreds(words: [Str], limit: Int) -> Int? {
  at = words.find("hundred") else return below_hundred(words)
  count = try below_hundred(words[..at])
  rest = words[at + 1..]
  low = if rest.is_empty() { 0 } else { try below_hundred(without_and(rest)) }
  if count < limit { count * 100 + low } else { none }
}

fn without_and(words: [Str]) -> [Str] {
  if words is ["and", ..] { words[1..] } else { words }
}

fn below_hundred(words: [Str]) -> Int? {
  match words {
    [word] => positive_below(20, word) else multiple_of_ten(word)
    [first, second] => (try multiple_of_ten(first)) + (try positive_below(10, second))
    else => none
  }
}

fn positive_below(limit: Int, word: Str) -> Int? {
  number = try below_twenty.find_where(each => each == word)
  if 0 < number < limit { number } else { none }
}

fn multiple_of_ten(word: Str) -> Int? { (try tens.find_where(each => each == word)) * 10 + 20 }
