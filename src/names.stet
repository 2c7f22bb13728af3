// Converts between spoken words and the names that a program uses.
import unicode
import ./fragments { Fragment }
import ./marks

pub type Style = camel | pascal | snake | constant

// Makes up a name from words as they were written. Returns none if they have no letters or digits,
// if it would start with a digit, or if it would lose a point or a minus that starts a number.
pub fn coin(words: [Str], style: Style) -> Text? {
  var said = List<Fragment>(), parts = List<Text>()
  for word in to_lower_words(words.join(" ")).split(' ') { fragments.add_word(edit said, word) }
  if fragments.has_leading_mark(said) { return none }
  for fragment in take said {
    if fragment.prefix is some(:point) {
      parts[parts.size - 1].add("_{fragment.text}")
    } else {
      parts.push(take fragment.text)
    }
  }

  first = try parts.first()
  if first.chars.first() is some(c) and unicode.is_digit(c) { return none }
  match style {
    :camel => first + parts[1..].map(capitalize).join("")
    :pascal => parts.map(capitalize).join("")
    :snake => parts.join("_")
    :constant => unicode.upper(parts.join("_"))
  }
}

// Leaves out apostrophes, and puts a space between a small letter and a capital.
fn to_lower_words(written: Str) -> Text {
  var spaced = "", previous = ' '
  for c in unicode.nfc(written).chars {
    if unicode.is_upper(c) and unicode.is_lower(previous) { spaced.push(' ') }
    if marks.kind_of(c) is not :apostrophe { spaced.push_char(c) }
    previous = c
  }

  unicode.lower(spaced)
}

fn capitalize(word: Str) -> Text {
  first = word.first_chars(1)
  unicode.upper(first) + word[first.size..]
}

// Returns what can be heard of a name: its letters and digits, without case.
pub fn letters(name: Str) -> Text { unicode.name_key(marks.unmarked_runs(name).join("")) }

// Splits a name in any style into its words.
pub fn split(name: Str) -> List<Text> {
  var words = List<Text>()
  for run in marks.unmarked_runs(name) {
    chars = run.char_list()
    var word = ""
    for at, c in chars {
      if at > 0 and starts_word(chars[at - 1], c, chars.get(at + 1)) {
        words.push(replace(edit word, ""))
      }

      word.push_char(c)
    }

    words.push(word)
  }

  words
}

// A quick test, which passes `test` the rest of the name from each place where a word may start. It
// only rules out a name that's in ASCII.
pub fn may_have_word(name: Str, test: fn([u8]) -> Bool) -> Bool {
  for at, byte in name.bytes {
    continues_word = at > 0 and name[at - 1].is_letter() and byte is 'a'..='z'
    if byte >= 128 or (not continues_word and test(name.bytes[at..])) { return true }
  }

  false
}

fn starts_word(previous: Char, c: Char, next: Char?) -> Bool {
  // The last capital of a run starts a word if lower case follows it, as in HTTPServer.
  ends_capitals = next is some(following) and unicode.is_lower(following)
  previous.is_digit() != c.is_digit()
    or (unicode.is_upper(c) and (not unicode.is_upper(previous) or ends_capitals))
}
