// Converts between spoken words and the names that a program uses.
import unicode

pub type Style = camel | pascal | snake | constant

// Outside ASCII, only the punctuation of prose separates. An accent or a symbol stays in its word.
fn is_separator(c: Char) -> Bool {
  if Int(c) < 128 { return not (c.is_digit() or unicode.is_letter(c)) }
  c == '…'
    or unicode.category(c) is :dash_punctuation | :open_punctuation | :close_punctuation
      | :initial_punctuation | :final_punctuation
}

// Returns the runs of letters and digits.
pub fn pieces(text: Str) -> List<Str> {
  unicode.split_where(text, is_separator).filter(piece => not piece.is_empty())
}

// Makes up a name from words in lower case. Returns none if they have no letters or digits.
pub fn coin(words: [Str], style: Style) -> Text? {
  phrase = words.join(" ").replace("'", "").replace("‘", "").replace("’", "")
  parts = pieces(phrase)
  first = try parts.first()
  match style {
    :camel => first + parts[1..].map(capitalize).join("")
    :pascal => parts.map(capitalize).join("")
    :snake => parts.join("_")
    :constant => unicode.upper(parts.join("_"))
  }
}

fn capitalize(word: Str) -> Text {
  first = word.first_chars(1)
  unicode.upper(first) + word[first.size..]
}

// Returns what can be heard of a name: its letters and digits, without case.
pub fn letters(name: Str) -> Text { unicode.name_key(pieces(name).join("")) }

// Splits a name in any style into its words.
pub fn split(name: Str) -> List<Text> {
  var words = List<Text>()
  for piece in pieces(name) {
    chars = piece.char_list()
    var word = ""
    for at, c in chars {
      if at > 0 and starts_word(chars[at - 1], c, chars.get(at + 1)) {
        words.push(replace(edit word, ""))
      }

      word.push_char(c)
    }

    words.push(word)
  }

  words
}

// A quick test, which passes `test` the rest of the name from each place where a word may start. It
// only rules out a name that's in ASCII.
pub fn may_have_word(name: Str, test: fn([u8]) -> Bool) -> Bool {
  for at, byte in name.bytes {
    continues_word = at > 0 and name[at - 1].is_letter() and byte is 'a'..='z'
    if byte >= 128 or (not continues_word and test(name.bytes[at..])) { return true }
  }

  false
}

fn starts_word(previous: Char, c: Char, next: Char?) -> Bool {
  // The last capital of a run starts a word if lower case follows it, as in HTTPServer.
  ends_capitals = next is some(following) and unicode.is_lower(following)
  previous.is_digit() != c.is_digit()
    or (unicode.is_upper(c) and (not unicode.is_upper(previous) or ends_capitals))
}
