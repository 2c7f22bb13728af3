// Converts spoken words to the names that a program uses.
import unicode

pub type Style = camel | pascal | snake | constant

// Anything outside ASCII counts as a letter, so that an accent stays with its word.
fn is_separator(c: Char) -> Bool { Int(c) < 128 and not (c.is_digit() or unicode.is_letter(c)) }

fn pieces(text: Str) -> List<Str> {
  unicode.split_where(text, is_separator).filter(piece => not piece.is_empty())
}

// Makes up a name from words in lower case. Returns none if they have no letters or digits.
pub fn coin(words: [Str], style: Style) -> Text? {
  phrase = words.join(" ").replace("'", "").replace("’", "")
  parts = pieces(phrase)
  first = try parts.first()
  match style {
    :camel => first + parts[1..].map(capitalize).join("")
    :pascal => parts.map(capitalize).join("")
    :snake => parts.join("_")
    :constant => unicode.upper(parts.join("_"))
  }
}

fn capitalize(word: Str) -> Text {
  first = word.first_chars(1)
  unicode.upper(first) + word[first.size..]
}
