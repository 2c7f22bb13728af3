// Divides the words of a spoken name at their marks, since a recognizer may write several as one,
// such as "utf-eight".
import unicode
import ./marks

// A run of letters and digits. "1.05" is two of them, and the second has a point as its prefix.
pub data Fragment { text: Text, prefix: Prefix? = none }

// A mark that's part of a number. It comes straight before a digit, and a minus starts a word.
pub type Prefix = point | minus

pub fn split(words: [Text]) -> List<Fragment> {
  var found = List<Fragment>()
  for word in words { add_word(edit found, word) }
  found
}

pub fn add_word(edit found: List<Fragment>, word: Str) {
  var rest = word, has_minus = marks.starts_with_minus(word)
  loop {
    (before, after) = unicode.split_prefix_where(rest, marks.separates)
    (text, next) = unicode.split_prefix_where(after, c => not marks.separates(c))
    if text.is_empty() { return }
    has_point = before.ends_with(".") and marks.starts_with_digit(text)
    found.push(Fragment {
      text,
      prefix: if has_minus { :minus } else if has_point { :point } else { none },
    })

    (rest, has_minus) = (next, false)
  }
}

pub fn texts(said: [Fragment]) -> List<Str> { said.map(fragment => fragment.text[..]) }

pub fn ends_in_digit(said: [Fragment]) -> Bool {
  said.last() is some(last) and last.text.bytes.last() is some('0'..='9')
}

// Whether a point or a minus starts a number, as in "alpha .5" or "offset -1". No name can show
// that.
pub fn has_leading_mark(said: [Fragment]) -> Bool {
  for at, fragment in said {
    match fragment.prefix {
      some(:minus) => return true
      some(:point) => if not ends_in_digit(said[..at]) { return true }
      none => {}
    }
  }

  false
}
