// Divides a transcript into her words and the marks that a recognizer puts around them.
import unicode
import ./marks { ends_clause, is_quote, may_lead, may_trail }

// In order, the tokens' `space` and `written` make up the transcript.
pub data Token { space: Str = "", written: Str, kind: Kind }

// `plain` is for comparing. A mark is ignored unless a phrase or a joiner asks for it, and has no
// plain form if none can.
pub type Kind =
  | word(plain: Text)
  | mark(plain: Text?)
  | joined_mark(plain: Text?)  // It belongs to the word before it.
  | final_space                // White space at the very end, such as a line break, for dictation.

pub fn Token.is_word(self) -> Bool { @kind is :word(_) }

// Whether it's the word or the mark that a phrase or a joiner asks for.
pub fn Token.matches(self, asked_for: Str) -> Bool {
  @plain() is some(plain) and plain == asked_for
}

fn Token.plain(self) -> Str? {
  match @kind {
    :word(plain) | :mark(some(plain)) | :joined_mark(some(plain)) => plain[..]
    :mark(none) | :joined_mark(none) | :final_space => none
  }
}

pub fn tokens(text: Str) -> List<Token> {
  var found = List<Token>(), rest = text.trim_chars(" ")
  while not rest.is_empty() {
    (space, after) = unicode.split_prefix_where(rest, c => c.is_space())
    if after.is_empty() {
      found.push(Token { written: space, kind: :final_space })
      break
    }

    (run, pause) = read_to_pause(after)
    rest = after[run.size + pause.size..]
    (first, is_apart) = (found.size, found.is_empty() or not space.is_empty())
    if has_letter_or_digit(run) {
      add_word(edit found, run)
    } else if not run.is_empty() {
      found.push(read_symbols(run, is_apart))
    }

    if not pause.is_empty() { found.push(read_symbols(pause, is_apart and run.is_empty())) }
    found[first].space = space
  }

  found
}

// Returns all that's before the first pause or white space, and then the pause if it was one.
fn read_to_pause(text: Str) -> (Str, Str) {
  for (at, c) in unicode.char_indices(text) {
    if c.is_space() { return (text[..at], "") }
    kind = marks.kind_of(c)
    if kind is not :point | :comma | :ellipsis | :hyphen | :long_dash { continue }
    (repeats, after) = unicode.split_prefix_where(text[at..], each => each == c)
    if is_pause(kind, repeats.char_count(), text[..at], after) { return (text[..at], repeats) }
  }

  (text, "")
}

// Whether `count` of a mark in a row divide two words. `before` goes back to the last division.
fn is_pause(mark: marks.Kind, count: Int, before: Str, after: Str) -> Bool {
  may_be_in_number = count == 1 and marks.starts_with_digit(after)
  match mark {
    :ellipsis => true
    :point => count >= 3
    :comma => not (may_be_in_number and before.bytes.last() is none | some('0'..='9'))
    :hyphen => count >= 2
    :long_dash => not (may_be_in_number and before.chars.all(may_lead))
    else => false
  }
}

// Adds a word, and any marks on each side of it.
fn add_word(edit found: List<Token>, run: Str) {
  from run

  var rest = run
  while rest.chars.first() is some(c) and may_lead(c) and not marks.starts_with_minus(rest) {
    rest = rest[c.utf8_size()..]
  }

  lead = run[..run.size - rest.size]
  (written, trail) = unicode.split_suffix_where(rest, may_trail)
  if not lead.is_empty() {
    found.push(Token { written: lead, kind: :mark(plain_marks(lead)) })
  }

  found.push(Token { written, kind: :word(to_plain(written)) })
  if not trail.is_empty() {
    found.push(Token { written: trail, kind: :joined_mark(plain_marks(trail)) })
  }
}

// Reads a run that has no letter or digit. Symbols such as "->" are kept whole, and count as a
// word. Quotes and sentence punctuation can only be asked for if they're apart from the word
// before.
fn read_symbols(written: Str, is_apart: Bool) -> Token {
  may_join = written.chars.all(may_trail)
  kind: Kind = if not may_join and not written.chars.all(c => may_lead(c) or may_trail(c)) {
    :word(to_plain(bare(written)))
  } else if is_apart {
    :mark(plain_marks(written) else to_plain(written))
  } else if may_join {
    :joined_mark(plain_marks(written))
  } else {
    :mark(plain_marks(written))
  }

  Token { written, kind }
}

// Returns none if they're nothing but quotes and sentence punctuation.
fn plain_marks(written: Str) -> Text? {
  kept = bare(written)
  if kept.is_empty() { none } else { to_plain(kept) }
}

// Leaves out the quotes around some symbols, and the sentence punctuation after them.
fn bare(written: Str) -> Str {
  (_, unquoted) = unicode.split_prefix_where(written, is_quote)
  unicode.split_suffix_where(unquoted, c => is_quote(c) or ends_clause(c)).0
}

fn to_plain(written: Str) -> Text { unicode.lower(unicode.nfc(written)) }

fn is_letter_or_digit(c: Char) -> Bool { unicode.is_letter(c) or unicode.is_digit(c) }

fn has_letter_or_digit(text: Str) -> Bool { text.chars.any(is_letter_or_digit) }

// Whether some words are just "that", with any marks or symbols around it.
pub fn is_that(said: [Str]) -> Bool {
  at = said.find_where(has_letter_or_digit) else return false
  unicode.trim_where(said[at], c => not is_letter_or_digit(c)).equals_no_case_ascii("that")
    and not said[at + 1..].any(has_letter_or_digit)
}

// Returns the words just as the recognizer wrote them, less the plain spaces at their two ends and
// any marks that belong to the word before them.
pub fn as_dictated(said: [Token]) -> Text {
  start = said.find_where(token => token.kind is not :joined_mark(_)) else return ""
  var text = ""
  for token in said[start..] {
    text.add(token.space)
    text.add(token.written)
  }

  text.trim_chars(" ")
}

// Returns the plain form of each word.
pub fn without_marks(said: [Token]) -> List<Str> {
  said.filter_map(token => if token.kind is :word(plain) { plain[..] } else { none })
}

// Returns the plain form of each word and mark that a phrase or a joiner asks for.
pub fn asked_for_by(phrase: Str) -> List<Text> {
  tokens(phrase).filter_map(token => copy try token.plain())
}
