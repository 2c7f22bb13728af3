// Divides a transcript into her words and the marks that a recognizer puts around them.
import unicode
import ./marks { ends_clause, is_quote, may_lead, may_trail }

// A word, or a mark that's ignored unless a phrase or a joiner has it. In order, their `space` and
// `written` make up the transcript.
pub data Word {
  space: Str = "",
  written: Str,
  plain: Text,  // This is for comparing. It's empty if nothing can ask for the mark.
  is_mark: Bool,
  is_joined: Bool = false,  // It's a mark that belongs to the word before it.
}

// White space at the very end, such as a line break, is kept by an empty mark.
pub fn words(text: Str) -> List<Word> {
  var found = List<Word>(), rest = text.trim_chars(" ")
  while not rest.is_empty() {
    (space, after) = unicode.split_prefix_where(rest, c => c.is_space())
    (run, pause) = read_to_pause(after)
    rest = after[run.size + pause.size..]
    (first, is_apart) = (found.size, found.is_empty() or not space.is_empty())
    if run.chars.any(is_letter_or_digit) {
      add_word(edit found, run)
    } else if not run.is_empty() or after.is_empty() {
      found.push(read_symbols(run, is_apart))
    }

    if not pause.is_empty() { found.push(read_symbols(pause, is_apart and run.is_empty())) }
    found[first].space = space
  }

  found
}

// Returns all that's before the first pause or white space, and then the pause if it was one.
fn read_to_pause(text: Str) -> (Str, Str) {
  for (at, c) in unicode.char_indices(text) {
    if c.is_space() { return (text[..at], "") }
    kind = marks.kind_of(c)
    if kind is not :point | :comma | :ellipsis | :hyphen | :long_dash { continue }
    (repeats, after) = unicode.split_prefix_where(text[at..], each => each == c)
    if is_pause(kind, repeats.char_count(), text[..at], after) { return (text[..at], repeats) }
  }

  (text, "")
}

// Whether `count` of a mark in a row divide two words. `before` goes back to the last division.
fn is_pause(mark: marks.Kind, count: Int, before: Str, after: Str) -> Bool {
  may_be_in_number = count == 1 and marks.starts_with_digit(after)
  match mark {
    :ellipsis => true
    :point => count >= 3
    :comma => not (may_be_in_number and before.bytes.last() is none | some('0'..='9'))
    :hyphen => count >= 2
    :long_dash => not (may_be_in_number and before.chars.all(may_lead))
    else => false
  }
}

// Adds a word, and any marks on each side of it.
fn add_word(edit found: List<Word>, run: Str) {
  from run

  var rest = run
  while rest.chars.first() is some(c) and may_lead(c) and not marks.starts_with_minus(rest) {
    rest = rest[c.utf8_size()..]
  }

  lead = run[..run.size - rest.size]
  (written, trail) = unicode.split_suffix_where(rest, may_trail)
  if not lead.is_empty() { found.push(Word { ..read_symbols(lead), is_joined: false }) }
  found.push(Word { written, plain: to_plain(written), is_mark: false })
  if not trail.is_empty() { found.push(read_symbols(trail)) }
}

// Symbols such as "->" are kept whole. Quotes and sentence punctuation can only be asked for if
// they're apart from the word before.
fn read_symbols(written: Str, is_apart: Bool = false) -> Word {
  (_, unquoted) = unicode.split_prefix_where(written, is_quote)
  (bare, _) = unicode.split_suffix_where(unquoted, c => is_quote(c) or ends_clause(c))
  is_mark = written.chars.all(c => may_lead(c) or may_trail(c))
  Word {
    written,
    plain: to_plain(if bare.is_empty() and is_apart { written } else { bare }),
    is_mark,
    is_joined: not is_apart and written.chars.all(may_trail),
  }
}

fn to_plain(written: Str) -> Text { unicode.lower(unicode.nfc(written)) }

fn is_letter_or_digit(c: Char) -> Bool { unicode.is_letter(c) or unicode.is_digit(c) }

// Whether some words are just "that", with any marks or symbols around it.
pub fn is_that(said: [Str]) -> Bool {
  unicode.trim_where(said.join(" "), c => not is_letter_or_digit(c)).equals_no_case_ascii("that")
}

// Returns the words just as the recognizer wrote them, less the plain spaces at their two ends and
// any marks that belong to the word before them.
pub fn as_dictated(said: [Word]) -> Text {
  start = said.find_where(word => not word.is_joined) else return ""
  var text = ""
  for word in said[start..] {
    text.add(word.space)
    text.add(word.written)
  }

  text.trim_chars(" ")
}

// Returns the plain form of each word that isn't a mark.
pub fn without_marks(said: [Word]) -> List<Str> {
  said.filter_map(word => if word.is_mark { none } else { word.plain[..] })
}

// Returns the plain form of each word and mark that a phrase or a joiner asks for.
pub fn asked_for_by(phrase: Str) -> List<Text> {
  words(phrase).filter_map(word => if word.plain.is_empty() { none } else { copy word.plain })
}
