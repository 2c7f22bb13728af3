// Divides a transcript into her words and the marks that a recognizer puts around them.
import unicode

// `plain` is for comparing. It lacks the capitals and the punctuation that a recognizer may add.
// A mark is such punctuation standing by itself, and is compared as it's written.
// `space` is the white space before it.
pub data Word { space: Str, written: Str, plain: Text, is_mark: Bool }

// White space at the very end, such as a line break, is kept by an empty mark.
pub fn words(text: Str) -> List<Word> {
  var found = List<Word>(), rest = text.trim_chars(" ")
  while not rest.is_empty() {
    space = take_while(edit rest, c => c.is_space())
    written = take_while(edit rest, c => not c.is_space())
    (_, unquoted) = unicode.split_prefix_where(written, is_quote)
    (bare, _) = unicode.split_suffix_where(unquoted, c => is_quote(c) or ends_clause(c))
    is_mark = bare.is_empty()
    plain = unicode.lower(unicode.nfc(if is_mark { written } else { bare }))
    found.push(Word { space, written, plain, is_mark })
  }

  found
}

fn take_while(edit rest: Str, test: fn(Char) -> Bool) -> Str {
  (start, after) = unicode.split_prefix_where(rest, test)
  rest = after
  start
}

// Returns the words just as the recognizer wrote them, less the plain spaces at their two ends.
pub fn as_dictated(said: [Word]) -> Text {
  var text = ""
  for word in said {
    text.add(word.space)
    text.add(word.written)
  }

  text.trim_chars(" ")
}

fn is_quote(c: Char) -> Bool { c is '"' | '\'' | '“' | '”' | '‘' | '’' | '«' | '»' }

fn ends_clause(c: Char) -> Bool { c is '.' | ',' | ';' | ':' | '!' | '?' | '…' }

// Returns the plain form of each word that isn't a mark.
pub fn without_marks(said: [Word]) -> List<Str> {
  said.filter_map(word => if word.is_mark { none } else { word.plain[..] })
}

expect words(" Save,  FILE. ").map(word => copy word.plain) == ["save", "file"]
expect words("line 1.5").map(word => copy word.plain) == ["line", "1.5"]
