// Sorts characters into the kinds of mark. Transcripts and names are both divided by these.
import unicode

// Outside dictation, a mark is ignored where it may lead or trail a word. Every kind but `unmarked`
// separates the words of a name.
pub table Kind | may_lead: Bool | may_trail: Bool {
  unmarked     | false          | false
  quote        | true           | true
  apostrophe   | true           | true
  hyphen       | true           | true
  long_dash    | true           | true
  number_sign  | true           | false
  opening      | true           | false
  closing      | false          | true
  point        | false          | true
  comma        | false          | true
  ellipsis     | false          | true
  clause_end   | false          | true
  symbol       | false          | false
}

pub inline fn kind_of(c: Char) -> Kind {
  if c is 'a'..='z' | 'A'..='Z' | '0'..='9' { :unmarked } else { look_up(c) }
}

// Outside ASCII, only the punctuation of prose is a mark. An accent or a symbol stays in its word.
fn look_up(c: Char) -> Kind {
  match c {
    '"' | '“' | '”' | '«' | '»' => :quote
    '\'' | '‘' | '’' => :apostrophe
    '-' | '\u{2010}' | '\u{2011}' => :hyphen
    '–' | '—' => :long_dash
    '#' => :number_sign
    '(' | '[' | '{' => :opening
    ')' | ']' | '}' => :closing
    '.' => :point
    ',' => :comma
    '…' => :ellipsis
    ';' | ':' | '!' | '?' => :clause_end
    _ if Int(c) < 128 => :symbol
    else => match unicode.category(c) {
      :open_punctuation => :opening
      :close_punctuation => :closing
      :dash_punctuation | :initial_punctuation | :final_punctuation => :symbol
      else => :unmarked
    }
  }
}

pub fn separates(c: Char) -> Bool { kind_of(c) is not :unmarked }

pub fn may_lead(c: Char) -> Bool { kind_of(c).may_lead }

pub fn may_trail(c: Char) -> Bool { kind_of(c).may_trail }

pub fn is_quote(c: Char) -> Bool { kind_of(c) is :quote | :apostrophe }

pub fn ends_clause(c: Char) -> Bool { kind_of(c) is :point | :comma | :ellipsis | :clause_end }

pub fn starts_with_digit(text: Str) -> Bool { text.get(0) is some('0'..='9') }

pub fn starts_with_minus(word: Str) -> Bool {
  word.chars.first() is some(c)
    and kind_of(c) is :hyphen | :long_dash
    and starts_with_digit(word[c.utf8_size()..])
}

// Returns the runs of letters and digits between the marks.
pub fn unmarked_runs(text: Str) -> List<Str> {
  unicode.split_where(text, separates).filter(run => not run.is_empty())
}
