// What a speech recognizer gives us: candidate transcripts, each with a confidence.
import json { Json }
import unicode

const max_transcript_size = 8 << 10  // This is about ten minutes of talking.
const tie_margin = 50

pub type Confidence = F64 where 0.0 <= it <= 1.0

// A confidence in thousandths, so that scores compare exactly.
pub type Score = Int where 0 <= it <= 1000

pub type Speech = Text where it.size <= max_transcript_size

pub data Transcript is Json { text: Speech, confidence: Confidence }

pub fn Transcript.score(self) -> Score { to_score(@confidence) }

pub fn to_score(confidence: Confidence) -> Score {
  // A half such as 0.5005 may be a little more or less in binary, but it always has to round up.
  billionths =
    (confidence * 1e9).round().to_int(0, 1_000_000_000) else panic("a confidence is from 0 to 1")
  (billionths + 500_000) / 1_000_000
}

// Whether `score` is too close to `best` to say which is right.
pub fn is_about_as_good(score: Int, best: Int) -> Bool { score >= best - tie_margin }

// Whether the recognizer thought that some transcript was more than twice as likely.
pub fn is_long_shot(score: Score, transcripts: [Transcript]) -> Bool {
  transcripts.any(transcript => transcript.score() > 2 * score)
}

// `plain` is for comparing. It lacks the capitals and the punctuation that a recognizer may add.
// A mark is such punctuation standing by itself, and is compared as it's written.
// `space` is the white space before it.
pub data Word { space: Str, written: Str, plain: Text, is_mark: Bool }

// White space at the very end, such as a line break, is kept by an empty mark.
pub fn words(text: Str) -> List<Word> {
  var found = List<Word>(), rest = text.trim_chars(" ")
  while not rest.is_empty() {
    space = take_while(edit rest, c => c.is_space())
    written = take_while(edit rest, c => not c.is_space())
    (_, unquoted) = unicode.split_prefix_where(written, is_quote)
    (bare, _) = unicode.split_suffix_where(unquoted, c => is_quote(c) or ends_clause(c))
    is_mark = bare.is_empty()
    plain = unicode.lower(unicode.nfc(if is_mark { written } else { bare }))
    found.push(Word { space, written, plain, is_mark })
  }

  found
}

fn take_while(edit rest: Str, test: fn(Char) -> Bool) -> Str {
  (start, after) = unicode.split_prefix_where(rest, test)
  rest = after
  start
}

// Returns the words just as the recognizer wrote them, less the plain spaces at their two ends.
pub fn as_dictated(said: [Word]) -> Text {
  var text = ""
  for word in said {
    text.add(word.space)
    text.add(word.written)
  }

  text.trim_chars(" ")
}

fn is_quote(c: Char) -> Bool { c is '"' | '\'' | '“' | '”' | '‘' | '’' | '«' | '»' }

fn ends_clause(c: Char) -> Bool { c is '.' | ',' | ';' | ':' | '!' | '?' | '…' }

// Returns the plain form of each word that isn't a mark.
pub fn without_marks(said: [Word]) -> List<Str> {
  said.filter_map(word => if word.is_mark { none } else { word.plain[..] })
}

expect words(" Save,  FILE. ").map(word => copy word.plain) == ["save", "file"]
expect words("line 1.5").map(word => copy word.plain) == ["line", "1.5"]
expect Transcript { text: "", confidence: 0.29 }.score() == 290
