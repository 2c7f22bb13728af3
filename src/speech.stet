// What a speech recognizer gives us: candidate transcripts, each with a confidence.
import json { Json }
import unicode

const max_transcript_size = 8 << 10  // This is about ten minutes of talking.
const tie_margin = 50
const sentence_punctuation = ascii_set(".,;:!?")

pub type Confidence = F64 where 0.0 <= it <= 1.0

// A confidence in thousandths, so that scores compare exactly.
pub type Score = Int where 0 <= it <= 1000

pub type Speech = Text where it.size <= max_transcript_size

pub data Transcript is Json { text: Speech, confidence: Confidence }

pub fn Transcript.score(self) -> Score {
  (@confidence * 1000.0).round().to_int(0, 1000) else panic("a confidence is from 0 to 1")
}

// Whether `score` is too close to `best` to say which is right.
pub fn is_about_as_good(score: Int, best: Int) -> Bool { score >= best - tie_margin }

// Whether the recognizer thought that some transcript was more than twice as likely.
pub fn is_long_shot(score: Score, transcripts: [Transcript]) -> Bool {
  transcripts.any(transcript => transcript.score() > 2 * score)
}

// `plain` is for comparing. It lacks the capitals and the punctuation that a recognizer may add.
pub data Word { written: Text, plain: Text }

pub fn words(text: Str) -> List<Word> {
  unicode.words(text).map(written => Word {
    written,
    plain: unicode.lower(unicode.nfc(written.trim_end_chars(sentence_punctuation))),
  })
}

expect words(" Save,  FILE. ").map(word => copy word.plain) == ["save", "file"]
expect words("line 1.5").map(word => copy word.plain) == ["line", "1.5"]
expect Transcript { text: "", confidence: 0.29 }.score() == 290
