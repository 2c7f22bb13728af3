// What a speech recognizer gives us: candidate transcripts, each with a confidence.
import json { Json }

const max_transcript_size = 8 << 10  // This is about ten minutes of talking.
const tie_margin = 50

pub type Confidence = F64 where 0.0 <= it <= 1.0

// A confidence in thousandths, so that scores compare exactly.
pub type Score = Int where 0 <= it <= 1000

pub type Speech = Text where it.size <= max_transcript_size

pub data Transcript is Json { text: Speech, confidence: Confidence }

pub fn Transcript.score(self) -> Score { to_score(@confidence) }

pub fn to_score(confidence: Confidence) -> Score {
  // A half such as 0.5005 may be a little more or less in binary, but it always has to round up.
  billionths =
    (confidence * 1e9).round().to_int(0, 1_000_000_000) else panic("a confidence is from 0 to 1")
  (billionths + 500_000) / 1_000_000
}

// Whether `score` is too close to `best` to say which is right.
pub fn is_about_as_good(score: Int, best: Int) -> Bool { score >= best - tie_margin }

// Whether some transcript, understood or not, is clearly likelier.
pub fn is_beaten(score: Score, transcripts: [Transcript]) -> Bool {
  transcripts.any(transcript => not is_about_as_good(score, transcript.score()))
}

// Whether the recognizer thought that some transcript was more than twice as likely.
pub fn is_long_shot(score: Score, transcripts: [Transcript]) -> Bool {
  transcripts.any(transcript => transcript.score() > 2 * score)
}

expect Transcript { text: "", confidence: 0.29 }.score() == 290
