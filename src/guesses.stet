// Every way in which a reading comes to be a guess, which is too doubtful to destroy anything on.
import ./speech { Score, Transcript }

// Each cause is noted by the first stage that can see it, and no stage ever clears one. A guess may
// have several causes, and any one of them will do.
pub type Cause =
  // chain.stet sees these, as it lines up the transcripts.
  | beaten               // Some transcript, understood or not, leads its own by more than 0.05.
  | long_shot            // Some transcript is more than twice as likely as its own.
  | hidden_rival         // A built-in phrase, or a transcript that's set aside, is about as likely.
  // sieve.stet sees this, as it applies the floor.
  | unknown_faint_rival  // A faint parse is about as likely, and won't be looked up.
  // readings.stet sees these, as it fills in the slots.
  | doubtful_subject     // It takes a doubtful subject as "that".
  | close_name           // A name is only close to what she said.
  // decision.stet sees this, once it has the best reading.
  | faint_rival          // A faint reading of a different action is about as good.

// Returns why the other transcripts' confidences make one with this score a guess, if they do.
pub fn by_confidence(score: Score, transcripts: [Transcript]) -> Cause? {
  // From 0.05 up, a long shot is beaten too. Below that it needn't be: 0.04 is over twice 0.019,
  // but leads it by less than 0.05. A grammar with little or no floor lets such a transcript
  // through.
  claim if result is some(:long_shot) { score < 50 }

  if speech.is_beaten(score, transcripts) { return :beaten }
  if speech.is_long_shot(score, transcripts) { :long_shot } else { none }
}
