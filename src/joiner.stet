// A phrase such as "and then", which may come between two commands in one utterance.
import ./pattern
import ./wording { Token }

pub type Joiner { words: List<Text> } where not words.is_empty()

pub table Problem | explanation: Literal {
  empty           | "has no words"
  has_slot        | "has a slot"
}

pub fn compile(phrase: Str) -> Joiner fails Problem {
  words = wording.asked_for_by(phrase)
  if words.is_empty() { fail Problem.empty }
  if pattern.has_slot(phrase) { fail Problem.has_slot }
  Joiner { words }
}

// Returns how many of the tokens it takes, if they start with it. A mark inside it is passed over,
// but one before it isn't, since that may be the end of a command.
pub fn Joiner.size_at_start(self, said: [Token]) -> Size? {
  if not (try said.first()).matches(@words[0]) { return none }
  var size: Size = 0
  for plain in @words { size += 1 + (try pattern.find_next(plain, said[size..])) }
  size
}

pub fn Joiner.occurs_in(self, phrase: Str) -> Bool {
  tokens = wording.tokens(phrase)
  for at in 0..tokens.size {
    if @size_at_start(tokens[at..]) is not none { return true }
  }

  false
}
