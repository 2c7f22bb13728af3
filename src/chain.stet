// Lines up an utterance's rival transcripts as one chain of steps. A single command is a chain of
// one.
import ./built_in
import ./grammar { Grammar, Parse }
import ./guesses
import ./speech { Score, Transcript }
import ./wording

// `score` is that of the likeliest transcript that's understood.
pub data Chain { score: Score, steps: List<List<Parse>> }

// A transcript that has been cut at its joiners.
data Candidate { score: Score, pieces: List<Piece> }
data Piece { parses: List<Parse>, is_built_in: Bool }

// Returns none if no transcript is understood.
pub fn read(commands: Grammar, transcripts: [Transcript]) -> Chain? {
  claim if result is some(chain) {
    every step in chain.steps {
      every parse in step { is_guess_if_led(parse, transcripts) }
    }
  }

  line_up(List.filled_by(transcripts.size, at => read_candidate(commands, transcripts, at)))
}

pub spec fn is_guess_if_led(parse: Parse, transcripts: [Transcript]) -> Bool {
  parse.is_guess() or every transcript in transcripts { transcript.score() <= parse.score + 50 }
}

fn read_candidate(commands: Grammar, transcripts: [Transcript], at: Size) -> Candidate {
  require at < transcripts.size
  claim every piece in result.pieces {
    every parse in piece.parses {
      parse.score == transcripts[at].score() and is_guess_if_led(parse, transcripts)
    }
  }

  (tokens, score) = (wording.tokens(transcripts[at].text), transcripts[at].score())
  guess = guesses.by_confidence(score, transcripts)

  // A built-in phrase is never cut, and is never also a command.
  built_in_piece = Piece { parses: [], is_built_in: true }
  if built_in.read(tokens) is not none { return Candidate { score, pieces: [built_in_piece] } }
  pieces = commands.cut(tokens).map(piece => {
    if built_in.read(piece) is not none { return built_in_piece }
    Piece { parses: commands.parse(piece, at, score, guess), is_built_in: false }
  })

  Candidate { score, pieces }
}

fn Piece.fits(self) -> Bool { not @parses.is_empty() }

fn Candidate.starts_well(self) -> Bool { @pieces.first() is some(first) and first.fits() }

fn Candidate.is_understood(self) -> Bool { @starts_well() and @pieces.all(piece => piece.fits()) }

fn line_up(candidates: [Candidate]) -> Chain? {
  // The likeliest transcript that's understood, or the first of equals, sets the number of steps.
  claim (result is not none) == any each in candidates { all_pieces_fit(each) }
  claim if result is some(chain) {
    any at, each in candidates {
      is_likeliest(at, candidates)
        and chain.score == each.score
        and chain.steps.size == each.pieces.size
    }
  }

  claim if result is some(chain) {
    every at, step in chain.steps { is_step_of(step, candidates, at, chain.steps.size) }
  }

  // Setting a transcript aside never hides a toss-up.
  claim if result is some(chain) {
    every rival in candidates {
      if all_pieces_fit(rival) and rival.pieces.size != chain.steps.size {
        every step in chain.steps {
          every parse in step { parse.is_guess() or parse.score > rival.score + 50 }
        }
      }
    }
  }

  leader = try candidates.max_by(each => (each.is_understood(), each.score))
  if not leader.is_understood() { return none }
  size = leader.pieces.size
  Chain { score: leader.score, steps: List.filled_by(size, at => read_step(candidates, at, size)) }
}

spec fn all_pieces_fit(candidate: Candidate) -> Bool {
  candidate.pieces.size > 0 and every piece in candidate.pieces { piece.parses.size > 0 }
}

spec fn is_likeliest(at: Int, candidates: [Candidate]) -> Bool {
  leader = candidates.get(at) else return false
  all_pieces_fit(leader) and every place, other in candidates {
    if all_pieces_fit(other) {
      other.score < leader.score or (other.score == leader.score and place >= at)
    }
  }
}

// Whether `step` has just the parses at its place in each transcript with `size` pieces, in order.
// None of them stops being a guess, and one becomes a guess just if it has a hidden rival.
spec fn is_step_of(step: [Parse], candidates: [Candidate], at: Int, size: Int) -> Bool {
  if not (0 <= at < size) { return false }
  parses =
    candidates.flat_map(each => if each.pieces.size == size { each.pieces[at].parses } else { [] })
  step.size == parses.size and every place, parse in parses {
    step[place].command == parse.command
      and step[place].slots == parse.slots
      and step[place].score == parse.score
      and step[place].origin == parse.origin
      and step[place].is_guess()
        == (parse.is_guess() or has_hidden_rival(parse.score, candidates, at, size))
  }
}

// Whether `score` fails to lead a built-in phrase, or a transcript that's set aside and whose first
// piece fits, by more than 0.05.
spec fn has_hidden_rival(score: Int, candidates: [Candidate], at: Int, size: Int) -> Bool {
  any rival in candidates {
    score <= rival.score + 50
      and if rival.pieces.size == size {
        rival.pieces.get(at) is some(piece) and piece.is_built_in
      } else {
        rival.pieces.first() is some(first)
          and (first.parses.size > 0 or (first.is_built_in and rival.pieces.size == 1))
      }
  }
}

// Returns the parses of step `at`, in a chain of `size` steps.
fn read_step(candidates: [Candidate], at: Size, size: Size) -> List<Parse> {
  require at < size
  claim is_step_of(result, candidates, at, size)

  var parses = candidates.flat_map(each => if each.pieces.size == size {
    copy each.pieces[at].parses
  } else {
    []
  })

  for edit parse in parses {
    if candidates.any(
      rival => rival.casts_doubt(at, size) and speech.is_about_as_good(rival.score, parse.score)
    ) {
      parse.guess = :hidden_rival
    }
  }

  parses
}

// Whether it means something that can't be among the step's readings. Even a rival that the best
// parse beats counts, since that parse may turn out to name nothing.
fn Candidate.casts_doubt(self, at: Size, size: Size) -> Bool {
  require at < size

  if @pieces.size == size { return @pieces[at].is_built_in }
  @starts_well() or (@pieces is [only] and only.is_built_in)
}
