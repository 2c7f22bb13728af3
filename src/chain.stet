// Lines up an utterance's rival transcripts as one chain of steps. A single command is a chain of
// one.
import ./built_in
import ./grammar { Grammar, Parse }
import ./speech { Score, Transcript }

// `score` is that of the likeliest transcript that's understood.
pub data Chain { score: Score, steps: List<List<Parse>> }

// A transcript that has been cut at its joiners.
data Candidate { score: Score, pieces: List<Piece> }
data Piece { parses: List<Parse>, is_built_in: Bool }

// Returns none if no transcript is understood.
pub fn read(commands: Grammar, transcripts: [Transcript]) -> Chain? {
  line_up(transcripts.map(transcript => cut(commands, transcript, transcripts)))
}

fn cut(commands: Grammar, transcript: Transcript, rivals: [Transcript]) -> Candidate {
  (words, score) = (speech.words(transcript.text), transcript.score())
  is_guess = speech.is_long_shot(score, rivals)

  // A built-in phrase is never cut, and is never also a command.
  built_in_piece = Piece { parses: [], is_built_in: true }
  if built_in.read(words) is not none { return Candidate { score, pieces: [built_in_piece] } }
  pieces = commands.cut(words).map(piece => {
    if built_in.read(piece) is not none { return built_in_piece }
    Piece { parses: commands.parse(piece, score, is_guess), is_built_in: false }
  })

  Candidate { score, pieces }
}

fn Piece.fits(self) -> Bool { not @parses.is_empty() }

fn Candidate.starts_well(self) -> Bool { @pieces.first() is some(first) and first.fits() }

fn Candidate.is_understood(self) -> Bool { @starts_well() and @pieces.all(piece => piece.fits()) }

fn line_up(candidates: [Candidate]) -> Chain? {
  leader = try candidates.max_by(each => (each.is_understood(), each.score))
  if not leader.is_understood() { return none }
  size = leader.pieces.size
  Chain { score: leader.score, steps: List.filled_by(size, at => read_step(candidates, at, size)) }
}

// Returns the parses of step `at`, in a chain of `size` steps.
fn read_step(candidates: [Candidate], at: Size, size: Size) -> List<Parse> {
  require at < size

  var parses = candidates.flat_map(each => if each.pieces.size == size {
    copy each.pieces[at].parses
  } else {
    []
  })

  for edit parse in parses {
    if candidates.any(
      rival => rival.casts_doubt(at, size) and speech.is_about_as_good(rival.score, parse.score)
    ) {
      parse.is_guess = true
    }
  }

  parses
}

// Whether it means something that can't be among the step's readings. Even a rival that the best
// parse beats counts, since that parse may turn out to name nothing.
fn Candidate.casts_doubt(self, at: Size, size: Size) -> Bool {
  require at < size

  if @pieces.size == size { return @pieces[at].is_built_in }
  @starts_well() or (@pieces is [only] and only.is_built_in)
}
