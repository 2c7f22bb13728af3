// A few things that she might say, and a plain model of what README.md and NOTES.md make of them.
// It uses none of the code that works that out.
import ./protocol { DropReason }
import ./speech { Transcript }

pub const known_names: List<Text> = ["width", "size", "SIZE", "maxHeight", "item2", "itemTwo"]

pub type Role = plain | exact_name | close_name | that | scratch | choose | noise

// `meanings` has each action that the phrase may be, among the known names.
pub table Phrase | words: Str | role: Role | meanings: Str | needs_context: Bool
    | changes_context: Bool {
  save           | "save"            | :plain      | "save"                        | false | false
  move           | "line nine"       | :plain      | "go_to_line 9"                | false | true
  dictate        | "type hello"      | :plain      | "insert hello"                | true  | true
  describe       | "describe width"  | :exact_name | "describe width"              | true  | false
  describe_tie   | "describe size"   | :exact_name | "describe size,describe SIZE" | true  | false
  describe_close | "describe height" | :close_name | "describe maxHeight"          | true  | false
  describe_that  | "describe that"   | :that       | "describe"                    | true  | false
  delete         | "delete width"    | :exact_name | "delete width"                | true  | true
  delete_tie     | "delete size"     | :exact_name | "delete size,delete SIZE"     | true  | true
  delete_number  | "delete item two" | :exact_name | "delete item2,delete itemTwo" | true  | true
  delete_digits  | "delete item 2"   | :exact_name | "delete item2,delete itemTwo" | true  | true
  delete_close   | "delete height"   | :close_name | "delete maxHeight"            | true  | true
  delete_that    | "delete that"     | :that       | "delete"                      | true  | true
  mumble         | "good morning"    | :noise      | ""                            | false | false
  scratch        | "scratch that"    | :scratch    | ""                            | false | false
  choose_none    | "choose none"     | :choose     | "0"                           | false | false
  choose_one     | "choose one"      | :choose     | "1"                           | false | false
  choose_two     | "choose two"      | :choose     | "2"                           | false | false
}

// These fall on each side of a tie, of a tie with a close name, and of a long shot.
pub table Likelihood | score: Int {
  top                | 900
  tied               | 850
  beaten             | 849
  lower              | 700
  half               | 450
  long_shot          | 449
}

pub type Rest = List<Phrase> where it.size <= 3

// `rest` has the phrases that follow the first, each after a "then".
pub data Candidate { phrase: Phrase, likelihood: Likelihood, rest: Rest = [] }

fn Candidate.tail(self) -> Text { @rest.map(phrase => " then {phrase.words}").join("") }

pub fn Candidate.transcript(self) -> Transcript {
  Transcript { text: @phrase.words + @tail(), confidence: F64(@likelihood.score) / 1000.0 }
}

pub fn Candidate.is_command(self) -> Bool { @phrase.role is not :scratch | :choose | :noise }

// Only a piece that's dictation has a `rest`.
fn Candidate.pieces(self) -> List<Candidate> {
  if @rest.is_empty() or @phrase is :dictate { return [self] }
  if not @is_command() { return [Candidate { ..self, phrase: :mumble, rest: [] }] }
  first: List<Candidate> = [Candidate { ..self, rest: [] }]
  first + Candidate { ..self, phrase: @rest[0], rest: copy @rest[1..] }.pieces()
}

fn Candidate.fits(self) -> Bool { @pieces().all(piece => piece.is_command()) }

fn Candidate.is_built_in(self) -> Bool { @phrase.role is :scratch | :choose and @rest.is_empty() }

fn Candidate.is_faint(self, floor: Int) -> Bool { @likelihood.score < floor }

// What one step is read from. `faint` has the pieces at its place that are below the floor.
pub data Heard {
  pieces: List<Candidate>,
  faint: List<Candidate> = [],
  set_aside: List<Candidate> = [],
}

pub fn steps_of(said: [Candidate], floor: Int) -> List<Heard> {
  ranked = said
    .filter(each => each.fits() and not each.is_faint(floor))
    .sorted_by(each => -each.likelihood.score)
  size = (ranked.first() else return []).pieces().size
  List.filled_by(size, at => {
    pieces = said.filter(each => each.pieces().size == size).map(each => copy each.pieces()[at])
    Heard {
      pieces: pieces.filter(each => not each.is_faint(floor)),
      faint: pieces.filter(each => each.is_faint(floor)),
      set_aside: said.filter(each => each.pieces().size != size),
    }
  })
}

pub fn Phrase.has_name(self) -> Bool { @role is :exact_name | :close_name }

// Whether a faint piece needs something that the server won't ask or wait for.
fn Heard.leaves_unknown(self, phrase: Phrase) -> Bool {
  if phrase.has_name() { return not @pieces.any(each => each.phrase.has_name()) }
  phrase.role is :that and not @pieces.any(each => each.phrase.role is :that)
}

fn is_long_shot(score: Int, said: [Candidate]) -> Bool {
  said.any(other => other.likelihood.score > 2 * score)
}

pub type Purpose = command | scratch(is_doubtful: Bool) | choose(option: Int) | lost(DropReason)

pub fn purpose_of(said: [Candidate], floor: Int) -> Purpose {
  understood = said.filter(each => each.fits() or each.is_built_in())
  best = understood.map(each => each.likelihood.score).max() else return :lost(:not_understood)
  if understood.all(each => each.is_faint(floor)) { return :lost(:too_faint) }
  close = understood.filter(each => best - each.likelihood.score <= 50)
  audible = close.filter(each => not each.is_faint(floor)).map(each => each.phrase)
  if audible.has(:scratch) {
    has_command = close.any(each => each.is_command())
    return :scratch(has_command or is_long_shot(best, said))
  }

  choice = audible.first_where(phrase => phrase.role is :choose) else return :command
  if close.any(each => each.phrase != choice) or is_long_shot(best, said) { return :lost(:unclear) }
  :choose(choice.meanings.to_int() else panic("an option is a number"))
}

pub data Subject { name: Text, is_doubtful: Bool }

data Meaning { action: Text, score: Int, is_guess: Bool }

fn Meaning.is_destructive(self) -> Bool { @action.starts_with("delete") }

fn meanings_of(
  candidate: Candidate,
  heard: Heard,
  has_names: Bool,
  that: Subject?,
) -> List<Meaning> {
  (phrase, score) = (candidate.phrase, candidate.likelihood.score)
  actions: List<Text> = match phrase.role {
    :plain => [phrase.meanings + candidate.tail()]
    :exact_name | :close_name if has_names => phrase.meanings.split(',').map(each => copy each)
    :that if that is some(subject) => ["{phrase.meanings} {subject.name}"]
    else => []
  }

  is_close = phrase.role is :close_name
  takes_doubt = phrase.role is :that and that is some(subject) and subject.is_doubtful
  said = heard.pieces + heard.faint + heard.set_aside
  rivals = said.filter(each => each.is_built_in())
    + heard.set_aside.filter(each => each.is_command())
    + heard.faint.filter(each => heard.leaves_unknown(each.phrase))
  has_rival = rivals.any(other => other.likelihood.score >= score - 50)
  is_led = said.any(other => other.likelihood.score - score > 50)
  actions.map(action => Meaning {
    action,
    score: if is_close { score - 150 } else { score },
    is_guess: is_close or takes_doubt or has_rival or is_led or is_long_shot(score, said),
  })
}

pub type Verdict = send(Text, is_doubtful: Bool) | offer(List<Text>) | drop(DropReason)

// `has_names` says whether the editor gave the known names, or none.
pub fn verdict_on(heard: Heard, has_names: Bool, that: Subject?) -> Verdict {
  commands = heard.pieces.filter(each => each.is_command())
  if that is none
      and commands.any(
        each => each.phrase.role is :that
          and commands.all(other => other.likelihood.score <= each.likelihood.score)
      ) {
    return :drop(:nothing_to_refer_to)
  }

  ranked = commands
    .flat_map(each => meanings_of(each, heard, has_names, that))
    .sorted_by(each => -each.score)
  best = ranked.first() else return :drop(:unknown_name)
  close = ranked.filter(each => best.score - each.score <= 50)
  options = Set.of(close.map(each => copy each.action)).keys()
  is_toss_up = options.size > 1 and close.any(each => each.is_destructive())
  faint = heard.faint.flat_map(each => meanings_of(each, heard, has_names, that))
  is_guess =
    best.is_guess or faint.any(each => each.action != best.action and best.score - each.score <= 50)
  if is_toss_up or (best.is_destructive() and is_guess) {
    :offer(copy options.first_items(5))
  } else {
    :send(best.action, options.size > 1 or is_guess)
  }
}
