// One editor's conversation with the server. It does no input or output.
import ./actions { Action }
import ./decision
import ./grammar { Grammar, Parse }
import ./intent
import ./protocol {
  Act, AskForNames, Choice, Choose, DropReason, Dropped, Names, Reply, Request, Scratched, Spoken,
}
import ./readings
import ./scope { Scope }
import ./sequence { Sequence }

const max_open_utterances = 100

// How far an unfinished utterance has got.
type Stage =
  | heard(List<Parse>)
  | asking_for_names(List<Parse>)
  | ambiguous(List<Action>)  // Its choice is shown when its turn comes.
  | choosing(List<Action>)
  | ready(Action)
  | failed(DropReason)

pub type Session { line: Sequence<Stage>, outbox: List<Reply> = [] }

pub fn Session.new() -> Session { Session { line: Sequence.new() } }

// Takes one message from the editor, and returns what to send back.
pub fn Session.receive(edit self, commands: Grammar, request: Request) -> List<Reply> {
  match request {
    :utterance(spoken) => @hear(commands, spoken)
    :names(answer) => @take_names(answer)
    :choose(answer) => if not @choose(answer) { @outbox.push(:bad_choice(answer)) }
  }

  @advance()
}

fn Session.hear(edit self, commands: Grammar, spoken: Spoken) {
  match intent.recognize(commands, spoken.transcripts) {
    :command(_) if @line.unfinished.size >= max_open_utterances => @turn_away(:too_many_open)
    :command(parses) => _ = @line.add(:heard(parses))
    :scratch => @scratch()
    :not_understood => @turn_away(:not_understood)
  }
}

fn Session.scratch(edit self) {
  canceled = @line.scratch() else return @turn_away(:nothing_to_scratch)
  @outbox.push(:dropped(Dropped { utterance: canceled, reason: :scratched }))
  @outbox.push(:scratched(Scratched { utterance: @line.count(), canceled }))
}

fn Session.turn_away(edit self, reason: DropReason) {
  @outbox.push(:dropped(Dropped { utterance: @line.count(), reason }))
}

// An answer that isn't awaited is ignored, since it may have crossed with a `dropped`.
fn Session.take_names(edit self, answer: Names) {
  at = @line.find(answer.utterance) else return
  :asking_for_names(parses) = @line.unfinished[at].work else return
  @set_stage(at, resolve(parses, Scope(answer.names)))
}

fn resolve(parses: [Parse], in_scope: Scope) -> Stage {
  match decision.decide(readings.list(parses, in_scope)) {
    :act(action) => :ready(action)
    :ask(options) => :ambiguous(options)
    :no_reading => :failed(:unknown_name)
  }
}

// Returns false if that choice isn't open, or has no such option.
fn Session.choose(edit self, answer: Choose) -> Bool {
  at = @line.find(answer.utterance) else return false
  :choosing(options) = @line.unfinished[at].work else return false
  if not (0 <= answer.option <= options.size) { return false }
  @set_stage(
    at,
    if answer.option == 0 { :failed(:declined) } else { :ready(options[answer.option - 1]) },
  )
  true
}

fn Session.set_stage(edit self, at: Size, stage: Stage) {
  @line.update(at, (edit work) => work = stage)
}

// Takes each utterance as far as it can go, and returns the replies that are due. An utterance
// only waits for earlier ones, so one pass is enough.
fn Session.advance(edit self) -> List<Reply> {
  var at: Size = 0
  while at < @line.unfinished.size {
    if not @step(at) { at += 1 }
  }

  replace(edit @outbox, [])
}

// Moves the utterance at `at` on by one stage, or finishes it. Returns false if it has to wait.
fn Session.step(edit self, at: Size) -> Bool {
  number = @line.unfinished[at].number
  match @line.unfinished[at].work {
    :heard(parses) if readings.needs_names(parses) => {
      @set_stage(at, :asking_for_names(parses))
      @outbox.push(:ask_for_names(AskForNames { utterance: number }))
    }
    :heard(parses) => @set_stage(at, resolve(parses, Scope([])))
    :ambiguous(options) if at == 0 => {
      choice = Choice { utterance: number, options }
      @set_stage(at, :choosing(choice.options))
      @outbox.push(:choice(choice))
    }
    :asking_for_names(_) | :ambiguous(_) | :choosing(_) => return false
    :ready(action) => {
      act = Act { utterance: number, action: action.name, arguments: action.arguments }
      if @line.release(at) is none { return false }
      @outbox.push(:action(act))
    }
    :failed(reason) => {
      _ = @line.drop(at)
      @outbox.push(:dropped(Dropped { utterance: number, reason }))
    }
  }

  true
}
