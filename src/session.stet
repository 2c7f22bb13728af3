// One editor's conversation with the server. It does no input or output.
import ./grammar { Grammar }
import ./protocol { Act, Dropped, Reply, Request, Spoken }

pub type Session { spoken: Int = 0 }

pub fn Session.new() -> Session { Session {} }

// Takes one message from the editor, and returns what to send back.
pub fn Session.receive(edit self, commands: Grammar, request: Request) -> List<Reply> {
  match request {
    :utterance(spoken) => [@hear(commands, spoken)]
  }
}

fn Session.hear(edit self, commands: Grammar, spoken: Spoken) -> Reply {
  @spoken += 1
  parses = spoken.transcripts.flat_map(transcript => commands.parse(transcript))
  best = parses.max_by(parse => parse.score)
    else return :dropped(Dropped { utterance: @spoken, reason: :not_understood })
  arguments = Map.of(best.slots, slot => (copy slot.label, copy slot.value))
  :action(Act { utterance: @spoken, action: best.action, arguments })
}
