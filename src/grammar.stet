// The user's commands, and the ways in which a transcript can match them.
import json { Json }
import ./speech { Score, Transcript }

// The grammar file, as the user wrote it.
pub data Source is Json { commands: List<Definition> }
pub data Definition is Json { action: Text, say: List<Text> }

pub type Grammar { rules: List<Rule> }

// One way to say a command.
data Rule { action: Text, words: List<Text> }

pub type Problem = repeated_action | nothing_to_say
pub data Invalid { action: Text, problem: Problem }

Invalid is Shown {
  fn text(self) -> LogLine {
    match @problem {
      :repeated_action => "the grammar defines {@action} twice"
      :nothing_to_say => "the grammar's {@action} has nothing to say"
    }
  }
}

pub fn compile(source: Source) -> Grammar fails Invalid {
  var rules = List<Rule>(), actions = Set<Text>()
  for definition in source.commands {
    action = definition.action
    if not actions.add(action) { fail Invalid { action, problem: :repeated_action } }
    if definition.say.is_empty() or definition.say.any(phrase => phrase.is_blank()) {
      fail Invalid { action, problem: :nothing_to_say }
    }

    for phrase in definition.say {
      rules.push(Rule { action, words: speech.words(phrase).map(word => copy word.plain) })
    }
  }

  Grammar { rules }
}

// One way in which a transcript matches a command.
pub data Parse { action: Text, score: Score }

pub fn Grammar.parse(self, transcript: Transcript) -> List<Parse> {
  words = speech.words(transcript.text).map(word => copy word.plain)
  @rules
    .filter(rule => rule.words == words)
    .map(rule => Parse { action: rule.action, score: transcript.score() })
}
