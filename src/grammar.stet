// The user's commands, and the ways in which a transcript can match them.
import json { Json }
import ./guesses { Cause }
import ./joiner { Joiner }
import ./pattern { Pattern, Slot }
import ./speech { Confidence, Score }
import ./wording { Token }

// The grammar file, as the user wrote it.
pub data Source is Json {
  commands: List<Definition>,
  joiners: List<Text> = [],
  min_confidence: Confidence = 0.0,
}

pub data Definition is Json {
  action: Text,
  say: List<Text>,
  destructive: Bool,
  changes_context: Bool,        // It may move the cursor, or change the text or the names in scope.
  needs_context: Bool = false,  // It relies on those. A phrase with a name in it always does.
}

// A transcript is faint if its score is below `floor`.
pub type Grammar { rules: List<Rule>, joiners: List<Joiner>, pub readonly floor: Score }

pub data Command { action: Text, is_destructive: Bool, changes_context: Bool, needs_context: Bool }

// One way to say a command.
data Rule { command: Command, pattern: Pattern }

pub type Invalid =
  | repeated_action(Text)
  | nothing_to_say(Text)
  | bad_phrase(Text, pattern.Problem)
  | bad_joiner(Text, joiner.Problem)
  | joiner_in_phrase(Text, phrase: Text)

Invalid is Shown {
  fn text(self) -> LogLine {
    match self {
      :repeated_action(action) => "the grammar defines {action} twice"
      :nothing_to_say(action) => "the grammar has no phrase for {action}"
      :bad_phrase(phrase, problem) => "the grammar's phrase {phrase} {problem.explanation}"
      :bad_joiner(written, problem) => "the grammar's joiner {written} {problem.explanation}"
      :joiner_in_phrase(written, phrase) =>
        "the grammar's joiner {written} is in its phrase {phrase}"
    }
  }
}

pub fn compile(source: Source) -> Grammar fails Invalid {
  var rules = List<Rule>(), actions = Set<Text>()
  for definition in source.commands {
    action = definition.action
    if not actions.add(action) { fail Invalid.repeated_action(action) }
    if definition.say.is_empty() { fail Invalid.nothing_to_say(action) }
    command = Command {
      action,
      is_destructive: definition.destructive,
      changes_context: definition.changes_context,
      needs_context: definition.needs_context,
    }

    for phrase in definition.say {
      compiled = pattern.compile(phrase) catch problem { fail Invalid.bad_phrase(phrase, problem) }
      rules.push(Rule { command, pattern: compiled })
    }
  }

  Grammar {
    rules,
    joiners: source.joiners.map(written => compile_joiner(written, source.commands)),
    floor: speech.to_score(source.min_confidence),
  }
}

fn compile_joiner(written: Str, commands: [Definition]) -> Joiner {
  compiled = joiner.compile(written) catch problem { fail Invalid.bad_joiner(written, problem) }
  for definition in commands {
    for phrase in definition.say {
      if compiled.occurs_in(phrase) { fail Invalid.joiner_in_phrase(written, phrase) }
    }
  }

  compiled
}

// Divides a transcript's tokens into pieces, and leaves out the joiners between them.
pub fn Grammar.cut(self, tokens: [Token]) -> List<[Token]> {
  claim not result.is_empty()
  claim if @joiners.is_empty() { result is [only] and only == tokens }

  var pieces = List<[Token]>(), rest = tokens
  while @find_cut(rest) is some((start, end)) {
    pieces.push(rest[..start])
    rest = rest[end..]
  }

  pieces.push(rest)
  pieces
}

// Returns the start and the end of the first joiner that follows a whole phrase.
fn Grammar.find_cut(self, tokens: [Token]) -> (Size, Size)? {
  // Fitting is slow, so give up once there are more words than any phrase takes, and don't try
  // again after marks that every phrase ignores.
  var words_left = try @rules.map(rule => rule.pattern.max_words()).max()
  var has_tried = false
  for at, token in tokens {
    if not has_tried
        and @joiners.filter_map(each => each.size_at_start(tokens[at..])).max() is some(size) {
      if @may_cut_after(tokens[..at]) { return (at, at + size) }
      has_tried = true
    }

    if token.is_word() or @rules.any(rule => rule.pattern.asks_for(token)) { has_tried = false }
    if token.is_word() { words_left -= 1 }
    if words_left < 0 { break }
  }

  none
}

// Whether they fit a phrase, even in a way that's refused. So "declare that then save" is cut and
// isn't understood, and doesn't make thatThenSave. Dictation runs to the end of the transcript.
fn Grammar.may_cut_after(self, tokens: [Token]) -> Bool {
  @rules.any(rule => not rule.pattern.takes_dictation() and not rule.pattern.fit(tokens).is_empty())
}

// One way in which a transcript matches a command.
pub type Parse {
  pub readonly command: Command,
  pub readonly slots: List<Slot>,
  pub readonly score: Score,
  pub readonly origin: Origin,
  pub guess: Cause?,  // why it's a guess, if it is one
}
  claim pattern.are_labeled_apart(@slots)

// The places of a parse's transcript in the utterance, and of its phrase in the grammar. Ties go to
// the lower, in that order.
pub data Origin is Ordered { transcript: u32, phrase: u32 }

pub fn Parse.is_guess(self) -> Bool { @guess is not none }

pub fn Parse.needs_names(self) -> Bool { @slots.any(slot => slot.content is :spoken_name(_)) }

pub fn Parse.says_that(self) -> Bool { @slots.any(slot => slot.content is :that) }

pub fn Parse.needs_context(self) -> Bool {
  @command.needs_context or @needs_names() or @says_that()
}

// `transcript` is the place of the one that the tokens come from.
pub fn Grammar.parse(
  self,
  tokens: [Token],
  transcript: Size,
  score: Score,
  guess: Cause?,
) -> List<Parse> {
  var parses = List<Parse>()
  for phrase, rule in @rules {
    origin = Origin { transcript: u32(transcript), phrase: u32(phrase) }
    for way in take rule.pattern.fit(tokens) {
      :filled(slots) = take way else continue
      parses.push(Parse { command: rule.command, slots, score, origin, guess })
    }
  }

  parses
}
