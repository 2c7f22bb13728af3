// Tells a command from the phrases that control the server itself.
import ./built_in { Control }
import ./grammar { Grammar, Parse }
import ./speech { Score, Transcript }

pub type Intent =
  | command(List<Parse>)
  | scratch(may_be_command: Bool)
  | choose(option: Int)
  | unclear
  | not_understood

data Heard { control: Control, score: Score }

pub fn recognize(commands: Grammar, transcripts: [Transcript]) -> Intent {
  // It's "scratch that" just if that was heard, and nothing that's understood leads it by over
  // 0.05.
  claim (result is :scratch(_)) == any transcript in transcripts {
    read_control(transcript) is some(heard)
      and heard.control is :scratch
      and has_no_rival_above(heard.score + 50, commands, transcripts, _ => true)
  }

  // A spoken option may destroy something, so it has to lead all else by more than 0.05.
  claim if result is :choose(option) {
    any transcript in transcripts {
      read_control(transcript) is some(heard)
        and heard.control == :choose(option)
        and has_no_rival_above(
          heard.score - 51,
          commands,
          transcripts,
          other => other != heard.control,
        )
    }
  }

  // A built-in phrase that's the only transcript is just that, whatever is in the grammar.
  claim if transcripts is [only] and read_control(only) is some(heard) {
    match heard.control {
      :scratch => result is :scratch(false)
      :choose(option) => result is :choose(chosen) and chosen == option
    }
  }

  // A command keeps all of its parses, and none of them stops being a guess.
  claim if result is :command(kept) {
    kept.size == parse_commands(commands, transcripts).size
      and every at, parse in parse_commands(commands, transcripts) {
        kept[at].command == parse.command
          and kept[at].slots == parse.slots
          and kept[at].score == parse.score
          and (kept[at].is_guess or not parse.is_guess)
      }
  }

  var parses = parse_commands(commands, transcripts)
  controls = transcripts.filter_map(read_control)
  best = (parses.map(parse => parse.score) + controls.map(heard => heard.score)).max()
    else return :not_understood
  contenders = controls.filter(heard => speech.is_about_as_good(heard.score, best))
  prove every transcript in transcripts {
    if read_control(transcript) is some(heard) { controls.has(heard) and heard.score <= best }
  }

  prove every heard in controls {
    any transcript in transcripts { read_control(transcript) == heard }
  }

  prove every parse in parses { parse.score <= best }
  prove (any parse in parses { parse.score == best })
    or any heard in controls { heard.score == best }
  prove every heard in controls {
    (heard.score + 50 >= best)
      == has_no_rival_above(heard.score + 50, commands, transcripts, _ => true)
  }

  may_be_command = parses.any(parse => speech.is_about_as_good(parse.score, best))
    or speech.is_long_shot(best, transcripts)

  // A close call goes to "scratch that", since it's easy to say a canceled command again.
  if contenders.any(heard => heard.control is :scratch) { return :scratch(may_be_command) }

  // Choosing may destroy something, so it has to be the only good reading.
  if contenders.first() is some(first) and first.control is :choose(option) {
    is_clear = contenders.all(heard => heard.control == first.control) and not may_be_command

    prove if is_clear {
      has_no_rival_above(best - 51, commands, transcripts, other => other != first.control)
    }

    return if is_clear { :choose(option) } else { :unclear }
  }

  // The best parse may turn out to name nothing, and leave one that a control is as good as.
  for edit parse in parses {
    if controls.any(heard => speech.is_about_as_good(heard.score, parse.score)) {
      parse.is_guess = true
    }
  }

  :command(parses)
}

// A transcript that's a built-in phrase is never also a command.
fn parse_commands(commands: Grammar, transcripts: [Transcript]) -> List<Parse> {
  commands.parse(transcripts.filter(transcript => read_control(transcript) is none))
}

// Whether no command, and no built-in phrase that counts as a rival, scores more than `limit`.
spec fn has_no_rival_above(
  limit: Int,
  commands: Grammar,
  transcripts: [Transcript],
  is_rival: fn(Control) -> Bool,
) -> Bool {
  (every parse in parse_commands(commands, transcripts) { parse.score <= limit })
    and every transcript in transcripts {
      if read_control(transcript) is some(heard) and is_rival(heard.control) {
        heard.score <= limit
      }
    }
}

fn read_control(transcript: Transcript) -> Heard? {
  Heard { control: try built_in.read(speech.words(transcript.text)), score: transcript.score() }
}
