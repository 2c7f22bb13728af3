// Tells a command from the phrases that control the server itself.
import ./built_in { Control }
import ./chain
import ./grammar { Grammar }
import ./sieve { Sifted }
import ./speech { Score, Transcript }
import ./wording

pub type Intent =
  | command(steps: List<Sifted>)
  | scratch(may_be_command: Bool)
  | choose(option: Int)
  | unclear
  | too_faint
  | not_understood

data Heard { control: Control, score: Score }

pub fn recognize(commands: Grammar, transcripts: [Transcript]) -> Intent {
  // It's "scratch that" just if that was heard and isn't faint, and nothing that's understood leads
  // it by over 0.05.
  claim (result is :scratch(_)) == any transcript in transcripts {
    read_control(transcript) is some(heard)
      and heard.control is :scratch
      and heard.score >= commands.floor
      and has_no_rival_above(heard.score + 50, commands, transcripts, _ => true)
  }

  // A spoken option may destroy something, so it has to lead all else by more than 0.05.
  claim if result is :choose(option) {
    any transcript in transcripts {
      read_control(transcript) is some(heard)
        and heard.control == :choose(option)
        and heard.score >= commands.floor
        and has_no_rival_above(
          heard.score - 51,
          commands,
          transcripts,
          other => other != heard.control,
        )
    }
  }

  // A built-in phrase that's the only transcript is just that, with any grammar, unless it's faint.
  claim if transcripts is [only]
      and read_control(only) is some(heard)
      and heard.score >= commands.floor {
    match heard.control {
      :scratch => result is :scratch(false)
      :choose(option) => result is :choose(chosen) and chosen == option
    }
  }

  // A command keeps all of its steps, just as they were read and then sifted.
  claim if result is :command(steps) {
    chain.read(commands, transcripts) is some(found)
      and steps.size == found.steps.size
      and every at, parses in found.steps {
        identical(steps[at], sieve.sift(parses, commands.floor))
      }
  }

  // No step can be carried out from a faint parse.
  claim if result is :command(steps) {
    every step in steps {
      every parse in step.parses { parse.score >= commands.floor }
    }
  }

  // A parse that any transcript leads by more than 0.05 is a guess. The session claims that no
  // guess destroys anything unasked, even through "that".
  claim if result is :command(steps) {
    every step in steps {
      every parse in step.parses { chain.is_guess_if_led(parse, transcripts) }
    }
  }

  // It's too faint just if something is understood, and all of that is below the floor.
  claim (result is :too_faint)
    == (is_any_understood(commands, transcripts)
      and has_no_rival_above(commands.floor - 1, commands, transcripts, _ => true))
  claim (result is :not_understood) == not is_any_understood(commands, transcripts)

  command = chain.read(commands, transcripts)
  controls = transcripts.filter_map(read_control)
  var scores = controls.map(heard => heard.score)
  if command is some(found) { scores.push(found.score) }
  best = scores.max() else return :not_understood
  if best < commands.floor { return :too_faint }
  contenders = controls.filter(heard => speech.is_about_as_good(heard.score, best))
  prove every transcript in transcripts {
    if read_control(transcript) is some(heard) { controls.has(heard) and heard.score <= best }
  }

  prove every heard in controls {
    any transcript in transcripts { read_control(transcript) == heard }
  }

  prove if command is some(found) { found.score <= best }
  prove (command is some(found) and found.score == best)
    or any heard in controls { heard.score == best }
  prove every heard in controls {
    (heard.score + 50 >= best)
      == has_no_rival_above(heard.score + 50, commands, transcripts, _ => true)
  }

  may_be_command = (command is some(found) and speech.is_about_as_good(found.score, best))
    or speech.is_long_shot(best, transcripts)

  // A faint phrase is never carried out, but it's still a rival.
  audible = contenders.filter(heard => heard.score >= commands.floor)

  // A close call goes to "scratch that", since it's easy to say a canceled command again.
  if audible.any(heard => heard.control is :scratch) { return :scratch(may_be_command) }

  // Choosing may destroy something, so it has to be the only good reading.
  if audible.first() is some(first) and first.control is :choose(option) {
    is_clear = contenders.all(heard => heard.control == first.control) and not may_be_command

    prove if is_clear {
      has_no_rival_above(best - 51, commands, transcripts, other => other != first.control)
    }

    return if is_clear { :choose(option) } else { :unclear }
  }

  steps = (command else panic("only a command can beat every built-in phrase")).steps
  :command(steps.map(parses => sieve.sift(parses, commands.floor)))
}

spec fn is_any_understood(commands: Grammar, transcripts: [Transcript]) -> Bool {
  chain.read(commands, transcripts) is not none
    or any transcript in transcripts { read_control(transcript) is not none }
}

// Whether no command, and no built-in phrase that counts as a rival, scores more than `limit`.
spec fn has_no_rival_above(
  limit: Int,
  commands: Grammar,
  transcripts: [Transcript],
  is_rival: fn(Control) -> Bool,
) -> Bool {
  (if chain.read(commands, transcripts) is some(found) { found.score <= limit })
    and every transcript in transcripts {
      if read_control(transcript) is some(heard) and is_rival(heard.control) {
        heard.score <= limit
      }
    }
}

fn read_control(transcript: Transcript) -> Heard? {
  Heard { control: try built_in.read(wording.tokens(transcript.text)), score: transcript.score() }
}
