// Tells a command from the phrases that control the server itself.
import ./grammar { Grammar, Parse }
import ./numbers
import ./speech { Score, Transcript }

pub type Intent = command(List<Parse>) | scratch | choose(option: Int) | unclear | not_understood

type Control = scratch | choose(option: Int)
data Heard { control: Control, score: Score }

pub fn recognize(commands: Grammar, transcripts: [Transcript]) -> Intent {
  var parses = commands.parse(transcripts)
  controls = transcripts.filter_map(read_control)
  best = (parses.map(parse => parse.score) + controls.map(heard => heard.score)).max()
    else return :not_understood
  contenders = controls.filter(heard => speech.is_about_as_good(heard.score, best))

  // A close call goes to "scratch that", since it's easy to say a canceled command again.
  if contenders.any(heard => heard.control is :scratch) { return :scratch }

  // Choosing may destroy something, so it has to be the only good reading.
  if contenders.first() is some(first) and first.control is :choose(option) {
    is_clear = contenders.all(heard => heard.control == first.control)
      and not parses.any(parse => speech.is_about_as_good(parse.score, best))
      and not speech.is_long_shot(best, transcripts)
    return if is_clear { :choose(option) } else { :unclear }
  }

  // The best parse may turn out to name nothing, and leave one that a control is as good as.
  for edit parse in parses {
    if controls.any(heard => speech.is_about_as_good(heard.score, parse.score)) {
      parse.is_guess = true
    }
  }

  :command(parses)
}

fn read_control(transcript: Transcript) -> Heard? {
  words = speech.words(transcript.text)
  control: Control = match words.map(word => word.plain[..]) {
    ["scratch", "that"] => :scratch
    ["choose", option] => :choose(try read_option(option))
    else => return none
  }

  Heard { control, score: transcript.score() }
}

// With so little around it, a recognizer often writes a number as a word that sounds the same.
fn read_option(word: Str) -> Int? {
  match word {
    "none" => 0
    "won" => 1
    "to" | "too" => 2
    "for" => 4
    else => numbers.parse([word])
  }
}
