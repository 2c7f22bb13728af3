// Tells a command from the phrases that control the server itself.
import ./grammar { Grammar, Parse }
import ./speech { Transcript }

pub type Intent = command(List<Parse>) | scratch | not_understood

pub fn recognize(commands: Grammar, transcripts: [Transcript]) -> Intent {
  var parses = commands.parse(transcripts)
  if transcripts.filter(is_scratch).map(each => each.score()).max() is some(scratch) {
    // A close call goes to "scratch that", since it's easy to say a canceled command again.
    if parses.all(parse => speech.is_about_as_good(scratch, parse.score)) { return :scratch }

    // The parse that beat it may turn out to name nothing, and leave these as the best.
    for edit parse in parses {
      if speech.is_about_as_good(scratch, parse.score) { parse.is_guess = true }
    }
  }

  if parses.is_empty() { :not_understood } else { :command(parses) }
}

fn is_scratch(transcript: Transcript) -> Bool {
  words = speech.words(transcript.text)
  words.map(word => word.plain[..]) is ["scratch", "that"]
}
