// Keeps what was barely heard apart from what may be carried out.
import ./grammar { Parse }
import ./speech { Score }

// The parses of one command, or of one step of a chain. The `faint` ones are never carried out or
// offered, and are only kept so that the floor can't hide a toss-up.
pub data Sifted { parses: List<Parse>, faint: List<Parse> }

pub fn sift(heard: [Parse], floor: Score) -> Sifted {
  var parses = heard.filter(parse => parse.score >= floor)
  faint = heard.filter(parse => parse.score < floor)
  unknown = faint.filter(rival => not can_resolve(rival, parses)).map(rival => rival.score)
  for edit parse in parses {
    if unknown.any(score => speech.is_about_as_good(score, parse.score)) { parse.is_guess = true }
  }

  Sifted { parses, faint }
}

// The server never asks for names, or waits for "that", just for a faint parse.
fn can_resolve(rival: Parse, parses: [Parse]) -> Bool {
  (not rival.needs_names() or parses.any(parse => parse.needs_names()))
    and (not rival.says_that() or parses.any(parse => parse.says_that()))
}
