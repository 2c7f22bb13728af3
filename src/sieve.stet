// Keeps what was barely heard apart from what may be carried out.
import ./grammar { Parse }
import ./speech { Score }

// The parses of one command, or of one step of a chain. The `faint` ones are never carried out or
// offered, and are only kept so that the floor can't hide a toss-up.
pub data Sifted { parses: List<Parse>, faint: List<Parse> }

pub fn sift(heard: [Parse], floor: Score) -> Sifted {
  claim every parse in result.parses { parse.score >= floor }
  claim identical(result.faint, heard.filter(parse => parse.score < floor))
  claim keeps_the_rest(result, heard.filter(parse => parse.score >= floor))

  // With no floor, nothing changes.
  claim if floor == 0 {
    identical(result.parses[..], heard) and result.faint.is_empty()
  }

  var parses = heard.filter(parse => parse.score >= floor)
  faint = heard.filter(parse => parse.score < floor)
  unknown = faint.filter(rival => not can_resolve(rival, parses)).map(rival => rival.score)
  for edit parse in parses {
    if unknown.any(score => speech.is_about_as_good(score, parse.score)) {
      parse.guess = :unknown_faint_rival
    }
  }

  Sifted { parses, faint }
}

// Whether it has just the `audible` parses, in order. None of them stops being a guess, and one
// becomes a guess just if it's within 0.05 of a faint parse whose meaning won't be found out.
spec fn keeps_the_rest(sifted: Sifted, audible: [Parse]) -> Bool {
  sifted.parses.size == audible.size and every at, parse in audible {
    has_unknown_rival = any rival in sifted.faint {
      parse.score <= rival.score + 50 and not can_resolve(rival, audible)
    }

    sifted.parses[at].command == parse.command
      and sifted.parses[at].slots == parse.slots
      and sifted.parses[at].score == parse.score
      and sifted.parses[at].origin == parse.origin
      and sifted.parses[at].is_guess() == (parse.is_guess() or has_unknown_rival)
  }
}

// The server never asks for names, or waits for "that", just for a faint parse.
fn can_resolve(rival: Parse, parses: [Parse]) -> Bool {
  (not rival.needs_names() or parses.any(parse => parse.needs_names()))
    and (not rival.says_that() or parses.any(parse => parse.says_that()))
}
