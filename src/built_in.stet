// The phrases that control the server itself.
import ./numbers
import ./wording { Token }

pub type Control = scratch | choose(option: Int)

pub fn read(tokens: [Token]) -> Control? {
  match wording.without_marks(tokens) {
    ["scratch", "that"] => :scratch
    ["choose", option] => :choose(try read_option(option))
    else => none
  }
}

// With so little around it, a recognizer often writes a number as a word that sounds the same.
fn read_option(word: Str) -> Int? {
  match word {
    "none" => 0
    "won" => 1
    "to" | "too" => 2
    "for" => 4
    else => numbers.parse([word])
  }
}
