import ./number_speaker { Manner, Sayable, say_number }

fn words_in(said: Str) -> List<Text> { said.words().map(word => copy word) }

// What a search finds, without the names' places.
data Found { names: List<Text>, is_exact: Bool }

fn search(in_scope: Scope, said: Str) -> Found {
  matches = in_scope.find(words_in(said))
  Found { names: matches.found.map(each => copy each.name), is_exact: matches.is_exact }
}

fn lookup(said: Str, in_scope: List<Text>) -> Found { search(Scope(in_scope), said) }

fn exact(found: List<Text>) -> Found { Found { names: found, is_exact: true } }

fn close(found: List<Text>) -> Found { Found { names: found, is_exact: false } }

test "words match a name in any style, however they were spaced" {
  styles: List<Text> = ["userCount", "user_count", "USER_COUNT", "_UserCount", "user-count"]
  expect lookup(each("user count", "usercount", "use r count"), styles) == exact(styles)
}

expect lookup("utf eight", ["utf8", "utf16"]) == exact(["utf8"])
expect lookup("größe", ["Größe"]) == exact(["Größe"])
expect lookup("café", ["cafe\u{301}"]) == exact(["cafe\u{301}"])

test "an exact match hides the close ones" {
  expect lookup("count", ["userCount", "counts", "count"]) == exact(["count"])
}

test "whole words of a name are close, and part of a word isn't" {
  expect lookup("count", ["userCount", "account", "count_rows"])
    == close(["userCount", "count_rows"])
  expect lookup("http header", ["parseHTTPHeader2"]) == close(["parseHTTPHeader2"])
}

test "one wrong letter is close, except in a short word" {
  expect lookup("user counts", ["userCount", "userMounts", "userMount"])
    == close(["userCount", "userMounts"])
  expect lookup("cafe", ["café"]) == close(["café"])
  expect lookup("cat", ["hat"]) == close([])
}

test "a wrong letter is only forgiven in the words as said" {
  expect lookup("bass sixty four", ["base64", "baseSixtyFour"]) == close(["baseSixtyFour"])
  expect lookup("base sixty for", ["base64", "baseSixtyFour"]) == close(["baseSixtyFour"])
  expect lookup("bass 64", ["base64", "baseSixtyFour"]) == close(["base64"])
}

test "close names in words and in digits keep the editor's order" {
  both: List<Text> = ["utf8Decoder", "utfEightDecoder"]
  expect lookup("utf eight", both) == close(both)
  expect lookup("utf eight", both.reversed()) == close(both.reversed())
}

test "oh isn't zero, and numbers are found all in words or all in digits" {
  expect lookup("error four oh four", ["error404", "error44"]) == close([])
  expect lookup("one to two", ["oneTo2", "_1ToTwo"]) == close([])
}

test "a name with another number isn't close" {
  (said, name) = each(
    ("test 21", "test201"),
    ("test 21", "test22"),
    ("test 21", "test2a"),
    ("test 21", "test2x1"),
    ("item eighty", "itemEight"),
    ("item six ten", "itemSixteen"),
    ("item eight", "itemeighty"),
    ("item eighty", "ITEMEIGHT"),
    ("someone eight", "someOneEighty"),
    ("item twenty", "itemTwentyOne"),
    ("one more", "twentyOneMore"),
  )
  expect lookup(said, [name]) == close([])
}

test "a name with a number is still close if the number isn't changed" {
  (said, name) = each(
    ("item twenty one", "itemTwentyOneCount"),
    ("count", "itemTwentyOneCount"),
    ("x eighty six", "x86_64"),
    ("some one", "someoneElse"),
    ("time one", "timeZone"),
    ("item for", "itemFour"),
    ("item eight", "itemsEight"),
    ("item eight", "itemweight"),
    ("user count", "user2Count"),
  )
  expect lookup(said, [name]) == close([name])
}

test "the way that a recognizer writes a number doesn't change it" {
  expect lookup("report 20 07", ["report207", "report2007"]) == exact(["report2007"])
  expect lookup("limit one 000", ["limit10", "limit1000"]) == exact(["limit1000"])
  expect lookup("test twenty - one", ["test201", "test21"]) == exact(["test21"])
  expect lookup("agent 007", ["agent7", "agent007"]) == exact(["agent7", "agent007"])
}

test "a name that's listed twice is one match, and doesn't crowd out another" {
  expect lookup("a", ["a", "a", "a", "a", "a", "a", "A"]) == exact(["a", "A"])
}

expect lookup("x", ["x1", "x2", "x3", "x4", "x5", "x6"]).names.size == 5
expect lookup("+", ["_", ""]).names.is_empty()

test "any words can be looked up among any names" (said: Text, in_scope: List<Text>) {
  expect lookup(said, in_scope).names.all(name => in_scope.has(name))
}

// With so few words, and such similar ones, names often fit or nearly fit.
const syllables: List<Text> = ["ab", "abb", "ba", "bab", "bé"]

// Returns each list of one to three syllables.
fn phrases() -> List<List<Text>> {
  var found: List<List<Text>> = [[]]
  for at in 0..31 {
    for syllable in syllables { found.push(found[at] + [syllable]) }
  }

  copy found[1..]
}

fn in_camel_case(words: [Text]) -> Text {
  words[0] + words[1..].map(word => word[..1].upper_ascii() + word[1..]).join("")
}

// Returns the fewest letters that have to be added, removed or changed to make one into the other.
fn edit_distance(a: [Char], b: [Char]) -> Int {
  var row = List.filled_by(b.size + 1, at => Int(at))
  for done, from in a {
    var next: List<Int> = [done + 1]
    for at, to in b {
      next.push(min(row[at] + if from == to { 0 } else { 1 }, min(row[at + 1], next[at]) + 1))
    }

    row = next
  }

  row[b.size]
}

// The rule in README.md, for words with no numbers in them.
fn is_close_in_model(said: Str, name: [Text]) -> Bool {
  for first in 0..name.size {
    for end in first + 1..=name.size {
      if name[first..end].join("") == said { return true }
    }
  }

  said.char_count() >= 4 and edit_distance(said.char_list(), name.join("").char_list()) == 1
}

test "the close names are those that a plain model finds" {
  all_phrases = phrases()
  said = all_phrases[each(0..155)]
  letters = said.join("")
  for name in all_phrases {
    for written in [in_camel_case(name), name.join("_")] {
      expect lookup(said.join(" "), [written])
        == if name.join("") == letters {
          exact([written])
        } else {
          close(if is_close_in_model(letters, name) { [written] } else { [] })
        }
    }
  }
}

// Returns the numbers that a digit added, lost or changed would turn this one into.
fn near_misses(number: Int) -> List<Text> {
  digits = "{number}"
  var misses = List<Text>()
  for at in 0..=digits.size {
    for digit in ["", "0", "1", "9"] {
      misses.push("{digits[..at]}{digit}{digits[at..]}")
      if at < digits.size { misses.push("{digits[..at]}{digit}{digits[at + 1..]}") }
    }
  }

  misses.filter(miss => miss != digits and miss != "")
}

test "a number finds the name that has it, however it's said" (number: Sayable, manner: Manner) {
  said = "test {say_number(number, manner)}"
  numbers = near_misses(number) + ["{number}"]
  expect lookup(said, numbers.map(each => "test{each}")) == exact(["test{number}"])
  expect lookup(said, numbers.map(each => "myTest{each}Case")) == close(["myTest{number}Case"])
}

test "each number up to 1100 finds its own name among them all" {
  in_scope = Scope(List.filled_by(1101, number => "v{number}"))
  manner = each(Manner.all)
  for number in 0..=1100 {
    expect search(in_scope, "v {say_number(number, manner)}") == exact(["v{number}"])
  }
}

type Pair = Int where 10 <= it <= 99

test "numbers in a row are joined, and those apart stay apart" (
  first: Sayable,
  high: Pair,
  low: Pair,
  manner: Manner,
) {
  said = "from {say_number(first, manner)} to {say_number(high, manner)} {say_number(low, :whole)}"
  name = "from{first}To{high}{low}"
  expect lookup(said, [name]) == exact([name])
}

test "a spelled-out name and one with digits fit equally" (number: Sayable, manner: Manner) {
  said = "item {say_number(number, manner)}"
  both: List<Text> = [said.replace(" ", "_"), "item{number}"]
  expect lookup(said, both) == exact(both)
  expect lookup(said, both.reversed()) == exact(both.reversed())
}

// Returns a name with these words in each style that shows where they start.
fn in_each_style(words: Str) -> List<Text> {
  parts = words_in(words.replace("-", " "))
  [in_camel_case(parts), parts.join("_"), parts.join("_").upper_ascii()]
}

test "it makes no difference whether the recognizer writes a number in words or in digits" (
  number: Sayable,
) {
  spoken = say_number(number, each(Manner.whole, Manner.with_and, Manner.hyphenated))
  (before, after) =
    each(("item", ""), ("", "rows"), ("from 007 to", "and back"), ("top ten of", ""))
  in_scope = in_each_style("{before} {spoken} {after}")
  for written in [spoken, "{number}", number.with_commas()] {
    expect lookup("{before} {written} {after}", in_scope) == exact(in_scope)
  }
}

test "digits find a spelled-out name and one with digits in the editor's order" (number: Sayable) {
  both: List<Text> = [in_each_style("item {say_number(number, :whole)}")[0], "item{number}"]
  expect lookup("item {number}", both) == exact(both)
  expect lookup("item {number}", both.reversed()) == exact(both.reversed())
}

type Digit = Int where 1 <= it <= 9
type BelowThousand = Int where 0 <= it <= 999

test "a name's numbers in a row stay apart if one is spelled out" (
  first: Digit,
  second: BelowThousand,
) {
  (left, right) = each(
    (Manner.whole, Manner.whole),
    (Manner.whole, Manner.in_digits),
    (Manner.in_digits, Manner.whole),
  )
  in_scope = in_each_style("grid {say_number(first, left)} {say_number(second, right)}")
  expect lookup("grid {first} {second}", in_scope) == exact(in_scope)
  expect lookup("grid {first}{second}", in_scope) == close([])
}

test "digits make no spelled-out name close" (number: Sayable) {
  spelled = say_number(number, :whole)
  in_scope = in_each_style(each("item {spelled} count", "my item {spelled}", "items {spelled}"))
  expect lookup("item {number}", in_scope) == close([])
}

test "a spelled-out number leaves a name's own digits as they are" {
  expect lookup("agent 7 take 2", ["agent007TakeTwo"]) == close([])
  expect lookup("limit 1000 take 2", ["limit_1_000_take_two"]) == exact(["limit_1_000_take_two"])
}

test "a number never finds a name with another" (number: Sayable, other: Sayable, manner: Manner) {
  others = (near_misses(number).filter_map(miss => Sayable.of(try miss.to_int())) + [other]).filter(
    each => each != number
  )
  in_scope = others.flat_map(each => Manner.all.map(written => "test {say_number(each, written)}"))
  expect lookup("test {say_number(number, manner)}", in_scope) == close([])
}

test "no number below 100 finds a name with another, in words or in digits" {
  (manner, written) = (each(Manner.all), each(Manner.whole, Manner.in_digits))
  for number in 0..100 {
    others = List.filled_by(100, other => other).filter(other => other != number)
    in_scope = others.map(other => "item {say_number(other, written)}")
    expect lookup("item {say_number(number, manner)}", in_scope) == close([])
  }
}

test "a name that doesn't mark its words keeps its number too" {
  manner = each(Manner.whole, Manner.hyphenated)
  (before, after) = each(("item", ""), ("some one", "count"), ("row 2", "to five"))
  numbers = List.filled_by(100, number => say_number(number, manner))
    + ["six ten", "eight ten", "one hundred and eight", "one hundred and eighty"]
  for number in numbers {
    others = numbers.filter(other => other != number)
    in_scope = others.map(other => names.letters("{before} {other} {after}"))
    expect lookup("{before} {number} {after}", in_scope) == close([])
  }
}

test "digits in a row are all kept" (first: Sayable, second: Sayable, zeros: Bool, manner: Manner) {
  digits = second.zero_pad(if zeros { 7 } else { 1 })
  name = "row{first}{digits}"
  expect lookup("row {say_number(first, manner)} {digits}", [name, "row{first}{second}"]).names
    == [name]
}

test "punctuation between the words changes nothing" (number: Sayable, manner: Manner) {
  said = "test {say_number(number, manner)}".replace(" ", each(" - ", " / "))
  expect lookup(said, ["test{number}"]) == exact(["test{number}"])
}

// Each way to write the number, and some that are nearly the same, as a whole name and in a longer
// one.
fn names_around(number: Sayable) -> List<Text> {
  others = [number, number * 10, number * 10 + 1, number + 1].filter_map(each => Sayable.of(each))
  others.flat_map(each => Manner.all.flat_map(manner => {
    name = "test {say_number(each, manner)}".replace(" ", "_")
    [name, "{name}_case"]
  }))
}

test "punctuation finds just what spaces do, wherever it's attached" (
  number: Sayable,
  manner: Manner,
) {
  spaced = "test {say_number(number, manner)}".replace("-", " ")
  mark = each("-", "/", "_", "\"", ")")
  for said in [mark, "{mark} ", " {mark}"].map(gap => spaced.replace(" ", gap)) + [spaced + mark] {
    is_minus = said == "test -{number}"
    for name in names_around(number) {
      found = lookup(spaced, [name])
      expect lookup(said, [name]) == if is_minus { close(found.names) } else { found }
    }
  }
}

type Small = Int where 1 <= it <= 9999

// Returns the digits with a separator at each place in turn, but for one that marks the thousands.
fn split_elsewhere(digits: Str, except: Int) -> List<Text> {
  List
    .filled_by(digits.size, at => at)
    .filter(at => at > 0 and at != except and digits.size - at != 3)
    .map(at => "{digits[..at]}_{digits[at..]}")
}

test "a name may keep two of her numbers apart, but never splits one" (first: Small, second: Pair) {
  manner = each(Manner.whole, Manner.in_digits)
  said = "grid {first} {say_number(second, manner)}"
  for digits in ["{first}_{second}", "{first}{second}"] {
    expect lookup(said, ["grid{digits}"]) == exact(["grid{digits}"])
    expect lookup(said, ["my_grid_{digits}"]) == close(["my_grid_{digits}"])
  }

  for digits in split_elsewhere("{first}{second}", except: "{first}".size) {
    expect lookup(said, ["grid{digits}", "my_grid_{digits}", "grids{digits}"]) == close([])
  }
}

test "thousands that are set apart are still one number" (high: Small, low: Small, manner: Manner) {
  number = (high % 999 + 1) * 1000 + low % 1000
  name = "limit_{number.with_commas().replace(",", "_")}"
  expect lookup("limit {say_number(number, manner)}", [name]) == exact([name])
  expect lookup("limit {number.with_commas()}", [name]) == exact([name])
  expect lookup("limit {say_number(number / 1000, manner)}", [name]) == close([])
  expect lookup("{say_number(number % 1000, manner)} rows", ["{name}_rows"]) == close([])
}

type Zeros = Int where 0 <= it <= 3

test "a point needs a separator to match exactly, and is close without one" (
  whole: BelowThousand,
  zeros: Zeros,
  last: BelowThousand,
) {
  fraction = "0".repeat(zeros) + "{last}"

  // What she says on each side of the number, and what the name has there.
  ((before, start), (after, end)) = (
    each(
      ("", "_"),
      ("v", "v"),
      ("gain ", "gain"),
      ("top ten of ", "top10Of"),
      ("top 10 of ", "topTenOf"),
    ),
    each(("", ""), ("x", "x"), (" of 2", "OfTwo")),
  )
  said = "{before}{whole}.{fraction}{after}"
  joined = "{start}{whole}{fraction}{end}"
  for separator in ["_", ".", "-"] {
    apart = "{start}{whole}{separator}{fraction}{end}"
    expect lookup(said, [joined, apart]) == exact([apart])
  }

  // Number words in a name never make it close.
  expect lookup(said, [joined])
    == close(if start == "topTenOf" or end == "OfTwo" { [] } else { [joined] })
}

test "each of several points needs its own separator" (first: Pair, second: Small, third: Small) {
  said = "v {first}.{second}.{third}"
  apart = "v{first}_{second}_{third}"
  joined: List<Text> = [
    "v{first}{second}_{third}",
    "v{first}_{second}{third}",
    "v{first}{second}{third}",
  ]
  expect lookup(said, joined + [apart]) == exact([apart])
  expect not lookup(said, joined).is_exact
}

test "a point falls between two spelled-out numbers, and never inside one" (
  whole: Digit,
  fraction: Small,
) {
  said = "gain {whole}.{fraction}"
  apart = in_each_style("gain {say_number(whole, :whole)} {say_number(fraction, :whole)}")
  number =
    Sayable.of("{whole}{fraction}".to_int() else panic("it's digits")) else panic("it's small")
  expect lookup(said, apart) == exact(apart)
  expect lookup(said, in_each_style("gain {say_number(number, :whole)}")) == close([])
}

test "no name is found without the zeros after her point" (zeros: Zeros, last: Small) {
  (before, start) = each(
    ("alpha ", "alpha"),
    ("alpha", "alpha"),
    ("", "_"),
    ("top ten of ", "top10Of"),
    ("alpha 0", "alpha0_"),
  )
  fraction = "0".repeat(zeros + 1) + "{last}"
  said = "{before}.{fraction}"
  whole: List<Text> = ["{start}{fraction}"]
  expect lookup(said, whole) == if before == "alpha 0" { exact(whole) } else { close(whole) }
  for lost in 1..=zeros + 1 {
    name = "{start}{fraction[lost..]}"
    expect lookup(said, [name, "my_{name}", "{name}Rate"]) == close([])
  }

  expect lookup(said, in_each_style("{before} {say_number(last, :whole)}")) == close([])
}

test "a point that starts her number makes each name that would fit only close" (number: Small) {
  (before, after) = each(("alpha ", ""), ("alpha", ""), ("", " rate"), ("top ten of ", " by 2"))
  in_scope = [say_number(number, :whole), "{number}"].flat_map(
    written => in_each_style("{before} {written}{after}")
  )
  for name in in_scope {
    expect lookup("{before}{number}{after}", [name]) == exact([name])
    expect lookup("{before}.{number}{after}", [name]) == close([name])
    expect lookup("{before}.{number + 1}{after}", [name]) == close([])
  }
}

test "a name that lacks her leading point doesn't hide other close ones" {
  both: List<Text> = ["alpha5Rate", "alpha5"]
  expect lookup("alpha .5", both) == close(both)
}

test "a point that follows a number doesn't start another" {
  expect lookup(each("gain 1 .5", "gain one .5"), ["gain15", "gain1_5"]) == exact(["gain1_5"])
}

test "a point that isn't before a digit is only punctuation" {
  expect lookup(each("self.item 2", "self item 2.", "self item. 02"), ["selfItem2"])
    == exact(["selfItem2"])
}

expect lookup("x eighty six sixty four", ["x86_64"]) == exact(["x86_64"])
expect lookup("x86 64", ["x86_64"]) == exact(["x86_64"])
expect lookup("python 3.11", ["python3_11", "python31_1"]) == exact(["python3_11"])
expect lookup("backup twenty twenty four", ["backup_2024_001"]) == close(["backup_2024_001"])
expect lookup("row 21", ["row_\u{a0}_21"]) == close(["row_\u{a0}_21"])
expect lookup("layer one", ["layer_1_128"]) == close([])
expect lookup("layer eleven twenty eight", ["layer_1_128"]) == exact(["layer_1_128"])
expect lookup("gain 1.125", ["gain1125", "gain_1_125"]) == exact(["gain_1_125"])
expect lookup("gain 1 .5", ["gain15"]) == close(["gain15"])
expect lookup("item 21", ["itemtwentyone"]) == close([])
expect lookup("sha 256", ["shaTwoFiftySix"]) == close([])
