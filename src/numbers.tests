import ./number_speaker { Manner, Sayable, say_number, spell }

fn read(text: Str) -> Int? { parse(text.words().list()) }

expect read("0") == 0 and read("zero") == 0
expect read("4096") == 4096
expect read("seventeen") == 17
expect read("twenty-one") == 21
expect read("one hundred and five") == 105
expect read("twelve hundred thirty") == 1230
expect read("two thousand and six") == 2006
expect read("nine hundred and ninety nine thousand nine hundred and ninety nine") == 999_999

test "what isn't exactly one number is refused" {
  expect read(
    each(
      "",
      "-5",
      "+5",
      "1.5",
      "3-5",
      "1 2",
      "one two",
      "twenty ten",
      "twenty zero",
      "hundred",
      "one hundred and",
      "and five",
      "one thousand twelve hundred",
      "one thousand one thousand",
      "five apples",
      "9223372036854775808",
      "99999999999999999999999",
    )
  ) is none
}

fn groups(text: Str) -> Text {
  group(text.words().list()).map(each => each.words.join(" ")).join("|")
}

expect groups("sha two fifty six") == "sha|two|fifty six"
expect groups("four hundred and four") == "four hundred and four"
expect groups("four hundred and more") == "four hundred|and|more"
expect groups("one and two") == "one|and|two"
expect groups("twenty one two") == "twenty one|two"
expect groups("twenty twenty-one") == "twenty|twenty-one"
expect groups("") == ""

test "a group that spells out a number can be put in digits" {
  expect group(["agent", "007", "twenty", "one", "zero"]).map(each => each.in_digits())
    == ["agent", "007", "21", "0"]
}

test "the longest number is one group" {
  longest = "nine hundred and ninety nine thousand and nine hundred and ninety nine"
  expect groups("{longest} nine") == "{longest}|nine"
}

// Tries every size of group, as the README puts the rule.
fn plain_groups(words: [Str]) -> List<[Str]> {
  var found = List<[Str]>(), start = 0
  while start < words.size {
    var end = words.size
    while end > start + 1 and parse(words[start..end]) is none { end -= 1 }
    found.push(words[start..end])
    start = end
  }

  found
}

const vocabulary: List<Text> = [
  "zero", "two", "twelve", "twenty", "hundred", "thousand", "and", "7", "two-hundred-and", "x",
]

test "any four words are grouped as the plain rule says" {
  first = each(vocabulary)
  for code in 0..1000 {
    words: List<Str> = [
      first,
      vocabulary[code / 100],
      vocabulary[code / 10 % 10],
      vocabulary[code % 10],
    ]
    expect group(words).map(each => each.words) == plain_groups(words)
  }
}

test "numbers in a row are grouped as the plain rule says" (said: List<(Sayable, Manner)>) {
  text = said.first_items(4).map(((number, manner)) => say_number(number, manner)).join(" ")
  words = text.words().list()
  expect group(words).map(each => each.words) == plain_groups(words)
}

test "each spoken number reads back" {
  for number in 1..1000 {
    expect read(spell(number)) == number
    expect read("{spell(number)} thousand {spell(1000 - number)}") == number * 1000 + 1000 - number
  }
}

test "a number's words are known when they're run together" (number: Sayable) {
  letters = say_number(number, :with_and).replace(" ", "")
  expect is_spelled_out(letters)
  expect not is_spelled_out(each("", "w{letters}", "{letters}s", "{number}"))
}
