import ./spelling { spell }

fn read(text: Str) -> Int? { parse(text.words().list()) }

expect read("0") == 0 and read("zero") == 0
expect read("4096") == 4096
expect read("seventeen") == 17
expect read("twenty-one") == 21
expect read("one hundred and five") == 105
expect read("twelve hundred thirty") == 1230
expect read("two thousand and six") == 2006
expect read("nine hundred and ninety nine thousand nine hundred and ninety nine") == 999_999

test "what isn't exactly one number is refused" {
  expect read(
    each(
      "",
      "-5",
      "+5",
      "1.5",
      "3-5",
      "1 2",
      "one two",
      "twenty ten",
      "twenty zero",
      "hundred",
      "one hundred and",
      "and five",
      "one thousand twelve hundred",
      "one thousand one thousand",
      "five apples",
      "9223372036854775808",
      "99999999999999999999999",
    )
  ) is none
}

fn groups(text: Str) -> Text {
  group(text.words().list()).map(words => words.join(" ")).join("|")
}

expect groups("sha two fifty six") == "sha|two|fifty six"
expect groups("four hundred and four") == "four hundred and four"
expect groups("four hundred and more") == "four hundred|and|more"
expect groups("one and two") == "one|and|two"
expect groups("twenty one two") == "twenty one|two"
expect groups("twenty twenty-one") == "twenty|twenty-one"
expect groups("") == ""

test "the longest number is one group" {
  longest = "nine hundred and ninety nine thousand and nine hundred and ninety nine"
  expect groups("{longest} nine") == "{longest}|nine"
}

test "each spoken number reads back" {
  for number in 1..1000 {
    expect read(spell(number)) == number
    expect read("{spell(number)} thousand {spell(1000 - number)}") == number * 1000 + 1000 - number
  }
}
