// Says numbers in English for the tests, without the help of the code that reads them.

// Says a number from 1 to 999.
pub fn spell(number: Int) -> Text {
  units = "- one two three four five six seven eight nine".words().list()
  teens =
    "ten eleven twelve thirteen fourteen fifteen sixteen seventeen eighteen nineteen".words().list()
  decades = "- - twenty thirty forty fifty sixty seventy eighty ninety".words().list()
  var text = if number >= 100 { "{units[number / 100]} hundred " } else { "" }
  if number % 100 is 10..=19 { return text + teens[number % 10] }
  if number % 100 >= 20 { text.add("{decades[number % 100 / 10]} ") }
  if number % 10 > 0 { text.add(units[number % 10]) }
  text
}

pub type Sayable = Int where 0 <= it < 1_000_000
pub type Manner = whole | with_and | hyphenated | digit_by_digit | in_digits

pub fn say_number(number: Sayable, manner: Manner) -> Text {
  match manner {
    :whole => in_words(number, "")
    :with_and => in_words(number, "and")
    :hyphenated => in_words(number, "").replace("ty ", "ty-")
    :digit_by_digit => "{number}".bytes.map(digit => in_words(digit - '0', "")).join(" ")
    :in_digits => "{number}"
  }
}

// `link` comes after "hundred" and "thousand" if there's more to say.
fn in_words(number: Int, link: Str) -> Text {
  if number == 0 { return "zero" }
  high = if number >= 1000 { "{spell(number / 1000)} thousand" } else { "" }
  var words = List<Text>()
  for word in "{high} {spell(number % 1000)}".words() {
    if words.last() is some("hundred" | "thousand") and word != "thousand" and link != "" {
      words.push(link)
    }

    words.push(word)
  }

  words.join(" ")
}

expect say_number(120_021, :with_and) == "one hundred and twenty thousand and twenty one"
expect say_number(121, :hyphenated) == "one hundred twenty-one"
expect say_number(105, :digit_by_digit) == "one zero five"
