// The rules for numbers in names: where each one starts and ends, and how it's written in digits.
import unicode
import ./fragments { Fragment }
import ./names
import ./numbers

// Returns the letters of a name's words, where a number is one word even if its thousands are set
// apart. So limit_1_000 is "limit" and "1000".
pub fn words_joining_thousands(name: Str) -> List<Text> {
  var words = List<Text>(), may_have_thousands = false
  for written in names.split(name) {
    if may_have_thousands and written.size == 3 and is_digits(written) {
      words[words.size - 1].add(written)
    } else {
      words.push(names.letters(written))
      may_have_thousands = written.size <= 3 and is_digits(written)
    }
  }

  words
}

// The same, but each separator ends a word, since any of them may stand for a point that she said.
// So gain_1_125 is "gain", "1" and "125".
pub fn words_splitting_thousands(name: Str) -> List<Text> {
  names.split(name).map(word => names.letters(word))
}

// Takes a name's words. Each number stays a word of its own.
pub fn put_in_digits(words: [Text]) -> List<Text> {
  numbers.group(words.map(word => word[..])).map(group => group.in_digits())
}

// Takes what she said, in lower case. Unlike a name, it loses the zeros that start a number, but
// not after a point or another number, so that "20 07" isn't 207.
pub fn put_speech_in_digits(said: [Fragment]) -> List<Fragment> {
  var found = List<Fragment>(), start: Size = 0
  for group in numbers.group(fragments.texts(said)) {
    prefix = said[start].prefix
    keeps_zeros = prefix is some(:point) or fragments.ends_in_digit(found)
    text = group.in_digits()
    found.push(Fragment {
      text: if keeps_zeros { text } else { without_leading_zeros(text) },
      prefix,
    })

    start += group.words.size
  }

  found
}

fn without_leading_zeros(take word: Text) -> Text {
  if word.starts_with("0") and numbers.parse([word]) is some(number) { "{number}" } else { word }
}

// Makes one word of each run of spelled-out numbers, so that "twenty" isn't part of twentyOne.
pub fn join_number_words(words: [Text]) -> List<Text> {
  var joined = List<Text>(), follows_number = false
  for group in numbers.group(words.map(word => word[..])) {
    (word, is_number) = (group.as_written(), group.spelled_out is not none)
    if is_number and follows_number { joined[joined.size - 1].add(word) } else { joined.push(word) }
    follows_number = is_number
  }

  joined
}

pub fn runs_of_digits(text: Str) -> List<Str> {
  unicode.split_where(text, c => not c.is_digit()).filter(run => not run.is_empty())
}

pub fn without_digits(text: Str) -> List<u8> { text.bytes.filter(byte => not byte.is_digit()) }

pub fn is_digits(word: Str) -> Bool {
  not word.is_empty() and word.bytes.all(byte => byte.is_digit())
}
