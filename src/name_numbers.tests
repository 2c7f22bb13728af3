expect words_joining_thousands("LIMIT_1_000_v2_1") == ["limit", "1000", "v", "2", "1"]
expect words_splitting_thousands("LIMIT_1_000_v2_1") == ["limit", "1", "000", "v", "2", "1"]

expect put_in_digits(["agent", "007", "twenty", "one", "two"]) == ["agent", "007", "21", "2"]
expect join_number_words(["item", "twenty", "one", "two", "3"]) == ["item", "twentyonetwo", "3"]

test "what she said keeps a leading zero only after a point or another number" {
  said = fragments.split(["agent", "007", "07", "twenty", "09", "of", ".05"])
  expect fragments.texts(put_speech_in_digits(said)) == ["agent", "7", "07", "20", "09", "of", "05"]
}
