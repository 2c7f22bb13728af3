fn score_of(hundred_thousandths: Int) -> Score {
  Transcript { text: "", confidence: F64(hundred_thousandths) / 100_000.0 }.score()
}

test "any two confidences tie if they're 0.05 apart, and don't if they're 0.051 apart" {
  for low in 0..=95_000 { expect is_about_as_good(score_of(low), score_of(low + 5000)) }
  for low in 0..=94_900 {
    expect not is_about_as_good(score_of(low), score_of(low + 5100))
  }
}
