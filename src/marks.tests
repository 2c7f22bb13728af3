test "an accent, a prime or a symbol outside ASCII stays in its name" {
  name = each("é", "x\u{302}", "x′", "∑", "数")
  expect unmarked_runs(name) == [name]
}

test "in ASCII, all but the letters and digits separate a name's words" {
  c = Char(u8(each(0..128)))
  expect unmarked_runs("a{c}b").size == if c.is_digit() or unicode.is_letter(c) { 1 } else { 2 }
}

expect starts_with_minus(each("-1", "–2.5", "—3"))
expect not starts_with_minus(each("", "-", "-a", "--1", "a-1", "+1"))
