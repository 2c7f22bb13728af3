fn of(said: Str) -> List<Fragment> { split(said.words().map(word => copy word)) }

fn prefixes(said: Str) -> List<Prefix?> { of(said).map(fragment => fragment.prefix) }

expect texts(of("utf-eight (v1.05) +")) == ["utf", "eight", "v1", "05"]

test "a point or a minus is only a prefix straight before a digit" {
  expect prefixes("1.05") == [none, :point]
  expect prefixes("-1.5 –2") == [:minus, :point, :minus]
  expect prefixes(each("self.item", "1. 5", "utf-8", "a -b")) == [none, none]
}

expect has_leading_mark(of(each("alpha .5", "alpha.5", ".5", "1 -1")))
expect not has_leading_mark(of(each("1.5", "1 .5", "v1.2.3", "utf-8", "")))
