test "an utterance acts only when all that came before it have finished" {
  var line = Sequence<Text>.new()
  expect line.add("a", [], 1) == 1
    and line.take_number() == 2
    and line.add("b", [], 3) == 3
    and line.add("c", [], 4) == 4
  expect line.release(2) is none
  expect line.release(0) == 1
  expect line.drop(0) == 3
  expect line.find(3) is none and line.find(4) == 0
  expect line.release(0) == 4
}

test "an utterance acts only when all that it depends on have worked" {
  var line = Sequence<Text>.new()
  expect line.add("a", [], 1) == 1 and line.add("b", [], 2) == 2 and line.add("c", [1, 2], 3) == 3
  expect line.release(0) == 1 and line.release(0) == 2
  line.report_success(2)
  expect line.release(0) is none
  line.report_success(1)
  expect line.release(0) == 3
}

test "a scratch takes what's left of one chain" {
  var line = Sequence<Text>.new()
  expect line.add("a", [], 1) == 1 and line.add("b", [1], 1) == 2 and line.add("c", [1, 2], 1) == 3
  expect line.add("d", [], 4) == 4 and line.add("e", [4], 4) == 5
  expect line.release(0) == 1
  expect line.scratch() == [4, 5]
  expect line.scratch() == [2, 3]
  expect line.scratch().is_empty()
}
