import ./readings { Subject }
import ./sample
import ./scope { Scope }

// Returns the cause of each reading of a command, when `size` is in scope and is a doubtful
// subject.
fn causes(heard: [(Str, F64)], floor: F64 = 0.0) -> List<Cause?> {
  :command([step]) = sample.hear(heard, floor: floor) else panic("it's one command")
  subject = Subject { name: "size", is_doubtful: true }
  readings.list(step.parses, Scope(["size"]), subject).map(reading => reading.guess)
}

test "a reading says why it's a guess" {
  expect causes([("delete size", 0.9), ("good morning", 0.95)]) == [none]
  expect causes([("delete size", 0.8), ("good morning", 0.9)]) == [:beaten]
  expect causes([("delete size", 0.019), ("good morning", 0.04)]) == [:long_shot]
  expect causes([("delete size", 0.9), ("save then save", 0.85)]) == [:hidden_rival]
  expect causes([("undo", 0.2), ("delete size", 0.19)], floor: 0.2) == [:unknown_faint_rival]
  expect causes([("delete that", 0.9)]) == [:doubtful_subject]
  expect causes([("delete sizes", 0.9)]) == [:close_name]
}
