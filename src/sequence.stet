// Numbers a speaker's utterances, and lets them act only in the order that they were spoken.
// `Work` is whatever the caller needs to remember about each one.

pub data Utterance<Work> { number: Int, work: Work }

pub type Sequence<Work> {
  pub readonly spoken: Size = 0,
  pub readonly unfinished: List<Utterance<Work>> = [],
  acted: ProofOnly<List<Int>> = proof_only([]),    // every number that `release` has returned
  dropped: ProofOnly<List<Int>> = proof_only([]),  // every number that was dropped or scratched
}
  // Actions happen in spoken order, and none happens twice.
  claim every later in 0..@acted.size {
    every earlier in 0..later { @acted[earlier] < @acted[later] }
  }
  claim every number in @acted {
    number <= @spoken and every utterance in @unfinished { number < utterance.number }
  }
  claim every utterance in @unfinished { utterance.number <= @spoken }
  claim every later in 0..@unfinished.size {
    every earlier in 0..later { @unfinished[earlier].number < @unfinished[later].number }
  }
  // An utterance that was dropped or scratched never acts, before or after.
  claim every number in @dropped {
    number <= @spoken
      and not @acted.has(number)
      and every utterance in @unfinished { utterance.number != number }
  }

pub fn Sequence.new() -> Sequence<Work> { Sequence {} }

// Numbers an utterance that has no action to wait for.
pub fn Sequence.count(edit self) -> Int {
  claim result == old @spoken + 1 and @spoken == result
  claim identical(@unfinished, old @unfinished)

  @spoken += 1
  @spoken
}

// Numbers an utterance, and puts it at the end of the line.
pub fn Sequence.add(edit self, take work: Work) -> Int {
  claim result == old @spoken + 1 and @spoken == result

  @spoken += 1
  @unfinished.push(Utterance { number: @spoken, work })
  @spoken
}

// Returns an utterance's position in `unfinished`.
pub fn Sequence.find(self, number: Int) -> Size? {
  @unfinished.find_where(utterance => utterance.number == number)
}

pub fn Sequence.update(edit self, at: Size, change: fn(edit Work)) {
  require at < @unfinished.size

  change(edit @unfinished[at].work)
}

// Finishes the utterance at `at` so that its action can be sent, and returns its number. Returns
// none if it isn't that utterance's turn.
pub fn Sequence.release(edit self, at: Size) -> Int? {
  require at < @unfinished.size
  claim (result is not none) == (at == 0)
  claim if result is some(number) {
    number == (old @unfinished)[at].number and @acted == old @acted + [number]
  }

  if at > 0 { return none }
  number = @unfinished.remove(0).number
  @acted = proof_only(@acted + [number])
  number
}

// Finishes the utterance at `at` with no action, and returns its number.
pub fn Sequence.drop(edit self, at: Size) -> Int {
  require at < @unfinished.size
  claim result == (old @unfinished)[at].number and @dropped == old @dropped + [result]

  number = @unfinished.remove(at).number
  @dropped = proof_only(@dropped + [number])
  number
}

// Drops the latest unfinished utterance, if there is one, and returns its number.
pub fn Sequence.scratch(edit self) -> Int? {
  claim (result is none) == (old @unfinished).is_empty()
  claim if result is some(number) {
    @dropped == old @dropped + [number]
      and (any utterance in old @unfinished { utterance.number == number })
      and every utterance in old @unfinished { utterance.number <= number }
  }

  // All of the others are still in line, just as they were.
  claim if result is not none {
    identical(@unfinished[..], (old @unfinished)[..(old @unfinished).size - 1])
  }

  if @unfinished.is_empty() { none } else { @drop(@unfinished.size - 1) }
}
