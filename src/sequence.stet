// Numbers a speaker's utterances, and lets them act only in the order that they were spoken.
// `Work` is whatever the caller needs to remember about each one. Each step of a chain is an
// utterance of its own here.

pub data Utterance<Work> {
  number: Int,
  first_step: Int,  // the number that its chain starts with, or else its own
  work: Work,
  // the utterances that it depends on, and that aren't yet known to have worked
  awaited: List<Int>,
  depends_on: ProofOnly<List<Int>>,
}

pub type Sequence<Work> {
  pub readonly spoken: Size = 0,
  pub readonly unfinished: List<Utterance<Work>> = [],
  // Every utterance that `release` has let act, as it was then.
  pub readonly acted: ProofOnly<List<Utterance<Work>>> = proof_only([]),
  dropped: ProofOnly<List<Int>> = proof_only([]),  // every number that was dropped or scratched
  // Every number that was reported to have worked.
  pub readonly worked: ProofOnly<List<Int>> = proof_only([]),
}
  // Actions happen in spoken order, and none happens twice.
  claim every later in 0..@acted.size {
    every earlier in 0..later { @acted[earlier].number < @acted[later].number }
  }
  claim every done in @acted {
    done.number <= @spoken and every utterance in @unfinished { done.number < utterance.number }
  }
  claim every utterance in @unfinished { 1 <= utterance.number <= @spoken }
  claim every later in 0..@unfinished.size {
    every earlier in 0..later { @unfinished[earlier].number < @unfinished[later].number }
  }
  // An utterance that was dropped or scratched never acts, before or after.
  claim every number in @dropped {
    number <= @spoken
      and (every done in @acted { done.number != number })
      and every utterance in @unfinished { utterance.number != number }
  }
  // An utterance keeps waiting for each one that it depends on, until that one has worked.
  claim every utterance in @unfinished {
    every number in utterance.depends_on { utterance.awaited.has(number) or @worked.has(number) }
  }
  claim every done in @acted {
    every number in done.depends_on { @worked.has(number) }
  }
  // No step of a chain acts unless every step before it has worked.
  claim every done in @acted {
    every number in done.first_step..done.number { @worked.has(number) }
  }
  claim every utterance in @unfinished {
    utterance.first_step <= utterance.number
      and every number in utterance.first_step..utterance.number {
        utterance.depends_on.has(number)
      }
  }
  // Nothing comes between the steps of a chain.
  claim every later in 0..@unfinished.size {
    every earlier in 0..later {
      is_in_or_before(@unfinished[earlier], @unfinished[later].first_step)
    }
  }

pub spec fn is_in_or_before<Work>(utterance: Utterance<Work>, first_step: Int) -> Bool {
  utterance.first_step == first_step or utterance.number < first_step
}

pub fn Sequence.new() -> Sequence<Work> { Sequence {} }

// Numbers an utterance that has no action to wait for.
pub fn Sequence.take_number(edit self) -> Int {
  claim result == old @spoken + 1
  claim identical(self, Sequence { ..old self, spoken: @spoken }) and @spoken == result

  @spoken += 1
  @spoken
}

// Numbers an utterance, and puts it at the end of the line.
pub fn Sequence.add(edit self, take work: Work, depends_on: [Int], first_step: Int) -> Int {
  proved require first_step <= @spoken + 1
  proved require every number in first_step..=@spoken { depends_on.has(number) }
  proved require every utterance in @unfinished { is_in_or_before(utterance, first_step) }
  claim result == old @spoken + 1 and @spoken == result
  claim @unfinished.last() is some(last)
    and last.number == result
    and last.first_step == first_step
    and identical(last.work, old work)
    and last.depends_on == depends_on
    and last.awaited == depends_on

  // Nothing else changes.
  claim identical(@unfinished[..@unfinished.size - 1], (old @unfinished)[..])
  claim identical(self, Sequence { ..old self, spoken: @spoken, unfinished: @unfinished })

  @spoken += 1
  @unfinished.push(Utterance {
    number: @spoken,
    first_step,
    work,
    awaited: copy depends_on,
    depends_on: proof_only(copy depends_on),
  })

  @spoken
}

// Returns an utterance's position in `unfinished`.
pub fn Sequence.find(self, number: Int) -> Size? {
  @unfinished.find_where(utterance => utterance.number == number)
}

pub fn Sequence.update(edit self, at: Size, change: fn(edit Work)) {
  require at < @unfinished.size

  // Only that utterance's work changes.
  claim identical(@unfinished[..], (old @unfinished).with_item_at(at, Utterance {
    ..(old @unfinished)[at],
    work: @unfinished[at].work,
  }))

  claim identical(self, Sequence { ..old self, unfinished: @unfinished })

  change(edit @unfinished[at].work)
}

// Finishes the utterance at `at` so that its action can be sent, and returns its number. Returns
// none if it isn't that utterance's turn, or it's still waiting for an outcome.
pub fn Sequence.release(edit self, at: Size) -> Int? {
  require at < @unfinished.size
  claim (result is not none) == (at == 0 and (old @unfinished)[at].awaited.is_empty())
  claim if result is some(number) {
    number == (old @unfinished)[at].number
      and identical(@acted, old @acted + [(old @unfinished)[at]])
  }

  // Nothing acts until all that it depends on has worked.
  claim if result is not none {
    every number in (old @unfinished)[at].depends_on { @worked.has(number) }
  }

  // Nothing else changes.
  claim if result is none {
    identical(self, old self)
  } else {
    identical(@unfinished[..], (old @unfinished)[1..])
      and identical(self, Sequence { ..old self, unfinished: @unfinished, acted: @acted })
  }

  if at > 0 or not @unfinished[at].awaited.is_empty() { return none }
  @acted = proof_only(@acted + [@unfinished[0]])
  @unfinished.remove(0).number
}

// Records that an utterance's action has worked, so that nothing waits for it any longer.
pub fn Sequence.report_success(edit self, number: Int) {
  claim @worked == old @worked + [number]
  claim every utterance in @unfinished { not utterance.awaited.has(number) }

  // Each utterance keeps its place and its work, and still waits for all the others.
  claim @unfinished.size == (old @unfinished).size
  claim every at, was in old @unfinished {
    identical(@unfinished[at], Utterance { ..was, awaited: @unfinished[at].awaited })
      and @unfinished[at].awaited == was.awaited.filter(each => each != number)
  }

  claim identical(self, Sequence { ..old self, unfinished: @unfinished, worked: @worked })

  @worked = proof_only(@worked + [number])
  for edit utterance in @unfinished { utterance.awaited.retain(each => each != number) }
}

// Finishes the utterance at `at` with no action, and returns its number.
pub fn Sequence.drop(edit self, at: Size) -> Int {
  require at < @unfinished.size
  claim result == (old @unfinished)[at].number and @dropped == old @dropped + [result]

  // All of the others are still in line, just as they were.
  claim identical(@unfinished[..], (old @unfinished).without(at))
  claim identical(self, Sequence { ..old self, unfinished: @unfinished, dropped: @dropped })

  number = @unfinished.remove(at).number
  @dropped = proof_only(@dropped + [number])
  number
}

// Drops the latest unfinished utterance, with all that's left of its chain, and returns their
// numbers.
pub fn Sequence.scratch(edit self) -> List<Int> {
  claim @dropped == old @dropped + result
  claim result.size + @unfinished.size == (old @unfinished).size
  claim every at, number in result { (old @unfinished)[@unfinished.size + at].number == number }
  claim if (old @unfinished).last() is some(latest) {
    every at, was in old @unfinished {
      (at >= @unfinished.size) == (was.first_step == latest.first_step)
    }
  }

  // All of the others are still in line, just as they were.
  claim identical(@unfinished[..], (old @unfinished)[..@unfinished.size])
  claim identical(self, Sequence { ..old self, unfinished: @unfinished, dropped: @dropped })

  first_step = @unfinished.last()?.first_step else return []
  start = @unfinished.find_where(utterance => utterance.first_step == first_step)
    else panic("the last utterance is in its own chain")
  numbers = @unfinished[start..].map(utterance => utterance.number)
  @unfinished.truncate(start)
  @dropped = proof_only(@dropped + numbers)
  numbers
}
