// Descriptions of text that a loop keeps changing.

part of partly

// Describes a text that begins as `start`, after any number of rounds of a loop, including none.
// `step` does to a description what one round does to the text. It's called several times.
pub fn settle<E>(
  start: PartialText,
  step: pure fn(PartialText) -> PartialText fails E,
) -> PartialText fails E {
  claim if succeeds {
    every text: List<Char> {
      if start.describes(text) { result.describes(text) }
    }
  }

  claim if succeeds { result.covers(step(result)) }
  claim terminates

  var stable = copy start, next = step(start)
  while not stable.covers(next) {
    invariant next == step(stable)
    invariant every text: List<Char> {
      if start.describes(text) { stable.describes(text) }
    }

    decreases stable.facts_left()

    stable = stable.widen(next)
    next = step(stable)
  }

  // Widening gives up limits that the loop itself may enforce, as when it cuts the text short. One
  // more round brings those back.
  tighter = start.either(next)
  if tighter.covers(step(tighter)) { tighter } else { stable }
}

// Whether this description says nothing that `other` doesn't. If so, it admits every text that
// `other` does.
pub fn PartialText.covers(self, other: PartialText) -> Bool {
  claim every text: List<Char> {
    if result and other.describes(text) { @describes(text) }
  }

  @length.covers(other.length)
    and other.prefix.starts_with(@prefix)
    and other.suffix.ends_with(@suffix)
    and @middle.covers(other.chars_inside(@prefix.size, @suffix.size))
}

// Like `either`, but gives up a limit on the length as soon as `next` passes it. Widening again and
// again always comes to rest, so it's what to use at the top of a loop that `settle` doesn't fit,
// such as one that changes several texts.
pub fn PartialText.widen(self, next: PartialText) -> PartialText {
  claim every text: List<Char> {
    if @describes(text) or next.describes(text) { result.describes(text) }
  }

  claim if @covers(next) {
    result == self
  } else {
    result.prefix == @prefix.common_prefix(next.prefix)
      and result.suffix == @suffix.common_suffix(next.suffix)
  }

  claim @covers(next) or result.facts_left() < @facts_left()

  if @covers(next) { return self }
  both = @either(next)
  length = Bounds {
    min: if both.length.min < @length.min {
      max(both.prefix.size, both.suffix.size)
    } else {
      @length.min
    },
    max: if both.length.max == @length.max { @length.max } else { none },
  }

  middle = @middle.union(both.middle)
  proof alphabet.growing_leaves_fewer_out(@middle, middle)
  PartialText { ..both, length, middle }
}

// A count of what the description rules out, which each widening makes smaller.
pub spec fn PartialText.facts_left(self) -> Int {
  claim result >= 0

  upper_limits = if @length.max is none { 0 } else { 1 }
  @prefix.size + @suffix.size + @length.min + upper_limits + @middle.count_left_out()
}
