// Descriptions of text that a loop keeps changing.

part of partly

// After this many rounds, `settle` stops following an end that wears away a character at a time.
const patient_rounds = 64

// Describes a text that begins as `start`, after any number of rounds of a loop, including none.
// `step` does to a description what one round does to the text. It's called several times.
pub fn settle<E>(
  start: PartialText,
  step: pure fn(PartialText) -> PartialText fails E,
) -> PartialText fails E {
  claim if succeeds {
    every text: List<Char> {
      if start.describes(text) { result.describes(text) }
    }
  }

  claim if succeeds { result.covers(step(result)) }
  claim terminates

  // If a round adds no text, nothing is lost of the ends or the length.
  claim if succeeds and start.covers(step(start)) {
    result.prefix == start.prefix
      and result.suffix == start.suffix
      and result.length == start.length
  }

  // If no branch takes a text past a limit that the start is within, then neither does the loop.
  claim if succeeds {
    every limit: Size {
      if start.is_at_most(limit) and always_keeps_to(limit, step) { result.is_at_most(limit) }
    }
  }

  var stable = copy start, next = step(start), patience = patient_rounds
  while not stable.covers(next) {
    // Each round only adds texts, and gives up at least one of a finite number of facts.
    invariant every text: List<Char> {
      if start.describes(text) { stable.describes(text) }
    }

    invariant if start.covers(step(start)) { stable == start and next == step(start) }
    decreases stable.facts_left()

    wider = stable.widen(next)
    stable = if patience > 0 { wider } else { wider.halve_ends_shorter_than(stable) }
    if patience > 0 { patience -= 1 }
    next = step(stable)
  }

  // Widening gives up limits that the loop itself may enforce, as when it cuts the text short. One
  // more round brings those back.
  tighter = start.either(next)
  if tighter.covers(step(tighter)) { tighter } else { stable }
}

// Whether this description says nothing that `other` doesn't. If so, it admits every text that
// `other` does.
pub fn PartialText.covers(self, other: PartialText) -> Bool {
  claim every text: List<Char> {
    if result and other.describes(text) { @describes(text) }
  }

  // A loop that waits for this to be true isn't kept waiting by a text that hasn't changed.
  claim if other == self { result }
  claim if other.is_known() { result == @describes(other.prefix) }

  @length.covers(other.length)
    and other.prefix.starts_with(@prefix)
    and other.suffix.ends_with(@suffix)
    and @middle.covers(other.chars_inside(@prefix.size, @suffix.size))
}

// Like `either`, but gives up a limit on the length as soon as `next` passes it. Widening again and
// again always comes to rest, so it's what to use at the top of a loop that `settle` doesn't fit,
// such as one that changes several texts.
pub fn PartialText.widen(self, next: PartialText) -> PartialText {
  claim every text: List<Char> {
    if @describes(text) or next.describes(text) { result.describes(text) }
  }

  claim if @covers(next) {
    result == self
  } else {
    result.prefix == @prefix.common_prefix(next.prefix)
      and result.suffix == @suffix.common_suffix(next.suffix)
  }

  // A limit that `next` keeps to is kept, and no character is made up.
  claim if next.length.min >= @length.min { result.length.min == @length.min }
  claim if next.is_no_longer_than(self) { result.length.max == @length.max }
  claim every c: Char {
    if result.may_use(c) { @may_use(c) or @middle.holds(c) or next.may_use(c) }
  }

  claim @covers(next) or result.facts_left() < @facts_left()

  if @covers(next) { return self }
  both = @either(next)
  length = Bounds {
    min: if both.length.min < @length.min {
      max(both.prefix.size, both.suffix.size)
    } else {
      @length.min
    },
    max: if both.length.max == @length.max { @length.max } else { none },
  }

  middle = @middle.union(both.middle)
  proof alphabet.growing_leaves_fewer_out(@middle, middle)
  PartialText { ..both, length, middle }
}

// Forgets half of each end that has shrunk, so that a long one is gone in a few more rounds.
fn PartialText.halve_ends_shorter_than(self, earlier: PartialText) -> PartialText {
  claim every text: List<Char> {
    if @describes(text) { result.describes(text) }
  }

  claim result.facts_left() <= @facts_left()

  if @is_known() { return self }
  front = if @prefix.size < earlier.prefix.size { @prefix.size / 2 } else { @prefix.size }
  back = if @suffix.size < earlier.suffix.size { @suffix.size / 2 } else { @suffix.size }
  middle = @middle.union(@chars_inside(front, back))
  PartialText {
    prefix: @prefix[..front],
    suffix: @suffix.last_items(back),
    length: @length,
    middle,
  }
}

pub spec fn PartialText.is_at_most(self, limit: Int) -> Bool {
  @length.max is some(most) and most <= limit
}

// The step keeps to the limit whatever it's given.
pub spec fn always_keeps_to<E>(
  limit: Size,
  step: pure fn(PartialText) -> PartialText fails E,
) -> Bool {
  opaque
  every text: PartialText {
    step(text) never fails and if step(text) returns next { keeps_to(limit, text, next) }
  }
}

// What a round does to the upper limit if each branch either cuts the text to `limit` or less, or
// doesn't lengthen it. Trimming may leave just a known end of a text that had no upper limit.
pub spec fn keeps_to(limit: Size, before: PartialText, after: PartialText) -> Bool {
  if before.length.max is some(most) { return after.is_at_most(max(limit, most)) }
  after.length.max is none or after.is_at_most(max(limit, before.length.min))
}

// `history` is a text before a loop, and after each of its rounds so far. Each round that began
// with a text that fits `before` left one that fits `after`.
pub spec fn rounds_fit(history: [List<Char>], before: PartialText, after: PartialText) -> Bool {
  every at in 1..history.size {
    if before.describes(history[at - 1]) { after.describes(history[at]) }
  }
}

// A description that covers what one round makes of it holds after any number of rounds. Call this
// to prove that of a loop of your own, with `next` as your step's answer for `settled`.
pub proof fn every_round_fits(settled: PartialText, next: PartialText, history: [List<Char>]) {
  claim if history.size > 0
      and settled.describes(history[0])
      and settled.covers(next)
      and rounds_fit(history, settled, next) {
    every text in history { settled.describes(text) }
  }
}

// A count of what the description rules out, which each widening makes smaller.
pub spec fn PartialText.facts_left(self) -> Int {
  claim result >= 0

  upper_limits = if @length.max is none { 0 } else { 1 }
  @prefix.size + @suffix.size + @length.min + upper_limits + @middle.count_left_out()
}
