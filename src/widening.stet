// Making a description wider until it covers another, and the count that shows that this ends.

part of partly

// Whether this description says nothing that `other` doesn't. If so, it admits every text that
// `other` does.
pub fn PartialText.covers(self, other: PartialText) -> Bool {
  claim every text: List<Char> {
    if result and other.describes(text) { @describes(text) }
  }

  // A loop that waits for this to be true isn't kept waiting by a text that hasn't changed.
  claim if other == self { result }
  claim if other.is_known() { result == @describes(other.prefix) }

  @covers_outline(other) and @has_contents_within(other) and @covers_neighbors(other)
}

fn PartialText.covers_neighbors(self, other: PartialText) -> Bool {
  claim result
    == (@neighbors is none
      or (other.has_pairs_of(self) and every c: Char {
        (not other.may_start(c) or @may_start(c)) and (not other.may_end(c) or @may_end(c))
      }))

  claim every text: List<Char> {
    if result and other.describes(text) and @neighbors is some(stored) { stored.hold_for(text) }
  }

  stored = @neighbors else return true
  stored.covers(other.all_neighbors())
}

fn PartialText.covers_outline(self, other: PartialText) -> Bool {
  @length.covers(other.length)
    and other.prefix.starts_with(@prefix)
    and other.suffix.ends_with(@suffix)
    and @middle.covers(other.chars_inside(@prefix.size, @suffix.size))
}

// Like `either`, but gives up a limit on the length as soon as `next` passes it. Widening again and
// again always comes to rest, so it's what to use at the top of a loop that `settle` doesn't fit,
// such as one that changes several texts.
pub fn PartialText.widen(self, next: PartialText) -> PartialText {
  claim every text: List<Char> {
    if @describes(text) or next.describes(text) { result.describes(text) }
  }

  claim if @covers(next) {
    identical(result, self)
  } else {
    result.prefix == @prefix.common_prefix(next.prefix)
      and result.suffix == @suffix.common_suffix(next.suffix)
  }

  // A limit that `next` keeps to is kept, and no character is made up.
  claim if next.length.min >= @length.min { result.length.min == @length.min }
  claim if next.is_no_longer_than(self) { result.length.max == @length.max }
  claim every c: Char {
    if result.may_use(c) { @may_use(c) or @middle.holds(c) or next.may_use(c) }
  }

  // Whatever else is given up, an empty text isn't made up.
  claim if @length.min > 0 and next.length.min > 0 { result.length.min > 0 }

  claim result.length.covers(@length) and result.length.min <= next.length.min
  claim @covers(next) or result.facts_left() < @facts_left()
  claim result.large_facts_left() - result.length.min <= @large_facts_left() - @length.min

  if @covers(next) { return self }
  both = @either(next)
  length = Bounds {
    min: if both.length.min < @length.min {
      max(max(both.prefix.size, both.suffix.size), min(both.length.min, 1))
    } else {
      @length.min
    },
    max: if both.length.max == @length.max { @length.max } else { none },
  }

  middle = @middle.union(both.middle)
  proof alphabet.growing_leaves_fewer_out(@middle, middle)
  wider = PartialText { ..both, length, middle }
  prove wider.large_facts_left() <= @large_facts_left()
  prove wider.large_facts_left() < @large_facts_left()
      or wider.small_facts_left() < @small_facts_left() by {
    if wider.large_facts_left() == @large_facts_left() {
      prove wider.prefix == @prefix and wider.suffix == @suffix
      prove @covers_outline(next)
      prove next.contents.pieces.has_all(@contents.pieces)
      prove every c: Char {
        if wider.contents.chars.holds(c) { @contents.chars.holds(c) and next.must_use(c) }
      }

      alphabet.growing_leaves_fewer_out(wider.contents.chars, @contents.chars)
      if @neighbors is some(before) and wider.neighbors is some(after) {
        neighbors.growing_leaves_fewer_out(before, after)
      }
    }
  }

  wider
}

// Forgets half of each end that has shrunk, so that a long one is gone in a few more rounds.
fn PartialText.halve_ends_shorter_than(self, earlier: PartialText) -> PartialText {
  claim every text: List<Char> {
    if @describes(text) { result.describes(text) }
  }

  claim result.length == @length and result.facts_left() <= @facts_left()

  if @is_known() { return self }
  front = if @prefix.size < earlier.prefix.size { @prefix.size / 2 } else { @prefix.size }
  back = if @suffix.size < earlier.suffix.size { @suffix.size / 2 } else { @suffix.size }
  middle = @middle.union(@chars_inside(front, back))
  PartialText { ..self, prefix: @prefix[..front], suffix: @suffix.last_items(back), middle }
}

// A count of what the description rules out, which each widening makes smaller.
pub spec fn PartialText.facts_left(self) -> Int {
  opaque

  claim result >= 0

  // Giving up a large fact may add small ones, such as a piece's characters, so it outweighs them
  // all.
  @large_facts_left() * (1 << 42) + @small_facts_left()
}

spec fn PartialText.large_facts_left(self) -> Int {
  upper_limits = if @length.max is none { 0 } else { 1 }
  of_outline = @prefix.size + @suffix.size + @length.min + upper_limits + @middle.count_left_out()
  of_outline + @contents.pieces.size + if @neighbors is none { 1 } else { 0 }
}

spec fn PartialText.small_facts_left(self) -> Int {
  claim 0 <= result < 1 << 42

  ruled_out = if @neighbors is some(stored) { stored.count_left_out() } else { 0 }
  ruled_out + 0x11_0000 - @contents.chars.count_left_out()
}
