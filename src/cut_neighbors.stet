// The neighbors of what a cut leaves. slicing.stet works out its outline.

part of partly

// Adds to the outline of a part that starts where `whole` does.
fn PartialText.as_start_of(take self, whole: PartialText) -> PartialText {
  claim result.has_outline_of(old self)
  claim every text: List<Char>, part: List<Char> {
    if whole.describes(text) and text.starts_with(part) and (old self).describes(part) {
      result.describes(part)
    }
  }

  claim whole.is_known() or result.starts_like(whole)
  claim if whole.is_outline() { result == old self }

  stored = whole.neighbors else return self
  if @is_known() { return self }
  first = alphabet.common(stored.first, @placed_first())
  @neighbors = Neighbors {
    first,
    last: @placed_last(),
    pairs: @pairs_after_cut(stored.pairs, whole.length),
  }

  self
}

// Adds to the outline of a part that ends where `whole` does.
fn PartialText.as_end_of(take self, whole: PartialText) -> PartialText {
  claim result.has_outline_of(old self)
  claim every text: List<Char>, part: List<Char> {
    if whole.describes(text) and text.ends_with(part) and (old self).describes(part) {
      result.describes(part)
    }
  }

  claim whole.is_known() or result.ends_like(whole)
  claim if whole.is_outline() { result == old self }

  stored = whole.neighbors else return self
  if @is_known() { return self }
  last = alphabet.common(stored.last, @placed_last())
  @neighbors = Neighbors {
    first: @placed_first(),
    last,
    pairs: @pairs_after_cut(stored.pairs, whole.length),
  }

  self
}

// Once one or two characters are dropped from `whole`, it starts with what its pairs lead to.
fn PartialText.starting_past(take self, dropped: Size, whole: PartialText) -> PartialText {
  claim result.has_outline_of(old self) or (1 <= dropped <= 2 and result.is_one_end_of(old self))
  claim every text: List<Char> {
    if whole.describes(text) and (old self).describes(without_first(text, dropped)) {
      result.describes(without_first(text, dropped))
    }
  }

  claim result.ends_like(old self)
  claim result.starts_as_led(dropped, whole) or (old self).neighbors is none
  claim if (old self).is_outline() { result == old self }

  if dropped is not 1 | 2 or not @prefix.is_empty() { return self }
  stored = @neighbors else return self
  had = whole.all_neighbors()
  second = had.pairs.after(had.first)
  uncovered = if dropped == 1 { second } else { had.pairs.after(second) }

  // If the middle can't come first, there's none. A trim wouldn't notice, with no padding to take.
  if @length.min == @suffix.size and not uncovered.overlaps(@middle) { return spelled(@suffix) }
  @neighbors = Neighbors { ..stored, first: alphabet.common(stored.first, uncovered) }
  self
}

// The same, for characters that are dropped from the end.
fn PartialText.ending_short_of(take self, dropped: Size, whole: PartialText) -> PartialText {
  claim result.has_outline_of(old self) or (1 <= dropped <= 2 and result.is_one_end_of(old self))
  claim every text: List<Char> {
    if whole.describes(text) and (old self).describes(without_last(text, dropped)) {
      result.describes(without_last(text, dropped))
    }
  }

  claim result.starts_like(old self)
  claim result.ends_as_led(dropped, whole) or (old self).neighbors is none

  if dropped is not 1 | 2 or not @suffix.is_empty() { return self }
  stored = @neighbors else return self
  had = whole.all_neighbors()
  second = had.pairs.before(had.last)
  uncovered = if dropped == 1 { second } else { had.pairs.before(second) }
  if @length.min == @prefix.size and not uncovered.overlaps(@middle) { return spelled(@prefix) }
  @neighbors = Neighbors { ..stored, last: alphabet.common(stored.last, uncovered) }
  self
}

// A cut that spares the shortest text, and leaves room for two characters in the middle, leaves a
// place for every pair. That's the usual cut in a loop, and then the ends needn't be read again.
fn PartialText.pairs_after_cut(self, pairs: Pairs, uncut: Bounds) -> Pairs {
  claim every a: Char, b: Char {
    if result.holds(a, b) { pairs.holds(a, b) }
  }

  claim every text: List<Char> {
    if @describes(text) and pairs.hold_for(text) { result.hold_for(text) }
  }

  is_roomy = @length.min == uncut.min and @length.reaches(@prefix.size + @suffix.size + 2)
  if is_roomy { pairs } else { @placed_pairs(pairs) }
}

// After one or two characters are dropped from `whole`, it only starts with what the pairs lead to
// in that many steps. A known beginning needs no such rule.
pub spec fn PartialText.starts_as_led(self, dropped: Int, whole: PartialText) -> Bool {
  dropped < 1 or dropped > 2 or @prefix.size > 0 or every c: Char {
    if @may_start(c) {
      any a: Char {
        whole.may_pair(a, c)
          and if dropped == 1 {
            whole.may_start(a)
          } else {
            any b: Char { whole.may_start(b) and whole.may_pair(b, a) }
          }
      }
    }
  }
}

pub spec fn PartialText.ends_as_led(self, dropped: Int, whole: PartialText) -> Bool {
  dropped < 1 or dropped > 2 or @suffix.size > 0 or every c: Char {
    if @may_end(c) {
      any a: Char {
        whole.may_pair(c, a)
          and if dropped == 1 {
            whole.may_end(a)
          } else {
            any b: Char { whole.may_pair(a, b) and whole.may_end(b) }
          }
      }
    }
  }
}

// It's just the shortest text of `other`, which is the only end that `other` has.
spec fn PartialText.is_one_end_of(self, other: PartialText) -> Bool {
  @is_exactly(other.prefix + other.suffix)
    and @length.min == other.length.min
    and (other.prefix.is_empty() or other.suffix.is_empty())
}
