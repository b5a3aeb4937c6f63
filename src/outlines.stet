// A description's outline is its ends, its length and its middle's alphabet. Each operation works
// that out first, and then adds what it knows of the text's neighboring characters and contents.

part of partly

// The same description, with nothing but its outline.
fn PartialText.outline(self) -> PartialText {
  claim result.has_outline_of(self) and result.is_outline()
  claim every text: List<Char> {
    if @describes(text) { result.describes(text) }
  }

  PartialText { prefix: @prefix, suffix: @suffix, length: @length, middle: @middle }
}

// The neighbors of any description, even one that doesn't store them.
fn PartialText.all_neighbors(self) -> Neighbors {
  claim every text: List<Char> {
    if @describes(text) { result.hold_for(text) }
  }

  claim every c: Char { result.first.holds(c) == @may_start(c) }
  claim every c: Char { result.last.holds(c) == @may_end(c) }
  claim every a: Char, b: Char { result.pairs.holds(a, b) == @may_pair(a, b) }

  if @neighbors is some(stored) { return stored }
  if @is_known() { Neighbors.of_chars(@prefix) } else { Neighbors.any() }
}

fn PartialText.first_chars(self) -> Alphabet {
  claim every c: Char { result.holds(c) == @may_start(c) }

  if @neighbors is some(stored) { return stored.first }
  if @is_known() { Alphabet.of_chars(@prefix.first_items(1)) } else { Alphabet.everything() }
}

fn PartialText.last_chars(self) -> Alphabet {
  claim every c: Char { result.holds(c) == @may_end(c) }

  if @neighbors is some(stored) { return stored.last }
  if @is_known() { Alphabet.of_chars(@suffix.last_items(1)) } else { Alphabet.everything() }
}

// Adds to the outline of a part that starts where `whole` does.
fn PartialText.as_start_of(take self, whole: PartialText) -> PartialText {
  claim result.has_outline_of(old self)
  claim every text: List<Char>, part: List<Char> {
    if whole.describes(text) and text.starts_with(part) and (old self).describes(part) {
      result.describes(part)
    }
  }

  claim whole.is_known() or result.starts_like(whole)
  claim if whole.is_outline() { result == old self }

  stored = whole.neighbors else return self
  if @is_known() { return self }
  first = alphabet.common(stored.first, @placed_first())
  @neighbors = Neighbors {
    first,
    last: @placed_last(),
    pairs: @pairs_after_cut(stored.pairs, whole.length),
  }

  self
}

// Adds to the outline of a part that ends where `whole` does.
fn PartialText.as_end_of(take self, whole: PartialText) -> PartialText {
  claim result.has_outline_of(old self)
  claim every text: List<Char>, part: List<Char> {
    if whole.describes(text) and text.ends_with(part) and (old self).describes(part) {
      result.describes(part)
    }
  }

  claim whole.is_known() or result.ends_like(whole)
  claim if whole.is_outline() { result == old self }

  stored = whole.neighbors else return self
  if @is_known() { return self }
  last = alphabet.common(stored.last, @placed_last())
  @neighbors = Neighbors {
    first: @placed_first(),
    last,
    pairs: @pairs_after_cut(stored.pairs, whole.length),
  }

  self
}

// Once one or two characters are dropped from `whole`, it starts with what its pairs lead to.
fn PartialText.starting_past(take self, dropped: Size, whole: PartialText) -> PartialText {
  claim result.has_outline_of(old self) or (1 <= dropped <= 2 and result.is_one_end_of(old self))
  claim every text: List<Char> {
    if whole.describes(text) and (old self).describes(without_first(text, dropped)) {
      result.describes(without_first(text, dropped))
    }
  }

  claim result.ends_like(old self)
  claim result.starts_as_led(dropped, whole) or (old self).neighbors is none
  claim if (old self).is_outline() { result == old self }

  if dropped is not 1 | 2 or not @prefix.is_empty() { return self }
  stored = @neighbors else return self
  had = whole.all_neighbors()
  second = had.pairs.after(had.first)
  uncovered = if dropped == 1 { second } else { had.pairs.after(second) }

  // If the middle can't come first, there's none. A trim wouldn't notice, with no padding to take.
  if @length.min == @suffix.size and not uncovered.overlaps(@middle) { return spelled(@suffix) }
  @neighbors = Neighbors { ..stored, first: alphabet.common(stored.first, uncovered) }
  self
}

// The same, for characters that are dropped from the end.
fn PartialText.ending_short_of(take self, dropped: Size, whole: PartialText) -> PartialText {
  claim result.has_outline_of(old self) or (1 <= dropped <= 2 and result.is_one_end_of(old self))
  claim every text: List<Char> {
    if whole.describes(text) and (old self).describes(without_last(text, dropped)) {
      result.describes(without_last(text, dropped))
    }
  }

  claim result.starts_like(old self)
  claim result.ends_as_led(dropped, whole) or (old self).neighbors is none

  if dropped is not 1 | 2 or not @suffix.is_empty() { return self }
  stored = @neighbors else return self
  had = whole.all_neighbors()
  second = had.pairs.before(had.last)
  uncovered = if dropped == 1 { second } else { had.pairs.before(second) }
  if @length.min == @prefix.size and not uncovered.overlaps(@middle) { return spelled(@prefix) }
  @neighbors = Neighbors { ..stored, last: alphabet.common(stored.last, uncovered) }
  self
}

// A cut that spares the shortest text, and leaves room for two characters in the middle, leaves a
// place for every pair. That's the usual cut in a loop, and then the ends needn't be read again.
fn PartialText.pairs_after_cut(self, pairs: Pairs, uncut: Bounds) -> Pairs {
  claim every a: Char, b: Char {
    if result.holds(a, b) { pairs.holds(a, b) }
  }

  claim every text: List<Char> {
    if @describes(text) and pairs.hold_for(text) { result.hold_for(text) }
  }

  is_roomy = @length.min == uncut.min and @length.reaches(@prefix.size + @suffix.size + 2)
  if is_roomy { pairs } else { @placed_pairs(pairs) }
}

// Those of `pairs` that the outline has a place for. If the others were kept, the next join could
// make room for them, and so bring back a pair that a cut had ruled out.
fn PartialText.placed_pairs(self, pairs: Pairs) -> Pairs {
  claim every a: Char, b: Char {
    if result.holds(a, b) { pairs.holds(a, b) }
  }

  claim every text: List<Char> {
    if @describes(text) and pairs.hold_for(text) { result.hold_for(text) }
  }

  in_ends = Pairs.of_chars(@prefix).union(Pairs.of_chars(@suffix))
  ends = @prefix.size + @suffix.size
  var past_ends =
    Pairs.across(Alphabet.of_chars(@prefix.last_items(1)), @beside_an_end(@suffix.first_items(1)))
  if @length.reaches(ends + 1) {
    past_ends = past_ends.union(Pairs.across(@middle, Alphabet.of_chars(@suffix.first_items(1))))
  }

  if @length.reaches(ends + 2) { past_ends = past_ends.union(Pairs.across(@middle, @middle)) }

  // Putting these two together first could cost the product of their sizes.
  pairs.intersection(in_ends).union(pairs.intersection(past_ends))
}

// The first characters that the outline has a place for.
fn PartialText.placed_first(self) -> Alphabet {
  claim every text: List<Char> {
    if @describes(text) and text.size > 0 { result.holds(text[0]) }
  }

  if @prefix.is_empty() {
    @beside_an_end(@suffix.first_items(1))
  } else {
    Alphabet.of_chars(@prefix[..1])
  }
}

fn PartialText.placed_last(self) -> Alphabet {
  claim every text: List<Char> {
    if @describes(text) and text.size > 0 { result.holds(text[text.size - 1]) }
  }

  if @suffix.is_empty() {
    @beside_an_end(@prefix.last_items(1))
  } else {
    Alphabet.of_chars(@suffix.last_items(1))
  }
}

// What may stand next to one end. That's the middle, or else the `nearest` character of the other.
fn PartialText.beside_an_end(self, nearest: [Char]) -> Alphabet {
  claim every c: Char {
    result.holds(c)
      == ((@has_room_for_middle() and @middle.holds(c))
        or (@length.holds(@prefix.size + @suffix.size) and nearest.has(c)))
  }

  ends = @prefix.size + @suffix.size
  touching = if @length.has(ends) { Alphabet.of_chars(nearest) } else { Alphabet.empty() }
  if @length.reaches(ends + 1) { @middle.union(touching) } else { touching }
}

// The description doesn't rule out this first character.
pub spec fn PartialText.may_start(self, c: Char) -> Bool {
  if @neighbors is some(stored) { return stored.first.holds(c) }
  not @is_exactly(@prefix) or @prefix.first() == c
}

pub spec fn PartialText.may_end(self, c: Char) -> Bool {
  if @neighbors is some(stored) { return stored.last.holds(c) }
  not @is_exactly(@prefix) or @prefix.last() == c
}

// It doesn't rule out b straight after a.
pub spec fn PartialText.may_pair(self, a: Char, b: Char) -> Bool {
  if @neighbors is some(stored) { return stored.pairs.holds(a, b) }
  not @is_exactly(@prefix) or alphabet.has_pair(@prefix, a, b)
}

pub spec fn PartialText.may_pair_all(self, part: [Char]) -> Bool {
  every at in 1..part.size { @may_pair(part[at - 1], part[at]) }
}

// An operation that made this from `source` brought in no pair of its own.
pub spec fn PartialText.has_pairs_of(self, source: PartialText) -> Bool {
  every a: Char, b: Char {
    if @may_pair(a, b) { source.may_pair(a, b) }
  }
}

// It has no pair and no first character that `whole` rules out. A part that's fully known needs no
// such rule, since it's just what the real texts have there.
pub spec fn PartialText.starts_like(self, whole: PartialText) -> Bool {
  @is_exactly(@prefix)
    or (@has_pairs_of(whole) and every c: Char {
      if @may_start(c) { whole.may_start(c) }
    })
}

pub spec fn PartialText.ends_like(self, whole: PartialText) -> Bool {
  @is_exactly(@prefix)
    or (@has_pairs_of(whole) and every c: Char {
      if @may_end(c) { whole.may_end(c) }
    })
}

// After one or two characters are dropped from `whole`, it only starts with what the pairs lead to
// in that many steps. A known beginning needs no such rule.
pub spec fn PartialText.starts_as_led(self, dropped: Int, whole: PartialText) -> Bool {
  dropped < 1 or dropped > 2 or @prefix.size > 0 or every c: Char {
    if @may_start(c) {
      any a: Char {
        whole.may_pair(a, c)
          and if dropped == 1 {
            whole.may_start(a)
          } else {
            any b: Char { whole.may_start(b) and whole.may_pair(b, a) }
          }
      }
    }
  }
}

pub spec fn PartialText.ends_as_led(self, dropped: Int, whole: PartialText) -> Bool {
  dropped < 1 or dropped > 2 or @suffix.size > 0 or every c: Char {
    if @may_end(c) {
      any a: Char {
        whole.may_pair(c, a)
          and if dropped == 1 {
            whole.may_end(a)
          } else {
            any b: Char { whole.may_pair(a, b) and whole.may_end(b) }
          }
      }
    }
  }
}

// It says nothing beyond its ends, its length and its middle's alphabet.
spec fn PartialText.is_outline(self) -> Bool { @neighbors is none and @contents.are_none() }

// It's just the shortest text of `other`, which is the only end that `other` has.
spec fn PartialText.is_one_end_of(self, other: PartialText) -> Bool {
  @is_exactly(other.prefix + other.suffix)
    and @length.min == other.length.min
    and (other.prefix.is_empty() or other.suffix.is_empty())
}

spec fn PartialText.has_outline_of(self, other: PartialText) -> Bool {
  @prefix == other.prefix
    and @suffix == other.suffix
    and @length == other.length
    and @middle == other.middle
}
