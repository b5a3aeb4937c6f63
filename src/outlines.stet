// A description's outline is its ends, its length and its middle's alphabet. Each operation works
// that out first, and then adds what it knows of the text's neighboring characters and contents.

part of partly

// The same description, with nothing but its outline.
fn PartialText.outline(self) -> PartialText {
  PartialText { prefix: @prefix, suffix: @suffix, length: @length, middle: @middle }
}

// The neighbors of any description, even one that doesn't store them.
fn PartialText.all_neighbors(self) -> Neighbors {
  claim every text: List<Char> {
    if @describes(text) { result.hold_for(text) }
  }

  claim every c: Char { result.first.holds(c) == @may_start(c) }
  claim every c: Char { result.last.holds(c) == @may_end(c) }
  claim every a: Char, b: Char { result.pairs.holds(a, b) == @may_pair(a, b) }

  if @neighbors is some(stored) { return stored }
  if @is_known() { Neighbors.of_chars(@prefix) } else { Neighbors.among(Alphabet.everything()) }
}

fn PartialText.first_chars(self) -> Alphabet {
  claim every c: Char { result.holds(c) == @may_start(c) }

  if @neighbors is some(stored) { return stored.first }
  if @is_known() { Alphabet.of_chars(@prefix.first_items(1)) } else { Alphabet.everything() }
}

fn PartialText.last_chars(self) -> Alphabet {
  claim every c: Char { result.holds(c) == @may_end(c) }

  if @neighbors is some(stored) { return stored.last }
  if @is_known() { Alphabet.of_chars(@suffix.last_items(1)) } else { Alphabet.everything() }
}

// Adds to the outline of a part that starts where `whole` does.
fn PartialText.as_start_of(take self, whole: PartialText) -> PartialText {
  stored = whole.neighbors else return self
  @within(Neighbors { ..stored, last: Alphabet.everything() })
}

// Adds to the outline of a part that ends where `whole` does.
fn PartialText.as_end_of(take self, whole: PartialText) -> PartialText {
  stored = whole.neighbors else return self
  @within(Neighbors { ..stored, first: Alphabet.everything() })
}

// Adds the contents, and those of `allowed` that the outline has a place for. If the others were
// kept, the next join could make room for them, and so bring back a pair that a cut had ruled out.
fn PartialText.within(
  take self,
  allowed: Neighbors,
  take contents: Contents = Contents {},
) -> PartialText {
  if @is_known() { return self }
  ends = @prefix.size + @suffix.size
  (before, after) =
    (Alphabet.of_chars(@prefix.last_items(1)), Alphabet.of_chars(@suffix.first_items(1)))
  inner = if @length.reaches(ends + 1) { copy @middle } else { Alphabet.empty() }

  // The ends touch in a text that has no middle.
  after_prefix = if @length.has(ends) { inner.union(after) } else { inner }
  before_suffix = if @length.has(ends) { inner.union(before) } else { inner }
  after_inner = if @length.reaches(ends + 2) { inner.union(after) } else { after }
  first = if @prefix.is_empty() { after_prefix } else { Alphabet.of_chars(@prefix[..1]) }
  last = if @suffix.is_empty() { before_suffix } else { Alphabet.of_chars(@suffix.last_items(1)) }

  // Putting these two together first could cost the product of their sizes.
  in_ends = Pairs.of_chars(@prefix).union(Pairs.of_chars(@suffix))
  past_ends = Pairs.across(before, after_prefix).union(Pairs.across(inner, after_inner))
  @neighbors = Neighbors {
    first: alphabet.common(allowed.first, first),
    last: alphabet.common(allowed.last, last),
    pairs: allowed.pairs.intersection(in_ends).union(allowed.pairs.intersection(past_ends)),
  }

  @contents = contents
  self
}

// The description doesn't rule out this first character.
pub spec fn PartialText.may_start(self, c: Char) -> Bool {
  if @neighbors is some(stored) { return stored.first.holds(c) }
  not @is_exactly(@prefix) or @prefix.first() == c
}

pub spec fn PartialText.may_end(self, c: Char) -> Bool {
  if @neighbors is some(stored) { return stored.last.holds(c) }
  not @is_exactly(@prefix) or @prefix.last() == c
}

// It doesn't rule out b straight after a.
pub spec fn PartialText.may_pair(self, a: Char, b: Char) -> Bool {
  if @neighbors is some(stored) { return stored.pairs.holds(a, b) }
  not @is_exactly(@prefix) or alphabet.has_pair(@prefix, a, b)
}
