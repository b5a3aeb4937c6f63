// What a description knows of its text's neighbors: the first characters, the last characters and
// the pairs that it may have.

part of partly

// The neighbors of any description, even one that doesn't store them.
fn PartialText.all_neighbors(self) -> Neighbors {
  claim every text: List<Char> {
    if @describes(text) { result.hold_for(text) }
  }

  claim every c: Char { result.first.holds(c) == @may_start(c) }
  claim every c: Char { result.last.holds(c) == @may_end(c) }
  claim every a: Char, b: Char { result.pairs.holds(a, b) == @may_pair(a, b) }

  @read_neighbors(all => all, text => Neighbors.of_chars(text))
}

fn PartialText.first_chars(self) -> Alphabet {
  claim every c: Char { result.holds(c) == @may_start(c) }

  @read_neighbors(all => all.first, text => Alphabet.of_chars(text.first_items(1)))
}

fn PartialText.last_chars(self) -> Alphabet {
  claim every c: Char { result.holds(c) == @may_end(c) }

  @read_neighbors(all => all.last, text => Alphabet.of_chars(text.last_items(1)))
}

// Reads some of the neighbors. An outline rules none out. A known text doesn't store them, and
// `of_text` works out just what's wanted, since listing its pairs takes as long as the text is.
fn PartialText.read_neighbors<T: Owned>(
  self,
  pick: pure fn(Neighbors) -> T,
  of_text: pure fn([Char]) -> T,
) -> T {
  if @neighbors is some(stored) { return pick(stored) }
  if @is_known() { of_text(@prefix) } else { pick(Neighbors.any()) }
}

// Those of `pairs` that the outline has a place for. If the others were kept, the next join could
// make room for them, and so bring back a pair that a cut had ruled out.
fn PartialText.placed_pairs(self, pairs: Pairs) -> Pairs {
  claim every a: Char, b: Char {
    if result.holds(a, b) { pairs.holds(a, b) }
  }

  claim every text: List<Char> {
    if @describes(text) and pairs.hold_for(text) { result.hold_for(text) }
  }

  in_ends = Pairs.of_chars(@prefix).union(Pairs.of_chars(@suffix))
  ends = @prefix.size + @suffix.size
  var past_ends =
    Pairs.across(Alphabet.of_chars(@prefix.last_items(1)), @beside_an_end(@suffix.first_items(1)))
  if @length.reaches(ends + 1) {
    past_ends = past_ends.union(Pairs.across(@middle, Alphabet.of_chars(@suffix.first_items(1))))
  }

  if @length.reaches(ends + 2) { past_ends = past_ends.union(Pairs.across(@middle, @middle)) }

  // Putting these two together first could cost the product of their sizes.
  pairs.intersection(in_ends).union(pairs.intersection(past_ends))
}

// The first characters that the outline has a place for.
fn PartialText.placed_first(self) -> Alphabet {
  claim every text: List<Char> {
    if @describes(text) and text.size > 0 { result.holds(text[0]) }
  }

  if @prefix.is_empty() {
    @beside_an_end(@suffix.first_items(1))
  } else {
    Alphabet.of_chars(@prefix[..1])
  }
}

fn PartialText.placed_last(self) -> Alphabet {
  claim every text: List<Char> {
    if @describes(text) and text.size > 0 { result.holds(text[text.size - 1]) }
  }

  if @suffix.is_empty() {
    @beside_an_end(@prefix.last_items(1))
  } else {
    Alphabet.of_chars(@suffix.last_items(1))
  }
}

// What may stand next to one end. That's the middle, or else the `nearest` character of the other.
fn PartialText.beside_an_end(self, nearest: [Char]) -> Alphabet {
  claim every c: Char {
    result.holds(c)
      == ((@has_room_for_middle() and @middle.holds(c))
        or (@length.holds(@prefix.size + @suffix.size) and nearest.has(c)))
  }

  ends = @prefix.size + @suffix.size
  touching = if @length.has(ends) { Alphabet.of_chars(nearest) } else { Alphabet.empty() }
  if @length.reaches(ends + 1) { @middle.union(touching) } else { touching }
}

// The description doesn't rule out this first character.
pub spec fn PartialText.may_start(self, c: Char) -> Bool {
  if @neighbors is some(stored) { return stored.first.holds(c) }
  not @is_exactly(@prefix) or @prefix.first() == c
}

pub spec fn PartialText.may_end(self, c: Char) -> Bool {
  if @neighbors is some(stored) { return stored.last.holds(c) }
  not @is_exactly(@prefix) or @prefix.last() == c
}

// It doesn't rule out b straight after a.
pub spec fn PartialText.may_pair(self, a: Char, b: Char) -> Bool {
  if @neighbors is some(stored) { return stored.pairs.holds(a, b) }
  not @is_exactly(@prefix) or alphabet.has_pair(@prefix, a, b)
}

pub spec fn PartialText.may_pair_all(self, part: [Char]) -> Bool {
  every at in 1..part.size { @may_pair(part[at - 1], part[at]) }
}

// An operation that made this from `source` brought in no pair of its own.
pub spec fn PartialText.has_pairs_of(self, source: PartialText) -> Bool {
  every a: Char, b: Char {
    if @may_pair(a, b) { source.may_pair(a, b) }
  }
}

// It has no pair and no first character that `whole` rules out. A part that's fully known needs no
// such rule, since it's just what the real texts have there.
pub spec fn PartialText.starts_like(self, whole: PartialText) -> Bool {
  @is_exactly(@prefix)
    or (@has_pairs_of(whole) and every c: Char {
      if @may_start(c) { whole.may_start(c) }
    })
}

pub spec fn PartialText.ends_like(self, whole: PartialText) -> Bool {
  @is_exactly(@prefix)
    or (@has_pairs_of(whole) and every c: Char {
      if @may_end(c) { whole.may_end(c) }
    })
}
