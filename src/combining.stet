// Ways to make one description from several.

part of partly

// This text, and then the next.
pub fn PartialText.followed_by(self, next: PartialText) -> PartialText {
  claim every a: List<Char>, b: List<Char> {
    if @describes(a) and next.describes(b) and fits_in_memory(a + b) { result.describes(a + b) }
  }

  claim if @is_known() and next.is_known() { result.is_exactly(@prefix + next.prefix) }

  // Nothing is lost of the outer ends or the length, and no character is made up.
  claim result.prefix == if @is_known() { @prefix + next.prefix } else { @prefix }
  claim result.suffix == if next.is_known() { @suffix + next.suffix } else { next.suffix }
  claim result.length == @length.plus(next.length)
  claim every c: Char {
    if result.may_use(c) { @may_use(c) or next.may_use(c) }
  }

  // Adding known text puts nothing in the middle, so a slice can take it off again.
  claim every c: Char {
    if @is_known() and result.middle.holds(c) { next.middle.holds(c) }
  }

  claim every c: Char {
    if next.is_known() and result.middle.holds(c) { @middle.holds(c) }
  }

  // It only starts and ends as its parts allow, and its only new pairs are those at the seam.
  claim every c: Char {
    result.may_start(c) == (@may_start(c) or (@length.min == 0 and next.may_start(c)))
  }

  claim every c: Char {
    result.may_end(c) == (next.may_end(c) or (next.length.min == 0 and @may_end(c)))
  }

  claim every a: Char, b: Char {
    result.may_pair(a, b)
      == (@may_pair(a, b) or next.may_pair(a, b) or (@may_end(a) and next.may_start(b)))
  }

  // What was surely there still is, and so are the literals at the seam, as one.
  claim every part: List<Char> {
    if @is_sure_of(part) or next.is_sure_of(part) or occurs_in(@suffix + next.prefix, part) {
      result.is_sure_of(part)
    }
  }

  claim if @contents.are_none() and next.contents.are_none() and (@is_known() or next.is_known()) {
    result.contents.are_none()
  }

  // A known text extends the other's end. Otherwise the two ends that meet go into the middle.
  prefix = if @is_known() { @prefix + next.prefix } else { copy @prefix }
  suffix = if next.is_known() { @suffix + next.suffix } else { copy next.suffix }
  left = @chars_inside(@prefix.size, suffix.size - next.suffix.size)
  right = next.chars_inside(prefix.size - @prefix.size, next.suffix.size)
  length = @length.plus(next.length)
  outline = shaped(prefix, suffix, length, left.union(right))

  prove every part: List<Char> {
    if occurs_in(@prefix, part)
        or occurs_in(@suffix, part)
        or occurs_in(next.prefix, part)
        or occurs_in(next.suffix, part) {
      occurs_in(prefix, part) or occurs_in(suffix, part) or occurs_in(@suffix + next.prefix, part)
    }
  }

  if outline.is_known() { return outline }

  neighbors =
    @all_neighbors().followed_by(next.all_neighbors(), @length.min == 0, next.length.min == 0)
  PartialText { ..outline, neighbors, contents: @joined_contents(next) }
}

// All the parts, one after another.
pub fn join(parts: [PartialText]) -> PartialText {
  claim every texts: List<List<Char>> {
    if describe_each(parts, texts) and fits_in_memory(run_together(texts)) {
      result.describes(run_together(texts))
    }
  }

  claim if every part in parts { part.is_known() } {
    result.is_exactly(parts.flat_map(part => part.prefix))
  }

  claim if parts.first() is some(part) { result.prefix.starts_with(part.prefix) }
  claim if parts.last() is some(part) { result.suffix.ends_with(part.suffix) }
  claim result.length.min == min(parts.sum(part => part.length.min), bounds.largest)

  // A part with no upper limit counts as too long to have one.
  spec most = parts.sum(part => part.length.max else bounds.largest + 1)
  claim if most <= bounds.largest { result.length.max == most }
  claim every c: Char {
    if result.may_use(c) {
      any part in parts { part.may_use(c) }
    }
  }

  decreases parts.size

  if parts.size == 0 { return spelled([]) }
  if parts.size == 1 { return parts[0] }

  // Adding one part at a time would copy a long known beginning once for each part.
  half = parts.size / 2
  prove every texts: List<List<Char>> {
    if describe_each(parts, texts) {
      describe_each(parts[..half], texts[..half])
        and describe_each(parts[half..], texts[half..])
        and run_together(texts) == run_together(texts[..half]) + run_together(texts[half..])
    }
  }

  join(parts[..half]).followed_by(join(parts[half..]))
}

// This text or the other, as after an `if`.
pub fn PartialText.either(self, other: PartialText) -> PartialText {
  claim every text: List<Char> {
    if @describes(text) or other.describes(text) { result.describes(text) }
  }

  // All that the two have in common at either end is kept.
  claim result.prefix == @prefix.common_prefix(other.prefix)
  claim result.suffix == @suffix.common_suffix(other.suffix)
  claim if other.prefix.starts_with(@prefix) { result.prefix == @prefix }
  claim if other.suffix.ends_with(@suffix) { result.suffix == @suffix }
  claim if @is_known() and other.is_exactly(@prefix) { result.is_exactly(@prefix) }
  claim result.length == @length.either(other.length)
  claim every c: Char {
    if result.may_use(c) { @may_use(c) or other.may_use(c) }
  }

  // Choosing adds no first character, last character or pair, and keeps each character of both.
  claim every c: Char { result.may_start(c) == (@may_start(c) or other.may_start(c)) }
  claim every c: Char { result.may_end(c) == (@may_end(c) or other.may_end(c)) }
  claim every a: Char, b: Char {
    result.may_pair(a, b) == (@may_pair(a, b) or other.may_pair(a, b))
  }

  claim every c: Char { result.must_use(c) == (@must_use(c) and other.must_use(c)) }
  claim result.is_known()
    or result.contents.are_common_to(self, other, result.prefix.size, result.suffix.size)
  claim result.is_known() or result.neighbors is not none

  prefix = @prefix.common_prefix(other.prefix)
  suffix = @suffix.common_suffix(other.suffix)
  ours = @chars_inside(prefix.size, suffix.size)
  theirs = other.chars_inside(prefix.size, suffix.size)
  length = @length.either(other.length)
  middle = ours.union(theirs)

  // Each side fits for its own reasons. Taking them one at a time keeps the proof quick.
  prove every text: List<Char> {
    if @describes(text) { has_shape(text, prefix, suffix, length, middle) }
  }

  // And now the other side.
  prove every text: List<Char> {
    if other.describes(text) { has_shape(text, prefix, suffix, length, middle) }
  }

  // Ends that cover the whole length can only come from one known text.
  prove if length.max == length.min and prefix.size + suffix.size >= length.min {
    @is_known() and other.is_exactly(@prefix)
  }

  outline = shaped(prefix, suffix, length, middle)
  if outline.is_known() { return outline }
  neighbors = @all_neighbors().either(other.all_neighbors())
  contents = @common_contents(other, prefix.size, suffix.size)
  prove every c: Char {
    if prefix.has(c) or suffix.has(c) { @must_use(c) and other.must_use(c) }
  }

  prove every c: Char {
    if contents.chars.holds(c) { @must_use(c) and other.must_use(c) }
  }

  prove every piece in contents.pieces {
    every c in piece.value { @must_use(c) and other.must_use(c) }
  }

  PartialText { ..outline, neighbors, contents }
}

pub spec fn describe_each(parts: [PartialText], texts: [List<Char>]) -> Bool {
  parts.size == texts.size and every i in 0..parts.size { parts[i].describes(texts[i]) }
}

pub spec fn run_together(texts: [List<Char>]) -> [Char] { texts.flat_map(text => text) }

// No list is longer than this.
pub spec fn fits_in_memory(text: [Char]) -> Bool { text.size <= 1 << 48 }
