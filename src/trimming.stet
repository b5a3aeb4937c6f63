part of partly

// What the trims remove by default, which is what Str.trim does.
pub const whitespace: Alphabet = Alphabet.of(" \t\n\r\u{c}")

// The text without any of `chars` at either end.
pub fn PartialText.trim(self, chars: Alphabet = whitespace) -> PartialText {
  claim every text: List<Char> {
    if @describes(text) { result.describes(trimmed(text, chars)) }
  }

  claim if @is_known() { result.is_exactly(trimmed(@prefix, chars)) }
  claim result.is_no_longer_than(self) and result.uses_chars_of(self)
  claim if @is_untangled() {
    result.prefix.starts_with(trimmed(@prefix, chars))
      and result.suffix.ends_with(trimmed(@suffix, chars))
  }

  claim result.is_known() or result.has_pairs_of(self)
  claim result.is_known() or every c: Char {
    if chars.holds(c) { not result.may_start(c) and not result.may_end(c) }
  }

  claim result.is_known() or not @is_never_all(chars) or result.length.min > 0

  if not @may_start_padded(chars) { return @trim_end(chars) }
  if not @may_end_padded(chars) { return @trim_start(chars) }
  @trimmed_outline(chars).as_trimmed(self, chars, :both)
}

pub fn PartialText.trim_start(self, chars: Alphabet = whitespace) -> PartialText {
  claim every text: List<Char> {
    if @describes(text) { result.describes(trimmed_start(text, chars)) }
  }

  claim if @is_known() { result.is_exactly(trimmed_start(@prefix, chars)) }
  claim result.is_no_longer_than(self) and result.uses_chars_of(self)
  claim result.prefix.starts_with(trimmed_start(@prefix, chars))
  claim if @is_untangled() {
    result.is_untangled() and result.suffix.ends_with(trimmed_start(@suffix, chars))
  }

  claim if @has_room_for_middle() { result.suffix.ends_with(trimmed_start(@suffix, chars)) }

  claim result.ends_like(self)
  claim result.is_known() or every c: Char {
    if chars.holds(c) { not result.may_start(c) }
  }

  claim if not @may_start_padded(chars) { result == self }
  claim result.is_known() or not @is_never_all(chars) or result.length.min > 0

  if not @may_start_padded(chars) { return self }
  @start_trimmed_outline(chars).as_trimmed(self, chars, :start)
}

pub fn PartialText.trim_end(self, chars: Alphabet = whitespace) -> PartialText {
  claim every text: List<Char> {
    if @describes(text) { result.describes(trimmed_end(text, chars)) }
  }

  claim if @is_known() { result.is_exactly(trimmed_end(@prefix, chars)) }
  claim result.is_no_longer_than(self) and result.uses_chars_of(self)
  claim result.suffix.ends_with(trimmed_end(@suffix, chars))
  claim if @is_untangled() or @has_room_for_middle() {
    result.prefix.starts_with(trimmed_end(@prefix, chars))
  }

  claim result.starts_like(self)
  claim result.is_known() or every c: Char {
    if chars.holds(c) { not result.may_end(c) }
  }

  claim if not @may_end_padded(chars) { result == self }
  claim result.is_known() or not @is_never_all(chars) or result.length.min > 0

  if not @may_end_padded(chars) { return self }
  @end_trimmed_outline(chars).as_trimmed(self, chars, :end)
}

fn PartialText.may_start_padded(self, chars: Alphabet) -> Bool {
  claim result == any c: Char { chars.holds(c) and (@may_start(c) or @prefix.first() == c) }
  claim every text: List<Char> {
    if @describes(text) and not result { trimmed_start(text, chars) == text }
  }

  @prefix.first_items(1).any(c => chars.has(c)) or @first_chars().overlaps(chars)
}

fn PartialText.may_end_padded(self, chars: Alphabet) -> Bool {
  claim result == any c: Char { chars.holds(c) and (@may_end(c) or @suffix.last() == c) }
  claim every text: List<Char> {
    if @describes(text) and not result { trimmed_end(text, chars) == text }
  }

  @suffix.last_items(1).any(c => chars.has(c)) or @last_chars().overlaps(chars)
}

// Which ends a trim works on.
type Ends = start | end | both

// Adds to the outline of what trimming left of `whole`.
fn PartialText.as_trimmed(self, whole: PartialText, chars: Alphabet, ends: Ends) -> PartialText {
  proved require @is_outline() and @uses_chars_of(whole)
  claim every text: List<Char> {
    if whole.describes(text) and @describes(trimmed_at(text, chars, ends)) {
      result.describes(trimmed_at(text, chars, ends))
    }
  }

  claim result.keeps_ends_of(self, whole, chars, ends)
  claim result.is_no_longer_than(self) and result.uses_chars_of(whole)
  claim if @is_known() { result.is_exactly(@prefix) }
  claim @is_known() or not whole.is_never_all(chars) or result.length.min > 0
  claim result.is_known() or result.has_pairs_of(whole)
  claim result.is_known() or every c: Char {
    (not result.may_start(c) or if ends == :end { whole.may_start(c) } else { not chars.holds(c) })
      and (not result.may_end(c)
        or if ends == :start { whole.may_end(c) } else { not chars.holds(c) })
  }

  if @is_known() { return self }
  outline = if whole.may_be_all(chars) { copy self } else { @with_some_left(whole, chars, ends) }
  if outline.is_known() { return outline }

  had = whole.all_neighbors()
  neighbors = Neighbors {
    first: alphabet.common(
      outline.placed_first(),
      if ends == :end { had.first } else { chars.complement() },
    ),
    last: alphabet.common(
      outline.placed_last(),
      if ends == :start { had.last } else { chars.complement() },
    ),
    pairs: outline.placed_pairs(had.pairs),
  }

  PartialText { ..outline, neighbors, contents: whole.contents.trimmed(chars, ends) }
}

// Adds to the outline of what trimming left of `whole` that it wasn't all padding.
fn PartialText.with_some_left(
  self,
  whole: PartialText,
  chars: Alphabet,
  ends: Ends,
) -> PartialText {
  proved require @is_outline() and not @is_known() and @uses_chars_of(whole)
  claim every text: List<Char> {
    if whole.describes(text)
        and @describes(trimmed_at(text, chars, ends))
        and any c in text { not chars.holds(c) } {
      result.describes(trimmed_at(text, chars, ends))
    }
  }

  claim result.keeps_ends_of(self, whole, chars, ends)
  claim result.is_no_longer_than(self) and result.uses_chars_of(whole) and result.is_outline()
  claim result.length.min > 0

  left = PartialText { ..self, length: Bounds { min: max(@length.min, 1), max: @length.max } }
  match ends {
    :start => left.with_padded_ending(whole, chars)
    :end => left.reversed().with_padded_ending(whole.reversed(), chars).reversed()
    :both => left
  }
}

// Puts back an ending that's all padding. A trim of the start stops before it, if it stops at all.
fn PartialText.with_padded_ending(self, whole: PartialText, chars: Alphabet) -> PartialText {
  proved require @is_outline() and @uses_chars_of(whole)
  claim every text: List<Char> {
    if whole.describes(text)
        and @describes(trimmed_start(text, chars))
        and any c in text { not chars.holds(c) } {
      result.describes(trimmed_start(text, chars))
    }
  }

  claim result.keeps_ends_of(self, whole, chars, :start)
  claim result.is_no_longer_than(self) and result.uses_chars_of(whole) and result.is_outline()

  size = whole.suffix.size
  if @suffix.size >= size or count_leading(whole.suffix, chars) < size { return self }
  length = @length.intersection(Bounds.at_least(size + 1)) else return self
  middle = alphabet.common(@middle, whole.chars_inside(0, size))
  shaped(@prefix, whole.suffix, length, middle)
}

// What's sure to be left once the padding is off these ends. A piece may be at either one.
fn Contents.trimmed(self, padding: Alphabet, ends: Ends) -> Contents {
  claim every text: List<Char> {
    if @hold_for(text) { result.hold_for(trimmed_at(text, padding, ends)) }
  }

  var pieces = Set<Piece>()
  for piece in @pieces {
    invariant every left in pieces {
      any whole in @pieces { left.value == trimmed_at(whole.value, padding, ends) }
    }

    kept = without_padding(piece.value, padding, ends)
    if not kept.is_empty() { pieces.put(Frozen.of(copy kept)) }
  }

  prove every text: List<Char> {
    every piece in @pieces {
      if occurs_in(text, piece.value) {
        occurs_in(trimmed_at(text, padding, ends), trimmed_at(piece.value, padding, ends))
      }
    }
  } by {
    part_survives_trim(text, piece.value, padding, ends)
  }

  prove every text: List<Char>, c: Char {
    if text.has(c) and not padding.holds(c) { trimmed_at(text, padding, ends).has(c) }
  }

  Contents { pieces, chars: @chars.without(padding) }
}

fn without_padding(text: [Char], padding: Alphabet, ends: Ends) -> [Char] {
  claim result == trimmed_at(text, padding, ends)

  rest = if ends == :end { text } else { text[count_leading(text, padding)..] }
  if ends == :start { rest } else { rest[..rest.size - count_leading(rest.reversed(), padding)] }
}

fn count_leading(text: [Char], chars: Alphabet) -> Size {
  claim result == leading(text, chars)

  text.find_where(c => not chars.has(c)) else text.size
}

// It has the ends of `stripped`, unless it has put back one of `whole` that's all padding.
spec fn PartialText.keeps_ends_of(
  self,
  stripped: PartialText,
  whole: PartialText,
  chars: Alphabet,
  ends: Ends,
) -> Bool {
  (@prefix == stripped.prefix
      and @suffix == stripped.suffix
      and (@is_untangled() or not stripped.is_untangled()))
    or (ends == :start
      and @prefix.starts_with(stripped.prefix)
      and trimmed_start(whole.suffix, chars).is_empty()
      and stripped.suffix.size < whole.suffix.size
      and (@is_untangled() or stripped.prefix.size > 0))
    or (ends == :end
      and @suffix.ends_with(stripped.suffix)
      and trimmed_end(whole.prefix, chars).is_empty())
}

// The same operations on real text.

pub spec fn trimmed(text: [Char], chars: Alphabet) -> [Char] {
  trimmed_end(trimmed_start(text, chars), chars)
}

pub spec fn trimmed_start(text: [Char], chars: Alphabet) -> [Char] { text[leading(text, chars)..] }

pub spec fn trimmed_end(text: [Char], chars: Alphabet) -> [Char] {
  text[..text.size - leading(text.reversed(), chars)]
}

spec fn trimmed_at(text: [Char], chars: Alphabet, ends: Ends) -> [Char] {
  match ends {
    :start => trimmed_start(text, chars)
    :end => trimmed_end(text, chars)
    :both => trimmed(text, chars)
  }
}

// How many of the text's first characters are among `chars`.
spec fn leading(text: [Char], chars: Alphabet) -> Int {
  claim 0 <= result <= text.size
  claim every at in 0..result { chars.holds(text[at]) }
  claim result == text.size or not chars.holds(text[result])

  text.find_where(c => not chars.holds(c)) else text.size
}

proof fn part_survives_trim(text: [Char], part: [Char], padding: Alphabet, ends: Ends) {
  require occurs_in(text, part)
  claim occurs_in(trimmed_at(text, padding, ends), trimmed_at(part, padding, ends))

  part_survives_trim_start(text, part, padding)
  part_survives_trim_end(text, part, padding)

  // Trimming both ends is trimming one and then the other.
  part_survives_trim_end(trimmed_start(text, padding), trimmed_start(part, padding), padding)
}

proof fn part_survives_trim_start(text: [Char], part: [Char], padding: Alphabet) {
  require occurs_in(text, part)
  claim occurs_in(trimmed_start(text, padding), trimmed_start(part, padding))

  prove every at in 0..=text.size {
    if occurs_at(text, part, at) {
      occurs_at(
        trimmed_start(text, padding),
        trimmed_start(part, padding),
        max(at + leading(part, padding) - leading(text, padding), 0),
      )
    }
  }
}

proof fn part_survives_trim_end(text: [Char], part: [Char], padding: Alphabet) {
  require occurs_in(text, part)
  claim occurs_in(trimmed_end(text, padding), trimmed_end(part, padding))
}
