// Taking padding off the ends of a text. A trim leaves an end alone if it can't have padding.
// Otherwise `trim_at` goes through three stages: the outline, which is in trimmed_outlines.stet,
// the neighbors and the contents.

part of partly

// What the trims remove by default, which is what Str.trim does.
pub const whitespace: Alphabet = Alphabet.of(" \t\n\r\u{c}")

// The text without any of `chars` at either end.
pub fn PartialText.trim(self, chars: Alphabet = whitespace) -> PartialText {
  claim every text: List<Char> {
    if @describes(text) { result.describes(trimmed(text, chars)) }
  }

  claim if @is_known() { result.is_exactly(trimmed(@prefix, chars)) }
  claim result.is_no_longer_than(self) and result.uses_chars_of(self)
  claim if @is_untangled() {
    result.prefix.starts_with(trimmed(@prefix, chars))
      and result.suffix.ends_with(trimmed(@suffix, chars))
  }

  claim result.is_known() or result.has_pairs_of(self)
  claim result.is_known() or every c: Char {
    if chars.holds(c) { not result.may_start(c) and not result.may_end(c) }
  }

  claim result.is_known() or not @is_never_all(chars) or result.length.min > 0

  if not @may_start_padded(chars) { return @trim_end(chars) }
  if not @may_end_padded(chars) { return @trim_start(chars) }
  @trim_at(chars, :both)
}

pub fn PartialText.trim_start(self, chars: Alphabet = whitespace) -> PartialText {
  claim every text: List<Char> {
    if @describes(text) { result.describes(trimmed_start(text, chars)) }
  }

  claim if @is_known() { result.is_exactly(trimmed_start(@prefix, chars)) }
  claim result.is_no_longer_than(self) and result.uses_chars_of(self)
  claim result.prefix.starts_with(trimmed_start(@prefix, chars))
  claim if @is_untangled() {
    result.is_untangled() and result.suffix.ends_with(trimmed_start(@suffix, chars))
  }

  claim if @has_room_for_middle() { result.suffix.ends_with(trimmed_start(@suffix, chars)) }

  claim result.ends_like(self)
  claim result.is_known() or every c: Char {
    if chars.holds(c) { not result.may_start(c) }
  }

  claim if not @may_start_padded(chars) { result == self }
  claim result.is_known() or not @is_never_all(chars) or result.length.min > 0

  if not @may_start_padded(chars) { return self }
  @trim_at(chars, :start)
}

pub fn PartialText.trim_end(self, chars: Alphabet = whitespace) -> PartialText {
  claim every text: List<Char> {
    if @describes(text) { result.describes(trimmed_end(text, chars)) }
  }

  claim if @is_known() { result.is_exactly(trimmed_end(@prefix, chars)) }
  claim result.is_no_longer_than(self) and result.uses_chars_of(self)
  claim result.suffix.ends_with(trimmed_end(@suffix, chars))
  claim if @is_untangled() or @has_room_for_middle() {
    result.prefix.starts_with(trimmed_end(@prefix, chars))
  }

  claim result.starts_like(self)
  claim result.is_known() or every c: Char {
    if chars.holds(c) { not result.may_end(c) }
  }

  claim if not @may_end_padded(chars) { result == self }
  claim result.is_known() or not @is_never_all(chars) or result.length.min > 0

  if not @may_end_padded(chars) { return self }
  @trim_at(chars, :end)
}

// Whether a trim of the start has anything to do.
fn PartialText.may_start_padded(self, chars: Alphabet) -> Bool {
  claim result == any c: Char { chars.holds(c) and (@may_start(c) or @prefix.first() == c) }
  claim every text: List<Char> {
    if @describes(text) and not result { trimmed_start(text, chars) == text }
  }

  @prefix.first_items(1).any(c => chars.has(c)) or @first_chars().overlaps(chars)
}

fn PartialText.may_end_padded(self, chars: Alphabet) -> Bool {
  claim result == any c: Char { chars.holds(c) and (@may_end(c) or @suffix.last() == c) }
  claim every text: List<Char> {
    if @describes(text) and not result { trimmed_end(text, chars) == text }
  }

  @suffix.last_items(1).any(c => chars.has(c)) or @last_chars().overlaps(chars)
}

// Which ends a trim works on.
type Ends = start | end | both

fn PartialText.trim_at(self, chars: Alphabet, ends: Ends) -> PartialText {
  claim every text: List<Char> {
    if @describes(text) { result.describes(trimmed_at(text, chars, ends)) }
  }

  // A known text is trimmed exactly, so it's spared this question.
  has_some_left = not @is_known() and not @may_be_all(chars)
  var outline = match ends {
    :start => @start_trimmed_outline(chars, has_some_left)
    :end => @end_trimmed_outline(chars, has_some_left)
    :both => @trimmed_outline(chars)
  }

  if outline.is_known() { return outline }
  if has_some_left { outline = outline.never_empty() }
  neighbors = @trimmed_neighbors(chars, ends, outline)
  PartialText { ..outline, neighbors, contents: @contents.trimmed(chars, ends) }
}

// The neighbors of the trimmed text, which has this outline.
fn PartialText.trimmed_neighbors(
  self,
  chars: Alphabet,
  ends: Ends,
  outline: PartialText,
) -> Neighbors {
  claim every text: List<Char> {
    if @describes(text) and outline.describes(trimmed_at(text, chars, ends)) {
      result.hold_for(trimmed_at(text, chars, ends))
    }
  }

  claim every a: Char, b: Char {
    if result.pairs.holds(a, b) { @may_pair(a, b) }
  }

  claim every c: Char {
    (not result.first.holds(c) or if ends == :end { @may_start(c) } else { not chars.holds(c) })
      and (not result.last.holds(c)
        or if ends == :start { @may_end(c) } else { not chars.holds(c) })
  }

  had = @all_neighbors()
  Neighbors {
    first: alphabet.common(
      outline.placed_first(),
      if ends == :end { had.first } else { chars.complement() },
    ),
    last: alphabet.common(
      outline.placed_last(),
      if ends == :start { had.last } else { chars.complement() },
    ),
    pairs: outline.placed_pairs(had.pairs),
  }
}

// What's sure to be left once the padding is off these ends. A piece may be at either one.
fn Contents.trimmed(self, padding: Alphabet, ends: Ends) -> Contents {
  claim every text: List<Char> {
    if @hold_for(text) { result.hold_for(trimmed_at(text, padding, ends)) }
  }

  var pieces = Set<Piece>()
  for piece in @pieces {
    invariant every left in pieces {
      any whole in @pieces { left.value == trimmed_at(whole.value, padding, ends) }
    }

    kept = without_padding(piece.value, padding, ends)
    if not kept.is_empty() { pieces.put(Frozen.of(copy kept)) }
  }

  prove every text: List<Char> {
    every piece in @pieces {
      if occurs_in(text, piece.value) {
        occurs_in(trimmed_at(text, padding, ends), trimmed_at(piece.value, padding, ends))
      }
    }
  } by {
    part_survives_trim(text, piece.value, padding, ends)
  }

  prove every text: List<Char>, c: Char {
    if text.has(c) and not padding.holds(c) { trimmed_at(text, padding, ends).has(c) }
  }

  Contents { pieces, chars: @chars.without(padding) }
}

fn without_padding(text: [Char], padding: Alphabet, ends: Ends) -> [Char] {
  claim result == trimmed_at(text, padding, ends)

  rest = if ends == :end { text } else { text[count_leading(text, padding)..] }
  if ends == :start { rest } else { rest[..rest.size - count_leading(rest.reversed(), padding)] }
}

fn count_leading(text: [Char], chars: Alphabet) -> Size {
  claim result == leading(text, chars)

  text.find_where(c => not chars.has(c)) else text.size
}

// The same operations on real text.

pub spec fn trimmed(text: [Char], chars: Alphabet) -> [Char] {
  trimmed_end(trimmed_start(text, chars), chars)
}

pub spec fn trimmed_start(text: [Char], chars: Alphabet) -> [Char] { text[leading(text, chars)..] }

pub spec fn trimmed_end(text: [Char], chars: Alphabet) -> [Char] {
  text[..text.size - leading(text.reversed(), chars)]
}

spec fn trimmed_at(text: [Char], chars: Alphabet, ends: Ends) -> [Char] {
  match ends {
    :start => trimmed_start(text, chars)
    :end => trimmed_end(text, chars)
    :both => trimmed(text, chars)
  }
}

// How many of the text's first characters are among `chars`.
spec fn leading(text: [Char], chars: Alphabet) -> Int {
  claim 0 <= result <= text.size
  claim every at in 0..result { chars.holds(text[at]) }
  claim result == text.size or not chars.holds(text[result])

  text.find_where(c => not chars.holds(c)) else text.size
}

proof fn part_survives_trim(text: [Char], part: [Char], padding: Alphabet, ends: Ends) {
  require occurs_in(text, part)
  claim occurs_in(trimmed_at(text, padding, ends), trimmed_at(part, padding, ends))

  part_survives_trim_start(text, part, padding)
  part_survives_trim_end(text, part, padding)

  // Trimming both ends is trimming one and then the other.
  part_survives_trim_end(trimmed_start(text, padding), trimmed_start(part, padding), padding)
}

proof fn part_survives_trim_start(text: [Char], part: [Char], padding: Alphabet) {
  require occurs_in(text, part)
  claim occurs_in(trimmed_start(text, padding), trimmed_start(part, padding))

  prove every at in 0..=text.size {
    if occurs_at(text, part, at) {
      occurs_at(
        trimmed_start(text, padding),
        trimmed_start(part, padding),
        max(at + leading(part, padding) - leading(text, padding), 0),
      )
    }
  }
}

proof fn part_survives_trim_end(text: [Char], part: [Char], padding: Alphabet) {
  require occurs_in(text, part)
  claim occurs_in(trimmed_end(text, padding), trimmed_end(part, padding))
}
