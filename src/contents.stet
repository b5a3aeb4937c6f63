// What a text is sure to contain, apart from its known ends. Where it stands is forgotten.

part of partly

// A piece is shared, so that a join doesn't copy all the literals that came before.
type Piece = Frozen<List<Char>>

// The pieces are in the order of their template. `chars` is what alternatives had in common.
data Contents { pieces: Set<Piece> = Set(), chars: Alphabet = Alphabet.empty() }

// Those of this text and the next, and the ends that meet, unless they extend a known text.
fn PartialText.joined_contents(self, next: PartialText) -> Contents {
  claim every a: List<Char>, b: List<Char> {
    if @describes(a) and next.describes(b) { result.hold_for(a + b) }
  }

  claim every part: List<Char> {
    if @contents.include(part) or next.contents.include(part) { result.include(part) }
  }

  claim every part: List<Char> {
    if not @is_known()
        and not next.is_known()
        and part.size > 0
        and occurs_in(@suffix + next.prefix, part) {
      result.include(part)
    }
  }

  claim if @contents.are_none() and next.contents.are_none() and (@is_known() or next.is_known()) {
    result.are_none()
  }

  seam: List<Char> = if @is_known() or next.is_known() { [] } else { @suffix + next.prefix }
  prove every a: List<Char>, b: List<Char> {
    if @describes(a) and next.describes(b) {
      @contents.hold_for(a + b) and next.contents.hold_for(a + b) and occurs_in(a + b, seam)
    }
  } by {
    prove occurs_at(a + b, seam, a.size - @suffix.size)
  }

  var pieces = copy @contents.pieces
  if not seam.is_empty() { pieces.put(Frozen.of(seam)) }
  pieces.add_all(next.contents.pieces)
  Contents { pieces, chars: @contents.chars.union(next.contents.chars) }
}

// Whether a real text has all of these.
fn Contents.are_in(self, text: [Char]) -> Bool {
  claim result == @hold_for(text)

  // A text that fits usually has the pieces in order, so each search starts at the last find.
  var from = 0
  for piece in @pieces {
    from = find_part(text, piece.value, from) else find_part(text, piece.value) else return false
  }

  @chars.is_empty() or Alphabet.of_chars(text).covers(@chars)
}

// Whether the part is within an end or a piece, or is a character that's surely there.
fn PartialText.surely_has(self, part: [Char]) -> Bool {
  claim result == @is_sure_of(part)
  claim every text: List<Char> {
    if result and @describes(text) { occurs_in(text, part) }
  }

  prove every text: List<Char> {
    every piece in @contents.pieces {
      if occurs_in(text, piece.value) and occurs_in(piece.value, part) { occurs_in(text, part) }
    }
  } by {
    occurs_within(text, piece.value, part)
  }

  @has_in_an_end(part)
    or @contents.pieces.any(piece => find_part(piece.value, part) is not none)
    or (part.size == 1 and @contents.chars.has(part[0]))
}

// Whether every text of `other` is sure to have our contents.
fn PartialText.has_contents_within(self, other: PartialText) -> Bool {
  claim every text: List<Char> {
    if result and other.describes(text) { @contents.hold_for(text) }
  }

  claim if other.is_known() { result == @contents.hold_for(other.prefix) }
  claim if other.contents.pieces.has_all(@contents.pieces) and every c: Char {
    if @contents.chars.holds(c) { other.must_use(c) }
  } {
    result
  }

  if other.is_known() { return @contents.are_in(other.prefix) }
  missing = @contents.chars.without(other.contents.chars)
  @contents.pieces.all(piece => other.contents.pieces.has(piece) or other.surely_has(piece.value))
    and (missing.is_empty() or other.sure_chars_inside(0, 0, Set()).covers(missing))
}

// What both are sure to contain, if their first `front` and last `back` characters stay known.
fn PartialText.common_contents(self, other: PartialText, front: Size, back: Size) -> Contents {
  claim every text: List<Char> {
    if @describes(text) or other.describes(text) { result.hold_for(text) }
  }

  claim result.are_common_to(self, other, front, back)

  pieces = @contents.pieces.intersection(other.contents.pieces)
  ours = @sure_chars_inside(front, back, pieces)
  theirs = other.sure_chars_inside(front, back, pieces)
  Contents { pieces, chars: alphabet.common(ours, theirs) }
}

// The characters that are surely there, apart from the first `front`, the last `back` and `kept`.
fn PartialText.sure_chars_inside(self, front: Size, back: Size, kept: Set<Piece>) -> Alphabet {
  claim every c: Char { result.holds(c) == @must_use_inside(c, front, back, kept) }
  claim every text: List<Char>, c: Char {
    if @describes(text) and result.holds(c) { text.has(c) }
  }

  var found = between(@prefix, front, @prefix.size) + between(@suffix, 0, @suffix.size - back)
  spec in_ends = found

  for piece in @contents.pieces {
    invariant every c: Char {
      found.has(c)
        == (in_ends.has(c) or any done in @contents.pieces {
          not _rest.has(done) and not kept.has(done) and done.value.has(c)
        })
    }

    if not kept.has(piece) { found.extend(piece.value) }
  }

  Alphabet.of_chars(found).union(@contents.chars)
}

spec fn Contents.hold_for(self, text: [Char]) -> Bool {
  opaque
  (every piece in @pieces { occurs_in(text, piece.value) }) and every c: Char {
    if @chars.holds(c) { text.has(c) }
  }
}

spec fn Contents.are_none(self) -> Bool { @pieces.size == 0 and @chars == Alphabet.empty() }

// The part is within a known end or a literal that was joined in, or is a character of each choice.
pub spec fn PartialText.is_sure_of(self, part: [Char]) -> Bool {
  occurs_in(@prefix, part) or occurs_in(@suffix, part) or @contents.include(part)
}

spec fn Contents.include(self, part: [Char]) -> Bool {
  opaque
  (any piece in @pieces { occurs_in(piece.value, part) })
    or (part.size == 1 and @chars.holds(part[0]))
}

// The same, for one character.
pub spec fn PartialText.must_use(self, c: Char) -> Bool {
  @prefix.has(c)
    or @suffix.has(c)
    or (any piece in @contents.pieces { piece.value.has(c) })
    or @contents.chars.holds(c)
}

// These are the pieces that both have, and the other characters that both must have.
spec fn Contents.are_common_to(
  self,
  a: PartialText,
  b: PartialText,
  front: Int,
  back: Int,
) -> Bool {
  (every piece: Piece {
    @pieces.has(piece) == (a.contents.pieces.has(piece) and b.contents.pieces.has(piece))
  })
    and @pieces.size <= a.contents.pieces.size
    and (@pieces.size < a.contents.pieces.size or b.contents.pieces.has_all(a.contents.pieces))
    and every c: Char {
      @chars.holds(c)
        == (a.must_use_inside(c, front, back, @pieces)
          and b.must_use_inside(c, front, back, @pieces))
    }
}

spec fn PartialText.must_use_inside(
  self,
  c: Char,
  front: Int,
  back: Int,
  kept: Set<Piece>,
) -> Bool {
  (any at in 0..@prefix.size { at >= front and @prefix[at] == c })
    or (any at in 0..@suffix.size { at < @suffix.size - back and @suffix[at] == c })
    or (any piece in @contents.pieces { not kept.has(piece) and piece.value.has(c) })
    or @contents.chars.holds(c)
}

// So `must_use` is true of just the characters that `contains` says are always there.
pub proof fn one_char_is_a_part(described: PartialText, c: Char) {
  claim described.must_use(c) == described.is_sure_of([c])
}

// A part of a part is a part.
proof fn occurs_within(text: [Char], piece: [Char], part: [Char]) {
  claim if occurs_in(text, piece) and occurs_in(piece, part) { occurs_in(text, part) }

  prove every at in 0..=text.size {
    every inner in 0..=piece.size {
      if occurs_at(text, piece, at) and occurs_at(piece, part, inner) {
        occurs_at(text, part, at + inner)
      }
    }
  }
}

proof fn contents_survive_adding(contents: Contents, text: [Char], longer: [Char]) {
  claim if contents.hold_for(text) and occurs_in(longer, text) { contents.hold_for(longer) }

  prove every piece in contents.pieces {
    if occurs_in(longer, text) and occurs_in(text, piece.value) { occurs_in(longer, piece.value) }
  } by {
    occurs_within(longer, text, piece.value)
  }
}
