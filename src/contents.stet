// What a text is sure to contain, apart from its known ends. Where it stands is forgotten.

part of partly

// A piece is shared, so that a join doesn't copy all the literals that came before.
type Piece = Frozen<List<Char>>

// The pieces are in the order of their template. `chars` is what alternatives had in common.
data Contents { pieces: Set<Piece> = Set(), chars: Alphabet = Alphabet.empty() }

// These, a literal where the two texts meet, and those of the next.
fn Contents.followed_by(take self, take seam: List<Char>, next: Contents) -> Contents {
  if not seam.is_empty() { @pieces.put(Frozen.of(seam)) }
  Contents { pieces: @pieces.union(next.pieces), chars: @chars.union(next.chars) }
}

// What's sure to be left once the padding is off these ends. A piece may be at either one.
fn Contents.trimmed(self, padding: Alphabet, ends: Ends) -> Contents {
  var pieces = Set<Piece>()
  for piece in @pieces {
    rest = if ends == :end {
      piece.value[..]
    } else {
      piece.value[count_leading(piece.value, padding)..]
    }

    kept = if ends == :start {
      rest
    } else {
      rest[..rest.size - count_leading(rest.reversed(), padding)]
    }

    if not kept.is_empty() { pieces.put(Frozen.of(copy kept)) }
  }

  Contents { pieces, chars: @chars.without(padding) }
}

// Whether a real text has all of these.
fn Contents.are_in(self, text: [Char]) -> Bool {
  claim result == @hold_for(text)

  // A text that fits usually has the pieces in order, so each search starts at the last find.
  var from = 0
  for piece in @pieces {
    from = find_part(text, piece.value, from) else find_part(text, piece.value, 0) else return false
  }

  @chars.is_empty() or Alphabet.of_chars(text).covers(@chars)
}

// Whether the part is within an end or a piece, or is a character that's surely there.
fn PartialText.surely_has(self, part: [Char]) -> Bool {
  @has_in_an_end(part)
    or @contents.pieces.any(piece => has_part(piece.value, part))
    or (part.size == 1 and @contents.chars.has(part[0]))
}

// Whether every text of `other` is sure to have our contents.
fn PartialText.has_contents_within(self, other: PartialText) -> Bool {
  if other.is_known() { return @contents.are_in(other.prefix) }
  missing = @contents.chars.without(other.contents.chars)
  @contents.pieces.all(piece => other.contents.pieces.has(piece) or other.surely_has(piece.value))
    and (missing.is_empty() or other.sure_chars_inside(0, 0, Set()).covers(missing))
}

// What both are sure to contain, if their first `front` and last `back` characters stay known.
fn PartialText.common_contents(self, other: PartialText, front: Size, back: Size) -> Contents {
  pieces = @contents.pieces.intersection(other.contents.pieces)
  ours = @sure_chars_inside(front, back, pieces)
  theirs = other.sure_chars_inside(front, back, pieces)
  Contents { pieces, chars: alphabet.common(ours, theirs) }
}

// The characters that are surely there, apart from the first `front`, the last `back` and `kept`.
fn PartialText.sure_chars_inside(self, front: Size, back: Size, kept: Set<Piece>) -> Alphabet {
  var found = between(@prefix, front, @prefix.size) + between(@suffix, 0, @suffix.size - back)
  for piece in @contents.pieces {
    if not kept.has(piece) { found.extend(piece.value) }
  }

  Alphabet.of_chars(found).union(@contents.chars)
}

// The first position of the part that's `from` or later.
fn find_part(text: [Char], part: [Char], from: Size) -> Size? {
  claim if result is some(at) { occurs_at(text, part, at) }
  claim if result is none {
    every at in from..=text.size { not occurs_at(text, part, at) }
  }

  for at in from..text.size - part.size + 1 {
    if text[at..at + part.size] == part { return at }
  }

  none
}

spec fn Contents.hold_for(self, text: [Char]) -> Bool {
  opaque
  (every piece in @pieces { occurs_in(text, piece.value) }) and every c: Char {
    if @chars.holds(c) { text.has(c) }
  }
}
