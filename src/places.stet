// What it takes for a question to be answered "maybe". Saying that to everything would be reliable
// too, so each question also claims that it only says so if the description has a place for the
// part. This file defines those places, and shows that a real text goes with each.

part of partly

// In a text of this size, nothing that's known stands in the way of `part` at this position.
pub spec fn PartialText.lines_up(self, part: [Char], at: Int, size: Int) -> Bool {
  0 <= at <= size - part.size and every i in 0..part.size { @may_hold(part[i], at + i, size) }
}

// Where the two ends overlap, agreeing with one of them is enough. The questions don't compare the
// ends with each other, which would cost their length again at each size.
spec fn PartialText.may_hold(self, c: Char, at: Int, size: Int) -> Bool {
  suffix_start = size - @suffix.size
  (0 <= at < @prefix.size and c == @prefix[at])
    or (suffix_start <= at < size and c == @suffix[at - suffix_start])
    or (@prefix.size <= at < suffix_start and @middle.holds(c))
}

pub spec fn PartialText.has_place_at_start(self, part: [Char], length: Bounds) -> Bool {
  any size: Int { length.holds(size) and @lines_up(part, 0, size) }
}

pub spec fn PartialText.has_place_at_end(self, part: [Char], length: Bounds) -> Bool {
  any size: Int {
    length.holds(size) and @lines_up(part, size - part.size, size)
  }
}

pub spec fn PartialText.has_place_for(self, part: [Char]) -> Bool {
  any at: Int, size: Int { @length.holds(size) and @lines_up(part, at, size) }
}

// Each end of `other` lines up at some size that the two may share, though perhaps not the same
// one.
pub spec fn PartialText.has_place_for_ends(self, other: PartialText) -> Bool {
  (any size: Int {
    @may_share_size(other, size) and @lines_up(other.prefix, 0, size)
  })
    and any size: Int {
      @may_share_size(other, size) and @lines_up(other.suffix, size - other.suffix.size, size)
    }
}

// Both allow this size, and if it leaves a position in both middles, some character can go there.
spec fn PartialText.may_share_size(self, other: PartialText, size: Int) -> Bool {
  ends = max(@prefix.size, other.prefix.size) + max(@suffix.size, other.suffix.size)
  @length.holds(size)
    and other.length.holds(size)
    and (size <= ends or any c: Char { @middle.holds(c) and other.middle.holds(c) })
}

// It may have each character that `other` must. (No text fits one that must have what it can't.)
pub spec fn PartialText.may_use_needs_of(self, other: PartialText) -> Bool {
  every c: Char {
    if other.must_use(c) and other.may_use(c) { @may_use(c) }
  }
}

// Both may be empty, or they have a first character in common and a last.
pub spec fn PartialText.may_share_edges(self, other: PartialText) -> Bool {
  (@length.min == 0 and other.length.min == 0)
    or ((any c: Char { @may_start(c) and other.may_start(c) })
      and any c: Char { @may_end(c) and other.may_end(c) })
}

proof fn places_mirrored(described: PartialText, mirror: PartialText, part: [Char]) {
  require mirror.prefix == described.suffix.reversed(), mirror.suffix == described.prefix.reversed()
  require mirror.middle == described.middle
  claim every at: Int, size: Int {
    if mirror.lines_up(part.reversed(), at, size) {
      described.lines_up(part, size - part.size - at, size)
    }
  }
}

// A text of any length, even one that's too long for a List.
pub spec data Example { text: [Char] }

// A text of this size with `part` at this position, and `filler` wherever nothing is known.
spec fn PartialText.filled_in(self, part: [Char], at: Int, size: Int, filler: Char) -> [Char] {
  suffix_start = size - @suffix.size
  range_list(0, size).map(i => {
    part.get(i - at) else @prefix.get(i) else @suffix.get(i - suffix_start) else filler
  })
}

proof fn place_is_real(described: PartialText, part: [Char], at: Int, size: Int, filler: Char) {
  require described.has_separate_ends(), described.middle.holds(filler)
  require described.length.holds(size), described.lines_up(part, at, size)

  spec example = Example { text: described.filled_in(part, at, size, filler) }
  claim example.text.size == size
  claim described.outlines(example.text) and occurs_at(example.text, part, at)
}

// If the ends are separate, some text with the description's outline goes with each "maybe".
pub proof fn maybe_fits_the_outline(described: PartialText, part: Str) {
  require described.has_separate_ends()

  spec chars = part.char_list()
  claim if described.starts_with(part) == :maybe {
    any example: Example {
      described.outlines(example.text) and occurs_at(example.text, chars, 0)
    }
  }

  claim if described.ends_with(part) == :maybe {
    any example: Example {
      described.outlines(example.text)
        and occurs_at(example.text, chars, example.text.size - chars.size)
    }
  }

  claim if described.contains(part) == :maybe {
    any example: Example {
      described.outlines(example.text) and occurs_in(example.text, chars)
    }
  }

  prove every at: Int, size: Int, filler: Char {
    if described.length.holds(size)
        and described.lines_up(chars, at, size)
        and described.middle.holds(filler) {
      any example: Example {
        example.text.size == size
          and described.outlines(example.text)
          and occurs_at(example.text, chars, at)
      }
    }
  } by {
    place_is_real(described, chars, at, size, filler)
  }
}

// An unknown piece between two literals says no more than its outline, so there the text that goes
// with a "maybe" fits the whole description.
pub proof fn one_piece_is_its_outline(before: Str, length: Bounds, chars: Alphabet, after: Str) {
  require not chars.is_empty()

  spec piece = unknown(length, chars)
  spec started = literal(before).followed_by(piece)
  spec described = started.followed_by(literal(after))
  claim every example: Example {
    if described.outlines(example.text) { described.describes(example.text) }
  }

  prove every example: Example {
    if described.outlines(example.text) and described.neighbors is some(stored) {
      stored.hold_for(example.text)
    }
  } by {
    one_piece_allows(before.char_list(), piece, after.char_list(), described, example.text)
  }
}

proof fn one_piece_allows(
  before: [Char],
  piece: PartialText,
  after: [Char],
  described: PartialText,
  text: [Char],
) {
  spec ends = before.size + after.size
  spec may_be_empty = piece.length.min == 0

  require described.prefix == before, described.suffix == after, described.outlines(text)
  require described.length.min > ends or may_be_empty
  require every c: Char {
    if described.middle.holds(c) { piece.middle.holds(c) }
  }

  require every c: Char {
    described.may_start(c)
      == (before.first() == c
        or (before.is_empty() and (piece.middle.holds(c) or (may_be_empty and after.first() == c))))
  }

  require every c: Char {
    described.may_end(c)
      == (after.last() == c
        or (after.is_empty() and (piece.middle.holds(c) or (may_be_empty and before.last() == c))))
  }

  require every a: Char, b: Char {
    if alphabet.has_pair(before, a, b)
        or alphabet.has_pair(after, a, b)
        or (before.last() == a and piece.middle.holds(b))
        or (piece.middle.holds(a) and after.first() == b)
        or (may_be_empty and before.last() == a and after.first() == b)
        or (described.length.reaches(ends + 2)
          and piece.middle.holds(a)
          and piece.middle.holds(b)) {
      described.may_pair(a, b)
    }
  }

  require described.length.min >= ends

  claim if described.neighbors is some(stored) { stored.hold_for(text) }
}
