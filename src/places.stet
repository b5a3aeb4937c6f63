// What it takes for a question to be answered "maybe". Saying that to everything would be reliable
// too, so each question also claims that it only says so if the description has a place for the
// part. This file defines those places, and shows that a real text goes with each.

part of partly

// In a text of this size, nothing that's known stands in the way of `part` at this position.
pub spec fn PartialText.lines_up(self, part: [Char], at: Int, size: Int) -> Bool {
  0 <= at <= size - part.size and every i in 0..part.size { @may_hold(part[i], at + i, size) }
}

// Where the two ends overlap, agreeing with one of them is enough. The questions don't compare the
// ends with each other, which would cost their length again at each size.
spec fn PartialText.may_hold(self, c: Char, at: Int, size: Int) -> Bool {
  suffix_start = size - @suffix.size
  (0 <= at < @prefix.size and c == @prefix[at])
    or (suffix_start <= at < size and c == @suffix[at - suffix_start])
    or (@prefix.size <= at < suffix_start and @middle.holds(c))
}

pub spec fn PartialText.has_place_at_start(self, part: [Char], length: Bounds) -> Bool {
  any size: Int { length.holds(size) and @lines_up(part, 0, size) }
}

pub spec fn PartialText.has_place_at_end(self, part: [Char], length: Bounds) -> Bool {
  any size: Int {
    length.holds(size) and @lines_up(part, size - part.size, size)
  }
}

pub spec fn PartialText.has_place_for(self, part: [Char]) -> Bool {
  any at: Int, size: Int { @length.holds(size) and @lines_up(part, at, size) }
}

// Each end of `other` lines up at some size that the two may share, though perhaps not the same
// one.
pub spec fn PartialText.has_place_for_ends(self, other: PartialText) -> Bool {
  (any size: Int {
    @may_share_size(other, size) and @lines_up(other.prefix, 0, size)
  })
    and any size: Int {
      @may_share_size(other, size) and @lines_up(other.suffix, size - other.suffix.size, size)
    }
}

// Both allow this size, and if it leaves a position in both middles, some character can go there.
spec fn PartialText.may_share_size(self, other: PartialText, size: Int) -> Bool {
  ends = max(@prefix.size, other.prefix.size) + max(@suffix.size, other.suffix.size)
  @length.holds(size)
    and other.length.holds(size)
    and (size <= ends or any c: Char { @middle.holds(c) and other.middle.holds(c) })
}

proof fn places_mirrored(described: PartialText, mirror: PartialText, part: [Char]) {
  require mirror.prefix == described.suffix.reversed(), mirror.suffix == described.prefix.reversed()
  require mirror.middle == described.middle
  claim every at: Int, size: Int {
    if mirror.lines_up(part.reversed(), at, size) {
      described.lines_up(part, size - part.size - at, size)
    }
  }
}

// The two ends can't overlap, and there's a character to put between them. That's so of any unknown
// piece between two literals.
pub spec fn PartialText.has_separate_ends(self) -> Bool {
  @prefix.size + @suffix.size <= @length.min and not @middle.is_empty()
}

// A text of any length, even one that's too long for a List.
pub spec data Example { text: [Char] }

// A text of this size with `part` at this position, and `filler` wherever nothing is known.
spec fn PartialText.filled_in(self, part: [Char], at: Int, size: Int, filler: Char) -> [Char] {
  suffix_start = size - @suffix.size
  range_list(0, size).map(i => {
    part.get(i - at) else @prefix.get(i) else @suffix.get(i - suffix_start) else filler
  })
}

proof fn place_is_real(described: PartialText, part: [Char], at: Int, size: Int, filler: Char) {
  require described.has_separate_ends(), described.middle.holds(filler)
  require described.length.holds(size), described.lines_up(part, at, size)

  spec example = Example { text: described.filled_in(part, at, size, filler) }
  claim example.text.size == size
  claim described.describes(example.text) and occurs_at(example.text, part, at)
}

// If the ends are separate, "never" is said whenever it's true: a "maybe" can really happen.
pub proof fn maybe_can_happen(described: PartialText, part: Str) {
  require described.has_separate_ends()

  spec chars = part.char_list()
  claim if described.starts_with(part) == :maybe {
    any example: Example {
      described.describes(example.text) and occurs_at(example.text, chars, 0)
    }
  }

  claim if described.ends_with(part) == :maybe {
    any example: Example {
      described.describes(example.text)
        and occurs_at(example.text, chars, example.text.size - chars.size)
    }
  }

  claim if described.contains(part) == :maybe {
    any example: Example {
      described.describes(example.text) and occurs_in(example.text, chars)
    }
  }

  prove every at: Int, size: Int, filler: Char {
    if described.length.holds(size)
        and described.lines_up(chars, at, size)
        and described.middle.holds(filler) {
      any example: Example {
        example.text.size == size
          and described.describes(example.text)
          and occurs_at(example.text, chars, at)
      }
    }
  } by {
    place_is_real(described, chars, at, size, filler)
  }
}
