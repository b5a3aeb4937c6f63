// A description's outline is its ends, its length and its middle's alphabet. Each operation works
// that out first, and then adds what it knows of the text's neighboring characters and contents.

part of partly

// The same description, with nothing but its outline.
fn PartialText.outline(self) -> PartialText {
  claim result.has_outline_of(self) and result.is_outline()
  claim every text: List<Char> {
    if @describes(text) { result.describes(text) }
  }

  PartialText { prefix: @prefix, suffix: @suffix, length: @length, middle: @middle }
}

// Builds an outline, and notices if its two ends leave nothing unknown.
fn shaped(prefix: [Char], suffix: [Char], length: Bounds, middle: Alphabet) -> PartialText {
  proved require prefix.size <= length.min and suffix.size <= length.min
  claim every text: List<Char> {
    if has_shape(text, prefix, suffix, length, middle) { result.describes(text) }
  }

  claim result.length == length and result.is_outline()
  claim if length.max == length.min and prefix.size + suffix.size >= length.min {
    result.is_exactly(prefix + suffix[prefix.size + suffix.size - length.min..])
  } else {
    result.prefix == prefix and result.suffix == suffix and result.middle == middle
  }

  overlap = prefix.size + suffix.size - length.min
  if length.max == length.min and overlap >= 0 { return spelled(prefix + suffix[overlap..]) }
  PartialText { prefix, suffix, length, middle }
}

// The outline's mirror image, which lets each operation on the beginning serve for the ending too.
fn PartialText.reversed(self) -> PartialText {
  claim every text: List<Char> {
    if @describes(text) { result.describes(text.reversed()) }
  }

  claim if @is_known() { result.is_exactly(@prefix.reversed()) }
  claim every c: Char { result.may_use(c) == @may_use(c) }

  claim result.is_outline()

  PartialText {
    prefix: @suffix.reversed(),
    suffix: @prefix.reversed(),
    length: @length,
    middle: @middle,
  }
}

// It says nothing beyond its ends, its length and its middle's alphabet.
spec fn PartialText.is_outline(self) -> Bool { @neighbors is none and @contents.are_none() }

spec fn PartialText.has_outline_of(self, other: PartialText) -> Bool {
  @prefix == other.prefix
    and @suffix == other.suffix
    and @length == other.length
    and @middle == other.middle
}

// The lower limit has room for both ends, so they can't overlap. README.md calls that "apart".
pub spec fn PartialText.has_ends_apart(self) -> Bool { @prefix.size + @suffix.size <= @length.min }

// Its ends are apart, or else it's fully known, and so each end is the whole text.
pub spec fn PartialText.is_untangled(self) -> Bool { @is_exactly(@prefix) or @has_ends_apart() }

// Its ends are apart, and there's a character to put between them. That's so of any unknown piece
// between two literals.
pub spec fn PartialText.has_separate_ends(self) -> Bool {
  @has_ends_apart() and not @middle.is_empty()
}

pub spec fn PartialText.is_no_longer_than(self, other: PartialText) -> Bool {
  if other.length.max is some(limit) { @length.max is some(most) and most <= limit } else { true }
}
