// Cleaning a text, by deleting some characters wherever they stand.

part of partly

// The text without any of `chars`.
pub fn PartialText.remove(self, chars: Alphabet) -> PartialText {
  claim every text: List<Char> {
    if @describes(text) { result.describes(cleaned(text, chars)) }
  }

  claim if @is_known() { result.is_exactly(cleaned(@prefix, chars)) }

  // No removed character is left, and no other is made up.
  claim every c: Char {
    if result.may_use(c) { @may_use(c) and not chars.holds(c) }
  }

  claim if not @may_use_any(chars) { result == self }
  claim if @may_use_any(chars) and @uses_only(chars) == :always { result.is_exactly([]) }
  claim if @uses_only(chars) == :never or @is_never_all(chars) { not result.describes([]) }

  // The ends stay, and so does what's surely between them.
  claim result.prefix.starts_with(cleaned(@prefix, chars))
  claim if @is_untangled() or not result.is_known() {
    result.suffix.ends_with(cleaned(@suffix, chars))
  }

  claim result == self or result.is_known() or every part: List<Char> {
    if @is_sure_of(part) { result.is_sure_of(cleaned(part, chars)) }
  }

  // The upper limit never rises, so a loop that removes characters keeps its own.
  claim keeps_to(0, self, result)
  claim @is_known() or @shortens_to(result.length, chars)

  proof ends_are_clean_unless_used(self, chars)
  if not @possible_chars().overlaps(chars) { return self }
  if @is_known() { return spelled(clean(@prefix, chars)) }
  outline = @cleaned_outline(chars)
  if outline.is_known() { return outline }
  neighbors = @cleaned_neighbors(chars, outline)
  prove every part: List<Char> {
    (not occurs_in(@prefix, part) or occurs_in(outline.prefix, cleaned(part, chars)))
      and (not occurs_in(@suffix, part) or occurs_in(outline.suffix, cleaned(part, chars)))
  } by {
    // The same goes for each end.
    part_survives_cleaning(@prefix, part, chars)
    part_survives_cleaning(@suffix, part, chars)
  }

  PartialText { ..outline, neighbors, contents: @contents.cleaned(chars) }
}

// The outline of `remove`.
fn PartialText.cleaned_outline(self, chars: Alphabet) -> PartialText {
  proved require not @is_known()
  claim every text: List<Char> {
    if @describes(text) { result.describes(cleaned(text, chars)) }
  }

  claim every c: Char {
    if result.may_use(c) { @may_use(c) and not chars.holds(c) }
  }

  claim if @uses_only(chars) == :always { result.is_exactly([]) }
  claim if @uses_only(chars) == :never or @is_never_all(chars) { result.length.min > 0 }
  claim result.prefix.starts_with(cleaned(@prefix, chars))
  claim if @is_untangled() { result.suffix.ends_with(cleaned(@suffix, chars)) }
  claim result.is_known() or result.has_cleaned_ends_of(self, chars)
  claim keeps_to(0, self, result) and @shortens_to(result.length, chars) and result.is_outline()

  (prefix, suffix) = (clean(@prefix, chars), clean(@suffix, chars))
  kept = prefix.size + suffix.size
  lost = @prefix.size + @suffix.size - kept
  inside = if @length.reaches(kept + lost + 1) { @middle } else { Alphabet.empty() }
  middle = inside.without(chars)

  // The ends may overlap, so the shortest text can have less than both of them keep.
  shortened = @length.minus(lost)
  is_middle_kept = not middle.is_empty() and not inside.overlaps(chars)
  surely_left = if is_middle_kept { shortened.min } else { min(shortened.min, kept) }
  of_one_part = max(max(prefix.size, suffix.size), Int(not @may_be_all(chars)))

  // A text with no upper limit doesn't get one above its lower limit, which a loop would take for
  // its own (see `keeps_to`).
  is_just_ends = middle.is_empty() and (@length.max is not none or kept <= @length.min)
  most: Size? = if is_just_ends { Size(@length.cap(kept)) } else { shortened.max }
  length = Bounds { min: max(surely_left, of_one_part), max: most }
  prove every text: List<Char> {
    if @describes(text) {
      has_shape(cleaned(text, chars), prefix, suffix, length, middle)
    }
  } by {
    shape_survives_cleaning(self, text, chars)
    spec left = cleaned(text, chars)
    prove left.size <= kept or middle.holds(left[prefix.size])
    prove length.holds(left.size)
  }

  shaped(prefix, suffix, length, middle)
}

// What's sure to be left once these characters are gone.
fn Contents.cleaned(self, chars: Alphabet) -> Contents {
  claim every text: List<Char> {
    if @hold_for(text) { result.hold_for(cleaned(text, chars)) }
  }

  claim every part: List<Char> {
    if @include(part) and cleaned(part, chars).size > 0 { result.include(cleaned(part, chars)) }
  }

  var pieces = Set<Piece>()
  for piece in @pieces {
    invariant every whole in @pieces {
      _rest.has(whole)
        or cleaned(whole.value, chars).is_empty()
        or any left in pieces { left.value == cleaned(whole.value, chars) }
    }

    kept = clean(piece.value, chars)
    if not kept.is_empty() { pieces.put(Frozen.of(kept)) }
  }

  prove every text: List<Char> {
    every piece in @pieces {
      (not occurs_in(text, piece.value)
          or occurs_in(cleaned(text, chars), cleaned(piece.value, chars)))
        and (not occurs_in(piece.value, text)
          or occurs_in(cleaned(piece.value, chars), cleaned(text, chars)))
    }
  } by {
    // A piece stays in a text, and a part stays in a piece.
    part_survives_cleaning(text, piece.value, chars)
    part_survives_cleaning(piece.value, text, chars)
  }

  Contents { pieces, chars: @chars.without(chars) }
}

fn clean(text: [Char], chars: Alphabet) -> List<Char> {
  claim result == cleaned(text, chars)

  text.filter(c => not chars.has(c))
}

// The same operation on real text.
pub spec fn cleaned(text: [Char], chars: Alphabet) -> [Char] {
  claim result.size <= text.size
  claim every c: Char { result.has(c) == (text.has(c) and not chars.holds(c)) }

  text.filter(c => not chars.holds(c))
}

pub spec fn PartialText.may_use_any(self, chars: Alphabet) -> Bool {
  any c: Char { @may_use(c) and chars.holds(c) }
}

// If the ends are apart, the upper limit drops by at least what they lose, and the lower limit
// is at least what they keep. If nothing between them is removed, both drop by just what they lose,
// though a text that can't become empty keeps a lower limit of 1.
pub spec fn PartialText.shortens_to(self, length: Bounds, chars: Alphabet) -> Bool {
  ends = @prefix.size + @suffix.size
  kept = cleaned(@prefix, chars).size + cleaned(@suffix, chars).size
  lost = ends - kept
  is_middle_kept = (any c: Char { @middle.holds(c) })
    and every c: Char { not (@middle.holds(c) and chars.holds(c)) }
  not @has_ends_apart()
    or (length.min >= kept
      and (not is_middle_kept or @length.min - lost <= length.min <= max(@length.min - lost, 1))
      and if @length.max is some(before) {
        length.max is some(after)
          and after <= before - lost
          and (not is_middle_kept or after == before - lost)
      } else {
        not is_middle_kept or length.max is none
      })
}

proof fn cleaning_splits(text: [Char], at: Int, chars: Alphabet) {
  require 0 <= at <= text.size
  claim cleaned(text, chars) == cleaned(text[..at], chars) + cleaned(text[at..], chars)
}

proof fn nothing_to_clean(text: [Char], chars: Alphabet) {
  claim if every c in text { not chars.holds(c) } { cleaned(text, chars) == text }
  claim if every c in text { chars.holds(c) } { cleaned(text, chars).is_empty() }
}

proof fn ends_are_clean_unless_used(described: PartialText, chars: Alphabet) {
  claim described.may_use_any(chars)
    or (cleaned(described.prefix, chars) == described.prefix
      and cleaned(described.suffix, chars) == described.suffix
      and every text: List<Char> {
        if described.describes(text) { cleaned(text, chars) == text }
      })
}

proof fn part_survives_cleaning(text: [Char], part: [Char], chars: Alphabet) {
  claim if occurs_in(text, part) { occurs_in(cleaned(text, chars), cleaned(part, chars)) }
}

// A cleaned text has the cleaned ends, with what's left of its middle between them.
proof fn shape_survives_cleaning(described: PartialText, text: [Char], chars: Alphabet) {
  require described.outlines(text)

  spec left = cleaned(text, chars)
  spec prefix = cleaned(described.prefix, chars)
  spec suffix = cleaned(described.suffix, chars)
  spec between = text.size - described.prefix.size - described.suffix.size
  spec left_between = left.size - prefix.size - suffix.size
  claim left.starts_with(prefix) and left.ends_with(suffix)
  claim min(between, 0) <= left_between <= max(between, 0)
  claim every at in prefix.size..left.size - suffix.size {
    described.middle.holds(left[at]) and not chars.holds(left[at])
  }

  claim left_between >= between or any c: Char { described.middle.holds(c) and chars.holds(c) }

  spec suffix_start = text.size - described.suffix.size
  prove text[..described.prefix.size] == described.prefix
    and text[suffix_start..] == described.suffix
  if between >= 0 {
    spec middle = text[described.prefix.size..suffix_start]

    // The ends don't overlap, so each of the three parts is cleaned by itself.
    prove left == prefix + cleaned(middle, chars) + suffix
  }
}
