// The neighbors of what a removal leaves. removing.stet works out its outline.

part of partly

// The neighbors of the cleaned text, which has this outline.
fn PartialText.cleaned_neighbors(self, chars: Alphabet, outline: PartialText) -> Neighbors {
  proved require outline.has_cleaned_ends_of(self, chars)
  claim every text: List<Char> {
    if @describes(text) and outline.describes(cleaned(text, chars)) {
      result.hold_for(cleaned(text, chars))
    }
  }

  had = @all_neighbors()
  gap = @removable_inside(chars)
  Neighbors {
    first: alphabet.common(cleaned_first(had, chars), outline.placed_first()),
    last: alphabet.common(@cleaned_last(had, chars, gap, outline), outline.placed_last()),
    pairs: outline.placed_affordably(@cleaned_pairs(had.pairs, chars, gap, outline), had.pairs),
  }
}

// The removed characters that may stand between the last that the prefix keeps and the first that
// the suffix does.
fn PartialText.removable_inside(self, chars: Alphabet) -> Alphabet {
  claim @has_gap(result, chars)

  front = without_padding(@prefix, chars, :end).size
  back = without_padding(@suffix, chars, :start).size
  alphabet.common(chars, @chars_inside(front, back))
}

// What a cleaned text may start with. Like the two below, this may still name removed characters.
fn cleaned_first(had: Neighbors, chars: Alphabet) -> Alphabet {
  claim every text: List<Char> {
    if had.hold_for(text) and cleaned(text, chars).first() is some(c) { result.holds(c) }
  }

  first = had.pairs.reached_from(had.first, chars)
  prove every text: List<Char> {
    if had.hold_for(text) and cleaned(text, chars).first() is some(c) { first.holds(c) }
  } by {
    edges_of_cleaned(text, chars)
    alphabet.reached_across(had.pairs, first, chars, text, leading(text, chars))
  }

  first
}

// It ends as it did, or as its cleaned suffix does, or with what stood before a final gap.
fn PartialText.cleaned_last(
  self,
  had: Neighbors,
  chars: Alphabet,
  gap: Alphabet,
  outline: PartialText,
) -> Alphabet {
  proved require @has_gap(gap, chars) and outline.has_cleaned_ends_of(self, chars)
  claim every text: List<Char> {
    if @describes(text) and had.hold_for(text) and cleaned(text, chars).last() is some(c) {
      result.holds(c)
    }
  }

  before_gap = had.pairs.leading_to(alphabet.common(had.last, gap), gap)
  last = had.last.union(before_gap).union(Alphabet.of_chars(outline.suffix.last_items(1)))
  prove every text: List<Char> {
    if @describes(text) and had.hold_for(text) and cleaned(text, chars).last() is some(c) {
      last.holds(c)
    }
  } by {
    edges_of_cleaned(text, chars)
    shape_survives_cleaning(self, text, chars)
    spec at = trimmed_end(text, chars).size - 1
    spec front = trimmed_end(@prefix, chars).size
    if outline.suffix.is_empty() and at < text.size - 1 {
      prove front == 0
        or (text[front - 1] == @prefix[front - 1] and not chars.holds(text[front - 1]))
      prove every later in at + 1..text.size { gap.holds(text[later]) }
      alphabet.led_across(had.pairs, before_gap, gap, text, at)
    }
  }

  last
}

// Two characters meet within an end, within the middle, or where an end meets what's beside it.
fn PartialText.cleaned_pairs(
  self,
  had: Pairs,
  chars: Alphabet,
  gap: Alphabet,
  outline: PartialText,
) -> Pairs {
  proved require @has_gap(gap, chars) and outline.has_cleaned_ends_of(self, chars)
  claim every text: List<Char> {
    if @describes(text) and had.hold_for(text) { result.hold_for(cleaned(text, chars)) }
  }

  in_ends = Pairs.of_chars(outline.prefix).union(Pairs.of_chars(outline.suffix))
  kept = chars.complement()
  direct = had.starting_with(kept)
  middle_gap = alphabet.common(chars, @middle)
  in_middle = bridged_affordably(had, direct, middle_gap)

  // What an end loses beside the middle only brings new neighbors to the nearest that it keeps.
  bridged = if gap == middle_gap { in_middle } else { bridged_affordably(had, direct, gap) }
  after_prefix = Pairs.across(Alphabet.of_chars(outline.prefix.last_items(1)), kept)
  before_suffix = Pairs.across(kept, Alphabet.of_chars(outline.suffix.first_items(1)))
  pairs = in_ends.union(in_middle).union(bridged.intersection(after_prefix.union(before_suffix)))
  prove every text: List<Char> {
    if @describes(text) and had.hold_for(text) { pairs.hold_for(cleaned(text, chars)) }
  } by {
    prove every i in 0..text.size {
      every j in i + 1..text.size {
        if will_meet(text, chars, i, j) { pairs.holds(text[i], text[j]) }
      }
    } by {
      where_they_meet(self, text, chars, i, j)
      if @prefix.size <= i and j < text.size - @suffix.size {
        alphabet.bridged_across(had, in_middle, direct, middle_gap, text, i, j)
      } else if @prefix.size <= j and i < text.size - @suffix.size {
        alphabet.bridged_across(had, bridged, direct, gap, text, i, j)
      }
    }

    pairs_come_from_meetings(text, chars, pairs)
  }

  pairs
}

// `gap` has each of `chars` that a text has where `removable_inside` looks.
spec fn PartialText.has_gap(self, gap: Alphabet, chars: Alphabet) -> Bool {
  front = trimmed_end(@prefix, chars).size
  back = trimmed_start(@suffix, chars).size
  every text: List<Char> {
    if @describes(text) {
      every at in front..text.size - back {
        if chars.holds(text[at]) { gap.holds(text[at]) }
      }
    }
  }
}

spec fn PartialText.has_cleaned_ends_of(self, whole: PartialText, chars: Alphabet) -> Bool {
  @prefix == cleaned(whole.prefix, chars) and @suffix == cleaned(whole.suffix, chars)
}

// The characters at these two positions stay, and all those between them are removed.
spec fn will_meet(text: [Char], chars: Alphabet, i: Int, j: Int) -> Bool {
  0 <= i < j < text.size
    and not chars.holds(text[i])
    and not chars.holds(text[j])
    and every at in i + 1..j { chars.holds(text[at]) }
}

// A cleaned text starts and ends as a trimmed one does.
proof fn edges_of_cleaned(text: [Char], chars: Alphabet) {
  claim cleaned(text, chars).first() == trimmed_start(text, chars).first()
  claim cleaned(text, chars).last() == trimmed_end(text, chars).last()

  spec start = leading(text, chars)
  spec end = trimmed_end(text, chars).size
  cleaning_splits(text, start, chars)
  nothing_to_clean(text[..start], chars)
  cleaning_splits(text, end, chars)
  nothing_to_clean(text[end..], chars)
  if start < text.size { cleaning_splits(text[start..], 1, chars) }
  if end > 0 { cleaning_splits(text[..end], end - 1, chars) }
}

proof fn meeting_is_a_pair(text: [Char], chars: Alphabet, i: Int, j: Int) {
  require will_meet(text, chars, i, j)
  claim alphabet.has_pair(cleaned(text, chars), text[i], text[j])

  edges_of_cleaned(text[..j], chars)
  edges_of_cleaned(text[j..], chars)
}

proof fn pairs_come_from_meetings(text: [Char], chars: Alphabet, pairs: Pairs) {
  require every i in 0..text.size {
    every j in i + 1..text.size {
      if will_meet(text, chars, i, j) { pairs.holds(text[i], text[j]) }
    }
  }

  claim pairs.hold_for(cleaned(text, chars))

  if text.size > 0 {
    spec j = text.size - 1

    pairs_come_from_meetings(text[..j], chars, pairs)
    edges_of_cleaned(text[..j], chars)
    spec i = trimmed_end(text[..j], chars).size - 1
    prove i < 0 or chars.holds(text[j]) or will_meet(text, chars, i, j)
  }
}

// Two characters meet within an end, or else past all that the ends keep apart from those two.
proof fn where_they_meet(described: PartialText, text: [Char], chars: Alphabet, i: Int, j: Int) {
  require described.outlines(text), will_meet(text, chars, i, j)

  spec prefix = described.prefix
  spec suffix = described.suffix
  spec suffix_start = text.size - suffix.size
  claim if j < prefix.size {
    alphabet.has_pair(cleaned(prefix, chars), text[i], text[j])
  } else {
    i + 1 >= trimmed_end(prefix, chars).size
      and (i >= prefix.size or cleaned(prefix, chars).last() == text[i])
  }

  claim if i >= suffix_start {
    alphabet.has_pair(cleaned(suffix, chars), text[i], text[j])
  } else {
    j <= text.size - trimmed_start(suffix, chars).size
      and (j < suffix_start or cleaned(suffix, chars).first() == text[j])
  }

  if j < prefix.size { meeting_is_a_pair(prefix, chars, i, j) }
  if i >= suffix_start {
    meeting_is_a_pair(suffix, chars, i - suffix_start, j - suffix_start)
  }
}
