// The first stage of a trim, which works out the outline of what it leaves.

part of partly

// The outline of `trim`.
fn PartialText.trimmed_outline(self, chars: Alphabet) -> PartialText {
  claim every text: List<Char> {
    if @describes(text) { result.describes(trimmed(text, chars)) }
  }

  claim if @is_known() { result.is_exactly(trimmed(@prefix, chars)) }
  claim result.is_no_longer_than(self) and result.uses_chars_of(self)
  claim if @is_untangled() {
    result.prefix.starts_with(trimmed(@prefix, chars))
      and result.suffix.ends_with(trimmed(@suffix, chars))
  }

  claim result.is_outline()

  // Known padding comes off the end first, or trimming the start could mix it into the middle.
  spec padding = leading(@suffix.reversed(), chars)
  prove every text: List<Char> {
    if @describes(text) {
      trimmed(without_last(text, padding), chars) == trimmed(text, chars)
    }
  }

  unpadded = @reversed().outline_past_known_padding(chars).reversed()
  prove every text: List<Char> {
    if @describes(text) { unpadded.describes(without_last(text, padding)) }
  }

  prove if @is_known() { unpadded.is_exactly(trimmed_end(@prefix, chars)) }
  started = unpadded.start_trimmed_outline(chars)
  prove if @is_untangled() {
    unpadded.is_untangled()
      and unpadded.suffix.ends_with(trimmed_end(@suffix, chars))
      and unpadded.prefix.starts_with(trimmed_end(@prefix, chars))
  }

  proof end_survives_trim(@prefix, unpadded.prefix, started.prefix, chars)
  proof end_survives_trim(@suffix, unpadded.suffix, started.suffix, chars)
  started.end_trimmed_outline(chars)
}

// The outline of `trim_start`. `has_some_left` says that the text isn't all padding.
fn PartialText.start_trimmed_outline(
  self,
  chars: Alphabet,
  has_some_left: Bool = false,
) -> PartialText {
  claim every text: List<Char> {
    if @describes(text) and not (has_some_left and is_all_padding(text, chars)) {
      result.describes(trimmed_start(text, chars))
    }
  }

  claim if @is_known() { result.is_exactly(trimmed_start(@prefix, chars)) }
  claim result.is_no_longer_than(self) and result.uses_chars_of(self)
  claim result.prefix.starts_with(trimmed_start(@prefix, chars))
  claim if @is_untangled() {
    result.is_untangled() and result.suffix.ends_with(trimmed_start(@suffix, chars))
  }

  claim if @has_room_for_middle() { result.suffix.ends_with(trimmed_start(@suffix, chars)) }
  claim if @is_untangled() and result.prefix.size > 0 {
    result.is_known() or result.suffix == @suffix
  }

  claim result.is_outline()

  rest = @outline_past_known_padding(chars)

  // If the whole prefix was padding, there may be more behind it.
  may_go_on = rest.prefix.is_empty() and rest.placed_first().overlaps(chars)
  if has_some_left and @outline_before_padded_ending(rest, chars, may_go_on) is some(outline) {
    return outline
  }

  if may_go_on { rest.outline_past_unknown_padding(chars) } else { rest }
}

// What follows the padding in the prefix.
fn PartialText.outline_past_known_padding(self, chars: Alphabet) -> PartialText {
  claim every text: List<Char> {
    if @describes(text) { result.describes(text[leading(@prefix, chars)..]) }
  }

  claim if @is_known() { result.is_exactly(trimmed_start(@prefix, chars)) }
  claim result.is_no_longer_than(self) and result.uses_chars_of(self) and result.is_outline()
  claim result.prefix.starts_with(trimmed_start(@prefix, chars))
  claim result.prefix.is_empty() or result.is_known() or not chars.holds(result.prefix[0])
  claim if @has_ends_apart() and not @is_known() {
    result.has_ends_apart() and result.suffix == @suffix
  }

  claim if @has_room_for_middle() { result.suffix.ends_with(trimmed_start(@suffix, chars)) }

  padding = count_leading(@prefix, chars)
  if @prefix.size + @suffix.size <= @length.min { return @outline().drop_first(padding) }

  // Even if the ends may overlap, that padding can't overlap what a trim leaves of the suffix. But
  // widening may have lowered the length's limit as if it could.
  kept = @suffix.size - count_leading(@suffix, chars)
  roomy = @outline().with_length_in(Bounds.at_least(padding + kept))
  prove if @is_untangled() { roomy.has_outline_of(self) }
  prove every text: List<Char> {
    if @describes(text) { roomy.describes(text) }
  }

  roomy.drop_first(padding)
}

// A trim of the start that leaves something has to stop before an ending that's all padding. This
// is the outline with that ending whole, or none if it's safe anyway. It's at risk if the trim may
// go on past the prefix, or if the ends may overlap, so that `rest` can be shorter than it.
fn PartialText.outline_before_padded_ending(
  self,
  rest: PartialText,
  chars: Alphabet,
  may_go_on: Bool,
) -> PartialText? {
  proved require rest.uses_chars_of(self) and (rest.prefix.is_empty() or not may_go_on)
  claim every text: List<Char>, from: Size {
    if result is some(outline)
        and @describes(text)
        and not is_all_padding(text, chars)
        and from <= leading(text, chars)
        and (may_go_on or from == leading(text, chars))
        and rest.describes(text[from..]) {
      outline.describes(trimmed_start(text, chars))
    }
  }

  claim if result is some(outline) {
    outline.is_no_longer_than(rest) and outline.uses_chars_of(self) and outline.is_outline()
  }

  // The ends stay apart if they were, since then it's only used for a trim that may go on.
  claim if result is some(outline) {
    trimmed_start(@suffix, chars).is_empty()
      and rest.length.reaches(@suffix.size + 1)
      and outline.prefix.starts_with(rest.prefix)
      and (rest.length.min < @suffix.size
        or (outline.prefix.is_empty() and outline.has_ends_apart()))
  }

  size = @suffix.size
  is_at_risk = size > 0 and (may_go_on or rest.length.min < size)
  if not is_at_risk or count_leading(@suffix, chars) < size { return none }
  if not rest.length.reaches(size + 1) { return none }
  remaining = if may_go_on { rest.possible_chars() } else { copy rest.middle }
  middle = alphabet.common(remaining, @chars_inside(0, size))
  shaped(rest.prefix, @suffix, Bounds { min: size + 1, max: rest.length.max }, middle)
}

// The outline of `trim_end`.
fn PartialText.end_trimmed_outline(
  self,
  chars: Alphabet,
  has_some_left: Bool = false,
) -> PartialText {
  claim every text: List<Char> {
    if @describes(text) and not (has_some_left and is_all_padding(text, chars)) {
      result.describes(trimmed_end(text, chars))
    }
  }

  claim if @is_known() { result.is_exactly(trimmed_end(@prefix, chars)) }
  claim result.is_no_longer_than(self) and result.uses_chars_of(self)
  claim result.suffix.ends_with(trimmed_end(@suffix, chars))
  claim if @is_untangled() or @has_room_for_middle() {
    result.prefix.starts_with(trimmed_end(@prefix, chars))
  }

  claim result.is_outline()

  @reversed().start_trimmed_outline(chars, has_some_left).reversed()
}

// Any amount may be trimmed, up to the first character of the suffix that isn't one of `chars`.
fn PartialText.outline_past_unknown_padding(self, chars: Alphabet) -> PartialText {
  claim every text: List<Char> {
    if @describes(text) { result.describes(trimmed_start(text, chars)) }
  }

  claim result.is_no_longer_than(self) and result.uses_chars_of(self)
  claim result.suffix == trimmed_start(@suffix, chars)

  claim result.is_outline()

  suffix = @suffix[count_leading(@suffix, chars)..]
  middle = @chars_inside(0, suffix.size)
  most = if chars.covers(middle) { suffix.size } else { @length.max }
  length = Bounds { min: suffix.size, max: most }

  shaped([], suffix, length, middle)
}

// The same outline, without the empty text.
fn PartialText.never_empty(take self) -> PartialText {
  proved require not @is_known()

  PartialText { ..self, length: Bounds { min: max(@length.min, 1), max: @length.max } }
}

spec fn is_all_padding(text: [Char], chars: Alphabet) -> Bool {
  every c in text { chars.holds(c) }
}

// Follows one known end through the three steps of `trimmed_outline`.
proof fn end_survives_trim(
  end: List<Char>,
  unpadded: List<Char>,
  started: List<Char>,
  chars: Alphabet,
) {
  claim if unpadded.starts_with(trimmed_end(end, chars))
      and started.starts_with(trimmed_start(unpadded, chars)) {
    trimmed_end(started, chars).starts_with(trimmed(end, chars))
  }

  claim if unpadded.ends_with(trimmed_end(end, chars))
      and started.ends_with(trimmed_start(unpadded, chars)) {
    trimmed_end(started, chars).ends_with(trimmed(end, chars))
  }

  trims_commute(end, chars)

  // The second step, and then the third. The proof is much slower without the first of these.
  trimming_keeps_order(trimmed_end(end, chars), unpadded, chars)
  trimming_keeps_order(trimmed(end, chars), started, chars)
}

proof fn trimming_keeps_order(part: [Char], whole: [Char], chars: Alphabet) {
  require fits_in_memory(part), fits_in_memory(whole)
  claim if whole.starts_with(part) {
    trimmed_start(whole, chars).starts_with(trimmed_start(part, chars))
  }

  claim if whole.starts_with(part) {
    trimmed_end(whole, chars).starts_with(trimmed_end(part, chars))
  }

  claim if whole.ends_with(part) {
    trimmed_start(whole, chars).ends_with(trimmed_start(part, chars))
  }

  claim if whole.ends_with(part) {
    trimmed_end(whole, chars).ends_with(trimmed_end(part, chars))
  }
}

proof fn trims_commute(text: [Char], chars: Alphabet) {
  claim trimmed_start(trimmed_end(text, chars), chars) == trimmed(text, chars)
  claim trimmed_end(trimmed(text, chars), chars) == trimmed(text, chars)
}
