// The first stage of a trim, which works out the outline of what it leaves.

part of partly

// The outline of `trim`.
fn PartialText.trimmed_outline(self, chars: Alphabet) -> PartialText {
  claim every text: List<Char> {
    if @describes(text) { result.describes(trimmed(text, chars)) }
  }

  claim if @is_known() { result.is_exactly(trimmed(@prefix, chars)) }
  claim result.is_no_longer_than(self) and result.uses_chars_of(self)
  claim if @is_untangled() {
    result.prefix.starts_with(trimmed(@prefix, chars))
      and result.suffix.ends_with(trimmed(@suffix, chars))
  }

  claim result.is_outline()

  // Known padding comes off the end first, or trimming the start could mix it into the middle.
  padding = count_leading(@suffix.reversed(), chars)
  prove every text: List<Char> {
    if @describes(text) {
      trimmed(without_last(text, padding), chars) == trimmed(text, chars)
    }
  }

  unpadded = @reversed().with_room_for_padding(chars).drop_first(padding).reversed()
  prove every text: List<Char> {
    if @describes(text) { unpadded.describes(without_last(text, padding)) }
  }

  prove if @is_known() { unpadded.is_exactly(trimmed_end(@prefix, chars)) }
  prove unpadded.is_no_longer_than(self) and unpadded.uses_chars_of(self)
  started = unpadded.start_trimmed_outline(chars)
  prove if @is_untangled() {
    unpadded.is_untangled()
      and unpadded.suffix.ends_with(trimmed_end(@suffix, chars))
      and unpadded.prefix.starts_with(trimmed_end(@prefix, chars))
  }

  proof end_survives_trim(@prefix, unpadded.prefix, started.prefix, chars)
  proof end_survives_trim(@suffix, unpadded.suffix, started.suffix, chars)
  started.end_trimmed_outline(chars)
}

// The outline of `trim_start`.
fn PartialText.start_trimmed_outline(self, chars: Alphabet) -> PartialText {
  claim every text: List<Char> {
    if @describes(text) { result.describes(trimmed_start(text, chars)) }
  }

  claim if @is_known() { result.is_exactly(trimmed_start(@prefix, chars)) }
  claim result.is_no_longer_than(self) and result.uses_chars_of(self)
  claim result.prefix.starts_with(trimmed_start(@prefix, chars))
  claim if @is_untangled() {
    result.is_untangled() and result.suffix.ends_with(trimmed_start(@suffix, chars))
  }

  claim if @has_room_for_middle() { result.suffix.ends_with(trimmed_start(@suffix, chars)) }
  claim if @is_untangled() and result.prefix.size > 0 {
    result.is_known() or result.suffix == @suffix
  }

  claim result.is_outline()

  padding = count_leading(@prefix, chars)
  rest = @outline().with_room_for_padding(chars).drop_first(padding)

  prove rest.prefix.starts_with(trimmed_start(@prefix, chars))
  if not rest.may_start_with_any(chars) { return rest }
  rest.outline_past_unknown_padding(chars)
}

// The outline of `trim_end`.
fn PartialText.end_trimmed_outline(self, chars: Alphabet) -> PartialText {
  claim every text: List<Char> {
    if @describes(text) { result.describes(trimmed_end(text, chars)) }
  }

  claim if @is_known() { result.is_exactly(trimmed_end(@prefix, chars)) }
  claim result.is_no_longer_than(self) and result.uses_chars_of(self)
  claim result.suffix.ends_with(trimmed_end(@suffix, chars))
  claim if @is_untangled() or @has_room_for_middle() {
    result.prefix.starts_with(trimmed_end(@prefix, chars))
  }

  claim result.is_outline()

  @reversed().start_trimmed_outline(chars).reversed()
}

// The same texts, with a lower limit that keeps the prefix's padding clear of what a trim leaves of
// the suffix. Those can't overlap, but widening may have lowered the limit as if they could.
fn PartialText.with_room_for_padding(self, chars: Alphabet) -> PartialText {
  proved require @is_outline()
  claim every text: List<Char> {
    if @describes(text) { result.describes(text) }
  }

  claim result.is_outline()
  claim if @is_untangled() { result.has_outline_of(self) }

  kept = @suffix.size - count_leading(@suffix, chars)
  @with_length_in(Bounds.at_least(count_leading(@prefix, chars) + kept))
}

fn PartialText.may_start_with_any(self, chars: Alphabet) -> Bool {
  claim every text: List<Char> {
    if @describes(text) and text.size > 0 and chars.holds(text[0]) { result }
  }

  claim if @is_known() { result == (@prefix.size > 0 and chars.holds(@prefix[0])) }

  if @prefix.first() is some(c) { return chars.has(c) }
  @length.reaches(1) and @first(1).possible_chars().overlaps(chars)
}

// Any amount may be trimmed, up to the first character of the suffix that isn't one of `chars`.
fn PartialText.outline_past_unknown_padding(self, chars: Alphabet) -> PartialText {
  claim every text: List<Char> {
    if @describes(text) { result.describes(trimmed_start(text, chars)) }
  }

  claim result.is_no_longer_than(self) and result.uses_chars_of(self)
  claim result.suffix == trimmed_start(@suffix, chars)

  claim result.is_outline()

  suffix = @suffix[count_leading(@suffix, chars)..]
  middle = @chars_inside(0, suffix.size)
  most = if chars.covers(middle) { suffix.size } else { @length.max }
  length = Bounds { min: suffix.size, max: most }

  shaped([], suffix, length, middle)
}

// Follows one known end through the three stages of `trimmed_outline`.
proof fn end_survives_trim(
  end: List<Char>,
  unpadded: List<Char>,
  started: List<Char>,
  chars: Alphabet,
) {
  claim if unpadded.starts_with(trimmed_end(end, chars))
      and started.starts_with(trimmed_start(unpadded, chars)) {
    trimmed_end(started, chars).starts_with(trimmed(end, chars))
  }

  claim if unpadded.ends_with(trimmed_end(end, chars))
      and started.ends_with(trimmed_start(unpadded, chars)) {
    trimmed_end(started, chars).ends_with(trimmed(end, chars))
  }

  trims_commute(end, chars)

  // The second stage, and then the third. The proof is much slower without the first of these.
  trimming_keeps_order(trimmed_end(end, chars), unpadded, chars)
  trimming_keeps_order(trimmed(end, chars), started, chars)
}

proof fn trimming_keeps_order(part: [Char], whole: [Char], chars: Alphabet) {
  require fits_in_memory(part), fits_in_memory(whole)
  claim if whole.starts_with(part) {
    trimmed_start(whole, chars).starts_with(trimmed_start(part, chars))
  }

  claim if whole.starts_with(part) {
    trimmed_end(whole, chars).starts_with(trimmed_end(part, chars))
  }

  claim if whole.ends_with(part) {
    trimmed_start(whole, chars).ends_with(trimmed_start(part, chars))
  }

  claim if whole.ends_with(part) {
    trimmed_end(whole, chars).ends_with(trimmed_end(part, chars))
  }
}

proof fn trims_commute(text: [Char], chars: Alphabet) {
  claim trimmed_start(trimmed_end(text, chars), chars) == trimmed(text, chars)
  claim trimmed_end(trimmed(text, chars), chars) == trimmed(text, chars)
}
