// Whether removing or trimming some characters can leave nothing of a text.

part of partly

// Whether a text may have nothing but `chars`. It would have to be empty, be one of them, or go
// from its first character to its last by pairs of them.
fn PartialText.may_be_all(self, chars: Alphabet) -> Bool {
  claim every text: List<Char> {
    if @describes(text) and every c in text { chars.holds(c) } { result }
  }

  claim if @uses_only(chars) != :maybe { result == (@uses_only(chars) == :always) }
  claim if @is_never_all(chars) { not result }

  answer = @uses_only(chars)
  if answer != :maybe { return answer == :always }
  if @length.min == 0 or @may_be_one_of(chars) { return true }

  had = @all_neighbors()
  second = had.pairs.after(alphabet.common(had.first, chars))
  reached = had.pairs.reached_from(second, chars)
  prove every text: List<Char> {
    if @describes(text) and text.size > 1 and every c in text { chars.holds(c) } {
      reached.holds(text[text.size - 1])
    }
  } by {
    alphabet.reached_across(had.pairs, reached, chars, text[1..], text.size - 2)
  }

  // The search finds no more than any alphabet that chains can't leave.
  prove every closed: Alphabet {
    if @stops_chains(closed, chars) {
      every c: Char { not (reached.holds(c) and chars.holds(c) and @may_end(c)) }
    }
  }

  reached.overlaps(alphabet.common(had.last, chars))
}

// Whether the whole text may be a single one of `chars`.
fn PartialText.may_be_one_of(self, chars: Alphabet) -> Bool {
  claim every text: List<Char> {
    if @describes(text) and text.size == 1 and chars.holds(text[0]) { result }
  }

  claim if result {
    any c: Char { chars.holds(c) and @describes([c]) }
  }

  if not @length.has(1) { return false }

  // It has to be a character that's surely there, if any is. If none is, one is as good as another.
  sure = @sure_chars_inside(0, 0, Set())
  placed = if sure.is_empty() { copy @middle } else { sure }
  edges = alphabet.common(@first_chars(), @last_chars())
  c = alphabet.lowest(alphabet.common(alphabet.common(chars, placed), edges)) else return false
  @admits_chars([c])
}

// It can have something else, can't be empty, can't be just one of `chars`, and has no chain of
// pairs through them from a first character to a last.
pub spec fn PartialText.is_never_all(self, chars: Alphabet) -> Bool {
  (any c: Char { @may_use(c) and not chars.holds(c) })
    and @length.min > 0
    and (every c: Char { not (chars.holds(c) and @describes([c])) })
    and any reached: Alphabet { @stops_chains(reached, chars) }
}

// Every chain through `chars` from a first character stays within `reached`, where none can end.
spec fn PartialText.stops_chains(self, reached: Alphabet, chars: Alphabet) -> Bool {
  (every a: Char, b: Char {
    if chars.holds(a) and (@may_start(a) or reached.holds(a)) and @may_pair(a, b) {
      reached.holds(b)
    }
  }) and every c: Char { not (reached.holds(c) and chars.holds(c) and @may_end(c)) }
}
