// Whether removing or trimming some characters can leave nothing of a text.

part of partly

// Whether a text may have nothing but `chars`. It would have to be empty, be one of them, or go
// from its first character to its last by pairs of them.
fn PartialText.may_be_all(self, chars: Alphabet) -> Bool {
  claim every text: List<Char> {
    if @describes(text) and every c in text { chars.holds(c) } { result }
  }

  claim if @uses_only(chars) != :maybe { result == (@uses_only(chars) == :always) }

  answer = @uses_only(chars)
  if answer != :maybe { return answer == :always }
  if @length.min == 0 or @may_be_one_of(chars) { return true }

  had = @all_neighbors()
  second = had.pairs.after(alphabet.common(had.first, chars))
  reached = had.pairs.reached_from(second, chars)
  prove every text: List<Char> {
    if @describes(text) and text.size > 1 and every c in text { chars.holds(c) } {
      reached.holds(text[text.size - 1])
    }
  } by {
    alphabet.reached_across(had.pairs, reached, chars, text[1..], text.size - 2)
  }

  reached.overlaps(alphabet.common(had.last, chars))
}

// Whether the whole text may be a single one of `chars`.
fn PartialText.may_be_one_of(self, chars: Alphabet) -> Bool {
  claim every text: List<Char> {
    if @describes(text) and text.size == 1 and chars.holds(text[0]) { result }
  }

  claim if result {
    any c: Char { chars.holds(c) and @describes([c]) }
  }

  if not @length.has(1) { return false }

  // It has to be a character that's surely there, if any is. If none is, one is as good as another.
  sure = @sure_chars_inside(0, 0, Set())
  placed = if sure.is_empty() { copy @middle } else { sure }
  edges = alphabet.common(@first_chars(), @last_chars())
  c = alphabet.lowest(alphabet.common(alphabet.common(chars, placed), edges)) else return false
  @admits_chars([c])
}
