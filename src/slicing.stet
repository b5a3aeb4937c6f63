// Parts of a text. As in Python, a position past the end means the end, since a caller can't know
// where an unknown text stops.

part of partly

// The characters from position `from` up to, but not including, position `to`.
pub fn PartialText.slice(self, from: Size, to: Size) -> PartialText {
  claim every text: List<Char> {
    if @describes(text) { result.describes(without_first(first_of(text, to), from)) }
  }

  claim if @is_known() {
    result.is_exactly(without_first(first_of(@prefix, to), from))
  }

  claim result.prefix.starts_with(without_first(first_of(@prefix, to), from))
  claim result.has_length_after(from, cut_to(@length, to)) and result.uses_chars_of(self)

  // A character is only possible if it can stand at one of these positions.
  claim every c: Char {
    if result.may_use(c) { @may_use_within(c, from, to) }
  }

  claim result.is_known() or result.has_pairs_of(self)
  claim if from == 0 and not @length.reaches(to + 1) { result == self }

  // The start has to go first. `first` may mix the ending into the middle, and then there's no
  // telling which of its characters come before `from`.
  @drop_first(from).first(max(to - from, 0))
}

// The first n characters, or all of them if there are fewer.
pub fn PartialText.first(self, n: Size) -> PartialText {
  claim every text: List<Char> {
    if @describes(text) { result.describes(first_of(text, n)) }
  }

  claim if @is_known() { result.is_exactly(first_of(@prefix, n)) }
  claim result.prefix == first_of(@prefix, n)
  claim result.length == cut_to(@length, n) and result.uses_chars_of(self)

  claim result.starts_like(self)
  claim if not @length.reaches(n + 1) { result == self }
  claim if @is_outline() { result.is_outline() }

  if not @length.reaches(n + 1) { return self }

  // Unless the length is fixed, there's no telling where the cut falls in the suffix.
  least_cut = max(@length.min - n, 0)
  kept = if @length.max == @length.min { max(@suffix.size - least_cut, 0) } else { 0 }
  prefix = @prefix.first_items(n)
  suffix = @suffix[..kept]
  length = Bounds { min: min(@length.min, n), max: n }
  middle = @chars_inside(prefix.size, least_cut + kept)

  shaped(prefix, suffix, length, middle).with_neighbors_of(self, :end)
}

// What follows the first n characters.
pub fn PartialText.drop_first(self, n: Size) -> PartialText {
  claim every text: List<Char> {
    if @describes(text) { result.describes(without_first(text, n)) }
  }

  claim if @is_known() { result.is_exactly(without_first(@prefix, n)) }
  claim result.prefix.starts_with(without_first(@prefix, n))
  claim result.suffix == last_of(@suffix, result.length.min)
  claim result.has_length_after(n, @length) and result.uses_chars_of(self)

  claim result.ends_like(self) and result.starts_as_led(n, self)
  claim if n == 0 { result == self }
  claim if @is_outline() { result.is_outline() and result.length == @length.minus(n) }

  if n == 0 { return self }
  length = @length.minus(n)
  prefix = @prefix[min(n, @prefix.size)..]
  suffix = @suffix.last_items(length.min)
  middle = @chars_inside(n + prefix.size, suffix.size)

  rest = shaped(prefix, suffix, length, middle).with_neighbors_of(self, :start)
  rest.narrowed_or_known_after_drop(n, self, :start)
}

// The last n characters, or all of them if there are fewer.
pub fn PartialText.last(self, n: Size) -> PartialText {
  claim every text: List<Char> {
    if @describes(text) { result.describes(last_of(text, n)) }
  }

  claim if @is_known() { result.is_exactly(last_of(@prefix, n)) }
  claim result.suffix == last_of(@suffix, n)
  claim result.length == cut_to(@length, n) and result.uses_chars_of(self)

  claim result.ends_like(self)
  claim if not @length.reaches(n + 1) { result == self }

  if not @length.reaches(n + 1) { return self }
  @reversed().first(n).reversed().with_neighbors_of(self, :start)
}

// What comes before the last n characters.
pub fn PartialText.drop_last(self, n: Size) -> PartialText {
  claim every text: List<Char> {
    if @describes(text) { result.describes(without_last(text, n)) }
  }

  claim if @is_known() { result.is_exactly(without_last(@prefix, n)) }
  claim result.suffix.ends_with(without_last(@suffix, n))
  claim result.prefix == first_of(@prefix, result.length.min)
  claim result.has_length_after(n, @length) and result.uses_chars_of(self)

  claim result.starts_like(self) and result.ends_as_led(n, self)
  claim if n == 0 { result == self }

  if n == 0 { return self }
  rest = @reversed().drop_first(n).reversed().with_neighbors_of(self, :end)
  rest.narrowed_or_known_after_drop(n, self, :end)
}

// At some length, the character can stand at one of the positions in from..to.
pub spec fn PartialText.may_use_within(self, c: Char, from: Int, to: Int) -> Bool {
  in_prefix = any at in 0..@prefix.size { @prefix[at] == c and from <= at < to }

  // The ending moves with the length. It's furthest left in the shortest text.
  in_suffix = any at in 0..@suffix.size {
    @suffix[at] == c
      and @length.min - @suffix.size + at < to
      and @length.reaches(from + @suffix.size - at)
  }

  middle_at = max(from, @prefix.size)
  in_middle = @middle.holds(c) and middle_at < to and @length.reaches(middle_at + 1 + @suffix.size)
  from < to and (in_prefix or in_suffix or in_middle)
}

// Both limits are n less than they were, unless the pairs show that a drop of one or two characters
// can only leave the shortest text.
pub spec fn PartialText.has_length_after(self, n: Size, before: Bounds) -> Bool {
  @length == before.minus(n)
    or (1 <= n <= 2 and @is_exactly(@prefix) and @length.min == before.minus(n).min)
}

// The bounds of a length once the text is cut down to n characters.
pub spec fn cut_to(length: Bounds, n: Size) -> Bounds {
  Bounds { min: min(length.min, n), max: min(length.max else n, n) }
}

// The same operations on real text.

pub spec fn first_of(text: [Char], n: Size) -> [Char] { text[..min(n, text.size)] }
pub spec fn without_first(text: [Char], n: Size) -> [Char] { text[min(n, text.size)..] }
pub spec fn last_of(text: [Char], n: Size) -> [Char] { text[max(text.size - n, 0)..] }
pub spec fn without_last(text: [Char], n: Size) -> [Char] { text[..max(text.size - n, 0)] }
