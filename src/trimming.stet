part of partly

// What the trims remove by default, which is what Str.trim does.
pub const whitespace: Alphabet = Alphabet.of(" \t\n\r\u{c}")

// The text without any of `chars` at either end.
pub fn PartialText.trim(self, chars: Alphabet = whitespace) -> PartialText {
  claim every text: List<Char> {
    if @describes(text) { result.describes(trimmed(text, chars)) }
  }

  claim if @is_known() { result.is_exactly(trimmed(@prefix, chars)) }

  // Known padding comes off the end first, or trimming the start could mix it into the middle.
  padding = count_leading(@suffix.reversed(), chars)
  prove every text: List<Char> {
    if @describes(text) {
      trimmed(without_last(text, padding), chars) == trimmed(text, chars)
    }
  } by {
    padding_is_ignored(text, padding, chars)
  }

  @drop_last(padding).trim_start(chars).trim_end(chars)
}

pub fn PartialText.trim_start(self, chars: Alphabet = whitespace) -> PartialText {
  claim every text: List<Char> {
    if @describes(text) { result.describes(trimmed_start(text, chars)) }
  }

  claim if @is_known() { result.is_exactly(trimmed_start(@prefix, chars)) }

  padding = count_leading(@prefix, chars)
  rest = @drop_first(padding)

  if not rest.may_start_with_any(chars) { return rest }
  rest.trim_unknown_start(chars)
}

pub fn PartialText.trim_end(self, chars: Alphabet = whitespace) -> PartialText {
  claim every text: List<Char> {
    if @describes(text) { result.describes(trimmed_end(text, chars)) }
  }

  claim if @is_known() { result.is_exactly(trimmed_end(@prefix, chars)) }

  @reversed().trim_start(chars).reversed()
}

fn PartialText.may_start_with_any(self, chars: Alphabet) -> Bool {
  claim every text: List<Char> {
    if @describes(text) and text.size > 0 and chars.holds(text[0]) { result }
  }

  claim if @is_known() { result == (@prefix.size > 0 and chars.holds(@prefix[0])) }

  if @prefix.first() is some(c) { return chars.has(c) }
  @length.reaches(1) and @first(1).possible_chars().overlaps(chars)
}

// Any amount may be trimmed, up to the first character of the suffix that isn't one of `chars`.
fn PartialText.trim_unknown_start(self, chars: Alphabet) -> PartialText {
  claim every text: List<Char> {
    if @describes(text) { result.describes(trimmed_start(text, chars)) }
  }

  suffix = @suffix[count_leading(@suffix, chars)..]
  middle = @chars_inside(0, suffix.size)
  most = if chars.covers(middle) { suffix.size } else { @length.max }
  length = Bounds { min: suffix.size, max: most }

  shaped([], suffix, length, middle)
}

fn count_leading(text: [Char], chars: Alphabet) -> Size {
  claim result == leading(text, chars)

  text.find_where(c => not chars.has(c)) else text.size
}

// The same operations on real text.

pub spec fn trimmed(text: [Char], chars: Alphabet) -> [Char] {
  trimmed_end(trimmed_start(text, chars), chars)
}

pub spec fn trimmed_start(text: [Char], chars: Alphabet) -> [Char] { text[leading(text, chars)..] }

pub spec fn trimmed_end(text: [Char], chars: Alphabet) -> [Char] {
  text[..text.size - leading(text.reversed(), chars)]
}

// How many of the text's first characters are among `chars`.
spec fn leading(text: [Char], chars: Alphabet) -> Int {
  claim 0 <= result <= text.size
  claim every at in 0..result { chars.holds(text[at]) }
  claim result == text.size or not chars.holds(text[result])

  text.find_where(c => not chars.holds(c)) else text.size
}

proof fn padding_is_ignored(text: [Char], padding: Size, chars: Alphabet) {
  require padding <= text.size
  require every at in text.size - padding..text.size { chars.holds(text[at]) }
  claim trimmed(without_last(text, padding), chars) == trimmed(text, chars)
}
