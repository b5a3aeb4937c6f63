// Questions about every text that a description admits.

part of partly

// `always` and `never` can be relied on. `maybe` only says that the description doesn't settle it.
pub type Answer = always | never | maybe

// Whether the length is within some bounds, such as a limit.
pub fn PartialText.has_length(self, allowed: Bounds) -> Answer {
  claim every text: List<Char> {
    if @describes(text) { result.agrees(allowed.holds(text.size)) }
  }

  claim if @is_known() { result != :maybe }

  if allowed.covers(@length) { return :always }
  if allowed.intersection(@length) is none { :never } else { :maybe }
}

// Whether all the characters are among `chars`.
pub fn PartialText.uses_only(self, chars: Alphabet) -> Answer {
  claim every text: List<Char> {
    if @describes(text) {
      result.agrees(every c in text { chars.holds(c) })
    }
  }

  claim if @is_known() { result != :maybe }

  if @prefix.any(c => not chars.has(c)) or @suffix.any(c => not chars.has(c)) { return :never }
  if not @length.reaches(@prefix.size + @suffix.size + 1) or chars.covers(@middle) {
    return :always
  }

  has_middle = @length.min > @prefix.size + @suffix.size
  if has_middle and not chars.overlaps(@middle) { :never } else { :maybe }
}

pub fn PartialText.starts_with(self, part: Str) -> Answer {
  claim every text: List<Char> {
    if @describes(text) { result.agrees(occurs_at(text, part.char_list(), 0)) }
  }

  claim if @is_known() { result != :maybe }

  @starts_with_chars(part.char_list())
}

pub fn PartialText.ends_with(self, part: Str) -> Answer {
  claim every text: List<Char> {
    if @describes(text) {
      result.agrees(occurs_at(text, part.char_list(), text.size - part.char_list().size))
    }
  }

  claim if @is_known() { result != :maybe }

  chars = part.char_list()
  prove every text: List<Char> {
    occurs_at(text, chars, text.size - chars.size)
      == occurs_at(text.reversed(), chars.reversed(), 0)
  } by {
    occurs_mirrored(text, chars, text.size - chars.size)
  }

  @reversed().starts_with_chars(chars.reversed())
}

fn PartialText.starts_with_chars(self, part: [Char]) -> Answer {
  claim every text: List<Char> {
    if @describes(text) { result.agrees(occurs_at(text, part, 0)) }
  }

  claim if @is_known() { result != :maybe }

  if @prefix.starts_with(part) { return :always }
  if @may_have_at(part, 0, @length) { :maybe } else { :never }
}

// Whether a text whose length is within `length` may have `part` at this position.
fn PartialText.may_have_at(self, part: [Char], at: Size, length: Bounds) -> Bool {
  claim every text: List<Char> {
    if @describes(text) and length.holds(text.size) and occurs_at(text, part, at) { result }
  }

  claim if result and length.max == @prefix.size { occurs_at(@prefix, part, at) }

  // What falls in the prefix is the same at any length, so it's only compared once.
  known = between(@prefix, at, at + part.size)
  if not part.starts_with(known) { return false }

  // Once the suffix is clear of the part, a longer text makes no difference.
  shortest = max(length.min, at + part.size)
  longest = length.cap(max(shortest, at + part.size + @suffix.size))
  for size in shortest..longest + 1 {
    invariant every text: List<Char> {
      if @describes(text) and length.holds(text.size) and occurs_at(text, part, at) {
        min(text.size, longest) >= size
      }
    }

    if every i in known.size..part.size { @allows(part[i], at + i, size) } { return true }
  }

  false
}

// The answer isn't contradicted by what's true of one real text.
pub spec fn Answer.agrees(self, truth: Bool) -> Bool {
  match self {
    :always => truth
    :never => not truth
    :maybe => true
  }
}

pub spec fn occurs_at(text: [Char], part: [Char], at: Int) -> Bool {
  0 <= at <= text.size - part.size and text[at..at + part.size] == part
}

proof fn occurs_mirrored(text: [Char], part: [Char], at: Int) {
  claim occurs_at(text, part, at)
    == occurs_at(text.reversed(), part.reversed(), text.size - part.size - at)
}
