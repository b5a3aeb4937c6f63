// Text that's known only by its beginning, ending, length and possible characters, by which of
// those may stand side by side, and by the literals that it's sure to contain.
//
// A PartialText describes every real text that could stand in its place. Each operation returns a
// description of all that the ordinary operation could make of those texts. Lengths and positions
// count characters (Unicode code points), and not bytes.

pub module

part src/outlines, src/neighboring, src/contents, src/combining, src/repeating
part src/slicing, src/cut_neighbors, src/trimming, src/trimmed_outlines
part src/removing, src/cleaned_neighbors, src/large_text, src/emptying
part src/questions, src/places, src/loops, src/refusals, src/limits, src/widening

// Lengths and positions come from templates, so no size may overflow or reach out of range.
must only panic explicitly

import ./src/alphabet { Pairs }
import ./src/bounds
import ./src/neighbors { Neighbors }

pub type Alphabet = alphabet.Alphabet
pub type BackwardRange = alphabet.BackwardRange
pub type Bounds = bounds.Bounds
pub type BackwardBounds = bounds.BackwardBounds

// The prefix and the suffix may overlap, as they do for "aba" or "ababa". In a fully known text,
// each of them is the whole text.
pub type PartialText {
  prefix: List<Char>,
  suffix: List<Char>,
  pub readonly length: Bounds,
  // The characters that may stand between the prefix and the suffix. Leaving those two out of it is
  // what lets a slice of "users/" + digits be free of slashes.
  middle: Alphabet,
  // A fully known text leaves these two out, and so does an outline that's still being worked on.
  neighbors: Neighbors? = none,
  contents: Contents = Contents {},
}
  claim @prefix.size <= @length.min and @suffix.size <= @length.min
  // If the two ends leave nothing unknown, then each of them has been filled out.
  claim if @length.max == @length.min and @prefix.size + @suffix.size >= @length.min {
    @prefix.size == @length.min and @prefix == @suffix and @middle == Alphabet.empty()
  }
  claim if @length.max == @prefix.size { @is_outline() }

// `==` compares two descriptions, and not the texts that they stand for.
pub PartialText is Equal

// An unknown piece had to have some characters, but its alphabet had none.
pub data EmptyAlphabet {}

EmptyAlphabet is Shown {
  fn text(self) -> Text { "the alphabet is empty, and the text can't be" }
}

pub PartialText is Shown {
  fn text(self) -> Text {
    claim alphabet.is_one_safe_line(result)

    if @is_known() { return quoted(@prefix) }
    before = if @prefix.is_empty() { "" } else { "{quoted(@prefix)} " }
    after = if @suffix.is_empty() { "" } else { " {quoted(@suffix)}" }
    prove alphabet.is_one_safe_line(before) and alphabet.is_one_safe_line(after)
    prove alphabet.is_one_safe_line("{@length}")
    "{before}{@middle}*{after} (length {@length})"
  }
}

// A text that's fully known.
pub fn literal(text: Str) -> PartialText {
  claim result.is_exactly(text.char_list())

  spelled(text.char_list())
}

// Any text of this length that uses only this alphabet.
pub fn unknown(length: Bounds, chars: Alphabet = Alphabet.everything()) -> PartialText
    fails EmptyAlphabet {
  claim fails == (length.min > 0 and chars.is_empty())
  claim if succeeds {
    every text: List<Char> {
      result.describes(text) == (length.holds(text.size) and every c in text { chars.holds(c) })
    }
  }

  claim if succeeds {
    every a: Char, b: Char {
      result.may_start(a) == (length.reaches(1) and chars.holds(a))
        and result.may_end(a) == result.may_start(a)
        and result.may_pair(a, b) == (length.reaches(2) and chars.holds(a) and chars.holds(b))
    }
  }

  if chars.is_empty() and length.min > 0 { fail EmptyAlphabet {} }
  if chars.is_empty() or length.max == 0 { return spelled([]) }
  pairs = if length.reaches(2) { Pairs.across(chars, chars) } else { Pairs.empty() }
  PartialText {
    prefix: [],
    suffix: [],
    length,
    middle: chars,
    neighbors: Neighbors { first: chars, last: chars, pairs },
  }
}

// Whether a real text is one of those that this describes.
pub fn PartialText.admits(self, text: Str) -> Bool {
  claim result == @describes(text.char_list())

  @admits_chars(text.char_list())
}

// The text itself, if it's fully known.
pub fn PartialText.known(self) -> Text? {
  claim every chars: List<Char> {
    @is_exactly(chars) == (result is some(text) and text.char_list() == chars)
  }

  // A text is never given out unless it's the only one that fits.
  claim if result is some(text) {
    every other: List<Char> { @describes(other) == (other == text.char_list()) }
  }

  if @is_known() { text_of(@prefix) } else { none }
}

// What the text is known to begin with.
pub fn PartialText.beginning(self) -> Text {
  claim result.char_list() == @prefix
  claim every text: List<Char> {
    if @describes(text) { text.starts_with(result.char_list()) }
  }

  text_of(@prefix)
}

// What the text is known to end with. It may overlap the beginning.
pub fn PartialText.ending(self) -> Text {
  claim result.char_list() == @suffix
  claim every text: List<Char> {
    if @describes(text) { text.ends_with(result.char_list()) }
  }

  text_of(@suffix)
}

// All the characters that the text may have, including those of its beginning and ending.
pub fn PartialText.possible_chars(self) -> Alphabet {
  claim every text: List<Char> {
    if @describes(text) {
      every c in text { result.holds(c) }
    }
  }

  claim every c: Char { result.holds(c) == @may_use(c) }

  @chars_inside(0, 0)
}

fn PartialText.is_known(self) -> Bool {
  claim result == @is_exactly(@prefix)

  @length.max == @prefix.size
}

fn PartialText.admits_chars(self, text: [Char]) -> Bool {
  claim result == @describes(text)

  if @neighbors is some(stored) and not stored.allow(text) { return false }
  @length.has(text.size)
    and (every at, c in text { @allows(c, at, text.size) })
    and @contents.are_in(text)
}

// Whether a text that has `size` characters may have c at this position.
fn PartialText.allows(self, c: Char, at: Int, size: Int) -> Bool {
  require 0 <= at < size

  suffix_start = size - @suffix.size
  if at < @prefix.size and c != @prefix[at] { return false }
  if at >= suffix_start { return c == @suffix[at - suffix_start] }
  at < @prefix.size or @middle.has(c)
}

// The characters that the text may have apart from its first `front` and its last `back`.
fn PartialText.chars_inside(self, front: Size, back: Size) -> Alphabet {
  claim every text: List<Char> {
    if @describes(text) {
      every at in front..text.size - back { result.holds(text[at]) }
    }
  }

  claim every c: Char {
    if result.holds(c) { @may_use(c) }
  }

  // The longest text leaves the most of its prefix and suffix outside those two ends.
  middle_start = max(front, @prefix.size)
  middle_from_end = max(back, @suffix.size)
  longest = @length.cap(middle_start + middle_from_end + 1)
  of_prefix = between(@prefix, front, longest - back)
  of_suffix = between(@suffix, front - (longest - @suffix.size), @suffix.size - back)
  of_ends = Alphabet.of_chars(of_prefix).union(Alphabet.of_chars(of_suffix))
  if longest > middle_start + middle_from_end { of_ends.union(@middle) } else { of_ends }
}

// Leaves out the lengths that aren't within `limits`, unless that's all of them.
fn PartialText.with_length_in(self, limits: Bounds) -> PartialText {
  claim every text: List<Char> {
    if @describes(text) and limits.holds(text.size) { result.describes(text) }
  }

  claim result.length == (@length.intersection(limits) else @length) and result.uses_chars_of(self)

  claim if @is_outline() { result.is_outline() }

  length = @length.intersection(limits) else return self
  outline = shaped(@prefix, @suffix, length, @middle)
  stored = @neighbors else return outline
  if outline.is_known() { return outline }
  neighbors = Neighbors {
    first: alphabet.common(stored.first, outline.placed_first()),
    last: alphabet.common(stored.last, outline.placed_last()),
    pairs: outline.pairs_after_cut(stored.pairs, @length),
  }

  PartialText { ..outline, neighbors, contents: @contents }
}

fn spelled(take text: List<Char>) -> PartialText {
  length = Bounds.exactly(text.size)
  PartialText { prefix: text, suffix: text, length, middle: Alphabet.empty() }
}

// The characters whose positions are in from..to, which may be empty or reach past either end.
fn between(chars: [Char], from: Int, to: Int) -> [Char] {
  start = from.clamp(0, chars.size)
  chars[start..to.clamp(start, chars.size)]
}

fn text_of(chars: [Char]) -> Text {
  claim result.char_list() == chars

  var text = ""
  for c in chars { text.push_char(c) }
  text
}

fn quoted(chars: [Char]) -> Text {
  claim alphabet.is_one_safe_line(result)

  var text = "\""
  for c in chars {
    invariant alphabet.is_one_safe_line(text)

    if c is '"' | '\\' { text.push('\\') }
    if alphabet.control_escape(c) is some(escape) { text.add(escape) } else { text.push_char(c) }
  }

  text.push('"')
  text
}

// What a description means. Every claim in the package is written in terms of this.
pub spec fn PartialText.describes(self, text: [Char]) -> Bool {
  @outlines(text)
    and @contents.hold_for(text)
    and if @neighbors is some(stored) { stored.hold_for(text) } else { true }
}

// The text fits the description's ends, its length and its middle's alphabet.
pub spec fn PartialText.outlines(self, text: [Char]) -> Bool {
  has_shape(text, @prefix, @suffix, @length, @middle)
}

spec fn has_shape(
  text: [Char],
  prefix: [Char],
  suffix: [Char],
  length: Bounds,
  middle: Alphabet,
) -> Bool {
  suffix_start = text.size - suffix.size
  length.holds(text.size)
    and prefix.size <= text.size
    and suffix_start >= 0
    and (every at in 0..prefix.size { text[at] == prefix[at] })
    and (every at in suffix_start..text.size { text[at] == suffix[at - suffix_start] })
    and every at in prefix.size..suffix_start { middle.holds(text[at]) }
}

// The character is in one of the ends, or in the middle's alphabet with room to stand there.
pub spec fn PartialText.may_use(self, c: Char) -> Bool {
  @prefix.has(c) or @suffix.has(c) or (@has_room_for_middle() and @middle.holds(c))
}

// The longest text has something between its two ends.
pub spec fn PartialText.has_room_for_middle(self) -> Bool {
  if @length.max is some(most) { most > @prefix.size + @suffix.size } else { true }
}

// An operation that made this from `source` brought in no character of its own.
pub spec fn PartialText.uses_chars_of(self, source: PartialText) -> Bool {
  every c: Char {
    if @may_use(c) { source.may_use(c) }
  }
}

// The description is of this one text, and it's marked as fully known.
pub spec fn PartialText.is_exactly(self, text: [Char]) -> Bool {
  @length.max == text.size and @prefix == text and @suffix == text
}

// A text comes back out of its literal byte for byte, and no other text fits.
pub proof fn literal_reads_back(text: Str, other: Str) {
  claim literal(text).known() == text
  claim literal(text).beginning() == text and literal(text).ending() == text
  claim literal(text).admits(other) == (other == text)
}

// `==` tells whether two fully known texts are the same, however they were made.
pub proof fn known_texts_compare(a: PartialText, b: PartialText, text: [Char]) {
  require a.is_exactly(text)
  claim (a == b) == b.is_exactly(text)
}
