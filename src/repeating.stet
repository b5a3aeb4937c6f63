part of partly

// Repeating a known text would have spelled out more characters than `limit` allows.
pub data TooLong { limit: Size }

TooLong is Shown {
  fn text(self) -> Text {
    "the repeated text is longer than the limit of {@limit} characters"
  }
}

// The text, repeated any number of times within `count`.
//
// A known text is spelled out `count.min` times, which takes memory as an ordinary repeat does. If
// the count isn't trusted, pass a `limit` on those characters. The default is all that a list
// holds.
pub fn PartialText.repeat(self, count: Bounds, limit: Size = 1 << 48) -> PartialText fails TooLong {
  claim fails == (@is_known() and @prefix.size * count.min > limit)
  claim if succeeds {
    every text: List<Char>, n: Size {
      if @describes(text) and count.holds(n) and fits_in_memory(text.repeat(n)) {
        result.describes(text.repeat(n))
      }
    }
  }

  claim if succeeds and @is_known() and count.max == count.min {
    result.is_exactly(@prefix.repeat(count.min))
  }

  // The copies that are certain keep their ends, and no character is made up.
  claim if succeeds and not @is_known() and count.min > 0 {
    result.prefix == @prefix and result.suffix == @suffix
  }

  claim if succeeds and @is_known() {
    result.prefix == @prefix.repeat(count.min) and result.suffix == result.prefix
  }

  claim if succeeds {
    result.length == @length.times(count) and result.uses_chars_of(self)
  }

  // Its only new pairs are those where one copy can meet the next.
  claim if succeeds and not result.is_known() {
    (every c: Char {
      result.may_start(c) == @may_start(c) and result.may_end(c) == @may_end(c)
    })
      and every a: Char, b: Char {
        result.may_pair(a, b)
          == (@may_pair(a, b) or (count.reaches(2) and @may_end(a) and @may_start(b)))
      }
  }

  claim if succeeds and not @is_known() and count.min > 0 {
    every part: List<Char> {
      if @is_sure_of(part) { result.is_sure_of(part) }
    }
  }

  if @is_known() and i128(@prefix.size) * count.min > limit { fail TooLong { limit } }
  if count == Bounds.exactly(1) or @length.max == 0 { return self }

  // How many copies of each end are sure to stand side by side.
  copies = if @is_known() { count.min } else { min(count.min, 1) }
  prefix = @prefix.repeat(copies)
  suffix = @suffix.repeat(copies)
  length = @length.times(count)
  middle = @possible_chars()
  prove every text: List<Char>, n: Size {
    if @describes(text) and count.holds(n) {
      has_shape(text.repeat(n), prefix, suffix, length, middle)
    }
  } by {
    copies_at_both_ends(text, n, copies)
  }

  outline = shaped(prefix, suffix, length, middle)
  if outline.is_known() { return outline }
  contents = @repeated_contents(count.min)
  PartialText { ..outline, neighbors: @all_neighbors().repeated(count), contents }
}

// What `least` copies or more are sure to contain.
fn PartialText.repeated_contents(self, least: Size) -> Contents {
  claim every text: List<Char>, n: Size {
    if @describes(text) and n >= least { result.hold_for(text.repeat(n)) }
  }

  claim every part: List<Char> {
    if least > 0 and @contents.include(part) { result.include(part) }
  }

  contents = match least {
    0 => Contents {}
    1 => copy @contents
    else => @joined_contents(self)
  }

  prove every text: List<Char>, n: Size {
    if @describes(text) and n >= least { contents.hold_for(text.repeat(n)) }
  } by {
    copies_at_both_ends(text, n, min(least, 2))
    prove text.repeat(1) == text and text.repeat(2) == text + text
    contents_survive_adding(contents, text.repeat(min(least, 2)), text.repeat(n))
  }

  contents
}

proof fn copies_at_both_ends(text: [Char], n: Int, copies: Int) {
  require 0 <= copies <= n
  claim text.repeat(n) == text.repeat(copies) + text.repeat(n - copies)
  claim text.repeat(n) == text.repeat(n - copies) + text.repeat(copies)

  repeats_add(text, copies, n - copies)
  repeats_add(text, n - copies, copies)
}

proof fn repeats_add(text: [Char], a: Int, b: Int) {
  require a >= 0, b >= 0
  claim text.repeat(a + b) == text.repeat(a) + text.repeat(b)

  if b > 0 { repeats_add(text, a, b - 1) }
}
