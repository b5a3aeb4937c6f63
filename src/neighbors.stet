// Which characters a text may start with, may end with, and may have side by side.

import ./alphabet { Alphabet, Pairs, has_pair }
import ./bounds { Bounds }

// These say nothing about the empty text, which is up to a description's length.
pub data Neighbors { first: Alphabet, last: Alphabet, pairs: Pairs }

// Just those of one text.
pub fn Neighbors.of_chars(text: [Char]) -> Neighbors {
  claim result.hold_for(text)
  claim every c: Char { result.first.holds(c) == (text.first() == c) }
  claim every c: Char { result.last.holds(c) == (text.last() == c) }
  claim every a: Char, b: Char { result.pairs.holds(a, b) == has_pair(text, a, b) }

  Neighbors {
    first: Alphabet.of_chars(text.first_items(1)),
    last: Alphabet.of_chars(text.last_items(1)),
    pairs: Pairs.of_chars(text),
  }
}

// Rules nothing out.
pub fn Neighbors.any() -> Neighbors {
  all = Alphabet.everything()
  Neighbors { first: all, last: all, pairs: Pairs.across(all, all) }
}

pub fn Neighbors.followed_by(
  self,
  next: Neighbors,
  may_be_empty: Bool,
  next_may_be_empty: Bool,
) -> Neighbors {
  claim every a: List<Char>, b: List<Char> {
    if @hold_for(a)
        and next.hold_for(b)
        and (may_be_empty or a.size > 0)
        and (next_may_be_empty or b.size > 0) {
      result.hold_for(a + b)
    }
  }

  claim every c: Char {
    result.first.holds(c) == (@first.holds(c) or (may_be_empty and next.first.holds(c)))
  }

  claim every c: Char {
    result.last.holds(c) == (next.last.holds(c) or (next_may_be_empty and @last.holds(c)))
  }

  claim every a: Char, b: Char {
    result.pairs.holds(a, b)
      == (@pairs.holds(a, b) or next.pairs.holds(a, b) or (@last.holds(a) and next.first.holds(b)))
  }

  Neighbors {
    first: if may_be_empty { @first.union(next.first) } else { @first },
    last: if next_may_be_empty { @last.union(next.last) } else { next.last },
    pairs: @pairs.union(next.pairs).union(Pairs.across(@last, next.first)),
  }
}

pub fn Neighbors.either(self, other: Neighbors) -> Neighbors {
  claim every text: List<Char> {
    if @hold_for(text) or other.hold_for(text) { result.hold_for(text) }
  }

  Neighbors {
    first: @first.union(other.first),
    last: @last.union(other.last),
    pairs: @pairs.union(other.pairs),
  }
}

// Those of up to `count` copies.
pub fn Neighbors.repeated(take self, count: Bounds) -> Neighbors {
  claim every text: List<Char>, n: Size {
    if (old self).hold_for(text) and count.holds(n) { result.hold_for(text.repeat(n)) }
  }

  claim result.first == old @first and result.last == old @last
  claim every a: Char, b: Char {
    result.pairs.holds(a, b)
      == ((old @pairs).holds(a, b)
        or (count.reaches(2) and result.last.holds(a) and result.first.holds(b)))
  }

  if count.reaches(2) { @pairs = @pairs.union(Pairs.across(@last, @first)) }
  prove every text: List<Char>, n: Size {
    if (old self).hold_for(text) and count.holds(n) { @hold_for(text.repeat(n)) }
  } by {
    hold_for_copies(self, text, n)
  }

  self
}

proof fn hold_for_copies(neighbors: Neighbors, text: [Char], n: Int) {
  require n >= 0, neighbors.hold_for(text)
  require n < 2 or text.is_empty() or neighbors.pairs.holds(text[text.size - 1], text[0])
  claim neighbors.hold_for(text.repeat(n))
  claim text.repeat(n).is_empty() == (n == 0 or text.is_empty())
  claim n == 0 or (text.repeat(n).first() == text.first() and text.repeat(n).last() == text.last())

  if n > 0 { hold_for_copies(neighbors, text, n - 1) }
}

// Whether it allows all that `other` does.
pub fn Neighbors.covers(self, other: Neighbors) -> Bool {
  claim every text: List<Char> {
    if result and other.hold_for(text) { @hold_for(text) }
  }

  claim result == @include(other)

  @first.covers(other.first) and @last.covers(other.last) and @pairs.covers(other.pairs)
}

pub fn Neighbors.allow(self, text: [Char]) -> Bool {
  claim result == @hold_for(text)

  @allow_at_start(text) and text.last_items(1).all(c => @last.has(c))
}

pub fn Neighbors.allow_at_start(self, part: [Char]) -> Bool {
  claim result == ((part.is_empty() or @first.holds(part[0])) and @pairs.hold_for(part))

  part.first_items(1).all(c => @first.has(c)) and @allow_inside(part)
}

pub fn Neighbors.allow_at_end(self, part: [Char]) -> Bool {
  claim result == ((part.is_empty() or @last.holds(part[part.size - 1])) and @pairs.hold_for(part))

  part.last_items(1).all(c => @last.has(c)) and @allow_inside(part)
}

pub fn Neighbors.allow_inside(self, part: [Char]) -> Bool {
  claim result == @pairs.hold_for(part)

  every at in 1..part.size { @pairs.has(part[at - 1], part[at]) }
}

// The text has nothing that's ruled out.
pub spec fn Neighbors.hold_for(self, text: [Char]) -> Bool {
  opaque
  text.is_empty()
    or (@first.holds(text[0]) and @last.holds(text[text.size - 1]) and @pairs.hold_for(text))
}

// It allows each first character, last character and pair that `other` does.
pub spec fn Neighbors.include(self, other: Neighbors) -> Bool {
  (every c: Char {
    if other.first.holds(c) { @first.holds(c) }
  })
    and (every c: Char {
      if other.last.holds(c) { @last.holds(c) }
    })
    and every a: Char, b: Char {
      if other.pairs.holds(a, b) { @pairs.holds(a, b) }
    }
}

// How many first characters, last characters and pairs are ruled out.
pub spec fn Neighbors.count_left_out(self) -> Int {
  opaque

  claim 0 <= result < 1 << 41

  @first.count_left_out() + @last.count_left_out() + @pairs.count_left_out()
}

// Neighbors can't grow forever.
pub proof fn growing_leaves_fewer_out(before: Neighbors, after: Neighbors) {
  require after.include(before)
  claim after.count_left_out() <= before.count_left_out()
  claim before.include(after) or after.count_left_out() < before.count_left_out()

  alphabet.growing_leaves_fewer_out(before.first, after.first)
  alphabet.growing_leaves_fewer_out(before.last, after.last)
  alphabet.more_pairs_leave_fewer_out(before.pairs, after.pairs)
}
