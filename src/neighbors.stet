// Which characters a text may start with, may end with, and may have side by side.

import ./alphabet { Alphabet, Pairs, has_pair }
import ./bounds { Bounds }

// These say nothing about the empty text, which is up to a description's length.
pub data Neighbors { first: Alphabet, last: Alphabet, pairs: Pairs }

// Just those of one text.
pub fn Neighbors.of_chars(text: [Char]) -> Neighbors {
  claim result.hold_for(text)
  claim every c: Char { result.first.holds(c) == (text.first() == c) }
  claim every c: Char { result.last.holds(c) == (text.last() == c) }
  claim every a: Char, b: Char { result.pairs.holds(a, b) == has_pair(text, a, b) }

  Neighbors {
    first: Alphabet.of_chars(text.first_items(1)),
    last: Alphabet.of_chars(text.last_items(1)),
    pairs: Pairs.of_chars(text),
  }
}

// Rules nothing out.
pub fn Neighbors.any() -> Neighbors {
  all = Alphabet.everything()
  Neighbors { first: all, last: all, pairs: Pairs.across(all, all) }
}

pub fn Neighbors.followed_by(
  self,
  next: Neighbors,
  may_be_empty: Bool,
  next_may_be_empty: Bool,
) -> Neighbors {
  claim every a: List<Char>, b: List<Char> {
    if @hold_for(a)
        and next.hold_for(b)
        and (may_be_empty or a.size > 0)
        and (next_may_be_empty or b.size > 0) {
      result.hold_for(a + b)
    }
  }

  Neighbors {
    first: if may_be_empty { @first.union(next.first) } else { @first },
    last: if next_may_be_empty { @last.union(next.last) } else { next.last },
    pairs: @pairs.union(next.pairs).union(Pairs.across(@last, next.first)),
  }
}

pub fn Neighbors.either(self, other: Neighbors) -> Neighbors {
  claim every text: List<Char> {
    if @hold_for(text) or other.hold_for(text) { result.hold_for(text) }
  }

  Neighbors {
    first: @first.union(other.first),
    last: @last.union(other.last),
    pairs: @pairs.union(other.pairs),
  }
}

// Those of up to `count` copies.
pub fn Neighbors.repeated(take self, count: Bounds) -> Neighbors {
  claim every text: List<Char>, n: Size {
    if (old self).hold_for(text) and count.holds(n) { result.hold_for(text.repeat(n)) }
  }

  if count.reaches(2) { @pairs = @pairs.union(Pairs.across(@last, @first)) }
  self
}

// Whether it allows all that `other` does.
pub fn Neighbors.covers(self, other: Neighbors) -> Bool {
  claim every text: List<Char> {
    if result and other.hold_for(text) { @hold_for(text) }
  }

  @first.covers(other.first) and @last.covers(other.last) and @pairs.covers(other.pairs)
}

pub fn Neighbors.allow(self, text: [Char]) -> Bool {
  claim result == @hold_for(text)

  @allow_at_start(text) and text.last_items(1).all(c => @last.has(c))
}

pub fn Neighbors.allow_at_start(self, part: [Char]) -> Bool {
  claim result == ((part.is_empty() or @first.holds(part[0])) and @has_pairs_of(part))

  part.first_items(1).all(c => @first.has(c)) and @allow_inside(part)
}

pub fn Neighbors.allow_at_end(self, part: [Char]) -> Bool {
  claim result == ((part.is_empty() or @last.holds(part[part.size - 1])) and @has_pairs_of(part))

  part.last_items(1).all(c => @last.has(c)) and @allow_inside(part)
}

pub fn Neighbors.allow_inside(self, part: [Char]) -> Bool {
  claim result == @has_pairs_of(part)

  every at in 1..part.size { @pairs.has(part[at - 1], part[at]) }
}

// The text has nothing that's ruled out.
pub spec fn Neighbors.hold_for(self, text: [Char]) -> Bool {
  opaque
  text.is_empty()
    or (@first.holds(text[0]) and @last.holds(text[text.size - 1]) and @has_pairs_of(text))
}

pub spec fn Neighbors.has_pairs_of(self, text: [Char]) -> Bool {
  every at in 1..text.size { @pairs.holds(text[at - 1], text[at]) }
}
