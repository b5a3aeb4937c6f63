// The neighbors of what a cut leaves. slicing.stet works out its outline.

part of partly

// The end of a text that a cut takes characters from.
type Side = start | end

// Adds neighbors to the outline of what's left once `whole` is cut at one side. The other side can
// only have what it had before, and the cut one can have whatever there's a place for.
fn PartialText.with_neighbors_of(take self, whole: PartialText, cut: Side) -> PartialText {
  claim result.has_outline_of(old self)
  claim every text: List<Char>, part: List<Char> {
    if whole.describes(text) and is_left_by_cut(part, text, cut) and (old self).describes(part) {
      result.describes(part)
    }
  }

  claim whole.is_known() or result.has_uncut_side_of(whole, cut)
  claim if whole.is_outline() { result == old self }

  stored = whole.neighbors else return self
  if @is_known() { return self }
  var first = @placed_first(), last = @placed_last()
  match cut {
    :start => last = alphabet.common(stored.last, last)
    :end => first = alphabet.common(stored.first, first)
  }

  @neighbors = Neighbors { first, last, pairs: @pairs_after_cut(stored.pairs, whole.length) }
  self
}

// Once one or two characters are dropped from `whole`, the new end only has what its pairs lead to.
// That may show that just one text is left, and then the result is fully known.
fn PartialText.narrowed_or_known_after_drop(
  take self,
  dropped: Size,
  whole: PartialText,
  cut: Side,
) -> PartialText {
  claim result.has_outline_of(old self) or (1 <= dropped <= 2 and result.is_one_end_of(old self))
  claim every text: List<Char> {
    if whole.describes(text) and (old self).describes(after_drop(text, dropped, cut)) {
      result.describes(after_drop(text, dropped, cut))
    }
  }

  claim result.has_uncut_side_of(old self, cut)
  claim (old self).neighbors is none or match cut {
    :start => result.starts_as_led(dropped, whole)
    :end => result.ends_as_led(dropped, whole)
  }

  claim if (old self).is_outline() { result == old self }

  (near, far) = if cut == :start { (@prefix[..], @suffix[..]) } else { (@suffix[..], @prefix[..]) }
  if dropped is not 1 | 2 or not near.is_empty() { return self }
  var neighbors = @neighbors else return self
  uncovered = whole.uncovered_by_drop(dropped, cut)

  // Any text but the far end alone would have a character of the middle at the cut. If none can be
  // there, the outline has to say so too, or it would keep lengths that no text has. A later trim
  // couldn't mend that, since it leaves a description alone if its end can't have padding.
  if @length.min == far.size and not uncovered.overlaps(@middle) { return spelled(far) }

  match cut {
    :start => neighbors.first = alphabet.common(neighbors.first, uncovered)
    :end => neighbors.last = alphabet.common(neighbors.last, uncovered)
  }

  @neighbors = neighbors
  self
}

// The characters that the pairs lead to, one or two steps in from this side.
fn PartialText.uncovered_by_drop(self, dropped: Size, cut: Side) -> Alphabet {
  proved require 1 <= dropped <= 2

  had = @all_neighbors()
  second = step_inward(had.pairs, if cut == :start { had.first } else { had.last }, cut)
  if dropped == 1 { second } else { step_inward(had.pairs, second, cut) }
}

fn step_inward(pairs: Pairs, outer: Alphabet, cut: Side) -> Alphabet {
  match cut {
    :start => pairs.after(outer)
    :end => pairs.before(outer)
  }
}

// A cut that spares the shortest text, and leaves room for two characters in the middle, leaves a
// place for every pair. That's the usual cut in a loop, and then the ends needn't be read again.
fn PartialText.pairs_after_cut(self, pairs: Pairs, uncut: Bounds) -> Pairs {
  claim every a: Char, b: Char {
    if result.holds(a, b) { pairs.holds(a, b) }
  }

  claim every text: List<Char> {
    if @describes(text) and pairs.hold_for(text) { result.hold_for(text) }
  }

  is_roomy = @length.min == uncut.min and @length.reaches(@prefix.size + @suffix.size + 2)
  if is_roomy { pairs } else { @placed_pairs(pairs) }
}

// After one or two characters are dropped from `whole`, it only starts with what the pairs lead to
// in that many steps. A known beginning needs no such rule.
pub spec fn PartialText.starts_as_led(self, dropped: Int, whole: PartialText) -> Bool {
  dropped < 1 or dropped > 2 or @prefix.size > 0 or every c: Char {
    if @may_start(c) {
      any a: Char {
        whole.may_pair(a, c)
          and if dropped == 1 {
            whole.may_start(a)
          } else {
            any b: Char { whole.may_start(b) and whole.may_pair(b, a) }
          }
      }
    }
  }
}

pub spec fn PartialText.ends_as_led(self, dropped: Int, whole: PartialText) -> Bool {
  dropped < 1 or dropped > 2 or @suffix.size > 0 or every c: Char {
    if @may_end(c) {
      any a: Char {
        whole.may_pair(c, a)
          and if dropped == 1 {
            whole.may_end(a)
          } else {
            any b: Char { whole.may_pair(a, b) and whole.may_end(b) }
          }
      }
    }
  }
}

// It's just the shortest text of `other`, which is the only end that `other` has.
spec fn PartialText.is_one_end_of(self, other: PartialText) -> Bool {
  @is_exactly(other.prefix + other.suffix)
    and @length.min == other.length.min
    and (other.prefix.is_empty() or other.suffix.is_empty())
}

spec fn PartialText.has_uncut_side_of(self, whole: PartialText, cut: Side) -> Bool {
  if cut == :start { @ends_like(whole) } else { @starts_like(whole) }
}

spec fn is_left_by_cut(part: [Char], text: [Char], cut: Side) -> Bool {
  if cut == :start { text.ends_with(part) } else { text.starts_with(part) }
}

spec fn after_drop(text: [Char], n: Size, cut: Side) -> [Char] {
  if cut == :start { without_first(text, n) } else { without_last(text, n) }
}
