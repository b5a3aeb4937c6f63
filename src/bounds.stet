// The least and the most that a length or a count can be.

// A `max` of none means that there's no upper limit.
pub data Bounds { min: Size, max: Size? } where max is none or (max is some(most) and min <= most)

pub data BackwardBounds { min: Size, max: Size }

BackwardBounds is Shown {
  fn text(self) -> Text { "the least, {@min}, is more than the most, {@max}" }
}

pub Bounds is Shown {
  fn text(self) -> Text {
    most = @max else return "{@min} or more"
    if most == @min { "{most}" } else { "{@min} to {most}" }
  }
}

// No text is longer than this, which is the largest Size.
pub const largest: Size = 1 << 56

pub fn Bounds.exactly(n: Size) -> Bounds { Bounds { min: n, max: n } }
pub fn Bounds.at_least(min: Size) -> Bounds { Bounds { min, max: none } }
pub fn Bounds.at_most(max: Size) -> Bounds { Bounds { min: 0, max } }

// Both ends are included.
pub fn Bounds.between(min: Size, max: Size) -> Bounds fails BackwardBounds {
  claim fails == (min > max)
  claim if succeeds { result.min == min and result.max == max }

  if min > max { fail BackwardBounds { min, max } }
  Bounds { min, max }
}

pub fn Bounds.has(self, n: Int) -> Bool {
  claim result == @holds(n)

  @min <= n and @reaches(n)
}

// Whether the upper limit is at least n.
pub fn Bounds.reaches(self, n: Int) -> Bool {
  if @max is some(most) { n <= most } else { true }
}

// Returns n, or the upper limit if that's less.
pub fn Bounds.cap(self, n: Int) -> Int {
  if @max is some(most) { min(n, most) } else { n }
}

// Whether every number within `other` is within these bounds too.
pub fn Bounds.covers(self, other: Bounds) -> Bool {
  claim result == every n: Int {
    if other.holds(n) { @holds(n) }
  }

  // If any number is left out, one of these is.
  prove other.holds(other.min) and other.holds(other.max else largest + 1)
  @min <= other.min and if other.max is some(most) { @reaches(most) } else { @max is none }
}

// The narrowest bounds that cover both.
pub fn Bounds.either(self, other: Bounds) -> Bounds {
  claim every outer: Bounds {
    outer.covers(result) == (outer.covers(self) and outer.covers(other))
  }

  most: Size? = if @max is some(a) and other.max is some(b) { max(a, b) } else { none }
  Bounds { min: min(@min, other.min), max: most }
}

// The numbers that are within both, if there are any.
pub fn Bounds.intersection(self, other: Bounds) -> Bounds? {
  claim every n: Int {
    (@holds(n) and other.holds(n)) == (result is some(both) and both.holds(n))
  }

  least = max(@min, other.min)
  if not @reaches(least) or not other.reaches(least) { return none }
  Bounds { min: least, max: if @max is some(most) { Size(other.cap(most)) } else { other.max } }
}

// The bounds of a sum.
pub fn Bounds.plus(self, other: Bounds) -> Bounds {
  claim every a: Size, b: Size {
    if @holds(a) and other.holds(b) { result.holds(a + b) }
  }

  claim result.min == min(@min + other.min, largest)
  claim if @max is some(a) and other.max is some(b) and a + b <= largest { result.max == a + b }

  most: i128? = if @max is some(a) and other.max is some(b) { i128(a) + b } else { none }
  enclosing(i128(@min) + other.min, most)
}

// The bounds of a product.
pub fn Bounds.times(self, other: Bounds) -> Bounds {
  claim every a: Size, b: Size {
    if @holds(a) and other.holds(b) { result.holds(a * b) }
  }

  claim result.min == min(@min * other.min, largest)
  claim if @max is some(a) and other.max is some(b) and a * b <= largest { result.max == a * b }
  claim if @max == 0 or other.max == 0 { result.max == 0 }

  if @max == 0 or other.max == 0 { return Bounds.exactly(0) }
  most: i128? = if @max is some(a) and other.max is some(b) { i128(a) * b } else { none }
  enclosing(i128(@min) * other.min, most)
}

// The bounds of what's left after up to n is taken away.
pub fn Bounds.minus(self, n: Size) -> Bounds {
  claim every left: Size {
    result.holds(left) == (@holds(left + n) or (left == 0 and @min <= n))
  }

  Bounds { min: max(@min - n, 0), max: if @max is some(most) { max(most - n, 0) } else { none } }
}

// A limit that's too large for a Size is loosened, so the result still has every number in between.
fn enclosing(least: i128, most: i128?) -> Bounds {
  require 0 <= least <= (most else least)

  Bounds {
    min: Size(min(least, i128(largest))),
    max: if most is some(n) and n <= largest { Size(n) } else { none },
  }
}

// `has`, for a number of any size.
pub spec fn Bounds.holds(self, n: Int) -> Bool {
  @min <= n and if @max is some(most) { n <= most } else { true }
}
