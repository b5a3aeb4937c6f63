// The searches for the limits of a loop's length. Each guesses a limit, and tries a round on it.

part of partly

// The largest lower limit that's found, up to `most`, which a round doesn't pass.
fn find_lower_limit<E>(
  widened: PartialText,
  most: Size,
  step: pure fn(PartialText) -> PartialText fails E,
  refusal: Refusal,
) -> Size {
  proved require widened.length.min <= most and widened.length.reaches(most + 1)
  claim widened.length.min <= result <= most

  // Two tries settle it for a round that cuts to a limit, and for one that always shortens.
  var low: Size = widened.length.min, high: Size = most
  if low >= high or keeps_lower_limit(widened, high, step, refusal) { return high }
  if not keeps_lower_limit(widened, low + 1, step, refusal) { return low }
  while high - low > 1 {
    invariant widened.length.min <= low < high <= most

    tried = (low + high) / 2
    if keeps_lower_limit(widened, tried, step, refusal) { low = tried } else { high = tried }
  }

  low
}

fn keeps_lower_limit<E>(
  widened: PartialText,
  least: Size,
  step: pure fn(PartialText) -> PartialText fails E,
  refusal: Refusal,
) -> Bool {
  proved require widened.length.min <= least and widened.length.reaches(least + 1)

  next = try_round(widened.with_lower_limit(least), step, refusal) else return false
  next.length.min >= least
}

fn PartialText.with_lower_limit(take self, least: Size) -> PartialText {
  proved require @prefix.size <= least and @suffix.size <= least and @length.reaches(least + 1)

  PartialText { ..self, length: Bounds { min: least, max: @length.max } }
}

// What came of trying an upper limit. The text settled within it, or a round broke it, or a refusal
// ruled it out.
type Trial = stable(PartialText) | broken | refused

// Looks for an upper limit of `least` or more that `widened` is still stable with.
//
// A branch that leaves the text alone hands back whatever limit it's given, and so hides the cuts
// that the others make. But every limit from the largest cut up holds, so a search can find it.
// The result is only `:refused` if its first try is, which is a very large limit.
fn find_upper_limit<E>(
  widened: PartialText,
  least: Size,
  step: pure fn(PartialText) -> PartialText fails E,
  refusal: Refusal,
) -> Trial {
  proved require widened.length.max is none and widened.length.min <= least
  claim if result is :stable(found) {
    found.is_stable(step, refusal) and found.has_texts_of(widened, least)
  }

  claim if refusal == :holds { result is not :refused }
  claim every limit: Size {
    if least <= limit and always_keeps_to(limit, step) {
      result is :stable(found) and found.is_at_most(limit)
    }
  }

  // Two tries show whether there's anything to find. The first leaves room for a branch that adds
  // characters and then drops them, which would overflow the largest limit.
  var low: Int = least, high = (least + bounds.largest) / 2
  var best = settle_within(widened, high, step, refusal)
  if best is :refused { return :refused }
  if best is :broken {
    (low, high) = (high, bounds.largest)
    best = settle_within(widened, high, step, refusal)
    if best is not :stable(_) { return :broken }
  }

  while low < high {
    invariant least <= low <= high <= bounds.largest
    invariant best is :stable(found)
      and found.is_at_most(high)
      and found.is_stable(step, refusal)
      and found.has_texts_of(widened, least)
    invariant every limit: Size {
      if least <= limit and always_keeps_to(limit, step) { low <= limit }
    }

    decreases high - low

    // Most limits are near the start's, so the tries spread out from there before they bisect.
    tried = low + min(16 * (low - least), (high - low) / 2)
    trial = settle_within(widened, tried, step, refusal)
    if trial is :stable(_) { (best, high) = (trial, tried) } else { low = tried + 1 }
  }

  best
}

// Settles again from the texts of `widened` that are within `limit`, unless a round breaks it.
fn settle_within<E>(
  widened: PartialText,
  limit: Size,
  step: pure fn(PartialText) -> PartialText fails E,
  refusal: Refusal,
) -> Trial {
  proved require widened.length.holds(limit)
  claim if result is :stable(found) {
    found.is_at_most(limit)
      and found.is_stable(step, refusal)
      and found.has_texts_of(widened, limit)
  }

  claim if refusal == :holds { result is not :refused }
  claim if always_keeps_to(limit, step) { result is :stable(_) }
  claim every lower: Size {
    if always_keeps_to(lower, step) {
      result is not :refused and (lower > limit or result is :stable(_))
    }
  }

  limited = widened.with_length_in(Bounds.at_most(limit))
  next = try_round(limited, step, refusal) else return :refused
  if limited.covers(next) { return :stable(limited) }
  if next.length.reaches(limit + 1) { return :broken }

  // The limit holds, but the step made something else of the shorter texts, as an inner loop may.
  reached = settle_by_widening(limited, step, refusal)
  if reached.is_ruled_out { return :refused }
  if reached.text.length.reaches(limit + 1) { :broken } else { :stable(reached.text) }
}

// It describes each text of `other` that has at most `limit` characters.
spec fn PartialText.has_texts_of(self, other: PartialText, limit: Int) -> Bool {
  every text: List<Char> {
    if other.describes(text) and text.size <= limit { @describes(text) }
  }
}

// It has an upper limit, which is `limit` or less.
pub spec fn PartialText.is_at_most(self, limit: Int) -> Bool {
  @length.max is some(most) and most <= limit
}

// The step keeps to the limit whatever it's given.
pub spec fn always_keeps_to<E>(
  limit: Size,
  step: pure fn(PartialText) -> PartialText fails E,
) -> Bool {
  opaque
  every text: PartialText {
    step(text) never fails and if step(text) returns next { keeps_to(limit, text, next) }
  }
}

// What a round does to the upper limit if each branch either cuts the text to `limit` or less, or
// doesn't lengthen it. Trimming may leave just a known end of a text that had no upper limit.
pub spec fn keeps_to(limit: Size, before: PartialText, after: PartialText) -> Bool {
  if before.length.max is some(most) { return after.is_at_most(max(limit, most)) }
  after.length.max is none or after.is_at_most(max(limit, before.length.min))
}
