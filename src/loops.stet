// Descriptions of text that a loop keeps changing.

part of partly

// After this many rounds, `settle` stops following an end that wears away a character at a time.
const patient_rounds = 64

// Describes a text that begins as `start`, after any number of rounds of a loop, including none.
// `step` does to a description what one round does to the text. It's called many times, and
// may be tried on guessed limits, as large as a Size can be, so add lengths with `Bounds.plus`.
// If it fails on a guess, the loop only fails if no tighter limits are found that it accepts.
pub fn settle<E>(
  start: PartialText,
  step: pure fn(PartialText) -> PartialText fails E,
) -> PartialText fails E {
  claim if succeeds {
    every text: List<Char> {
      if start.describes(text) { result.describes(text) }
    }
  }

  claim if succeeds { step(result) never fails and result.covers(step(result)) }
  claim terminates

  // If a round adds no text, nothing is lost of the ends or the length.
  claim if succeeds and start.covers(step(start)) {
    result.prefix == start.prefix
      and result.suffix == start.suffix
      and result.length == start.length
  }

  // If no branch takes a text past a limit that the start is within, then neither does the loop.
  claim if succeeds {
    every limit: Size {
      if start.is_at_most(limit) and always_keeps_to(limit, step) { result.is_at_most(limit) }
    }
  }

  widened = settle_by_widening(start, step) catch _ { return settle_past_refusals(start, step) }
  if widened.length.max is not none { return widened }
  least = start.length.max else return widened
  limited = find_upper_limit(widened, least, step) catch _ {
    return limit_past_refusals(widened, least, step) catch _ { widened }
  }

  limited else widened
}

// Like `settle`, for a step that has refused a description, whose limits may have been guesses.
//
// A search tightens each limit until a round passes it. A refused limit is taken to hold, so the
// search goes on past it, and only ends on one if rounds pass all that are tighter.
fn settle_past_refusals<E>(
  start: PartialText,
  step: pure fn(PartialText) -> PartialText fails E,
) -> PartialText fails E {
  claim if succeeds {
    every text: List<Char> {
      if start.describes(text) { result.describes(text) }
    }
  }

  claim if succeeds { step(result) never fails and result.covers(step(result)) }
  claim if succeeds and start.covers(step(start)) {
    result.prefix == start.prefix
      and result.suffix == start.suffix
      and result.length == start.length
  }

  // The start is no guess.
  _ = step(start)
  widened = settle_by_widening(start, text => unless_refused(text, step))
  if start.length.max is some(least) and widened.length.reaches(least + 1) {
    return limit_past_refusals(widened, least, step)
  }

  _ = step(widened)
  widened
}

// Gives `widened` the tightest upper limit that's found, and fails if the step refuses the result.
fn limit_past_refusals<E>(
  widened: PartialText,
  least: Size,
  step: pure fn(PartialText) -> PartialText fails E,
) -> PartialText fails E {
  proved require widened.length.min <= least and widened.length.reaches(least + 1)
  proved require widened.covers(unless_refused(widened, step))
  claim if succeeds {
    step(result) never fails and result.covers(step(result)) and result.has_texts_of(widened, least)
  }

  unlimited = PartialText { ..widened, length: Bounds.at_least(widened.length.min) }
  settled = find_upper_limit(unlimited, least, text => unless_refused(text, step)) else widened
  _ = step(settled)
  settled
}

// A round that leaves the text alone if the step fails on it.
fn unless_refused<E>(
  text: PartialText,
  step: pure fn(PartialText) -> PartialText fails E,
) -> PartialText {
  step(text) catch _ { text }
}

// Like `settle`, but a text that grows only keeps an upper limit if every branch enforces one.
fn settle_by_widening<E>(
  start: PartialText,
  step: pure fn(PartialText) -> PartialText fails E,
) -> PartialText fails E {
  claim if succeeds {
    every text: List<Char> {
      if start.describes(text) { result.describes(text) }
    }
  }

  claim if succeeds { step(result) never fails and result.covers(step(result)) }
  claim if succeeds { result.length.min <= start.length.min }
  claim if succeeds and start.covers(step(start)) {
    result.prefix == start.prefix
      and result.suffix == start.suffix
      and result.length == start.length
  }

  claim if start.length.max is some(most) and always_keeps_to(most, step) {
    succeeds and result.length.max == most
  }

  claim every limit: Size {
    if always_keeps_to(limit, step) {
      succeeds and if start.is_at_most(limit) and result.length.max is some(most) { most <= limit }
    }
  }

  var stable = copy start, next = step(start), patience = patient_rounds
  while not stable.covers(next) {
    // Each round only adds texts, and gives up at least one of a finite number of facts.
    invariant every text: List<Char> {
      if start.describes(text) { stable.describes(text) }
    }

    invariant if start.covers(step(start)) {
      identical(stable, start) and identical(next, step(start))
    }

    invariant identical(next, step(stable))
    invariant stable.length.min <= start.length.min
    invariant stable.length.max == start.length.max or stable.length.max is none
    invariant if start.length.max is some(most) and always_keeps_to(most, step) {
      stable.length.max == most
    }

    decreases stable.facts_left()

    proof round_keeps_to_limits(stable, next, step)
    wider = widen_for_step(stable, next, step)
    stable = if patience > 0 { wider } else { wider.halve_ends_shorter_than(stable) }
    if patience > 0 { patience -= 1 }
    next = step(stable)
  }

  // Widening gives up limits that the loop itself may enforce, as when it cuts the text short. One
  // more round brings those back.
  tighter = start.either(next)
  proof round_keeps_to_limits(stable, next, step)
  prove if start.length.max is some(most) and always_keeps_to(most, step) {
    next.is_at_most(most) and tighter.length.max == most
  }

  if tighter.covers(step(tighter)) { tighter } else { stable }
}

// Like `widen`, but a lower limit that's passed gives way to a smaller one if the step keeps to
// that. Otherwise, knowing more of the start's length could mean knowing less of the result's.
fn widen_for_step<E>(
  stable: PartialText,
  next: PartialText,
  step: pure fn(PartialText) -> PartialText fails E,
) -> PartialText {
  claim every text: List<Char> {
    if stable.describes(text) { result.describes(text) }
  }

  claim result.length.min <= stable.length.min
  claim result.length.max == if next.is_no_longer_than(stable) { stable.length.max } else { none }
  claim stable.covers(next) or result.facts_left() < stable.facts_left()

  wider = stable.widen(next)
  if next.length.min >= stable.length.min { return wider }

  // Even the 1 that `widen` leaves is a guess here, which the step may refuse.
  lowered = wider.with_lower_limit(max(wider.prefix.size, wider.suffix.size))
  raised = wider.with_lower_limit(find_lower_limit(lowered, next.length.min, step))
  raised
}

// `history` is a text before a loop, and after each of its rounds so far. Each round that began
// with a text that fits `before` left one that fits `after`.
pub spec fn rounds_fit(history: [List<Char>], before: PartialText, after: PartialText) -> Bool {
  every at in 1..history.size {
    if before.describes(history[at - 1]) { after.describes(history[at]) }
  }
}

// A description that covers what one round makes of it holds after any number of rounds. Call this
// to prove that of a loop of your own, with `next` as your step's answer for `settled`.
pub proof fn every_round_fits(settled: PartialText, next: PartialText, history: [List<Char>]) {
  claim if history.size > 0
      and settled.describes(history[0])
      and settled.covers(next)
      and rounds_fit(history, settled, next) {
    every text in history { settled.describes(text) }
  }
}
