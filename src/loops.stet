// Descriptions of text that a loop keeps changing. widening.stet has the operation that each round
// applies, limits.stet has the searches for a length, and refusals.stet says what it means when a
// step fails.

part of partly

// After this many rounds, `settle` stops following an end that wears away a character at a time.
const patient_rounds = 64

// Describes a text that begins as `start`, after any number of rounds of a loop, including none.
// `step` does to a description what one round does to the text. It's called many times, and
// may be tried on guessed limits, as large as a Size can be, so add lengths with `Bounds.plus`.
// If it fails on a guess, the loop only fails if no tighter limits are found that it accepts.
pub fn settle<E>(
  start: PartialText,
  step: pure fn(PartialText) -> PartialText fails E,
) -> PartialText fails E {
  claim if succeeds {
    every text: List<Char> {
      if start.describes(text) { result.describes(text) }
    }
  }

  claim if succeeds { step(result) never fails and result.covers(step(result)) }
  claim terminates

  // If a round adds no text, nothing is lost of the ends or the length.
  claim if succeeds and start.covers(step(start)) {
    result.prefix == start.prefix
      and result.suffix == start.suffix
      and result.length == start.length
  }

  // If no branch takes a text past a limit that the start is within, then neither does the loop.
  claim if succeeds {
    every limit: Size {
      if start.is_at_most(limit) and always_keeps_to(limit, step) { result.is_at_most(limit) }
    }
  }

  first = search(start, step, :rules_out)
  prove if step(start) never fails and start.covers(step(start)) {
    first.text.has_ends_and_length_of(start)
  }

  if not first.is_ruled_out {
    // Without this step and the like one below, the proof needs a long search.
    prove step(first.text) never fails and first.text.covers(step(first.text))
    return first.text
  }

  // The start is no guess, so there's no searching past a refusal of it.
  fail_if_refused(start, step)
  second = search(start, step, :holds)
  prove if step(start) never fails and start.covers(step(start)) {
    second.text.has_ends_and_length_of(start)
  }

  fail_if_refused(second.text, step)

  // Now that the step accepts it, being stable means that it covers a real round.
  prove step(second.text) never fails and second.text.covers(step(second.text))
  second.text
}

// The description that a search came to. It's stable, unless a refusal ruled it out.
data Reached { text: PartialText, is_ruled_out: Bool = false }

fn ruled_out(take text: PartialText) -> Reached { Reached { text, is_ruled_out: true } }

// Widens the start until it's stable, and then looks for an upper limit if widening lost it.
fn search<E>(
  start: PartialText,
  step: pure fn(PartialText) -> PartialText fails E,
  refusal: Refusal,
) -> Reached {
  claim if result.is_ruled_out {
    refusal == :rules_out
  } else {
    result.text.is_stable(step, refusal)
  }

  claim every text: List<Char> {
    if start.describes(text) { result.text.describes(text) }
  }

  claim if step(start) never fails and start.covers(step(start)) {
    result.text.has_ends_and_length_of(start)
  }

  claim every limit: Size {
    if start.is_at_most(limit) and always_keeps_to(limit, step) {
      not result.is_ruled_out and result.text.is_at_most(limit)
    }
  }

  reached = settle_by_widening(start, step, refusal)
  if reached.is_ruled_out { return reached }
  least = start.length.max else return reached
  length = reached.text.length

  // In the second search, a limit may only hold because it's refused, so any that's risen is loose.
  is_loose = match refusal {
    :rules_out => length.max is none
    :holds => length.reaches(least + 1)
  }

  if not is_loose { return reached }
  unlimited = PartialText { ..reached.text, length: Bounds.at_least(length.min) }
  limited = match find_upper_limit(unlimited, least, step, refusal) {
    :stable(found) => found
    :broken => return reached
    :refused => find_limit_below_refusal(unlimited, least, step) else return reached
  }

  Reached { text: limited }
}

// Like `search`, but a text that grows only keeps an upper limit if every branch enforces one.
fn settle_by_widening<E>(
  start: PartialText,
  step: pure fn(PartialText) -> PartialText fails E,
  refusal: Refusal,
) -> Reached {
  claim if result.is_ruled_out {
    refusal == :rules_out
  } else {
    result.text.is_stable(step, refusal)
  }

  claim every text: List<Char> {
    if start.describes(text) { result.text.describes(text) }
  }

  claim result.text.length.min <= start.length.min
  claim if step(start) never fails and start.covers(step(start)) {
    result.text.has_ends_and_length_of(start)
  }

  claim if start.length.max is some(most) and always_keeps_to(most, step) {
    result.text.length.max == most
  }

  claim every limit: Size {
    if always_keeps_to(limit, step) {
      not result.is_ruled_out
        and if start.is_at_most(limit) and result.text.length.max is some(most) { most <= limit }
    }
  }

  var stable = copy start, patience = patient_rounds
  var next = try_round(start, step, refusal) else return ruled_out(start)
  while not stable.covers(next) {
    // Each round only adds texts, and gives up at least one of a finite number of facts.
    invariant every text: List<Char> {
      if start.describes(text) { stable.describes(text) }
    }

    invariant if step(start) never fails and start.covers(step(start)) {
      identical(stable, start) and identical(next, step(start))
    }

    invariant try_round(stable, step, refusal) is some(same) and identical(same, next)
    invariant stable.length.min <= start.length.min
    invariant stable.length.max == start.length.max or stable.length.max is none
    invariant if start.length.max is some(most) and always_keeps_to(most, step) {
      stable.length.max == most
    }

    decreases stable.facts_left()

    wider = widen_for_step(stable, next, step, refusal)
    stable = if patience > 0 { wider } else { wider.halve_ends_shorter_than(stable) }
    if patience > 0 { patience -= 1 }
    next = try_round(stable, step, refusal) else return ruled_out(stable)
  }

  // Widening gives up limits that the loop itself may enforce, as when it cuts the text short. One
  // more round brings those back.
  tighter = start.either(next)
  prove if start.covers(next) { tighter.has_ends_and_length_of(start) }
  prove if start.length.max is some(most) and always_keeps_to(most, step) {
    next.is_at_most(most) and tighter.length.max == most
  }

  after = try_round(tighter, step, refusal) else return ruled_out(tighter)
  Reached { text: if tighter.covers(after) { tighter } else { stable } }
}

// Like `widen`, but a lower limit that's passed gives way to a smaller one if the step keeps to
// that. Otherwise, knowing more of the start's length could mean knowing less of the result's.
fn widen_for_step<E>(
  stable: PartialText,
  next: PartialText,
  step: pure fn(PartialText) -> PartialText fails E,
  refusal: Refusal,
) -> PartialText {
  claim every text: List<Char> {
    if stable.describes(text) { result.describes(text) }
  }

  claim result.length.min <= stable.length.min
  claim result.length.max == if next.is_no_longer_than(stable) { stable.length.max } else { none }
  claim stable.covers(next) or result.facts_left() < stable.facts_left()

  wider = stable.widen(next)
  if next.length.min >= stable.length.min { return wider }

  // Even the 1 that `widen` leaves is a guess here, which the step may refuse.
  lowered = wider.with_lower_limit(max(wider.prefix.size, wider.suffix.size))
  wider.with_lower_limit(find_lower_limit(lowered, next.length.min, step, refusal))
}

spec fn PartialText.has_ends_and_length_of(self, other: PartialText) -> Bool {
  @prefix == other.prefix and @suffix == other.suffix and @length == other.length
}

// `history` is a text before a loop, and after each of its rounds so far. Each round that began
// with a text that fits `before` left one that fits `after`.
pub spec fn rounds_fit(history: [List<Char>], before: PartialText, after: PartialText) -> Bool {
  every at in 1..history.size {
    if before.describes(history[at - 1]) { after.describes(history[at]) }
  }
}

// A description that covers what one round makes of it holds after any number of rounds. Call this
// to prove that of a loop of your own, with `next` as your step's answer for `settled`.
pub proof fn every_round_fits(settled: PartialText, next: PartialText, history: [List<Char>]) {
  claim if history.size > 0
      and settled.describes(history[0])
      and settled.covers(next)
      and rounds_fit(history, settled, next) {
    every text in history { settled.describes(text) }
  }
}
