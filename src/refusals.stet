// What it means when a loop's step fails on a description, which is called a refusal.
//
// A refusal needn't fail the loop. Every description after the start has limits that `settle` only
// guessed, and the step may well accept a tighter one. So `settle` searches up to twice, and the
// two searches differ in what they make of a refusal. This is the only file that runs the step.

part of partly

type Refusal =
  // The first search only uses what the step accepts. It passes over a refused limit, as if a round
  // had broken it. If widening itself comes to a refusal, this search ends, and the second begins.
  | rules_out
  // The second takes a refused round to leave the text alone, so a refused limit holds. It goes on
  // to tighter ones, and only ends on a refused limit if rounds break all that are tighter. So the
  // step still has to accept what it finds.
  | holds

// What one round makes of the text, or none if a refusal rules the text out.
fn try_round<E>(
  text: PartialText,
  step: pure fn(PartialText) -> PartialText fails E,
  refusal: Refusal,
) -> PartialText? {
  claim every limit: Size {
    if always_keeps_to(limit, step) { result is some(next) and keeps_to(limit, text, next) }
  }

  step(text) catch _ {
    match refusal {
      :rules_out => none
      :holds => text
    }
  }
}

// Fails with the step's own error, which is the only way for a loop to fail.
fn fail_if_refused<E>(text: PartialText, step: pure fn(PartialText) -> PartialText fails E)
    fails E {
  _ = step(text)
}

// The first search has found that the step accepts `widened`, with no upper limit, but refuses a
// very large one. So just that limit is looked for the second way. If the step refuses what's
// found, the loop doesn't fail, since it still has `widened`.
fn find_limit_below_refusal<E>(
  widened: PartialText,
  least: Size,
  step: pure fn(PartialText) -> PartialText fails E,
) -> PartialText? {
  proved require widened.length.max is none and widened.length.min <= least
  claim if result is some(found) {
    found.is_stable(step, :rules_out) and found.has_texts_of(widened, least)
  }

  :stable(found) = find_upper_limit(widened, least, step, :holds) else return none
  if try_round(found, step, :rules_out) is none { none } else { found }
}

// One more round stays within this description, or the step refuses it and that counts as holding.
spec fn PartialText.is_stable<E>(
  self,
  step: pure fn(PartialText) -> PartialText fails E,
  refusal: Refusal,
) -> Bool {
  try_round(self, step, refusal) is some(next) and @covers(next)
}
