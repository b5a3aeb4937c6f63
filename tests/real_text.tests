// Whatever a generated program does, its real texts fit their description and its answers.
import partly { Alphabet, Answer, Bounds, PartialText }
import ./programs {
  Operand, Position, Sample, Step, Steps, Word, after_step, after_steps, cut, final_sample, joined,
  operand_sample, piece_sample, sample, spell,
}

fn expect_fit(now: Sample) {
  described = now.described
  possible = described.possible_chars()
  for text in now.texts {
    expect described.admits(text) and described.length.has(text.char_count())
    expect text.starts_with(described.beginning()) and text.ends_with(described.ending())
    expect possible.covers(Alphabet.of(text))
    if described.known() is some(only) { expect text == only }
  }
}

test "every real text fits its description" (start: Operand, steps: Steps) {
  var now = operand_sample(start)
  expect_fit(now)
  for step in steps {
    now = after_step(now, step)
    expect_fit(now)
  }
}

// The same step, with nothing left open, or none if it's a choice.
fn fully_known(step: Step) -> Step? {
  match step {
    :append(operand) => :append(Operand { ..operand, piece: :known([]) })
    :prepend(operand) => :prepend(Operand { ..operand, piece: :known([]) })
    :either(_) | :widen(_) | :widen_other(_) => none
    :repeat(least, _) => :repeat(least, 0)
    else => step
  }
}

test "known inputs give the ordinary result" (start: Word, steps: Steps) {
  var now = piece_sample(:known(start))
  for step in steps.filter_map(step => fully_known(step)) {
    now = after_step(now, step)
    expect now.texts.size == 1 and now.described == partly.literal(now.texts[0])
  }
}

// No real text contradicts the answer, and a known text gets a definite one.
fn expect_reliable(now: Sample, answer: Answer, truth: fn(Text) -> Bool) {
  if answer == :always { expect now.texts.all(text => truth(text)) }
  if answer == :never { expect not now.texts.any(text => truth(text)) }
  if now.described.known() is not none { expect answer != :maybe }
}

test "always and never are reliable" (start: Operand, steps: Steps, word: Word, at: Position) {
  now = final_sample(start, steps)
  limit = Bounds.at_most(at)
  expect_reliable(now, now.described.has_length(limit), text => text.char_count() <= at)
  expect_reliable(now, now.described.uses_only(Alphabet.of(spell(word))), text => {
    text.char_list().all(c => spell(word).contains("{c}"))
  })

  // Pieces of the real texts are the likeliest to be wrongly ruled out.
  pieces = now.texts.first_items(8).flat_map(text => {
    [cut(text, 0, at), cut(text, at, text.size), cut(text, at, at + 3)]
  })

  for part in pieces + [spell(word)] {
    expect_reliable(now, now.described.starts_with(part), text => text.starts_with(part))
    expect_reliable(now, now.described.ends_with(part), text => text.ends_with(part))
    expect_reliable(now, now.described.contains(part), text => text.contains(part))
    expect_reliable(now, now.described.equals(partly.literal(part)), text => text == part)
  }
}

test "two descriptions that share a text may be equal" (start: Operand, a: Steps, b: Steps) {
  left = final_sample(start, a)
  right = final_sample(start, b)
  answer = left.described.equals(right.described)
  expect answer == right.described.equals(left.described)
  if left.texts.any(text => right.described.admits(text)) { expect answer != :never }
  if answer == :always { expect left.texts.size == 1 and left.texts == right.texts }
}

test "a choice covers both of its sides" (start: Operand, other: Operand, a: Steps, b: Steps) {
  left = final_sample(start, a).described
  right = final_sample(each(start, other), b).described
  for both in [left.either(right), left.widen(right)] {
    expect both.covers(left) and both.covers(right)
    expect both.admits("") == (left.admits("") or right.admits(""))
    expect (both.length.min == 0) == both.admits("")
    expect both.beginning() == left.beginning().common_prefix(right.beginning())
    expect both.ending() == left.ending().common_suffix(right.ending())
  }

  expect left.either(right) == right.either(left)
}

type Body = List<Step> where it.size <= 3

// Repeats make the texts grow so fast that only the short ones can be followed.
fn short_ones(described: PartialText, texts: [Text]) -> Sample {
  sample(described, texts.filter(text => text.size <= 100))
}

test "a settled description holds after every round" (start: Operand, body: Body) {
  var now = operand_sample(start)
  settled = partly.settle(now.described, text => after_steps(sample(text, []), body).described)
  expect settled.covers(after_steps(sample(settled, []), body).described)
  for _ in 0..6 {
    expect_fit(sample(settled, now.texts))
    now = after_steps(short_ones(settled, now.texts), body)
  }
}

// A round whose body is under an `if`.
fn after_round_or_not(start: Sample, body: [Step]) -> Sample {
  changed = after_steps(start, body)
  sample(start.described.either(changed.described), start.texts + changed.texts)
}

test "a limit that a loop keeps holds after every round" (start: Operand, body: Body, n: Position) {
  cut_body = body + [each(Step.first(n), Step.last(n))]
  var now = operand_sample(start)
  settled =
    partly.settle(now.described, text => after_round_or_not(sample(text, []), cut_body).described)
  expect (settled.length.max is none) == (now.described.length.max is none)
  for _ in 0..6 {
    expect_fit(sample(settled, now.texts))
    now = after_round_or_not(sample(settled, now.texts), cut_body)
  }
}

// Each round makes one text from the other, and the other from both.
fn after_crossing(a: Sample, b: Sample, first: Body, second: Body) -> (Sample, Sample) {
  (after_steps(b, first), after_steps(joined(a, b), second))
}

test "two texts that are widened by hand hold after every round" (
  start_a: Operand,
  start_b: Operand,
  first: Body,
  second: Body,
) {
  var a = operand_sample(start_a), b = operand_sample(start_b)
  var wide_a = copy a.described, wide_b = copy b.described
  loop {
    (next_a, next_b) = after_crossing(sample(wide_a, []), sample(wide_b, []), first, second)
    if wide_a.covers(next_a.described) and wide_b.covers(next_b.described) { break }
    (wide_a, wide_b) = (wide_a.widen(next_a.described), wide_b.widen(next_b.described))
  }

  for _ in 0..6 {
    expect_fit(sample(wide_a, a.texts))
    expect_fit(sample(wide_b, b.texts))
    (a, b) = after_crossing(short_ones(wide_a, a.texts), short_ones(wide_b, b.texts), first, second)
  }
}
