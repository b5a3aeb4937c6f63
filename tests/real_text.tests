// Runs generated programs twice: on descriptions, and on real texts with std's own operations.
import partly { Alphabet, Answer, Bounds, PartialText }

// There are few letters, so that texts often share their ends.
table Letter | text: Str {
  a          | "a"
  b          | "b"
  space      | " "
  accent     | "é"
}

table Padding  | text: Str {
  spaces       | " "
  spaces_and_a | " a"
  b_and_accent | "bé"
  nothing      | ""
  every_letter | "ab é"
}

fn all_letters() -> List<Text> { Letter.all.map(letter => letter.text) }
fn Padding.letters(self) -> List<Text> { @text.char_list().map(c => "{c}") }

type Word = List<Letter> where it.size <= 4
type Few = Int where 0 <= it <= 2
type Position = Int where 0 <= it <= 10

type Piece = known(Word) | unknown(Few, Few?, Letter, Letter)

// A piece between two literals. Most of the hard cases need both ends and a middle.
data Operand { before: Word, piece: Piece, after: Word }

type Step =
  | append(Operand)
  | prepend(Operand)
  | either(Operand)
  | widen(Operand)
  | widen_other(Operand)
  | repeat(Few, Few?)
  | slice(Position, Position)
  | first(Position)
  | last(Position)
  | drop_first(Position)
  | drop_last(Position)
  | trim
  | trim_both(Padding)
  | trim_start(Padding)
  | trim_end(Padding)
  | remove(Padding)

type Steps = List<Step> where it.size <= 6

// A description, and some of the real texts that it has to cover.
data Sample { described: PartialText, texts: List<Text> }

const most_texts = 60

// Keeps an even spread of the texts, since their number multiplies at each step.
fn sample(described: PartialText, texts: [Text]) -> Sample {
  distinct = Set.of(texts).keys()
  count = min(distinct.size, most_texts)
  Sample { described, texts: List.filled_by(count, i => distinct[i * distinct.size / count]) }
}

fn spell(word: Word) -> Text { word.map(letter => letter.text).join("") }

fn bounds_of(least: Few, extra: Few?) -> Bounds {
  Bounds { min: least, max: if extra is some(more) { least + more } else { none } }
}

// Each of `lefts`, followed by each of `rights`.
fn all_joins(lefts: [Text], rights: [Text]) -> List<Text> {
  lefts.flat_map(left => rights.map(right => "{left}{right}"))
}

// The characters whose positions are in from..to.
fn cut(text: Str, from: Int, to: Int) -> Text {
  var kept = ""
  for at, c in text.char_list() {
    if from <= at < to { kept.push_char(c) }
  }

  kept
}

// std only trims by sets of ASCII, so these take off one character at a time.
fn strip_start(text: Str, padding: Padding) -> Text {
  for c in padding.text.chars {
    if text.strip_prefix("{c}") is some(rest) { return strip_start(rest, padding) }
  }

  text
}

fn strip_end(text: Str, padding: Padding) -> Text {
  for c in padding.text.chars {
    if text.strip_suffix("{c}") is some(rest) { return strip_end(rest, padding) }
  }

  text
}

fn without(text: Str, padding: Padding) -> Text {
  var left = "{text}"
  for c in padding.text.chars { left = left.replace("{c}", "") }
  left
}

fn piece_sample(piece: Piece) -> Sample {
  match piece {
    :known(word) => sample(partly.literal(spell(word)), [spell(word)])
    :unknown(least, extra, x, y) => {
      var texts = List<Text>(), of_size: List<Text> = [""]
      for size in 0..=least + (extra else 3) {
        if size >= least { texts.extend(of_size) }
        of_size = all_joins(of_size, [x.text, y.text])
      }

      sample(partly.unknown(bounds_of(least, extra), Alphabet.of(spell([x, y]))), texts)
    }
  }
}

fn operand_sample(operand: Operand) -> Sample {
  before = spell(operand.before)
  after = spell(operand.after)
  piece = piece_sample(operand.piece)
  described = partly.join([partly.literal(before), piece.described, partly.literal(after)])
  sample(described, piece.texts.map(text => "{before}{text}{after}"))
}

fn joined(a: Sample, b: Sample) -> Sample {
  sample(a.described.followed_by(b.described), all_joins(a.texts, b.texts))
}

fn widened(now: Sample, next: Sample) -> Sample {
  sample(now.described.widen(next.described), now.texts + next.texts)
}

fn after_step(now: Sample, step: Step) -> Sample {
  match step {
    :append(operand) => joined(now, operand_sample(operand))
    :prepend(operand) => joined(operand_sample(operand), now)
    :either(operand) => {
      other = operand_sample(operand)
      sample(now.described.either(other.described), now.texts + other.texts)
    }
    :widen(operand) => widened(now, operand_sample(operand))
    :widen_other(operand) => widened(operand_sample(operand), now)
    :repeat(least, extra) => {
      counts = List.filled_by((extra else 2) + 1, more => least + more)
      texts = now.texts.flat_map(text => counts.map(n => text.repeat(n)))
      sample(now.described.repeat(bounds_of(least, extra)), texts)
    }
    :slice(from, to) => sample(now.described.slice(from, to), now.texts.map(t => cut(t, from, to)))
    :first(n) => sample(now.described.first(n), now.texts.map(t => cut(t, 0, n)))
    :last(n) =>
      sample(now.described.last(n), now.texts.map(t => cut(t, t.char_count() - n, t.size)))
    :drop_first(n) => sample(now.described.drop_first(n), now.texts.map(t => cut(t, n, t.size)))
    :drop_last(n) => {
      sample(now.described.drop_last(n), now.texts.map(t => cut(t, 0, t.char_count() - n)))
    }
    :trim => sample(now.described.trim(), now.texts.map(t => "{t.trim()}"))
    :trim_both(padding) => {
      texts = now.texts.map(t => strip_end(strip_start(t, padding), padding))
      sample(now.described.trim(Alphabet.of(padding.text)), texts)
    }
    :trim_start(padding) => {
      texts = now.texts.map(t => strip_start(t, padding))
      sample(now.described.trim_start(Alphabet.of(padding.text)), texts)
    }
    :trim_end(padding) => {
      texts = now.texts.map(t => strip_end(t, padding))
      sample(now.described.trim_end(Alphabet.of(padding.text)), texts)
    }
    :remove(padding) => {
      texts = now.texts.map(t => without(t, padding))
      sample(now.described.remove(Alphabet.of(padding.text)), texts)
    }
  }
}

fn after_steps(start: Sample, steps: [Step]) -> Sample {
  var now = copy start
  for step in steps { now = after_step(now, step) }
  now
}

fn final_sample(start: Operand, steps: Steps) -> Sample {
  after_steps(operand_sample(start), steps)
}

fn expect_fit(now: Sample) {
  described = now.described
  possible = described.possible_chars()
  for text in now.texts {
    expect described.admits(text) and described.length.has(text.char_count())
    expect text.starts_with(described.beginning()) and text.ends_with(described.ending())
    expect possible.covers(Alphabet.of(text))
    if described.known() is some(only) { expect text == only }
  }
}

test "every real text fits its description" (start: Operand, steps: Steps) {
  var now = operand_sample(start)
  expect_fit(now)
  for step in steps {
    now = after_step(now, step)
    expect_fit(now)
  }
}

// The same step, with nothing left open, or none if it's a choice.
fn fully_known(step: Step) -> Step? {
  match step {
    :append(operand) => :append(Operand { ..operand, piece: :known([]) })
    :prepend(operand) => :prepend(Operand { ..operand, piece: :known([]) })
    :either(_) | :widen(_) | :widen_other(_) => none
    :repeat(least, _) => :repeat(least, 0)
    else => step
  }
}

test "known inputs give the ordinary result" (start: Word, steps: Steps) {
  var now = piece_sample(:known(start))
  for step in steps.filter_map(step => fully_known(step)) {
    now = after_step(now, step)
    expect now.texts.size == 1 and now.described == partly.literal(now.texts[0])
  }
}

// No real text contradicts the answer, and a known text gets a definite one.
fn expect_reliable(now: Sample, answer: Answer, truth: fn(Text) -> Bool) {
  if answer == :always { expect now.texts.all(text => truth(text)) }
  if answer == :never { expect not now.texts.any(text => truth(text)) }
  if now.described.known() is not none { expect answer != :maybe }
}

test "always and never are reliable" (start: Operand, steps: Steps, word: Word, at: Position) {
  now = final_sample(start, steps)
  limit = Bounds.at_most(at)
  expect_reliable(now, now.described.has_length(limit), text => text.char_count() <= at)
  expect_reliable(now, now.described.uses_only(Alphabet.of(spell(word))), text => {
    text.char_list().all(c => spell(word).contains("{c}"))
  })

  // Pieces of the real texts are the likeliest to be wrongly ruled out.
  pieces = now.texts.first_items(8).flat_map(text => {
    [cut(text, 0, at), cut(text, at, text.size), cut(text, at, at + 3)]
  })

  for part in pieces + [spell(word)] {
    expect_reliable(now, now.described.starts_with(part), text => text.starts_with(part))
    expect_reliable(now, now.described.ends_with(part), text => text.ends_with(part))
    expect_reliable(now, now.described.contains(part), text => text.contains(part))
    expect_reliable(now, now.described.equals(partly.literal(part)), text => text == part)
  }
}

test "two descriptions that share a text may be equal" (start: Operand, a: Steps, b: Steps) {
  left = final_sample(start, a)
  right = final_sample(start, b)
  answer = left.described.equals(right.described)
  expect answer == right.described.equals(left.described)
  if left.texts.any(text => right.described.admits(text)) { expect answer != :never }
  if answer == :always { expect left.texts.size == 1 and left.texts == right.texts }
}

test "a choice covers both of its sides" (start: Operand, other: Operand, a: Steps, b: Steps) {
  left = final_sample(start, a).described
  right = final_sample(each(start, other), b).described
  for both in [left.either(right), left.widen(right)] {
    expect both.covers(left) and both.covers(right)
    expect both.admits("") == (left.admits("") or right.admits(""))
    expect (both.length.min == 0) == both.admits("")
    expect both.beginning() == left.beginning().common_prefix(right.beginning())
    expect both.ending() == left.ending().common_suffix(right.ending())
  }

  expect left.either(right) == right.either(left)
}

type Body = List<Step> where it.size <= 3

// Repeats make the texts grow so fast that only the short ones can be followed.
fn short_ones(described: PartialText, texts: [Text]) -> Sample {
  sample(described, texts.filter(text => text.size <= 100))
}

test "a settled description holds after every round" (start: Operand, body: Body) {
  var now = operand_sample(start)
  settled = partly.settle(now.described, text => after_steps(sample(text, []), body).described)
  expect settled.covers(after_steps(sample(settled, []), body).described)
  for _ in 0..6 {
    expect_fit(sample(settled, now.texts))
    now = after_steps(short_ones(settled, now.texts), body)
  }
}

// A round whose body is under an `if`.
fn after_round_or_not(start: Sample, body: [Step]) -> Sample {
  changed = after_steps(start, body)
  sample(start.described.either(changed.described), start.texts + changed.texts)
}

test "a limit that a loop keeps holds after every round" (start: Operand, body: Body, n: Position) {
  cut_body = body + [each(Step.first(n), Step.last(n))]
  var now = operand_sample(start)
  settled =
    partly.settle(now.described, text => after_round_or_not(sample(text, []), cut_body).described)
  expect (settled.length.max is none) == (now.described.length.max is none)
  for _ in 0..6 {
    expect_fit(sample(settled, now.texts))
    now = after_round_or_not(sample(settled, now.texts), cut_body)
  }
}

// Each round makes one text from the other, and the other from both.
fn after_crossing(a: Sample, b: Sample, first: Body, second: Body) -> (Sample, Sample) {
  (after_steps(b, first), after_steps(joined(a, b), second))
}

test "two texts that are widened by hand hold after every round" (
  start_a: Operand,
  start_b: Operand,
  first: Body,
  second: Body,
) {
  var a = operand_sample(start_a), b = operand_sample(start_b)
  var wide_a = copy a.described, wide_b = copy b.described
  loop {
    (next_a, next_b) = after_crossing(sample(wide_a, []), sample(wide_b, []), first, second)
    if wide_a.covers(next_a.described) and wide_b.covers(next_b.described) { break }
    (wide_a, wide_b) = (wide_a.widen(next_a.described), wide_b.widen(next_b.described))
  }

  for _ in 0..6 {
    expect_fit(sample(wide_a, a.texts))
    expect_fit(sample(wide_b, b.texts))
    (a, b) = after_crossing(short_ones(wide_a, a.texts), short_ones(wide_b, b.texts), first, second)
  }
}

// The first characters, last characters and pairs that a text may have, or that some texts do.
data Seen { first: Set<Text>, last: Set<Text>, pairs: Set<Text> }

fn not_ruled_out(described: PartialText) -> Seen {
  letters = all_letters()
  Seen {
    first: Set.of(letters.filter(c => described.starts_with(c) != :never)),
    last: Set.of(letters.filter(c => described.ends_with(c) != :never)),
    pairs: Set.of(all_joins(letters, letters).filter(pair => described.contains(pair) != :never)),
  }
}

fn seen_in(texts: [Text]) -> Seen {
  letters = all_letters()
  Seen {
    first: Set.of(letters.filter(c => texts.any(text => text.starts_with(c)))),
    last: Set.of(letters.filter(c => texts.any(text => text.ends_with(c)))),
    pairs: Set.of(
      all_joins(letters, letters).filter(pair => texts.any(text => text.contains(pair)))
    ),
  }
}

// Enough of the texts to show each first character, last character and pair, and the empty text.
fn telling_ones(texts: [Text]) -> List<Text> {
  var kept: List<Text> = texts.filter(text => text.is_empty()).first_items(1)
  for text in texts {
    if seen_in(kept + [text]) != seen_in(kept) { kept.push(text) }
  }

  kept
}

type Link = append(Piece) | prepend(Piece) | either(Piece) | double
type Links = List<Link> where it.size <= 5

fn linked(now: Sample, link: Link) -> Sample {
  (a, b) = match link {
    :append(piece) | :either(piece) => (copy now, piece_sample(piece))
    :prepend(piece) => (piece_sample(piece), copy now)
    :double => (copy now, copy now)
  }

  if link is :either(_) {
    return Sample { described: a.described.either(b.described), texts: a.texts + b.texts }
  }

  texts = all_joins(telling_ones(a.texts), telling_ones(b.texts))
  Sample { described: a.described.followed_by(b.described), texts }
}

fn after_links(start: Sample, links: [Link]) -> Sample {
  var now = copy start
  for link in links { now = linked(now, link) }
  now
}

test "joining and choosing rule out all that no real text has" (start: Piece, links: Links) {
  built = after_links(piece_sample(start), links)
  expect not_ruled_out(built.described) == seen_in(built.texts)
}

test "a loop that only adds text rules out all that no real text has" (start: Piece, links: Links) {
  var now = piece_sample(start)
  adding = links.filter(link => link is not :either(_))
  settled = partly.settle(
    now.described,
    text => text.either(after_links(sample(text, []), adding).described),
  )

  for _ in 0..3 {
    now.texts = telling_ones(now.texts + after_links(now, adding).texts)
  }

  expect not_ruled_out(settled) == seen_in(now.texts)
}

fn with_seam(left: Seen, right: Seen) -> Set<Text> {
  left.pairs.union(right.pairs).union(Set.of(all_joins(left.last.keys(), right.first.keys())))
}

test "a join or a repeat only adds what can meet at the seam" (start: Operand, a: Steps, b: Steps) {
  (left, right) = (final_sample(start, a).described, final_sample(start, b).described)
  (ours, theirs) = (not_ruled_out(left), not_ruled_out(right))
  expect not_ruled_out(left.followed_by(right)) == Seen {
    first: if left.length.min == 0 { ours.first.union(theirs.first) } else { ours.first },
    last: if right.length.min == 0 { ours.last.union(theirs.last) } else { theirs.last },
    pairs: with_seam(ours, theirs),
  }

  expect not_ruled_out(left.repeat(Bounds.at_most(1))) == ours
  expect not_ruled_out(left.repeat(Bounds.at_least(0)))
    == Seen { ..ours, pairs: with_seam(ours, ours) }
}

test "a cut or a trim adds nothing but at the end that it works on" (
  start: Operand,
  steps: Steps,
  n: Position,
  padding: Padding,
) {
  whole = final_sample(start, steps).described
  (had, chars) = (not_ruled_out(whole), Alphabet.of(padding.text))
  starts: List<PartialText> = [
    whole.first(n),
    whole.slice(0, n),
    whole.drop_last(n),
    whole.trim_end(chars),
  ]
  ends: List<PartialText> = [whole.last(n), whole.drop_first(n), whole.trim_start(chars)]
  for part in starts { expect had.first.has_all(not_ruled_out(part).first) }
  for part in ends { expect had.last.has_all(not_ruled_out(part).last) }
  for part in starts + ends + [whole.slice(1, n), whole.trim(chars)] {
    expect had.pairs.has_all(not_ruled_out(part).pairs)
  }

  expect whole.drop_first(0) == whole and whole.drop_last(0) == whole
  if whole.length.max is some(most) {
    expect whole.first(most) == whole
      and whole.last(most) == whole
      and whole.slice(0, most) == whole
  }
}

test "a trimmed end has no padding, and one that had none is left alone" (
  start: Operand,
  steps: Steps,
  padding: Padding,
) {
  whole = final_sample(start, steps).described
  (had, chars) = (not_ruled_out(whole), Alphabet.of(padding.text))
  padded = Set.of(padding.letters())
  for part in [whole.trim_start(chars), whole.trim(chars)] {
    expect not not_ruled_out(part).first.has_any(padded)
  }

  for part in [whole.trim_end(chars), whole.trim(chars)] {
    expect not not_ruled_out(part).last.has_any(padded)
  }

  if not had.first.has_any(padded) { expect whole.trim_start(chars) == whole }
  if not had.last.has_any(padded) { expect whole.trim_end(chars) == whole }
  if not had.first.union(had.last).has_any(padded) { expect whole.trim(chars) == whole }
}

test "a text with an end that isn't padding is never trimmed to nothing" (
  start: Operand,
  steps: Steps,
  padding: Padding,
) {
  whole = final_sample(start, steps).described
  (had, chars) = (not_ruled_out(whole), Alphabet.of(padding.text))
  padded = Set.of(padding.letters())
  if whole.length.min > 0 and not (had.first.has_any(padded) and had.last.has_any(padded)) {
    for part in [whole.trim_start(chars), whole.trim_end(chars), whole.trim(chars)] {
      expect part.length.min > 0
    }
  }
}

fn sure_parts(described: PartialText, size: Size) -> Set<Text> {
  var parts = all_letters()
  for _ in 1..size { parts = all_joins(parts, all_letters()) }
  Set.of(parts.filter(part => described.contains(part) == :always))
}

test "what's surely there stays there" (
  start: Operand,
  other: Operand,
  a: Steps,
  b: Steps,
  padding: Padding,
) {
  (left, right) = (final_sample(start, a).described, final_sample(other, b).described)
  chars = Alphabet.of(padding.text)
  for size in 1..=3 {
    had = sure_parts(left, size)
    for more in [
      left.followed_by(right),
      right.followed_by(left),
      left.repeat(Bounds.at_least(1)),
    ] {
      expect sure_parts(more, size).has_all(had)
    }

    unpadded = had.filter(part => not Alphabet.of(part).overlaps(chars))
    for less in [left.trim(chars), left.trim_start(chars), left.trim_end(chars)] {
      expect sure_parts(less, size).has_all(unpadded)
    }
  }

  for both in [left.either(right), left.widen(right)] {
    expect sure_parts(both, 1) == sure_parts(left, 1).intersection(sure_parts(right, 1))
  }

  grown = partly.settle(left, text => text.either(partly.join([right, text, right])))
  expect sure_parts(grown, 1) == sure_parts(left, 1)
  for c in sure_parts(left, 1) {
    expect left.uses_only(Alphabet.of(c).complement()) == :never
    if right.contains(c) == :never { expect left.equals(right) == :never }
  }
}

test "a cleaned text keeps all but what's removed" (
  start: Operand,
  steps: Steps,
  padding: Padding,
) {
  whole = final_sample(start, steps).described
  chars = Alphabet.of(padding.text)
  cleaned = whole.remove(chars)
  expect cleaned.possible_chars() == whole.possible_chars().without(chars)
  expect cleaned.remove(chars) == cleaned
  if whole.uses_only(chars.complement()) == :always { expect cleaned == whole }
  if whole.uses_only(chars) == :always { expect cleaned == partly.literal("") }
  if whole.uses_only(chars) == :never { expect cleaned.length.min > 0 }

  expect cleaned.starts_with(without(whole.beginning(), padding)) == :always
  expect cleaned.ends_with(without(whole.ending(), padding)) == :always
  for size in 1..=3 {
    for part in sure_parts(whole, size) {
      expect cleaned.contains(without(part, padding)) == :always
    }
  }

  ends = whole.beginning() + whole.ending()
  kept = without(ends, padding).char_count()
  is_apart = ends.char_count() <= whole.length.min
  lost = if is_apart { ends.char_count() - kept } else { 0 }
  if is_apart { expect cleaned.length.min >= kept }
  if whole.length.max is some(most) { expect not cleaned.length.reaches(most - lost + 1) }
}

// What's left of these once the padding is gone, found by taking its letters out one at a time.
fn Seen.closed_up(self, padding: Padding) -> Seen {
  letters = all_letters()
  var seen = copy self
  for gone in padding.text.chars {
    lefts = letters.filter(c => seen.pairs.has("{c}{gone}"))
    rights = letters.filter(c => seen.pairs.has("{gone}{c}"))
    if seen.first.has("{gone}") { seen.first.extend(rights) }
    if seen.last.has("{gone}") { seen.last.extend(lefts) }
    seen.pairs.extend(all_joins(lefts, rights))
  }

  Seen {
    first: seen.first.filter(part => without(part, padding) == part),
    last: seen.last.filter(part => without(part, padding) == part),
    pairs: seen.pairs.filter(part => without(part, padding) == part),
  }
}

test "cleaning only brings together what removed characters could stand between" (
  start: Operand,
  steps: Steps,
  padding: Padding,
) {
  whole = final_sample(start, steps).described
  allowed = not_ruled_out(whole).closed_up(padding)
  left = not_ruled_out(whole.remove(Alphabet.of(padding.text)))
  expect allowed.first.has_all(left.first) and allowed.last.has_all(left.last)
  expect allowed.pairs.has_all(left.pairs)
}

test "cleaning the ends of a template only adds pairs where they meet its middle" (
  before: Word,
  inner: Piece,
  links: Links,
  after: Word,
  padding: Padding,
) {
  chars = Alphabet.of(padding.text)
  middle = after_links(piece_sample(inner), links).described.remove(chars)
  (front, back) = (spell(before), spell(after))
  cleaned = partly.join([partly.literal(front), middle, partly.literal(back)]).remove(chars)
  (front_left, back_left) = (without(front, padding), without(back, padding))
  rebuilt = partly.join([partly.literal(front_left), middle, partly.literal(back_left)])
  is_apart = (middle.beginning() + middle.ending()).char_count() <= middle.length.min
  if is_apart { expect "{cleaned}" == "{rebuilt}" }

  added = not_ruled_out(cleaned).pairs.difference(not_ruled_out(rebuilt).pairs)
  expect added.all(pair => {
    cleaned.beginning().ends_with(cut(pair, 0, 1)) or cleaned.ending().starts_with(cut(pair, 1, 2))
  })
}

// Whether it may be empty, may be one letter of the padding, or may go from its first letter to its
// last through the padding alone.
fn may_be_all(described: PartialText, padding: Padding) -> Bool {
  letters = padding.letters()
  if described.admits("") or letters.any(c => described.admits(c)) { return true }
  seen = not_ruled_out(described)
  var reached = letters.filter(c => seen.first.has(c))
  for _ in letters {
    reached = letters.filter(c => reached.any(before => seen.pairs.has("{before}{c}")))
    if reached.any(c => seen.last.has(c)) { return true }
  }

  false
}

test "only a text that may be all padding is cleaned or trimmed to nothing" (
  start: Operand,
  steps: Steps,
  padding: Padding,
) {
  inner = final_sample(start, steps).described
  (space, chars) = (partly.literal(" "), Alphabet.of(padding.text))
  word = partly.unknown(Bounds.between(1, 2), Alphabet.of("bé"))
  for whole in [copy inner, partly.join([space, word, inner, word, space])] {
    (front, back) = (whole.trim_end(chars), whole.trim_start(chars))
    for part in [whole.remove(chars), whole.trim(chars), copy front, copy back] {
      if part.admits("") { expect may_be_all(whole, padding) }
    }

    if not front.admits("") and without(whole.beginning(), padding) == "" {
      expect front.starts_with(whole.beginning()) == :always
    }

    if not back.admits("") and without(whole.ending(), padding) == "" {
      expect back.ends_with(whole.ending()) == :always
    }
  }
}

test "a short drop only uncovers what the pairs lead to" (start: Operand, steps: Steps) {
  whole = final_sample(start, steps).described
  letters = all_letters()
  var seen = not_ruled_out(whole)
  for n in 1..=2 {
    seen.first = Set.of(letters.filter(c => seen.first.any(gone => seen.pairs.has("{gone}{c}"))))
    seen.last = Set.of(letters.filter(c => seen.last.any(gone => seen.pairs.has("{c}{gone}"))))
    expect seen.first.has_all(not_ruled_out(whole.drop_first(n)).first)
    expect seen.last.has_all(not_ruled_out(whole.drop_last(n)).last)
  }
}
