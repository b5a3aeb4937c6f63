// What generated programs must still know: the first characters, last characters and pairs that are
// ruled out, the parts that are surely there, and that a text can't be empty.
import partly { Alphabet, Bounds, PartialText }
import ./programs {
  Operand, Padding, Piece, Position, Sample, Steps, Word, all_joins, all_letters, cut, final_sample,
  piece_sample, sample, spell, without,
}

// The first characters, last characters and pairs that a text may have, or that some texts do.
data Seen { first: Set<Text>, last: Set<Text>, pairs: Set<Text> }

fn not_ruled_out(described: PartialText) -> Seen {
  letters = all_letters()
  Seen {
    first: Set.of(letters.filter(c => described.starts_with(c) != :never)),
    last: Set.of(letters.filter(c => described.ends_with(c) != :never)),
    pairs: Set.of(all_joins(letters, letters).filter(pair => described.contains(pair) != :never)),
  }
}

fn seen_in(texts: [Text]) -> Seen {
  letters = all_letters()
  Seen {
    first: Set.of(letters.filter(c => texts.any(text => text.starts_with(c)))),
    last: Set.of(letters.filter(c => texts.any(text => text.ends_with(c)))),
    pairs: Set.of(
      all_joins(letters, letters).filter(pair => texts.any(text => text.contains(pair)))
    ),
  }
}

// Enough of the texts to show each first character, last character and pair, and the empty text.
fn telling_ones(texts: [Text]) -> List<Text> {
  var kept: List<Text> = texts.filter(text => text.is_empty()).first_items(1)
  for text in texts {
    if seen_in(kept + [text]) != seen_in(kept) { kept.push(text) }
  }

  kept
}

type Link = append(Piece) | prepend(Piece) | either(Piece) | double
type Links = List<Link> where it.size <= 5

fn linked(now: Sample, link: Link) -> Sample {
  (a, b) = match link {
    :append(piece) | :either(piece) => (copy now, piece_sample(piece))
    :prepend(piece) => (piece_sample(piece), copy now)
    :double => (copy now, copy now)
  }

  if link is :either(_) {
    return Sample { described: a.described.either(b.described), texts: a.texts + b.texts }
  }

  texts = all_joins(telling_ones(a.texts), telling_ones(b.texts))
  Sample { described: a.described.followed_by(b.described), texts }
}

fn after_links(start: Sample, links: [Link]) -> Sample {
  var now = copy start
  for link in links { now = linked(now, link) }
  now
}

test "joining and choosing rule out all that no real text has" (start: Piece, links: Links) {
  built = after_links(piece_sample(start), links)
  expect not_ruled_out(built.described) == seen_in(built.texts)
}

test "a loop that only adds text rules out all that no real text has" (start: Piece, links: Links) {
  var now = piece_sample(start)
  adding = links.filter(link => link is not :either(_))
  settled = partly.settle(
    now.described,
    text => text.either(after_links(sample(text, []), adding).described),
  )

  for _ in 0..3 {
    now.texts = telling_ones(now.texts + after_links(now, adding).texts)
  }

  expect not_ruled_out(settled) == seen_in(now.texts)
}

fn with_seam(left: Seen, right: Seen) -> Set<Text> {
  left.pairs.union(right.pairs).union(Set.of(all_joins(left.last.keys(), right.first.keys())))
}

test "a join or a repeat only adds what can meet at the seam" (start: Operand, a: Steps, b: Steps) {
  (left, right) = (final_sample(start, a).described, final_sample(start, b).described)
  (ours, theirs) = (not_ruled_out(left), not_ruled_out(right))
  expect not_ruled_out(left.followed_by(right)) == Seen {
    first: if left.length.min == 0 { ours.first.union(theirs.first) } else { ours.first },
    last: if right.length.min == 0 { ours.last.union(theirs.last) } else { theirs.last },
    pairs: with_seam(ours, theirs),
  }

  expect not_ruled_out(left.repeat(Bounds.at_most(1))) == ours
  expect not_ruled_out(left.repeat(Bounds.at_least(0)))
    == Seen { ..ours, pairs: with_seam(ours, ours) }
}

test "a cut or a trim adds nothing but at the end that it works on" (
  start: Operand,
  steps: Steps,
  n: Position,
  padding: Padding,
) {
  whole = final_sample(start, steps).described
  (had, chars) = (not_ruled_out(whole), Alphabet.of(padding.text))
  starts: List<PartialText> = [
    whole.first(n),
    whole.slice(0, n),
    whole.drop_last(n),
    whole.trim_end(chars),
  ]
  ends: List<PartialText> = [whole.last(n), whole.drop_first(n), whole.trim_start(chars)]
  for part in starts { expect had.first.has_all(not_ruled_out(part).first) }
  for part in ends { expect had.last.has_all(not_ruled_out(part).last) }
  for part in starts + ends + [whole.slice(1, n), whole.trim(chars)] {
    expect had.pairs.has_all(not_ruled_out(part).pairs)
  }

  expect whole.drop_first(0) == whole and whole.drop_last(0) == whole
  if whole.length.max is some(most) {
    expect whole.first(most) == whole
      and whole.last(most) == whole
      and whole.slice(0, most) == whole
  }
}

test "a trimmed end has no padding, and one that had none is left alone" (
  start: Operand,
  steps: Steps,
  padding: Padding,
) {
  whole = final_sample(start, steps).described
  (had, chars) = (not_ruled_out(whole), Alphabet.of(padding.text))
  padded = Set.of(padding.letters())
  for part in [whole.trim_start(chars), whole.trim(chars)] {
    expect not not_ruled_out(part).first.has_any(padded)
  }

  for part in [whole.trim_end(chars), whole.trim(chars)] {
    expect not not_ruled_out(part).last.has_any(padded)
  }

  if not had.first.has_any(padded) { expect whole.trim_start(chars) == whole }
  if not had.last.has_any(padded) { expect whole.trim_end(chars) == whole }
  if not had.first.union(had.last).has_any(padded) { expect whole.trim(chars) == whole }
}

test "a text with an end that isn't padding is never trimmed to nothing" (
  start: Operand,
  steps: Steps,
  padding: Padding,
) {
  whole = final_sample(start, steps).described
  (had, chars) = (not_ruled_out(whole), Alphabet.of(padding.text))
  padded = Set.of(padding.letters())
  if whole.length.min > 0 and not (had.first.has_any(padded) and had.last.has_any(padded)) {
    for part in [whole.trim_start(chars), whole.trim_end(chars), whole.trim(chars)] {
      expect part.length.min > 0
    }
  }
}

fn sure_parts(described: PartialText, size: Size) -> Set<Text> {
  var parts = all_letters()
  for _ in 1..size { parts = all_joins(parts, all_letters()) }
  Set.of(parts.filter(part => described.contains(part) == :always))
}

test "what's surely there stays there" (
  start: Operand,
  other: Operand,
  a: Steps,
  b: Steps,
  padding: Padding,
) {
  (left, right) = (final_sample(start, a).described, final_sample(other, b).described)
  chars = Alphabet.of(padding.text)
  for size in 1..=3 {
    had = sure_parts(left, size)
    for more in [
      left.followed_by(right),
      right.followed_by(left),
      left.repeat(Bounds.at_least(1)),
    ] {
      expect sure_parts(more, size).has_all(had)
    }

    unpadded = had.filter(part => not Alphabet.of(part).overlaps(chars))
    for less in [left.trim(chars), left.trim_start(chars), left.trim_end(chars)] {
      expect sure_parts(less, size).has_all(unpadded)
    }
  }

  for both in [left.either(right), left.widen(right)] {
    expect sure_parts(both, 1) == sure_parts(left, 1).intersection(sure_parts(right, 1))
  }

  grown = partly.settle(left, text => text.either(partly.join([right, text, right])))
  expect sure_parts(grown, 1) == sure_parts(left, 1)
  for c in sure_parts(left, 1) {
    expect left.uses_only(Alphabet.of(c).complement()) == :never
    if right.contains(c) == :never { expect left.equals(right) == :never }
  }
}

test "a cleaned text keeps all but what's removed" (
  start: Operand,
  steps: Steps,
  padding: Padding,
) {
  whole = final_sample(start, steps).described
  chars = Alphabet.of(padding.text)
  cleaned = whole.remove(chars)
  expect cleaned.possible_chars() == whole.possible_chars().without(chars)
  expect cleaned.remove(chars) == cleaned
  if whole.uses_only(chars.complement()) == :always { expect cleaned == whole }
  if whole.uses_only(chars) == :always { expect cleaned == partly.literal("") }
  if whole.uses_only(chars) == :never { expect cleaned.length.min > 0 }

  expect cleaned.starts_with(without(whole.beginning(), padding)) == :always
  expect cleaned.ends_with(without(whole.ending(), padding)) == :always
  for size in 1..=3 {
    for part in sure_parts(whole, size) {
      expect cleaned.contains(without(part, padding)) == :always
    }
  }

  ends = whole.beginning() + whole.ending()
  kept = without(ends, padding).char_count()
  is_apart = ends.char_count() <= whole.length.min
  lost = if is_apart { ends.char_count() - kept } else { 0 }
  if is_apart { expect cleaned.length.min >= kept }
  if whole.length.max is some(most) { expect not cleaned.length.reaches(most - lost + 1) }
}

// What's left of these once the padding is gone, found by taking its letters out one at a time.
fn Seen.closed_up(self, padding: Padding) -> Seen {
  letters = all_letters()
  var seen = copy self
  for gone in padding.text.chars {
    lefts = letters.filter(c => seen.pairs.has("{c}{gone}"))
    rights = letters.filter(c => seen.pairs.has("{gone}{c}"))
    if seen.first.has("{gone}") { seen.first.extend(rights) }
    if seen.last.has("{gone}") { seen.last.extend(lefts) }
    seen.pairs.extend(all_joins(lefts, rights))
  }

  Seen {
    first: seen.first.filter(part => without(part, padding) == part),
    last: seen.last.filter(part => without(part, padding) == part),
    pairs: seen.pairs.filter(part => without(part, padding) == part),
  }
}

test "cleaning only brings together what removed characters could stand between" (
  start: Operand,
  steps: Steps,
  padding: Padding,
) {
  whole = final_sample(start, steps).described
  allowed = not_ruled_out(whole).closed_up(padding)
  left = not_ruled_out(whole.remove(Alphabet.of(padding.text)))
  expect allowed.first.has_all(left.first) and allowed.last.has_all(left.last)
  expect allowed.pairs.has_all(left.pairs)
}

test "cleaning the ends of a template only adds pairs where they meet its middle" (
  before: Word,
  inner: Piece,
  links: Links,
  after: Word,
  padding: Padding,
) {
  chars = Alphabet.of(padding.text)
  middle = after_links(piece_sample(inner), links).described.remove(chars)
  (front, back) = (spell(before), spell(after))
  cleaned = partly.join([partly.literal(front), middle, partly.literal(back)]).remove(chars)
  (front_left, back_left) = (without(front, padding), without(back, padding))
  rebuilt = partly.join([partly.literal(front_left), middle, partly.literal(back_left)])
  is_apart = (middle.beginning() + middle.ending()).char_count() <= middle.length.min
  if is_apart { expect "{cleaned}" == "{rebuilt}" }

  added = not_ruled_out(cleaned).pairs.difference(not_ruled_out(rebuilt).pairs)
  expect added.all(pair => {
    cleaned.beginning().ends_with(cut(pair, 0, 1)) or cleaned.ending().starts_with(cut(pair, 1, 2))
  })
}

// Whether it may be empty, may be one letter of the padding, or may go from its first letter to its
// last through the padding alone.
fn may_be_all(described: PartialText, padding: Padding) -> Bool {
  letters = padding.letters()
  if described.admits("") or letters.any(c => described.admits(c)) { return true }
  seen = not_ruled_out(described)
  var reached = letters.filter(c => seen.first.has(c))
  for _ in letters {
    reached = letters.filter(c => reached.any(before => seen.pairs.has("{before}{c}")))
    if reached.any(c => seen.last.has(c)) { return true }
  }

  false
}

test "only a text that may be all padding is cleaned or trimmed to nothing" (
  start: Operand,
  steps: Steps,
  padding: Padding,
) {
  inner = final_sample(start, steps).described
  (space, chars) = (partly.literal(" "), Alphabet.of(padding.text))
  word = partly.unknown(Bounds.between(1, 2), Alphabet.of("bé"))
  for whole in [copy inner, partly.join([space, word, inner, word, space])] {
    (front, back) = (whole.trim_end(chars), whole.trim_start(chars))
    for part in [whole.remove(chars), whole.trim(chars), copy front, copy back] {
      if part.admits("") { expect may_be_all(whole, padding) }
    }

    if not front.admits("") and without(whole.beginning(), padding) == "" {
      expect front.starts_with(whole.beginning()) == :always
    }

    if not back.admits("") and without(whole.ending(), padding) == "" {
      expect back.ends_with(whole.ending()) == :always
    }
  }
}

test "a short drop only uncovers what the pairs lead to" (start: Operand, steps: Steps) {
  whole = final_sample(start, steps).described
  letters = all_letters()
  var seen = not_ruled_out(whole)
  for n in 1..=2 {
    seen.first = Set.of(letters.filter(c => seen.first.any(gone => seen.pairs.has("{gone}{c}"))))
    seen.last = Set.of(letters.filter(c => seen.last.any(gone => seen.pairs.has("{c}{gone}"))))
    expect seen.first.has_all(not_ruled_out(whole.drop_first(n)).first)
    expect seen.last.has_all(not_ruled_out(whole.drop_last(n)).last)
  }
}
