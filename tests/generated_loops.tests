// Generated loops, whose branches are all of the two kinds that are sure to keep a limit.
import partly { Alphabet, Bounds, PartialText, join, literal, settle }
import ./helpers { checked, checked_if_limited, digits }

type Letter = a | b | c
type Word = List<Letter> where it.size <= 3
type Few = Int where 0 <= it <= 3
type Position = Int where 0 <= it <= 40

data Piece { before: Word, least: Few, extra: Few, after: Word }

type Shrink =
  | drop_first(Few)
  | drop_last(Few)
  | trim(Word)
  | trim_start(Word)
  | trim_end(Word)
  | remove(Word)

type Cut = first(Position) | last(Position) | slice(Few, Position)

// Adds a piece, cuts the text, may shrink it, and then puts it between two more pieces.
data Rebuild { added: Piece, cut: Cut, shrink: Shrink?, before: Piece, after: Piece }

type Branch = shrink(Shrink?) | rebuild(Rebuild)
type Branches = List<Branch> where 1 <= it.size <= 3

fn spell(word: Word) -> Text { word.map(letter => letter.name).join("") }

fn Piece.described(self) -> PartialText {
  join([literal(spell(@before)), digits(@least, @least + @extra), literal(spell(@after))])
}

fn Piece.longest(self) -> Int { @before.size + @least + @extra + @after.size }

fn shrunk(text: PartialText, shrink: Shrink?) -> PartialText {
  how = shrink else return text
  match how {
    :drop_first(n) => text.drop_first(n)
    :drop_last(n) => text.drop_last(n)
    :trim(chars) => text.trim(Alphabet.of(spell(chars)))
    :trim_start(chars) => text.trim_start(Alphabet.of(spell(chars)))
    :trim_end(chars) => text.trim_end(Alphabet.of(spell(chars)))
    :remove(chars) => text.remove(Alphabet.of(spell(chars)))
  }
}

fn rebuilt(text: PartialText, how: Rebuild) -> PartialText {
  longer = text.followed_by(how.added.described())
  kept = match how.cut {
    :first(n) => longer.first(n)
    :last(n) => longer.last(n)
    :slice(from, to) => longer.slice(from, to)
  }

  join([how.before.described(), shrunk(kept, how.shrink), how.after.described()])
}

fn after_round(text: PartialText, branches: [Branch]) -> PartialText {
  first = match branches[0] {
    :shrink(how) => shrunk(text, how)
    :rebuild(how) => rebuilt(text, how)
  }

  if branches.size == 1 { first } else { first.either(after_round(text, branches[1..])) }
}

// The most characters that a branch can leave, or 0 if it never lengthens the text.
fn fixed_limit(branch: Branch) -> Int {
  :rebuild(how) = branch else return 0
  kept = match how.cut {
    :first(n) | :last(n) => Int(n)
    :slice(from, to) => max(to - from, 0)
  }

  how.before.longest() + kept + how.after.longest()
}

fn promised(start: Piece, branches: [Branch]) -> Bounds {
  Bounds.at_most(max(start.longest(), branches.map(branch => fixed_limit(branch)).max() else 0))
}

test "a loop keeps the largest of its limits" (start: Piece, branches: Branches) {
  settled = settle(start.described(), text => after_round(text, branches))
  expect settled.has_length(promised(start, branches)) == :always
  expect settled.covers(start.described()) and settled.covers(after_round(settled, branches))
}

test "nested loops keep the largest of their limits" (
  start: Piece,
  outer: Branches,
  inner: Branches,
) {
  settled = settle(start.described(), text => {
    text.either(settle(after_round(text, outer), inside => after_round(inside, inner)))
  })

  expect settled.has_length(promised(start, outer + inner)) == :always
}

test "a loop keeps all that plain widening and one more round do" (
  start: Piece,
  branches: Branches,
) {
  var wide = start.described()
  while not wide.covers(after_round(wide, branches)) {
    wide = wide.widen(after_round(wide, branches))
  }

  narrowed = start.described().either(after_round(wide, branches))
  expect narrowed.covers(settle(start.described(), text => after_round(text, branches)))
}

// The same loops, with a check on the length.

type Slack = Int where 0 <= it <= 60

test "a loop passes any check that it settles within, and keeps as tight a limit" (
  start: Piece,
  branches: Branches,
  below: Few,
  above: Slack,
) {
  plain = settle(start.described(), text => after_round(text, branches)).length
  (least, most) = (max(plain.min - below, 0), plain.cap(1000) + above)
  allowed = each(Bounds.between(least, most), Bounds.at_least(least), Bounds.at_most(most))
  for settled in [
    settle(start.described(), text => after_round(checked(text, allowed), branches)),
    settle(start.described(), text => checked(after_round(text, branches), allowed)),
    settle(start.described(), text => after_round(checked_if_limited(text, most), branches)),
  ] {
    expect settled.length.cap(1000) <= plain.cap(1000)
    expect settled.covers(start.described()) and settled.covers(after_round(settled, branches))
  }
}

test "a loop only passes a check that each of its rounds does" (
  start: Piece,
  branches: Branches,
  least: Few,
  most: Slack,
) {
  allowed = Bounds.between(least, least + most)
  settled = settle(
    start.described(),
    text => after_round(checked(text, allowed), branches),
  ) catch _ {
    return
  }

  expect settled.has_length(allowed) == :always
  expect settled.covers(start.described()) and settled.covers(after_round(settled, branches))
}
