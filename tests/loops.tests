// Which upper limits a loop keeps.
import partly { Alphabet, Bounds, PartialText, join, literal, settle, unknown }
import ./helpers { around, digits, letters }

fn numbered(name: PartialText) -> PartialText { around("-", name, digits()) }
fn maybe_numbered(name: PartialText) -> PartialText { name.either(numbered(name).first(12)) }

test "a branch that leaves the text alone doesn't lose the limit" {
  name = settle(literal("id"), maybe_numbered)
  expect "{name}" == `"id" [\-0-9]* (length 2 to 12)`
  expect name.has_length(Bounds.at_most(12)) == :always
  expect name.has_length(Bounds.at_most(11)) == :maybe
}

test "a branch that trims the text doesn't lose the limit" {
  name = settle(literal("app"), text => {
    around("-", text, letters(1, 10)).first(63).either(text.trim_end(Alphabet.of("-")))
  })

  expect name.starts_with("app") == :always
  expect name.has_length(Bounds.at_most(63)) == :always
  expect name.has_length(Bounds.at_most(62)) == :maybe
}

test "what's added after a cut counts toward the limit" {
  name = settle(literal("id"), text => {
    text.either(join([text.first(60), literal("-"), digits(2, 2)]))
  })

  expect name.length == Bounds.between(2, 63)
}

fn maybe_with_a(text: PartialText) -> PartialText {
  text.either(text.followed_by(literal("a")).first(12))
}

test "the largest cut is the limit, however large it is" {
  limit: Size = each(30, 1_000_000_000, (1 << 56) - 1, 1 << 56)
  name = settle(literal("id"), text => {
    maybe_with_a(text).either(text.followed_by(literal("b")).first(limit))
  })

  expect name.length == Bounds.between(2, limit)
}

test "one branch that grows with no cut leaves no limit" {
  name = settle(literal("id"), text => maybe_with_a(text).either(text.followed_by(literal("b"))))
  expect name.length == Bounds.at_least(2)
}

fn maybe_rotated(text: PartialText) -> PartialText {
  text.either(text.followed_by(digits()).last(20))
}

test "the limit is the start's if that's larger than the cut" {
  expect settle(literal("log"), maybe_rotated).length == Bounds.between(3, 20)
  expect settle(literal("abcde".repeat(5)), maybe_rotated).length.max == 25
  expect settle(unknown(Bounds.at_least(3)), maybe_rotated).length == Bounds.at_least(3)
}

test "a loop inside a loop keeps its limit" {
  name = settle(literal("id"), text => {
    text.either(settle(text.first(5).followed_by(literal("/")), maybe_numbered))
  })

  expect name.has_length(Bounds.at_most(12)) == :always
  expect name.has_length(Bounds.at_most(11)) == :maybe
}

test "a branch that adds characters and drops as many keeps the limit" {
  name = settle(literal("id"), text => {
    maybe_numbered(text).either(text.followed_by(digits(2, 2)).drop_first(2))
  })

  expect name.length == Bounds.between(2, 12)
}

test "keeping a limit doesn't cost a trimmed text its beginning" {
  slash = literal("/")
  folder = settle(join([literal("app"), digits(1, 2), slash]), text => {
    tidied = text.first(60).trim_end(Alphabet.of("/")).followed_by(slash)
    text.either(tidied).either(join([literal("app"), digits(0, 4), slash]))
  })

  expect folder.beginning() == "app" and folder.ending() == "/" and folder.length.max == 8
}

test "a step that refuses a guessed limit doesn't fail the loop" {
  name = settle(literal("id"), text => {
    _ = Bounds.between(text.length.max else 0, 100)
    text.followed_by(literal("a"))
  })

  expect "{name}" == `"id" [a]* (length 2 or more)`
}

test "a limit is kept even if the step does something new once it has one" {
  name = settle(literal("id"), text => {
    if text.length.max == 12 { literal("it") } else { maybe_numbered(text) }
  })

  expect name.length == Bounds.between(2, 12) and name.admits("id-7") and name.admits("it")
}

// A trim keeps this text's lower limit, which is high enough for a round to pass.
fn two_numbers(size: Size) -> PartialText {
  join([digits(size, size), literal(" "), digits(1, 1)]).trim()
}

test "knowing more of the start's length doesn't cost a loop its lower limit" {
  start = digits(3, 3).followed_by(two_numbers(each(1, 1_000_000_000)))
  expect settle(start, text => text.either(digits(3, 3))).length.min == 3
  expect settle(start, text => text.either(digits(3, 3).followed_by(text.drop_first(4)))).length.min
    == 3
  expect settle(start, text => text.drop_last(1)).length.min == 0
}

test "a step that refuses a guessed lower limit doesn't fail the loop" {
  shortened = settle(digits(9, 9), text => {
    if text.length.min > 0 { _ = Bounds.between(9, text.length.min) }
    text.drop_last(1)
  })

  expect shortened == digits(0, 9)
}

// Steps that check the length, as a template checker's do.

data Refused { length: Bounds }

fn checked(text: PartialText, allowed: Bounds) -> PartialText fails Refused {
  if text.has_length(allowed) != :always { fail Refused { length: text.length } }
  text
}

// This check lets a text with no upper limit through.
fn checked_if_limited(text: PartialText, most: Size) -> PartialText fails Refused {
  if text.length.max is none { text } else { checked(text, Bounds.at_most(most)) }
}

test "a loop passes a check on its upper limit if no round is too long" {
  allowed = Bounds.at_most(each(12, 63))
  for name in [
    settle(literal("id"), text => numbered(checked(text, allowed)).first(12)),
    settle(literal("id"), text => maybe_numbered(checked(text, allowed))),
  ] {
    expect name.starts_with("id") == :always and name.length == Bounds.between(2, 12)
  }
}

test "a loop fails a check on its upper limit if a round is too long" {
  expect settle(
    literal("id"),
    text => numbered(checked(text, Bounds.at_most(11))).first(12),
  ) fails Refused { length: Bounds { min: 2, max: 12 } }

  most: Size = each(63, 1_000_000_000)
  expect settle(
    literal("id"),
    text => numbered(checked(text, Bounds.at_most(most))),
  ) fails Refused { .. }
  expect settle(
    literal("id"),
    text => numbered(checked_if_limited(text, most)).first(2 * most),
  ) fails Refused { .. }
}

test "a step that only refuses large limits keeps its small one" {
  for name in [
    settle(literal("id"), text => maybe_numbered(checked_if_limited(text, 100))),
    settle(literal("id"), text => text.either(checked_if_limited(numbered(text), 100).first(12))),
    settle(literal("id"), text => maybe_numbered(checked_if_limited(text, 100)).first(200)),
  ] {
    expect name.length == Bounds.between(2, 12)
  }
}

fn settle_shortening(least: Size) -> PartialText {
  settle(letters(10, 10), text => {
    checked(text, Bounds.at_least(least)).drop_last(5).followed_by(digits(2, 2))
  })
}

test "a loop passes a check on its lower limit just if no round is too short" {
  expect settle_shortening(2).length == Bounds.between(2, 10)
  expect settle_shortening(3) fails Refused { .. }
}

fn settle_adding_folders(least: Size) -> PartialText {
  settle(letters(), text => {
    if text.contains("//") != :never { fail Refused { length: text.length } }
    around("/", text, letters(least))
  })
}

test "a loop passes a check for a double slash just if no folder can be empty" {
  expect settle_adding_folders(1).length == Bounds.at_least(1)
  expect settle_adding_folders(0) fails Refused { .. }
}

test "a loop that outgrows its check fails on the tightest description that's refused" {
  expect settle(literal("id"), text => numbered(checked(text, Bounds.at_most(8)))) fails Refused {
    length: Bounds { min: 2, max: 9 },
  }
}

data RefusedText { known: Text? }

test "a loop whose start is refused fails on the start itself" {
  is_cut = each(false, true)
  expect settle(literal("identifier"), text => {
    if text.has_length(Bounds.at_most(8)) != :always { fail RefusedText { known: text.known() } }
    if is_cut { numbered(text).first(8) } else { numbered(text) }
  }) fails RefusedText { known: "identifier" }
}

// Generated loops, whose branches are all of the two kinds that are sure to keep a limit.

type Letter = a | b | c
type Word = List<Letter> where it.size <= 3
type Few = Int where 0 <= it <= 3
type Position = Int where 0 <= it <= 40

data Piece { before: Word, least: Few, extra: Few, after: Word }

type Shrink =
  | drop_first(Few)
  | drop_last(Few)
  | trim(Word)
  | trim_start(Word)
  | trim_end(Word)
  | remove(Word)

type Cut = first(Position) | last(Position) | slice(Few, Position)

// Adds a piece, cuts the text, may shrink it, and then puts it between two more pieces.
data Rebuild { added: Piece, cut: Cut, shrink: Shrink?, before: Piece, after: Piece }

type Branch = shrink(Shrink?) | rebuild(Rebuild)
type Branches = List<Branch> where 1 <= it.size <= 3

fn spell(word: Word) -> Text { word.map(letter => letter.name).join("") }

fn Piece.described(self) -> PartialText {
  join([literal(spell(@before)), digits(@least, @least + @extra), literal(spell(@after))])
}

fn Piece.longest(self) -> Int { @before.size + @least + @extra + @after.size }

fn shrunk(text: PartialText, shrink: Shrink?) -> PartialText {
  how = shrink else return text
  match how {
    :drop_first(n) => text.drop_first(n)
    :drop_last(n) => text.drop_last(n)
    :trim(chars) => text.trim(Alphabet.of(spell(chars)))
    :trim_start(chars) => text.trim_start(Alphabet.of(spell(chars)))
    :trim_end(chars) => text.trim_end(Alphabet.of(spell(chars)))
    :remove(chars) => text.remove(Alphabet.of(spell(chars)))
  }
}

fn rebuilt(text: PartialText, how: Rebuild) -> PartialText {
  longer = text.followed_by(how.added.described())
  kept = match how.cut {
    :first(n) => longer.first(n)
    :last(n) => longer.last(n)
    :slice(from, to) => longer.slice(from, to)
  }

  join([how.before.described(), shrunk(kept, how.shrink), how.after.described()])
}

fn after_round(text: PartialText, branches: [Branch]) -> PartialText {
  first = match branches[0] {
    :shrink(how) => shrunk(text, how)
    :rebuild(how) => rebuilt(text, how)
  }

  if branches.size == 1 { first } else { first.either(after_round(text, branches[1..])) }
}

// The most characters that a branch can leave, or 0 if it never lengthens the text.
fn fixed_limit(branch: Branch) -> Int {
  :rebuild(how) = branch else return 0
  kept = match how.cut {
    :first(n) | :last(n) => Int(n)
    :slice(from, to) => max(to - from, 0)
  }

  how.before.longest() + kept + how.after.longest()
}

fn promised(start: Piece, branches: [Branch]) -> Bounds {
  Bounds.at_most(max(start.longest(), branches.map(branch => fixed_limit(branch)).max() else 0))
}

test "a loop keeps the largest of its limits" (start: Piece, branches: Branches) {
  settled = settle(start.described(), text => after_round(text, branches))
  expect settled.has_length(promised(start, branches)) == :always
  expect settled.covers(start.described()) and settled.covers(after_round(settled, branches))
}

test "nested loops keep the largest of their limits" (
  start: Piece,
  outer: Branches,
  inner: Branches,
) {
  settled = settle(start.described(), text => {
    text.either(settle(after_round(text, outer), inside => after_round(inside, inner)))
  })

  expect settled.has_length(promised(start, outer + inner)) == :always
}

test "a loop keeps all that plain widening and one more round do" (
  start: Piece,
  branches: Branches,
) {
  var wide = start.described()
  while not wide.covers(after_round(wide, branches)) {
    wide = wide.widen(after_round(wide, branches))
  }

  narrowed = start.described().either(after_round(wide, branches))
  expect narrowed.covers(settle(start.described(), text => after_round(text, branches)))
}

// The same loops, with a check on the length.

type Slack = Int where 0 <= it <= 60

test "a loop passes any check that it settles within, and keeps as tight a limit" (
  start: Piece,
  branches: Branches,
  below: Few,
  above: Slack,
) {
  plain = settle(start.described(), text => after_round(text, branches)).length
  (least, most) = (max(plain.min - below, 0), plain.cap(1000) + above)
  allowed = each(Bounds.between(least, most), Bounds.at_least(least), Bounds.at_most(most))
  for settled in [
    settle(start.described(), text => after_round(checked(text, allowed), branches)),
    settle(start.described(), text => checked(after_round(text, branches), allowed)),
    settle(start.described(), text => after_round(checked_if_limited(text, most), branches)),
  ] {
    expect settled.length.cap(1000) <= plain.cap(1000)
    expect settled.covers(start.described()) and settled.covers(after_round(settled, branches))
  }
}

test "a loop only passes a check that each of its rounds does" (
  start: Piece,
  branches: Branches,
  least: Few,
  most: Slack,
) {
  allowed = Bounds.between(least, least + most)
  settled = settle(
    start.described(),
    text => after_round(checked(text, allowed), branches),
  ) catch _ {
    return
  }

  expect settled.has_length(allowed) == :always
  expect settled.covers(start.described()) and settled.covers(after_round(settled, branches))
}
