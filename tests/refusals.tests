// Loops whose step may fail, as a template checker's does when it refuses a text.
import partly { Bounds, PartialText, TooLong, literal, settle }
import ./helpers {
  Refused, around, checked, checked_if_limited, digits, letters, maybe_numbered, numbered,
}

test "a step's failure ends the loop" {
  expect settle(literal("ab"), text => text.repeat(Bounds.exactly(9), limit: 5)) fails TooLong {
    ..,
  }
}

test "a step that refuses a guessed limit doesn't fail the loop" {
  name = settle(literal("id"), text => {
    _ = Bounds.between(text.length.max else 0, 100)
    text.followed_by(literal("a"))
  })

  expect "{name}" == `"id" [a]* (length 2 or more)`
}

test "a step that refuses a guessed lower limit doesn't fail the loop" {
  shortened = settle(digits(9, 9), text => {
    if text.length.min > 0 { _ = Bounds.between(9, text.length.min) }
    text.drop_last(1)
  })

  expect shortened == digits(0, 9)
}

test "a loop passes a check on its upper limit if no round is too long" {
  allowed = Bounds.at_most(each(12, 63))
  for name in [
    settle(literal("id"), text => numbered(checked(text, allowed)).first(12)),
    settle(literal("id"), text => maybe_numbered(checked(text, allowed))),
  ] {
    expect name.starts_with("id") == :always and name.length == Bounds.between(2, 12)
  }
}

test "a loop fails a check on its upper limit if a round is too long" {
  expect settle(
    literal("id"),
    text => numbered(checked(text, Bounds.at_most(11))).first(12),
  ) fails Refused { length: Bounds { min: 2, max: 12 } }

  most: Size = each(63, 1_000_000_000)
  expect settle(
    literal("id"),
    text => numbered(checked(text, Bounds.at_most(most))),
  ) fails Refused { .. }
  expect settle(
    literal("id"),
    text => numbered(checked_if_limited(text, most)).first(2 * most),
  ) fails Refused { .. }
}

test "a step that only refuses large limits keeps its small one" {
  for name in [
    settle(literal("id"), text => maybe_numbered(checked_if_limited(text, 100))),
    settle(literal("id"), text => text.either(checked_if_limited(numbered(text), 100).first(12))),
    settle(literal("id"), text => maybe_numbered(checked_if_limited(text, 100)).first(200)),
  ] {
    expect name.length == Bounds.between(2, 12)
  }
}

fn settle_shortening(least: Size) -> PartialText {
  settle(letters(10, 10), text => {
    checked(text, Bounds.at_least(least)).drop_last(5).followed_by(digits(2, 2))
  })
}

test "a loop passes a check on its lower limit just if no round is too short" {
  expect settle_shortening(2).length == Bounds.between(2, 10)
  expect settle_shortening(3) fails Refused { .. }
}

fn settle_adding_folders(least: Size) -> PartialText {
  settle(letters(), text => {
    if text.contains("//") != :never { fail Refused { length: text.length } }
    around("/", text, letters(least))
  })
}

test "a loop passes a check for a double slash just if no folder can be empty" {
  expect settle_adding_folders(1).length == Bounds.at_least(1)
  expect settle_adding_folders(0) fails Refused { .. }
}

test "a loop that outgrows its check fails on the tightest description that's refused" {
  expect settle(literal("id"), text => numbered(checked(text, Bounds.at_most(8)))) fails Refused {
    length: Bounds { min: 2, max: 9 },
  }
}

data RefusedText { known: Text? }

test "a loop whose start is refused fails on the start itself" {
  is_cut = each(false, true)
  expect settle(literal("identifier"), text => {
    if text.has_length(Bounds.at_most(8)) != :always { fail RefusedText { known: text.known() } }
    if is_cut { numbered(text).first(8) } else { numbered(text) }
  }) fails RefusedText { known: "identifier" }
}
