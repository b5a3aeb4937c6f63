// Which upper limits a loop keeps.
import partly { Alphabet, Bounds, PartialText, join, literal, settle, unknown }

fn number(min: Size, max: Size) -> PartialText {
  unknown(Bounds.between(min, max), Alphabet.range('0', '9'))
}

fn maybe_numbered(name: PartialText) -> PartialText {
  name.either(join([name, literal("-"), number(1, 3)]).first(12))
}

test "a branch that leaves the text alone doesn't lose the limit" {
  name = settle(literal("id"), maybe_numbered)
  expect "{name}" == `"id" [\-0-9]* (length 2 to 12)`
  expect name.has_length(Bounds.at_most(12)) == :always
  expect name.has_length(Bounds.at_most(11)) == :maybe
}

test "a branch that trims the text doesn't lose the limit" {
  word = unknown(Bounds.between(1, 10), Alphabet.range('a', 'z'))
  name = settle(literal("app"), text => {
    join([text, literal("-"), word]).first(63).either(text.trim_end(Alphabet.of("-")))
  })

  expect name.starts_with("app") == :always
  expect name.has_length(Bounds.at_most(63)) == :always
  expect name.has_length(Bounds.at_most(62)) == :maybe
}

test "what's added after a cut counts toward the limit" {
  name = settle(literal("id"), text => {
    text.either(join([text.first(60), literal("-"), number(2, 2)]))
  })

  expect name.length == Bounds.between(2, 63)
}

fn maybe_with_a(text: PartialText) -> PartialText {
  text.either(text.followed_by(literal("a")).first(12))
}

test "the largest cut is the limit, however large it is" {
  limit: Size = each(30, 1_000_000_000, (1 << 56) - 1, 1 << 56)
  name = settle(literal("id"), text => {
    maybe_with_a(text).either(text.followed_by(literal("b")).first(limit))
  })

  expect name.length == Bounds.between(2, limit)
}

test "one branch that grows with no cut leaves no limit" {
  name = settle(literal("id"), text => maybe_with_a(text).either(text.followed_by(literal("b"))))
  expect name.length == Bounds.at_least(2)
}

fn maybe_rotated(text: PartialText) -> PartialText {
  text.either(text.followed_by(number(1, 3)).last(20))
}

test "the limit is the start's if that's larger than the cut" {
  expect settle(literal("log"), maybe_rotated).length == Bounds.between(3, 20)
  expect settle(literal("abcde".repeat(5)), maybe_rotated).length.max == 25
  expect settle(unknown(Bounds.at_least(3)), maybe_rotated).length == Bounds.at_least(3)
}

test "a loop inside a loop keeps its limit" {
  name = settle(literal("id"), text => {
    text.either(settle(text.first(5).followed_by(literal("/")), maybe_numbered))
  })

  expect name.has_length(Bounds.at_most(12)) == :always
  expect name.has_length(Bounds.at_most(11)) == :maybe
}
