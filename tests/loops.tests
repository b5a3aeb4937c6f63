// What a loop settles on, and which limits it keeps.
import partly { Alphabet, Bounds, PartialText, join, literal, settle, unknown }
import ./helpers { around, digits, letters, maybe_numbered, user_file }

test "text that grows in a loop settles" {
  path = settle(literal("/srv"), path => join([path, literal("/d"), digits(1, 2)]))
  expect "{path}" == `"/srv" [/-9d]* (length 4 or more)`
  nested = settle(literal("(x)"), inner => join([literal("("), inner, literal(")")]))
  expect "{nested}" == `"(" [()x]* ")" (length 3 or more)`
  expect settle(literal("ab"), text => text.followed_by(text)).contains("c") == :never
}

test "a loop that changes nothing keeps its text known" {
  expect settle(literal("a b"), text => text.trim()) == literal("a b")
}

test "a loop that cuts its text short keeps that limit" {
  name = settle(literal("id-"), name => name.followed_by(digits(1, 1)).first(12))
  expect "{name}" == `"id-" [0-9]* (length 3 to 12)`
}

test "a loop that shrinks a huge text settles too" {
  expect settle(digits(1 << 50, 1 << 50), text => text.drop_last(1)) == digits(0, 1 << 50)
}

test "a loop that wears a long text away doesn't take a round for each character" {
  long = literal("ab".repeat(50_000) + ".log")
  expect "{settle(long, text => text.drop_last(5).followed_by(literal(".log")))}"
    == `[ab]* ".log" (length 4 to 100004)`
  expect "{settle(literal("gol." + "ba".repeat(50_000)), text => text.drop_first(1))}"
    == "[.abglo]* (length 0 to 100004)"
}

test "an end that wears away is followed exactly for 64 rounds, and then halved" {
  (rounds, kept) = each((1, 100), (64, 100), (65, 50))
  settled = settle(literal("a".repeat(100 + rounds)), text => {
    if text.length.min > 100 { text.drop_last(1) } else { text }
  })

  expect settled.beginning() == "a".repeat(kept) and settled.ending() == "a".repeat(kept)
}

test "halving an end that wears away leaves the other end alone" {
  start = join([literal("log/"), digits(1, 1), literal("a".repeat(200))])
  settled = settle(start, text => literal("log/").followed_by(text.drop_first(5)))
  expect "{settled}" == `"log/" [0-9a]* (length 4 to 205)`

  // This step looks at its description, so it can't put back a beginning that was forgotten.
  shrunk = settle(start, text => if text.length.min > 5 { text.drop_last(1) } else { text })
  expect shrunk.beginning() == "log/" and shrunk.drop_first(4).contains("/") == :never
}

test "a tighter description is only used if it's stable too" {
  settled = settle(literal("a"), text => {
    if text.length.max is none { literal("a") } else { text.followed_by(literal("b")) }
  })

  expect "{settled}" == `"a" [b]* (length 1 or more)`
}

test "a branch that leaves the text alone doesn't lose the limit" {
  name = settle(literal("id"), maybe_numbered)
  expect "{name}" == `"id" [\-0-9]* (length 2 to 12)`
  expect name.has_length(Bounds.at_most(12)) == :always
  expect name.has_length(Bounds.at_most(11)) == :maybe
}

test "a branch that trims the text doesn't lose the limit" {
  name = settle(literal("app"), text => {
    around("-", text, letters(1, 10)).first(63).either(text.trim_end(Alphabet.of("-")))
  })

  expect name.starts_with("app") == :always
  expect name.has_length(Bounds.at_most(63)) == :always
  expect name.has_length(Bounds.at_most(62)) == :maybe
}

test "what's added after a cut counts toward the limit" {
  name = settle(literal("id"), text => {
    text.either(join([text.first(60), literal("-"), digits(2, 2)]))
  })

  expect name.length == Bounds.between(2, 63)
}

fn maybe_with_a(text: PartialText) -> PartialText {
  text.either(text.followed_by(literal("a")).first(12))
}

test "the largest cut is the limit, however large it is" {
  limit: Size = each(30, 1_000_000_000, (1 << 56) - 1, 1 << 56)
  name = settle(literal("id"), text => {
    maybe_with_a(text).either(text.followed_by(literal("b")).first(limit))
  })

  expect name.length == Bounds.between(2, limit)
}

test "one branch that grows with no cut leaves no limit" {
  name = settle(literal("id"), text => maybe_with_a(text).either(text.followed_by(literal("b"))))
  expect name.length == Bounds.at_least(2)
}

fn maybe_rotated(text: PartialText) -> PartialText {
  text.either(text.followed_by(digits()).last(20))
}

test "the limit is the start's if that's larger than the cut" {
  expect settle(literal("log"), maybe_rotated).length == Bounds.between(3, 20)
  expect settle(literal("abcde".repeat(5)), maybe_rotated).length.max == 25
  expect settle(unknown(Bounds.at_least(3)), maybe_rotated).length == Bounds.at_least(3)
}

test "a loop inside a loop keeps its limit" {
  name = settle(literal("id"), text => {
    text.either(settle(text.first(5).followed_by(literal("/")), maybe_numbered))
  })

  expect name.has_length(Bounds.at_most(12)) == :always
  expect name.has_length(Bounds.at_most(11)) == :maybe
}

test "a branch that adds characters and drops as many keeps the limit" {
  name = settle(literal("id"), text => {
    maybe_numbered(text).either(text.followed_by(digits(2, 2)).drop_first(2))
  })

  expect name.length == Bounds.between(2, 12)
}

test "keeping a limit doesn't cost a trimmed text its beginning" {
  slash = literal("/")
  folder = settle(join([literal("app"), digits(1, 2), slash]), text => {
    tidied = text.first(60).trim_end(Alphabet.of("/")).followed_by(slash)
    text.either(tidied).either(join([literal("app"), digits(0, 4), slash]))
  })

  expect folder.beginning() == "app" and folder.ending() == "/" and folder.length.max == 8
}

test "a limit is kept even if the step does something new once it has one" {
  name = settle(literal("id"), text => {
    if text.length.max == 12 { literal("it") } else { maybe_numbered(text) }
  })

  expect name.length == Bounds.between(2, 12) and name.admits("id-7") and name.admits("it")
}

// A trim keeps this text's lower limit, which is high enough for a round to pass.
fn two_numbers(size: Size) -> PartialText {
  join([digits(size, size), literal(" "), digits(1, 1)]).trim()
}

test "knowing more of the start's length doesn't cost a loop its lower limit" {
  start = digits(3, 3).followed_by(two_numbers(each(1, 1_000_000_000)))
  expect settle(start, text => text.either(digits(3, 3))).length.min == 3
  expect settle(start, text => text.either(digits(3, 3).followed_by(text.drop_first(4)))).length.min
    == 3
  expect settle(start, text => text.drop_last(1)).length.min == 0
}

// Widening by hand.

test "a loop with two texts can be widened by hand" {
  var a = literal("a"), b = literal("ab")
  while not (a.covers(b) and b.covers(b.followed_by(a))) {
    (a, b) = (a.widen(b), b.widen(b.followed_by(a)))
  }

  expect "{a}" == `"a" [ab]* (length 1 or more)` and "{b}" == `"ab" [ab]* (length 2 or more)`
}

test "widening changes nothing that's already covered" {
  expect user_file().widen(literal("users/42.json")) == user_file()
}

test "a widened folder name can't be empty, unless one of the two can" {
  folder = letters(3, 8).widen(letters(2, 8))
  expect folder.has_length(Bounds.between(1, 8)) == :always
  expect join([literal("/"), folder, literal("/")]).contains("//") == :never
  expect letters(3, 8).widen(letters(0, 8)).equals(literal("")) == :maybe
}
