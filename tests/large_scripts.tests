// Chinese or Japanese text, which has thousands of different characters.
import partly { Alphabet, Bounds, PartialText, join, literal, settle, unknown }
import random
import ./helpers { around, letters }

const space: Alphabet = Alphabet.of(" ")

// There are this many from U+4E00 to U+9C1F.
const ideograph_count = 20_000

fn ideograph(n: Int) -> Char { Char.of(u32(0x4e00 + n)) else panic("it's in range") }

fn ideographs(count: Size, step: Size = 1) -> List<Char> {
  List.filled_by(count, n => ideograph(n * step))
}

// Every character is as common as the others, and one in five has a space before it.
fn even_text(size: Size, chars: [Char] = ideographs(ideograph_count)) -> Text {
  var rng = random.new(1), text = ""
  for _ in 0..size {
    if rng.below(5) == 0 { text.push(' ') }
    text.push_char(chars[rng.below(chars.size)])
  }

  text
}

// The nth of some scattered characters is 1/n as common as the first, and one in eight has a space
// before it.
fn uneven_text(size: Size, variety: Size) -> Text {
  var rng = random.new(1), text = "", sums = List<Int>()
  chars = rng.sample(ideographs(ideograph_count), variety)
  for n in 1..=variety { sums.push((sums.last() else 0) + 1_000_000 / n) }
  for _ in 0..size {
    if rng.below(8) == 0 { text.push(' ') }
    drawn = rng.below(sums[variety - 1])
    text.push_char(chars[sums.partition_point(sum => sum <= drawn)])
  }

  text
}

test "the spaces can be removed from a large text" {
  cleaned = around(even_text(100_000)).remove(space)
  expect cleaned.contains(" ") == :never and cleaned.equals(literal("")) == :never
}

test "half of the characters can be removed from a large text" {
  half = Alphabet.of_chars(ideographs(ideograph_count / 2, each(1, 2)))
  cleaned = around(even_text(100_000)).remove(half)
  expect cleaned.contains("\u{4e00}") == :never and cleaned.contains(" ") == :always
}

test "a loop can remove the spaces from a large text" {
  settled = settle(around(uneven_text(100_000, 6000)), text => {
    text.either(join([text, literal(" "), letters()]).remove(space).first(200_000))
  })

  expect settled.has_length(Bounds.at_most(200_000)) == :always
}

test "a text of hundreds of different characters keeps its pairs" {
  spaced = ideographs(500).map(c => "{c}").join(" ")
  expect around("/{spaced}/").remove(space).contains("//") == :never
}

test "removing stays quick and knows both ends, whatever share of a large script goes" {
  variety: Size = each(4000, ideograph_count)
  tenths = each(0, 1, 5, 9)
  gone = Alphabet.of_chars(ideographs(variety * tenths / 10)).union(Alphabet.of(" ()[]"))
  text = "([<a{even_text(100_000, ideographs(variety))}z>])"
  whole = literal(text).either(literal("(-)"))
  cleaned = whole.remove(gone)
  expect cleaned.admits(text.char_list().filter(c => not gone.has(c)).map(c => "{c}").join(""))
  for c in ideographs(variety).last_items(20) {
    expect cleaned.starts_with("{c}") == :never and cleaned.ends_with("{c}") == :never
  }

  // A character that no removed one can follow gets no new followers.
  expect cleaned.contains("<>") == :never and cleaned.contains("zz") == :never

  // Putting it with the text that it came from is no slower.
  expect whole.either(cleaned).covers(whole) and not whole.covers(cleaned)
}

test "a text of up to 2,000 different characters keeps every pair that removing rules out" {
  chars = ideographs(1990)
  text = even_text(20_000, chars)
  (whole, kept) = (around(text), text.replace(" ", "").char_list())
  cleaned = whole.remove(space)
  for at in 0..300 {
    (a, b) = (kept[at], kept[at + 7])
    may_meet = text.contains("{a}{b}") or (text.contains("{a} ") and text.contains(" {b}"))
    expect (cleaned.contains("{a}{b}") != :never) == may_meet
  }
}

test "a join doesn't bring back a removed pair of a text just under 2,000 different characters" {
  spaced = ideographs(1900, 2).map(c => "{c}").join(" ")
  longer = join([around(spaced).remove(space), literal(" "), letters()])
  expect longer.contains("\u{4e00} ") == :never
}

test "a loop can remove every other character of a large script" {
  half = Alphabet.of_chars(ideographs(ideograph_count / 2, 2))
  settled = settle(around(even_text(100_000)), text => {
    text.either(text.followed_by(letters()).remove(half).first(200_000))
  })

  expect settled.has_length(Bounds.at_most(200_000)) == :always
}

// README.md's way to choose among many.
fn one_of(choices: [PartialText]) -> PartialText {
  require choices.size > 0

  half = choices.size / 2
  if half == 0 { choices[0] } else { one_of(choices[..half]).either(one_of(choices[half..])) }
}

test "a choice among a hundred thousand words is quick by halves" {
  words = uneven_text(300_000, 6000)
    .replace(" ", "")
    .char_list()
    .chunks(3)
    .map(word => { literal(word.map(c => "{c}").join("")) })

  expect one_of(words).length == Bounds.exactly(3)
}
