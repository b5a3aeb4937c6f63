// The README's promises about cost, at sizes where a slower kind of growth runs out of time.
import partly { Alphabet, Answer, Bounds, PartialText, join, literal, unknown }
import random
import ./helpers { letters, lowercase }

// Text with no pattern to it.
fn prose(size: Size, seed: u64) -> Text {
  var rng = random.new(seed), text = ""
  for _ in 0..size { text.push_char(Char(u8(97 + rng.below(26)))) }
  text
}

test "a page with a long header can be compared with one that has a long footer" {
  body = unknown(Bounds.at_least(0))
  with_header = literal(prose(100_000, 1)).followed_by(body)
  with_footer = body.followed_by(literal(prose(100_000, 2)))
  expect with_header.equals(with_footer) == :maybe
}

// Each way to put known text around an unknown piece, whose length is free, limited or fixed.
fn shapes(before: Str, after: Str, chars: Alphabet) -> List<PartialText> {
  lengths = [Bounds.at_least(0), Bounds.at_most(2 * before.size), Bounds.exactly(before.size)]
  lengths.flat_map(length => {
    piece = unknown(length, chars)
    [
      literal(before).followed_by(piece),
      piece.followed_by(literal(after)),
      join([literal(before), piece, literal(after)]),
    ]
  })
}

test "no question takes quadratic time on ordinary text" {
  size = 100_000
  (before, after, filling) = (prose(size, 1), prose(size, 2), prose(size, 3))
  all = shapes(before, after, lowercase())
  described = all[each(0..9)]

  // The filling fits the piece, and the digit fits nowhere, wherever the search comes to it.
  expect described.contains(filling) == :maybe
  expect described.contains("{filling}0") == :never and described.contains("0{filling}") == :never
  expect described.contains("{before.last_bytes(3)}{filling}0{after.first_bytes(3)}") == :never

  (beginning, ending) = (described.beginning(), described.ending())
  expect described.starts_with("{beginning}{filling}") == :maybe
  expect described.starts_with("{beginning}{filling}0") == :never
  expect described.ends_with("{filling}{ending}") == :maybe
  expect described.ends_with("0{filling}{ending}") == :never
  expect described.equals(literal("{beginning}{filling}{ending}")) == :maybe
  expect described.uses_only(lowercase()) == :always
  for other in all {
    expected: Answer = if described.has_length(other.length) == :never { :never } else { :maybe }
    expect described.equals(other) == expected
  }
}

test "a padded field can be searched for a padded word" {
  padding = " ".repeat(4000)
  field = join([literal(padding), unknown(Bounds.at_least(0), Alphabet.of(" ")), literal(padding)])
  expect field.contains("{padding}x{padding}") == :never
}

test "a template of ten thousand parts knows each of its separators" {
  var parts = List<PartialText>(), real = ""
  for n in 1..=5000 {
    parts.extend([letters(), literal("/{n}/")])
    real.add("abc/{n}/")
  }

  path = join(parts)
  expect path.contains("/4999/") == :always and path.contains("//") == :never
  expect path.admits(real) and not path.admits(real.replace("/4999/", "/4998/"))
}

test "a million known characters can stand between two unknown pieces" {
  text = join([letters(), literal("0123456789".repeat(100_000)), letters()])
  expect text.contains("8901") == :always and text.contains("09") == :never
}

test "a separator is known between huge pieces" {
  name = join([letters(1, 1_000_000_000), literal("."), letters(1, 1_000_000_000)])
  expect name.contains(".") == :always and name.contains("..") == :never
}

test "a text that doubles keeps each literal once" {
  var text = join([letters(), literal("/"), letters()])
  for _ in 0..50 { text = text.followed_by(text) }
  expect text.contains("/") == :always and text.contains("//") == :never
}

test "a template of ten thousand parts can be cleaned" {
  parts = List.filled_by(2500, i => [letters(), literal("-"), letters(), literal("/{i + 1}/")])
  path = join(parts.flat_map(four => four)).remove(Alphabet.of("-"))
  expect path.contains("/2499/") == :always and path.contains("//") == :never
}

test "a million known characters between two unknown pieces can be cleaned" {
  text = join([letters(), literal("ab-".repeat(300_000)), letters()]).remove(Alphabet.of("-"))
  expect text.contains("abab") == :always and text.contains("-") == :never
}

test "a huge piece can be cleaned" {
  name = letters(1, 1_000_000_000, "-")
  expect name.remove(Alphabet.of("-")).uses_only(lowercase()) == :always
}

test "a long stretch of different characters can be removed" {
  var stretch = ""
  for n in 0..50_000 {
    stretch.push_char(Char.of(u32(0x1_0000 + 2 * (n * 7919 % 50_000))) else panic("it's in range"))
  }

  text = join([letters(), literal("/{stretch}."), letters()]).remove(Alphabet.of(stretch))
  expect text.contains("/.") == :always and text.contains("/a") == :never
}
