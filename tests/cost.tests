// The README's promises about cost, at sizes where a slower kind of growth runs out of time.
import partly { Alphabet, Bounds, PartialText, join, literal, unknown }
import random

// Text with no pattern to it.
fn prose(size: Size, seed: u64) -> Text {
  var rng = random.new(seed), text = ""
  for _ in 0..size { text.push_char(Char(u8(97 + rng.below(26)))) }
  text
}

test "a page with a long header can be compared with one that has a long footer" {
  body = unknown(Bounds.at_least(0))
  with_header = literal(prose(100_000, 1)).followed_by(body)
  with_footer = body.followed_by(literal(prose(100_000, 2)))
  expect with_header.equals(with_footer) == :maybe
}
