test "an alphabet is the same however it was put together" {
  expect Alphabet.of("cabbd") == Alphabet.range('a', 'd')
  expect Alphabet.range('a', 'm').union(Alphabet.range('n', 'z')) == Alphabet.range('a', 'z')
  expect Alphabet.of("/").union(Alphabet.of("/").complement()) == Alphabet.everything()
  expect Alphabet.everything().complement() == Alphabet.empty()
}

test "a range can't run backward" {
  expect Alphabet.range('z', 'a') fails BackwardRange { first: 'z', last: 'a' }
  expect "{BackwardRange { first: 'z', last: 'a' }}" == "z comes after a"
}

test "there are no characters among the surrogates" {
  expect Alphabet.range('\u{d7ff}', '\u{e000}') == Alphabet.of("\u{d7ff}\u{e000}")
  expect Alphabet.everything().has('\u{0}') and Alphabet.everything().has('\u{10ffff}')
}

test "an alphabet reads like a regular expression's" {
  expect "{Alphabet.of("3210abé")}" == "[0-3abé]"
  expect "{Alphabet.of("/").complement()}" == "[^/]"
  expect "{Alphabet.empty()} {Alphabet.everything()}" == "[] [^]"
  expect "{Alphabet.of("\n-^")}" == `[\u{000a}\-\^]`
}

test "alphabets agree with plain lists" (a: List<Char>, b: List<Char>, extra: Char) {
  left = Alphabet.of_chars(a)
  right = Alphabet.of_chars(b)
  expect left.is_empty() == a.is_empty()
  expect left.covers(right) == b.all(c => a.has(c))
  expect left.overlaps(right) == b.any(c => a.has(c))
  for c in a + b + [extra] {
    expect left.has(c) == a.has(c) and left.complement().has(c) != a.has(c)
    expect left.union(right).has(c) == (a.has(c) or b.has(c))
    expect left.without(right).has(c) == (a.has(c) and not b.has(c))
  }
}
