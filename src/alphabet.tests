test "an alphabet is the same however it was put together" {
  expect Alphabet.of("cabbd") == Alphabet.range('a', 'd')
  expect Alphabet.range('a', 'm').union(Alphabet.range('n', 'z')) == Alphabet.range('a', 'z')
  expect Alphabet.of("/").union(Alphabet.of("/").complement()) == Alphabet.everything()
  expect Alphabet.everything().complement() == Alphabet.empty()
}

test "a range can't run backward" {
  expect Alphabet.range('z', 'a') fails BackwardRange { first: 'z', last: 'a' }
  expect "{BackwardRange { first: 'z', last: 'a' }}" == "z comes after a"
}

test "there are no characters among the surrogates" {
  expect Alphabet.range('\u{d7ff}', '\u{e000}') == Alphabet.of("\u{d7ff}\u{e000}")
  expect Alphabet.everything().has('\u{0}') and Alphabet.everything().has('\u{10ffff}')
}

test "an alphabet reads like a regular expression's" {
  expect "{Alphabet.of("3210abé")}" == "[0-3abé]"
  expect "{Alphabet.of("/").complement()}" == "[^/]"
  expect "{Alphabet.empty()} {Alphabet.everything()}" == "[] [^]"
  expect "{Alphabet.of("\n-^")}" == `[\u{000a}\-\^]`
}

test "alphabets agree with plain lists" (a: List<Char>, b: List<Char>, extra: Char) {
  left = Alphabet.of_chars(a)
  right = Alphabet.of_chars(b)
  expect left.is_empty() == a.is_empty()
  expect left.covers(right) == b.all(c => a.has(c))
  expect left.overlaps(right) == b.any(c => a.has(c))
  for c in a + b + [extra] {
    expect left.has(c) == a.has(c) and left.complement().has(c) != a.has(c)
    expect left.union(right).has(c) == (a.has(c) or b.has(c))
    expect left.without(right).has(c) == (a.has(c) and not b.has(c))
    expect common(left, right).has(c) == (a.has(c) and b.has(c))
  }
}

// Neighbors, so that rows can be joined, and both ends of Unicode.
table Letter | char: Char {
  lowest     | '\u{0}'
  a          | 'a'
  b          | 'b'
  c          | 'c'
  e          | 'e'
  highest    | '\u{10ffff}'
}

type Word = List<Letter> where it.size <= 6

// The pairs of a text, and those across two alphabets.
data Recipe { text: Word, lefts: Word, rights: Word }

fn chars_of(word: Word) -> List<Char> { word.map(letter => letter.char) }

fn Recipe.pairs(self) -> Pairs {
  across = Pairs.across(Alphabet.of_chars(chars_of(@lefts)), Alphabet.of_chars(chars_of(@rights)))
  Pairs.of_chars(chars_of(@text)).union(across)
}

fn Recipe.plain(self) -> Set<(Letter, Letter)> {
  var found = Set.of(@lefts.flat_map(a => @rights.map(b => (a, b))))
  for at in 1..@text.size { found.add((@text[at - 1], @text[at])) }
  found
}

test "pairs agree with plain sets" (left: Recipe, right: Recipe) {
  (ours, theirs) = (left.pairs(), right.pairs())
  expect ours.covers(theirs) == left.plain().has_all(right.plain())
  for a in Letter.all {
    for b in Letter.all {
      (in_left, in_right) = (left.plain().has((a, b)), right.plain().has((a, b)))
      expect ours.has(a.char, b.char) == in_left
      expect ours.union(theirs).has(a.char, b.char) == (in_left or in_right)
      expect ours.intersection(theirs).has(a.char, b.char) == (in_left and in_right)
    }
  }
}

test "pairs are the same however they were put together" (left: Recipe, right: Recipe) {
  (ours, theirs) = (left.pairs(), right.pairs())
  expect ours.union(theirs) == theirs.union(ours)
  expect ours.union(theirs).intersection(ours) == ours
  expect Pairs.of_chars(['a', 'a', 'b', 'b', 'a'])
    == Pairs.across(Alphabet.of("ab"), Alphabet.of("ab"))
}

// Adds each pair that can meet once the letters of `gap` are gone, by taking those out in turn.
fn Recipe.plain_bridged(self, gap: Word) -> Set<(Letter, Letter)> {
  var found = @plain()
  for between in gap {
    for a in Letter.all {
      for b in Letter.all {
        if found.has((a, between)) and found.has((between, b)) { found.add((a, b)) }
      }
    }
  }

  found
}

test "pairs lead across a gap as plain sets do" (recipe: Recipe, word: Word, gap: Word) {
  (pairs, plain) = (recipe.pairs(), recipe.plain_bridged(gap))
  (chars, gap_chars) = (Alphabet.of_chars(chars_of(word)), Alphabet.of_chars(chars_of(gap)))
  bridged = pairs.bridged(pairs.starting_with(chars), gap_chars)
  expect bridged.intersection(bridged) == bridged
  for a in Letter.all {
    expect pairs.before(chars).has(a.char) == word.any(b => recipe.plain().has((a, b)))
    expect pairs.after(chars).has(a.char) == word.any(b => recipe.plain().has((b, a)))
    expect pairs.leading_to(chars, gap_chars).has(a.char) == word.any(b => plain.has((a, b)))
    expect pairs.reached_from(chars, gap_chars).has(a.char)
      == (word.has(a) or word.any(first => gap.has(first) and plain.has((first, a))))
    for b in Letter.all {
      expect bridged.has(a.char, b.char) == (word.has(a) and plain.has((a, b)))
    }
  }
}
