// Answering "maybe" to everything would be reliable too. These tests list every text of some small
// descriptions, and expect a definite answer wherever those texts agree.
import partly { Alphabet, Answer, Bounds, PartialText }

// Every text of these letters whose length is in least..=most.
fn words(letters: Str, least: Size, most: Size) -> List<Text> {
  var found = List<Text>(), of_size: List<Text> = [""]
  for size in 0..=most {
    if size >= least { found.extend(of_size) }
    of_size = of_size.flat_map(word => letters.char_list().map(c => "{word}{c}"))
  }

  found
}

data Listed { described: PartialText, texts: List<Text>, before: Text, after: Text }

fn piece_lengths() -> List<Bounds> {
  limited = [(0, 1), (0, 3), (1, 1), (2, 3)].map(((least, most)) => Bounds.between(least, most))
  limited + [Bounds.at_least(0), Bounds.at_least(2)]
}

// With no upper limit, a few long texts stand in for the rest. No question here looks that far.
fn pieces(length: Bounds) -> List<Text> {
  short = words("bc", length.min, length.max else 3)
  if length.max is not none { return short }
  short + List.filled_by(6, i => "b".repeat(4 + i)) + List.filled_by(6, i => "c".repeat(4 + i))
}

// Each short beginning and ending, around each unknown piece of b and c.
fn templates() -> List<Listed> {
  var found = List<Listed>()
  for before in words("ab", 0, 2) {
    for after in words("ab", 0, 2) {
      for length in piece_lengths() {
        piece = partly.unknown(length, Alphabet.of("bc"))
        found.push(Listed {
          described: partly.join([partly.literal(before), piece, partly.literal(after)]),
          texts: pieces(length).map(word => "{before}{word}{after}"),
          before,
          after,
        })
      }
    }
  }

  found
}

fn best_answer(texts: [Text], truth: fn(Text) -> Bool) -> Answer {
  matches = texts.count(text => truth(text))
  if matches == 0 { :never } else if matches == texts.size { :always } else { :maybe }
}

test "a simple template rules out all that it can" {
  parts = words("abc", 0, 3)
  for Listed { described, texts, .. } in templates() {
    for part in parts {
      expect (described.starts_with(part) == :never) == not texts.any(t => t.starts_with(part))
      expect (described.ends_with(part) == :never) == not texts.any(t => t.ends_with(part))
      expect (described.contains(part) == :never) == not texts.any(t => t.contains(part))
      expect described.equals(partly.literal(part)) == best_answer(texts, t => t == part)
    }
  }
}

test "a simple template is sure of all that its literals say" {
  parts = words("abc", 0, 3)
  for Listed { described, before, after, .. } in templates() {
    for part in parts {
      expect (described.starts_with(part) == :always) == before.starts_with(part)
      expect (described.ends_with(part) == :always) == after.ends_with(part)
      expect (described.contains(part) == :always)
        == (before.contains(part) or after.contains(part))
    }
  }
}

test "a simple template gets the best answer about its length and characters" {
  for Listed { described, texts, .. } in templates() {
    for limit in 0..8 {
      expect described.has_length(Bounds.at_most(limit)) == best_answer(texts, t => t.size <= limit)
      expect described.has_length(Bounds.at_least(limit))
        == best_answer(texts, t => t.size >= limit)
      expect described.has_length(Bounds.exactly(limit)) == best_answer(texts, t => t.size == limit)
    }

    for letters in words("abc", 0, 2) {
      expect described.uses_only(Alphabet.of(letters))
        == best_answer(texts, t => t.bytes.all(c => letters.has(c)))
    }
  }
}

// Whether some text of `a` starts as `b` does, and some text of it ends as `b` does.
fn has_ends_of(a: Listed, b: Listed) -> Bool {
  a.texts.any(t => t.starts_with(b.before)) and a.texts.any(t => t.ends_with(b.after))
}

test "two simple templates only may be equal if each can have the other's ends" {
  all = templates()
  for at, a in all {
    for b in all[at..] {
      answer = a.described.equals(b.described)
      if not has_ends_of(a, b) or not has_ends_of(b, a) { expect answer == :never }
      if a.described.has_length(b.described.length) == :never { expect answer == :never }
    }
  }
}

// Every character that's called possible is in one of the texts, and so is the longest length.
fn expect_tight(described: PartialText, texts: [Text]) {
  expect described.possible_chars() == Alphabet.of(texts.join(""))
  if described.length.max is some(most) { expect texts.any(t => t.size == most) }
}

test "a slice of a simple template has just the characters that it could" {
  for Listed { described, texts, .. } in templates() {
    for n in 0..6 {
      expect_tight(described.first(n), texts.map(t => "{t.first_bytes(n)}"))
      expect_tight(described.last(n), texts.map(t => "{t.last_bytes(n)}"))
      expect_tight(described.drop_first(n), texts.map(t => "{t[min(n, t.size)..]}"))
      expect_tight(described.drop_last(n), texts.map(t => "{t[..max(t.size - n, 0)]}"))
      for from in 0..6 {
        sliced = texts.map(t => "{t.slice(from, min(n, t.size)) else ""}")
        expect_tight(described.slice(from, n), sliced)
      }
    }
  }
}

test "trimming loses nothing of a template that it can't change" {
  letters = each("a", "b", "c", "ab", "bc", "x")
  chars = Alphabet.of(letters)
  for Listed { described, texts, .. } in templates() {
    keeps_start = texts.all(t => t.is_empty() or not letters.has(t[0]))
    keeps_end = texts.all(t => t.is_empty() or not letters.has(t[t.size - 1]))
    if keeps_start { expect described.trim_start(chars) == described }
    if keeps_end { expect described.trim_end(chars) == described }
    if keeps_start and keeps_end { expect described.trim(chars) == described }
  }
}

test "trimming keeps both ends of a widened template, less their padding" {
  letter = each("a", "b")
  chars = Alphabet.of(letter)
  for Listed { described, before, after, .. } in templates() {
    widened = partly.literal("{before}dddd{after}").widen(described)
    for trimmed in [widened.trim(chars), widened.trim_start(chars).trim_end(chars)] {
      expect trimmed.starts_with(partly.literal(before).trim(chars).beginning()) == :always
      expect trimmed.ends_with(partly.literal(after).trim(chars).ending()) == :always
    }
  }
}
