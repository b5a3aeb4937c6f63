// Generated programs, which run twice: on descriptions, and on real texts with std's own
// operations.
import partly { Alphabet, Bounds, PartialText }

// There are few letters, so that texts often share their ends.
pub table Letter | text: Str {
  a              | "a"
  b              | "b"
  space          | " "
  accent         | "é"
}

pub table Padding | text: Str {
  spaces          | " "
  spaces_and_a    | " a"
  b_and_accent    | "bé"
  nothing         | ""
  every_letter    | "ab é"
}

pub fn all_letters() -> List<Text> { Letter.all.map(letter => letter.text) }
pub fn Padding.letters(self) -> List<Text> { @text.char_list().map(c => "{c}") }

pub type Word = List<Letter> where it.size <= 4
pub type Few = Int where 0 <= it <= 2
pub type Position = Int where 0 <= it <= 10

pub type Piece = known(Word) | unknown(Few, Few?, Letter, Letter)

// A piece between two literals. Most of the hard cases need both ends and a middle.
pub data Operand { before: Word, piece: Piece, after: Word }

pub type Step =
  | append(Operand)
  | prepend(Operand)
  | either(Operand)
  | widen(Operand)
  | widen_other(Operand)
  | repeat(Few, Few?)
  | slice(Position, Position)
  | first(Position)
  | last(Position)
  | drop_first(Position)
  | drop_last(Position)
  | trim
  | trim_both(Padding)
  | trim_start(Padding)
  | trim_end(Padding)
  | remove(Padding)

pub type Steps = List<Step> where it.size <= 6

// A description, and some of the real texts that it has to cover.
pub data Sample { described: PartialText, texts: List<Text> }

const most_texts = 60

// Keeps an even spread of the texts, since their number multiplies at each step.
pub fn sample(described: PartialText, texts: [Text]) -> Sample {
  distinct = Set.of(texts).keys()
  count = min(distinct.size, most_texts)
  Sample { described, texts: List.filled_by(count, i => distinct[i * distinct.size / count]) }
}

pub fn spell(word: Word) -> Text { word.map(letter => letter.text).join("") }

fn bounds_of(least: Few, extra: Few?) -> Bounds {
  Bounds { min: least, max: if extra is some(more) { least + more } else { none } }
}

// Each of `lefts`, followed by each of `rights`.
pub fn all_joins(lefts: [Text], rights: [Text]) -> List<Text> {
  lefts.flat_map(left => rights.map(right => "{left}{right}"))
}

// The characters whose positions are in from..to.
pub fn cut(text: Str, from: Int, to: Int) -> Text {
  var kept = ""
  for at, c in text.char_list() {
    if from <= at < to { kept.push_char(c) }
  }

  kept
}

// std only trims by sets of ASCII, so these take off one character at a time.
fn strip_start(text: Str, padding: Padding) -> Text {
  for c in padding.text.chars {
    if text.strip_prefix("{c}") is some(rest) { return strip_start(rest, padding) }
  }

  text
}

fn strip_end(text: Str, padding: Padding) -> Text {
  for c in padding.text.chars {
    if text.strip_suffix("{c}") is some(rest) { return strip_end(rest, padding) }
  }

  text
}

pub fn without(text: Str, padding: Padding) -> Text {
  var left = "{text}"
  for c in padding.text.chars { left = left.replace("{c}", "") }
  left
}

pub fn piece_sample(piece: Piece) -> Sample {
  match piece {
    :known(word) => sample(partly.literal(spell(word)), [spell(word)])
    :unknown(least, extra, x, y) => {
      var texts = List<Text>(), of_size: List<Text> = [""]
      for size in 0..=least + (extra else 3) {
        if size >= least { texts.extend(of_size) }
        of_size = all_joins(of_size, [x.text, y.text])
      }

      sample(partly.unknown(bounds_of(least, extra), Alphabet.of(spell([x, y]))), texts)
    }
  }
}

pub fn operand_sample(operand: Operand) -> Sample {
  before = spell(operand.before)
  after = spell(operand.after)
  piece = piece_sample(operand.piece)
  described = partly.join([partly.literal(before), piece.described, partly.literal(after)])
  sample(described, piece.texts.map(text => "{before}{text}{after}"))
}

pub fn joined(a: Sample, b: Sample) -> Sample {
  sample(a.described.followed_by(b.described), all_joins(a.texts, b.texts))
}

pub fn widened(now: Sample, next: Sample) -> Sample {
  sample(now.described.widen(next.described), now.texts + next.texts)
}

pub fn after_step(now: Sample, step: Step) -> Sample {
  match step {
    :append(operand) => joined(now, operand_sample(operand))
    :prepend(operand) => joined(operand_sample(operand), now)
    :either(operand) => {
      other = operand_sample(operand)
      sample(now.described.either(other.described), now.texts + other.texts)
    }
    :widen(operand) => widened(now, operand_sample(operand))
    :widen_other(operand) => widened(operand_sample(operand), now)
    :repeat(least, extra) => {
      counts = List.filled_by((extra else 2) + 1, more => least + more)
      texts = now.texts.flat_map(text => counts.map(n => text.repeat(n)))
      sample(now.described.repeat(bounds_of(least, extra)), texts)
    }
    :slice(from, to) => sample(now.described.slice(from, to), now.texts.map(t => cut(t, from, to)))
    :first(n) => sample(now.described.first(n), now.texts.map(t => cut(t, 0, n)))
    :last(n) =>
      sample(now.described.last(n), now.texts.map(t => cut(t, t.char_count() - n, t.size)))
    :drop_first(n) => sample(now.described.drop_first(n), now.texts.map(t => cut(t, n, t.size)))
    :drop_last(n) => {
      sample(now.described.drop_last(n), now.texts.map(t => cut(t, 0, t.char_count() - n)))
    }
    :trim => sample(now.described.trim(), now.texts.map(t => "{t.trim()}"))
    :trim_both(padding) => {
      texts = now.texts.map(t => strip_end(strip_start(t, padding), padding))
      sample(now.described.trim(Alphabet.of(padding.text)), texts)
    }
    :trim_start(padding) => {
      texts = now.texts.map(t => strip_start(t, padding))
      sample(now.described.trim_start(Alphabet.of(padding.text)), texts)
    }
    :trim_end(padding) => {
      texts = now.texts.map(t => strip_end(t, padding))
      sample(now.described.trim_end(Alphabet.of(padding.text)), texts)
    }
    :remove(padding) => {
      texts = now.texts.map(t => without(t, padding))
      sample(now.described.remove(Alphabet.of(padding.text)), texts)
    }
  }
}

pub fn after_steps(start: Sample, steps: [Step]) -> Sample {
  var now = copy start
  for step in steps { now = after_step(now, step) }
  now
}

pub fn final_sample(start: Operand, steps: Steps) -> Sample {
  after_steps(operand_sample(start), steps)
}
