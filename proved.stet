// This file is only here for its proofs, and the package's users can't import it.
import ./partly { Alphabet, PartialText, TooLong }

// `settle` is proved for the steps that it's given. Nothing calls this function, so its `step`
// stands for any at all, even one that fails or looks into its description. All that's asked of it
// is that it describes what the real rounds did.
pub fn settle_any_loop(
  start: PartialText,
  step: pure fn(PartialText) -> PartialText fails TooLong,
) -> PartialText fails TooLong {
  claim terminates
  claim if succeeds {
    every history: List<List<Char>> {
      if history.size > 0
          and start.describes(history[0])
          and partly.rounds_fit(history, result, step(result)) {
        every text in history { result.describes(text) }
      }
    }
  }

  settled = partly.settle(start, step)
  next = step(settled)
  prove every history: List<List<Char>> {
    if history.size > 0
        and start.describes(history[0])
        and partly.rounds_fit(history, settled, next) {
      every text in history { settled.describes(text) }
    }
  } by {
    partly.every_round_fits(settled, next, history)
  }

  settled
}

// The README's advice for a loop that changes several texts: widen each until it covers its next
// value. Whatever the steps are, that ends, on descriptions that one more round doesn't leave.
pub fn settle_two(
  start_a: PartialText,
  start_b: PartialText,
  next_a: pure fn(PartialText, PartialText) -> PartialText,
  next_b: pure fn(PartialText, PartialText) -> PartialText,
) -> (PartialText, PartialText) {
  claim terminates
  claim result.0.covers(next_a(result.0, result.1)) and result.1.covers(next_b(result.0, result.1))
  claim every text: List<Char> {
    (not start_a.describes(text) or result.0.describes(text))
      and (not start_b.describes(text) or result.1.describes(text))
  }

  var a = copy start_a, b = copy start_b
  while not (a.covers(next_a(a, b)) and b.covers(next_b(a, b))) {
    decreases a.facts_left() + b.facts_left()

    (a, b) = (a.widen(next_a(a, b)), b.widen(next_b(a, b)))
  }

  (a, b)
}

// One real loop, with nothing assumed of its step. It appends a piece, and then cuts the text down
// to a limit.
pub fn settle_appending(start: PartialText, piece: PartialText, limit: Size) -> PartialText {
  claim every first: List<Char>, pieces: List<List<Char>> {
    if start.describes(first) and are_appended(first, pieces, piece, limit) {
      result.describes(after_rounds(first, pieces, limit))
    }
  }

  settled = partly.settle(start, text => text.followed_by(piece).first(limit))
  longer = settled.followed_by(piece)
  next = longer.first(limit)
  prove every text: List<Char> {
    if next.describes(text) { settled.describes(text) }
  }

  prove every first: List<Char>, pieces: List<List<Char>> {
    if start.describes(first) and are_appended(first, pieces, piece, limit) {
      settled.describes(after_rounds(first, pieces, limit))
    }
  } by {
    holds_after_rounds(settled, first, pieces, piece, limit)
  }

  settled
}

// The same loop under an `if` with no `else`, which has to keep its limit too.
pub fn settle_appending_or_not(start: PartialText, piece: PartialText, limit: Size) -> PartialText {
  claim if start.length.max is some(most) { result.is_at_most(max(most, limit)) }

  partly.settle(start, text => text.either(text.followed_by(piece).first(limit)))
}

// And with a branch that cleans the text, which doesn't lengthen it.
pub fn settle_appending_or_cleaning(
  start: PartialText,
  piece: PartialText,
  limit: Size,
  chars: Alphabet,
) -> PartialText {
  claim if start.length.max is some(most) { result.is_at_most(max(most, limit)) }

  partly.settle(start, text => text.remove(chars).either(text.followed_by(piece).first(limit)))
}

spec fn after_rounds(first: [Char], pieces: [List<Char>], limit: Size) -> [Char] {
  last = pieces.last() else return first
  partly.first_of(after_rounds(first, pieces[..pieces.size - 1], limit) + last, limit)
}

// Each piece fits its description, and no round makes a text that's too large to exist.
spec fn are_appended(first: [Char], pieces: [List<Char>], piece: PartialText, limit: Size) -> Bool {
  last = pieces.last() else return true
  earlier = pieces[..pieces.size - 1]
  are_appended(first, earlier, piece, limit)
    and piece.describes(last)
    and partly.fits_in_memory(after_rounds(first, earlier, limit) + last)
}

proof fn holds_after_rounds(
  settled: PartialText,
  first: [Char],
  pieces: [List<Char>],
  piece: PartialText,
  limit: Size,
) {
  require settled.describes(first), are_appended(first, pieces, piece, limit)
  require every text: List<Char>, last: List<Char> {
    if settled.describes(text) and piece.describes(last) and partly.fits_in_memory(text + last) {
      settled.describes(partly.first_of(text + last, limit))
    }
  }

  claim settled.describes(after_rounds(first, pieces, limit))

  if pieces.size > 0 {
    holds_after_rounds(settled, first, pieces[..pieces.size - 1], piece, limit)
  }
}
