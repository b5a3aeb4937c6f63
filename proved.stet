// This file is only here for its proofs, and the package's users can't import it.
import ./partly { PartialText }

// What `settle` claims is enough to cover every round of a real loop. This one appends a piece, and
// then cuts the text down to a limit.
pub fn settle_appending(start: PartialText, piece: PartialText, limit: Size) -> PartialText {
  claim every first: List<Char>, pieces: List<List<Char>> {
    if start.describes(first) and are_appended(first, pieces, piece, limit) {
      result.describes(after_rounds(first, pieces, limit))
    }
  }

  settled = partly.settle(start, text => text.followed_by(piece).first(limit))
  prove every first: List<Char>, pieces: List<List<Char>> {
    if start.describes(first) and are_appended(first, pieces, piece, limit) {
      settled.describes(after_rounds(first, pieces, limit))
    }
  } by {
    holds_after_rounds(settled, first, pieces, piece, limit)
  }

  settled
}

spec fn after_rounds(first: [Char], pieces: [List<Char>], limit: Size) -> [Char] {
  last = pieces.last() else return first
  partly.first_of(after_rounds(first, pieces[..pieces.size - 1], limit) + last, limit)
}

// Each piece fits its description, and no round makes a text that's too large to exist.
spec fn are_appended(first: [Char], pieces: [List<Char>], piece: PartialText, limit: Size) -> Bool {
  last = pieces.last() else return true
  earlier = pieces[..pieces.size - 1]
  are_appended(first, earlier, piece, limit)
    and piece.describes(last)
    and partly.fits_in_memory(after_rounds(first, earlier, limit) + last)
}

proof fn holds_after_rounds(
  settled: PartialText,
  first: [Char],
  pieces: [List<Char>],
  piece: PartialText,
  limit: Size,
) {
  require settled.describes(first), are_appended(first, pieces, piece, limit)
  require every text: List<Char>, last: List<Char> {
    if settled.describes(text) and piece.describes(last) and partly.fits_in_memory(text + last) {
      settled.describes(partly.first_of(text + last, limit))
    }
  }

  claim settled.describes(after_rounds(first, pieces, limit))

  if pieces.size > 0 {
    holds_after_rounds(settled, first, pieces[..pieces.size - 1], piece, limit)
  }
}
