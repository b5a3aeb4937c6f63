// What `remove` forgets of a text with thousands of different characters, to stay quick. It only
// forgets that some pairs are ruled out, in the two ways here. README.md gives both under Cost.

part of partly

// A text is large if its pairs take more rows than this. A row is a run of consecutive characters
// that have the same followers, so a text with no more different characters than this never is.
const most_small_rows = 2000

// The most work that's spent on bridging a large text's gaps exactly. It counts the searches times
// the steps of each. That's never more than README.md's product: the kept characters that a removed
// one can follow, times the pairs that start with a removed one.
const most_bridging_steps = 1_000_000

fn is_large(pairs: Pairs) -> Bool { pairs.count_rows() > most_small_rows }

// Bridges a gap exactly, unless the text is large and that's too much work.
fn bridged_affordably(had: Pairs, direct: Pairs, gap: Alphabet) -> Pairs {
  proved require direct.are_among(had)
  claim result.bridges(had, direct, gap)

  if is_large(had) {
    searches = direct.count_entries(gap)
    if searches > 0 and had.count_steps_across(gap) > most_bridging_steps / searches {
      return had.bridged_roughly(direct, gap)
    }
  }

  had.bridged(direct, gap)
}

// Like `placed_pairs`, unless the text that `had` these pairs is large. Then its followers keep the
// removed characters, or a choice with the uncleaned text would add a different few to each row's
// copy of thousands.
fn PartialText.placed_affordably(self, take pairs: Pairs, had: Pairs) -> Pairs {
  claim every text: List<Char> {
    if @describes(text) and (old pairs).hold_for(text) { result.hold_for(text) }
  }

  if is_large(had) { pairs } else { @placed_pairs(pairs) }
}
