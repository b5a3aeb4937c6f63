// Where a set of pairs leads across a gap, which is a stretch of characters that a removal or a
// trim takes out.
//
// The two searches differ because a Pairs only lists what follows each character. Going forward,
// `reached_from` looks that up, and only reads what it reaches, which matters as `bridged` calls it
// many times. Going backward, each step would have to read every row, and a long chain would take
// the square of its length. So `leading_to` first builds the reverse links, and searches those.

part of alphabet

// The characters of `start`, and each that can follow a gap that begins with one of them.
pub fn Pairs.reached_from(self, start: Alphabet, gap: Alphabet) -> Alphabet {
  claim every c: Char {
    if start.holds(c) { result.holds(c) }
  }

  claim every a: Char, b: Char {
    if result.holds(a) and gap.holds(a) and @holds(a, b) { result.holds(b) }
  }

  claim every closed: Alphabet {
    if (every first: Char {
      if start.holds(first) { closed.holds(first) }
    }) and @stay_within(closed, gap) {
      every c: Char {
        if result.holds(c) { closed.holds(c) }
      }
    }
  }

  claim terminates

  // Each alphabet is only followed once, however many characters lead to it.
  var seen = Set<Size>(), found = List<Run>(), newest = copy start
  while not newest.is_empty() {
    invariant every c: Char {
      if start.holds(c) { spans(found, rank_of(c)) or newest.holds(c) }
    }

    invariant every place in seen {
      place < @alphabets.size and every c: Char {
        if @alphabets[place].holds(c) { spans(found, rank_of(c)) or newest.holds(c) }
      }
    }

    invariant every a: Char, b: Char {
      if spans(found, rank_of(a)) and gap.holds(a) and @holds(a, b) {
        spans(found, rank_of(b)) or newest.holds(b)
      }
    }

    invariant every closed: Alphabet, c: Char {
      if (every first: Char {
        if start.holds(first) { closed.holds(first) }
      })
          and @stay_within(closed, gap)
          and (spans(found, rank_of(c)) or newest.holds(c)) {
        closed.holds(c)
      }
    }

    invariant seen.size <= @alphabets.size
    decreases @alphabets.size - seen.size + Int(not newest.runs.is_empty())

    found.extend(newest.runs)
    newest = @new_followers(common(newest, gap), edit seen)
  }

  merged(found)
}

// Adds to the pairs of `direct` those that they lead to across a gap.
pub fn Pairs.bridged(self, direct: Pairs, gap: Alphabet) -> Pairs {
  claim result.bridges(self, direct, gap)

  direct.with_followers(direct.alphabets.map(followers => @reached_from(followers, gap)))
}

// Like `bridged`, but with no search. All the characters that a gap can follow get the same
// followers, so it may add pairs that no chain leads to.
pub fn Pairs.bridged_roughly(self, direct: Pairs, gap: Alphabet) -> Pairs {
  proved require direct.are_among(self)
  claim result.bridges(self, direct, gap)

  before_gap = direct.before(gap)
  others = direct.starting_with(before_gap.complement())
  others.union(Pairs.across(before_gap, @after(before_gap.union(gap))))
}

// How many searches `bridged` has to make. It's one for each alphabet that leads into the gap.
pub fn Pairs.count_entries(self, gap: Alphabet) -> Size {
  @alphabets.count(followers => not common(followers, gap).is_empty())
}

// The most steps that one of those takes. It's one for each run of the gap's followers.
pub fn Pairs.count_steps_across(self, gap: Alphabet) -> i128 {
  var steps: i128 = 0
  for place in Set.of(@places_of(gap)) { steps += @alphabets[place].runs.size }
  steps
}

// The same rows, with each alphabet replaced by the one at its place in `others`.
fn Pairs.with_followers(self, others: [Alphabet]) -> Pairs {
  proved require others.size == @alphabets.size
  claim every a: Char, b: Char { result.holds(a, b) == lists(@rows, others, rank_of(a), b) }

  var builder = Builder.new(), places = Map<Size, Size>()
  for at, row in @rows {
    invariant builder.ends_before(if at == 0 { 0 } else { @rows[at - 1].run.last + 1 })
    invariant every ours, place in places {
      ours < others.size
        and place < builder.alphabets.size
        and builder.alphabets[place] == others[ours]
    }

    invariant every n: Rank, c: Char { builder.lists(n, c) == lists(@rows[..at], others, n, c) }

    place = places.get_or_insert_by(row.place, () => builder.place_of(others[row.place]))
    builder.add(row.run, place)
  }

  builder.finish()
}

// The characters that one of `rights` can follow, either at once or after a gap.
pub fn Pairs.leading_to(self, rights: Alphabet, gap: Alphabet) -> Alphabet {
  claim every a: Char, b: Char {
    if @holds(a, b) and (rights.holds(b) or (gap.holds(b) and result.holds(b))) { result.holds(a) }
  }

  claim terminates

  if rights.is_empty() { return Alphabet.empty() }

  // Each alphabet is linked to those with a character of the gap that it follows.
  var earlier = List.filled(@alphabets.size, List<Size>()), nearest = Set<Size>()
  for place, followers in @alphabets {
    invariant earlier.size == @alphabets.size
    invariant every places in earlier {
      every other in places { other < @alphabets.size }
    }

    invariant every other in nearest { other < @alphabets.size }
    invariant every other in 0..place {
      every c: Char {
        if @alphabets[other].holds(c) and rights.holds(c) { nearest.has(other) }
      }
    }

    invariant every other in 0..place {
      every row in @rows {
        every c: Char {
          if @alphabets[other].holds(c)
              and gap.holds(c)
              and row.run.first <= rank_of(c) <= row.run.last {
            earlier[row.place].has(other)
          }
        }
      }
    }

    later = @places_of(common(followers, gap))
    spec before = earlier
    for at, next in later {
      invariant earlier.size == @alphabets.size
      invariant every i in 0..earlier.size {
        every other: Size {
          earlier[i].has(other) == (before[i].has(other) or (other == place and later[..at].has(i)))
        }
      }

      earlier[next].push(place)
    }

    if not common(followers, rights).is_empty() { nearest.add(place) }
  }

  found = reachable(earlier, nearest)
  merged(@rows.filter(row => found.has(row.place)).map(row => row.run))
}

// The nodes that can be reached from those of `start`, given the ones that each leads to.
fn reachable(edges: [List<Size>], start: Set<Size>) -> Set<Size> {
  proved require every node in start { node < edges.size }
  proved require every targets in edges {
    every node in targets { node < edges.size }
  }

  claim result.has_all(start)
  claim every node in result {
    node < edges.size and every next in edges[node] { result.has(next) }
  }

  claim terminates

  var found = copy start, waiting = start.keys()
  proof pigeonhole_in_range(found.keys(), other => other, 0, edges.size)
  while waiting.pop() is some(node) {
    invariant found.size <= edges.size and found.has_all(start)
    invariant every other in waiting { found.has(other) }
    invariant every other in found {
      other < edges.size and (waiting.has(other) or every next in edges[other] { found.has(next) })
    }

    decreases edges.size - found.size + waiting.size

    spec (was_found, was_waiting) = (found, waiting)
    for at, next in edges[node] {
      invariant found.size - was_found.size == waiting.size - was_waiting.size
      invariant every other: Size {
        found.has(other) == (was_found.has(other) or edges[node][..at].has(other))
      }

      invariant every other: Size {
        waiting.has(other)
          == (was_waiting.has(other) or (found.has(other) and not was_found.has(other)))
      }

      if found.put(next) { waiting.push(next) }
    }

    proof pigeonhole_in_range(found.keys(), other => other, 0, edges.size)
  }

  found
}

// A character that starts a gap in a real text leads to each character up to the one after it.
pub proof fn reached_across(pairs: Pairs, reached: Alphabet, gap: Alphabet, text: [Char], to: Int) {
  require 0 <= to < text.size, pairs.hold_for(text), reached.holds(text[0])
  require every at in 0..to { gap.holds(text[at]) }
  require every a: Char, b: Char {
    if reached.holds(a) and gap.holds(a) and pairs.holds(a, b) { reached.holds(b) }
  }

  claim reached.holds(text[to])

  if to > 0 { reached_across(pairs, reached, gap, text, to - 1) }
}

// So does the character before a gap.
pub proof fn bridged_across(
  pairs: Pairs,
  bridged: Pairs,
  direct: Pairs,
  gap: Alphabet,
  text: [Char],
  from: Int,
  to: Int,
) {
  require 0 <= from < to < text.size, pairs.hold_for(text), direct.holds(text[from], text[from + 1])
  require every at in from + 1..to { gap.holds(text[at]) }
  require bridged.bridges(pairs, direct, gap)
  claim bridged.holds(text[from], text[to])

  if to > from + 1 {
    bridged_across(pairs, bridged, direct, gap, text, from, to - 1)
  }
}

// Each character before a gap that ends a real text leads to the last one.
pub proof fn led_across(pairs: Pairs, leading: Alphabet, gap: Alphabet, text: [Char], from: Int) {
  require 0 <= from < text.size - 1, pairs.hold_for(text), leading.holds(text[text.size - 2])
  require every at in from + 1..text.size { gap.holds(text[at]) }
  require every a: Char, b: Char {
    if pairs.holds(a, b) and gap.holds(b) and leading.holds(b) { leading.holds(a) }
  }

  claim leading.holds(text[from])

  if from < text.size - 2 { led_across(pairs, leading, gap, text, from + 1) }
}

// No pair leads out of `closed` from a character of the gap.
pub spec fn Pairs.stay_within(self, closed: Alphabet, gap: Alphabet) -> Bool {
  every a: Char, b: Char {
    if closed.holds(a) and gap.holds(a) and @holds(a, b) { closed.holds(b) }
  }
}

// It has each pair of `direct`, and each that `pairs` lead to from those across a gap.
pub spec fn Pairs.bridges(self, pairs: Pairs, direct: Pairs, gap: Alphabet) -> Bool {
  direct.are_among(self) and every a: Char, between: Char, b: Char {
    if @holds(a, between) and gap.holds(between) and pairs.holds(between, b) { @holds(a, b) }
  }
}
