// Where a set of pairs leads across a gap, which is a stretch of characters that will be removed.

part of alphabet

// The characters of `start`, and each that can follow a gap that begins with one of them.
pub fn Pairs.reached_from(self, start: Alphabet, gap: Alphabet) -> Alphabet {
  claim every c: Char {
    if start.holds(c) { result.holds(c) }
  }

  claim every a: Char, b: Char {
    if result.holds(a) and gap.holds(a) and @holds(a, b) { result.holds(b) }
  }

  claim terminates

  // Each alphabet is only followed once, however many characters lead to it.
  var seen = Set<Size>(), found = List<Run>(), newest = copy start
  while not newest.is_empty() {
    invariant every c: Char {
      if start.holds(c) { spans(found, rank_of(c)) or newest.holds(c) }
    }

    invariant every place in seen {
      place < @alphabets.size and every c: Char {
        if @alphabets[place].holds(c) { spans(found, rank_of(c)) or newest.holds(c) }
      }
    }

    invariant every a: Char, b: Char {
      if spans(found, rank_of(a)) and gap.holds(a) and @holds(a, b) {
        spans(found, rank_of(b)) or newest.holds(b)
      }
    }

    invariant seen.size <= @alphabets.size
    decreases @alphabets.size - seen.size + Int(not newest.runs.is_empty())

    found.extend(newest.runs)
    newest = @new_followers(common(newest, gap), edit seen)
  }

  merged(found)
}

// The followers of these characters, apart from the alphabets at places that were already seen.
fn Pairs.new_followers(self, lefts: Alphabet, edit seen: Set<Size>) -> Alphabet {
  proved require every place in seen { place < @alphabets.size }
  claim every place in seen {
    place < @alphabets.size
      and ((old seen).has(place) or every c: Char {
        if @alphabets[place].holds(c) { result.holds(c) }
      })
  }

  claim every a: Char, b: Char {
    if lefts.holds(a) and @holds(a, b) {
      any place in seen { @alphabets[place].holds(b) }
    }
  }

  claim (old seen).size + Int(not result.runs.is_empty()) <= seen.size <= @alphabets.size

  var found = List<Run>()
  places = @places_of(lefts)
  for at, place in places {
    invariant every done in places[..at] { seen.has(done) }
    invariant every done in seen {
      done < @alphabets.size
        and ((old seen).has(done) or every c: Char {
          if @alphabets[done].holds(c) { spans(found, rank_of(c)) }
        })
    }

    invariant (old seen).size + Int(not found.is_empty()) <= seen.size

    if seen.put(place) { found.extend(@alphabets[place].runs) }
  }

  proof pigeonhole_in_range(seen.keys(), place => place, 0, @alphabets.size)
  merged(found)
}

// The places of these characters' followers.
fn Pairs.places_of(self, lefts: Alphabet) -> List<Size> {
  claim every place in result { place < @alphabets.size }
  claim every row in @rows {
    every n: Rank {
      if row.run.first <= n <= row.run.last and spans(lefts.runs, n) { result.has(row.place) }
    }
  }

  var places = List<Size>()
  for at, run in lefts.runs {
    invariant every place in places { place < @alphabets.size }
    invariant every row in @rows {
      every n: Rank {
        if row.run.first <= n <= row.run.last and spans(lefts.runs[..at], n) {
          places.has(row.place)
        }
      }
    }

    from = @rows.partition_point(row => row.run.last < run.first)
    to = @rows.partition_point(row => row.run.first <= run.last)
    places.append(@rows[from..to].map(row => row.place))
  }

  places
}

// Each of `lefts`, and what can follow it either at once or after a gap.
pub fn Pairs.bridged(self, lefts: Alphabet, gap: Alphabet) -> Pairs {
  claim result.bridges(self, lefts, gap)

  direct = @intersection(Pairs.across(lefts, Alphabet.everything()))
  direct.with_followers(direct.alphabets.map(followers => @reached_from(followers, gap)))
}

// The same rows, with each alphabet replaced by the one at its place in `others`.
fn Pairs.with_followers(self, others: [Alphabet]) -> Pairs {
  proved require others.size == @alphabets.size
  claim every a: Char, b: Char { result.holds(a, b) == lists(@rows, others, rank_of(a), b) }

  var builder = Builder.new(), places = Map<Size, Size>()
  for at, row in @rows {
    invariant builder.ends_before(if at == 0 { 0 } else { @rows[at - 1].run.last + 1 })
    invariant every ours, place in places {
      ours < others.size
        and place < builder.alphabets.size
        and builder.alphabets[place] == others[ours]
    }

    invariant every n: Rank, c: Char { builder.lists(n, c) == lists(@rows[..at], others, n, c) }

    place = places.get_or_insert_by(row.place, () => builder.place_of(others[row.place]))
    builder.add(row.run, place)
  }

  builder.finish()
}

// The characters that can follow one of `lefts`.
pub fn Pairs.after(self, lefts: Alphabet) -> Alphabet {
  claim every a: Char, b: Char {
    if lefts.holds(a) and @holds(a, b) { result.holds(b) }
  }

  var seen = Set<Size>()
  @new_followers(lefts, edit seen)
}

// The characters that one of `rights` can follow.
pub fn Pairs.before(self, rights: Alphabet) -> Alphabet {
  claim every a: Char, b: Char {
    if @holds(a, b) and rights.holds(b) { result.holds(a) }
  }

  leading = @intersection(Pairs.across(Alphabet.everything(), rights))
  merged(leading.rows.map(row => row.run))
}

// A character that starts a gap in a real text leads to each character up to the one after it.
pub proof fn reached_across(pairs: Pairs, reached: Alphabet, gap: Alphabet, text: [Char], to: Int) {
  require 0 <= to < text.size, pairs.hold_for(text), reached.holds(text[0])
  require every at in 0..to { gap.holds(text[at]) }
  require every a: Char, b: Char {
    if reached.holds(a) and gap.holds(a) and pairs.holds(a, b) { reached.holds(b) }
  }

  claim reached.holds(text[to])

  if to > 0 { reached_across(pairs, reached, gap, text, to - 1) }
}

// So does the character before a gap.
pub proof fn bridged_across(
  pairs: Pairs,
  bridged: Pairs,
  lefts: Alphabet,
  gap: Alphabet,
  text: [Char],
  from: Int,
  to: Int,
) {
  require 0 <= from < to < text.size, pairs.hold_for(text), lefts.holds(text[from])
  require every at in from + 1..to { gap.holds(text[at]) }
  require bridged.bridges(pairs, lefts, gap)
  claim bridged.holds(text[from], text[to])

  if to > from + 1 {
    bridged_across(pairs, bridged, lefts, gap, text, from, to - 1)
  }
}

// It has each of `pairs` that starts with one of `lefts`, and each that those lead to across a gap.
pub spec fn Pairs.bridges(self, pairs: Pairs, lefts: Alphabet, gap: Alphabet) -> Bool {
  (every a: Char, b: Char {
    if lefts.holds(a) and pairs.holds(a, b) { @holds(a, b) }
  })
    and every a: Char, between: Char, b: Char {
      if @holds(a, between) and gap.holds(between) and pairs.holds(between, b) { @holds(a, b) }
    }
}
