// One step along a set of pairs, forward or backward.

part of alphabet

// The characters that can follow one of `lefts`.
pub fn Pairs.after(self, lefts: Alphabet) -> Alphabet {
  claim every b: Char {
    result.holds(b) == any a: Char { lefts.holds(a) and @holds(a, b) }
  }

  var seen = Set<Size>()
  @new_followers(lefts, edit seen)
}

// The characters that one of `rights` can follow.
pub fn Pairs.before(self, rights: Alphabet) -> Alphabet {
  claim every a: Char {
    result.holds(a) == any b: Char { @holds(a, b) and rights.holds(b) }
  }

  leading = @intersection(Pairs.across(Alphabet.everything(), rights))
  prove every row in leading.rows {
    every a: Char {
      if row.run.first <= rank_of(a) <= row.run.last {
        leading.holds(a, char_at(leading.alphabets[row.place].runs[0].first))
      }
    }
  }

  merged(leading.rows.map(row => row.run))
}

// The followers of these characters, apart from the alphabets at places that were already seen.
fn Pairs.new_followers(self, lefts: Alphabet, edit seen: Set<Size>) -> Alphabet {
  proved require every place in seen { place < @alphabets.size }
  claim every place in seen {
    place < @alphabets.size
      and ((old seen).has(place) or every c: Char {
        if @alphabets[place].holds(c) { result.holds(c) }
      })
  }

  claim every a: Char, b: Char {
    if lefts.holds(a) and @holds(a, b) {
      any place in seen { @alphabets[place].holds(b) }
    }
  }

  claim every b: Char {
    if result.holds(b) {
      any a: Char { lefts.holds(a) and @holds(a, b) }
    }
  }

  claim (old seen).size + Int(not result.runs.is_empty()) <= seen.size <= @alphabets.size

  var found = List<Run>()
  places = @places_of(lefts)
  for at, place in places {
    invariant every done in places[..at] { seen.has(done) }
    invariant every done in seen {
      done < @alphabets.size
        and ((old seen).has(done) or every c: Char {
          if @alphabets[done].holds(c) { spans(found, rank_of(c)) }
        })
    }

    invariant every b: Char {
      if spans(found, rank_of(b)) {
        any done in places { @alphabets[done].holds(b) }
      }
    }

    invariant (old seen).size + Int(not found.is_empty()) <= seen.size

    if seen.put(place) { found.extend(@alphabets[place].runs) }
  }

  proof pigeonhole_in_range(seen.keys(), place => place, 0, @alphabets.size)
  merged(found)
}

// The places of these characters' followers.
fn Pairs.places_of(self, lefts: Alphabet) -> List<Size> {
  claim every place in result { place < @alphabets.size }
  claim every row in @rows {
    every n: Rank {
      if row.run.first <= n <= row.run.last and spans(lefts.runs, n) { result.has(row.place) }
    }
  }

  claim every place in result { @follows_one_of(place, lefts) }

  var places = List<Size>()
  for at, run in lefts.runs {
    invariant every place in places { @follows_one_of(place, lefts) }
    invariant every place in places { place < @alphabets.size }
    invariant every row in @rows {
      every n: Rank {
        if row.run.first <= n <= row.run.last and spans(lefts.runs[..at], n) {
          places.has(row.place)
        }
      }
    }

    from = @rows.partition_point(row => row.run.last < run.first)
    to = @rows.partition_point(row => row.run.first <= run.last)
    prove every row in @rows[from..to] { @follows_one_of(row.place, lefts) } by {
      spec a = char_at(max(row.run.first, run.first))
      prove lefts.holds(a) and row.run.first <= rank_of(a) <= row.run.last
    }

    places.append(@rows[from..to].map(row => row.place))
  }

  places
}

// The alphabet at this place is the followers of one of `lefts`.
spec fn Pairs.follows_one_of(self, place: Size, lefts: Alphabet) -> Bool {
  any a: Char {
    lefts.holds(a) and any row in @rows {
      row.place == place and row.run.first <= rank_of(a) <= row.run.last
    }
  }
}
