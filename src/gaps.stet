// Where a set of pairs leads across a gap, which is a stretch of characters that will be removed.

part of alphabet

// The characters of `start`, and each that can follow a gap that begins with one of them.
pub fn Pairs.reached_from(self, start: Alphabet, gap: Alphabet) -> Alphabet {
  // Each alphabet is only followed once, however many characters lead to it.
  var seen = Set<Size>(), found = List<Run>(), newest = copy start
  while not newest.is_empty() {
    var next = List<Run>()
    for place in @places_of(common(newest, gap)) {
      if seen.put(place) { next.extend(@alphabets[place].runs) }
    }

    found.extend(newest.runs)
    newest = merged(next)
  }

  merged(found)
}

// The places of these characters' followers.
fn Pairs.places_of(self, lefts: Alphabet) -> List<Size> {
  var places = List<Size>()
  for run in lefts.runs {
    from = @rows.partition_point(row => row.run.last < run.first)
    to = @rows.partition_point(row => row.run.first <= run.last)
    places.append(@rows[from..to].map(row => row.place))
  }

  places
}

// Each of `lefts`, and what can follow it either at once or after a gap.
pub fn Pairs.bridged(self, lefts: Alphabet, gap: Alphabet) -> Pairs {
  direct = @intersection(Pairs.across(lefts, Alphabet.everything()))
  var builder = Builder.new(), places = Map<Size, Size>()
  for row in direct.rows {
    place = places.get_or_insert_by(
      row.place,
      () => builder.place_of(@reached_from(direct.alphabets[row.place], gap)),
    )
    builder.add(row.run, place)
  }

  builder.finish()
}

// The characters that one of `rights` can follow.
pub fn Pairs.before(self, rights: Alphabet) -> Alphabet {
  leading = @intersection(Pairs.across(Alphabet.everything(), rights))
  merged(leading.rows.map(row => row.run))
}
