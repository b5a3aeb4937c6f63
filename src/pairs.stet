// Sets of pairs of characters, such as those that may stand side by side in a text.

part of alphabet

// The characters of a run that have the same followers, which are at `place` in a list of
// alphabets.
data Row { run: Run, place: Size }

// Rows share their alphabets, or every pair of an alphabet would cost the square of its runs. The
// first alphabet is empty, and stands for the characters that have no row. No alphabet is there
// twice, they're in the order of their first rows, and rows that can be one are. So equal sets have
// equal fields.
pub type Pairs { rows: Frozen<List<Row>>, alphabets: Frozen<List<Alphabet>> }
  claim is_table(@rows, @alphabets)

pub Pairs is Equal

pub fn Pairs.empty() -> Pairs {
  claim every a: Char, b: Char { not result.holds(a, b) }

  Builder.new().finish()
}

// Each character of `lefts`, followed by each of `rights`.
pub fn Pairs.across(lefts: Alphabet, rights: Alphabet) -> Pairs {
  claim every a: Char, b: Char { result.holds(a, b) == (lefts.holds(a) and rights.holds(b)) }

  if lefts.is_empty() or rights.is_empty() { return Pairs.empty() }
  rows = lefts.runs.map(run => Row { run, place: 1 })
  Pairs { rows: Frozen.of(rows), alphabets: Frozen.of([Alphabet.empty(), rights]) }
}

// The characters that stand side by side in a text.
pub fn Pairs.of_chars(text: [Char]) -> Pairs {
  claim every a: Char, b: Char { result.holds(a, b) == has_pair(text, a, b) }

  var seen = Set<(Char, Char)>(), followers = Map<Char, List<Char>>()
  for at in 1..text.size {
    invariant every x: Char, y: Char { seen.has((x, y)) == has_pair(text.first_items(at), x, y) }
    invariant every x: Char, y: Char {
      seen.has((x, y)) == (followers.get(x) is some(after) and after.has(y))
    }

    (a, b) = (text[at - 1], text[at])
    if seen.put((a, b)) { followers.get_or_insert(a, []).push(b) }
  }

  var builder = Builder.new()
  lefts = followers.keys().sorted()
  for at, c in lefts {
    invariant builder.ends_before(if at == 0 { 0 } else { rank_of(lefts[at - 1]) + 1 })
    invariant every x: Char, y: Char {
      builder.lists(rank_of(x), y) == (lefts[..at].has(x) and seen.has((x, y)))
    }

    place = builder.place_of(Alphabet.of_chars(followers[c]))
    builder.add(Run { first: rank_of(c), last: rank_of(c) }, place)
  }

  builder.finish()
}

pub fn Pairs.has(self, a: Char, b: Char) -> Bool {
  claim result == @holds(a, b)

  @alphabets[@row_from(rank_of(a)).place].has(b)
}

fn Pairs.is_empty(self) -> Bool {
  claim result == every a: Char, b: Char { not @holds(a, b) }

  prove if @rows.first() is some(row) {
    @holds(char_at(row.run.first), char_at(@alphabets[row.place].runs[0].first))
  }

  @rows.is_empty()
}

pub fn Pairs.union(self, other: Pairs) -> Pairs {
  claim every a: Char, b: Char { result.holds(a, b) == (@holds(a, b) or other.holds(a, b)) }

  if other.is_empty() or other == self { return self }
  if @is_empty() { other } else { @combined(other, :union) }
}

pub fn Pairs.intersection(self, other: Pairs) -> Pairs {
  claim every a: Char, b: Char { result.holds(a, b) == (@holds(a, b) and other.holds(a, b)) }

  @combined(other, :intersection)
}

// The pairs whose first character is one of `lefts`.
pub fn Pairs.starting_with(self, lefts: Alphabet) -> Pairs {
  claim every a: Char, b: Char { result.holds(a, b) == (@holds(a, b) and lefts.holds(a)) }

  @intersection(Pairs.across(lefts, Alphabet.everything()))
}

pub fn Pairs.count_rows(self) -> Size { @rows.size }

// Whether it has every pair that `other` has.
pub fn Pairs.covers(self, other: Pairs) -> Bool {
  claim result == every a: Char, b: Char {
    if other.holds(a, b) { @holds(a, b) }
  }

  if other == self { return true }

  // It stops at the first pair that's missing. Listing them all could take the square of the rows.
  var compared = Set<(Size, Size)>(), next = 0
  while next < rank_count {
    invariant every key in compared {
      key.0 < @alphabets.size and key.1 < other.alphabets.size and every c: Char {
        if other.alphabets[key.1].holds(c) { @alphabets[key.0].holds(c) }
      }
    }

    invariant every n: Rank, c: Char {
      if n < next and lists(other.rows, other.alphabets, n, c) { lists(@rows, @alphabets, n, c) }
    }

    decreases rank_count - next

    (ours, theirs) = (@row_from(next), other.row_from(next))
    needed = other.alphabets[theirs.place]
    if compared.put((ours.place, theirs.place))
        and not common(@alphabets[ours.place], needed).covers(needed) {
      prove any c: Char {
        other.holds(char_at(next), c) and not @holds(char_at(next), c)
      }

      return false
    }

    next = min(ours.run.last, theirs.run.last) + 1
  }

  true
}

type Combination = union | intersection

fn Pairs.combined(self, other: Pairs, how: Combination) -> Pairs {
  claim every a: Char, b: Char {
    result.holds(a, b) == how.keeps(@holds(a, b), other.holds(a, b))
  }

  // Many rows have the same two alphabets, which are only combined once.
  var builder = Builder.new(), places = Map<(Size, Size), Size>(), next = 0
  while next < rank_count {
    // The rows are added in order.
    invariant builder.ends_before(next)
    invariant every key, place in places {
      key.0 < @alphabets.size
        and key.1 < other.alphabets.size
        and place < builder.alphabets.size
        and every c: Char {
          builder.alphabets[place].holds(c)
            == how.keeps(@alphabets[key.0].holds(c), other.alphabets[key.1].holds(c))
        }
    }

    invariant every n: Rank, c: Char {
      builder.lists(n, c)
        == (n < next
          and how.keeps(lists(@rows, @alphabets, n, c), lists(other.rows, other.alphabets, n, c)))
    }

    decreases rank_count - next

    (ours, theirs) = (@row_from(next), other.row_from(next))
    place = places.get_or_insert_by((ours.place, theirs.place), () => {
      builder.place_of(combine(@alphabets[ours.place], other.alphabets[theirs.place], how))
    })

    last = min(ours.run.last, theirs.run.last)
    builder.add(Run { first: next, last }, place)
    next = last + 1
  }

  builder.finish()
}

fn combine(a: Alphabet, b: Alphabet, how: Combination) -> Alphabet {
  claim every c: Char { result.holds(c) == how.keeps(a.holds(c), b.holds(c)) }

  match how {
    :union => a.union(b)
    :intersection => common(a, b)
  }
}

// The characters from `first` on that have the same followers as it has.
fn Pairs.row_from(self, first: Rank) -> Row {
  claim result.run.first == first and result.place < @alphabets.size
  claim every n: Rank, c: Char {
    if first <= n <= result.run.last {
      lists(@rows, @alphabets, n, c) == @alphabets[result.place].holds(c)
    }
  }

  at = @rows.partition_point(row => row.run.last < first)
  row = @rows.get(at) else return Row { run: Run { first, last: rank_count - 1 }, place: 0 }
  if first < row.run.first {
    return Row { run: Run { first, last: row.run.first - 1 }, place: 0 }
  }

  Row { run: Run { first, last: row.run.last }, place: row.place }
}

// Takes rows in order. It keeps each alphabet once, and joins the rows that can be one.
type Builder { rows: List<Row>, alphabets: List<Alphabet>, places: Map<List<Run>, Size> }
  claim is_table(@rows, @alphabets)
  claim every runs, place in @places { place < @alphabets.size and @alphabets[place].runs == runs }

fn Builder.new() -> Builder {
  Builder { rows: [], alphabets: [Alphabet.empty()], places: Map() }
}

fn Builder.place_of(edit self, take followers: Alphabet) -> Size {
  claim @rows == old @rows and @alphabets.starts_with(old @alphabets)
  claim result < @alphabets.size and @alphabets[result] == old followers
  claim every n: Rank, c: Char { @lists(n, c) == (old self).lists(n, c) }

  if followers.is_empty() { return 0 }
  if @places.get(followers.runs) is some(place) { return place }
  @places[followers.runs] = @alphabets.size
  @alphabets.push(followers)
  @alphabets.size - 1
}

fn Builder.add(edit self, run: Run, place: Size) {
  proved require @ends_before(run.first) and place < @alphabets.size
  claim @ends_before(run.last + 1) and @alphabets == old @alphabets
  claim every n: Rank, c: Char {
    @lists(n, c)
      == ((old self).lists(n, c) or (run.first <= n <= run.last and @alphabets[place].holds(c)))
  }

  if place == 0 { return }
  if @rows.last() is some(top) and top.place == place and top.run.last + 1 == run.first {
    @rows[@rows.size - 1] = Row { run: Run { first: top.run.first, last: run.last }, place }
  } else {
    @rows.push(Row { run, place })
  }
}

fn Builder.finish(take self) -> Pairs {
  Pairs { rows: Frozen.of(@rows), alphabets: Frozen.of(@alphabets) }
}

// What `has` answers. The other modules' claims are written in terms of this.
pub spec fn Pairs.holds(self, a: Char, b: Char) -> Bool {
  opaque
  lists(@rows, @alphabets, rank_of(a), b)
}

// It has each pair of the text.
pub spec fn Pairs.hold_for(self, text: [Char]) -> Bool {
  every at in 1..text.size { @holds(text[at - 1], text[at]) }
}

pub spec fn Pairs.are_among(self, other: Pairs) -> Bool {
  every a: Char, b: Char {
    if @holds(a, b) { other.holds(a, b) }
  }
}

// Somewhere in the text, b comes straight after a.
pub spec fn has_pair(text: [Char], a: Char, b: Char) -> Bool {
  any at in 1..text.size { text[at - 1] == a and text[at] == b }
}

spec fn lists(rows: [Row], alphabets: [Alphabet], rank: Int, follower: Char) -> Bool {
  any row in rows {
    row.run.first <= rank <= row.run.last
      and row.place < alphabets.size
      and alphabets[row.place].holds(follower)
  }
}

spec fn is_table(rows: [Row], alphabets: [Alphabet]) -> Bool {
  alphabets.size > 0
    and (every at, followers in alphabets { followers.runs.is_empty() == (at == 0) })
    and (every row in rows { 0 < row.place < alphabets.size })
    and every j in 0..rows.size {
      every i in 0..j { rows[i].run.last < rows[j].run.first }
    }
}

spec fn Builder.lists(self, rank: Int, follower: Char) -> Bool {
  lists(@rows, @alphabets, rank, follower)
}

spec fn Builder.ends_before(self, rank: Int) -> Bool {
  every row in @rows { row.run.last < rank }
}

// Whether the combination has something, given whether each of the two sets has it.
spec fn Combination.keeps(self, in_first: Bool, in_second: Bool) -> Bool {
  match self {
    :union => in_first or in_second
    :intersection => in_first and in_second
  }
}

// How many pairs aren't in the set.
pub spec fn Pairs.count_left_out(self) -> Int {
  opaque

  claim 0 <= result <= rank_count * rank_count

  @left_out_below(rank_count)
}

spec fn Pairs.left_out_below(self, end: Int) -> Int {
  claim 0 <= result <= max(end, 0) * rank_count

  if end <= 0 { return 0 }
  @left_out_below(end - 1) + @followers_of(end - 1).count_left_out()
}

spec fn Pairs.followers_of(self, rank: Int) -> Alphabet {
  opaque

  claim every c: Char { result.holds(c) == lists(@rows, @alphabets, rank, c) }

  at = @rows.find_where(row => row.run.first <= rank <= row.run.last) else return @alphabets[0]
  @alphabets[@rows[at].place]
}

// A set of pairs can't grow forever.
pub proof fn more_pairs_leave_fewer_out(before: Pairs, after: Pairs) {
  require every a: Char, b: Char {
    if before.holds(a, b) { after.holds(a, b) }
  }

  claim after.count_left_out() <= before.count_left_out()
  claim every a: Char, b: Char {
    if after.holds(a, b) and not before.holds(a, b) {
      after.count_left_out() < before.count_left_out()
    }
  }

  fewer_left_out_below(before, after, rank_count)
}

proof fn fewer_left_out_below(before: Pairs, after: Pairs, end: Int) {
  require 0 <= end <= rank_count
  require every a: Char, b: Char {
    if before.holds(a, b) { after.holds(a, b) }
  }

  claim after.left_out_below(end) <= before.left_out_below(end)
  claim every a: Char, b: Char {
    if rank_of(a) < end and after.holds(a, b) and not before.holds(a, b) {
      after.left_out_below(end) < before.left_out_below(end)
    }
  }

  if end > 0 {
    prove every b: Char {
      before.holds(char_at(end - 1), b) == before.followers_of(end - 1).holds(b)
        and after.holds(char_at(end - 1), b) == after.followers_of(end - 1).holds(b)
    }

    growing_leaves_fewer_out(before.followers_of(end - 1), after.followers_of(end - 1))
    fewer_left_out_below(before, after, end - 1)
  }
}
