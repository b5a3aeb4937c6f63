// Sets of characters. One is kept as runs of neighbors, so a large one costs no more than a small.

part pairs, followers, gaps

// A character's rank is its place among all characters. That's its code point, less the surrogates
// below it, so every rank belongs to a character and no run can be hollow.
const first_surrogate = 0xd800
const surrogate_count = 0x800
const rank_count = 0x11_0000 - surrogate_count

type Rank = Int where 0 <= it < rank_count

// Both ends are included.
data Run { first: Rank, last: Rank } where first <= last

pub type Alphabet { runs: List<Run> }
  claim are_apart(@runs)

pub Alphabet is Equal

pub data BackwardRange { first: Char, last: Char }

BackwardRange is Shown {
  fn text(self) -> Text { "{escaped(@first)} comes after {escaped(@last)}" }
}

// It's shown as in a regular expression: [0-9a-f], or [^/] if it has the very last character.
pub Alphabet is Shown {
  fn text(self) -> Text {
    claim is_one_safe_line(result)

    if not @has(char_at(rank_count - 1)) { return "[{listed(@runs)}]" }
    "[^{listed(@complement().runs)}]"
  }
}

// The characters that are in a text.
pub fn Alphabet.of(text: Str) -> Alphabet {
  claim every c: Char { result.holds(c) == text.char_list().has(c) }

  Alphabet.of_chars(text.char_list())
}

pub fn Alphabet.of_chars(chars: [Char]) -> Alphabet {
  claim every c: Char { result.holds(c) == chars.has(c) }

  merged(chars.map(c => Run { first: rank_of(c), last: rank_of(c) }))
}

// Both ends are included.
pub fn Alphabet.range(first: Char, last: Char) -> Alphabet fails BackwardRange {
  claim fails == (first > last)
  claim if succeeds {
    every c: Char { result.holds(c) == (first <= c <= last) }
  }

  if first > last { fail BackwardRange { first, last } }
  Alphabet { runs: [Run { first: rank_of(first), last: rank_of(last) }] }
}

pub fn Alphabet.empty() -> Alphabet {
  claim every c: Char { not result.holds(c) }

  Alphabet { runs: [] }
}

pub fn Alphabet.everything() -> Alphabet {
  claim every c: Char { result.holds(c) }

  Alphabet { runs: [Run { first: 0, last: rank_count - 1 }] }
}

pub fn Alphabet.has(self, c: Char) -> Bool {
  claim result == @holds(c)

  rank = rank_of(c)
  at = @runs.partition_point(run => run.last < rank)
  at < @runs.size and @runs[at].first <= rank
}

pub fn Alphabet.is_empty(self) -> Bool {
  claim result == every c: Char { not @holds(c) }

  prove if @runs.size > 0 { @holds(char_at(@runs[0].first)) }
  @runs.is_empty()
}

pub fn Alphabet.union(self, other: Alphabet) -> Alphabet {
  claim every c: Char { result.holds(c) == (@holds(c) or other.holds(c)) }

  if other.runs.is_empty() or other == self { return self }
  merged((copy @runs) + (copy other.runs))
}

// All the other characters.
pub fn Alphabet.complement(self) -> Alphabet {
  claim every c: Char { result.holds(c) == not @holds(c) }

  var missing = List<Run>(), next = 0
  for at, run in @runs {
    invariant next == if at == 0 { 0 } else { @runs[at - 1].last + 1 }
    invariant every n: Rank { spans(missing, n) == (n < next and not spans(@runs, n)) }

    if next < run.first { missing.push(Run { first: next, last: run.first - 1 }) }
    next = run.last + 1
  }

  if next < rank_count { missing.push(Run { first: next, last: rank_count - 1 }) }
  Alphabet { runs: missing }
}

pub fn Alphabet.without(self, other: Alphabet) -> Alphabet {
  claim every c: Char { result.holds(c) == (@holds(c) and not other.holds(c)) }

  @complement().union(other).complement()
}

// Whether it has every character that `other` has.
pub fn Alphabet.covers(self, other: Alphabet) -> Bool {
  claim result == every c: Char {
    if other.holds(c) { @holds(c) }
  }

  other.runs.is_empty() or other == self or other.without(self).is_empty()
}

// Whether some character is in both.
pub fn Alphabet.overlaps(self, other: Alphabet) -> Bool {
  claim result == any c: Char { @holds(c) and other.holds(c) }

  not @complement().covers(other)
}

// `common` and `lowest` aren't methods, since the package exports Alphabet with every `pub` method,
// and these are only for its own use. `internal` would hide them from partly.stet and its parts
// too.

// The characters that are in both. It's quick if either is small, however large the other is.
pub fn common(a: Alphabet, b: Alphabet) -> Alphabet {
  claim every c: Char { result.holds(c) == (a.holds(c) and b.holds(c)) }

  (few, many) = if a.runs.size <= b.runs.size {
    (a.runs[..], b.runs[..])
  } else {
    (b.runs[..], a.runs[..])
  }

  var found = List<Run>()
  for at, run in few {
    invariant every n: Rank { spans(found, n) == (spans(few[..at], n) and spans(many, n)) }

    found.append(clipped(many, run))
  }

  merged(found)
}

// The first of an alphabet's characters.
pub fn lowest(chars: Alphabet) -> Char? {
  claim if result is some(c) { chars.holds(c) } else { chars.is_empty() }

  run = try chars.runs.first()
  char_at(run.first)
}

// The parts of these runs that are within `limits`.
fn clipped(runs: [Run], limits: Run) -> List<Run> {
  proved require are_apart(runs)
  claim every n: Rank {
    spans(result, n) == (spans(runs, n) and limits.first <= n <= limits.last)
  }

  from = runs.partition_point(run => run.last < limits.first)
  to = runs.partition_point(run => run.first <= limits.last)
  runs[from..to].map(run => Run {
    first: max(run.first, limits.first),
    last: min(run.last, limits.last),
  })
}

// Joins the runs that overlap or touch.
fn merged(take runs: List<Run>) -> Alphabet {
  claim every n: Rank { spans(result.runs, n) == spans(old runs, n) }

  runs.sort_by_int(run => run.first)
  var joined = List<Run>()
  for at, run in runs {
    // The runs come in order, so only the last one that was kept can touch the next.
    invariant are_apart(joined)
    invariant every n: Rank { spans(joined, n) == spans(runs[..at], n) }

    if joined.last() is some(top) and run.first <= top.last + 1 {
      joined[joined.size - 1] = Run { first: top.first, last: max(top.last, run.last) }
    } else {
      joined.push(run)
    }
  }

  Alphabet { runs: joined }
}

fn rank_of(c: Char) -> Rank {
  if Int(c) < first_surrogate { Int(c) } else { Int(c) - surrogate_count }
}

fn char_at(rank: Rank) -> Char {
  claim rank_of(result) == rank

  code = if rank < first_surrogate { rank } else { rank + surrogate_count }
  Char.of(u32(code)) else panic("every rank belongs to a character")
}

fn listed(runs: [Run]) -> Text {
  claim is_one_safe_line(result)

  var text = ""
  for run in runs {
    text.add(escaped(char_at(run.first)))
    if run.last > run.first + 1 { text.add("-") }
    if run.last > run.first { text.add(escaped(char_at(run.last))) }
  }

  text
}

fn escaped(c: Char) -> Text {
  claim is_one_safe_line(result)

  if c is '\\' | '[' | ']' | '^' | '-' { return "\\{c}" }
  control_escape(c) else "{c}"
}

// What to print in place of a character that could break a line or control a terminal.
pub fn control_escape(c: Char) -> Text? {
  claim is_one_safe_line(result else "{c}")

  if c < ' ' or c.is_unsafe_to_print() { "\\u\{{Int(c).hex(4)}}" } else { none }
}

// It has no control character, line separator or mark that changes the direction of text.
pub spec fn is_one_safe_line(text: Str) -> Bool {
  every c in text.char_list() { c >= ' ' and not c.is_unsafe_to_print() }
}

// What `has` answers. The other modules' claims are written in terms of this.
pub spec fn Alphabet.holds(self, c: Char) -> Bool {
  opaque
  spans(@runs, rank_of(c))
}

spec fn spans(runs: [Run], rank: Int) -> Bool {
  any run in runs { run.first <= rank <= run.last }
}

// The runs are in order and no two touch, so equal alphabets have equal runs.
spec fn are_apart(runs: [Run]) -> Bool {
  every j in 0..runs.size {
    every i in 0..j { runs[i].last + 1 < runs[j].first }
  }
}

// How many characters aren't in the alphabet.
pub spec fn Alphabet.count_left_out(self) -> Int {
  opaque

  claim 0 <= result <= rank_count

  left_out_below(@runs, rank_count)
}

spec fn left_out_below(runs: [Run], end: Int) -> Int {
  claim 0 <= result <= max(end, 0)

  if end <= 0 { return 0 }
  left_out_below(runs, end - 1) + if spans(runs, end - 1) { 0 } else { 1 }
}

// An alphabet can't grow forever.
pub proof fn growing_leaves_fewer_out(before: Alphabet, after: Alphabet) {
  require every c: Char {
    if before.holds(c) { after.holds(c) }
  }

  claim after.count_left_out() <= before.count_left_out()
  claim every c: Char {
    if after.holds(c) and not before.holds(c) { after.count_left_out() < before.count_left_out() }
  }

  prove every n: Rank {
    if spans(before.runs, n) { spans(after.runs, n) }
  } by {
    prove before.holds(char_at(n))
  }
}
