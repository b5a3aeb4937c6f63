// Questions about every text that a description admits.

part of partly

// `always` and `never` can be relied on. `maybe` only says that the description doesn't settle it.
pub type Answer = always | never | maybe

// Whether the length is within some bounds, such as a limit.
pub fn PartialText.has_length(self, allowed: Bounds) -> Answer {
  claim every text: List<Char> {
    if @describes(text) { result.agrees(allowed.holds(text.size)) }
  }

  claim if @is_known() { result != :maybe }
  claim (result == :maybe)
    == ((any n: Int { @length.holds(n) and allowed.holds(n) })
      and any n: Int { @length.holds(n) and not allowed.holds(n) })

  if allowed.covers(@length) { return :always }
  prove if allowed.intersection(@length) is some(both) { both.holds(both.min) }
  if allowed.intersection(@length) is none { :never } else { :maybe }
}

// Whether all the characters are among `chars`.
pub fn PartialText.uses_only(self, chars: Alphabet) -> Answer {
  claim every text: List<Char> {
    if @describes(text) {
      result.agrees(every c in text { chars.holds(c) })
    }
  }

  claim if @is_known() { result != :maybe }
  claim (result == :always) == every c: Char {
    if @may_use(c) { chars.holds(c) }
  }

  // It's ruled out by a character of either end, or by a middle that's needed and has no good one.
  claim if any c in @prefix + @suffix { not chars.holds(c) } { result == :never }
  claim if @length.min > @prefix.size + @suffix.size and not @middle.overlaps(chars) {
    result != :maybe
  }

  claim if any c: Char { @must_use(c) and not chars.holds(c) } { result != :maybe }

  if @prefix.any(c => not chars.has(c)) or @suffix.any(c => not chars.has(c)) { return :never }
  if not @length.reaches(@prefix.size + @suffix.size + 1) or chars.covers(@middle) {
    return :always
  }

  if @needs_more_than(chars) { return :never }
  has_middle = @length.min > @prefix.size + @suffix.size
  if has_middle and not chars.overlaps(@middle) { :never } else { :maybe }
}

// Whether its contents, its first character or its last are sure to be outside `chars`.
fn PartialText.needs_more_than(self, chars: Alphabet) -> Bool {
  claim every text: List<Char> {
    if @describes(text) and result {
      any c in text { not chars.holds(c) }
    }
  }

  claim every c: Char {
    result or chars.holds(c) or @prefix.has(c) or @suffix.has(c) or not @must_use(c)
  }

  if not chars.covers(@contents.chars) { return true }
  if @contents.pieces.any(piece => piece.value.any(c => not chars.has(c))) { return true }
  @length.min > 0 and not (chars.overlaps(@first_chars()) and chars.overlaps(@last_chars()))
}

pub fn PartialText.starts_with(self, part: Str) -> Answer {
  claim every text: List<Char> {
    if @describes(text) { result.agrees(occurs_at(text, part.char_list(), 0)) }
  }

  claim if @is_known() { result != :maybe }
  claim (result == :always) == @prefix.starts_with(part.char_list())
  claim if result == :maybe { @has_place_at_start(part.char_list(), @length) }

  claim if result == :maybe {
    @may_start(part.char_list()[0]) and @may_pair_all(part.char_list())
  }

  chars = part.char_list()
  answer = @starts_with_chars(chars)
  if answer == :maybe and @neighbors is some(stored) and not stored.allow_at_start(chars) {
    return :never
  }

  answer
}

pub fn PartialText.ends_with(self, part: Str) -> Answer {
  claim every text: List<Char> {
    if @describes(text) {
      result.agrees(occurs_at(text, part.char_list(), text.size - part.char_list().size))
    }
  }

  claim if @is_known() { result != :maybe }
  claim (result == :always) == @suffix.ends_with(part.char_list())
  claim if result == :maybe { @has_place_at_end(part.char_list(), @length) }

  claim if result == :maybe {
    part.char_list().last() is some(c) and @may_end(c) and @may_pair_all(part.char_list())
  }

  chars = part.char_list()
  proof places_mirrored(self, @reversed(), chars)

  answer = @reversed().starts_with_chars(chars.reversed())
  if answer == :maybe and @neighbors is some(stored) and not stored.allow_at_end(chars) {
    return :never
  }

  answer
}

pub fn PartialText.contains(self, part: Str) -> Answer {
  claim every text: List<Char> {
    if @describes(text) { result.agrees(occurs_in(text, part.char_list())) }
  }

  claim if @is_known() { result != :maybe }
  claim (result == :always) == @is_sure_of(part.char_list())
  claim if result == :maybe { @has_place_for(part.char_list()) }

  claim if result == :maybe { @may_pair_all(part.char_list()) }

  chars = part.char_list()
  if @surely_has(chars) { return :always }
  if @neighbors is some(stored) and not stored.allow_inside(chars) { return :never }

  // Any other occurrence starts in the prefix, ends in the suffix, or lies between the two.
  mirror = @reversed()
  proof places_mirrored(self, mirror, chars)
  if @may_have_after_prefix(chars) or mirror.may_have_after_prefix(chars.reversed()) {
    return :maybe
  }

  prove every text: List<Char> {
    if @describes(text) { not occurs_in(text, chars) }
  } by {
    prove every at in 0..=text.size { not occurs_at(text, chars, at) } by {
      occurs_mirrored(text, chars, at)
      ends_are_known(self, text, chars, at)
    }
  }

  :never
}

// Whether the two real texts are the same. They're taken to be independent, so an unknown text only
// maybe equals itself.
pub fn PartialText.equals(self, other: PartialText) -> Answer {
  claim every a: List<Char>, b: List<Char> {
    if @describes(a) and other.describes(b) { result.agrees(a == b) }
  }

  claim if @is_known() and other.is_known() { result != :maybe }

  // Against a known text, it's "never" whenever that text doesn't fit.
  claim if other.is_known() { (result == :never) == not @describes(other.prefix) }
  claim if @is_known() { (result == :never) == not other.describes(@prefix) }

  // Texts whose known beginnings or endings differ can't collide.
  claim result == :never or @prefix.starts_with(other.prefix) or other.prefix.starts_with(@prefix)
  claim result == :never or @suffix.ends_with(other.suffix) or other.suffix.ends_with(@suffix)

  // Nor can they if one has no place for an end of the other.
  claim if result == :maybe {
    @has_place_for_ends(other) and other.has_place_for_ends(self)
  }

  // Nor if one surely has a character that the other can't, or they can't start or end alike.
  claim if result == :maybe {
    @may_use_needs_of(other) and other.may_use_needs_of(self) and @may_share_edges(other)
  }

  if @is_known() and other.is_known() {
    return if @prefix == other.prefix { :always } else { :never }
  }

  if other.is_known() and not @admits_chars(other.prefix) { return :never }
  if @is_known() and not other.admits_chars(@prefix) { return :never }
  if @may_share_outline(other) and @may_share_chars(other) { :maybe } else { :never }
}

// Neither surely has a character that the other can't, and they can start and end alike.
fn PartialText.may_share_chars(self, other: PartialText) -> Bool {
  claim every text: List<Char> {
    if @describes(text) and other.describes(text) { result }
  }

  claim if result {
    @may_use_needs_of(other) and other.may_use_needs_of(self) and @may_share_edges(other)
  }

  if @uses_only(other.possible_chars()) == :never { return false }
  if other.uses_only(@possible_chars()) == :never { return false }
  if @length.min == 0 and other.length.min == 0 { return true }
  @first_chars().overlaps(other.first_chars()) and @last_chars().overlaps(other.last_chars())
}

fn PartialText.may_share_outline(self, other: PartialText) -> Bool {
  claim every text: List<Char> {
    if @describes(text) and other.describes(text) { result }
  }

  claim not result or @prefix.starts_with(other.prefix) or other.prefix.starts_with(@prefix)
  claim not result or @suffix.ends_with(other.suffix) or other.suffix.ends_with(@suffix)
  claim if result {
    @has_place_for_ends(other) and other.has_place_for_ends(self)
  }

  length = @length_if_equal(other) else return false

  // A place at the start of the mirror image is a place at the end of this text.
  proof places_mirrored(self, @reversed(), other.suffix)

  // And the same for the other text.
  proof places_mirrored(other, other.reversed(), @suffix)
  @may_start_alike(other, length) and @reversed().may_start_alike(other.reversed(), length)
}

// The lengths that a text could have if it fits both descriptions.
fn PartialText.length_if_equal(self, other: PartialText) -> Bounds? {
  claim every text: List<Char> {
    if @describes(text) and other.describes(text) {
      result is some(length) and length.holds(text.size)
    }
  }

  claim if result is some(length) { @length.covers(length) and other.length.covers(length) }
  claim every size: Int {
    if result is some(length) and length.holds(size) { @may_share_size(other, size) }
  }

  length = try @length.intersection(other.length)
  if @middle.overlaps(other.middle) { return length }

  // No character can stand in both middles.
  middle_start = max(@prefix.size, other.prefix.size)
  ends = middle_start + max(@suffix.size, other.suffix.size)

  length.intersection(Bounds.at_most(ends))
}

fn PartialText.may_start_alike(self, other: PartialText, length: Bounds) -> Bool {
  proved require @length.covers(length) and other.length.covers(length)
  claim every text: List<Char> {
    if @describes(text) and other.describes(text) and length.holds(text.size) { result }
  }

  claim if result {
    @has_place_at_start(other.prefix, length) and other.has_place_at_start(@prefix, length)
  }

  claim not result or @prefix.starts_with(other.prefix) or other.prefix.starts_with(@prefix)

  @may_have_at(other.prefix, 0, length) and other.may_have_at(@prefix, 0, length)
}

// Whether `part` may start in the prefix and run past its end, or lie wholly in the middle.
fn PartialText.may_have_after_prefix(self, part: [Char]) -> Bool {
  require part.size > 0
  claim every text: List<Char> {
    every at in max(@prefix.size - part.size + 1, 0)..=text.size {
      if @describes(text)
          and @has_before_suffix(text, part, at)
          and (at < @prefix.size or at + part.size <= text.size - @suffix.size) {
        result
      }
    }
  }

  claim if @is_known() { not result }
  claim if result { @has_place_for(part) }

  has_room = @length.reaches(@prefix.size + part.size + @suffix.size)
  if has_room and part.all(c => @middle.has(c)) {
    spec size = max(@length.min, @prefix.size + part.size + @suffix.size)
    prove @length.holds(size) and @lines_up(part, @prefix.size, size)
    return true
  }

  any at in max(@prefix.size - part.size + 1, 0)..@prefix.size { @may_have_at(part, at, @length) }
}

fn PartialText.has_in_an_end(self, part: [Char]) -> Bool {
  claim result == (occurs_in(@prefix, part) or occurs_in(@suffix, part))
  claim every text: List<Char> {
    if result and @describes(text) { occurs_in(text, part) }
  }

  prove every text: List<Char> {
    every at in 0..=@suffix.size {
      if @describes(text) and occurs_at(@suffix, part, at) {
        occurs_at(text, part, text.size - @suffix.size + at)
      }
    }
  }

  find_part(@prefix, part) is not none or find_part(@suffix, part) is not none
}

// The first position of the part that's `from` or later.
fn find_part(text: [Char], part: [Char], from: Size = 0) -> Size? {
  claim if result is some(at) { occurs_at(text, part, at) }
  claim if result is none {
    every at in from..=text.size { not occurs_at(text, part, at) }
  }

  for at in from..text.size - part.size + 1 {
    if text[at..at + part.size] == part { return at }
  }

  none
}

fn PartialText.starts_with_chars(self, part: [Char]) -> Answer {
  claim every text: List<Char> {
    if @describes(text) { result.agrees(occurs_at(text, part, 0)) }
  }

  claim if @is_known() { result != :maybe }
  claim (result == :always) == @prefix.starts_with(part)
  claim if result == :maybe { @has_place_at_start(part, @length) }

  if @prefix.starts_with(part) { return :always }
  if @may_have_at(part, 0, @length) { :maybe } else { :never }
}

// Whether a text whose length is within `length` may have `part` at this position, unless that's
// after the suffix has started.
fn PartialText.may_have_at(self, part: [Char], at: Size, length: Bounds) -> Bool {
  proved require @length.covers(length)
  claim every text: List<Char> {
    if @describes(text) and length.holds(text.size) and @has_before_suffix(text, part, at) {
      result
    }
  }

  claim if result {
    any size: Int { length.holds(size) and @lines_up(part, at, size) }
  }

  claim if result { length.reaches(at + part.size) }
  claim if result and length.max == @prefix.size { occurs_at(@prefix, part, at) }

  claim if result { part.starts_with(between(@prefix, at, at + part.size)) }

  // What falls in the prefix is the same at any length, so it's only compared once.
  known = between(@prefix, at, at + part.size)
  if not part.starts_with(known) { return false }

  // In a text whose length is `outer_size + cut`, the suffix starts `cut` characters into the part.
  // That can't be later than the first character that the middle lacks.
  outer_size = at + @suffix.size
  earliest = (length.min - outer_size).clamp(0, part.size)
  fitting = known.size + count_leading(part[known.size..], @middle)
  latest = length.cap(outer_size + fitting) - outer_size
  for cut in earliest..latest + 1 {
    invariant every text: List<Char> {
      if @describes(text) and length.holds(text.size) and @has_before_suffix(text, part, at) {
        min(text.size - outer_size, part.size) >= cut
      }
    }

    if @suffix.starts_with(part[cut..]) {
      spec size = max(length.min, outer_size + cut)
      prove length.holds(size) and @lines_up(part, at, size)
      return true
    }
  }

  false
}

// The part is at this position, which is no later than where the suffix starts.
spec fn PartialText.has_before_suffix(self, text: [Char], part: [Char], at: Int) -> Bool {
  occurs_at(text, part, at) and at <= text.size - @suffix.size
}

// The answer isn't contradicted by what's true of one real text.
pub spec fn Answer.agrees(self, truth: Bool) -> Bool {
  match self {
    :always => truth
    :never => not truth
    :maybe => true
  }
}

pub spec fn occurs_at(text: [Char], part: [Char], at: Int) -> Bool {
  0 <= at <= text.size - part.size and text[at..at + part.size] == part
}

pub spec fn occurs_in(text: [Char], part: [Char]) -> Bool {
  any at in 0..=text.size { occurs_at(text, part, at) }
}

proof fn occurs_mirrored(text: [Char], part: [Char], at: Int) {
  claim occurs_at(text, part, at)
    == occurs_at(text.reversed(), part.reversed(), text.size - part.size - at)
}

// Whatever lies wholly within the prefix or the suffix of a real text can be found in that end.
proof fn ends_are_known(described: PartialText, text: [Char], part: [Char], at: Int) {
  require described.describes(text)

  spec suffix_start = text.size - described.suffix.size
  claim if occurs_at(text, part, at) and at + part.size <= described.prefix.size {
    occurs_at(described.prefix, part, at)
  }

  claim if occurs_at(text, part, at) and at >= suffix_start {
    occurs_at(described.suffix, part, at - suffix_start)
  }
}
