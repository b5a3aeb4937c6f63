// Cleaning a text, by deleting some characters wherever they stand.

part of partly

// The text without any of `chars`.
pub fn PartialText.remove(self, chars: Alphabet) -> PartialText {
  if not @possible_chars().overlaps(chars) { return self }
  if @is_known() { return spelled(clean(@prefix, chars)) }
  outline = @cleaned_outline(chars)
  if outline.is_known() { return outline }
  left = @cleaned_neighbors(chars)
  neighbors = Neighbors {
    first: alphabet.common(left.first, outline.placed_first()),
    last: alphabet.common(left.last, outline.placed_last()),
    pairs: outline.placed_pairs(left.pairs),
  }

  PartialText { ..outline, neighbors, contents: @contents.cleaned(chars) }
}

// The outline of `remove`.
fn PartialText.cleaned_outline(self, chars: Alphabet) -> PartialText {
  (prefix, suffix) = (clean(@prefix, chars), clean(@suffix, chars))
  kept = prefix.size + suffix.size
  lost = @prefix.size + @suffix.size - kept
  inside = if @length.reaches(kept + lost + 1) { @middle } else { Alphabet.empty() }
  middle = inside.without(chars)

  // The ends may overlap, so the shortest text can have less than both of them keep.
  shortened = @length.minus(lost)
  is_middle_kept = not middle.is_empty() and not inside.overlaps(chars)
  surely_left = if is_middle_kept { shortened.min } else { min(shortened.min, kept) }
  of_one_part = max(max(prefix.size, suffix.size), Int(@uses_only(chars) == :never))

  // A text with no upper limit doesn't get one above its lower limit, which a loop would take for
  // its own (see `keeps_to`).
  is_just_ends = middle.is_empty() and (@length.max is not none or kept <= @length.min)
  most: Size? = if is_just_ends { Size(@length.cap(kept)) } else { shortened.max }
  shaped(prefix, suffix, Bounds { min: max(surely_left, of_one_part), max: most }, middle)
}

// The neighbors of what's left, which may still name removed characters.
fn PartialText.cleaned_neighbors(self, chars: Alphabet) -> Neighbors {
  (prefix, suffix) = (clean(@prefix, chars), clean(@suffix, chars))
  (had, kept) = (@all_neighbors(), chars.complement())
  in_ends = Pairs.of_chars(prefix).union(Pairs.of_chars(suffix))
  in_middle = had.pairs.bridged(kept, alphabet.common(chars, @middle))

  // What an end loses beside the middle only brings new neighbors to the nearest that it keeps.
  front = without_padding(@prefix, chars, :end).size
  back = without_padding(@suffix, chars, :start).size
  gap = alphabet.common(chars, @chars_inside(front, back))
  bridged = had.pairs.bridged(kept, gap)
  after_prefix = Pairs.across(Alphabet.of_chars(prefix.last_items(1)), kept)
  before_suffix = Pairs.across(kept, Alphabet.of_chars(suffix.first_items(1)))
  at_seams = bridged.intersection(after_prefix.union(before_suffix))

  before_last_gap = bridged.before(alphabet.common(had.last, gap))
  Neighbors {
    first: had.pairs.reached_from(had.first, chars),
    last: had.last.union(before_last_gap).union(Alphabet.of_chars(suffix.last_items(1))),
    pairs: in_ends.union(in_middle).union(at_seams),
  }
}

// What's sure to be left once these characters are gone.
fn Contents.cleaned(self, chars: Alphabet) -> Contents {
  var pieces = Set<Piece>()
  for piece in @pieces {
    kept = clean(piece.value, chars)
    if not kept.is_empty() { pieces.put(Frozen.of(kept)) }
  }

  Contents { pieces, chars: @chars.without(chars) }
}

fn clean(text: [Char], chars: Alphabet) -> List<Char> { text.filter(c => not chars.has(c)) }
