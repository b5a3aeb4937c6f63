// What a trim takes off, what it keeps, and when it may leave nothing.
import partly { Alphabet, Bounds, PartialText, join, literal, unknown, whitespace }
import ./helpers { around, digits, letters, user_file }

test "a known text is trimmed as a Str is" (middle: Text) {
  text = " \t\u{c}{middle}\r\n"
  expect literal(text).trim() == literal(text.trim())
  expect literal(text).trim_start() == literal(text.trim_start())
  expect literal(text).trim_end() == literal(text.trim_end())
}

test "the default whitespace is just what Str.trim removes" {
  for code in 0..0x11_0000 {
    if Char.of(u32(code)) is some(c) { expect whitespace.has(c) == "{c}".trim().is_empty() }
  }
}

test "trimming takes known padding off an unknown piece" {
  piece = digits(each(0, 1), 4)
  expect join([literal("  "), piece, literal("\n")]).trim() == piece
  expect user_file().trim() == user_file()
}

test "trimming takes unknown padding off a known text" {
  padding = unknown(Bounds.at_least(0), Alphabet.of(" \t"))
  expect padding.followed_by(literal(" a b")).trim() == literal("a b")
  expect padding.trim() == literal("")
}

test "trimming an unknown piece may leave nothing of it" {
  zeros = Alphabet.of("0")
  trimmed = digits(3, 5).trim_start(zeros)
  expect "{trimmed}" == "[0-9]* (length 0 to 5)"
  expect trimmed.starts_with("0") == :never and trimmed.admits("") and trimmed.admits("10000")
  expect "{digits(3, 5).followed_by(literal("05")).trim_start(zeros)}"
    == `[0-9]* "5" (length 1 to 7)`
}

test "trimming one end of a widened text leaves the other alone" {
  folder = literal("app-12/").widen(literal("app/"))
  expect "{folder}" == `"app" [\-12]* "/" (length 3 to 7)`
  expect folder.trim_end(Alphabet.of("/")).beginning() == "app"
}

test "a trimmed text has no padding at its ends" {
  expect around(" ").trim().has_length(Bounds.between(3, 17)) == :always
  expect around(" ").trim().contains(" ") == :always

  title = letters(0, 8, " ").trim()
  expect title.starts_with(" ") == :never and title.ends_with(" ") == :never
  expect title.contains(" ") == :maybe

  tag = join([literal("<"), title, literal(">")])
  expect tag.contains("< ") == :never and tag.contains("<>") == :maybe
}

fn between_three(separator: Str) -> PartialText {
  join([literal(separator), around(separator), literal(separator)])
}

test "a path without its outer slashes is never empty" {
  (path, slash) = (between_three("/"), Alphabet.of("/"))
  expect path.trim_end(slash).equals(literal("")) == :never
  expect path.trim_end(slash).starts_with("/") == :always
  expect path.trim_end(slash).ends_with("/") == :never
  expect path.trim_start(slash).equals(literal("")) == :never
  expect path.trim_start(slash).ends_with("/") == :always
  expect join([literal("/"), path.trim(slash), literal("/")]).contains("//") == :never
  expect between_three(" ").trim().equals(literal("")) == :never

  loose = join([literal("/"), letters(0, 8), literal("/")])
  for trimmed in [loose.trim(slash), loose.trim_start(slash), loose.trim_end(slash)] {
    expect trimmed.equals(literal("")) == :maybe
  }
}

test "a text that's one mark long can't be both of the marks that it surely has" {
  marked = join([literal("-"), around("_"), literal("-")])
  widened = join([literal("-"), around("_", letters(2, 8)), literal("-")]).widen(marked)
  expect widened.length.min == 1 and widened.trim(Alphabet.of("-_")).equals(literal("")) == :never
}

test "an end that's all padding survives a trim of the other, unless nothing may be left" {
  (name, marks) = (join([literal("(-"), around("-"), literal(")")]), Alphabet.of("(-)"))
  expect "{name.trim_end(marks)}" == `"(-" [\-a-z]* (length 3 to 19)`
  expect "{name.trim_start(marks)}" == `[\-a-z]* ")" (length 2 to 18)`

  doubled = join([literal("--"), around("-"), literal("--")])
  expect doubled.trim_end(Alphabet.of("-")).length == Bounds.at_most(19)
}
