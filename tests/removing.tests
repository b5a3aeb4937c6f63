// Names that are cleaned by removing characters.
import partly { Alphabet, Bounds, PartialText, join, literal, settle, unknown }
import ./helpers { decimal, digits, letters, lowercase }

const hyphen: Alphabet = Alphabet.of("-")

test "a known text is cleaned as usual, and one with nothing to keep becomes empty" {
  marks = Alphabet.of("-_")
  expect literal("my-app_v1").remove(marks) == literal("myappv1")
  expect unknown(Bounds.between(1, 8), marks).remove(marks).equals(literal("")) == :always
  expect literal("--").widen(literal("---")).remove(marks) == literal("")
  expect join([literal("a-"), unknown(Bounds.at_least(1), marks), literal("b")]).remove(marks)
    == literal("ab")

  title = letters(others: " ").remove(Alphabet.of(" "))
  expect title.contains(" ") == :never and title.equals(literal("")) == :maybe
}

test "the known ends stay, less what's removed" {
  name = join([literal("st-"), letters(1, 20, "-"), literal("-prod")]).remove(hyphen)
  expect name.uses_only(lowercase()) == :always
  expect name.starts_with("st") == :always and name.ends_with("prod") == :always
  expect name.has_length(Bounds.between(6, 26)) == :always
  expect name.has_length(Bounds.at_most(24)) == :maybe and name.equals(literal("stprod")) == :maybe
}

test "if only the ends can lose characters, both limits drop by just that" {
  name = literal("my-").followed_by(letters()).remove(hyphen)
  expect name.has_length(Bounds.between(3, 10)) == :always
  expect name == literal("my").followed_by(letters())
}

test "removing what a text can't have changes nothing" {
  name = join([letters(), literal("-"), letters()])
  expect name.remove(each(decimal(), Alphabet.empty())) == name
}

test "ends that may overlap lose a character once" {
  both = literal("a-a").either(literal("a-a-a")).remove(hyphen)
  expect "{both}" == `"aa" []* "aa" (length 2 to 4)` and both.admits("aa") and both.admits("aaa")
}

test "a text that surely has a character that stays can't become empty" {
  loose = letters(others: "-")
  sure = each(
    letters().followed_by(loose),
    loose.followed_by(letters()),
    join([loose, literal("-.-"), loose]),
    join([loose, literal("."), loose]).either(literal("-.")),
  )

  expect sure.remove(hyphen).equals(literal("")) == :never
}

test "a cleaned file name can't climb out of its folder" {
  parts = [literal("up/"), letters(), literal("-"), letters(), literal("."), letters()]
  path = join(parts).remove(hyphen)
  expect path.contains(".") == :always and path.ends_with(".") == :never
  expect path.contains(each("-", "..", "/.")) == :never
  expect path.admits("up/ab.c") and not path.admits("up/a..b")
}

test "a cleaned folder is still there, and no folder is empty" {
  path = join([letters(), literal("/my-files/"), letters()]).remove(hyphen)
  expect path.contains("/myfiles/") == :always and path.contains("//") == :never
  expect path.starts_with("/") == :never and path.equals(literal("")) == :never
}

test "a folder whose whole name may be removed may be empty" {
  folder = letters(others: "-")
  path = join([folder, literal("/"), folder, literal("/"), folder]).remove(hyphen)
  expect path.contains("//") == :maybe and path.admits("//")
  expect path.starts_with("/") == :maybe and path.ends_with("/") == :maybe
}

test "each stretch of removed characters only brings its own two sides together" {
  parts = [letters(), literal("-+"), digits(), literal("_."), digits()]
  name = join(parts).remove(Alphabet.of("-+_"))
  expect name.contains(each("a1", "1.")) == :maybe and name.contains(each("a.", "1a")) == :never
}

test "what's removed within a known end brings nothing else together" {
  path = join([literal("-/"), letters(), literal("/"), letters(), literal("/-")]).remove(hyphen)
  expect path.contains("//") == :never

  name = join([literal("st-"), letters(), digits(), literal("-prod")]).remove(hyphen)
  expect name.contains("1a") == :never and name.admits("sta1prod")
}

test "a loop that cleans its text keeps its limit" {
  name = settle(letters(), text => {
    text.either(join([text, literal("-"), letters()]).remove(hyphen).first(12))
  })

  expect name.contains("-") == :never and name.has_length(Bounds.between(1, 12)) == :always
}

fn hex(size: Size) -> PartialText {
  unknown(Bounds.exactly(size), Alphabet.of("0123456789abcdef"))
}

test "a text that can't be made of removed characters alone can't become empty" {
  dash = literal("-")
  guid = join([hex(8), dash, hex(4), dash, hex(4), dash, hex(4), dash, hex(12)])
  bracketed = join([literal("("), letters(), literal(")")])
  for name in [
    join([dash, letters(), dash, letters(), dash]).remove(hyphen),
    join([literal(`{`), guid, literal(`}`)]).remove(Alphabet.of(`{}-`)),
    letters().either(bracketed).remove(Alphabet.of("()")),
  ] {
    expect name.equals(literal("")) == :never
    expect join([literal("/"), name, literal("/")]).contains("//") == :never
  }

  expect join([dash, letters(others: "-"), dash]).remove(hyphen).equals(literal("")) == :maybe
}

test "what's removed between the ends isn't counted" {
  uuid = join([
    hex(8),
    literal("-"),
    hex(4),
    literal("-"),
    hex(4),
    literal("-"),
    hex(4),
    literal("-"),
    hex(12),
  ])
  expect "{uuid.remove(hyphen)}" == "[0-9a-f]* (length 1 to 36)"
}

test "an inner literal's pairs aren't cleaned exactly" {
  path = join([letters(), literal("/__tests__/"), letters()]).remove(Alphabet.of("_"))
  expect path.contains("/tests/") == :always and path.contains("//") == :maybe
}
