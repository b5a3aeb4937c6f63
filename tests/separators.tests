// Templates with several unknown pieces, and what's known to stand between them.
import partly { Alphabet, Bounds, PartialText, join, literal, settle, unknown }
import ./helpers { around, digits, letters, lowercase }

test "a file name can't climb out of its folder" {
  path = literal("up/").followed_by(around("."))
  expect path.contains(each("..", "/.", "/../")) == :never and path.contains("a.b") == :maybe
  expect path.contains(".") == :always and path.ends_with(".") == :never
  expect path.admits("up/a.b") and not path.admits("up/abc") and not path.admits("up/a..b")
  expect "{path}" == `"up/" [.a-z]* (length 6 to 20)`

  hidden = literal("up/").followed_by(around(".", letters(0, 8)))
  expect hidden.contains("/.") == :maybe and hidden.contains("..") == :never
}

test "a host name that's cut and trimmed has no stray hyphen" {
  cut = around("-", letters(1, 70)).first(63)
  expect cut.starts_with("-") == :never and cut.contains("--") == :never
  expect cut.contains("-") == :maybe and cut.ends_with("-") == :maybe

  host = cut.trim_end(Alphabet.of("-"))
  expect host.ends_with("-") == :never and host.has_length(Bounds.between(1, 63)) == :always

  numbered = around("-", host, digits())
  expect numbered.contains("-") == :always
  expect numbered.contains("--") == :never and numbered.starts_with("-") == :never
}

test "a loop that adds folders has no empty one, unless a folder's name can be empty" {
  path = settle(letters(), text => text.either(around("/", text)))
  expect path.contains("//") == :never and path.contains("/") == :maybe
  expect path.starts_with("/") == :never and path.ends_with("/") == :never

  loose = settle(letters(), text => text.either(around("/", text, letters(0, 8))))
  expect loose.contains("//") == :maybe and loose.ends_with("/") == :maybe
  expect loose.starts_with("/") == :never
}

test "a loop that cuts and trims keeps its limit, and has no stray hyphen" {
  name = settle(literal("id"), text => {
    text.either(around("-", text, digits()).first(12).trim_end(Alphabet.of("-")))
  })

  expect name.contains("--") == :never and name.ends_with("-") == :never
  expect name.has_length(Bounds.at_most(12)) == :always
}

test "alternatives keep what both say about a separator" {
  address = around("@").either(literal("root@localhost"))
  expect address.contains("@") == :always and address.uses_only(lowercase()) == :never
  expect address.contains("@@") == :never and address.starts_with("@") == :never

  user = around("@").either(literal("root"))
  expect user.contains("@") == :maybe and user.contains("@@") == :never
}

fn upload() -> PartialText {
  join([letters(), literal("/up"), literal("loads/"), digits()])
}

test "neighboring literals are there as one, unless the text may be left out" {
  expect upload().contains(each("/uploads/", "plo")) == :always
  expect upload().repeat(Bounds.between(2, 3)).contains("/uploads/") == :always
  expect upload().repeat(Bounds.at_most(3)).contains("/uploads/") == :maybe

  tag = join([literal("<"), letters(), literal(">")])
  expect tag.repeat(Bounds.at_least(2)).contains("><") == :always
  expect tag.repeat(Bounds.at_least(1)).contains("><") == :maybe
}

test "a literal is still there after trimming, less the padding that could go" {
  blank = unknown(Bounds.at_most(2), Alphabet.of(" x"))
  line = around(" a b ", blank, blank)
  expect line.trim().contains("a b") == :always and line.trim().contains(each(" a", "b ")) == :maybe
  expect line.trim_start().contains("a b ") == :always
    and line.trim_end().contains(" a b") == :always
}

test "a literal is still there after a choice or a loop that only adds to it" {
  expect upload().either(literal("/").followed_by(upload())).contains("/uploads/") == :always
  expect settle(upload(), text => around("-", text, text)).contains("/uploads/") == :always
  expect settle(literal("a@b"), text => around("-", around("-", right: text))).contains("@")
    == :always
}

test "a text doesn't fit without each of the literals, in whatever order" {
  name = around("-", around("."))
  expect name.admits("a.b-c") and name.admits("a-b.c") and not name.admits(each("a.b.c", "a-b-c"))
}

test "names with different separators can't collide" {
  (hyphen, underscore) = (around("-", right: digits()), around("_", right: digits()))
  expect hyphen.equals(underscore) == :never
  expect hyphen.equals(around("", right: digits())) == :never
    and around("", right: digits()).equals(hyphen) == :never
}

test "copies only meet if there can be two" {
  expect upload().contains("1a") == :never
  expect upload().repeat(Bounds.at_most(1)).contains("1a") == :never

  several = upload().repeat(Bounds.between(2, 3))
  expect several.contains("1a") == :maybe and several.contains("//") == :never
}

test "a pair rules out a beginning, an ending or a whole text" {
  name = around("-", right: digits())
  expect name.starts_with("a--") == :never and name.ends_with("--1") == :never
  expect name.starts_with("a-1") == :maybe and name.ends_with("a-1") == :maybe
  expect name.equals(literal("a-1-2")) == :never and literal("a-1-2").equals(name) == :never
}

test "names that start or end differently can't collide" {
  name = around("-", right: digits())
  expect name.equals(around("-", digits())) == :never
  expect name.equals(each(around("-"), around("-", digits(), digits()))) == :never
  expect name.equals(letters().followed_by(literal("-1"))) == :maybe
  expect name.repeat(Bounds.at_most(1)).equals(around("-").repeat(Bounds.at_most(1))) == :maybe
}

test "a join doesn't bring back a pair that a cut ruled out" {
  initial = letters().first(1)
  expect join([digits(), initial, digits()]).contains("ab") == :never
}

test "a choice only keeps a longer literal if both sides have the very same one" {
  path = join([literal("/"), around("/"), literal("/")]).trim_end(Alphabet.of("/"))
  route = around("/api", right: path).either(around("/api", right: digits()))
  expect route.contains(each("/", "p")) == :always and route.contains("//") == :never
  expect route.contains("/api") == :maybe
}
