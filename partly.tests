import ./tests/helpers { decimal, digits, letters, user_file }

test "a literal is known, and admits only itself" (text: Text, other: Text) {
  described = literal(text)
  expect described.known() == text
  expect described.beginning() == text and described.ending() == text
  expect described.length == Bounds.exactly(text.char_count())
  expect described.possible_chars() == Alphabet.of(text)
  expect described.admits(text) and described.admits(other) == (other == text)
}

test "an unknown piece admits any text of its length and alphabet" {
  id = unknown(Bounds.between(2, 3), decimal())
  expect id.admits("07") and id.admits("123")
  expect not id.admits("7") and not id.admits("1234") and not id.admits("1a")
  expect id.known() is none and id.beginning() == "" and id.possible_chars() == decimal()
}

test "a length counts characters and not bytes" {
  expect unknown(Bounds.exactly(2)).admits("é😀")
  expect not unknown(Bounds.exactly(2)).admits("é")
}

test "a name that fits a limit and uses only ASCII fits it in bytes" {
  ascii = Alphabet.range('\u{0}', '\u{7f}')
  name = letters(1, 255)
  expect name.has_length(Bounds.at_most(255)) == :always and name.uses_only(ascii) == :always

  title = unknown(Bounds.between(1, 255))
  widest = "😀".repeat(255)
  expect title.admits(widest) and widest.size == 1020 and title.uses_only(ascii) == :maybe
}

test "a piece with no room or no characters is the empty text" {
  expect unknown(Bounds.exactly(0)) == literal("")
  expect unknown(Bounds.at_most(5), Alphabet.empty()) == literal("")
  expect unknown(Bounds.at_least(1), Alphabet.empty()) fails EmptyAlphabet {}
  expect "{EmptyAlphabet {}}" == "the alphabet is empty, and the text can't be"
}

test "a description can be printed" {
  expect "{literal(`a"\`)}" == `"a\"\\"`
  expect "{unknown(Bounds.between(1, 8), decimal())}" == "[0-9]* (length 1 to 8)"
}

test "joining keeps the outer ends and adds the lengths" {
  name = join([literal("user"), literal("-"), digits(1, 8), literal("."), literal("log")])
  expect "{name}" == `"user-" [0-9]* ".log" (length 10 to 17)`
  expect join([]) == literal("")
}

test "known text can be added and cut off again" (before: Text, after: Text) {
  name = literal(before).followed_by(user_file()).followed_by(literal(after))
  expect name.drop_first(before.char_count() + 6).drop_last(after.char_count() + 5) == digits(1, 8)
}

test "text between two unknown pieces goes into the middle" {
  expect "{join([digits(1, 2), literal("/"), digits(1, 2)])}" == "[/-9]* (length 3 to 5)"
}

test "alternatives keep their common beginning and ending" {
  expect "{literal("img-cat.png").either(literal("img-horse.png"))}"
    == `"img-" [acehor-t]* ".png" (length 11 to 13)`
  expect literal("same").either(literal("same")) == literal("same")
}

test "a common beginning and ending may overlap" {
  both = literal("aba").either(literal("ababa"))
  expect both.beginning() == "aba" and both.ending() == "aba"
  expect both.admits("aba") and both.admits("ababa") and not both.admits("abaa")
}

test "two ends that look like the whole text don't make it known" {
  text = "ab".repeat(each(1, 7, 500))
  longer = literal(text).repeat(Bounds.between(1, 2))
  expect longer.beginning() == text and longer.ending() == text
  expect longer.length.min == text.size and longer.known() is none
}

test "alternatives don't share half of a character" {
  expect literal("é").either(literal("è")).beginning() == ""
}

test "alternatives keep exactly what two texts have in common" (start: Text, a: Text, b: Text) {
  left = "{start}{a}{start}"
  right = "{start}{b}{start}"
  both = literal(left).either(literal(right))
  expect both.beginning() == left.common_prefix(right)
  expect both.ending() == left.common_suffix(right)
}

test "a known text keeps the copies that are certain" {
  expect literal("ab").repeat(Bounds.exactly(3)) == literal("ababab")
  expect "{literal("ab").repeat(Bounds.between(2, 4))}" == `"abab" [ab]* "abab" (length 4 to 8)`
}

test "a partly known text keeps its ends, unless it may be left out" {
  folder = join([literal("/v"), digits(1, 2), literal(".")])
  expect "{folder.repeat(Bounds.at_least(1))}" == `"/v" [.-9v]* "." (length 4 or more)`
  expect "{folder.repeat(Bounds.at_most(2))}" == "[.-9v]* (length 0 to 10)"
  expect folder.repeat(Bounds.exactly(1)) == folder
  expect folder.repeat(Bounds.exactly(0)) == literal("")
}

test "a huge count costs nothing unless it spells text out" {
  huge = Bounds.exactly(1 << 50)
  expect literal("").repeat(huge) == literal("")
  expect digits(1, 1).repeat(huge).length == huge
  expect digits(1, 1).repeat(huge).repeat(huge).length.max is none
  expect literal("ab").repeat(Bounds.at_most(1 << 50)).length.max == 1 << 51
  expect literal("ab").repeat(huge) fails TooLong { .. }
}

test "a caller can limit what a repeat spells out" {
  expect literal("ab").repeat(Bounds.exactly(2), limit: 4) == literal("abab")
  expect literal("ab").repeat(Bounds.exactly(3), limit: 5) fails TooLong { limit: 5 }
  expect "{TooLong { limit: 5 }}" == "the repeated text is longer than the limit of 5 characters"
}

test "will a name fit a limit" {
  expect user_file().has_length(Bounds.at_most(19)) == :always
  expect user_file().has_length(Bounds.at_most(18)) == :maybe
  expect user_file().has_length(Bounds.at_most(12)) == :maybe
  expect user_file().has_length(Bounds.at_most(11)) == :never
}

test "which characters does a name use" {
  expect user_file().uses_only(Alphabet.of(" ").complement()) == :always
  expect user_file().uses_only(Alphabet.of("7").complement()) == :maybe
  expect user_file().uses_only(Alphabet.of("/").complement()) == :never
  expect user_file().uses_only(decimal().complement()) == :never
  expect digits(0, 3).uses_only(decimal().complement()) == :maybe
}

test "how does a name start" {
  expect user_file().starts_with(each("", "us", "users/")) == :always
  expect user_file().starts_with(each("users/1", "users/1.j", "users/12345678.json")) == :maybe
  expect user_file().starts_with(each("x", "users/.", "users/123456789", "users/1.json.")) == :never
}

test "how does a name end" {
  expect user_file().ends_with(each("", ".json")) == :always
  expect user_file().ends_with(each("1.json", "/1.json")) == :maybe
  expect user_file().ends_with(each(".xml", "/.json", "x.json")) == :never
}

test "what does a name contain" {
  expect user_file().contains(each("", "/", "ser", "js")) == :always
  expect user_file().contains(each("42", "s/4", "2.j", "/1.")) == :maybe
  expect user_file().contains(each("x", "//", "/.", "1s", "123456789")) == :never
  expect user_file().drop_first(6).contains("/") == :never
}

test "a huge length doesn't slow a question down" {
  name = join([literal("a"), digits(1 << 50, 1 << 55), literal("z")])
  expect name.contains("a1") == :maybe and name.contains("a1z") == :never
  expect name.starts_with("a1z") == :never and name.equals(name) == :maybe
}

test "a huge piece of one character is never spelled out" {
  huge = 1 << 50
  zeros = unknown(Bounds.exactly(huge), Alphabet.of("0"))
  name = join([literal(" <"), zeros, literal("> ")]).trim()
  expect zeros.known() is none and zeros.first(3).known() is none
  expect "{name.slice(1, huge + 2)}" == `[0]* ">" (length 1125899906842625)`
  expect name.last(huge).drop_last(1).trim(Alphabet.of("0")) == literal("")
  expect name.either(zeros).widen(zeros.repeat(Bounds.exactly(2))).length == Bounds.at_least(huge)
  expect name.ends_with("<0>") == :never and name.equals(zeros) == :never
  expect not name.admits("<0>") and name.uses_only(Alphabet.of("<0>")) == :always
}

test "can two names collide" {
  expect literal("a").equals(literal("a")) == :always
  expect literal("a").equals(literal("b")) == :never
  expect user_file().equals(literal("users/7.json")) == :maybe
  expect user_file().equals(literal("users/x.json")) == :never
  expect user_file().equals(join([literal("users/"), letters(), literal(".json")])) == :never
  expect user_file().equals(literal("groups/").followed_by(unknown(Bounds.at_least(0)))) == :never
  expect digits(1, 3).equals(digits(3, 5)) == :maybe and digits(1, 3).equals(digits(4, 5)) == :never
}

test "one end is enough to tell two partly known names apart" {
  id = each(digits(1, 8), unknown(Bounds.at_least(0)))
  expect id.followed_by(literal(".json")).equals(id.followed_by(literal(".yaml"))) == :never
  expect literal("dev-").followed_by(id).equals(literal("ops-").followed_by(id)) == :never
  expect id.followed_by(literal(".json")).equals(id.followed_by(literal(".json"))) == :maybe
}
