// What a cut keeps, and what it uncovers.
import partly { Bounds, PartialText, join, literal, settle, unknown }
import ./helpers { around, decimal, digits, letters, user_file }

test "a slice within a known end is known" {
  expect user_file().slice(1, 5) == literal("sers")
  expect user_file().last(4) == literal("json")
  expect literal("héllo").slice(1, 3) == literal("él")
}

test "cutting off the known ends leaves the unknown piece" {
  expect user_file().drop_first(6).drop_last(5) == digits(1, 8)
}

test "a cut that may fall in the ending takes only the characters that it can reach" {
  expect "{user_file().first(7)}" == `"users/" [0-9]* (length 7)`
  expect "{user_file().first(9)}" == `"users/" [.0-9j]* (length 9)`
  expect "{user_file().drop_first(9)}" == `[.0-9j]* "son" (length 3 to 10)`
}

test "a slice that starts past a slash doesn't contain it" {
  page = digits(1, 2).followed_by(literal("/index"))
  expect page.slice(3, 6).contains("/") == :never
  expect "{page.slice(3, 6)}" == "[dein]* (length 3)"
}

test "a fixed length says where the ending is" {
  date = join([digits(4, 4), literal("-01-01")])
  expect "{date.first(7)}" == `[0-9]* "-01" (length 7)`
  expect date.slice(5, 7) == literal("01")
}

test "a position past the end means the end" {
  expect user_file().first(1 << 56) == user_file() and user_file().last(19) == user_file()
  expect user_file().drop_first(19) == literal("") and user_file().slice(4, 2) == literal("")
  expect unknown(Bounds.at_least(3)).drop_last(1 << 56).length == Bounds.at_least(0)
}

fn list_of(item: PartialText, separator: Str) -> PartialText {
  settle(literal(""), text => join([text, item, literal(separator)]))
}

test "a list without its last comma doesn't end with one, unless an item can be empty" {
  list = list_of(letters(), ",").drop_last(1)
  expect list.ends_with(",") == :never and list.equals(literal("")) == :maybe
  expect list_of(letters(), ", ").drop_last(2).ends_with(each(",", " ")) == :never
  expect list_of(letters(0, 8), ",").drop_last(1).ends_with(",") == :maybe
}

test "a drop of three characters doesn't follow the pairs" {
  list = list_of(letters(), " | ")
  expect list.drop_last(1).ends_with(" ") == :never
  expect list.drop_last(3).ends_with("|") == :maybe
}

test "a path without its first slash doesn't start with one" {
  path = literal("/").followed_by(around("/")).drop_first(1)
  expect path.starts_with("/") == :never
  expect literal("x/").followed_by(path).contains("//") == :never
}

test "a slice from 1 follows the pairs as a drop does" {
  path = literal("/").followed_by(around("/")).slice(1, 10)
  expect path.length == Bounds.between(3, 9)
  expect path.starts_with("/") == :never and path.ends_with("/") == :maybe
}

test "a drop that the pairs show to leave nothing gives the empty text" {
  sign = literal("-").repeat(Bounds.at_most(1))
  expect digits().followed_by(sign).remove(decimal()).drop_first(1) == literal("")
  expect sign.followed_by(digits()).remove(decimal()).drop_last(1) == literal("")
}
