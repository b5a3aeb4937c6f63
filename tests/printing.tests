// A description goes into one-line reports, whatever characters its template had.
import partly { Alphabet, Bounds, join, literal, unknown }

test "a known text's control characters are printed as escapes" {
  text = "a\nb\u{1b}[2J"
  expect "{literal(text)}" == `"a\u{000a}b\u{001b}[2J"`
  expect literal(text).known() == text
  expect "{literal(`\u{000a}`)}" == `"\\u{000a}"`
  expect "{literal("\u{202e}x")}" == `"\u{202e}x"`
}

test "the control characters of both ends are printed as escapes" {
  digits = unknown(Bounds.between(1, 3), Alphabet.range('0', '9'))
  row = join([literal("é\t"), digits, literal("\r\n")])
  expect "{row}" == `"é\u{0009}" [0-9]* "\u{000d}\u{000a}" (length 5 to 7)`
  expect row.beginning() == "é\t" and row.ending() == "\r\n"
}
