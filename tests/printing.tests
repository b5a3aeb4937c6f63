// A description goes into one-line reports, whatever characters its template had.
import partly { Alphabet, Bounds, join, literal, unknown }
import ./helpers { digits }

test "a known text's control characters are printed as escapes" {
  text = "a\nb\u{1b}[2J"
  expect "{literal(text)}" == `"a\u{000a}b\u{001b}[2J"`
  expect literal(text).known() == text
  expect "{literal(`\u{000a}`)}" == `"\\u{000a}"`
  expect "{literal("\u{202e}x")}" == `"\u{202e}x"`
}

test "the control characters of both ends are printed as escapes" {
  row = join([literal("é\t"), digits(), literal("\r\n")])
  expect "{row}" == `"é\u{0009}" [0-9]* "\u{000d}\u{000a}" (length 5 to 7)`
  expect row.beginning() == "é\t" and row.ending() == "\r\n"
}

// Unicode's control characters and line separators.
fn breaks_a_report(c: Char) -> Bool { Int(c) is 0..=0x1f | 0x7f..=0x9f | 0x2028 | 0x2029 }

test "each character of a known text is printed as itself, or as an alphabet escapes it" {
  plane = each(0..17)
  for code in plane * 0x1_0000..(plane + 1) * 0x1_0000 {
    c = Char.of(u32(code)) else continue
    escape = `\u{` + code.hex(4) + "}"

    // An alphabet that has the very last character lists those that it lacks.
    alone = Alphabet.of("{c}")
    is_escaped = "{if code == 0x10_ffff { alone.complement() } else { alone }}".contains(escape)
    if breaks_a_report(c) { expect is_escaped }

    expected = if is_escaped { escape } else if c is '"' | '\\' { "\\{c}" } else { "{c}" }
    expect "{literal("{c}")}" == "\"{expected}\""
  }
}

// Pieces that need an escape, or could be taken for one.
table Awkward | text: Str {
  newline     | "\n"
  escape      | "\u{1b}"
  quote       | `"`
  backslash   | `\`
  code        | `u{000a}`
}

// Undoes the printing of a known text, without its quotes.
fn read_back(printed: Str) -> Text {
  (plain, after_backslash) = printed.cut('\\')
  escape = after_backslash else return plain
  code = escape.strip_prefix(`u{`) else return "{plain}{escape[..1]}{read_back(escape[1..])}"
  (hex, rest) = code.cut('}')
  c = Char.of(u32(hex.parse_digits(16) else panic("not hex"))) else panic("not a character")
  "{plain}{c}{read_back(rest else panic("no closing brace"))}"
}

test "a printed text can be read back, so no two print alike" (start: Text, rest: List<Awkward>) {
  text = start + rest.map(piece => piece.text).join("")
  printed = "{literal(text)}"
  expect not printed.char_list().any(c => breaks_a_report(c))
  expect read_back(printed[1..printed.size - 1]) == text
}
