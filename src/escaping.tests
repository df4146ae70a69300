expect escape_bytes("2004/a b.hwp") == "2004/a b.hwp"
expect escape_bytes([0xc8, 0xb8, '\n', '\\', '\'', 0x7f]) == `\xc8\xb8\x0a\x5c\x27\x7f`

test "escaped bytes are printable, and can be turned back" (bytes: List<u8>) {
  escaped = escape_bytes(bytes)
  expect escaped.bytes.all(byte => byte is ' '..='~')
  expect escaped.replace("%", "%25").replace(`\x`, "%").bytes.percent_decode() == bytes
  expect unescape_bytes(escaped) == bytes
}

expect escape_text("회의록 (é).hwp") == "회의록 (é).hwp"

expect escape_text("a\n\u{1b}[2J\u{202e}\u{3164}\\/")
  == `a\u{0a}\u{1b}[2J\u{202e}\u{3164}\u{5c}\u{2f}`

test "escaped text is safe to print" (text: Text) {
  expect not escape_text(text).char_list().any(char => char.is_unsafe_to_print())
}

// Reads escaped text back. If that always gives the original, no two texts are escaped alike.
fn unescape(escaped: Str) -> Text? {
  (plain, some(rest)) = escaped.cut('\\') else return escaped
  var text: Text = plain
  for piece in rest.split('\\') {
    (digits, following) = (try piece.strip_prefix("u\{")).cut('}')
    text.push_char(try Char.of(try u32.of(try digits.parse_digits(16))))
    text.add(try following)
  }

  text
}

// Random text seldom spells an escape, so these are drawn too.
table Piece       | text: Str {
  backslash       | `\`
  opening         | `u{`
  digits          | "0a"
  closing         | "}"
  spelled_newline | `\u{0a}`
  spelled_byte    | `\xff`
  newline         | "\n"
  slash           | "/"
  filler          | "\u{3164}"
  tag             | "\u{e0041}"
  accent          | "é"
  split_accent    | "e\u{301}"
}

fn spell(pieces: [Piece]) -> Text { pieces.map(piece => piece.text).join("") }

test "escaped text can be read back" (text: Text, pieces: List<Piece>) {
  name = text + spell(pieces)
  expect unescape(escape_text(name)) == name
  expect unescape_text(escape_text(name)) == name
}

test "every character can be read back, and is safe to print" {
  for code_point in 0..=0x10ffff {
    char = Char.of(u32(code_point)) else continue
    escaped = escape_text("{char}")
    expect unescape(escaped) == "{char}" and unescape_text(escaped) == "{char}"
    expect not escaped.chars.any(shown => shown.is_unsafe_to_print() or shown == '/')
  }
}

test "different texts stay different" (first: List<Piece>, second: List<Piece>) {
  text = spell(first)

  // A stranger may name a file just as another is shown.
  for other in [spell(second), escape_text(text)] {
    expect (escape_text(text) == escape_text(other)) == (text == other)
  }
}

test "no text passes for an unreadable name" (bytes: List<u8>) {
  shown = escape_bytes(bytes + [0xff])
  expect unescape(shown) is none and escape_text(shown) != shown
}

expect unescape_bytes(`\x61\xC8b`) == ['a', 0xc8, 'b']
expect unescape_text(`\u{61}\u{AC00}}`) == "a가}"

test "bytes that are escaped in another way aren't read" {
  escaped = each(`\`, `\x`, `\x4`, `\x4g`, `\x+4`, `\n`, `\\`, `\'`, "'", "\t", "é")
  expect unescape_bytes(escaped) is none
}

test "text that's escaped in another way isn't read" {
  escaped = each(
    `\`,
    `\\`,
    `\x41`,
    `\u41`,
    `\u{41`,
    `\u{}`,
    `\u{+41}`,
    `\u{d800}`,
    `\u{110000}`,
    `\u{100000041}`,
    "a\t",
    "\u{3164}",
  )
  expect unescape_text(escaped) is none
}
