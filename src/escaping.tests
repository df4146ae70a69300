expect escape_bytes("2004/a b.hwp") == "2004/a b.hwp"
expect escape_bytes([0xc8, 0xb8, '\n', '\\', '\'', 0x7f]) == `\xc8\xb8\x0a\x5c\x27\x7f`

test "escaped bytes are printable, and can be turned back" (bytes: List<u8>) {
  escaped = escape_bytes(bytes)
  expect escaped.bytes.all(byte => byte is ' '..='~')
  expect escaped.replace("%", "%25").replace(`\x`, "%").bytes.percent_decode() == bytes
}

expect escape_text("회의록 (é).hwp") == "회의록 (é).hwp"

expect escape_text("a\n\u{1b}[2J\u{202e}\u{3164}\\/")
  == `a\u{0a}\u{1b}[2J\u{202e}\u{3164}\u{5c}\u{2f}`

test "escaped text is safe to print" (text: Text) {
  expect not escape_text(text).char_list().any(char => char.is_unsafe_to_print())
}
