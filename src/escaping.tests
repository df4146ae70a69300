expect escape_bytes("2004/a b.hwp") == "2004/a b.hwp"
expect escape_bytes([0xc8, 0xb8, '\n', '\\', '\'', 0x7f]) == `\xc8\xb8\x0a\x5c\x27\x7f`

test "escaped bytes are printable, and can be turned back" (bytes: List<u8>) {
  escaped = escape_bytes(bytes)
  expect escaped.bytes.all(byte => byte is ' '..='~')
  expect escaped.replace("%", "%25").replace(`\x`, "%").bytes.percent_decode() == bytes
}
