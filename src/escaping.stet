// Makes names that strangers chose safe to print, without making different names look alike.

// Writes each byte that isn't printable ASCII as \xNN, and so too the backslash and the single
// quote. Between $' and ', a shell turns the result back into the same bytes.
pub fn escape_bytes(bytes: [u8]) -> Text {
  var escaped = ""
  for byte in bytes {
    if byte is ' '..='~' and byte is not '\\' | '\'' {
      escaped.push_char(Char(byte))
    } else {
      escaped.add("\\x{Int(byte).hex(2)}")
    }
  }

  escaped
}
