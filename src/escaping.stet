// Makes names that strangers chose safe to print, without making different names look alike.
import unicode

// Writes each byte that isn't printable ASCII as \xNN, and so too the backslash and the single
// quote. Between $' and ', a shell turns the result back into the same bytes.
pub fn escape_bytes(bytes: [u8]) -> Text {
  var escaped = ""
  for byte in bytes {
    if byte is ' '..='~' and byte is not '\\' | '\'' {
      escaped.push_char(Char(byte))
    } else {
      escaped.add("\\x{Int(byte).hex(2)}")
    }
  }

  escaped
}

// Writes each character that's invisible, or that a terminal would act on, as \u{N}. So too the
// backslash, and the slash, which would pass for a folder.
pub fn escape_text(text: Str) -> Text {
  var escaped = ""
  for char in text.chars {
    is_visible = unicode.is_printable(char) and not unicode.is_default_ignorable(char)
    if is_visible and not char.is_unsafe_to_print() and char is not '\\' | '/' {
      escaped.push_char(char)
    } else {
      escaped.add("\\u\{{Int(char).hex(2)}}")
    }
  }

  escaped
}
