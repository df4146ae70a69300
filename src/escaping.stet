// Makes names that strangers chose safe to print, without making different names look alike.
import unicode

// Whether text has no ASCII control character, such as a line break or ESC.
pub spec fn has_no_controls(text: [u8]) -> Bool {
  every byte in text { byte >= ' ' and byte != 0x7f }
}

pub spec fn is_one_line(text: [u8]) -> Bool {
  text.last() == '\n' and has_no_controls(text[..text.size - 1])
}

// Writes each byte that isn't printable ASCII as \xNN, and so too the backslash and the single
// quote. Between $' and ', a shell turns the result back into the same bytes.
pub fn escape_bytes(bytes: [u8]) -> Text {
  // Nothing in a name can close the shell's quotes.
  claim every byte in result.bytes { byte is ' '..='~' and byte != '\'' }

  var escaped = ""
  for byte in bytes {
    if byte is ' '..='~' and byte is not '\\' | '\'' {
      escaped.push_char(Char(byte))
    } else {
      escaped.add("\\x{Int(byte).hex(2)}")
    }
  }

  escaped
}

// Writes each character that's invisible, or that a terminal would act on, as \u{N}. So too the
// backslash, and the slash, which would pass for a folder.
pub fn escape_text(text: Str) -> Text {
  claim has_no_controls(result) and not result.has('/')

  var escaped = ""
  for char in text.chars {
    is_visible = unicode.is_printable(char) and not unicode.is_default_ignorable(char)
    if is_visible and not char.is_unsafe_to_print() and char is not '\\' | '/' {
      escaped.push_char(char)
    } else {
      escaped.add("\\u\{{Int(char).hex(2)}}")
    }
  }

  escaped
}
