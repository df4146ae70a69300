// Makes names that strangers chose safe to print, without making different names look alike.
import unicode

// Whether text has no ASCII control character, such as a line break or ESC.
pub spec fn has_no_controls(text: [u8]) -> Bool {
  every byte in text { byte >= ' ' and byte != 0x7f }
}

pub spec fn is_one_line(text: [u8]) -> Bool {
  text.last() == '\n' and has_no_controls(text[..text.size - 1])
}

// Writes each byte that isn't printable ASCII as \xNN, and so too the backslash and the single
// quote.
pub fn escape_bytes(bytes: [u8]) -> Text {
  // Nothing in a name can close the shell's quotes.
  claim every byte in result.bytes { byte is ' '..='~' and byte != '\'' }

  var escaped = ""
  for byte in bytes {
    if is_plain_byte(byte) {
      escaped.push_char(Char(byte))
    } else {
      escaped.add("\\x{Int(byte).hex(2)}")
    }
  }

  escaped
}

// Writes a path as $'…', which a shell turns back into the same bytes.
pub fn quote_path(path: [u8]) -> Text { "$'{escape_bytes(path)}'" }

fn is_plain_byte(byte: u8) -> Bool { byte is ' '..='~' and byte is not '\\' | '\'' }

// Reverses `escape_bytes`. Any byte may be escaped, and those that it escapes have to be.
pub fn unescape_bytes(escaped: [u8]) -> List<u8>? {
  var bytes = List<u8>(), rest = escaped
  while rest.first() is some(byte) {
    if rest.strip_prefix(`\x`) is some(digits) {
      bytes.push(try u8.of(try (try digits.slice(0, 2)).parse_digits(16)))
      rest = digits[2..]
    } else {
      if not is_plain_byte(byte) { return none }
      bytes.push(byte)
      rest = rest[1..]
    }
  }

  bytes
}

// Writes each character that's invisible, or that a terminal would act on, as \u{N}. So too the
// backslash, and the slash, which would pass for a folder.
pub fn escape_text(text: Str) -> Text {
  claim has_no_controls(result) and not result.has('/')

  var escaped = ""
  for char in text.chars {
    if is_plain_char(char) and char != '/' {
      escaped.push_char(char)
    } else {
      escaped.add("\\u\{{Int(char).hex(2)}}")
    }
  }

  escaped
}

fn is_plain_char(char: Char) -> Bool {
  is_visible = unicode.is_printable(char) and not unicode.is_default_ignorable(char)
  is_visible and not char.is_unsafe_to_print() and char != '\\'
}

// Reverses `escape_text`. Any character may be escaped, and a backslash or an invisible one has to
// be.
pub fn unescape_text(escaped: Str) -> Text? {
  var text = "", rest = escaped
  loop {
    (plain, escape) = rest.cut_text(`\u{`)
    if not plain.chars.all(char => is_plain_char(char)) { return none }
    text.add(plain)

    (digits, following) = (escape else return text).cut('}')
    text.push_char(try Char.of(try u32.of(try digits.parse_digits(16))))
    rest = try following
  }
}
