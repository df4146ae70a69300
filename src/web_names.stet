// Decodes the escapes in a name that came from the web, such as %C8%B8.hwp, and puts them back.

// How one byte was written. Each of an escape's two hex digits may be in either case.
pub type Spelling = plain | escaped(is_first_capital: Bool, is_second_capital: Bool)

// There's a spelling for each byte.
pub data Decoded { bytes: List<u8>, spellings: List<Spelling> }

// One escape beyond ASCII is too easily an accident, as in 20%ACE.txt.
pub spec fn is_web_name(name: [u8]) -> Bool {
  (every byte in name { byte < 0x80 })
    and any at in 0..name.size { is_high_escape(name, at) and is_high_escape(name, at + 3) }
}

spec fn is_high_escape(name: [u8], at: Int) -> Bool {
  0 <= at < name.size - 2
    and name[at] == '%'
    and name[at + 1] is '8'..='9' | 'a'..='f' | 'A'..='F'
    and name[at + 2] is '0'..='9' | 'a'..='f' | 'A'..='F'
}

// The name that these bytes make, when each is written as its spelling says.
pub spec fn spelled(bytes: [u8], spellings: [Spelling]) -> [u8] {
  byte = bytes.last() else return []
  spelling = spellings.last() else return []
  spelled(bytes[..bytes.size - 1], spellings[..spellings.size - 1]) + match spelling {
    :plain => [byte]
    :escaped(first, second) => ['%', hex_digit(byte / 16, first), hex_digit(byte % 16, second)]
  }
}

// Returns none unless this is a web name. A + or a stray % stands for itself.
pub fn decode(name: [u8]) -> Decoded? {
  claim (result is not none) == is_web_name(name)
  claim if result is some(decoded) {
    decoded.bytes == name.percent_decoded_leniently(false)
      and decoded.spellings.size == decoded.bytes.size
      and spelled(decoded.bytes, decoded.spellings) == name
  }

  // So a name is never decoded twice.
  claim if result is some(decoded) { not decoded.bytes.is_ascii() }

  if not name.is_ascii() or not has_high_pair(name) { return none }

  var bytes = List<u8>(), spellings = List<Spelling>(), at = 0
  while at < name.size {
    invariant spelled(bytes, spellings) == name[..at]
    invariant bytes + name[at..].percent_decoded_leniently(false)
      == name.percent_decoded_leniently(false)
    invariant every start in 0..at {
      if is_high_escape(name, start) { not bytes.is_ascii() }
    }

    if escape_at(name, at) is some(byte) {
      bytes.push(byte)
      spellings.push(:escaped(name[at + 1] is 'A'..='F', name[at + 2] is 'A'..='F'))
      at += 3
    } else {
      bytes.push(name[at])
      spellings.push(:plain)
      at += 1
    }
  }

  Decoded { bytes, spellings }
}

// Reverses `decode`. Returns none unless there's a spelling for each byte.
pub fn encode(bytes: [u8], spellings: [Spelling]) -> List<u8>? {
  claim (result is not none) == (bytes.size == spellings.size)
  claim if result is some(written) { written == spelled(bytes, spellings) }

  if bytes.size != spellings.size { return none }

  var name = List<u8>()
  for at, byte in bytes {
    match spellings[at] {
      :plain => name.push(byte)
      :escaped(first, second) =>
        name.extend(['%', hex_digit(byte / 16, first), hex_digit(byte % 16, second)])
    }
  }

  name
}

// Whether two escapes in a row both stand for bytes beyond ASCII.
fn has_high_pair(name: [u8]) -> Bool {
  any at in 0..name.size {
    escape_at(name, at) is some(0x80..=0xff) and escape_at(name, at + 3) is some(0x80..=0xff)
  }
}

// If an escape begins here, returns the byte that it stands for.
fn escape_at(name: [u8], at: Int) -> u8? {
  if name.get(at) != '%' or at + 2 >= name.size { return none }
  u8(16 * (try name[at + 1].to_digit(16)) + (try name[at + 2].to_digit(16)))
}

fn hex_digit(value: u8, is_capital: Bool) -> u8 {
  require value < 16

  if value < 10 { '0' + value } else if is_capital { 'A' + value - 10 } else { 'a' + value - 10 }
}
