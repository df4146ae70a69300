// Decodes the escapes in a name that came from the web, such as %C8%B8.hwp, and puts them back.

// How one byte was written. Each of an escape's two hex digits may be in either case.
pub type Spelling = plain | escaped(is_first_capital: Bool, is_second_capital: Bool)

// There's a spelling for each byte.
pub data Decoded { bytes: List<u8>, spellings: List<Spelling> }

// Returns none unless this is a web name. A + or a stray % stands for itself.
pub fn decode(name: [u8]) -> Decoded? {
  if not is_web_name(name) { return none }

  var bytes = List<u8>(), spellings = List<Spelling>(), at = 0
  while at < name.size {
    if escape_at(name, at) is some(byte) {
      bytes.push(byte)
      spellings.push(:escaped(name[at + 1] is 'A'..='F', name[at + 2] is 'A'..='F'))
      at += 3
    } else {
      bytes.push(name[at])
      spellings.push(:plain)
      at += 1
    }
  }

  Decoded { bytes, spellings }
}

// Reverses `decode`. Returns none unless there's a spelling for each byte.
pub fn encode(bytes: [u8], spellings: [Spelling]) -> List<u8>? {
  if bytes.size != spellings.size { return none }

  var name = List<u8>()
  for at, byte in bytes {
    match spellings[at] {
      :plain => name.push(byte)
      :escaped(first, second) =>
        name.extend(['%', hex_digit(byte / 16, first), hex_digit(byte % 16, second)])
    }
  }

  name
}

// One such escape is too easily an accident, as in 20%ACE.txt.
fn is_web_name(name: [u8]) -> Bool {
  name.is_ascii() and any at in 0..name.size {
    escape_at(name, at) is some(0x80..=0xff) and escape_at(name, at + 3) is some(0x80..=0xff)
  }
}

// If an escape begins here, returns the byte that it stands for.
fn escape_at(name: [u8], at: Int) -> u8? {
  if name.get(at) != '%' or at + 2 >= name.size { return none }
  u8(16 * (try name[at + 1].to_digit(16)) + (try name[at + 2].to_digit(16)))
}

fn hex_digit(value: u8, is_capital: Bool) -> u8 {
  require value < 16

  if value < 10 { '0' + value } else if is_capital { 'A' + value - 10 } else { 'a' + value - 10 }
}
