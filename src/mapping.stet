// A character set that extends ASCII with codes of one or two bytes, and the file that defines one.

// A code is one byte from 0x80 up, or two bytes of which the first is from 0x80 up.
type Code = Int where 0x80 <= it <= 0xff or 0x8000 <= it <= 0xffff

// If several codes stand for one character, `codes` has the first.
pub type Mapping { chars: Map<Code, Char> = Map(), codes: Map<Char, Code> = Map() }

// Makes a one-byte character set from the characters of the bytes 0x80 to 0xff.
pub fn Mapping.of_upper_half(chars: [Char]) -> Mapping {
  require chars.size == 128

  var mapping = Mapping {}
  for index, char in chars { mapping.add(0x80 + index, char) }
  mapping
}

// Returns none unless every byte belongs to a character.
pub fn Mapping.decode(self, bytes: [u8]) -> Text? {
  var text = "", at = 0
  while at < bytes.size {
    first = bytes[at]
    if first < 0x80 {
      text.push_char(Char(first))
      at += 1
    } else if @chars.get(first) is some(char) {
      text.push_char(char)
      at += 1
    } else {
      text.push_char(try @chars.get(try bytes.be16(at)))
      at += 2
    }
  }

  text
}

// Returns none unless every character has a code.
pub fn Mapping.encode(self, text: Str) -> List<u8>? {
  var bytes = List<u8>()
  for char in text.chars {
    code: Int = if Int(char) < 0x80 { Int(char) } else { try @codes.get(char) }
    if code <= 0xff { bytes.push(u8(code)) } else { bytes.put_be16(u16(code)) }
  }

  bytes
}

pub fn Mapping.chars_beyond_ascii(self) -> List<Char> { @codes.keys() }

fn Mapping.add(edit self, code: Code, char: Char) {
  @chars[code] = char
  if not @codes.has(char) { @codes[char] = code }
}

pub table Problem | message: Str {
  malformed       | "expected a code and a character, such as 0xB0A1 0xAC00"
  bad_code        | "a code has one byte, or two that begin with 0x80 or more"
  bad_char        | "that isn't a Unicode character"
  conflict        | "an earlier line gives this code another character"
}

pub data BadLine { number: Int, problem: Problem }
pub data NoTwoByteCodes {}

// Reads the format of the Unicode Consortium's CP949.TXT. A line has a code, its character, and
// perhaps a comment after #. A code without a character is undefined.
pub fn parse(file: [u8]) -> Mapping {
  var mapping = Mapping {}
  for index, line in (file.strip_prefix("\u{feff}") else file).lines() {
    mapping.add_line(line) catch problem { fail BadLine { number: index + 1, problem } }
  }

  if not mapping.chars.any((code, _) => code > 0xff) { fail NoTwoByteCodes {} }
  mapping
}

fn Mapping.add_line(edit self, line: [u8]) {
  numbers = line.cut('#').0.words().map(word => parse_hex(word) else fail Problem.malformed)
  if numbers.size <= 1 { return }
  [number, code_point] = numbers else fail Problem.malformed

  // ASCII is always itself, even in a table that puts the won sign in the backslash's place.
  if number < 0x80 { return }

  code = Code.of(number) else fail Problem.bad_code
  char = Char.of(u32.of(code_point) else fail Problem.bad_char) else fail Problem.bad_char
  if @chars.get(code) is some(earlier) and earlier != char { fail Problem.conflict }
  @add(code, char)
}

fn parse_hex(word: [u8]) -> Int? {
  (try (word.strip_prefix("0x") else word.strip_prefix("0X"))).parse_digits(16)
}
