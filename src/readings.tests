import unicode
import ./samples { cp949, in_cp949 }

fn texts(name: [u8]) -> List<Text> { readings_of(name, cp949).map(reading => reading.text) }

test "a name is read in either encoding" {
  expect readings_of("학생회.hwp", cp949) == [Reading { text: "학생회.hwp", encoding: :utf8 }]
  expect readings_of([0xc7, 0xd0, 0xbb, 0xfd, 0xc8, 0xb8], cp949)
    == [Reading { text: "학생회", encoding: :legacy }]
}

test "ASCII has just one reading" { expect texts("notes.txt") == ["notes.txt"] }

test "bytes that are valid in both encodings have both readings" {
  expect texts([0xc3, 0xa5]) == ["å", "책"]
}

test "a name that was cut inside a character has no reading" {
  expect texts(in_cp949("학생회")[..5]).is_empty()
}

test "a reading that would come back as other bytes isn't offered" {
  legacy = mapping.parse("0xB0A1 0xAC00\n0xFEA1 0xAC00\n0xFEA2 0x0041")
  expect readings_of([0xb0, 0xa1], legacy).size == 1
  expect readings_of([0xfe, each(0xa1, 0xa2)], legacy).is_empty()
}

test "split letters are joined, in either encoding" {
  expect texts(unicode.nfd("학생회.hwp")).has("학생회.hwp")
  expect texts(unicode.nfd("학생회") + "_최종.hwp").has("학생회_최종.hwp")
  expect texts("ㅎㅏㄱㅅㅐㅇ").has("학생")
  expect texts(in_cp949("ㅎㅏㄱㅅㅐㅇ")) == ["ㅎㅏㄱㅅㅐㅇ", "학생"]
}

// Python's codecs made these.
test "a name that was converted twice is traced back" {
  (name, encoding, mistake) = each(
    ("ÇÐ»ýÈ¸", Charset.legacy, Charset.latin_1),
    ("╟╨╗²╚╕", Charset.legacy, Charset.cp437),
    ("í\u{95}\u{99}ì\u{83}\u{9d}í\u{9a}\u{8c}", Charset.utf8, Charset.latin_1),
    ("í•™ìƒ\u{9d}íšŒ", Charset.utf8, Charset.windows_1252),
    ("φòÖ∞â¥φÜî", Charset.utf8, Charset.cp437),
  )
  expect readings_of(name, cp949).has(Reading { text: "학생회", encoding, mistaken_for: mistake })
}

test "UTF-8 that was mistaken for the old encoding is traced back" {
  expect readings_of("caf챕", cp949)
    .has(Reading { text: "café", encoding: :utf8, mistaken_for: :legacy })
}

test "a name that was split and then converted twice is traced back" {
  expect texts(Text.from_latin1(unicode.nfd("학생회"))).has("학생회")
}

test "readings from before a Mac follow all the others, even the joined ones" {
  // In this table, the name's own bytes are two letters that can be joined.
  legacy = mapping.parse("0xC0B0 0xC721\n0xCC80 0x1100\n0xC2B0 0x1161")
  expect readings_of("A\u{300}°", legacy).map(reading => (reading.text, reading.accents_split))
    == [("A\u{300}°", false), ("A\u{1100}\u{1161}", false), ("A가", false), ("육", true)]
}

test "a name isn't traced back through a Mac unless a Mac would have written just those bytes" {
  expect texts("E\u{300}¸A\u{300}C\u{327}").has("회의")

  // One has an accent that's still whole, and the other an accent that only normalizes to U+0300.
  name = each("È¸A\u{300}C\u{327}", "E\u{340}¸A\u{300}C\u{327}")
  expect not texts(name).has("회의")
}

table Piece | text: Str {
  word      | "회의"
  doubtful  | "책"
  extended  | "똠"
  letter    | "a"
  digit     | "2"
}

test "however a name was garbled, the original is offered" (
  pieces: List<Piece>,
  alphabet: Alphabet?,
  is_legacy: Bool,
  mistaken_for: Charset?,
) {
  reading = Reading {
    text: pieces.map(piece => piece.text).join(""),
    joining: alphabet.map(letters => Joining { alphabet: letters }),
    encoding: if is_legacy { :legacy } else { :utf8 },
    mistaken_for,
  }

  // Some routes lose bytes, and a name that took one can't be traced.
  name = reading.restore(cp949) else return
  expect texts(name).has(reading.text)
}

// This doesn't garble by Reading.restore, which only knows the mixes that the program undoes.
test "the original is offered whichever way each of its parts was split" (
  parts: List<(Piece, Alphabet?)>,
  is_converted_twice: Bool,
) {
  spelled = parts
    .map(((piece, alphabet)) => {
      if alphabet is some(letters) {
        hangul.split(piece.text, Joining { alphabet: letters })
      } else {
        piece.text
      }
    })
    .join("")

  name = if is_converted_twice { Text.from_latin1(spelled) } else { spelled }
  meant = parts.map(((piece, _)) => piece.text).join("")
  expect texts(name).has(meant)
  expect texts(unicode.nfd(name)).has(meant)
}

test "valid UTF-8 always has a reading, and no bytes cause a panic" (name: List<u8>) {
  expect texts(name).size > 0 or name.utf8() is none
}
