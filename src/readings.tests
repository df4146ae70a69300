import unicode
import ./samples { cp949, in_cp949 }

fn texts(name: [u8]) -> List<Text> { readings_of(name, cp949).map(reading => reading.text) }

test "a name is read in either encoding" {
  expect readings_of("학생회.hwp", cp949) == [Reading { text: "학생회.hwp", encoding: :utf8 }]
  expect readings_of([0xc7, 0xd0, 0xbb, 0xfd, 0xc8, 0xb8], cp949)
    == [Reading { text: "학생회", encoding: :legacy }]
}

test "ASCII has just one reading" { expect texts("notes.txt") == ["notes.txt"] }

test "bytes that are valid in both encodings have both readings" {
  expect texts([0xc3, 0xa5]) == ["å", "책"]
}

test "a name that was cut inside a character has no reading" {
  expect texts(in_cp949("학생회")[..5]).is_empty()
}

test "a reading that would come back as other bytes isn't offered" {
  legacy = mapping.parse("0xB0A1 0xAC00\n0xFEA1 0xAC00\n0xFEA2 0x0041")
  expect readings_of([0xb0, 0xa1], legacy).size == 1
  expect readings_of([0xfe, each(0xa1, 0xa2)], legacy).is_empty()
}

test "split letters are joined, in either encoding" {
  expect texts(unicode.nfd("학생회.hwp")).has("학생회.hwp")
  expect texts(unicode.nfd("학생회") + "_최종.hwp").has("학생회_최종.hwp")
  expect texts("ㅎㅏㄱㅅㅐㅇ").has("학생")
  expect texts(in_cp949("ㅎㅏㄱㅅㅐㅇ")) == ["ㅎㅏㄱㅅㅐㅇ", "학생"]
}
