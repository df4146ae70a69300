const sample = """
  # A comment, and then a blank line.

  0x41\t0x0041\t#LATIN CAPITAL LETTER A
  0x5C 0x20A9
  0x80 0x0080
  0x81      #DBCS LEAD BYTE
  0x8C63 0xB620
  0xb0a1 0XAC00
  """

test "codes of one and two bytes go both ways" {
  mapping = parse(sample)
  bytes = [u8('A'), 0xb0, 0xa1, '\\', 0x80, 0x8c, 'c', 'c']
  expect mapping.decode(bytes) == "A가\\\u{80}똠c"
  expect mapping.encode("A가\\\u{80}똠c") == bytes[..]
}

test "nothing stands in for what the table lacks" {
  mapping = parse(sample)
  expect mapping.decode([0xb0, 0xa2]) is none
  expect mapping.decode([0xb0, 0xa1, 0xb0]) is none
  expect mapping.encode(each("각", "₩")) is none
}

test "a table may come from Windows, and its comments needn't be UTF-8" {
  mapping = parse(concat(["\u{feff}0xB0A1 0xAC00 # ", [0xb0, 0xa1], "\r\n0xB0A2 0xAC01\r\n"]))
  expect mapping.decode([0xb0, 0xa1, 0xb0, 0xa2]) == "가각"
}

test "a character that has two codes is written with the first" {
  mapping = parse("0xB0A1 0xAC00\n0xC9A1 0xAC00\n0xB0A1 0xAC00")
  expect mapping.decode([0xc9, 0xa1]) == "가"
  expect mapping.encode("가") == [u8(0xb0), 0xa1][..]
}

test "a bad line is refused by its number" {
  (line, problem) = each(
    ("B0A2 AC01", Problem.malformed),
    ("0xB0A2 0xAC01 0xAC02", Problem.malformed),
    ("0xB0A2 0xFFFFFFFFFFFFFFFFFF", Problem.malformed),
    ("0x3021 0xAC00", Problem.bad_code),
    ("0x8FA1A1 0xAC00", Problem.bad_code),
    ("0xB0A2 0xD800", Problem.bad_char),
    ("0xB0A2 0x110000", Problem.bad_char),
    ("0xB0A1 0xAC01", Problem.conflict),
  )
  expect parse("0xB0A1 0xAC00\n{line}") fails BadLine { number: 2, problem }
}

expect parse("") fails NoTwoByteCodes {}
expect parse("0xE9 0x00E9") fails NoTwoByteCodes {}

test "a damaged table is read or refused, with no panic" (position: u16, byte: u8, name: List<u8>) {
  var file = copy sample.bytes
  file[Int(position) % file.size] = byte
  mapping = parse(file) catch _ { return }
  _ = mapping.decode(name)
}
