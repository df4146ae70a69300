test "escapes are decoded once, in either case, and all else stands for itself" {
  (name, meant) = each(
    ("%C3%A9", "é"),
    ("%c3%A9%C3%a9.txt", "éé.txt"),
    ("%Ec%9a%B0%20%41", "우 A"),
    ("a+%C3%A9", "a+é"),
    ("%%C3%A9%", "%é%"),
    ("%C3%A9%4", "é%4"),
    ("%C3%A9%+1%G0%0G", "é%+1%G0%0G"),
    ("%C3%A9%25C3%25A9", "é%C3%A9"),
    ("%C3%A9%2F%00", "é/\0"),
  )
  expect decode(name)?.bytes == meant.bytes
}

test "a web name is ASCII, with two escapes in a row that are beyond ASCII" {
  expect decode(each("%80%80", "%ff%FF", "%41%C8%B8", "%C8_%C8%B8")) is not none

  name =
    each("", "100%", "20%ACE", "a%20%20b", "%7F%80", "%80%7F", "%C8_%B8", "%C8%B", "%25C8%25B8")
  expect decode(name) is none
  expect decode("%C8%B8_최종") is none
}

// Drawn bytes would seldom make an escape.
table Piece | text: Str {
  percent   | "%"
  capital   | "C"
  small     | "e"
  digit     | "8"
  other     | "+"
  high      | "%aF"
  low       | "%25"
}

test "a name is decoded as a browser would, and comes back exactly" (
  before: List<Piece>,
  after: List<Piece>,
) {
  name = [before, after].map(pieces => pieces.map(piece => piece.text).join("")).join("%C8%b8")
  decoded = decode(name) else panic("it's a web name")
  expect decoded.bytes == name.bytes.percent_decode_lenient()
  expect encode(decoded.bytes, decoded.spellings) == name.bytes
}

expect encode("ab", [:plain]) is none
