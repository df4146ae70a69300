test "the ranges have every character that Unicode's composed form leaves split" {
  for code in 0..=0x10ffff {
    char = Char.of(u32(code)) else continue
    composed = unicode.nfc("{char}").char_list()
    if composed.size > 1 { expect left_split.get(composed) == char }
  }
}
