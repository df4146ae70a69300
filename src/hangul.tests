import unicode

test "every syllable splits as Unicode says, and joins again" {
  for code_point in 0xac00..=0xd7a3 {
    syllable = "{char_at(code_point)}"
    expect split(syllable, Joining { alphabet: :conjoining }) == unicode.nfd(syllable)

    for alphabet in Alphabet.all {
      joining = Joining { alphabet }
      expect join(split(syllable, joining), alphabet) == (syllable, joining)
    }
  }
}

test "the standalone letters are in the same order as the conjoining ones" {
  expect unicode.nfkd(Text.from_chars(standalone_letters.initials + standalone_letters.vowels))
    == Text.from_chars(conjoining_letters.initials + conjoining_letters.vowels)
  expect split("각갃갅갉갏값갔갛", Joining { alphabet: :standalone })
    == "ㄱㅏㄱㄱㅏㄳㄱㅏㄵㄱㅏㄺㄱㅏㅀㄱㅏㅄㄱㅏㅆㄱㅏㅎ"
}

test "a standalone consonant goes with the vowel after it" {
  expect join("ㅎㅚㅇㅢㄹㅗㄱ 2.hwp", :standalone) is some(("회의록 2.hwp", _))
}

test "syllables that were already whole stay whole" {
  name = unicode.nfd("예산") + "_최종"
  joining = Joining { alphabet: :conjoining, already_whole: [3, 4] }
  expect join(name, :conjoining) == ("예산_최종", joining)
  expect split("예산_최종", joining) == name
}

expect join("학생회.hwp", :conjoining) is none
expect join(unicode.nfd("학생회.hwp"), :standalone) is none
expect join("ㅋㅋㅠㅠ", :standalone) is none

table Piece         | char: Char {
  initial           | '\u{1100}'
  vowel             | '\u{1161}'
  final             | '\u{11a8}'
  either_consonant  | 'ㄱ'
  initial_consonant | 'ㄸ'
  final_consonant   | 'ㄳ'
  standalone_vowel  | 'ㅏ'
  syllable          | '가'
  ascii             | 'a'
}

test "a split undoes any join" (pieces: List<Piece>, alphabet: Alphabet) {
  text = Text.from_chars(pieces.map(piece => piece.char))
  if join(text, alphabet) is some((joined, joining)) { expect split(joined, joining) == text }
}
