import unicode

test "the longest word is found, even with no space after it" {
  expect built_in().longest_word("회의록최종".char_list()) == 3
  expect built_in().longest_word(each("", "회", "가회의").char_list()) == 0
}

test "a file's words are learned, and its comments aren't" {
  var vocabulary = Vocabulary {}
  vocabulary.learn("\u{feff}풍물 {unicode.nfd("한울")}\r\n\n# 주석\n")
  expect vocabulary.longest_word(each("풍물", "한울").char_list()) == 2
  expect vocabulary.has_char('물') and not vocabulary.has_char('주')
}

test "a list from a Mac makes no split letter or accent familiar by itself" {
  var vocabulary = Vocabulary {}
  vocabulary.learn(unicode.nfd("한울 café"))
  expect vocabulary.has_char('é') and not vocabulary.has_char(each('\u{1112}', '\u{301}'))
}

table Piece | char: Char {
  first     | '회'
  second    | '의'
  letter    | 'a'
}

test "the longest word is the one that a plain search finds" (
  listed: List<List<Piece>>,
  name: List<Piece>,
) {
  words = listed.map(word => word.map(piece => piece.char))
  var vocabulary = Vocabulary {}
  vocabulary.learn(words.map(word => Text.from_chars(word)).join(" "))

  // A drawn name seldom begins with a long word, so each word is tried in front of it too.
  for start in words + [List<Char>()] {
    chars = start + name.map(piece => piece.char)
    sizes = words.filter(word => chars.first_items(word.size) == word).map(word => word.size)
    expect vocabulary.longest_word(chars) == (sizes.max() else 0)
  }
}
