const book = Reading { text: "책.hwp", encoding: :legacy }

fn evidence_of(legacy_names: Int, utf8_names: Int) -> Evidence {
  var evidence = Evidence.new()
  for _ in 0..legacy_names {
    evidence.add(Reading { text: "예산.hwp", encoding: :legacy })
  }

  for _ in 0..utf8_names { evidence.add(Reading { text: "결산.hwp", encoding: :utf8 }) }
  evidence
}

test "support grows with the share of neighbors in the same encoding" {
  (legacy_names, utf8_names, support) =
    each((0, 0, 0), (0, 5, 0), (1, 0, 3), (9, 9, 3), (999, 0, 6))
  expect evidence_of(legacy_names, utf8_names).support_for(book) == support
}

test "a name that was converted twice isn't supported by those that weren't" {
  expect evidence_of(9, 0).support_for(Reading { ..book, mistaken_for: :latin_1 }) == 0
}

test "a garbled name gives and gets the same support whether or not it has been on a Mac" {
  garbled = Reading { ..book, mistaken_for: :latin_1 }
  var evidence = Evidence.new()
  evidence.add(Reading { ..garbled, text: "예산.hwp", accents_split: each(false, true) })
  expect evidence.support_for(Reading { ..garbled, accents_split: each(false, true) }) == 3
}

test "a word that a neighbor has counts in any encoding" {
  var evidence = Evidence.new()
  evidence.add(Reading { text: "추천 책 2.txt", encoding: :utf8 })
  expect evidence.support_for(book) == 3
}

test "ASCII names are no evidence" {
  var evidence = Evidence.new()
  evidence.add(Reading { text: "notes.hwp", encoding: :utf8 })
  expect evidence.support_for(Reading { text: "å.hwp", encoding: :utf8 }) == 0
}

// The claims take words_in as it is.
test "a word is a whole run of characters beyond ASCII" {
  expect words_in("2004 학생회_예산(안)café.hwp") == ["학생회", "예산", "안", "é"]
  expect words_in("\u{7f}\u{80}책\u{3000}표") == ["\u{80}책\u{3000}표"]
  expect words_in(each("", "notes 2.txt")).is_empty()
}
