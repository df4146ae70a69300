const book = Reading { text: "책.hwp", encoding: :legacy }

fn evidence_of(legacy_names: Int, utf8_names: Int) -> Evidence {
  var evidence = Evidence.new()
  for _ in 0..legacy_names {
    evidence.add(Reading { text: "예산.hwp", encoding: :legacy })
  }

  for _ in 0..utf8_names { evidence.add(Reading { text: "결산.hwp", encoding: :utf8 }) }
  evidence
}

test "support grows with the share of neighbors in the same encoding" {
  (legacy_names, utf8_names, support) =
    each((0, 0, 0), (0, 5, 0), (1, 0, 3), (9, 9, 3), (999, 0, 6))
  expect evidence_of(legacy_names, utf8_names).support_for(book) == support
}

test "a name that was converted twice isn't supported by those that weren't" {
  expect evidence_of(9, 0).support_for(Reading { ..book, mistaken_for: :latin_1 }) == 0
}

test "a Western mistake and one for the old encoding give each other no points for encoding" {
  western = each(Charset.latin_1, :windows_1252, :cp437)
  (own, other) = each((western, Charset.legacy), (Charset.legacy, western))
  reading = Reading { text: "책", encoding: :utf8, mistaken_for: own }
  var evidence = Evidence.new()
  evidence.add(Reading { ..reading, text: "예산", mistaken_for: other })
  expect evidence.support_for(reading) == 0

  // The stranger still counts among the siblings, and so does a word in common.
  evidence.add(Reading { ..reading, text: "결산" })
  expect evidence.support_for(reading) == 2
  expect evidence.support_for(Reading { ..reading, text: "예산" }) == 5
}

test "the Western mistakes all support each other" {
  var evidence = Evidence.new()
  evidence.add(Reading {
    ..book,
    text: "예산",
    mistaken_for: each(Charset.latin_1, :windows_1252, :cp437),
  })

  expect evidence.support_for(Reading {
    ..book,
    mistaken_for: each(Charset.latin_1, :windows_1252, :cp437),
  }) == 3
}

test "a garbled name gives and gets the same support whether or not it has been on a Mac" {
  garbled = Reading { ..book, mistaken_for: :latin_1 }
  var evidence = Evidence.new()
  evidence.add(Reading { ..garbled, text: "예산.hwp", accents_split: each(false, true) })
  expect evidence.support_for(Reading { ..garbled, accents_split: each(false, true) }) == 3
}

test "a word that a neighbor has counts in any encoding" {
  var evidence = Evidence.new()
  evidence.add(Reading { text: "추천 책 2.txt", encoding: :utf8 })
  expect evidence.support_for(book) == 3
}

test "ASCII names are no evidence" {
  var evidence = Evidence.new()
  evidence.add(Reading { text: "notes.hwp", encoding: :utf8 })
  expect evidence.support_for(Reading { text: "å.hwp", encoding: :utf8 }) == 0
}

// The claims take words_in as it is.
test "a word is a whole run of characters beyond ASCII" {
  expect words_in("2004 학생회_예산(안)café.hwp") == ["학생회", "예산", "안", "é"]
  expect words_in("\u{7f}\u{80}책\u{3000}표") == ["\u{80}책\u{3000}표"]
  expect words_in(each("", "notes 2.txt")).is_empty()
}
