import ./charsets { Charset }
import ./garbling { History, Route, misread, on_mac, on_web, western_pages }
import ./hangul { Alphabet, Joining }
import ./items { item_at }
import ./samples { cp949, in_cp949, utf8, words }

// Surveys these paths, and says what became of the first.
fn outcome(paths: [List<u8>]) -> Text {
  describe(survey(paths.map(path => item_at(path)), cp949, words)[0])
}

fn describe(entry: Entry) -> Text {
  texts = entry.verdict.best().map(i => entry.study.readings[i].text)
  "{entry.verdict.confidence()} {texts.join(" ")}"
}

test "each kind of garbling is clear in an ordinary name" {
  name = each(
    utf8("회의록.hwp"),
    in_cp949("회의록.hwp"),
    on_mac("회의록.hwp"),
    utf8("ㅎㅚㅇㅢㄹㅗㄱ.hwp"),
    Route.latin_1.garble(in_cp949("회의록.hwp")),
    Route.latin_1.garble("회의록.hwp"),
  )
  expect outcome([name]) == "clear 회의록.hwp"
}

test "a name in keyboard letters is joined after a Mac has split the rest of it" {
  expect outcome([on_mac("ㅎㅏㄱㅅㅐㅇ 회의록.hwp")]) == "clear 학생 회의록.hwp"
}

test "a face is joined like other keyboard letters, and one ㅠㅠ keeps a whole name unjoined" {
  expect outcome([utf8("사진ㅇㅡㅇ")]) == "clear 사진응"
  expect outcome([utf8("ㅎㅚㅇㅢㄹㅗㄱㅠㅠ")]) == "clear ㅎㅚㅇㅢㄹㅗㄱㅠㅠ"
}

test "familiar words show that valid UTF-8 is really the old encoding" {
  expect in_cp949("치킨") == "ġŲ".bytes
  expect outcome([in_cp949("치킨")]) == "clear 치킨"
}

// CP949 has a hanja once for each way to say it, and Unicode normalizes the repeats to the first.
test "a listed word settles a name, even if its hanja is a repeat" {
  legacy = mapping.parse("0xD2A9 0xF92A")
  var listed = vocabulary.built_in()
  listed.learn("\u{f92a}")
  expect describe(survey([item_at([0xd2, 0xa9])], legacy, listed)[0]) == "clear \u{f92a}"
}

// é in UTF-8 and 챕 in CP949 are the same two bytes, and score the same.
test "siblings settle a tie either way, and it stays if they're absent or divided" {
  name = utf8("é")
  expect outcome([name]) == "ambiguous é 챕"
  expect outcome([name, utf8("notes.txt")]) == "ambiguous é 챕"
  expect outcome([name, in_cp949("예산")]) == "likely 챕"
  expect outcome([name, utf8("결산")]) == "likely é"
  expect outcome([name, in_cp949("예산"), utf8("결산")]) == "ambiguous é 챕"
}

test "only clear names in the same folder are evidence" {
  expect outcome([utf8("a/é"), in_cp949("b/예산"), in_cp949("a/b/예산"), in_cp949("예산")])
    == "ambiguous é 챕"
  expect outcome([in_cp949("책")]) == "doubtful 책"
  expect outcome([utf8("é"), in_cp949("책")]) == "ambiguous é 챕"
}

test "a foreign name that's also valid in the old encoding is left for its siblings to settle" {
  name = each("Dương", "Cũ", "µs")
  siblings = List.filled_by(9, i => utf8("결산 {i}"))
  expect outcome([utf8(name)] + siblings).split(' ').list()[1..] == [name]
}

test "siblings settle whether a common sign is intact, or is a syllable in the old encoding" {
  name = each("©", "®", "£", "§", "¼", "½", "¾") + each("", " 2009.jpg")
  syllable = cp949.decode(name) else panic("each sign's bytes are a syllable")
  expect outcome([utf8(name)]) == "ambiguous {name} {syllable}"
  expect outcome([utf8(name), utf8("결산")]) == "likely {name}"
  expect outcome([utf8(name), in_cp949("결산")]) == "likely {syllable}"
}

// Its bytes are the 짜 of 진짜, which is a familiar word, so the two readings don't tie.
test "a yen sign is doubtful, and many UTF-8 siblings get it picked" {
  expect outcome([utf8("¥")]) == "doubtful 짜"
  expect outcome([utf8("¥")] + List.filled_by(9, i => utf8("결산 {i}"))) == "doubtful ¥"
}

test "a thousand siblings don't overrule a clear reading" {
  crowd = List.filled_by(1000, i => in_cp949("예산 챕 {i}"))
  expect outcome([utf8("café")] + crowd) == "clear café"
}

table Sample   | name: Str | is_legacy: Bool {
  old_word     | "예산"    | true
  new_word     | "결산"    | false
  old_book     | "책"      | true
  old_chapters | "예산 챕" | true
  accent       | "é"       | false
  cafe         | "café"    | false
  odd          | "똠"      | true
  plain        | "a"       | false
}

test "the order of the files doesn't matter, and a clear name reads as it does alone" (
  files: List<(Bool, Sample)>,
) {
  items = files.map(((is_nested, sample)) => Item {
    folder: utf8(if is_nested { "a" } else { "" }),
    name: if sample.is_legacy { in_cp949(sample.name) } else { utf8(sample.name) },
  })

  entries = survey(items, cp949, words)
  expect survey(items.reversed(), cp949, words) == entries.reversed()
  for entry in entries {
    alone = outcome([entry.item.name])
    if alone.starts_with("clear") or entry.verdict is :clear(_) { expect describe(entry) == alone }
  }
}

// A web name is never escaped again, since it would then be decoded only once.
type BeforeWeb = History where it is not :web | :web_utf8

table Wording | text: Str {
  budget      | "예산 1+1"
  book        | "책"
  chapter     | "챕"
  both        | "예산 챕"
  percent     | "회 %41 5%"
}

test "a web name fares as its decoded bytes would, and so do its siblings" (
  files: List<(Wording, BeforeWeb, Bool)>,
  is_small: Bool,
) {
  bare = files.map(((wording, history, _)) => item_at(history.name_for(wording.text)))
  saved = List.filled_by(files.size, i => {
    if files[i].2 { item_at(on_web(bare[i].name, is_small)) } else { bare[i] }
  })

  expected = survey(bare, cp949, words)
  for i, entry in survey(saved, cp949, words) {
    is_web = files[i].2
    if is_web and expected[i].verdict is :unreadable {
      expect describe(entry) == "clear {entry.item.name.utf8_lossy()}"
      expect entry.study.readings.map(reading => reading.web) == [none]
      continue
    }

    expect entry.study.readings.all(reading => (reading.web is not none) == is_web)
    expect entry.study.readings.map(reading => Reading { ..reading, web: none })
      == expected[i].study.readings
    expect entry.study.ratings == expected[i].study.ratings
    expect entry.support == expected[i].support and entry.verdict == expected[i].verdict
  }
}

// In this table no byte beyond ASCII is a character, so nothing competes with the gibberish.
const no_rivals = mapping.parse("0xFEFE 0xAC00") catch _ { panic("the table is valid") }

test "no garbled syllables are clear or likely as gibberish, or evidence for a sibling" (
  first: u16,
  second: u16,
  is_legacy: Bool,
) {
  syllables = samples.syllables()
  meant = Text.from_chars([first, second].map(number => syllables[number % syllables.size]))
  encoded = if is_legacy { in_cp949(meant) } else { utf8(meant) }
  for page in western_pages {
    garbled = misread(encoded, page)

    // Of the everyday symbols, just these are in a Western character set.
    if garbled.chars.all(char => "°±²³µ×·…‘’“”–—■".contains("{char}")) { continue }

    name = item_at(utf8("{garbled}_최종.hwp"))
    crowd = List.filled_by(9, i => item_at(utf8("최종 {i}")))
    expect survey([name] + crowd, no_rivals, words)[0].verdict == :doubtful(0)

    // This sibling isn't clear, so it doesn't support itself.
    expect survey([name, item_at(utf8("똠"))], no_rivals, words)[1].support == [0]
  }
}

// All that's known of a name's readings that were mistaken for a Western character set.
fn western_readings(name: [u8]) -> List<(Text, Joining?, Charset, Charset?, Rating)> {
  study = study_alone(name, cp949, words)
  known = List.filled_by(study.readings.size, i => {
    reading = study.readings[i]
    (reading.text, reading.joining, reading.encoding, reading.mistaken_for, study.ratings[i])
  })

  known.filter(((_, _, _, mistake, _)) => mistake is some(:latin_1 | :windows_1252 | :cp437))
}

fn expect_mac_hides_nothing(meant: Str, encoded: [u8]) {
  for page in western_pages {
    garbled = misread(encoded, page)
    from_mac = on_mac(garbled)
    expect readings_of(from_mac, cp949).any(reading => reading.text == meant)
    expect western_readings(from_mac) == western_readings(garbled)

    // The gibberish itself is the first reading, and gains nothing on the true one.
    expect study_alone(from_mac, cp949, words).ratings[0]
      == study_alone(garbled, cp949, words).ratings[0]
  }
}

table Piece    | text: Str {
  word         | "회의"
  doubtful     | "책"
  extended     | "똠"
  accent       | "é"
  split_accent | "e\u{301}"
  letter       | "a"
  space        | " "
}

test "a garbled name keeps its true reading on a Mac, and its others, with their scores" (
  pieces: List<Piece>,
  alphabet: Alphabet?,
) {
  meant = pieces.map(piece => piece.text).join("")
  joining = alphabet.map(letters => Joining { alphabet: letters })
  spelled = if joining is some(letters) { hangul.split(meant, letters) } else { meant }
  expect_mac_hides_nothing(meant, spelled)

  // The old encoding lacks accents and conjoining letters.
  if cp949.encode(spelled) is some(encoded) { expect_mac_hides_nothing(meant, encoded) }
}

test "a Mac hides no garbled syllable, whichever accented letters it became" {
  for syllable in samples.syllables() {
    expect_mac_hides_nothing("{syllable}", "{syllable}")
    expect_mac_hides_nothing("{syllable}", in_cp949("{syllable}"))
  }
}
