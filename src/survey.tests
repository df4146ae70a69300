import unicode
import ./archive { item_at }
import ./samples { cp949, in_cp949 }

const words = vocabulary.built_in()

// Surveys these paths, and says what became of the first.
fn outcome(paths: [List<u8>]) -> Text {
  describe(survey(paths.map(path => item_at(path)), cp949, words)[0])
}

fn describe(entry: Entry) -> Text {
  texts = entry.verdict.best().map(i => entry.study.readings[i].text)
  "{entry.verdict.confidence()} {texts.join(" ")}"
}

fn utf8(text: Str) -> List<u8> { copy text.bytes }

test "each kind of garbling is clear in an ordinary name" {
  name = each(
    utf8("회의록.hwp"),
    in_cp949("회의록.hwp"),
    utf8(unicode.nfd("회의록.hwp")),
    utf8("ㅎㅚㅇㅢㄹㅗㄱ.hwp"),
    utf8(Text.from_latin1(in_cp949("회의록.hwp"))),
    utf8(Text.from_latin1("회의록.hwp")),
  )
  expect outcome([name]) == "clear 회의록.hwp"
}

test "familiar words show that valid UTF-8 is really the old encoding" {
  expect in_cp949("치킨") == "ġŲ".bytes
  expect outcome([in_cp949("치킨")]) == "clear 치킨"
}

// é in UTF-8 and 챕 in CP949 are the same two bytes, and score the same.
test "siblings settle a tie either way, and it stays if they're absent or divided" {
  name = utf8("é")
  expect outcome([name]) == "ambiguous é 챕"
  expect outcome([name, utf8("notes.txt")]) == "ambiguous é 챕"
  expect outcome([name, in_cp949("예산")]) == "likely 챕"
  expect outcome([name, utf8("결산")]) == "likely é"
  expect outcome([name, in_cp949("예산"), utf8("결산")]) == "ambiguous é 챕"
}

test "only clear names in the same folder are evidence" {
  expect outcome([utf8("a/é"), in_cp949("b/예산"), in_cp949("a/b/예산"), in_cp949("예산")])
    == "ambiguous é 챕"
  expect outcome([in_cp949("책")]) == "doubtful 책"
  expect outcome([utf8("é"), in_cp949("책")]) == "ambiguous é 챕"
}

test "a foreign name that's also valid in the old encoding is left for its siblings to settle" {
  name = each("Dương", "Cũ", "µs")
  siblings = List.filled_by(9, i => utf8("결산 {i}"))
  expect outcome([utf8(name)] + siblings).split(' ').list()[1..] == [name]
}

test "a thousand siblings don't overrule a clear reading" {
  crowd = List.filled_by(1000, i => in_cp949("예산 챕 {i}"))
  expect outcome([utf8("café")] + crowd) == "clear café"
}

table Sample   | name: Str | is_legacy: Bool {
  old_word     | "예산"    | true
  new_word     | "결산"    | false
  old_book     | "책"      | true
  old_chapters | "예산 챕" | true
  accent       | "é"       | false
  cafe         | "café"    | false
  odd          | "똠"      | true
  plain        | "a"       | false
}

test "the order of the files doesn't matter, and a clear name reads as it does alone" (
  files: List<(Bool, Sample)>,
) {
  items = files.map(((is_nested, sample)) => Item {
    folder: utf8(if is_nested { "a" } else { "" }),
    name: if sample.is_legacy { in_cp949(sample.name) } else { utf8(sample.name) },
  })

  entries = survey(items, cp949, words)
  expect survey(items.reversed(), cp949, words) == entries.reversed()
  for entry in entries {
    alone = outcome([entry.item.name])
    if alone.starts_with("clear") or entry.verdict is :clear(_) { expect describe(entry) == alone }
  }
}
