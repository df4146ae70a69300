import unicode
import ./archive { Item, item_at }
import ./samples { cp949, in_cp949 }
import ./vocabulary

const words = vocabulary.built_in()

fn plan_of(items: [Item]) -> List<Text> {
  entries = survey.survey(items, cp949, words)
  draft(catalog.arrange(entries), entries).map(line => format_line(line, entries).trim_suffix("\n"))
}

test "a clear or likely name gets a line, unless its bytes are its reading already" {
  items = [
    item_at("index.html"),
    item_at("회의"),
    item_at(unicode.nfd("café")),
    item_at(in_cp949("학생회"), :folder),
    item_at(in_cp949("학생회/책")),
    item_at(in_cp949("학생회/예산")),
  ]
  expect plan_of(items) == [
    `$'\xc7\xd0\xbb\xfd\xc8\xb8' -> 학생회`,
    `$'\xc7\xd0\xbb\xfd\xc8\xb8/\xbf\xb9\xbb\xea' -> 예산`,
    `$'\xc7\xd0\xbb\xfd\xc8\xb8/\xc3\xa5' -> 책`,
  ]
}

test "any other name gets comments, with its readings in the catalog's order" {
  expect plan_of([item_at("Ã©"), item_at(in_cp949("책")), item_at([0xff])]) == [
    `# unreadable $'\xff'`,
    `# ambiguous $'\xc3\x83\xc2\xa9' -> Ã©`,
    `# ambiguous $'\xc3\x83\xc2\xa9' -> é`,
    `# ambiguous $'\xc3\x83\xc2\xa9' -> 챕`,
    `# doubtful $'\xc3\xa5' -> 책`,
    `# doubtful $'\xc3\xa5' -> å`,
  ]
}

test "a name that grows past 255 bytes is unfit" {
  (size, label) = each((249, ""), (250, "# unfit "))
  start = "x".repeat(size)
  expect plan_of([item_at(in_cp949("{start}예산"))])
    == ["{label}$'{start}" + `\xbf\xb9\xbb\xea' -> ` + "{start}예산"]
}

test "a name can't forge a line of the plan" {
  expect plan_of([item_at(in_cp949("예산\n$'a' -> b"))])
    == [`$'\xbf\xb9\xbb\xea\x0a$\x27a\x27 -> b' -> 예산\u{0a}$'a' -> b`]
}
