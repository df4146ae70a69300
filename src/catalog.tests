import ./garbling { on_mac }
import ./items { Item, item_at }
import ./samples { cp949, in_cp949, utf8, words }

fn catalog_of(items: [Item]) -> Text {
  entries = survey.survey(items, cp949, words)
  arrange(entries).map(row => format_row(row, entries[row.entry])).join("")
}

test "files that read the same stay apart, each with its own bytes" {
  names = [utf8("회의"), in_cp949("회의"), on_mac("회의"), utf8("예산")]
  expect catalog_of(names.map(name => item_at(name))).lines() == [
    `clear       utf-8                   예산`,
    `clear       legacy                  회의`,
    `  bytes                             $'\xc8\xb8\xc0\xc7'`,
    `clear       utf-8, split            회의`,
    `  bytes                             $'\xe1\x84\x92\xe1\x85\xac\xe1\x84\x8b\xe1\x85\xb4'`,
    `clear       utf-8                   회의`,
    `  bytes                             $'\xed\x9a\x8c\xec\x9d\x98'`,
  ]
}

test "names that only look the same are twins too" {
  entries = survey.survey([item_at("café"), item_at("cafe\u{301}"), item_at("cafe")], cp949, words)
  expect arrange(entries).map(row => (row.path, row.has_twin))
    == [("cafe", false), ("cafe\u{301}", true), ("café", true)]
}

test "an ambiguous name tells the readings that tie from those that lost" {
  expect catalog_of([item_at("Ã©")]).lines() == [
    `ambiguous   ?                       {é|챕}`,
    `  or        utf-8                   Ã©`,
    `  tied      utf-8 as latin-1        é`,
    `  tied      legacy as latin-1       챕`,
    `  bytes                             $'\xc3\x83\xc2\xa9'`,
  ]
}

test "folders that read the same keep their own contents" {
  old_folder = in_cp949("예산")
  items = [
    item_at("예산", :folder),
    item_at("예산/a"),
    item_at("예산 2"),
    item_at(old_folder, :folder),
    item_at(concat([old_folder, "/b"])),
  ]
  rows = arrange(survey.survey(items, cp949, words))
  expect rows.map(row => row.entry) == [3, 4, 0, 1, 2]
}

test "a tie shows in every path below it" {
  expect catalog_of([item_at("é", :folder), item_at("é/a")]).lines() == [
    `ambiguous   ?                       {é|챕}/`,
    `  tied      utf-8                   é`,
    `  tied      legacy                  챕`,
    `  bytes                             $'\xc3\xa9'`,
    `clear       ascii                   {é|챕}/a`,
  ]
}

test "a doubtful name shows its other readings, and an unreadable one its bytes" {
  expect catalog_of([item_at(in_cp949("책")), item_at([0xff, '.', 'a'])]).lines() == [
    `unreadable  ?                       \xff.a`,
    `  bytes                             $'\xff.a'`,
    `doubtful    legacy                  책`,
    `  or        utf-8                   å`,
    `  bytes                             $'\xc3\xa5'`,
  ]
}

test "web names that read the same stay apart, each with the bytes that it has on disk" {
  expect catalog_of(["%C8%B8%20", "%c8%b8 ", "회 "].map(name => item_at(name))).lines() == [
    `clear       legacy, web             회 `,
    `  bytes                             $'%C8%B8%20'`,
    `clear       legacy, web             회 `,
    `  bytes                             $'%c8%b8 '`,
    `clear       utf-8                   회 `,
    `  bytes                             $'\xed\x9a\x8c '`,
  ]
}

test "an escape can't forge a folder or a line, or reach the terminal" {
  expect catalog_of([item_at("%C8%B8%2F%00%0A%1B")]).lines()
    == [`clear       legacy, web             회\u{2f}\u{00}\u{0a}\u{1b}`]
}

test "whatever the names, each has one unindented line, which is safe to print" (
  raw_names: List<List<u8>>,
  text_names: List<Text>,
) {
  names = raw_names + text_names.map(name => utf8(name))
  lines = catalog_of(names.map(name => Item { folder: [], name })).split('\n').list()
  expect lines.count(line => not line.is_empty() and not line.starts_with(" ")) == names.size
  expect not lines.any(line => line.char_list().any(char => char.is_unsafe_to_print()))
}
