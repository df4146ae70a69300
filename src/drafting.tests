import system { FileKind }
import unicode
import ./code_pages
import ./escaping { escape_bytes }
import ./garbling { History, Route, on_mac, on_web }
import ./items { Item, item_at }
import ./readings { Reading }
import ./samples { cp949, in_cp949, utf8, words }

fn plan_of(items: [Item]) -> List<Text> {
  entries = survey.survey(items, cp949, words)
  draft(catalog.arrange(entries), entries, cp949)
    .map(line => format_line(line, entries).trim_suffix("\n"))
}

test "a clear or likely name gets a line, unless its bytes are its reading already" {
  items = [
    item_at("index.html"),
    item_at("회의"),
    item_at(on_mac("café")),
    item_at(in_cp949("학생회"), :folder),
    item_at(in_cp949("학생회/책")),
    item_at(in_cp949("학생회/예산")),
  ]
  expect plan_of(items) == [
    `$'\xc7\xd0\xbb\xfd\xc8\xb8' -> 학생회`,
    `$'\xc7\xd0\xbb\xfd\xc8\xb8/\xbf\xb9\xbb\xea' -> 예산`,
    `$'\xc7\xd0\xbb\xfd\xc8\xb8/\xc3\xa5' -> 책`,
  ]
}

test "any other name gets comments, with its readings in the catalog's order" {
  expect plan_of([item_at("Ã©"), item_at(in_cp949("책")), item_at([0xff])]) == [
    `# unreadable $'\xff'`,
    `# ambiguous $'\xc3\x83\xc2\xa9' -> Ã©`,
    `# ambiguous $'\xc3\x83\xc2\xa9' -> é`,
    `# ambiguous $'\xc3\x83\xc2\xa9' -> 챕`,
    `# doubtful $'\xc3\xa5' -> 책`,
    `# doubtful $'\xc3\xa5' -> å`,
  ]
}

test "a name that grows past 255 bytes is unfit" {
  (size, label) = each((249, ""), (250, "# unfit "))
  start = "x".repeat(size)
  expect plan_of([item_at(in_cp949("{start}예산"))])
    == ["{label}$'{start}" + `\xbf\xb9\xbb\xea' -> ` + "{start}예산"]
}

test "a name can't forge a line of the plan" {
  expect plan_of([item_at(in_cp949("예산\n$'a' -> b"))])
    == [`$'\xbf\xb9\xbb\xea\x0a$\x27a\x27 -> b' -> 예산\u{0a}$'a' -> b`]
}

test "a web name that hides a slash or a zero byte is unfit" {
  (escape, shown) = each(("%2F", `\u{2f}`), ("%00", `\u{00}`))
  expect plan_of([item_at("..{escape}%C8%B8")]) == ["# unfit $'..{escape}%C8%B8' -> ..{shown}회"]
}

fn new_names_of(items: [Item]) -> List<Text> {
  plan_of(items).map(line => line.cut_text(" -> ").1 else line)
}

test "a number goes before the last dot, or at the end" {
  (name, kind, expected) = each(
    ("예산.tar.gz", FileKind.file, "예산.tar (2).gz"),
    ("예산", :file, "예산 (2)"),
    (".예산", :file, ".예산 (2)"),
    (".예산.xls", :file, ".예산 (2).xls"),
    ("..예산", :file, ". (2).예산"),
    ("예산.", :file, "예산 (2)."),
    ("1.예산", :folder, "1.예산 (2)"),
  )
  expect new_names_of([item_at(name), item_at(in_cp949(name), kind)]) == [expected]
}

test "a Mac's name takes its composed form from its siblings, but not from itself" {
  split = item_at(on_mac("예산"))
  expect new_names_of([split]) == ["예산"]
  expect new_names_of([split, item_at("예산")]) == ["예산 (2)"]
  expect new_names_of([split, item_at(in_cp949("예산"))]) == ["예산 (2)", "예산"]
}

test "a name in another folder isn't taken" {
  items = [item_at("a", :folder), item_at("a/예산"), item_at(in_cp949("예산"))]
  expect new_names_of(items) == ["예산"]
}

test "a comment's name is never numbered" {
  expect new_names_of([item_at("é"), item_at("Ã©")]) == ["Ã©", "é", "챕", "é", "챕"]
}

test "a name that's held back keeps its label, and takes no name or number" {
  name = each("", "x".repeat(249)) + "홍창호"
  held = "# check $'{escape_bytes(in_cp949(name))}' -> {name}"
  expect plan_of([item_at(name), item_at(in_cp949(name))]) == [held]

  twins = [item_at("홍창호"), item_at(in_cp949("홍창호")), item_at(Text.from_latin1("홍창호"))]
  expect new_names_of(twins) == ["홍창호 (2)", "홍창호"]
}

test "an unfit name takes no number from the next" {
  name = "x".repeat(249) + "예산"
  items = [item_at(name), item_at(in_cp949(name)), item_at(on_mac(name))]
  expect new_names_of(items) == ["{name} (2)", "{name} (2)"]
}

// Names that are drawn from these often read the same.
table Wording | text: Str {
  bare        | "회의록"
  second      | "회의록 (2)"
  third       | "회의록 (3)"
  dotted      | "회의록.a"
  dotted_two  | "회의록 (2).a"
  two_after   | "회의록.a (2)"
}

// A name that was cut has no reading, and so wants no new name.
type Uncut = History where it is not :cut
data Drawn { wording: Wording, history: Uncut, is_folder: Bool, is_below: Bool }

fn Drawn.item(self) -> Item {
  Item {
    folder: utf8(if @is_below { "a" } else { "" }),
    name: @history.name_for(@wording.text),
    kind: if @is_folder { :folder } else { :file },
  }
}

// README.md's rule for a NEW that's taken, with a search of all the names for each one that's
// tried. Free names are given out first, and then the rest get their numbers.
fn model_names(files: [Drawn]) -> List<Text> {
  var given = List.filled<Text?>(files.size, none)
  for last_number in [1, 999] {
    for i, file in files {
      if file.history is :utf8 { continue }
      for number in 1..=last_number {
        if given[i] is not none { break }
        mark = if number == 1 { "" } else { " ({number})" }
        text = file.wording.text
        name = if file.is_folder or not text.has('.') {
          text + mark
        } else {
          text.replace(".", "{mark}.")
        }

        var is_taken = false
        for j, sibling in files {
          if j == i or sibling.is_below != file.is_below { continue }
          has_it = sibling.history is :utf8 | :split and sibling.wording.text == name
          if has_it or given[j] == name { is_taken = true }
        }

        if not is_taken { given[i] = name }
      }
    }
  }

  given.filter_map(name => name)
}

test "names are given out as a plain search gives them" (drawn: List<Drawn>) {
  var files = List<Drawn>()
  for file in drawn {
    if files.all(other => other.item().path() != file.item().path()) { files.push(file) }
  }

  items = files.map(file => file.item())
  rows = catalog.arrange(survey.survey([item_at("a", :folder)] + items, cp949, words))
  in_order = rows.filter(row => row.entry > 0).map(row => files[row.entry - 1])
  expect new_names_of([item_at("a", :folder)] + items) == model_names(in_order)
}

test "a drafted plan is read back, and so is any reading that's chosen from it" (
  texts: List<Text>,
  raw_names: List<List<u8>>,
) {
  names = Set.of(
    raw_names
      + texts.map(text => concat([in_cp949("예산"), text]))
      + texts.map(text => concat([in_cp949("홍창호"), text]))
      + texts.map(text => concat([text, "é"]))
      + texts.map(text => concat(["%BF%B9%BB%EA", text.percent_encode()]))
  )
  items = names.keys().filter(name => is_fit(name)).map(name => item_at(name))
  entries = survey.survey(items, cp949, words)
  lines = draft(catalog.arrange(entries), entries, cp949)

  plan = plans.parse(lines.map(line => format_line(line, entries)).join(""), :apply)
  expect plan.renames.map(rename => (rename.item, rename.new_name))
    == lines
      .filter(line => line.kind is :rename)
      .map(line => (items[line.entry], utf8(line.new_name else "")))

  for line in lines {
    if line.kind is :check | :doubtful | :ambiguous
        and line.new_name is some(name)
        and is_fit(name) {
      chosen = format_line(line, entries).trim_prefix("# {line.kind.name} ")
      expect plans.parse(chosen, :apply).renames.map(rename => rename.new_name) == [utf8(name)]
    }
  }
}

// In the old encoding, 회, 칙 and 창 are valid UTF-8, 똠 ends in ASCII, and ㅎㅚ joins into 회.
type Piece = two_valid | four_valid | invalid | ends_in_ascii | letters | space | lost | typed_on

fn Piece.bytes(self) -> List<u8> {
  match self {
    :two_valid => in_cp949("회")
    :four_valid => in_cp949("칙창")
    :invalid => in_cp949("예산")
    :ends_in_ascii => in_cp949("똠")
    :letters => in_cp949("ㅎㅚ")
    :space => utf8(" ")
    :lost => utf8("\u{fffd}\u{fffd}")
    :typed_on => utf8("최종")
  }
}

// Follows a reading's route from the name on disk, where the program goes back from the text.
fn bytes_read(name: [u8], reading: Reading) -> List<u8>? {
  saved = if reading.web is none { copy name } else { name.percent_decode_lenient() }
  mistake = reading.mistaken_for else return saved
  garbled = try saved.utf8()
  page = match mistake {
    :latin_1 => code_pages.latin_1
    :windows_1252 => code_pages.windows_1252
    :cp437 => code_pages.cp437
    :legacy | :utf8 => cp949
  }

  page.encode(if reading.accents_split { unicode.nfc(garbled) } else { garbled })
}

fn has_long_utf8_piece(bytes: [u8]) -> Bool {
  var piece = List<u8>()
  for byte in concat([bytes, " "]) {
    if byte >= 0x80 {
      piece.push(byte)
    } else {
      if piece.size >= 6 and piece.utf8() is not none { return true }
      piece.clear()
    }
  }

  false
}

fn expect_held_back_by_rule(names: [List<u8>]) {
  entries = survey.survey(Set.of(names).keys().map(name => item_at(name)), cp949, words)
  lines = draft(catalog.arrange(entries), entries, cp949)
  for at, entry in entries {
    own = lines.filter(line => line.entry == at).map(line => (line.kind.name, line.new_name))
    if entry.verdict is :clear(picked) | :likely(picked)
        and entry.study.readings[picked].encoding is :legacy
        and bytes_read(entry.item.name, entry.study.readings[picked]) is some(bytes)
        and has_long_utf8_piece(bytes) {
      expect own == [("check", entry.study.readings[picked].text)]
    } else {
      expect own.all(((label, _)) => label != "check")
    }
  }
}

fn name_of(pieces: [Piece], route: Route, is_from_web: Bool) -> List<u8> {
  name = route.garble(pieces.flat_map(piece => piece.bytes()))
  if is_from_web { on_web(name) } else { name }
}

test "just the names with a long piece of UTF-8 are held back, by whatever route" (
  files: List<(List<Piece>, Route, Bool)>,
) {
  expect_held_back_by_rule(
    files.map(((pieces, route, is_from_web)) => name_of(pieces, route, is_from_web))
  )
}

test "that holds for any three pieces, alone or beside a name that may make them likely" {
  route = each(Route.all)
  is_from_web = each(false, true)
  sibling = name_of([:invalid], route, is_from_web)
  for first in Piece.all {
    for second in Piece.all {
      for third in Piece.all {
        name = name_of([first, second, third], route, is_from_web)
        expect_held_back_by_rule([name])
        expect_held_back_by_rule([name, sibling])
      }
    }
  }
}
