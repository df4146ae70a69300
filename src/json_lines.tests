import ./items { Item }
import ./samples { cp949, words }

fn line_for(name: [u8]) -> Text {
  entries = survey.survey([Item { folder: [], name }], cp949, words)
  format_row(catalog.arrange(entries)[0], entries[0])
}

test "a line has every reading, with its steps and its points" {
  expect line_for("å 1%")
    == `{"path":"책 1%","raw_path":"%C3%A5 1%25","kind":"file","confidence":"doubtful",`
      + `"has_twin":false,"readings":[`
      + `{"text":"å 1%","is_best":false,"score":-10,"support":0,"encoding":"utf-8"},`
      + `{"text":"책 1%","is_best":true,"score":-6,"support":0,"encoding":"legacy"}]}`
      + "\n"
}

test "a joined reading says how to split it again" {
  expect line_for("ㅎㅚ의").contains(`"split_into":"standalone","already_whole":[1]}`)
  expect line_for("ㅎㅚ\u{110b}\u{1174}록")
    .contains(`"split_into":"standalone","already_whole":[2],"also_conjoining":[1]}`)
}

test "only a reading from before a Mac says that its accents were split" {
  expect line_for("A\u{303}¥").ends_with(
    `"score":-30,"support":0,"encoding":"utf-8"},`
      + `{"text":"å","is_best":false,"score":-16,"support":0,"encoding":"utf-8",`
      + `"mistaken_for":"latin-1","accents_split":true},`
      + `{"text":"책","is_best":true,"score":-12,"support":0,"encoding":"legacy",`
      + `"mistaken_for":"latin-1","accents_split":true}]}`
      + "\n"
  )
}

test "only a web reading says so, and the raw path keeps the escapes" {
  expect line_for("%C3%a5")
    == `{"path":"책","raw_path":"%25C3%25a5","kind":"file","confidence":"doubtful",`
      + `"has_twin":false,"readings":[`
      + `{"text":"å","is_best":false,"score":-10,"support":0,"encoding":"utf-8","web":true},`
      + `{"text":"책","is_best":true,"score":-6,"support":0,"encoding":"legacy","web":true}]}`
      + "\n"
  expect not line_for(each("%C8%B8%C0", "100%")).contains("web")
}

test "a line is safe to print, and keeps the name exactly" (name: Text) {
  hostile = name + "\u{9b}\u{202e}\u{10fe80}\n"
  line = line_for(hostile).trim_suffix("\n")
  expect not line.char_list().any(char => char.is_unsafe_to_print())

  object = json.decode<JsonEntry>(line)
  expect object.readings[0].text == hostile
  expect object.raw_path.percent_decode() == hostile
}
