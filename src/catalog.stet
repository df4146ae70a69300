// Puts a survey's entries in order under readable paths, and writes them for a person.
import unicode
import ./escaping { escape_bytes, escape_text, has_no_controls, is_one_line, quote_path }
import ./readings { Reading }
import ./survey { Entry }
import ./verdicts { picks }

// `entry` is a position in the survey. A row has a twin if another's path looks the same.
pub type Row { pub readonly entry: Int, pub readonly path: Text, pub readonly has_twin: Bool }
  claim has_no_controls(@path)

// Where an entry goes in the catalog.
data Place { path: Text, sort_key: List<u8> }

// Returns a row for each entry, sorted by readable name, with each folder's contents after it.
pub fn arrange(entries: [Entry]) -> List<Row> {
  // No entry is dropped, or merged with one that reads the same.
  claim result.size == entries.size
  claim every i in 0..entries.size {
    any row in result { row.entry == i }
  }

  claim result.all_distinct(row => row.entry)
  claim every row in result { 0 <= row.entry < entries.size }

  // A row's path is that of its folder's row, and then its own readable name.
  claim every row in result {
    entry = entries[row.entry]
    if entry.item.folder.is_empty() {
      row.path == readable_name(entry)
    } else {
      any parent in result {
        entries[parent.entry].item.path() == entry.item.folder
          and row.path == "{parent.path}/{readable_name(entry)}"
      }
    }
  }

  // Files that read the same are marked, so that their bytes are shown.
  claim every row in result, other in result {
    if row.entry != other.entry and row.path == other.path { row.has_twin }
  }

  places = places_of(entries)
  uses = count_paths(places)
  var rows = List.filled_by(entries.size, i => {
    Row { entry: i, path: places[i].path, has_twin: uses.get(unicode.nfc(places[i].path)) != 1 }
  })

  rows.sort_by(row => places[row.entry].sort_key[..])
  rows
}

fn count_paths(places: [Place]) -> Map<Text, Int> {
  claim every j in 0..places.size, i in 0..j {
    if places[i].path == places[j].path { (result.get(unicode.nfc(places[i].path)) else 0) >= 2 }
  }

  var uses = Map<Text, Int>()
  for at, place in places {
    invariant every _, count in uses { count >= 1 }
    invariant every i in 0..at { uses.has(unicode.nfc(places[i].path)) }

    uses.increment(unicode.nfc(place.path))
  }

  uses
}

fn places_of(entries: [Entry]) -> List<Place> {
  claim every place in result { has_no_controls(place.path) }
  claim result.size == entries.size
  claim every i, entry in entries {
    if entry.item.folder.is_empty() {
      result[i].path == readable_name(entry)
    } else {
      any parent in 0..i {
        entries[parent].item.path() == entry.item.folder
          and result[i].path == "{result[parent].path}/{readable_name(entry)}"
      }
    }
  }

  var places = List<Place>(), folders = Map<List<u8>, Int>()
  for i, entry in entries {
    invariant every path, at in folders { 0 <= at < i and entries[at].item.path() == path }

    name = readable_name(entry)

    // The raw name in the key keeps the contents of two folders apart, if they read the same.
    var place = Place { path: name, sort_key: concat([name, "\0", entry.item.name, "\0"]) }
    if not entry.item.folder.is_empty() {
      parent = places[folders.get(entry.item.folder) else panic("a folder precedes its contents")]
      place = Place { path: "{parent.path}/{name}", sort_key: parent.sort_key + place.sort_key }
    }

    if entry.item.kind is :folder { folders[entry.item.path()] = i }
    places.push(place)
  }

  places
}

// An ambiguous name shows all of its tied readings, even in the paths below it.
fn readable_name(entry: Entry) -> Text {
  claim has_no_controls(result)
  claim every i, reading in entry.study.readings {
    if picks(entry.verdict, i) { result == escape_text(reading.text) }
  }

  claim if entry.verdict is :ambiguous(tied) {
    result == "\{" + tied.map(i => escape_text(entry.study.readings[i].text)).join("|") + "}"
  }

  claim if entry.verdict is :unreadable { result == escape_bytes(entry.item.name) }

  texts = entry.verdict.best().map(i => escape_text(entry.study.readings[i].text))
  match texts {
    [] => escape_bytes(entry.item.name)
    [text] => text
    else => "\{{texts.join("|")}}"
  }
}

const confidence_width = 10
const route_width = 22

// Whether these are whole lines, with no other ASCII control character, and all but the first are
// indented.
pub spec fn is_one_block(lines: [u8]) -> Bool {
  lines.last() == '\n' and every i in 0..lines.size - 1 {
    if lines[i] == '\n' { lines[i + 1] == ' ' } else { lines[i] >= ' ' and lines[i] != 0x7f }
  }
}

// Returns a line for the entry. If it isn't clear, or has a twin, indented lines follow, with its
// other readings and the bytes to find it by.
pub fn format_row(row: Row, entry: Entry) -> Text {
  // No name can forge a row.
  claim is_one_block(result)

  claim result.starts_with(format_heading(row, entry))
  claim if row.has_twin or entry.verdict is not :clear(_) {
    result.ends_with("$'{escape_bytes(entry.item.path())}'\n")
  }

  best = entry.verdict.best()
  var lines = format_heading(row, entry)

  is_clear = entry.verdict is :clear(_)
  for i, reading in entry.study.readings {
    if is_clear or best == [i] { continue }
    label = if best.has(i) { "  tied" } else { "  or" }
    lines.add(format_line(label, route_of(reading), escape_text(reading.text)))
  }

  if row.has_twin or not is_clear {
    lines.add(format_line("  bytes", "", quote_path(entry.item.path())))
  }

  lines
}

fn format_heading(row: Row, entry: Entry) -> Text {
  claim is_one_line(result)
  claim result.starts_with(entry.verdict.confidence())
  claim result.ends_with(
    if entry.item.kind is :folder { "  {row.path}/\n" } else { "  {row.path}\n" }
  )

  route = if entry.verdict.best() is [picked] {
    route_of(entry.study.readings[picked])
  } else {
    "?"
  }

  slash = if entry.item.kind is :folder { "/" } else { "" }
  format_line(entry.verdict.confidence(), route, "{row.path}{slash}")
}

fn format_line(label: Str, route: Str, name: Str) -> Text {
  proved require has_no_controls(label) and has_no_controls(route) and has_no_controls(name)
  claim is_one_line(result) and result.starts_with(label)

  "{label.pad_end(confidence_width)}  {route.pad_end(route_width)}  {name}\n"
}

fn route_of(reading: Reading) -> Text {
  claim has_no_controls(result)

  if reading.text.bytes.is_ascii() { return "ascii" }

  var route: Text = reading.encoding.label
  if reading.mistaken_for is some(mistake) { route.add(" as {mistake.label}") }
  if reading.joining is not none { route.add(", split") }
  if reading.accents_split { route.add(", mac") }
  if reading.web is not none { route.add(", web") }
  route
}
