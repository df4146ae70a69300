// Puts a survey's entries in order under readable paths, and writes them for a person.
import unicode
import ./escaping { escape_bytes, escape_text }
import ./readings { Reading }
import ./survey { Entry }

// `entry` is a position in the survey. A row has a twin if another's path looks the same.
pub data Row { entry: Int, path: Text, has_twin: Bool }

// Where an entry goes in the catalog.
data Place { path: Text, sort_key: List<u8> }

// Returns a row for each entry, sorted by readable name, with each folder's contents after it.
pub fn arrange(entries: [Entry]) -> List<Row> {
  // No entry is dropped, or merged with one that reads the same.
  claim result.size == entries.size
  claim every i in 0..entries.size {
    any row in result { row.entry == i }
  }

  places = places_of(entries)
  var uses = Map<Text, Int>()
  for place in places { uses.increment(unicode.nfc(place.path)) }

  var rows = List.filled_by(entries.size, i => {
    Row { entry: i, path: places[i].path, has_twin: uses.get(unicode.nfc(places[i].path)) != 1 }
  })

  rows.sort_by(row => places[row.entry].sort_key[..])
  rows
}

fn places_of(entries: [Entry]) -> List<Place> {
  var places = List<Place>(), folders = Map<List<u8>, Int>()
  for i, entry in entries {
    name = readable_name(entry)

    // The raw name in the key keeps the contents of two folders apart, if they read the same.
    var place = Place { path: name, sort_key: concat([name, "\0", entry.item.name, "\0"]) }
    if not entry.item.folder.is_empty() {
      parent = places[folders.get(entry.item.folder) else panic("a folder precedes its contents")]
      place = Place { path: "{parent.path}/{name}", sort_key: parent.sort_key + place.sort_key }
    }

    if entry.item.kind is :folder { folders[entry.item.path()] = i }
    places.push(place)
  }

  places
}

// An ambiguous name shows all of its tied readings, even in the paths below it.
fn readable_name(entry: Entry) -> Text {
  texts = entry.verdict.best().map(i => escape_text(entry.study.readings[i].text))
  match texts {
    [] => escape_bytes(entry.item.name)
    [text] => text
    else => "\{{texts.join("|")}}"
  }
}

const confidence_width = 10
const route_width = 22

// Returns a line for the entry. If it isn't clear, or has a twin, indented lines follow, with its
// other readings and the bytes to find it by.
pub fn format_row(row: Row, entry: Entry) -> Text {
  best = entry.verdict.best()
  route = if best is [picked] { route_of(entry.study.readings[picked]) } else { "?" }
  slash = if entry.item.kind is :folder { "/" } else { "" }
  var lines = format_line(entry.verdict.confidence(), route, "{row.path}{slash}")

  is_clear = entry.verdict is :clear(_)
  for i, reading in entry.study.readings {
    if is_clear or best == [i] { continue }
    label = if best.has(i) { "  tied" } else { "  or" }
    lines.add(format_line(label, route_of(reading), escape_text(reading.text)))
  }

  if row.has_twin or not is_clear {
    lines.add(format_line("  bytes", "", "$'{escape_bytes(entry.item.path())}'"))
  }

  lines
}

fn format_line(label: Str, route: Str, name: Str) -> Text {
  "{label.pad_end(confidence_width)}  {route.pad_end(route_width)}  {name}\n"
}

fn route_of(reading: Reading) -> Text {
  if reading.text.bytes.is_ascii() { return "ascii" }

  var route: Text = reading.encoding.label
  if reading.mistaken_for is some(mistake) { route.add(" as {mistake.label}") }
  if reading.joining is not none { route.add(", split") }
  if reading.accents_split { route.add(", mac") }
  route
}
