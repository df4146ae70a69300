// Drafts a plan of renames from a survey, for a person to correct.
import unicode
import ./catalog { Row }
import ./escaping { escape_text, is_one_line, quote_path }
import ./items { Item }
import ./mapping { Mapping }
import ./plans { is_fit }
import ./readings { Reading }
import ./survey { Entry }

part proofs/drafting

// Shorter pieces of true names are often valid UTF-8 by chance, as 회칙 is.
const min_suspect_bytes = 6

// Every kind of line but `rename` is a comment.
pub type Kind = rename | check | unfit | doubtful | ambiguous | unreadable

// `entry` is a position in the survey.
pub data Line { kind: Kind, entry: Int, new_name: Text? }

// What a plan does with one name. Only one that's renamed is given a name or a number.
type Fate =
  | kept
  | renamed(wanted: Str)
  | held_back(reading: Str)
  | doubtful(readings: List<Str>)
  | ambiguous(readings: List<Str>)
  | unreadable

spec fn are_siblings(entries: [Entry], first: Int, second: Int) -> Bool {
  first != second and entries[first].item.folder == entries[second].item.folder
}

// Returns the plan's lines, in the order of the catalog's rows.
pub fn draft(rows: [Row], entries: [Entry], legacy: Mapping) -> List<Line> {
  // Only a clear or likely name is renamed unless its owner chooses, and only to a fit name.
  claim every line in result {
    if line.kind is :rename {
      entries[line.entry].verdict is :clear(_) | :likely(_)
        and line.new_name is some(name)
        and is_fit(name)
    }
  }

  // Nor is a name that's held back.
  claim every line in result {
    entry = entries[line.entry]
    if line.kind is :rename and entry.verdict is :clear(picked) | :likely(picked) {
      not is_held_back(entry.study.readings[picked], legacy)
    }
  }

  // No file is given a name that a sibling has, or that a sibling is given.
  claim every line in result, other, sibling in entries {
    if line.kind is :rename
        and line.new_name is some(name)
        and are_siblings(entries, line.entry, other) {
      sibling.item.name.utf8() != name
    }
  }

  claim every line in result, other in result {
    if line.kind is :rename
        and other.kind is :rename
        and are_siblings(entries, line.entry, other.entry) {
      line.new_name != other.new_name
    }
  }

  fates = entries.map(entry => fate_of(entry, legacy))
  new_names = give_names(rows, entries, fates)
  rows.flat_map(row => lines_for(row.entry, fates[row.entry], new_names[row.entry]))
}

fn fate_of(entry: Entry, legacy: Mapping) -> Fate {
  offered = entry.study.readings
  match entry.verdict {
    :clear(picked) | :likely(picked) => {
      text = offered[picked].text
      if is_held_back(offered[picked], legacy) { return :held_back(text) }
      if text.bytes == entry.item.name { :kept } else { :renamed(text) }
    }
    :doubtful(picked) => {
      texts = offered.map(reading => reading.text[..])
      :doubtful([texts[picked]] + texts[..picked] + texts[picked + 1..])
    }
    :ambiguous(_) => :ambiguous(offered.map(reading => reading.text[..]))
    :unreadable => :unreadable
  }
}

// Whether a reading is in the old encoding, but a piece of it may well be UTF-8.
fn is_held_back(reading: Reading, legacy: Mapping) -> Bool {
  if reading.encoding is not :legacy { return false }

  bytes = reading.encoded(legacy) else panic("every reading can be reversed")
  bytes
    .split_where(byte => byte < 0x80)
    .any(piece => piece.size >= min_suspect_bytes and piece.utf8() is not none)
}

fn lines_for(entry: Int, fate: Fate, new_name: Text?) -> List<Line> {
  match fate {
    :kept => []
    :renamed(_) => {
      name = new_name else panic("each name that's renamed is given a new one")
      [Line { kind: if is_fit(name) { :rename } else { :unfit }, entry, new_name: name }]
    }
    :held_back(text) => [Line { kind: :check, entry, new_name: text }]
    :doubtful(texts) => texts.map(text => Line { kind: :doubtful, entry, new_name: text })
    :ambiguous(texts) => texts.map(text => Line { kind: :ambiguous, entry, new_name: text })
    :unreadable => [Line { kind: :unreadable, entry, new_name: none }]
  }
}

// Returns the new name of each entry that's renamed, which may be unfit.
fn give_names(rows: [Row], entries: [Entry], fates: [Fate]) -> List<Text?> {
  claim result.size == entries.size and is_clash_free(entries, result)

  var naming = Naming { holders: present_holders(entries), given: List.filled(entries.size, none) }
  waiting = naming.give_free_names(rows, entries, fates)
  naming.give_numbered_names(waiting, entries)
  take naming.given
}

fn present_holders(entries: [Entry]) -> Holders {
  claim knows_old_names(result, entries, entries.size)

  var holders = Holders {}
  for at, entry in entries {
    invariant knows_old_names(holders, entries, at)

    if entry.item.name.utf8() is some(name) { holders.add(entry.item.folder, name, at) }
  }

  holders
}

// `given` has each entry's new name, once it has one.
data Naming { holders: Holders, given: List<Text?> }

// An entry whose wanted name is taken.
data Waiting { entry: Int, wanted: Text }

// Gives each entry the name that it wants, if that's free, and returns those that have to wait.
fn Naming.give_free_names(
  edit self,
  rows: [Row],
  entries: [Entry],
  fates: [Fate],
) -> List<Waiting> {
  proved require is_sound(self, entries)
  claim is_sound(self, entries)

  var waiting = List<Waiting>()
  for row in rows {
    invariant is_sound(self, entries)

    :renamed(wanted) = fates[row.entry] else continue
    folder = entries[row.entry].item.folder
    if @holders.is_free_for(folder, wanted, row.entry) {
      @give(folder, wanted, row.entry)
    } else {
      waiting.push(Waiting { entry: row.entry, wanted })
    }
  }

  waiting
}

// Gives each waiting entry its wanted name with the first number that makes it free.
fn Naming.give_numbered_names(edit self, waiting: [Waiting], entries: [Entry]) {
  proved require is_sound(self, entries)
  claim is_sound(self, entries)

  // Each search goes on from the last one for the same name, so that many twins aren't slow.
  var reached = Map<(Slot, Bool), Int>()
  for Waiting { entry, wanted } in waiting {
    invariant is_sound(self, entries)

    item = entries[entry].item
    edit number = reached.get_or_insert((slot_of(item.folder, wanted), item.kind is :folder), 2)
    while not @holders.is_free_for(item.folder, numbered(wanted, number, item), entry) {
      number += 1
    }

    @give(item.folder, numbered(wanted, number, item), entry)
  }
}

// An unfit name only goes in a comment, so it's kept from no sibling.
fn Naming.give(edit self, folder: [u8], take name: Text, entry: Int) {
  if is_fit(name) { @holders.add(folder, name, entry) }
  @given[entry] = name
}

fn numbered(name: Str, number: Int, item: Item) -> Text {
  if item.kind is not :folder and name.cut_last('.') is (stem, some(extension)) and stem != "" {
    "{stem} ({number}).{extension}"
  } else {
    "{name} ({number})"
  }
}

// A name in a folder. Two names that are the same in Unicode's composed form have one slot.
data Slot { folder: List<u8>, composed: Text }

fn slot_of(folder: [u8], name: Str) -> Slot { Slot { folder, composed: unicode.nfc(name) } }

// Which entries have each name now, or have been given it.
type Holders { by_slot: Map<Slot, Holder> = Map() }
type Holder = only(entry: Int) | several

fn Holders.is_free_for(self, folder: [u8], name: Str, entry: Int) -> Bool {
  holder = @by_slot.get(slot_of(folder, name)) else return true
  holder == :only(entry)
}

fn Holders.add(edit self, folder: [u8], name: Str, entry: Int) {
  edit holder = @by_slot.get_or_insert(slot_of(folder, name), :only(entry))
  if holder != :only(entry) { holder = :several }
}

pub fn format_line(line: Line, entries: [Entry]) -> Text {
  // No name can forge a line, or turn a comment into a rename.
  claim is_one_line(result)
  claim result.starts_with("#") == (line.kind is not :rename)

  label = if line.kind is :rename { "" } else { "# {line.kind.name} " }
  arrow = if line.new_name is some(name) { " -> {escape_text(name)}" } else { "" }
  "{label}{quote_path(entries[line.entry].item.path())}{arrow}\n"
}
