// Drafts a plan of renames from a survey, for a person to correct.
import ./catalog { Row }
import ./escaping { escape_bytes, escape_text, is_one_line }
import ./plans { is_fit }
import ./survey { Entry }

// Every kind of line but `rename` is a comment.
pub type Kind = rename | unfit | doubtful | ambiguous | unreadable

// `entry` is a position in the survey.
pub data Line { kind: Kind, entry: Int, new_name: Text? }

// Returns the plan's lines, in the order of the catalog's rows.
pub fn draft(rows: [Row], entries: [Entry]) -> List<Line> {
  rows.flat_map(row => lines_for(row.entry, entries[row.entry], wanted_name(entries[row.entry])))
}

// Returns the reading that a file should be renamed to, if that's sure and would change its name.
fn wanted_name(entry: Entry) -> Text? {
  :clear(picked) | :likely(picked) = entry.verdict else return none
  text = entry.study.readings[picked].text
  if text.bytes == entry.item.name { none } else { text }
}

fn lines_for(at: Int, entry: Entry, new_name: Text?) -> List<Line> {
  texts = entry.study.readings.map(reading => reading.text)
  match entry.verdict {
    :clear(_) | :likely(_) => {
      name = new_name else return []
      [Line { kind: if is_fit(name) { :rename } else { :unfit }, entry: at, new_name: name }]
    }
    :doubtful(picked) => {
      shown = [texts[picked]] + texts[..picked] + texts[picked + 1..]
      shown.map(text => Line { kind: :doubtful, entry: at, new_name: text })
    }
    :ambiguous(_) => texts.map(text => Line { kind: :ambiguous, entry: at, new_name: text })
    :unreadable => [Line { kind: :unreadable, entry: at, new_name: none }]
  }
}

pub fn format_line(line: Line, entries: [Entry]) -> Text {
  // No name can forge a line, or turn a comment into a rename.
  claim is_one_line(result)
  claim result.starts_with("#") == (line.kind is not :rename)

  label = if line.kind is :rename { "" } else { "# {line.kind.name} " }
  arrow = if line.new_name is some(name) { " -> {escape_text(name)}" } else { "" }
  "{label}$'{escape_bytes(entries[line.entry].item.path())}'{arrow}\n"
}
