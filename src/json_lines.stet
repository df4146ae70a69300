// Writes the catalog for other programs, as one JSON object to a line.
import json { Json }
import ./catalog { Row }
import ./escaping { has_no_controls, is_one_line }
import ./survey { Entry }
import ./verdicts { is_best }

data JsonEntry is Json {
  path: Text,
  raw_path: Text,
  kind: Text,
  confidence: Text,
  has_twin: Bool,
  readings: List<JsonReading>,
}

data JsonReading is Json {
  text: Text,
  is_best: Bool,
  score: Int,
  support: Int,
  encoding: Text,
  mistaken_for: Text?,
  split_into: Text?,
  already_whole: List<Int>?,
  also_conjoining: List<Int>?,
  accents_split: Bool?,
  web: Bool?,
}

const plain_in_path = ascii_set_where(c => c is ' '..='~' and c != '%')

pub fn format_row(row: Row, entry: Entry) -> Text {
  claim is_one_line(result)

  escape_unsafe_chars(json.encode(describe_entry(row, entry))) + "\n"
}

fn describe_entry(row: Row, entry: Entry) -> JsonEntry {
  claim result.path == row.path and result.confidence == entry.verdict.confidence()

  // Every reading is there, and just those with the most points are marked as best.
  claim result.readings.size == entry.study.readings.size and every i, shown in result.readings {
    shown.text == entry.study.readings[i].text
      and shown.is_best == is_best(entry.study.ratings, entry.support, i)
  }

  JsonEntry {
    path: row.path,
    raw_path: entry.item.path().percent_encode(plain_in_path),
    kind: entry.item.kind.name,
    confidence: entry.verdict.confidence(),
    has_twin: row.has_twin,
    readings: List.filled_by(entry.study.readings.size, i => describe_reading(entry, i)),
  }
}

fn describe_reading(entry: Entry, position: Int) -> JsonReading {
  reading = entry.study.readings[position]
  also_conjoining = reading.joining?.also_conjoining else []
  JsonReading {
    text: reading.text,
    is_best: entry.verdict.best().has(position),
    score: entry.study.ratings[position].score,
    support: entry.support[position],
    encoding: reading.encoding.label,
    mistaken_for: reading.mistaken_for?.label,
    split_into: reading.joining?.alphabet.name,
    already_whole: reading.joining?.already_whole,
    also_conjoining: if also_conjoining.is_empty() { none } else { also_conjoining },
    accents_split: if reading.accents_split { true } else { none },
    web: if reading.web is not none { true } else { none },
  }
}

// JSON allows some characters in a string that a terminal would act on.
fn escape_unsafe_chars(encoded: Str) -> Text {
  claim has_no_controls(result)

  var escaped = ""
  for char in encoded.chars {
    if char.is_unsafe_to_print() {
      for unit in "{char}".to_utf16() { escaped.add("\\u{Int(unit).hex(4)}") }
    } else {
      escaped.push_char(char)
    }
  }

  escaped
}
