// Reads every name of an archive: first each by itself, and then beside its siblings.
import ./accents
import ./items { Item }
import ./mapping { Mapping }
import ./neighbors { Evidence, support_from }
import ./readings { Reading, is_same_but_for_web, readings_of }
import ./scoring { Rating, has_gibberish, rate }
import ./verdicts { Support, Verdict, is_fair }
import ./vocabulary { Vocabulary }
import ./web_names { is_web_name }

part proofs/survey, proofs/web

// All that's known of a name without its neighbors. There's a rating for each reading.
pub data Study { readings: List<Reading>, ratings: List<Rating> }
  where readings.size == ratings.size

// There's a support for each of the study's readings. Only this module can make or change an entry.
pub type Entry {
  pub readonly item: Item,
  pub readonly study: Study,
  pub readonly support: List<Support>,
  pub readonly verdict: Verdict,
}
  // No neighbor overrules a clear reading, and a tie is marked.
  claim is_fair(@verdict, @study.ratings, @support)

pub fn study_alone(name: [u8], legacy: Mapping, vocabulary: Vocabulary) -> Study {
  claim every reading in result.readings { reading.restore(legacy) == name }
  claim every i, reading in result.readings {
    if has_gibberish(accents.join(reading.text), vocabulary) {
      not result.ratings[i].looks_like_text
    }
  }

  offered = readings_of(name, legacy)
  Study { readings: offered, ratings: offered.map(reading => rate(reading, vocabulary)) }
}

// What a name gives as evidence in a folder: its clear reading, if it's there and isn't ASCII.
pub spec fn testimony(folder: [u8], item: Item, study: Study) -> [Reading] {
  clear = verdicts.clear_reading(study.ratings) else return []
  reading = study.readings[clear]
  if item.folder == folder and not reading.text.bytes.is_ascii() { [reading] } else { [] }
}

pub spec fn witnesses_in(folder: [u8], entries: [Entry]) -> [Reading] {
  entries.flat_map(entry => testimony(folder, entry.item, entry.study))
}

pub spec fn is_supported_by(entry: Entry, witnesses: [Reading]) -> Bool {
  entry.support.size == entry.study.readings.size and every i, reading in entry.study.readings {
    entry.support[i] == support_from(witnesses, reading)
  }
}

pub fn survey(items: [Item], legacy: Mapping, vocabulary: Vocabulary) -> List<Entry> {
  // Every file has an entry of its own.
  claim result.size == items.size and every i in 0..items.size { result[i].item == items[i] }

  // Its readings and their scores come from its own name alone, and each can be reversed.
  claim every entry in result {
    entry.study == study_alone(entry.item.name, legacy, vocabulary)
  }

  claim every item in items { study_alone(item.name, legacy, vocabulary) returns _ }
  claim every entry in result, reading in entry.study.readings {
    reading.restore(legacy) == entry.item.name
  }

  // Western gibberish is never clear or likely, whatever is beside it.
  claim every entry in result {
    if entry.verdict is :clear(chosen) | :likely(chosen) {
      not has_gibberish(accents.join(entry.study.readings[chosen].text), vocabulary)
    }
  }

  // Support comes from all of the clear names in the same folder, and from no others.
  claim every entry in result {
    is_supported_by(entry, witnesses_in(entry.item.folder, result))
  }

  var studies = List<Study>()
  for i, item in items {
    invariant studies.size == i
    invariant every j in 0..i { study_alone(items[j].name, legacy, vocabulary) returns _ }
    invariant every j in 0..i { studies[j] == study_alone(items[j].name, legacy, vocabulary) }

    studies.push(study_alone(item.name, legacy, vocabulary))
  }

  folders = gather_evidence(items, studies)
  spec studied = studies
  var entries = List<Entry>()
  for i, study in take studies {
    invariant entries.size == i and every j in 0..i { entries[j].item == items[j] }
    invariant every j in 0..i { entries[j].study == studied[j] }
    invariant every entry in entries, reading in entry.study.readings {
      reading.restore(legacy) == entry.item.name
    }

    invariant every j in 0..i {
      is_supported_by(entries[j], witnesses_among(items[j].folder, items, studied, items.size))
    }

    evidence = folders.get(items[i].folder) else panic("every item's folder has evidence")
    entries.push(judge(items[i], study, evidence))
  }

  prove every entry in entries {
    witnesses_in(entry.item.folder, entries)
      == witnesses_among(entry.item.folder, items, studied, items.size)
  } by {
    entries_keep_witnesses(entry.item.folder, items, studied, entries)
  }

  entries
}

fn judge(item: Item, take study: Study, evidence: Evidence) -> Entry {
  claim result.item == item and result.study == old study
  claim is_supported_by(result, evidence.witnesses)

  support = study.readings.map(reading => evidence.support_for(reading))
  verdict = verdicts.decide(study.ratings, support)
  Entry { item, study, support, verdict }
}

// Only clear names count, so one guess never supports another, and the files' order doesn't matter.
fn gather_evidence(items: [Item], studies: [Study]) -> Map<List<u8>, Evidence> {
  require items.size == studies.size
  claim every folder: List<u8> {
    if result.get(folder) is some(evidence) {
      evidence.witnesses == witnesses_among(folder, items, studies, items.size)
    }
  }

  var folders = Map<List<u8>, Evidence>()
  for i, study in studies {
    invariant every folder: List<u8> {
      witnesses_among(folder, items, studies, i)
        == if folders.get(folder) is some(found) { found.witnesses } else { [] }
    }

    edit evidence = folders.get_or_insert_by(items[i].folder, () => Evidence.new())
    if verdicts.clear_reading(study.ratings) is some(clear) { evidence.add(study.readings[clear]) }
  }

  folders
}

// Whether two entries have the same readings, scores, support, confidence and best readings.
pub spec fn fare_alike(a: Entry, b: Entry) -> Bool {
  a.study.readings.size == b.study.readings.size
    and (every i, reading in a.study.readings { is_same_but_for_web(reading, b.study.readings[i]) })
    and a.study.ratings == b.study.ratings
    and a.support == b.support
    and a.verdict.confidence() == b.verdict.confidence()
    and every reading: Int {
      a.verdict.best().has(reading) == b.verdict.best().has(reading)
    }
}

// Take any web names whose decoded bytes have readings, and put files with those bytes in their
// places. They fare as the web names did, and no other name fares differently.
pub proof fn escapes_change_no_verdict(
  saved: [Item],
  bare: [Item],
  legacy: Mapping,
  vocabulary: Vocabulary,
) {
  require saved.size == bare.size and every i, item in saved {
    item.folder == bare[i].folder
      and (item.name == bare[i].name
        or (is_web_name(item.name) and bare[i].name == item.name.percent_decode_lenient()))
  }

  require survey(saved, legacy, vocabulary) returns _
  require survey(bare, legacy, vocabulary) returns _
  require every i, entry in survey(bare, legacy, vocabulary) {
    entry.item.name == saved[i].name or not entry.study.readings.is_empty()
  }

  claim every i in 0..saved.size {
    fare_alike(survey(saved, legacy, vocabulary)[i], survey(bare, legacy, vocabulary)[i])
  }

  first = survey(saved, legacy, vocabulary)
  second = survey(bare, legacy, vocabulary)
  prove every i in 0..saved.size { are_studied_alike(first[i].study, second[i].study) } by {
    if saved[i].name != bare[i].name {
      studies_match(saved[i].name, bare[i].name, legacy, vocabulary)
    }
  }

  prove every i in 0..saved.size { fare_alike(first[i], second[i]) } by {
    entries_match(first, second, i)
  }
}
