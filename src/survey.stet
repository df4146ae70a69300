// Reads every name of an archive: first each by itself, and then beside its siblings.
import ./archive { Item }
import ./mapping { Mapping }
import ./neighbors { Evidence }
import ./readings { Reading, readings_of }
import ./scoring { Rating, rate }
import ./verdicts { Support, Verdict, is_fair }
import ./vocabulary { Vocabulary }

// All that's known of a name without its neighbors. There's a rating for each reading.
pub data Study { readings: List<Reading>, ratings: List<Rating> }
  where readings.size == ratings.size

// There's a support for each of the study's readings.
pub data Entry { item: Item, study: Study, support: List<Support>, verdict: Verdict }

pub fn study_alone(name: [u8], legacy: Mapping, vocabulary: Vocabulary) -> Study {
  claim every reading in result.readings { reading.restore(legacy) == name }

  offered = readings_of(name, legacy)
  Study { readings: offered, ratings: offered.map(reading => rate(reading, vocabulary)) }
}

pub fn survey(items: [Item], legacy: Mapping, vocabulary: Vocabulary) -> List<Entry> {
  // Every file has an entry of its own.
  claim result.size == items.size and every i in 0..items.size { result[i].item == items[i] }

  // Its readings and their scores come from its own name alone, and each can be reversed.
  claim every entry in result {
    entry.study == study_alone(entry.item.name, legacy, vocabulary)
  }

  claim every entry in result, reading in entry.study.readings {
    reading.restore(legacy) == entry.item.name
  }

  // No neighbor overrules a clear reading, and a tie is marked.
  claim every entry in result { is_fair(entry.verdict, entry.study.ratings, entry.support) }

  var studies = List<Study>()
  for i, item in items {
    invariant studies.size == i
    invariant every j in 0..i { studies[j] == study_alone(items[j].name, legacy, vocabulary) }

    studies.push(study_alone(item.name, legacy, vocabulary))
  }

  folders = gather_evidence(items, studies)
  var entries = List<Entry>()
  for i, study in take studies {
    invariant entries.size == i and every j in 0..i { entries[j].item == items[j] }

    evidence = folders.get(items[i].folder) else panic("every item's folder has evidence")
    entries.push(judge(items[i], study, evidence))
  }

  entries
}

fn judge(item: Item, take study: Study, evidence: Evidence) -> Entry {
  claim result.item == item and result.study == old study
  claim is_fair(result.verdict, result.study.ratings, result.support)

  support = study.readings.map(reading => evidence.support_for(reading))
  verdict = verdicts.decide(study.ratings, support)
  Entry { item, study, support, verdict }
}

// Only clear names count, so one guess never supports another, and the files' order doesn't matter.
fn gather_evidence(items: [Item], studies: [Study]) -> Map<List<u8>, Evidence> {
  require items.size == studies.size

  var folders = Map<List<u8>, Evidence>()
  for i, study in studies {
    edit evidence = folders.get_or_insert_by(items[i].folder, () => Evidence.new())
    if verdicts.clear_reading(study.ratings) is some(clear) { evidence.add(study.readings[clear]) }
  }

  folders
}
