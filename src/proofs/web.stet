// Follows a web name and its decoded bytes through a survey, side by side.
part of survey

spec fn are_alike(first: [Reading], second: [Reading]) -> Bool {
  first.size == second.size
    and every i in 0..first.size { is_same_but_for_web(first[i], second[i]) }
}

spec fn are_studied_alike(first: Study, second: Study) -> Bool {
  are_alike(first.readings, second.readings) and first.ratings == second.ratings
}

proof fn studies_match(saved: [u8], bare: [u8], legacy: Mapping, vocabulary: Vocabulary) {
  require is_web_name(saved) and bare == saved.percent_decode_lenient()
  claim if study_alone(saved, legacy, vocabulary) returns first
      and study_alone(bare, legacy, vocabulary) returns second {
    second.readings.is_empty() or are_studied_alike(first, second)
  }
}

proof fn witnesses_match(folder: [u8], saved: [Entry], bare: [Entry]) {
  require saved.size == bare.size and every i in 0..saved.size {
    saved[i].item.folder == bare[i].item.folder and are_studied_alike(saved[i].study, bare[i].study)
  }

  claim are_alike(witnesses_in(folder, saved), witnesses_in(folder, bare))

  if saved.size > 0 {
    witnesses_match(folder, saved[..saved.size - 1], bare[..bare.size - 1])
  }
}

proof fn support_matches(first: [Reading], second: [Reading], a: Reading, b: Reading) {
  require are_alike(first, second) and is_same_but_for_web(a, b)
  claim support_from(first, a) == support_from(second, b)
}

proof fn verdicts_match(first: Verdict, second: Verdict, ratings: [Rating], support: [Support]) {
  require is_fair(first, ratings, support) and is_fair(second, ratings, support)
  require ratings.size == support.size
  claim first.confidence() == second.confidence()
  claim every reading: Int { first.best().has(reading) == second.best().has(reading) }

  verdicts.fair_verdict_is_told(first, ratings, support)
  verdicts.fair_verdict_is_told(second, ratings, support)
}

proof fn entries_match(saved: [Entry], bare: [Entry], at: Int) {
  require 0 <= at < saved.size == bare.size and every i in 0..saved.size {
    saved[i].item.folder == bare[i].item.folder and are_studied_alike(saved[i].study, bare[i].study)
  }

  require is_supported_by(saved[at], witnesses_in(saved[at].item.folder, saved))
  require is_supported_by(bare[at], witnesses_in(bare[at].item.folder, bare))
  claim fare_alike(saved[at], bare[at])

  folder = saved[at].item.folder
  witnesses_match(folder, saved, bare)
  prove every i in 0..saved[at].support.size { saved[at].support[i] == bare[at].support[i] } by {
    support_matches(
      witnesses_in(folder, saved),
      witnesses_in(folder, bare),
      saved[at].study.readings[i],
      bare[at].study.readings[i],
    )
  }

  verdicts_match(saved[at].verdict, bare[at].verdict, bare[at].study.ratings, bare[at].support)
}
