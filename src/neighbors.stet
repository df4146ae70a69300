// What the clear names in a folder say about the doubtful ones beside them.
import unicode
import ./charsets { Charset }
import ./readings { Reading }
import ./verdicts { Support }

const max_encoding_points = 6
const shared_word_points = 3

// Names that were made alike. Splitting, of syllables or of accents, and web escapes are left out,
// since they say nothing of the encoding.
data Origin { encoding: Charset, mistake: Mistake? }

// The Western character sets are one kind of mistake, since most names can't tell them apart.
type Mistake = western | other(Charset)

fn origin_of(reading: Reading) -> Origin {
  charset = reading.mistaken_for else return Origin { encoding: reading.encoding, mistake: none }
  mistake: Mistake = if charset.is_western() { :western } else { :other(charset) }
  Origin { encoding: reading.encoding, mistake }
}

// The support that a reading is due from these clear readings: up to 6 points for the share of them
// that were made as it was, and 3 if one of them has a word of its.
pub spec fn support_from(witnesses: [Reading], reading: Reading) -> Int {
  alike = witnesses.count(witness => were_made_alike(witness, reading))
  shares_word = any word in words_in(reading.text) { has_word(witnesses, word) }
  7 * alike / (witnesses.size + 1) + if shares_word { 3 } else { 0 }
}

spec fn were_made_alike(a: Reading, b: Reading) -> Bool {
  a.encoding == b.encoding
    and (a.mistaken_for == b.mistaken_for or (has_western_mistake(a) and has_western_mistake(b)))
}

spec fn has_western_mistake(reading: Reading) -> Bool {
  reading.mistaken_for is some(:latin_1 | :windows_1252 | :cp437)
}

spec fn has_word(witnesses: [Reading], word: Str) -> Bool {
  any witness in witnesses { words_in(witness.text).has(word) }
}

// Names that have nothing in common with a reading never speak for it, however many there are.
pub proof fn strangers_give_no_support(witnesses: [Reading], reading: Reading) {
  require every witness in witnesses {
    witness.encoding != reading.encoding
      or (has_western_mistake(witness) and reading.mistaken_for is some(:legacy))
      or (witness.mistaken_for is some(:legacy) and has_western_mistake(reading))
  }

  require every word in words_in(reading.text) { not has_word(witnesses, word) }
  claim support_from(witnesses, reading) == 0
}

// `votes` and `words` sum up `witnesses`, the readings that have been counted.
pub type Evidence {
  votes: Map<Origin, Size> = Map(),
  words: Set<Text> = Set(),
  pub readonly witnesses: ProofOnly<List<Reading>> = proof_only([]),
}
  claim @votes.values().sum() == @witnesses.size
  claim every origin: Origin {
    (@votes.get(origin) else 0) == @witnesses.count(witness => origin_of(witness) == origin)
  }
  claim every word: Text { @words.has(word) == has_word(@witnesses, word) }

pub fn Evidence.new() -> Evidence {
  claim result.witnesses.is_empty()

  Evidence {}
}

// Counts a name's clear reading. ASCII is the same in every encoding, so it has no vote.
pub fn Evidence.add(edit self, clear: Reading) {
  claim @witnesses
    == if clear.text.bytes.is_ascii() { old @witnesses } else { old @witnesses + [clear] }

  if clear.text.bytes.is_ascii() { return }
  @votes.get_or_insert(origin_of(clear), 0) += 1
  for word in words_in(clear.text) { @words.add(word) }
  prove every word: Text {
    @words.has(word) == ((old @words).has(word) or words_in(clear.text).has(word))
  }

  prove every word: Text {
    has_word(@witnesses + [clear], word)
      == (has_word(@witnesses, word) or words_in(clear.text).has(word))
  }

  @witnesses = proof_only(@witnesses + [clear])
}

pub fn Evidence.support_for(self, reading: Reading) -> Support {
  claim result == support_from(@witnesses, reading)

  // The extra voter keeps a single neighbor from counting as much as a whole folder of them. It
  // also keeps the share below 1, so rounding down takes off the extra point.
  voters = @votes.values().sum() + 1
  points = (max_encoding_points + 1) * (@votes.get(origin_of(reading)) else 0) / voters
  shares_word = words_in(reading.text).any(word => @words.has(word))
  points + if shares_word { shared_word_points } else { 0 }
}

// Returns the runs of characters that aren't ASCII.
fn words_in(text: Str) -> List<Str> {
  unicode.split_where(text, char => Int(char) < 0x80).filter(word => not word.is_empty())
}
