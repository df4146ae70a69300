// What the clear names in a folder say about the doubtful ones beside them.
import unicode
import ./readings { Charset, Reading }
import ./verdicts { Support }

const encoding_points = 7
const shared_word_points = 3

// Names that were made alike. Which Western character set a name was mistaken for is left out,
// since most names can't tell them apart, and so is splitting, of syllables or of accents, which
// says nothing of the encoding.
data Origin { encoding: Charset, was_converted_twice: Bool }

fn origin_of(reading: Reading) -> Origin {
  Origin { encoding: reading.encoding, was_converted_twice: reading.mistaken_for is not none }
}

pub type Evidence { votes: Map<Origin, Size> = Map(), words: Set<Text> = Set() }

pub fn Evidence.new() -> Evidence { Evidence {} }

// Counts a name's clear reading. ASCII is the same in every encoding, so it has no vote.
pub fn Evidence.add(edit self, clear: Reading) {
  if clear.text.bytes.is_ascii() { return }
  @votes.get_or_insert(origin_of(clear), 0) += 1
  for word in words_in(clear.text) { @words.add(word) }
}

pub fn Evidence.support_for(self, reading: Reading) -> Support {
  // The extra voter keeps a single neighbor from counting as much as a whole folder of them.
  voters = @votes.values().sum() + 1
  share = encoding_points * (@votes.get(origin_of(reading)) else 0) / voters
  shares_word = words_in(reading.text).any(word => @words.has(word))
  share + if shares_word { shared_word_points } else { 0 }
}

// Returns the runs of characters that aren't ASCII.
fn words_in(text: Str) -> List<Str> {
  unicode.split_where(text, char => Int(char) < 0x80).filter(word => not word.is_empty())
}
