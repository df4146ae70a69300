// Finds every way to read a name's bytes that can be undone exactly.
import unicode
import ./accents
import ./charsets { Charset, western_charsets }
import ./hangul { Alphabet, Joining }
import ./mapping { Mapping }
import ./web_names { Spelling, is_web_name }

// The character sets that Korean can be written in.
const encodings: List<Charset> = [:utf8, :legacy]

// Those that it gets mistaken for, simplest first. The Western ones turn it into accented letters.
const mistakes: List<Charset> = [Charset.legacy] + western_charsets

// What a name may say, and how it came to have its bytes.
pub data Reading {
  text: Text,
  joining: Joining? = none,       // Its syllables may have been split into letters.
  encoding: Charset,              // Then it was encoded.
  mistaken_for: Charset? = none,  // Later it may have been decoded wrongly, and saved as UTF-8.
  accents_split: Bool = false,    // After that, a Mac may have split all of its accented letters.
  web: List<Spelling>? = none,    // Last, a web board may have escaped some of its bytes.
}

pub spec fn is_same_but_for_web(a: Reading, b: Reading) -> Bool { a == Reading { ..b, web: a.web } }

// Reverses the steps of the reading, and returns the bytes that it started from.
pub fn Reading.restore(self, legacy: Mapping) -> List<u8>? {
  bytes = try @before_web(legacy)
  if @web is some(spellings) { web_names.encode(bytes, spellings) } else { bytes }
}

// Returns the bytes that were read in the reading's encoding.
pub fn Reading.encoded(self, legacy: Mapping) -> List<u8>? {
  spelled = if @joining is some(joining) { hangul.split(@text, joining) } else { @text }
  @encoding.encode(spelled, legacy)
}

fn Reading.before_web(self, legacy: Mapping) -> List<u8>? {
  encoded = try @encoded(legacy)
  mistake = @mistaken_for else return encoded
  garbled = try mistake.decode(encoded, legacy)
  (if @accents_split { unicode.nfd(garbled) } else { garbled }).into_bytes()
}

// Returns the readings to offer for a name. A web name has those of its decoded bytes, if any.
pub fn readings_of(name: [u8], legacy: Mapping) -> List<Reading> {
  claim every reading in result { reading.restore(legacy) == name }
  claim every j in 0..result.size, i in 0..j { result[i].text != result[j].text }

  // A web name has just the readings that its decoded bytes have, in their order.
  claim if is_web_name(name) {
    bare = literal_readings(name.percent_decode_lenient(), legacy)
    if bare.is_empty() {
      result == literal_readings(name, legacy)
    } else {
      result.size == bare.size and every i, reading in result {
        reading.web is not none and is_same_but_for_web(reading, bare[i])
      }
    }
  }

  // No escape is decoded in any other name.
  claim if not is_web_name(name) { result == literal_readings(name, legacy) }

  decoded = web_names.decode(name) else return literal_readings(name, legacy)
  found = literal_readings(decoded.bytes, legacy)
  if found.is_empty() { return literal_readings(name, legacy) }

  found.map(bare => {
    reading = Reading { ..bare, web: decoded.spellings }
    if reading.restore(legacy) != name { panic("escapes can always be put back") }
    reading
  })
}

// Reads the bytes as they are, with no escape decoded. Where several routes lead to the same text,
// that's one reading, by the simplest of them.
fn literal_readings(name: [u8], legacy: Mapping) -> List<Reading> {
  claim every reading in result { reading.restore(legacy) == name }
  claim every j in 0..result.size, i in 0..j { result[i].text != result[j].text }

  var offered = List<Reading>()
  for reading in take propose(name, legacy) {
    is_new = offered.all(earlier => earlier.text != reading.text)
    if is_new and reading.restore(legacy) == name { offered.push(reading) }
  }

  offered
}

// Tries every route, simplest first. Nothing here has to be reversible.
fn propose(name: [u8], legacy: Mapping) -> List<Reading> {
  direct = decodings(name, none, legacy)
  garbled = name.utf8() else return and_joined(direct)
  and_joined(direct + second_decodings(garbled, mistakes, legacy)) + before_mac(garbled, legacy)
}

// The readings that a garbled name had before a Mac split its accents.
fn before_mac(name: Str, legacy: Mapping) -> List<Reading> {
  // Most names have no split accent, and needn't be normalized.
  if not name.chars.any(char => accents.is_diacritic(char)) { return [] }

  decoded = second_decodings(unicode.nfc(name), western_charsets, legacy)
  and_joined(decoded).map(reading => Reading { ..reading, accents_split: true })
}

// Decodes text that may have been mistaken for one of `charsets`.
fn second_decodings(garbled: Str, charsets: [Charset], legacy: Mapping) -> List<Reading> {
  charsets.flat_map(mistake => {
    bytes = mistake.encode(garbled, legacy) else return []
    decodings(bytes, mistake, legacy)
  })
}

fn decodings(bytes: [u8], mistaken_for: Charset?, legacy: Mapping) -> List<Reading> {
  encodings.filter_map(encoding => {
    Reading { text: try encoding.decode(bytes, legacy), encoding, mistaken_for }
  })
}

// Returns these readings, followed by those that come of joining their letters.
fn and_joined(take decoded: List<Reading>) -> List<Reading> {
  decoded + decoded.flat_map(reading => with_letters_joined(reading))
}

fn with_letters_joined(reading: Reading) -> List<Reading> {
  Alphabet.all.filter_map(alphabet => {
    (text, joining) = try hangul.join(reading.text, alphabet)
    Reading { ..reading, text, joining }
  })
}
