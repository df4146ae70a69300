// Finds every way to read a name's bytes that can be undone exactly.
import ./code_pages
import ./hangul { Alphabet, Joining }
import ./mapping { Mapping }

pub table Charset | label: Str {
  utf8            | "utf-8"
  legacy          | "legacy"
  latin_1         | "latin-1"
  windows_1252    | "windows-1252"
  cp437           | "cp437"
}

// The character sets that Korean can be written in.
const encodings: List<Charset> = [:utf8, :legacy]

// `legacy` is the user's table for the old encoding.
fn Charset.decode(self, bytes: [u8], legacy: Mapping) -> Text? {
  match self {
    :utf8 => try bytes.utf8()
    :legacy => legacy.decode(bytes)
    :latin_1 => code_pages.latin_1.decode(bytes)
    :windows_1252 => code_pages.windows_1252.decode(bytes)
    :cp437 => code_pages.cp437.decode(bytes)
  }
}

fn Charset.encode(self, text: Str, legacy: Mapping) -> List<u8>? {
  match self {
    :utf8 => copy text.bytes
    :legacy => legacy.encode(text)
    :latin_1 => code_pages.latin_1.encode(text)
    :windows_1252 => code_pages.windows_1252.encode(text)
    :cp437 => code_pages.cp437.encode(text)
  }
}

// What a name may say, and how it came to have its bytes.
pub data Reading {
  text: Text,
  joining: Joining? = none,       // Its syllables may have been split into letters.
  encoding: Charset,              // Then it was encoded.
  mistaken_for: Charset? = none,  // Later it may have been decoded wrongly, and saved as UTF-8.
}

// Reverses the steps of the reading, and returns the bytes that it started from.
pub fn Reading.restore(self, legacy: Mapping) -> List<u8>? {
  spelled = if @joining is some(joining) { hangul.split(@text, joining) } else { @text }
  encoded = try @encoding.encode(spelled, legacy)
  mistake = @mistaken_for else return encoded
  (try mistake.decode(encoded, legacy)).into_bytes()
}

// Returns the readings to offer for a name. Where several routes lead to the same text, that's one
// reading, by the simplest of them.
pub fn readings_of(name: [u8], legacy: Mapping) -> List<Reading> {
  claim every reading in result { reading.restore(legacy) == name }
  claim every j in 0..result.size, i in 0..j { result[i].text != result[j].text }

  var offered = List<Reading>()
  for reading in take propose(name, legacy) {
    is_new = offered.all(earlier => earlier.text != reading.text)
    if is_new and reading.restore(legacy) == name { offered.push(reading) }
  }

  offered
}

// Tries every route, simplest first. Nothing here has to be reversible.
fn propose(name: [u8], legacy: Mapping) -> List<Reading> {
  var decoded = decodings(name, none, legacy)
  if name.utf8() is some(garbled) {
    for mistake in Charset.all {
      if mistake is not :utf8 and mistake.encode(garbled, legacy) is some(bytes) {
        decoded.append(decodings(bytes, mistake, legacy))
      }
    }
  }

  decoded + decoded.flat_map(reading => with_letters_joined(reading))
}

fn decodings(bytes: [u8], mistaken_for: Charset?, legacy: Mapping) -> List<Reading> {
  encodings.filter_map(encoding => {
    Reading { text: try encoding.decode(bytes, legacy), encoding, mistaken_for }
  })
}

fn with_letters_joined(reading: Reading) -> List<Reading> {
  Alphabet.all.filter_map(alphabet => {
    (text, joining) = try hangul.join(reading.text, alphabet)
    Reading { ..reading, text, joining }
  })
}
