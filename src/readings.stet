// Finds every way to read a name's bytes that can be undone exactly.
import ./hangul { Alphabet, Joining }
import ./mapping { Mapping }

pub table Charset | label: Str {
  utf8            | "utf-8"
  legacy          | "legacy"
}

// `legacy` is the user's table for the old encoding.
fn Charset.decode(self, bytes: [u8], legacy: Mapping) -> Text? {
  match self {
    :utf8 => try bytes.utf8()
    :legacy => legacy.decode(bytes)
  }
}

fn Charset.encode(self, text: Str, legacy: Mapping) -> List<u8>? {
  match self {
    :utf8 => copy text.bytes
    :legacy => legacy.encode(text)
  }
}

// What a name may say, and the steps that lead there from its bytes: decode them by `encoding`, and
// then join any letters that were split.
pub data Reading { text: Text, encoding: Charset, joining: Joining? = none }

// Reverses the steps, and returns the bytes that a file with this reading would have for a name.
pub fn Reading.restore(self, legacy: Mapping) -> List<u8>? {
  spelled = if @joining is some(joining) { hangul.split(@text, joining) } else { @text }
  @encoding.encode(spelled, legacy)
}

// Returns the readings to offer for a name. Where several routes lead to the same text, that's one
// reading, by the simplest of them.
pub fn readings_of(name: [u8], legacy: Mapping) -> List<Reading> {
  claim every reading in result { reading.restore(legacy) == name }
  claim every j in 0..result.size, i in 0..j { result[i].text != result[j].text }

  var offered = List<Reading>()
  for reading in take propose(name, legacy) {
    is_new = offered.all(earlier => earlier.text != reading.text)
    if is_new and reading.restore(legacy) == name { offered.push(reading) }
  }

  offered
}

// Tries every route, simplest first. Nothing here has to be reversible.
fn propose(name: [u8], legacy: Mapping) -> List<Reading> {
  decoded = Charset.all.filter_map(encoding => {
    Reading { text: try encoding.decode(name, legacy), encoding }
  })

  decoded + decoded.flat_map(reading => with_letters_joined(reading))
}

fn with_letters_joined(reading: Reading) -> List<Reading> {
  Alphabet.all.filter_map(alphabet => {
    (text, joining) = try hangul.join(reading.text, alphabet)
    Reading { ..reading, text, joining }
  })
}
