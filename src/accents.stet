// Joins split accents to their letters. Normalizing a whole name would do more than that, since it
// also joins a Mac's Hangul letters, and replaces signs and hanja that Unicode has twice.
import unicode

// Unicode's block of Combining Diacritical Marks. These are the accents that a Mac splits from a
// Western letter, and no combining mark comes before them.
const first_diacritic = '\u{300}'
const last_diacritic = '\u{36f}'

pub fn is_diacritic(char: Char) -> Bool { first_diacritic <= char <= last_diacritic }

// The few characters that Unicode's composed form leaves split, such as the Hindi U+0958, by the
// two or three that it makes of them.
const left_split = find_left_split()

// Those characters are the ones in Unicode's CompositionExclusions.txt that split into more than
// one. These ranges have them all, which spares the build a search of the whole of Unicode.
const left_split_ranges = [
  (0x344, 0xfb9),      // a Greek accent, and letters of India and Tibet
  (0x2adc, 0x2adc),    // the mathematical sign for forking
  (0xfb1d, 0xfb4e),    // Hebrew letters with points
  (0x1d15e, 0x1d1c0),  // musical notes
]

fn find_left_split() -> Map<List<Char>, Char> {
  var found = Map<List<Char>, Char>()
  for (first, last) in left_split_ranges {
    for code in first..=last {
      char = Char.of(u32(code)) else panic("none of these is a surrogate")
      split = unicode.nfc("{char}").char_list()
      if split.size > 1 { found[split] = char }
    }
  }

  found
}

// Returns the text's characters, with each accent joined wherever Unicode has one for the two.
pub fn join(text: Str) -> List<Char> {
  chars = text.char_list()
  if not chars.any(char => is_combining_mark(char)) { return chars }

  var joined = List<Char>(), start = 0
  for end in 1..=chars.size {
    if end < chars.size and is_combining_mark(chars[end]) { continue }

    if end - start == 1 {
      joined.push(chars[start])
    } else {
      joined.append(join_letter(chars[start..end]))
    }

    start = end
  }

  joined
}

// Joins one letter and the accents that follow it.
fn join_letter(chars: [Char]) -> List<Char> {
  composed = unicode.nfc(Text.from_chars(chars)).char_list()
  for size in reverse 2..=min(composed.size, 3) {
    if left_split.get(composed[..size]) is some(whole) { return [whole] + composed[size..] }
  }

  composed
}

// This goes for any script's marks. U+16D67 is a vowel sign that Unicode files as a letter.
fn is_combining_mark(char: Char) -> Bool {
  if char < first_diacritic { return false }
  unicode.category(char) is :nonspacing_mark | :spacing_mark or char == '\u{16d67}'
}
