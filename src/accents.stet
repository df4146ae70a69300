// Joins split accents to their letters. Normalizing a whole name would do more than that, since it
// also joins a Mac's Hangul letters, and replaces signs and hanja that Unicode has twice.
import unicode

// The few characters that Unicode's composed form leaves split, such as the Hindi U+0958, by the
// two or three that it makes of them.
const left_split = find_left_split()

fn find_left_split() -> Map<List<Char>, Char> {
  var found = Map<List<Char>, Char>()
  for (first, last) in [(0x344, 0xfb9), (0x2adc, 0x2adc), (0xfb1d, 0xfb4e), (0x1d15e, 0x1d1c0)] {
    for code in first..=last {
      char = Char.of(u32(code)) else panic("none of these is a surrogate")
      split = unicode.nfc("{char}").char_list()
      if split.size > 1 { found[split] = char }
    }
  }

  found
}

// Returns the text's characters, with each accent joined wherever Unicode has one for the two.
pub fn join(text: Str) -> List<Char> {
  chars = text.char_list()
  if not chars.any(char => is_accent(char)) { return chars }

  var joined = List<Char>(), start = 0
  for end in 1..=chars.size {
    if end < chars.size and is_accent(chars[end]) { continue }

    if end - start == 1 {
      joined.push(chars[start])
    } else {
      joined.append(join_letter(chars[start..end]))
    }

    start = end
  }

  joined
}

// Joins one letter and the accents that follow it.
fn join_letter(chars: [Char]) -> List<Char> {
  composed = unicode.nfc(Text.from_chars(chars)).char_list()
  for size in reverse 2..=min(composed.size, 3) {
    if left_split.get(composed[..size]) is some(whole) { return [whole] + composed[size..] }
  }

  composed
}

// This goes for any script's marks. U+16D67 is a vowel sign that Unicode files as a letter.
fn is_accent(char: Char) -> Bool {
  if char < '\u{300}' { return false }
  unicode.category(char) is :nonspacing_mark | :spacing_mark or char == '\u{16d67}'
}
