// The words that are likely in a student council's filenames.
import unicode
import ./accents
import ./hangul

// `sizes` has the sizes of the words that begin with each character, so that finding a word takes
// no longer in a long list. `chars` has the words' characters.
pub type Vocabulary {
  words: Set<List<Char>> = Set(),
  sizes: Map<Char, List<Size>> = Map(),
  chars: Set<Char> = Set(),
}

const built_in_words: [u8] = embed "words.txt"

pub fn built_in() -> Vocabulary {
  var vocabulary = Vocabulary {}
  vocabulary.learn(built_in_words.utf8() else panic("words.txt is UTF-8"))
  vocabulary
}

// Adds the words of a file. White space separates them, and # begins a comment.
pub fn Vocabulary.learn(edit self, file: Str) {
  for line in file.trim_prefix("\u{feff}").lines() {
    for word in unicode.words(line.cut('#').0) {
      // A list that was written on a Mac may have split letters and accents itself.
      @add(unicode.nfc(word))

      // Readings aren't normalized, so a word counts as it's written too, once it has syllables.
      @add(if hangul.join(word, :conjoining) is some((joined, _)) { joined } else { word })
    }
  }
}

fn Vocabulary.add(edit self, word: Str) {
  // A reading's accents are joined before words are looked for in it.
  chars = accents.join(word)
  @words.add(chars)
  @sizes.get_or_insert(chars[0], []).push_unique(chars.size)

  // A split accent says nothing without its letter.
  @chars.extend(word.char_list().filter(char => not accents.is_diacritic(char)))
}

pub fn Vocabulary.has_char(self, char: Char) -> Bool { @chars.has(char) }

// Returns how many characters the longest word at the start of `chars` has, or 0 if there's none.
// Korean filenames often leave out spaces, so a word counts whatever comes after it.
pub fn Vocabulary.longest_word(self, chars: [Char]) -> Int {
  sizes = @sizes.get(chars.first() else return 0) else return 0
  var longest = 0
  for size in sizes {
    if longest < size <= chars.size and @words.has(chars[..size]) { longest = size }
  }

  longest
}
