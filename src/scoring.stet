// Scores a reading by itself. Each character that isn't ASCII costs more the less likely it is in a
// Korean filename, roughly in bits, and so does each conversion that the reading supposes.
import unicode
import ./accents
import ./charsets { western_chars }
import ./hangul
import ./readings { Reading }
import ./vocabulary { Vocabulary }

// An odd character is one that wrong decodings produce far more often than people do.
table Kind         | cost: Int | is_odd: Bool {
  in_familiar_word | 3         | false
  accent_in_word   | 4         | false  // the é of café
  familiar         | 6         | false  // in some familiar word, but not here
  ordinary         | 10        | false
  hanja            | 14        | false
  rare             | 20        | true
  unprintable      | 30        | true
}

const second_conversion_cost = 6
const standalone_joining_cost = 6

// Hangul seldom comes right after a small Latin letter, as in caf챕.
const mixed_word_cost = 4

// The 2,350 syllables of KS X 1001, which are enough for nearly all real Korean.
const syllable_rows: [u8] = embed "syllables.txt"
const everyday_syllables = Set.of(syllable_rows.utf8_lossy().replace("\n", "").char_list())

const everyday_symbols =
  Set.of("°±²³µ×·…‘’“”–—～「」『』【】〈〉《》（）※★☆♥♡○●◎□■▶→①②③④⑤ⅠⅡⅢⅣ\u{3000}".char_list())

// Western gibberish is full of these, so they're everyday symbols only when they stand alone.
const common_signs = Set.of("©®£¥§¼½¾".char_list())

// `score` is 0 at best. A reading looks like text unless half or more of its characters beyond
// ASCII are odd, or it has a run of Western gibberish.
pub data Rating { score: Int, looks_like_text: Bool }

// Whether there's a run of three or more Western characters that are in no familiar word, and that
// aren't all everyday symbols.
pub spec fn has_gibberish(chars: [Char], vocabulary: Vocabulary) -> Bool {
  any end in 0..=chars.size, start in 0..end {
    end - start >= 3
      and (every at in start..end {
        western_chars.has(chars[at]) and not is_in_word(chars, at, vocabulary)
      })
      and any at in start..end { not everyday_symbols.has(chars[at]) }
  }
}

spec fn is_in_word(chars: [Char], at: Int, vocabulary: Vocabulary) -> Bool {
  any start in 0..chars.size {
    start <= at < start + vocabulary.longest_word(chars[start..])
  }
}

pub fn rate(reading: Reading, vocabulary: Vocabulary) -> Rating {
  claim if has_gibberish(accents.join(reading.text), vocabulary) { not result.looks_like_text }

  // Split accents would leave ASCII letters, which cost nothing and break a run of gibberish.
  chars = accents.join(reading.text)
  in_word = mark_words(chars, vocabulary)
  var cost = cost_of_steps(reading), beyond_ascii = 0, odd = 0
  for at, char in chars {
    if Int(char) < 0x80 { continue }

    kind: Kind = if in_word[at] { :in_familiar_word } else { kind_of(chars, at, vocabulary) }
    cost += kind.cost
    if hangul.is_syllable(char) and is_small_letter(chars.get(at - 1)) { cost += mixed_word_cost }

    beyond_ascii += 1
    if kind.is_odd { odd += 1 }
  }

  is_mostly_usual = odd == 0 or 2 * odd < beyond_ascii
  Rating { score: -cost, looks_like_text: is_mostly_usual and not has_western_run(chars, in_word) }
}

// Returns whether each character is within a familiar word.
fn mark_words(chars: [Char], vocabulary: Vocabulary) -> List<Bool> {
  claim result.size == chars.size
  claim every at in 0..chars.size { result[at] == is_in_word(chars, at, vocabulary) }

  var in_word = List<Bool>(), word_end = 0
  for at in 0..chars.size {
    invariant every start in 0..at { start + vocabulary.longest_word(chars[start..]) <= word_end }
    invariant word_end == 0
      or any start in 0..at { start + vocabulary.longest_word(chars[start..]) == word_end }

    word_end = max(word_end, at + vocabulary.longest_word(chars[at..]))
    in_word.push(at < word_end)
  }

  in_word
}

// Any longer run has three such characters in it, so it's enough to look at three at a time.
fn has_western_run(chars: [Char], in_word: [Bool]) -> Bool {
  require chars.size == in_word.size
  claim result or every end in 0..=chars.size, start in 0..end - 2, other in start..end {
    everyday_symbols.has(chars[other])
      or any at in start..end { in_word[at] or not western_chars.has(chars[at]) }
  }

  any start in 0..chars.size - 2 {
    (every at in start..start + 3 { not in_word[at] and western_chars.has(chars[at]) })
      and any at in start..start + 3 { not everyday_symbols.has(chars[at]) }
  }
}

// Conjoining letters are meant to be joined, so that costs nothing.
fn cost_of_steps(reading: Reading) -> Int {
  var cost = 0
  if reading.mistaken_for is not none { cost += second_conversion_cost }
  if reading.joining?.alphabet == :standalone { cost += standalone_joining_cost }
  cost
}

fn kind_of(chars: [Char], at: Int, vocabulary: Vocabulary) -> Kind {
  char = chars[at]
  if vocabulary.has_char(char) { return :familiar }
  if everyday_syllables.has(char) or everyday_symbols.has(char) { return :ordinary }
  if not unicode.is_printable(char) { return :unprintable }

  before = chars.get(at - 1)
  after = chars.get(at + 1)
  if common_signs.has(char) and not is_beyond_ascii(before) and not is_beyond_ascii(after) {
    return :ordinary
  }

  // A diacritic is here only if it couldn't be joined to its letter.
  is_in_latin_word = is_small_letter(before) or is_small_letter(after)
  if is_accented_letter(char) or accents.is_diacritic(char) {
    return if is_in_latin_word { :accent_in_word } else { :ordinary }
  }

  match unicode.script(char) {
    :hangul => if char is 'ㄱ'..='ㅣ' { :ordinary } else { :rare }
    :han => :hanja
    :hiragana | :katakana => :ordinary
    :latin => if is_ascii_letter(before) or is_ascii_letter(after) { :ordinary } else { :rare }
    :common | :inherited => :rare
    // A letter of another script is believable as part of a word in that script.
    else => if is_same_script(char, before) or is_same_script(char, after) {
      :ordinary
    } else {
      :rare
    }
  }
}

// One of Latin-1's letters beyond ASCII. Their range has two signs in it too.
fn is_accented_letter(char: Char) -> Bool { char is 'À'..='ÿ' and char is not '×' | '÷' }

fn is_beyond_ascii(char: Char?) -> Bool { char is some(present) and Int(present) >= 0x80 }

fn is_small_letter(char: Char?) -> Bool { char is some('a'..='z') }

fn is_ascii_letter(char: Char?) -> Bool { char is some('a'..='z' | 'A'..='Z') }

fn is_same_script(char: Char, other: Char?) -> Bool {
  other is some(neighbor) and unicode.script(neighbor) == unicode.script(char)
}
