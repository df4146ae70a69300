// Joins Hangul letters into syllables, and splits them again.

// Unicode numbers its 11,172 syllables in order of initial, vowel and final, where a syllable that
// has no final comes first.
const first_syllable = 0xac00
const vowel_count = 21
const ending_count = 28

pub fn is_syllable(char: Char) -> Bool { char is '가'..='힣' }

// Unicode has the letters twice. A Mac stores names in the conjoining ones, which are meant to be
// drawn as syllables. The standalone ones are those on a keyboard, as in ㅎㅏㄱㅅㅐㅇ.
pub type Alphabet = conjoining | standalone

data Letters { initials: List<Char>, vowels: List<Char>, finals: List<Char> }

const conjoining_letters = Letters {
  initials: List.filled_by(19, i => char_at(0x1100 + i)),
  vowels: List.filled_by(21, i => char_at(0x1161 + i)),
  finals: List.filled_by(27, i => char_at(0x11a8 + i)),
}

const standalone_letters = Letters {
  initials: "ㄱㄲㄴㄷㄸㄹㅁㅂㅃㅅㅆㅇㅈㅉㅊㅋㅌㅍㅎ".char_list(),
  vowels: "ㅏㅐㅑㅒㅓㅔㅕㅖㅗㅘㅙㅚㅛㅜㅝㅞㅟㅠㅡㅢㅣ".char_list(),
  finals: "ㄱㄲㄳㄴㄵㄶㄷㄹㄺㄻㄼㄽㄾㄿㅀㅁㅂㅄㅅㅆㅇㅈㅊㅋㅌㅍㅎ".char_list(),
}

fn Alphabet.letters(self) -> read Letters {
  match self {
    :conjoining => conjoining_letters
    :standalone => standalone_letters
  }
}

fn char_at(code_point: Int) -> Char { Char.of(u32(code_point)) else panic("Hangul has no gaps") }

// What it takes to undo a join. A split name that someone added to later has whole syllables too,
// and `already_whole` has their positions among the characters of the joined text. If such a name
// is in standalone letters and a Mac splits those syllables, they're in `also_conjoining` instead.
pub data Joining {
  alphabet: Alphabet,
  already_whole: List<Int> = [],
  also_conjoining: List<Int> = [],
}

// Returns none if there's nothing in that alphabet to join.
pub fn join(text: Str, alphabet: Alphabet) -> (Text, Joining)? {
  letters = alphabet.letters()
  chars = text.char_list()
  var joined = List<Char>(), joining = Joining { alphabet }, at = 0, has_joined = false
  while at < chars.size {
    if letters.leading_syllable(chars[at..]) is some((syllable, size)) {
      has_joined = true
      joined.push(syllable)
      at += size
      continue
    }

    if conjoining_letters.leading_syllable(chars[at..]) is some((syllable, size)) {
      joining.also_conjoining.push(joined.size)
      joined.push(syllable)
      at += size
      continue
    }

    // No syllable splits into a lone vowel, so these letters were typed for fun, as in ㅋㅋㅠㅠ.
    if alphabet is :standalone and letters.vowels.has(chars[at]) { return none }

    if is_syllable(chars[at]) { joining.already_whole.push(joined.size) }
    joined.push(chars[at])
    at += 1
  }

  if has_joined { (Text.from_chars(joined), joining) } else { none }
}

// Returns the syllable that `chars` begins by spelling, and how many letters it takes.
fn Letters.leading_syllable(self, chars: [Char]) -> (Char, Int)? {
  open = try @open_syllable(chars)

  // A standalone consonant that has a vowel after it begins the next syllable.
  if chars.size > 2
      and @finals.find(chars[2]) is some(final)
      and @open_syllable(chars[2..]) is none {
    return (char_at(open + 1 + final), 3)
  }

  (char_at(open), 2)
}

// If `chars` begins with an initial and a vowel, returns the code point of the syllable they make.
fn Letters.open_syllable(self, chars: [Char]) -> Int? {
  [first, second, ..] = chars else return none
  initial = try @initials.find(first)
  vowel = try @vowels.find(second)
  first_syllable + (initial * vowel_count + vowel) * ending_count
}

pub fn split(text: Str, joining: Joining) -> Text {
  var spelled = ""
  for position, char in text.char_list() {
    if not is_syllable(char) or joining.already_whole.has(position) {
      spelled.push_char(char)
      continue
    }

    alphabet = if joining.also_conjoining.has(position) {
      Alphabet.conjoining
    } else {
      joining.alphabet
    }

    letters = alphabet.letters()
    number = Int(char) - first_syllable
    spelled.push_char(letters.initials[number / (vowel_count * ending_count)])
    spelled.push_char(letters.vowels[number / ending_count % vowel_count])
    if number % ending_count > 0 { spelled.push_char(letters.finals[number % ending_count - 1]) }
  }

  spelled
}
