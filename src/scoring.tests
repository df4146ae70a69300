import ./garbling { western_pages }

fn rate_text(text: Str) -> Rating {
  rate(Reading { text, encoding: :utf8 }, vocabulary.built_in())
}

test "each kind of character has its cost" {
  (text, score) = each(
    ("notes 2.txt", 0),
    ("회의록", -9),
    ("의회", -12),
    ("챕", -10),
    ("똠", -20),
    ("會議", -28),
    ("★ㅋ", -20),
    ("のア", -20),
    ("café", -4),
    ("cafe\u{301}", -4),
    ("é", -10),
    ("caf챕", -14),
    ("ȸ", -20),
    ("Łukasz", -10),
    ("да", -20),
    ("д", -20),
    ("\u{1112}\u{116c}", -40),
    ("\u{9d}", -30),
  )
  expect rate_text(text).score == score
}

test "a reading pays for the conversions that it supposes" {
  words = vocabulary.built_in()
  plain = Reading { text: "회의", encoding: :legacy }
  expect rate(plain, words).score == -6
  expect rate(Reading { ..plain, mistaken_for: :latin_1 }, words).score == -12
  expect rate(Reading { ..plain, joining: hangul.Joining { alphabet: :conjoining } }, words).score
    == -6
  expect rate(Reading { ..plain, joining: hangul.Joining { alphabet: :standalone } }, words).score
    == -12
}

test "a word that the user adds scores as a familiar one" {
  var words = vocabulary.built_in()
  words.learn("똠얌꿍")
  expect rate(Reading { text: "똠얌꿍", encoding: :utf8 }, words).score == -9
}

// Some of these are the same in every normal form, and the rest change in each way that there is.
table Piece      | text: Str {
  syllable       | "똠"
  keyboard       | "ㅋ"
  hanja          | "\u{674e}"
  repeated_hanja | "\u{f9e1}"
  angstrom       | "\u{212b}"
  accent         | "é"
  split_accent   | "e\u{301}"
  always_split   | "\u{958}"
  letter         | "a"
}

test "any word that's copied from a name is familiar in that name" (pieces: List<Piece>) {
  text = pieces.map(piece => piece.text).join("")
  var words = vocabulary.built_in()
  words.learn(text)

  // Each character beyond ASCII costs 3, and a syllable 4 more after a small letter.
  beyond_ascii = text.char_list().count(char => Int(char) >= 0x80)
  expect rate(Reading { text, encoding: :utf8 }, words).score
    == -3 * beyond_ascii - 4 * text.count("a똠")
}

test "any three Western characters in a row are gibberish, and no others are" {
  words = vocabulary.built_in()
  for code in 0x20..0x2700 {
    char = Char.of(u32(code)) else panic("these are below the surrogates")
    is_western = code >= 0x80 and western_pages.any(page => page.encode("{char}") is not none)

    // The word keeps odd characters below half.
    reading = Reading { text: "회의록 éé{char}", encoding: :utf8 }
    expect rate(reading, words).looks_like_text == not is_western
  }
}

test "a run is broken by any other character, and a row of everyday symbols isn't one" {
  expect rate_text(
    each("größe", "éé éé", "éé책éé", "éé★éé", "■■■", "°±²³·…", "■■■ é")
  ).looks_like_text
  expect not rate_text(
    each("ééé", "aéééa", "é■■", "■é■", "■■■■é", "ééé ■■■ 회의록")
  ).looks_like_text
}

test "a familiar word is no part of a run, but its letters are elsewhere" {
  var words = vocabulary.built_in()
  words.learn("ΣΦΩ")
  (text, looks_like_text) =
    each(("ΣΦΩ", true), ("ééΣΦΩéé", true), ("ΣΦΩ■■■", true), ("ΩΦΣ", false), ("ΣΦΩééé", false))
  expect rate(Reading { text, encoding: :utf8 }, words).looks_like_text == looks_like_text
}

test "a run takes no points from a reading" {
  expect rate_text("éééé").score == 4 * rate_text("é").score
}

test "every character rates the same whole or split, but for Hangul and signs that are repeats" {
  words = vocabulary.built_in()

  // Unicode has no accented character past here.
  for code in 0x80..0x20000 {
    char = Char.of(u32(code)) else continue
    split = unicode.nfd("{char}")

    // The angstrom sign splits as Å does, so only one of them can be what was split.
    if split.char_count() == 1 or hangul.is_syllable(char) or char == '\u{212b}' { continue }

    for (before, after) in [("", ""), ("caf", "s"), ("éé", "")] {
      expect rate(Reading { text: before + split + after, encoding: :utf8 }, words)
        == rate(Reading { text: "{before}{char}{after}", encoding: :utf8 }, words)
    }
  }
}

// Each of these is written whole and split.
table Spelling   | whole: Str         | split: Str {
  small          | "é"                | "e\u{301}"
  capital        | "Ç"                | "C\u{327}"
  two_accents    | "ệ"                | "e\u{323}\u{302}"
  one_of_two     | "ệ"                | "ê\u{323}"
  cyrillic       | "й"                | "и\u{306}"
  kana           | "が"               | "か\u{3099}"
  hindi          | "\u{958}"          | "\u{915}\u{93c}"
  underlined     | "á\u{331}"         | "a\u{331}\u{301}"
  stray_accent   | "\u{301}"          | "\u{301}"
  letter         | "a"                | "a"
  sign           | "©"                | "©"
  syllable       | "책"               | "책"
  mac_syllable   | "\u{1112}\u{116c}" | "\u{1112}\u{116c}"
  repeated_hanja | "\u{f9e1}"         | "\u{f9e1}"
}

fn spell(parts: [(Spelling, Bool)]) -> Text {
  parts.map(((part, is_split)) => if is_split { part.split } else { part.whole }).join("")
}

test "a reading rates the same whichever of its accents are split, with any listed words" (
  parts: List<(Spelling, Bool)>,
  listed: List<List<(Spelling, Bool)>>,
) {
  var words = vocabulary.built_in()
  for word in listed { words.learn(spell(word)) }

  whole = parts.map(((part, _)) => part.whole).join("")
  expect rate(Reading { text: spell(parts), encoding: :utf8 }, words)
    == rate(Reading { text: whole, encoding: :utf8 }, words)
}

// Putting the whole reading in Unicode's composed form would change each of these.
test "nothing but accents is joined or replaced, even in a reading that has a split one" {
  var words = vocabulary.built_in()
  words.learn("\u{674e}")
  (text, score) = each(
    ("\u{1112}\u{116c}", -40),
    ("하\u{11a8}", -26),
    ("\u{f9e1}", -14),
    ("\u{212a}", -20),
    ("\u{212b}", -20),
    ("\u{958}", -20),
  )
  expect rate(Reading { text: "cafe\u{301} {text}", encoding: :utf8 }, words).score == score - 4
}

// What may be next to a sign, and what it costs there.
table Beside   | text: Str  | cost: Int {
  nothing      | ""         | 0
  space        | " "        | 0
  digit        | "2"        | 0
  letter       | "A"        | 0
  word         | "회의"     | 6
  symbol       | "★"        | 10
  accent       | "é"        | 10
  split_accent | "e\u{301}" | 10
}

test "a common sign is an everyday symbol just when nothing beyond ASCII touches it" {
  words = vocabulary.built_in()
  sign = each("©", "®", "£", "¥", "§", "¼", "½", "¾")
  for before in Beside.all {
    for after in Beside.all {
      reading = Reading { text: before.text + sign + after.text, encoding: :utf8 }
      is_alone = reading.text.replace(sign, "").bytes.is_ascii()
      rating = rate(reading, words)
      expect rating.score == -before.cost - after.cost - if is_alone { 10 } else { 20 }
      if is_alone { expect rating.looks_like_text }
    }
  }
}

test "signs that touch each other are rare, and so are other signs" {
  (text, score) =
    each(("© ®", -20), ("©®", -40), ("회의 ©", -16), ("¢", -20), ("¶", -20), ("™", -20))
  expect rate_text(text).score == score
}

test "a mix of hanja, kana and Hangul looks like text, even where it's gibberish" {
  (text, score) = each(("遺り릭", -34), ("寃곗궛.hwp", -44))
  expect rate_text(text) == Rating { score, looks_like_text: true }
}

test "a reading that's half odd characters doesn't look like text" {
  expect rate_text(each("", "a.txt", "똠방각하")).looks_like_text
  expect not rate_text(each("똠.txt", "똠방", "╟╨╗²")).looks_like_text
}
