// The ways in which the tests garble a name. None goes through Reading.restore, which only knows
// the steps that the program undoes, and would share its mistakes.
import unicode
import ./code_pages
import ./mapping { Mapping }
import ./samples { in_cp949, utf8 }

pub const western_pages = [code_pages.latin_1, code_pages.windows_1252, code_pages.cp437]

// The text that these bytes become when they're mistaken for one of `western_pages`.
pub fn misread(bytes: [u8], page: Mapping) -> Text {
  page.decode(bytes) else panic("every byte has a character")
}

// A Mac splits syllables into letters, and accents from their letters.
pub fn on_mac(name: Str) -> List<u8> { utf8(unicode.nfd(name)) }

// A web board escapes most bytes, and may write their hex digits in small letters.
pub fn on_web(name: [u8], is_small: Bool = false) -> List<u8> {
  name.flat_map(byte => {
    written = [byte].percent_encode()
    utf8(if is_small and written.starts_with("%") { written.lower_ascii() } else { written })
  })
}

// What may have happened to a name once it was encoded.
pub type Route = direct | latin_1 | cp437 | latin_1_then_mac

pub fn Route.garble(self, encoded: [u8]) -> List<u8> {
  match self {
    :direct => encoded
    :latin_1 => utf8(Text.from_latin1(encoded))
    :cp437 => utf8(misread(encoded, code_pages.cp437))
    :latin_1_then_mac => on_mac(Text.from_latin1(encoded))
  }
}

// The commonest ways for a text to end up as a name.
pub type History =
  | utf8
  | legacy
  | split
  | garbled
  | garbled_utf8
  | garbled_on_mac
  | web
  | web_utf8
  | cut

pub fn History.name_for(self, text: Str) -> List<u8> {
  match self {
    :utf8 => utf8(text)
    :legacy => in_cp949(text)
    :split => on_mac(text)
    :garbled => Route.latin_1.garble(in_cp949(text))
    :garbled_utf8 => Route.latin_1.garble(text)
    :garbled_on_mac => Route.latin_1_then_mac.garble(in_cp949(text))
    :web => on_web(in_cp949(text))
    :web_utf8 => on_web(text)
    :cut => in_cp949(text) + [0xc0]  // This is the first half of a character.
  }
}
