// The character sets that a name may be written in, or mistaken for.
import ./code_pages
import ./mapping { Mapping }

// The order matters: a reading is labeled with the first Western set that leads to it.
pub table Charset | label: Str {
  utf8            | "utf-8"
  legacy          | "legacy"
  latin_1         | "latin-1"
  windows_1252    | "windows-1252"
  cp437           | "cp437"
}

// A character set is Western just if it has a code page here.
fn Charset.western_page(self) -> read Mapping? {
  match self {
    :utf8 | :legacy => none
    :latin_1 => code_pages.latin_1
    :windows_1252 => code_pages.windows_1252
    :cp437 => code_pages.cp437
  }
}

pub fn Charset.is_western(self) -> Bool { @western_page() is not none }

pub const western_charsets = Charset.all.filter(charset => charset.is_western())

// The characters beyond ASCII that any Western set has.
pub const western_chars =
  Set.of(Charset.all.flat_map(charset => charset.western_page()?.chars_beyond_ascii() else []))

// `legacy` is the user's table for the old encoding.
pub fn Charset.decode(self, bytes: [u8], legacy: Mapping) -> Text? {
  if self is :utf8 { try bytes.utf8() } else { (@western_page() else legacy).decode(bytes) }
}

pub fn Charset.encode(self, text: Str, legacy: Mapping) -> List<u8>? {
  if self is :utf8 { copy text.bytes } else { (@western_page() else legacy).encode(text) }
}
