// The one-byte character sets that Western software mistook Korean names for.
import ./mapping { Mapping }

pub const latin_1 = Mapping.of_upper_half(latin_1_from(0x80))

// As Windows does, this passes its five undefined bytes through as control characters.
pub const windows_1252 = Mapping.of_upper_half(
  "€\u{81}‚ƒ„…†‡ˆ‰Š‹Œ\u{8d}Ž\u{8f}\u{90}‘’“”•–—˜™š›œ\u{9d}žŸ".char_list() + latin_1_from(0xa0)
)

// ZIP tools assume this one, unless the archive says that its names are UTF-8.
pub const cp437 = Mapping.of_upper_half(
  [
    "ÇüéâäàåçêëèïîìÄÅÉæÆôöòûùÿÖÜ¢£¥₧ƒ",
    "áíóúñÑªº¿⌐¬½¼¡«»░▒▓│┤╡╢╖╕╣║╗╝╜╛┐",
    "└┴┬├─┼╞╟╚╔╩╦╠═╬╧╨╤╥╙╘╒╓╫╪┘┌█▄▌▐▀",
    "αßΓπΣσµτΦΘΩδ∞φε∩≡±≥≤⌠⌡÷≈°∙·√ⁿ²■\u{a0}",
  ].join("").char_list()
)

fn latin_1_from(first: u8) -> List<Char> {
  List.filled_by(0x100 - Int(first), i => Char(u8(first + i)))
}
