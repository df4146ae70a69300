// What the tests share: the built-in words, and a part of the real CP949 table.
import ./mapping { Mapping }
import ./vocabulary

pub const words = vocabulary.built_in()

// The 2,350 syllables of KS X 1001, a row to a line. Their codes begin at 0xB0A1.
const syllable_rows: [u8] = embed "syllables.txt"

pub fn syllables() -> List<Char> { syllable_rows.utf8_lossy().replace("\n", "").char_list() }

// A rare syllable whose code ends in an ASCII byte, and then what the old encoding makes of two
// pieces of UTF-8: U+FFFD twice reads as 占쏙옙, and 최종 as 理쒖쥌.
const other_lines = """
  0x8C63 0xB620 # 똠
  0xEFBF 0x5360 # 占
  0xECB5 0xF9E4 # 理
  0x9CEC 0xC496 # 쒖
  0xA285 0xC94C # 쥌
  """

fn write_table() -> Text {
  var file = ""
  for row, line in syllable_rows.utf8_lossy().lines() {
    for column, syllable in line.char_list() {
      file.add("0x{(0xb0a1 + 256 * row + column).hex(4)} 0x{Int(syllable).hex(4)}\n")
    }
  }

  for i in 0..51 {
    file.add("0x{(0xa4a1 + i).hex(4)} 0x{(Int('ㄱ') + i).hex(4)}\n")
  }

  file + other_lines
}

pub const table_file: Text = write_table()
pub const cp949: Mapping = mapping.parse(table_file) catch _ { panic("the sample table is valid") }

pub fn in_cp949(text: Str) -> List<u8> { cp949.encode(text) else panic("the sample table has it") }

pub fn utf8(text: Str) -> List<u8> { copy text.bytes }
