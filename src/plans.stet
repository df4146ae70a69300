// What a plan of renames may say.

const max_name_bytes = 255

// Whether these bytes can be the name of one file, and so can't lead to another folder.
pub fn is_fit(name: [u8]) -> Bool {
  claim result
    == (1 <= name.size <= 255
      and name != "."
      and name != ".."
      and every byte in name { byte != '/' and byte != 0 })

  if name.is_empty() or name.size > max_name_bytes or name == "." or name == ".." { return false }
  not name.has('/') and not name.has(0)
}

test is_fit {
  "a"             => true
  "..."           => true
  " "             => true
  "가".repeat(85) => true
  "a".repeat(256) => false
  ""              => false
  "."             => false
  ".."            => false
  "a/b"           => false
  "a\0"           => false
}
