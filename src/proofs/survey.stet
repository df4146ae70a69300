// Follows a folder's witnesses from the names' studies to their entries.
part of survey

// A folder's witnesses among the first `count` names.
spec fn witnesses_among(folder: [u8], items: [Item], studies: [Study], count: Int) -> [Reading] {
  require 0 <= count <= items.size == studies.size

  if count == 0 { return [] }
  witnesses_among(folder, items, studies, count - 1)
    + testimony(folder, items[count - 1], studies[count - 1])
}

proof fn entries_keep_witnesses(folder: [u8], items: [Item], studies: [Study], entries: [Entry]) {
  require entries.size <= items.size == studies.size
  require every i, entry in entries { entry.item == items[i] and entry.study == studies[i] }
  claim witnesses_in(folder, entries) == witnesses_among(folder, items, studies, entries.size)

  if entries.size > 0 {
    entries_keep_witnesses(folder, items, studies, entries[..entries.size - 1])
  }
}
