// What the holders know while new names are given out.
part of drafting

// Whether this name is kept from every other entry of the folder.
spec fn is_held_by(holders: Holders, folder: [u8], name: Str, entry: Int) -> Bool {
  holders.by_slot.get(slot_of(folder, name)) is some(holder)
    and (holder is :several or holder == :only(entry))
}

// Whether each of the first `count` entries holds the name that it has now.
spec fn knows_old_names(holders: Holders, entries: [Entry], count: Int) -> Bool {
  every i, entry in entries {
    if i < count and entry.item.name.utf8() is some(name) {
      is_held_by(holders, entry.item.folder, name, i)
    }
  }
}

spec fn knows_new_names(holders: Holders, entries: [Entry], new_names: [Text?]) -> Bool {
  new_names.size == entries.size and every i, entry in entries {
    if new_names[i] is some(name) and is_fit(name) {
      is_held_by(holders, entry.item.folder, name, i)
    }
  }
}

spec fn is_clash_free(entries: [Entry], new_names: [Text?]) -> Bool {
  new_names.size == entries.size and every i in 0..entries.size, j in 0..entries.size {
    if are_siblings(entries, i, j) and new_names[i] is some(name) and is_fit(name) {
      entries[j].item.name.utf8() != name and new_names[j] != name
    }
  }
}

spec fn is_sound(naming: Naming, entries: [Entry]) -> Bool {
  knows_old_names(naming.holders, entries, entries.size)
    and knows_new_names(naming.holders, entries, naming.given)
    and is_clash_free(entries, naming.given)
}
