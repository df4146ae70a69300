import ./samples { utf8 }

test "a name that only the second walk found was missed, and a missed folder counts just once" {
  first = ["a", "a/1", "gone"].map(path => item_at(path))
  second = ["a", "a/1", "a/2", "b", "b/c", "b/c/3"].map(path => item_at(path))
  expect missed_names(first, second) == [utf8("a/2"), utf8("b")]
}

fn changed_at(folders: [(Text, Int)]) -> Map<List<u8>, Times> {
  Map.of(folders, ((path, seconds)) => {
    changed = FileTime.from_seconds(seconds)
    (utf8(path), Times { modified: FileTime.from_seconds(0), changed })
  })
}

test "a folder is noticed if it changed during the first walk or since, whatever the disk's clock" {
  first =
    changed_at([("", 1), ("during", 15), ("behind", 2), ("ahead", 99), ("gone", 1), ("gone/a", 1)])
  second = changed_at([("", 1), ("during", 15), ("behind", 3), ("ahead", 99), ("new", 1)])
  expect changed_folders(first, second, FileTime.from_seconds(10), FileTime.from_seconds(20))
    == [utf8("during"), utf8("behind"), utf8("gone")]
}
