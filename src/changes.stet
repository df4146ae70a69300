// Notices what moved during a survey, by comparing two walks of the archive. A walk can't tell that
// it has missed a name that moved meanwhile. The second one finds that name, unless it moves again,
// and the folders' times show even that.
import system { FileTime }
import ./items { Item, item_at }

// Both move on when a folder's names change. A program can put `modified` back, but not `changed`.
pub data Times { modified: FileTime, changed: FileTime }

// Returns the path of each name that only the second walk found. A folder's covers its contents.
pub fn missed_names(first: [Item], second: [Item]) -> List<List<u8>> {
  paths = Set.of(first.map(item => item.path()))
  second
    .filter(
      item => not paths.has(item.path()) and (item.folder.is_empty() or paths.has(item.folder))
    )
    .map(item => item.path())
}

// Returns the path of each folder that may have changed since the first walk began. `began` and
// `ended` are that walk's.
pub fn changed_folders(
  first: Map<List<u8>, Times>,
  second: Map<List<u8>, Times>,
  began: FileTime,
  ended: FileTime,
) -> List<List<u8>> {
  first.filter_map((path, times) => {
    // A time that's still in the future comes from a wrong clock, and not from a change.
    changed_before_listing = began < times.changed <= ended

    // If the folder above is gone too, its path covers this one.
    changed_since = second.get(path) != times and second.has(item_at(path).folder)
    if changed_before_listing or changed_since { path } else { none }
  })
}
