// Lists an archive's names as the raw bytes that the kernel holds.
import file_details
import file_trees
import io
import system { FileTime, FsError }
import unix { Metadata }
import ./items { Item, item_at }

// A place whose contents may be missing from a listing, wholly or in part. The top's path is empty.
pub data Gap { path: List<u8>, reason: FsError }

// Each folder in `items` comes before all that it holds.
pub data Listing { items: List<Item> = [], gaps: List<Gap> = [] }

// Both move on when a folder's names change. A program can put `modified` back, but not `changed`.
data Times { modified: FileTime, changed: FileTime }

// `times` has each folder's, by its path, from just before its names were read.
data Walk { listing: Listing, times: Map<List<u8>, Times> }

// Lists everything below `top`, which may itself be a link.
pub fn list(top: Path) -> Listing {
  began = FileTime.of(Clock.now())
  folder = io.Folder.open_to_read(top)
  first = walk(folder)
  ended = FileTime.of(Clock.now())

  // A walk can't tell that it has missed a name that moved meanwhile. The next one finds that name,
  // unless it moves again, and the folders' times show even that.
  second = walk(folder)
  gaps = first.listing.gaps
    + missed_names(first.listing.items, second.listing.items)
    + changed_folders(first.times, second.times, began, ended)

  Listing { items: take first.listing.items, gaps }
}

// Returns a gap for each folder that may have changed since the first walk began.
fn changed_folders(
  first: Map<List<u8>, Times>,
  second: Map<List<u8>, Times>,
  began: FileTime,
  ended: FileTime,
) -> List<Gap> {
  first.filter_map((path, times) => {
    // A time that's still in the future comes from a wrong clock, and not from a change.
    changed_before_listing = began < times.changed <= ended

    // If the folder above is gone too, its gap covers this one.
    changed_since = second.get(path) != times and second.has(item_at(path).folder)
    if changed_before_listing or changed_since { Gap { path, reason: :changed } } else { none }
  })
}

// Returns a gap for each later item that the listed ones lack. A folder's covers its contents.
fn missed_names(listed: [Item], later: [Item]) -> List<Gap> {
  paths = Set.of(listed.map(item => item.path()))
  later
    .filter(
      item => not paths.has(item.path()) and (item.folder.is_empty() or paths.has(item.folder))
    )
    .map(item => Gap { path: item.path(), reason: :changed })
}

// The walk goes by open folder handles, so it follows no link, opens no file, and reaches paths
// that are longer than PATH_MAX.
fn walk(top: io.Folder) -> Walk {
  var listing = Listing {}, times = Map<List<u8>, Times>()
  times[[]] = times_of(file_details.metadata_of(top))
  file_trees.walk_in(top, entry => {
    path = entry.relative_path
    match entry.event {
      :found(kind) => {
        listing.items.push(item_at(path, kind))
        if kind is :folder and file_trees.metadata_of(entry) is some(metadata) {
          times[path] = times_of(metadata)
        }
      }
      :failed(reason) => {
        listing.gaps.push(Gap { path, reason })

        // A name that can't even be examined is never reported as found, but it still exists.
        if not times.has(path) { listing.items.push(item_at(path, :unknown)) }
      }
      :leaving(_) => {}
    }

    :enter
  })

  Walk { listing, times }
}

fn times_of(metadata: Metadata) -> Times {
  Times { modified: metadata.modified, changed: metadata.changed }
}

test "a name that only the later walk found is a gap, and a missed folder is just one" {
  listed = ["a", "a/1", "gone"].map(path => item_at(path))
  later = ["a", "a/1", "a/2", "b", "b/c", "b/c/3"].map(path => item_at(path))
  expect missed_names(listed, later)
    == ["a/2", "b"].map(path => Gap { path: path.bytes, reason: :changed })
}

fn changed_at(folders: [(Text, Int)]) -> Map<List<u8>, Times> {
  Map.of(folders, ((path, seconds)) => {
    changed = FileTime.from_seconds(seconds)
    (concat([path]), Times { modified: FileTime.from_seconds(0), changed })
  })
}

test "a folder is a gap if it changed during the first walk or since, whatever the disk's clock" {
  first =
    changed_at([("", 1), ("during", 15), ("behind", 2), ("ahead", 99), ("gone", 1), ("gone/a", 1)])
  second = changed_at([("", 1), ("during", 15), ("behind", 3), ("ahead", 99), ("new", 1)])
  expect changed_folders(first, second, FileTime.from_seconds(10), FileTime.from_seconds(20))
    == ["during", "behind", "gone"].map(path => Gap { path: path.bytes, reason: :changed })
}
