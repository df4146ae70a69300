// Lists an archive's names, and the places where some may be missing.
import file_details
import file_trees
import io
import system { FileTime, FsError }
import unix { Metadata }
import ./changes { Times, changed_folders, missed_names }
import ./items { Item, item_at }

// A place whose contents may be missing from a listing, wholly or in part. The top's path is empty.
pub data Gap { path: List<u8>, reason: FsError }

// Each folder in `items` comes before all that it holds.
pub data Listing { items: List<Item> = [], gaps: List<Gap> = [] }

// `times` has each folder's, by its path, from just before its names were read.
data Walk { listing: Listing, times: Map<List<u8>, Times> }

// Lists everything below `top`, which may itself be a link. The items are those of the first walk,
// and the second only shows what moved.
pub fn list(top: Path) -> Listing {
  began = FileTime.of(Clock.now())
  folder = io.Folder.open_to_read(top)
  first = walk(folder)
  ended = FileTime.of(Clock.now())
  second = walk(folder)

  changed = missed_names(first.listing.items, second.listing.items)
    + changed_folders(first.times, second.times, began, ended)

  var listing = take first.listing
  for path in take changed { listing.gaps.push(Gap { path, reason: :changed }) }
  listing
}

// The walk goes by open folder handles, so it follows no link, opens no file, and reaches paths
// that are longer than PATH_MAX.
fn walk(top: io.Folder) -> Walk {
  var listing = Listing {}, times = Map<List<u8>, Times>()
  times[[]] = times_of(file_details.metadata_of(top))
  file_trees.walk_in(top, entry => {
    path = entry.relative_path
    match entry.event {
      :found(kind) => {
        listing.items.push(item_at(path, kind))
        if kind is :folder and file_trees.metadata_of(entry) is some(metadata) {
          times[path] = times_of(metadata)
        }
      }
      :failed(reason) => {
        listing.gaps.push(Gap { path, reason })

        // Only a folder can fail after it was found, and each that's found has its times, as the
        // top does. Any other failure is of a name that couldn't even be examined, but that exists.
        is_known_folder = times.has(path)
        if not is_known_folder { listing.items.push(item_at(path, :unknown)) }
      }
      :leaving(_) => {}
    }

    :enter
  })

  Walk { listing, times }
}

fn times_of(metadata: Metadata) -> Times {
  Times { modified: metadata.modified, changed: metadata.changed }
}
