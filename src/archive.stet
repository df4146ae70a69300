// Lists an archive's names as the raw bytes that the kernel holds.
import file_trees
import io
import system { FileKind, FsError }

// A file, folder, link or anything else that has a name. `folder` is the path from the top of the
// archive to the folder that holds it, and is empty at the top.
pub data Item { folder: List<u8>, name: List<u8>, kind: FileKind = :file }

pub fn Item.path(self) -> List<u8> {
  if @folder.is_empty() { @name } else { concat([@folder, "/", @name]) }
}

// A place whose contents are missing from a listing, wholly or in part.
pub data Gap { path: List<u8>, reason: FsError }

// Each folder in `items` comes before all that it holds.
pub data Listing { items: List<Item> = [], gaps: List<Gap> = [] }

// Lists everything below `top`, which may itself be a link.
pub fn list(top: Path) -> Listing {
  folder = io.Folder.open_to_read(top)
  var listing = walk(folder)

  // A walk can't tell that it has missed a name that moved meanwhile, but the next one finds it.
  missed = missed_names(listing.items, walk(folder).items)
  listing.gaps.append(missed)
  listing
}

// Returns a gap for each later item that the listed ones lack. A folder's covers its contents.
fn missed_names(listed: [Item], later: [Item]) -> List<Gap> {
  paths = Set.of(listed.map(item => item.path()))
  later
    .filter(
      item => not paths.has(item.path()) and (item.folder.is_empty() or paths.has(item.folder))
    )
    .map(item => Gap { path: item.path(), reason: :changed })
}

// The walk goes by open folder handles, so it follows no link, opens no file, and reaches paths
// that are longer than PATH_MAX.
fn walk(top: io.Folder) -> Listing {
  var listing = Listing {}, folders = Set<List<u8>>()
  file_trees.walk_in(top, entry => {
    path = entry.relative_path
    match entry.event {
      :found(kind) => {
        listing.items.push(item_at(path, kind))
        if kind is :folder { folders.add(path) }
      }
      :failed(reason) => {
        listing.gaps.push(Gap { path, reason })

        // A name that can't even be examined is never reported as found, but it still exists.
        if not path.is_empty() and not folders.has(path) {
          listing.items.push(item_at(path, :unknown))
        }
      }
      :leaving(_) => {}
    }

    :enter
  })

  listing
}

pub fn item_at(path: [u8], kind: FileKind = :file) -> Item {
  (folder, some(name)) = path.cut_last('/') else return Item { folder: [], name: path, kind }
  Item { folder, name, kind }
}

test "an item keeps its path" {
  path = each("a", "a/b", "a/b/c")
  expect item_at(path).path() == path.bytes
}

test "a name that only the later walk found is a gap, and a missed folder is just one" {
  listed = ["a", "a/1", "gone"].map(path => item_at(path))
  later = ["a", "a/1", "a/2", "b", "b/c", "b/c/3"].map(path => item_at(path))
  expect missed_names(listed, later)
    == ["a/2", "b"].map(path => Gap { path: path.bytes, reason: :changed })
}
