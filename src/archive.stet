// Lists an archive's names as the raw bytes that the kernel holds.
import file_trees
import io
import system { FileKind, FsError }

// A file, folder, link or anything else that has a name. `folder` is the path from the top of the
// archive to the folder that holds it, and is empty at the top.
pub data Item { folder: List<u8>, name: List<u8>, kind: FileKind = :file }

pub fn Item.path(self) -> List<u8> {
  if @folder.is_empty() { @name } else { concat([@folder, "/", @name]) }
}

// A place whose contents are missing from a listing, wholly or in part.
pub data Gap { path: List<u8>, reason: FsError }

// Each folder in `items` comes before all that it holds.
pub data Listing { items: List<Item> = [], gaps: List<Gap> = [] }

// Lists everything below `top`, which may itself be a link. The walk goes by open folder handles,
// so it follows no other link, opens no file, and reaches paths that are longer than PATH_MAX.
pub fn list(top: Path) -> Listing {
  var listing = Listing {}, folders = Set<List<u8>>()
  file_trees.walk_in(io.Folder.open_to_read(top), entry => {
    path = entry.relative_path
    match entry.event {
      :found(kind) => {
        listing.items.push(item_at(path, kind))
        if kind is :folder { folders.add(path) }
      }
      :failed(reason) => {
        listing.gaps.push(Gap { path, reason })

        // A name that can't even be examined is never reported as found, but it still exists.
        if not path.is_empty() and not folders.has(path) {
          listing.items.push(item_at(path, :unknown))
        }
      }
      :leaving(_) => {}
    }

    :enter
  })

  listing
}

pub fn item_at(path: [u8], kind: FileKind = :file) -> Item {
  (folder, some(name)) = path.cut_last('/') else return Item { folder: [], name: path, kind }
  Item { folder, name, kind }
}

test "an item keeps its path" {
  path = each("a", "a/b", "a/b/c")
  expect item_at(path).path() == path.bytes
}
