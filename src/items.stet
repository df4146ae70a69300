// Where a name is in an archive, as the raw bytes that the kernel holds.
import system { FileKind }

// A file, folder, link or anything else that has a name. `folder` is the path from the top of the
// archive to the folder that holds it, and is empty at the top.
pub data Item { folder: List<u8>, name: List<u8>, kind: FileKind = :file }

pub fn Item.path(self) -> List<u8> {
  if @folder.is_empty() { @name } else { concat([@folder, "/", @name]) }
}

pub fn item_at(path: [u8], kind: FileKind = :file) -> Item {
  (folder, some(name)) = path.cut_last('/') else return Item { folder: [], name: path, kind }
  Item { folder, name, kind }
}
