// Applies or undoes a plan. Nothing is recorded between runs, since the names on disk say what's
// left.
import io
import system { FsError, decode_file_name }
import ./archive { Item, item_at }
import ./plans { Plan, Rename }

pub type Direction = apply | undo

pub type Outcome = renamed | already_done | failed(Obstacle)

pub type Obstacle =
  | both_names
  | neither_name
  | both_names_above
  | link_above
  | refused(FsError)
  | not_synced(FsError)

pub fn Obstacle.message(self) -> Text {
  match self {
    :both_names => "both names are there"
    :neither_name => "neither name is there"
    :both_names_above => "both names of a folder above it are there"
    :link_above => "the path leads through a link"
    :refused(reason) => "{reason}"
    :not_synced(reason) => "the change may not be on the disk: {reason}"
  }
}

// Returns the outcome of each of the plan's renames. `path` may itself be a link.
pub fn carry_out(plan: Plan, direction: Direction, path: Path) -> List<Outcome> {
  top = io.Folder.open_to_edit(path)

  // The deepest go first, so that each finds the folders above it as they were before this run.
  var order = List.filled_by(plan.renames.size, i => i)
  order.sort_by_int(i => -plan.renames[i].item.path().count(byte => byte == '/'))

  var attempts = order.map(i => (i, attempt(top, plan.renames[i], plan, direction)))
  attempts.sort_by_int(((i, _)) => i)

  // Each folder is synced once. A line that was already done counts, as its run may have been
  // stopped.
  var syncs = Map<List<u8>, Obstacle?>()
  attempts.map(((i, outcome)) => {
    if outcome is :failed(_) { return outcome }

    item = plan.renames[i].item
    failure = syncs.get_or_insert_by(item.folder, () => sync_folder_of(top, item, plan))
    if failure is some(obstacle) { :failed(obstacle) } else { outcome }
  })
}

fn attempt(top: io.Folder, rename: Rename, plan: Plan, direction: Direction) -> Outcome {
  {
    folder = open_folder_of(top, rename.item, plan)
    rename_in(folder else top, rename, direction)
  } catch e {
    :failed(match e {
      Obstacle(obstacle) => obstacle
      io.Error(error) => if error.reason is :link { :link_above } else { :refused(error.reason) }
    })
  }
}

// Returns what stopped the sync, if anything did.
fn sync_folder_of(top: io.Folder, item: Item, plan: Plan) -> Obstacle? {
  {
    folder = open_folder_of(top, item, plan)
    (folder else top).sync()
    none
  } catch e {
    match e {
      Obstacle(obstacle) => obstacle
      io.Error(error) => :not_synced(error.reason)
    }
  }
}

// Opens the folder that holds a surveyed file, or returns none if that's `top`. It goes down by
// open handles, so it follows no link, and reaches paths that are longer than PATH_MAX.
fn open_folder_of(top: io.Folder, item: Item, plan: Plan) -> io.Folder? {
  path = item.path()
  var reached: io.Folder? = none
  for end, byte in path {
    if byte == '/' {
      reached = enter(reached else top, item_at(path[..end]), plan)
    }
  }

  reached
}

// Opens a surveyed folder, under whichever name it has now.
fn enter(parent: io.Folder, folder: Item, plan: Plan) -> io.Folder {
  name = present_name(parent, folder.name, plan.new_name_of(folder)) catch Obstacle.both_names {
    fail Obstacle.both_names_above
  }

  parent.subfolder(decode_file_name(name))
}

fn rename_in(folder: io.Folder, rename: Rename, direction: Direction) -> Outcome {
  wanted = match direction {
    :apply => rename.new_name
    :undo => rename.item.name
  }

  present = present_name(folder, rename.item.name, rename.new_name)
  if present == wanted { return :already_done }

  // This replaces nothing, even if the name has been taken since it was looked for.
  folder.rename_new(decode_file_name(present), decode_file_name(wanted), durable: false)
  :renamed
}

// Returns whichever of its two names a file has now.
fn present_name(folder: io.Folder, old_name: [u8], new_name: [u8]) -> [u8] {
  has_old = folder.exists(decode_file_name(old_name))
  has_new = new_name != old_name and folder.exists(decode_file_name(new_name))
  match (has_old, has_new) {
    (true, false) => old_name
    (false, true) => new_name
    (true, true) => fail Obstacle.both_names
    (false, false) => fail Obstacle.neither_name
  }
}
