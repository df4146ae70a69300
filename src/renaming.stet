// Applies or undoes a plan. Nothing is recorded between runs, since the names on disk say what's
// left.
import io
import system { FsError, decode_file_name, raw_name_bytes }
import ./items { Item, item_at }
import ./plans { Direction, Plan, Rename }

pub type Outcome = renamed | already_done | failed(Obstacle)

pub type Obstacle =
  | both_names
  | neither_name
  | both_names_above
  | link_above
  | refused(FsError)
  | not_synced(FsError)

pub fn Obstacle.message(self) -> Text {
  match self {
    :both_names => "both names are there"
    :neither_name => "neither name is there"
    :both_names_above => "both names of a folder above it are there"
    :link_above => "the path leads through a link"
    :refused(reason) => "{reason}"
    :not_synced(reason) => "the change may not be on the disk: {reason}"
  }
}

pub data Attempt { rename: Rename, outcome: Outcome }

// Returns an attempt for each of the plan's renames, in order. `path` may itself be a link.
pub fn carry_out(plan: Plan, direction: Direction, path: Path) -> List<Attempt> {
  top = io.Folder.open_to_edit(path)

  // A folder's contents go first, so they find the folders above them as they were before this run.
  var folders = plan.renames.group_by(rename => rename.item.folder).entry_list()
  folders.sort_by_int(folder => -folder.key.size)
  var attempts =
    folders.flat_map(folder => { attempt_all(top, folder.key, folder.value, plan, direction) })

  // Syncs are quicker once all the renames are made. A line that was already done needs one too,
  // since the run that did it may have been stopped.
  var sync_failures = Map<List<u8>, Obstacle?>()
  for edit attempt in attempts {
    if attempt.outcome is :failed(_) { continue }

    folder = attempt.rename.item.folder
    failure = sync_failures.get_or_insert_by(folder, () => try_to_sync(top, folder, plan))
    if failure is some(obstacle) { attempt.outcome = :failed(obstacle) }
  }

  attempts.sort_by_int(attempt => attempt.rename.line_number)
  attempts
}

// Makes the renames of one surveyed folder.
fn attempt_all(
  top: io.Folder,
  path: [u8],
  renames: [Rename],
  plan: Plan,
  direction: Direction,
) -> List<Attempt> {
  folder = open_below(top, path, plan) catch obstacle {
    return renames.map(rename => Attempt { rename, outcome: :failed(obstacle) })
  }

  renames.map(rename => {
    outcome = rename_in(folder else top, rename, direction) catch obstacle { :failed(obstacle) }
    Attempt { rename, outcome }
  })
}

// Returns what stopped the sync, if anything did.
fn try_to_sync(top: io.Folder, path: [u8], plan: Plan) -> Obstacle? {
  folder = open_below(top, path, plan) catch obstacle { return obstacle }
  (folder else top).sync() catch e { return :not_synced(e.reason) }
  none
}

// Opens a surveyed folder, or returns none if that's `top`. It goes down by open handles, so it
// follows no link, and reaches paths that are longer than PATH_MAX.
fn open_below(top: io.Folder, path: [u8], plan: Plan) -> io.Folder? {
  var reached: io.Folder? = none
  for end in 1..=path.size {
    if end == path.size or path[end] == '/' {
      reached = enter(reached else top, item_at(path[..end]), plan)
    }
  }

  reached
}

// Opens one folder of a surveyed path, under whichever name it has now.
fn enter(parent: io.Folder, folder: Item, plan: Plan) -> io.Folder {
  name = present_name(parent, folder.name, plan.new_name_of(folder)) catch :both_names {
    fail Obstacle.both_names_above
  }

  parent.subfolder(decode_file_name(name)) catch e {
    fail if e.reason is :link { Obstacle.link_above } else { Obstacle.refused(e.reason) }
  }
}

fn rename_in(folder: io.Folder, rename: Rename, direction: Direction) -> Outcome {
  // Undoing a line is just the reverse of applying it.
  claim before io.Folder.rename_new(_, from, to, _, into) {
    into is none
      and (raw_name_bytes(from), raw_name_bytes(to)) == match direction {
        :apply => (rename.item.name, rename.new_name)
        :undo => (rename.new_name, rename.item.name)
      }
  }

  claim (succeeds and result is :renamed) == io.Folder.rename_new returned _

  wanted = match direction {
    :apply => rename.new_name
    :undo => rename.item.name
  }

  present = present_name(folder, rename.item.name, rename.new_name)
  if present == wanted { return :already_done }

  // This replaces nothing, even if the name has been taken since it was looked for.
  folder.rename_new(decode_file_name(present), decode_file_name(wanted), durable: false) catch e {
    fail Obstacle.refused(e.reason)
  }

  :renamed
}

// Returns whichever of its two names a file has now.
fn present_name(folder: io.Folder, old_name: [u8], new_name: [u8]) -> [u8] {
  match (has_name(folder, old_name), new_name != old_name and has_name(folder, new_name)) {
    (true, false) => old_name
    (false, true) => new_name
    (true, true) => fail Obstacle.both_names
    (false, false) => fail Obstacle.neither_name
  }
}

fn has_name(folder: io.Folder, name: [u8]) -> Bool {
  folder.exists(decode_file_name(name)) catch e { fail Obstacle.refused(e.reason) }
}
