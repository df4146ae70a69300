import file_details
import system { FakeDisk }

with Fs, Disk, FileInfo, FileControl = FakeDisk.new()

fn make_file(path: Str, contents: Str = "") {
  club = io.Folder.open_or_create("club")
  if path.cut_last('/') is (folder, some(_)) { club.make_folders(folder) }
  club.save_new(path, contents)
}

fn outcomes_of(lines: [Text], direction: Direction = :apply) -> List<Outcome> {
  plan = plans.parse(lines.join("\n") + "\n", direction)
  carry_out(plan, direction, "club").map(attempt => attempt.outcome)
}

test "a link is itself renamed, and is never followed or replaced" {
  make_file("a")
  io.make_folders("outside")
  io.save("outside/secret", "")
  file_details.make_symlink("../outside", "club/link")
  file_details.make_symlink("nowhere", "club/dangling")

  lines: List<Text> = ["$'link' -> renamed", "$'link/secret' -> taken", "$'a' -> dangling"]
  for direction in Direction.all {
    expect outcomes_of(lines, direction) == [:renamed, :failed(:link_above), :failed(:both_names)]
    expect io.list_names("outside") == ["secret"]
  }

  expect io.list_names("club") == ["a", "dangling", "link"]
}

test "a folder that the system won't rename still has its contents renamed" {
  make_file("locked/a/b")
  file_details.chmod("club/locked", 0x140)
  expect outcomes_of(["$'locked/a' -> A", "$'locked/a/b' -> B"])
    == [:failed(:refused(:denied)), :renamed]
  expect io.exists("club/locked/a/B")
}

test "a line fails if its folder can't be synced, unless the disk never syncs folders" {
  make_file("a")
  make_file("b/c")
  lines: List<Text> = ["$'a' -> A", "$'b/c' -> C"]
  Fs.failing_syncs = 1
  expect outcomes_of(lines) == [:renamed, :failed(:not_synced(:other))]

  Fs.can_sync_folders = false
  expect outcomes_of(lines, :undo) == [:renamed, :renamed]
}

test "on a disk that ignores case, nothing is replaced, but an undo may take two runs" {
  Fs.ignores_case = true
  for name in ["a", "b", "c"] { make_file(name) }
  lines: List<Text> = ["$'a' -> x", "$'b' -> A", "$'c' -> X"]
  expect outcomes_of(lines) == [:renamed, :renamed, :failed(:both_names)]
  expect outcomes_of(lines, :undo) == [:failed(:both_names), :renamed, :failed(:both_names)]
  expect outcomes_of(lines, :undo) == [:renamed, :failed(:both_names), :already_done]
  expect io.list_names("club") == ["a", "b", "c"]
}

test "a file that has both of its names keeps both" {
  Fs.supports_new_renames = each(true, false)
  make_file("a")
  file_details.make_hard_link("club/a", "club/b")
  expect outcomes_of(["$'a' -> b"], each(Direction.all)) == [:failed(:both_names)]
  expect io.list_names("club") == ["a", "b"]
}

test "a line that keeps a name fails if there's no such file" {
  make_file("a/b")
  expect outcomes_of(["$'a' -> a", "$'a/b' -> c", "$'d' -> d"])
    == [:already_done, :renamed, :failed(:neither_name)]
}

test "a path doesn't find a file by a name that the same run gives its folder" {
  make_file("a/x")
  expect outcomes_of(["$'a' -> b", "$'b/x' -> y"]) == [:renamed, :failed(:neither_name)]
}

// With so few names, a drawn plan often meets the files, and itself.
type Name = a | b | c | d
type Names = List<Name> where 1 <= it.size <= 3

fn spell(path: [Name]) -> Text { path.map(name => name.name).join("/") }

// An earlier run that was stopped may have done a line, unless that would have failed.
data Line { path: List<Name>, new_name: Name, was_done: Bool }

fn Line.text(self) -> Text { "$'{spell(@path)}' -> {@new_name.name}" }

// Leaves out each file that an earlier one is in the way of.
fn files_that_fit(drawn: [Names]) -> List<Names> {
  var files = List<Names>()
  for file in drawn {
    is_apart = files.all(other => file.first_items(other.size) != other.first_items(file.size))
    if is_apart { files.push(file) }
  }

  files
}

// Leaves out each line that would get the plan refused.
fn lines_that_fit(drawn: [Line]) -> List<Line> {
  var lines = List<Line>()
  for line in drawn {
    _ = plans.parse((lines + [line]).map(kept => "{kept.text()}\n").join(""), :apply) catch _ {
      continue
    }

    lines.push(line)
  }

  lines
}

// The inode of the folder that holds each file or folder, by its own, which a rename keeps.
fn folders_by_inode() -> Map<Int, Int?> {
  club = io.Folder.open_to_read("club")
  Map.of(club.walk("", _ => true), entry => {
    folder = if entry.name.cut_last('/') is (above, some(_)) { above } else { "" }
    (entry.stat.inode, club.stat(folder)?.inode)
  })
}

test "whatever a plan says, every file stays in its folder" (
  files: List<Names>,
  drawn: List<(Names, Name)>,
  directions: List<Direction>,
) {
  io.make_folders("club")
  for file in files_that_fit(files) { make_file(spell(file)) }
  lines = lines_that_fit(drawn.map(((path, new_name)) => Line { path, new_name, was_done: false }))

  before = folders_by_inode()
  for direction in directions {
    _ = outcomes_of(lines.map(line => line.text()), direction)
    expect folders_by_inode() == before
  }
}

// README.md's outcomes of a line, for a plan whose every OLD is one of these files or a folder
// above one.
data Model { files: List<Names>, lines: List<Line> }

fn Model.has_both_names(self, line: Line) -> Bool {
  new_path = line.path[..line.path.size - 1] + [line.new_name]
  new_path != line.path and @files.any(file => file.first_items(new_path.size) == new_path)
}

fn Model.is_blocked(self, line: Line) -> Bool {
  @lines.any(
    above => line.path.first_items(above.path.size) == above.path and @has_both_names(above)
  )
}

// Where each file is, once the lines that `is_done` chooses have been applied.
fn Model.paths(self, is_done: fn(Line) -> Bool) -> List<Text> {
  @files.map(file => spell(List.filled_by(file.size, depth => {
    line = @lines.first_where(line => line.path == file[..=depth]) else return file[depth]
    if is_done(line) and not @is_blocked(line) { line.new_name } else { file[depth] }
  })))
}

fn expect_run(model: Model, direction: Direction, was_done: fn(Line) -> Bool) {
  is_apply = direction is :apply
  outcomes = outcomes_of(model.lines.map(line => line.text()), direction)
  for i, line in model.lines {
    if model.is_blocked(line) {
      expect outcomes[i] is :failed(:both_names | :both_names_above)
    } else if line.path.last() == line.new_name or was_done(line) == is_apply {
      expect outcomes[i] == :already_done
    } else {
      expect outcomes[i] == :renamed
    }
  }

  club = io.Folder.open_to_read("club")
  for i, path in model.paths(_ => is_apply) { expect club.read_text(path) == "{i}" }
}

test "a plan that was partly applied can be finished or undone" (
  drawn_files: List<Names>,
  drawn_lines: List<(u8, u8, Name, Bool)>,
  is_finished_first: Bool,
) {
  files = files_that_fit(drawn_files + [[:a, :b, :c]])
  lines = lines_that_fit(drawn_lines.map(((which, depth, new_name, was_done)) => {
    file = files[Int(which) % files.size]
    Line { path: file[..=Int(depth) % file.size], new_name, was_done }
  }))

  model = Model { files, lines }
  for i, path in model.paths(line => line.was_done) { make_file(path, "{i}") }

  if is_finished_first { expect_run(model, :apply, line => line.was_done) }
  expect_run(model, :undo, line => is_finished_first or line.was_done)
}
