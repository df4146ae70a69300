// Applying and undoing a plan in a run that's stopped, or that another program meddles with.
import file_details
import io
import sim
import server/scenarios { CommandResult, main_host, read_file, run_command, write_file }
import ../main { paths_on_disk, with_archive }

// Each file's path before and after the plan below. It has its old path as its contents.
const nested_paths: List<(Text, Text)> = [
  ("a/1", "A/one"),
  ("a/b/2", "A/B/two"),
  ("a/b/3", "A/B/3"),
  ("4", "four"),
]

fn with_nested_plan(scene: fn()) {
  with_archive([], () => {
    for (path, _) in nested_paths { write_file("club/{path}", path) }
    write_file("plan", "$'a' -> A\n$'a/1' -> one\n$'a/b/2' -> two\n$'a/b' -> B\n$'4' -> four\n")
    scene()
  })
}

// Runs the plan to its end, and expects each file where that should leave it, and no other.
fn expect_finished(option: Str) {
  expect run_command("{option} plan club").exit_code == 0
  for (old_path, new_path) in nested_paths {
    expect read_file("club/" + if option == "--apply" { new_path } else { old_path }) == old_path
  }

  expect paths_on_disk().size == nested_paths.size + 2
}

test "wherever a run is stopped, it can be finished or undone" with scenarios {
  with_nested_plan(() => {
    stopped = each("--apply", "--undo")
    if stopped == "--undo" { expect_finished("--apply") }

    _ = simulate(() => run_command("{stopped} plan club"))
    expect_finished(each("--apply", "--undo"))
  })
}

test "on a disk such as NFS, a stopped run may leave both names, but loses no file" with scenarios {
  with_nested_plan(() => {
    main_host().edit_disk(disk => { disk.supports_new_renames = false })
    _ = simulate(() => run_command("--apply plan club"))

    undone = run_command("--undo plan club")
    expect undone.stderr.lines().all(line => line.ends_with(": both names are there"))
    for (path, _) in nested_paths {
      expect io.Folder.open_to_read("club").read_text(path) == path
    }
  })
}

// More file operations than a run of the nested plan takes.
const last_renaming_operation = 50

// Runs `meddle` just before one of the file operations of --apply, for each of them in turn.
fn apply_meddled_with(meddle: concurrent fn() fails io.Error) -> CommandResult {
  operation = each(1..=last_renaming_operation)
  (result, meddled) = sim.pause_at_file_operation(
    operation,
    1m,
    () => run_command("--apply plan club"),
    _ => meddle(),
  )

  if operation == last_renaming_operation { expect meddled is none and result.exit_code == 0 }
  result
}

test "two runs at once leave a plan that can be finished or undone" with scenarios {
  with_nested_plan(() => {
    other = each("--apply", "--undo")
    _ = apply_meddled_with(() => { expect run_command("{other} plan club").exit_code == 0 })
    expect_finished(each("--apply", "--undo"))
  })
}

test "a file that takes a new name during a run isn't replaced" with scenarios {
  with_nested_plan(() => {
    result = apply_meddled_with(() => if read_file("club/four") is none {
      write_file("club/four", "newcomer")
      write_file("arrived", "")
    })

    if io.exists("arrived") {
      expect result.exit_code == 1 and result.stdout == "4 renamed, 0 already done, 1 failed\n"
      expect read_file("club/4") == "4" and read_file("club/four") == "newcomer"
    } else {
      expect result.exit_code == 0 and read_file("club/four") == "4"
    }
  })
}

test "a folder that's swapped for a link during a run doesn't lead outside" with scenarios {
  with_nested_plan(() => {
    for path in ["1", "b/2"] { write_file("outside/{path}", "") }
    _ = apply_meddled_with(() => if io.exists("club/a") {
      io.rename("club/a", "club/aside")
      file_details.make_symlink("../outside", "club/a")
    })

    expect io.walk("outside", _ => true).map(entry => entry.name) == ["1", "b", "b/2"]
  })
}
