// Surveys of an archive that can't all be listed, or that changes meanwhile.
import file_details
import io
import sim
import tasks
import server/scenarios { CommandResult, main_host, run_command, start_command, write_file }
import ../main { paths_on_disk, text_of, with_archive }
import ../samples { in_cp949 }

test "a folder that can't be listed is reported, and the rest is still cataloged" with scenarios {
  with_archive(["locked/a.txt", "open/b.txt"], () => {
    // A folder that can't even be examined isn't known to be a folder.
    can_be_examined = each(true, false)
    if can_be_examined {
      file_details.chmod("club/locked", 0)
    } else {
      main_host().edit_disk(disk => { disk.denied = ["club/locked"] })
    }

    paths = [if can_be_examined { "locked/" } else { "locked" }, "open/", "open/b.txt"]
    expect run_command("-t cp949 club") == CommandResult {
      exit_code: 1,
      stdout: paths.map(path => "clear       ascii                   {path}\n").join(""),
      stderr: "namesurvey: couldn't list all of $'locked': access is denied\n",
    }
  })
}

test "every gap is reported, and JSON has a line for each name that was listed" with scenarios {
  with_archive(["a/1", "b\u{1b}[2J\n/2", "c/3"], () => {
    for folder in ["a", "b\u{1b}[2J\n"] { file_details.chmod("club/{folder}", 0) }

    result = run_command("-t cp949 --json club")
    expect result.exit_code == 1
    expect result.stdout.lines().map(line => line.cut(',').0)
      == [`{"path":"a"`, `{"path":"b\\u{1b}[2J\\u{0a}"`, `{"path":"c"`, `{"path":"c/3"`]
    expect result.stderr.lines() == [
      `namesurvey: couldn't list all of $'a': access is denied`,
      `namesurvey: couldn't list all of $'b\x1b[2J\x0a': access is denied`,
    ]
  })
}

test "a plan of part of the archive isn't a success" with scenarios {
  with_archive([in_cp949("locked/회의"), in_cp949("예산")], () => {
    file_details.chmod("club/locked", 0)
    expect run_command("-t cp949 --plan club") == CommandResult {
      exit_code: 1,
      stdout: text_of([`$'\xbf\xb9\xbb\xea' -> 예산`]),
      stderr: "namesurvey: couldn't list all of $'locked': access is denied\n",
    }
  })
}

// More file operations than a survey of the archive below takes.
const last_operation = 60

test "whatever moves and whenever, a survey that succeeds has every file" with scenarios {
  with_archive(["a/1", "m/2", "m/n/3", "z/4"], () => {
    // A file or a folder goes to a place that the walk reaches earlier, or to one that's later.
    from = each("m/2", "m/n", "m")
    to = each("a/moved", "b", "y", "z/moved")
    operation = each(1..=last_operation)

    before = paths_on_disk()
    club = io.Folder.open_to_edit("club")
    (result, moved) = sim.pause_at_file_operation(
      operation,
      1m,
      () => run_command("-t cp949 club"),
      _ => club.rename(from, to),
    )

    // So no operation was left out, and an archive that holds still is a success.
    if operation == last_operation { expect moved is none and result.exit_code == 0 }

    listed = Set.of(result.stdout.lines().map(line => line.cut_last(' ').1 else ""))
    if result.exit_code == 0 {
      expect [before, paths_on_disk()].any(paths => paths.all(path => listed.has(path)))
    } else {
      expect result.exit_code == 1
      expect result.stderr.starts_with("namesurvey: couldn't list all of ")
    }
  })
}

fn operations_of(arguments: Str) -> Int {
  before = sim.file_operations()
  _ = run_command(arguments)
  sim.file_operations() - before
}

// The disk's clock, which is coarser than the program's, ticks before and after each move.
fn move_between_ticks(from: Str, to: Str) {
  _ = tasks.sleep(100ms)
  io.Folder.open_to_edit(".").rename(from, to)
  _ = tasks.sleep(100ms)
}

// Lets a running command go on until just before its `count`th file operation from now.
fn move_after(count: Int, from: Str, to: Str) {
  moved = tasks.Notify.new()
  (_, done) = sim.pause_at_file_operation(
    count,
    1m,
    () => { _ = moved.wait(1s) },
    _ => {
      move_between_ticks(from, to)
      moved.wake_all()
    },
  )

  if done is none { move_between_ticks(from, to) }
}

test "a missed name and its folder are both reported as changed" with scenarios {
  with_archive(["a/1", "m/2", "z/3"], () => {
    // The first walk has left a/ by then, and the second hasn't reached it.
    halfway = (operations_of("-t cp949 nowhere") + operations_of("-t cp949 club")) / 2
    process = start_command("-t cp949 club")
    move_after(halfway, "club/a/1", "club/a/new")
    expect process.wait_for_exit(1m) == 1
    expect process.stderr().lines() == [
      "namesurvey: couldn't list all of $'a/new': it has changed since it was read",
      "namesurvey: couldn't list all of $'a': it has changed since it was read",
    ]
  })
}

// Surveys the archive once for each pair of moments at which two moves can be made: from the first
// of `places` to the second, and from there to the third. Each move carries the file named 2.
fn expect_no_silent_loss(places: (Str, Str, Str)) {
  (start, middle, end) = places

  // The names are ASCII, and the whole table would make hundreds of surveys slow.
  write_file("small", "0xC8B8 0xD68C # 회\n")
  opening = operations_of("-t small nowhere")
  last = operations_of("-t small club")
  for first in opening..=last {
    for second in first + 1..=last + 1 {
      process = start_command("-t small club")
      move_after(first, start, middle)
      move_after(second - first, middle, end)
      if process.wait_for_exit(1m) == 0 {
        expect process.stdout().contains("/2\n") and process.stderr() == ""
      } else {
        expect process.exit_code() == 1
        expect process.stderr().starts_with("namesurvey: couldn't list all of ")
      }

      if end != start { move_between_ticks(end, start) }
    }
  }

  expect run_command("-t small club").exit_code == 0
}

test "whatever moves twice and whenever, a survey that succeeds has every file" with scenarios {
  set_time_limit(120s)
  with_archive(["a/1", "m/n/2"], () => {
    expect_no_silent_loss(
      each(
        ("club/m", "club/y", "club/x"),
        ("club/m", "club/y", "club/m"),
        ("club/m/n", "club/m/o", "club/m/n"),
        ("club/m/n", "club/a/n", "club/m/n"),
        ("club/m/n/2", "club/a/2", "club/m/n/2"),
        ("club/m/n/2", "outside", "club/a/2"),
        ("club/m/n/2", "outside", "club/m/n/2"),
      )
    )
  })
}
