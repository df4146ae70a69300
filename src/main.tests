// These tests run the real main on a simulated machine.
import file_details
import server/scenarios { CommandResult, main_host, run_command, start_command, write_file }

// Runs a scene on a machine that has an empty file at each of these paths, below the folder club.
fn with_archive(paths: [[u8]], scene: fn()) {
  scenarios.run(main, autostart: false, () => {
    for path in paths { write_file("club/{system.decode_file_name(path)}", "") }
    scene()
  })
}

test "every name is listed by its raw bytes" with scenarios {
  with_archive(["2004/a.txt", [0xc8, 0xb8]], () => {
    expect run_command("club") == CommandResult { stdout: "2004\n2004/a.txt\n\\xc8\\xb8\n" }
  })
}

test "a folder that can't be listed is reported, and the rest is still cataloged" with scenarios {
  with_archive(["locked/a.txt", "open/b.txt"], () => {
    // The first can't be opened, and the second can't even be examined.
    if each(true, false) {
      file_details.chmod("club/locked", 0)
    } else {
      main_host().edit_disk(disk => { disk.denied = ["club/locked"] })
    }

    expect run_command("club") == CommandResult {
      exit_code: 1,
      stdout: "locked\nopen\nopen/b.txt\n",
      stderr: "namesurvey: couldn't list all of $'locked': access is denied\n",
    }
  })
}

test "an archive that's missing is refused" with scenarios {
  with_archive([], () => {
    expect run_command("club")
      == CommandResult { exit_code: 2, stderr: "namesurvey: \"club\": no such file or folder\n" }
  })
}

test "a reader that goes away ends the tool with 141" with scenarios {
  with_archive(["a.txt"], () => {
    process = start_command("club")
    process.close_output()
    expect process.wait_for_exit(1m) == 141
  })
}
