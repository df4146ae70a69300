// These tests run the real main on a simulated machine.
import file_details
import server/scenarios { CommandResult, main_host, run_command, start_command, write_file }
import ./samples { in_cp949, table_file }

// Runs a scene on a machine that has the table cp949, and an empty file at each of these paths,
// below the folder club.
fn with_archive(paths: [List<u8>], scene: fn()) {
  scenarios.run(main, autostart: false, () => {
    write_file("cp949", table_file)
    for path in paths { write_file("club/{system.decode_file_name(path)}", "") }
    scene()
  })
}

test "names are read from their raw bytes, with help from their siblings" with scenarios {
  with_archive([in_cp949("학생회/예산.xls"), in_cp949("학생회/책.hwp")], () => {
    result = run_command("--table cp949 club")
    expect result.exit_code == 0 and result.stderr == ""
    expect result.stdout.lines() == [
      `clear       legacy                  학생회/`,
      `clear       legacy                  학생회/예산.xls`,
      `likely      legacy                  학생회/책.hwp`,
      `  or        utf-8                   å.hwp`,
      `  bytes                             $'\xc7\xd0\xbb\xfd\xc8\xb8/\xc3\xa5.hwp'`,
    ]
  })
}

test "the user's words can settle a name" with scenarios {
  with_archive([in_cp949("챕챕")], () => {
    write_file("words", "챕챕\n")
    expect run_command("-t cp949 club").stdout.starts_with("ambiguous")
    expect run_command("-t cp949 -w words club")
      == CommandResult { stdout: "clear       legacy                  챕챕\n" }
  })
}

test "a folder that can't be listed is reported, and the rest is still cataloged" with scenarios {
  with_archive([concat(["locked/a.txt"]), concat(["open/b.txt"])], () => {
    // A folder that can't even be examined isn't known to be a folder.
    can_be_examined = each(true, false)
    if can_be_examined {
      file_details.chmod("club/locked", 0)
    } else {
      main_host().edit_disk(disk => { disk.denied = ["club/locked"] })
    }

    paths = [if can_be_examined { "locked/" } else { "locked" }, "open/", "open/b.txt"]
    expect run_command("-t cp949 club") == CommandResult {
      exit_code: 1,
      stdout: paths.map(path => "clear       ascii                   {path}\n").join(""),
      stderr: "namesurvey: couldn't list all of $'locked': access is denied\n",
    }
  })
}

test "bad input is refused before anything is printed" with scenarios {
  (arguments, message) = each(
    ("-t cp949 nowhere", `"nowhere": no such file or folder`),
    ("-t nothing club", `"nothing": no such file or folder`),
    ("-t club/a club", "club/a: the table has no two-byte codes"),
    ("-t bad club", "bad: line 2: expected a code and a character, such as 0xB0A1 0xAC00"),
    ("-t cp949 -w bad club", "bad: the words aren't UTF-8"),
  )
  with_archive([concat(["a"])], () => {
    write_file("bad", concat(["0xB0A1 0xAC00\n", in_cp949("예산")]))
    expect run_command(arguments)
      == CommandResult { exit_code: 2, stderr: "namesurvey: {message}\n" }
  })
}

test "a reader that goes away ends the tool with 141" with scenarios {
  with_archive([concat(["a.txt"])], () => {
    process = start_command("-t cp949 club")
    process.close_output()
    expect process.wait_for_exit(1m) == 141
  })
}
