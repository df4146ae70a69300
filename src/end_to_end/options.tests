// Bad input, options that clash or are repeated, and output that has nowhere to go.
import server/scenarios { CommandResult, run_command, start_command, write_file }
import ../main { paths_on_disk, with_archive }
import ../samples { in_cp949 }

test "bad input is refused before anything is printed" with scenarios {
  (arguments, message) = each(
    ("-t cp949 nowhere", `"nowhere": no such file or folder`),
    ("-t nothing club", `"nothing": no such file or folder`),
    ("-t club/a club", "club/a: the table has no two-byte codes"),
    ("-t bad club", "bad: line 2: expected a code and a character, such as 0xB0A1 0xAC00"),
    ("-t twice club", "twice: line 2: an earlier line gives this code another character"),
    ("club", "--table is needed (see --help)"),
    ("--plan club", "--table is needed (see --help)"),
    ("--apply nothing club", `"nothing": no such file or folder`),
    ("--apply club/a nowhere", `"nowhere": no such file or folder`),
    ("-t cp949 -w bad club", "bad: the words aren't UTF-8"),
  )
  with_archive(["a"], () => {
    write_file("twice", "0xC8B8 0xD68C\n0xC8B8 0xC758\n")
    write_file("bad", concat(["0xB0A1 0xAC00\n", in_cp949("예산")]))
    expect run_command(arguments)
      == CommandResult { exit_code: 2, stderr: "namesurvey: {message}\n" }
  })
}

test "two jobs at once are bad input" with scenarios {
  with_archive(["a"], () => {
    jobs = each(
      "--plan --json",
      "--plan --apply plan",
      "--json --apply plan",
      "--plan --undo plan",
      "--json --undo plan",
      "--apply plan --undo plan",
    )
    write_file("plan", "$'a' -> b\n")
    expect run_command("-t cp949 {jobs} club") == CommandResult {
      exit_code: 2,
      stderr: "namesurvey: give only one of --plan, --apply, --undo and --json (see --help)\n",
    }

    expect paths_on_disk() == ["a"]
  })
}

test "a second plan or table is refused, and nothing is done" with scenarios {
  with_archive(["a", "d"], () => {
    write_file("one", "$'a' -> b\n")
    write_file("two", "$'c' -> d\n")
    (arguments, option) = each(
      ("--apply two --apply one", "--apply"),
      ("--apply=one --apply=one", "--apply"),
      ("--undo one --undo two", "--undo"),
      ("--table cp949 --table cp949", "--table"),
      ("--table cp949 -t cp949 --plan", "--table"),
      ("-t cp949 -t cp949 --apply one", "--table"),
    )
    expect run_command("{arguments} club") == CommandResult {
      exit_code: 2,
      stderr: "namesurvey: {option} was given twice (see --help)\n",
    }

    expect paths_on_disk() == ["a", "d"]
  })
}

test "the other options may be repeated" with scenarios {
  with_archive([in_cp949("예산")], () => {
    write_file("words", "챕챕\n")
    option = each("--json", "--plan", "--words words")
    once = run_command("-t cp949 {option} club")
    expect once.exit_code == 0 and run_command("-t cp949 {option} {option} club") == once
  })
}

test "a reader that goes away ends the tool with 141" with scenarios {
  with_archive(["a.txt"], () => {
    process = start_command("-t cp949 club")
    process.close_output()
    expect process.wait_for_exit(1m) == 141
  })
}
