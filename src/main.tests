// These tests run the real main on a simulated machine.
import file_details
import io
import sim
import tasks
import unicode
import server/scenarios {
  CommandResult, main_host, read_file, run_command, start_command, write_file,
}
import ./samples { in_cp949, table_file }

// Runs a scene on a machine that has the table cp949, and an empty file at each of these paths,
// below the folder club.
fn with_archive(paths: [[u8]], scene: fn()) {
  scenarios.run(main, autostart: false, () => {
    write_file("cp949", table_file)
    for path in paths { write_file("club/{system.decode_file_name(path)}", "") }
    scene()
  })
}

fn on_mac(path: Str) -> List<u8> { unicode.nfd(path).into_bytes() }

fn text_of(lines: [Text]) -> Text { lines.map(line => "{line}\n").join("") }

// Expects a command to succeed, and to print just these lines.
fn expect_output(arguments: Str, lines: [Text]) {
  expect run_command(arguments) == CommandResult { stdout: text_of(lines) }
}

fn expect_catalog(paths: [[u8]], lines: [Text]) {
  with_archive(paths, () => expect_output("--table cp949 club", lines))
}

// The archive's paths, as the catalog writes those that are plain ASCII.
fn paths_on_disk() -> List<Text> {
  io.walk("club", _ => true).map(entry => {
    if entry.stat.kind is :folder { "{entry.name}/" } else { entry.name }
  })
}

test "names are read from their raw bytes, with help from their siblings" with scenarios {
  expect_catalog(
    [in_cp949("학생회/예산.xls"), in_cp949("학생회/책.hwp")],
    [
      `clear       legacy                  학생회/`,
      `clear       legacy                  학생회/예산.xls`,
      `likely      legacy                  학생회/책.hwp`,
      `  or        utf-8                   å.hwp`,
      `  bytes                             $'\xc7\xd0\xbb\xfd\xc8\xb8/\xc3\xa5.hwp'`,
    ],
  )
}

test "a garbled name is traced back after a Mac has split its accents" with scenarios {
  expect_catalog([on_mac("È¸ÀÇ·Ï.hwp")], ["clear       legacy as latin-1, mac  회의록.hwp"])
}

test "a garbled folder from a Mac is traced back too" with scenarios {
  expect_catalog(
    [on_mac("ÇÐ»ýÈ¸/¿¹»ê¾È.xls")],
    [
      "clear       legacy as latin-1, mac  학생회/",
      "clear       legacy as latin-1, mac  학생회/예산안.xls",
    ],
  )
}

test "a name from a Mac may have been mistaken for Windows-1252 or CP437" with scenarios {
  expect_catalog(
    [on_mac("ê³µì—° ìˆœì„œ.txt"), on_mac("φòÖ∞â¥φÜî.hwp")],
    [
      "clear       utf-8 as windows-1252, mac  공연 순서.txt",
      "clear       utf-8 as cp437, mac     학생회.hwp",
    ],
  )
}

test "a name may have been on a Mac both before and after it was garbled" with scenarios {
  expect_catalog(
    [on_mac("á„’á…¡á†¨á„‰á…¢á†¼á„’á…¬.hwp")],
    ["clear       utf-8 as windows-1252, split, mac  학생회.hwp"],
  )
}

test "a garbled name and its copy from a Mac stay two entries" with scenarios {
  expect_catalog(
    [on_mac("È¸ÀÇ·Ï.hwp"), "È¸ÀÇ·Ï.hwp"],
    [
      `clear       legacy as latin-1, mac  회의록.hwp`,
      `  bytes                             $'E\xcc\x80\xc2\xb8A\xcc\x80C\xcc\xa7\xc2\xb7I\xcc\x88.hwp'`,
      `clear       legacy as latin-1       회의록.hwp`,
      `  bytes                             $'\xc3\x88\xc2\xb8\xc3\x80\xc3\x87\xc2\xb7\xc3\x8f.hwp'`,
    ],
  )
}

test "garbled siblings from a Mac settle a doubtful one" with scenarios {
  expect_catalog(
    [on_mac("Ã¥.hwp"), on_mac("¿¹»ê¾È.xls"), on_mac("È¸ÀÇ·Ï.hwp")],
    [
      "clear       legacy as latin-1, mac  예산안.xls",
      "likely      legacy as latin-1, mac  책.hwp",
      "  or        utf-8                   A\u{303}¥.hwp",
      "  or        utf-8 as latin-1, mac   å.hwp",
      `  bytes                             $'A\xcc\x83\xc2\xa5.hwp'`,
      "clear       legacy as latin-1, mac  회의록.hwp",
    ],
  )
}

test "a Mac's names that were never garbled stay clear as UTF-8" with scenarios {
  expect_catalog(
    [on_mac("café.jpg"), on_mac("공연.jpg"), on_mac("È¸ÀÇ·Ï.hwp")],
    [
      "clear       utf-8                   cafe\u{301}.jpg",
      "clear       utf-8, split            공연.jpg",
      "clear       legacy as latin-1, mac  회의록.hwp",
    ],
  )
}

test "a garbled name that someone added Korean to is doubtful" with scenarios {
  expect_catalog(
    ["È¸ÀÇ·Ï_최종.hwp"],
    [
      `doubtful    utf-8                   È¸ÀÇ·Ï_최종.hwp`,
      `  bytes                             $'\xc3\x88\xc2\xb8\xc3\x80\xc3\x87\xc2\xb7\xc3\x8f_\xec\xb5\x9c\xec\xa2\x85.hwp'`,
    ],
  )
}

test "a name that was cut and then garbled is doubtful, even among UTF-8 names" with scenarios {
  expect_catalog(
    ["ÇÐ»ýÈ.hwp", "예산안.xls", "회의록.hwp"],
    [
      `doubtful    utf-8                   ÇÐ»ýÈ.hwp`,
      `  bytes                             $'\xc3\x87\xc3\x90\xc2\xbb\xc3\xbd\xc3\x88.hwp'`,
      `clear       utf-8                   예산안.xls`,
      `clear       utf-8                   회의록.hwp`,
    ],
  )
}

test "three Western characters are gibberish, but two or a row of symbols aren't" with scenarios {
  expect_catalog(
    ["ìƒˆí„°_최종.zip", "È¸À.hwp", "größe.txt", "■■■ 예산안.xls"],
    [
      `clear       utf-8                   größe.txt`,
      `doubtful    utf-8                   È¸À.hwp`,
      `  bytes                             $'\xc3\x88\xc2\xb8\xc3\x80.hwp'`,
      `doubtful    utf-8                   ìƒˆí„°_최종.zip`,
      `  bytes                             $'\xc3\xac\xc6\x92\xcb\x86\xc3\xad\xe2\x80\x9e\xc2\xb0_\xec\xb5\x9c\xec\xa2\x85.zip'`,
      `clear       utf-8                   ■■■ 예산안.xls`,
    ],
  )
}

test "a listed word isn't gibberish" with scenarios {
  with_archive(["ΣΦΩ 회의록.hwp", "ΓΘΣ 회의록.hwp"], () => {
    write_file("words", "ΣΦΩ\n")
    expect_output("--words words --table cp949 club", [
      `doubtful    utf-8                   ΓΘΣ 회의록.hwp`,
      `  bytes                             $'\xce\x93\xce\x98\xce\xa3 \xed\x9a\x8c\xec\x9d\x98\xeb\xa1\x9d.hwp'`,
      `clear       utf-8                   ΣΦΩ 회의록.hwp`,
    ])
  })
}

test "a short garbled name from a Mac doesn't pass for a Latin one" with scenarios {
  expect_catalog(
    [on_mac("ÇãÈñ.jpg"), on_mac("café.jpg")],
    [
      "clear       utf-8                   cafe\u{301}.jpg",
      "clear       legacy as latin-1, mac  허희.jpg",
    ],
  )
}

test "gibberish from a Mac is doubtful, and is shown with its accents split" with scenarios {
  expect_catalog(
    [on_mac("ÇÐ»ýÈ.hwp")],
    [
      "doubtful    utf-8                   C\u{327}Ð»y\u{301}E\u{300}.hwp",
      `  bytes                             $'C\xcc\xa7\xc3\x90\xc2\xbby\xcc\x81E\xcc\x80.hwp'`,
    ],
  )
}

test "an intact sign ties with the syllable that has its bytes" with scenarios {
  expect_catalog(
    ["© 2009.jpg"],
    [
      `ambiguous   ?                       {© 2009.jpg|짤 2009.jpg}`,
      `  tied      utf-8                   © 2009.jpg`,
      `  tied      legacy                  짤 2009.jpg`,
      `  bytes                             $'\xc2\xa9 2009.jpg'`,
    ],
  )
}

test "an intact sign is likely among UTF-8 names" with scenarios {
  expect_catalog(
    ["© 2009.jpg", "½.txt", "예산안.xls", "회의록.hwp"],
    [
      `likely      utf-8                   © 2009.jpg`,
      `  or        legacy                  짤 2009.jpg`,
      `  bytes                             $'\xc2\xa9 2009.jpg'`,
      `likely      utf-8                   ½.txt`,
      `  or        legacy                  쩍.txt`,
      `  bytes                             $'\xc2\xbd.txt'`,
      `clear       utf-8                   예산안.xls`,
      `clear       utf-8                   회의록.hwp`,
    ],
  )
}

test "the user's words can settle a name" with scenarios {
  with_archive([in_cp949("챕챕")], () => {
    write_file("words", "챕챕\n")
    expect run_command("-t cp949 club").stdout.starts_with("ambiguous")
    expect_output("-t cp949 -w words club", ["clear       legacy                  챕챕"])
  })
}

test "a folder that can't be listed is reported, and the rest is still cataloged" with scenarios {
  with_archive(["locked/a.txt", "open/b.txt"], () => {
    // A folder that can't even be examined isn't known to be a folder.
    can_be_examined = each(true, false)
    if can_be_examined {
      file_details.chmod("club/locked", 0)
    } else {
      main_host().edit_disk(disk => { disk.denied = ["club/locked"] })
    }

    paths = [if can_be_examined { "locked/" } else { "locked" }, "open/", "open/b.txt"]
    expect run_command("-t cp949 club") == CommandResult {
      exit_code: 1,
      stdout: paths.map(path => "clear       ascii                   {path}\n").join(""),
      stderr: "namesurvey: couldn't list all of $'locked': access is denied\n",
    }
  })
}

test "every gap is reported, and JSON has a line for each name that was listed" with scenarios {
  with_archive(["a/1", "b\u{1b}[2J\n/2", "c/3"], () => {
    for folder in ["a", "b\u{1b}[2J\n"] { file_details.chmod("club/{folder}", 0) }

    result = run_command("-t cp949 --json club")
    expect result.exit_code == 1
    expect result.stdout.lines().map(line => line.cut(',').0)
      == [`{"path":"a"`, `{"path":"b\\u{1b}[2J\\u{0a}"`, `{"path":"c"`, `{"path":"c/3"`]
    expect result.stderr.lines() == [
      `namesurvey: couldn't list all of $'a': access is denied`,
      `namesurvey: couldn't list all of $'b\x1b[2J\x0a': access is denied`,
    ]
  })
}

// More file operations than a survey of the archive below takes.
const last_operation = 60

test "whatever moves and whenever, a survey that succeeds has every file" with scenarios {
  with_archive(["a/1", "m/2", "m/n/3", "z/4"], () => {
    // A file or a folder goes to a place that the walk reaches earlier, or to one that's later.
    from = each("m/2", "m/n", "m")
    to = each("a/moved", "b", "y", "z/moved")
    operation = each(1..=last_operation)

    before = paths_on_disk()
    club = io.Folder.open_to_edit("club")
    (result, moved) = sim.pause_at_file_operation(
      operation,
      1m,
      () => run_command("-t cp949 club"),
      _ => club.rename(from, to),
    )

    // So no operation was left out, and an archive that holds still is a success.
    if operation == last_operation { expect moved is none and result.exit_code == 0 }

    listed = Set.of(result.stdout.lines().map(line => line.cut_last(' ').1 else ""))
    if result.exit_code == 0 {
      expect [before, paths_on_disk()].any(paths => paths.all(path => listed.has(path)))
    } else {
      expect result.exit_code == 1
      expect result.stderr.starts_with("namesurvey: couldn't list all of ")
    }
  })
}

fn operations_of(arguments: Str) -> Int {
  before = sim.file_operations()
  _ = run_command(arguments)
  sim.file_operations() - before
}

// The disk's clock, which is coarser than the program's, ticks before and after each move.
fn move_between_ticks(from: Str, to: Str) {
  _ = tasks.sleep(100ms)
  io.Folder.open_to_edit(".").rename(from, to)
  _ = tasks.sleep(100ms)
}

// Lets a running command go on until just before its `count`th file operation from now.
fn move_after(count: Int, from: Str, to: Str) {
  moved = tasks.Notify.new()
  (_, done) = sim.pause_at_file_operation(
    count,
    1m,
    () => { _ = moved.wait(1s) },
    _ => {
      move_between_ticks(from, to)
      moved.wake_all()
    },
  )

  if done is none { move_between_ticks(from, to) }
}

// Surveys the archive once for each pair of moments at which two moves can be made: from the first
// of `places` to the second, and from there to the third. Each move carries the file named 2.
fn expect_no_silent_loss(places: (Str, Str, Str)) {
  (start, middle, end) = places

  // The names are ASCII, and the whole table would make hundreds of surveys slow.
  write_file("small", "0xC8B8 0xD68C # 회\n")
  opening = operations_of("-t small nowhere")
  last = operations_of("-t small club")
  for first in opening..=last {
    for second in first + 1..=last + 1 {
      process = start_command("-t small club")
      move_after(first, start, middle)
      move_after(second - first, middle, end)
      if process.wait_for_exit(1m) == 0 {
        expect process.stdout().contains("/2\n") and process.stderr() == ""
      } else {
        expect process.exit_code() == 1
        expect process.stderr().starts_with("namesurvey: couldn't list all of ")
      }

      if end != start { move_between_ticks(end, start) }
    }
  }

  expect run_command("-t small club").exit_code == 0
}

test "whatever moves twice and whenever, a survey that succeeds has every file" with scenarios {
  set_time_limit(120s)
  with_archive(["a/1", "m/n/2"], () => {
    expect_no_silent_loss(
      each(
        ("club/m", "club/y", "club/x"),
        ("club/m", "club/y", "club/m"),
        ("club/m/n", "club/m/o", "club/m/n"),
        ("club/m/n", "club/a/n", "club/m/n"),
        ("club/m/n/2", "club/a/2", "club/m/n/2"),
        ("club/m/n/2", "outside", "club/a/2"),
        ("club/m/n/2", "outside", "club/m/n/2"),
      )
    )
  })
}

test "bad input is refused before anything is printed" with scenarios {
  (arguments, message) = each(
    ("-t cp949 nowhere", `"nowhere": no such file or folder`),
    ("-t nothing club", `"nothing": no such file or folder`),
    ("-t club/a club", "club/a: the table has no two-byte codes"),
    ("-t bad club", "bad: line 2: expected a code and a character, such as 0xB0A1 0xAC00"),
    ("club", "--table is needed (see --help)"),
    ("--plan club", "--table is needed (see --help)"),
    ("--apply nothing club", `"nothing": no such file or folder`),
    ("--apply club/a nowhere", `"nowhere": no such file or folder`),
    ("-t cp949 -w bad club", "bad: the words aren't UTF-8"),
  )
  with_archive(["a"], () => {
    write_file("bad", concat(["0xB0A1 0xAC00\n", in_cp949("예산")]))
    expect run_command(arguments)
      == CommandResult { exit_code: 2, stderr: "namesurvey: {message}\n" }
  })
}

test "a reader that goes away ends the tool with 141" with scenarios {
  with_archive(["a.txt"], () => {
    process = start_command("-t cp949 club")
    process.close_output()
    expect process.wait_for_exit(1m) == 141
  })
}

const garbled_club: List<[u8]> = [
  "2004 ÇÐ»ýÈ¸/¿¹»ê¾È.xls",
  "2004 ÇÐ»ýÈ¸/»çÁø/├α┴ª '04.jpg",
  "2004 ÇÐ»ýÈ¸/회의록.hwp",
  "2004 ÇÐ»ýÈ¸/Ã¥.hwp",
  "2004 ÇÐ»ýÈ¸/index.html",
  "misc/é.txt",
  "misc/È¸ÀÇ·Ï_최종.hwp",
  "old/å.hwp",
  on_mac("old/공약.pdf"),
]

const garbled_club_plan: List<Text> = [
  `$'2004 \xc3\x87\xc3\x90\xc2\xbb\xc3\xbd\xc3\x88\xc2\xb8' -> 2004 학생회`,
  `$'2004 \xc3\x87\xc3\x90\xc2\xbb\xc3\xbd\xc3\x88\xc2\xb8/\xc2\xbb\xc3\xa7\xc3\x81\xc3\xb8' -> 사진`,
  `$'2004 \xc3\x87\xc3\x90\xc2\xbb\xc3\xbd\xc3\x88\xc2\xb8/\xc2\xbb\xc3\xa7\xc3\x81\xc3\xb8/\xe2\x94\x9c\xce\xb1\xe2\x94\xb4\xc2\xaa \x2704.jpg' -> 축제 '04.jpg`,
  `$'2004 \xc3\x87\xc3\x90\xc2\xbb\xc3\xbd\xc3\x88\xc2\xb8/\xc2\xbf\xc2\xb9\xc2\xbb\xc3\xaa\xc2\xbe\xc3\x88.xls' -> 예산안.xls`,
  `$'2004 \xc3\x87\xc3\x90\xc2\xbb\xc3\xbd\xc3\x88\xc2\xb8/\xc3\x83\xc2\xa5.hwp' -> 책.hwp`,
  `# ambiguous $'misc/\xc3\xa9.txt' -> é.txt`,
  `# ambiguous $'misc/\xc3\xa9.txt' -> 챕.txt`,
  `# doubtful $'misc/\xc3\x88\xc2\xb8\xc3\x80\xc3\x87\xc2\xb7\xc3\x8f_\xec\xb5\x9c\xec\xa2\x85.hwp' -> È¸ÀÇ·Ï_최종.hwp`,
  `$'old/\xe1\x84\x80\xe1\x85\xa9\xe1\x86\xbc\xe1\x84\x8b\xe1\x85\xa3\xe1\x86\xa8.pdf' -> 공약.pdf`,
  `# doubtful $'old/\xc3\xa5.hwp' -> 책.hwp`,
  `# doubtful $'old/\xc3\xa5.hwp' -> å.hwp`,
]

test "a plan has a line for each sure name, and comments for the others" with scenarios {
  with_archive(garbled_club, () => {
    before = paths_on_disk()
    expect_output("--table cp949 --plan club", garbled_club_plan)
    expect paths_on_disk() == before
  })
}

test "a name that's taken gets a number, which may make it unfit" with scenarios {
  long = "x".repeat(243)
  paths: List<[u8]> = [
    "회의록.hwp",
    "È¸ÀÇ·Ï.hwp",
    "╚╕└╟╖╧.hwp",
    "È¸ÀÇ·Ï (2).hwp",
    "¿¹»ê¾È",
    "┐╣╗Ω╛╚",
    "2011.05 축제/a.txt",
    "2011.05 ÃàÁ¦/a.txt",
    "»çÁø\\1.jpg",
    "{long}사진.jpg",
    "{long}»çÁø.jpg",
  ]
  plan: List<Text> = [
    `$'2011.05 \xc3\x83\xc3\xa0\xc3\x81\xc2\xa6' -> 2011.05 축제 (2)`,
    `# unfit $'` + long + `\xc2\xbb\xc3\xa7\xc3\x81\xc3\xb8.jpg' -> ` + long + "사진 (2).jpg",
    `$'\xc2\xbb\xc3\xa7\xc3\x81\xc3\xb8\x5c1.jpg' -> 사진\u{5c}1.jpg`,
    `$'\xc2\xbf\xc2\xb9\xc2\xbb\xc3\xaa\xc2\xbe\xc3\x88' -> 예산안`,
    `$'\xe2\x94\x90\xe2\x95\xa3\xe2\x95\x97\xce\xa9\xe2\x95\x9b\xe2\x95\x9a' -> 예산안 (2)`,
    `$'\xc3\x88\xc2\xb8\xc3\x80\xc3\x87\xc2\xb7\xc3\x8f (2).hwp' -> 회의록 (2).hwp`,
    `$'\xc3\x88\xc2\xb8\xc3\x80\xc3\x87\xc2\xb7\xc3\x8f.hwp' -> 회의록 (3).hwp`,
    `$'\xe2\x95\x9a\xe2\x95\x95\xe2\x94\x94\xe2\x95\x9f\xe2\x95\x96\xe2\x95\xa7.hwp' -> 회의록 (4).hwp`,
  ]
  with_archive(paths, () => expect_output("--table cp949 --plan club", plan))
}

test "a plan of part of the archive isn't a success" with scenarios {
  with_archive([in_cp949("locked/회의"), in_cp949("예산")], () => {
    file_details.chmod("club/locked", 0)
    expect run_command("-t cp949 --plan club") == CommandResult {
      exit_code: 1,
      stdout: text_of([`$'\xbf\xb9\xbb\xea' -> 예산`]),
      stderr: "namesurvey: couldn't list all of $'locked': access is denied\n",
    }
  })
}

test "two jobs at once are bad input" with scenarios {
  with_archive(["a"], () => {
    jobs = each(
      "--plan --json",
      "--plan --apply plan",
      "--json --apply plan",
      "--plan --undo plan",
      "--json --undo plan",
      "--apply plan --undo plan",
    )
    write_file("plan", "$'a' -> b\n")
    expect run_command("-t cp949 {jobs} club") == CommandResult {
      exit_code: 2,
      stderr: "namesurvey: give only one of --plan, --apply, --undo and --json (see --help)\n",
    }

    expect paths_on_disk() == ["a"]
  })
}

test "a second plan or table is refused, and nothing is done" with scenarios {
  with_archive(["a", "d"], () => {
    write_file("one", "$'a' -> b\n")
    write_file("two", "$'c' -> d\n")
    (arguments, option) = each(
      ("--apply two --apply one", "--apply"),
      ("--apply=one --apply=one", "--apply"),
      ("--undo one --undo two", "--undo"),
      ("--table cp949 --table cp949", "--table"),
      ("--table cp949 -t cp949 --plan", "--table"),
      ("-t cp949 -t cp949 --apply one", "--table"),
    )
    expect run_command("{arguments} club") == CommandResult {
      exit_code: 2,
      stderr: "namesurvey: {option} was given twice (see --help)\n",
    }

    expect paths_on_disk() == ["a", "d"]
  })
}

test "the other options may be repeated" with scenarios {
  with_archive([in_cp949("예산")], () => {
    write_file("words", "챕챕\n")
    option = each("--json", "--plan", "--words words")
    once = run_command("-t cp949 {option} club")
    expect once.exit_code == 0 and run_command("-t cp949 {option} {option} club") == once
  })
}

const corrected_plan: List<Text> = [
  `# Checked by hand.`,
  `$'2004 \xc3\x87\xc3\x90\xc2\xbb\xc3\xbd\xc3\x88\xc2\xb8' -> 2004 학생회`,
  `$'2004 \xc3\x87\xc3\x90\xc2\xbb\xc3\xbd\xc3\x88\xc2\xb8/\xc2\xbf\xc2\xb9\xc2\xbb\xc3\xaa\xc2\xbe\xc3\x88.xls' -> 2004 예산안.xls`,
  `$'2004 \xc3\x87\xc3\x90\xc2\xbb\xc3\xbd\xc3\x88\xc2\xb8/\xc3\x83\xc2\xa5.hwp' -> 책.hwp`,
  `$'2004 \xc3\x87\xc3\x90\xc2\xbb\xc3\xbd\xc3\x88\xc2\xb8/\xc2\xbb\xc3\xa7\xc3\x81\xc3\xb8' -> 사진`,
  `$'2004 \xc3\x87\xc3\x90\xc2\xbb\xc3\xbd\xc3\x88\xc2\xb8/\xc2\xbb\xc3\xa7\xc3\x81\xc3\xb8/\xe2\x94\x9c\xce\xb1\xe2\x94\xb4\xc2\xaa \x2704.jpg' -> 축제 '04.jpg`,
  "",
  `$'misc/\xc3\xa9.txt' -> 챕.txt`,
  `# doubtful $'misc/\xc3\x88\xc2\xb8\xc3\x80\xc3\x87\xc2\xb7\xc3\x8f_\xec\xb5\x9c\xec\xa2\x85.hwp' -> 회의록_최종.hwp`,
  `$'old/\xc3\xa5.hwp' -> 책.hwp`,
  `$'old/\xe1\x84\x80\xe1\x85\xa9\xe1\x86\xbc\xe1\x84\x8b\xe1\x85\xa3\xe1\x86\xa8.pdf' -> 공약.pdf`,
]

const renamed_club_catalog: List<Text> = [
  `clear       utf-8                   2004 학생회/`,
  `clear       utf-8                   2004 학생회/2004 예산안.xls`,
  `clear       ascii                   2004 학생회/index.html`,
  `clear       utf-8                   2004 학생회/사진/`,
  `clear       utf-8                   2004 학생회/사진/축제 '04.jpg`,
  `clear       utf-8                   2004 학생회/책.hwp`,
  `clear       utf-8                   2004 학생회/회의록.hwp`,
  `clear       ascii                   misc/`,
  `doubtful    utf-8                   misc/È¸ÀÇ·Ï_최종.hwp`,
  `  bytes                             $'misc/\xc3\x88\xc2\xb8\xc3\x80\xc3\x87\xc2\xb7\xc3\x8f_\xec\xb5\x9c\xec\xa2\x85.hwp'`,
  `doubtful    utf-8                   misc/챕.txt`,
  `  or        utf-8 as legacy         é.txt`,
  `  bytes                             $'misc/\xec\xb1\x95.txt'`,
  `clear       ascii                   old/`,
  `clear       utf-8                   old/공약.pdf`,
  `clear       utf-8                   old/책.hwp`,
]

test "a corrected plan is carried out, and can be undone" with scenarios {
  with_archive(garbled_club, () => {
    write_file("plan.txt", text_of(corrected_plan))
    expect_output("--apply plan.txt club", ["8 renamed, 0 already done, 0 failed"])
    expect_output("--table cp949 club", renamed_club_catalog)
    expect_output("--apply plan.txt club", ["0 renamed, 8 already done, 0 failed"])

    expect_output("--undo plan.txt club", ["8 renamed, 0 already done, 0 failed"])
    expect_output("--table cp949 --plan club", garbled_club_plan)
  })
}

test "each line is renamed, already done or failed, and the others go on" with scenarios {
  paths = ["A/one.txt", "A/2.txt", "b/3.txt", "c/x.txt", "4.txt", "kept.txt", "same.txt", "6.txt"]
  plan: List<Text> = [
    `$'a/1.txt' -> one.txt`,
    `$'a' -> A`,
    `$'a/2.txt' -> two.txt`,
    `$'b' -> c`,
    `$'b/3.txt' -> three.txt`,
    `$'4.txt' -> kept.txt`,
    `$'gone.txt' -> five.txt`,
    `$'same.txt' -> same.txt`,
    `$'6.txt' -> six -> 6.txt`,
  ]
  with_archive([], () => {
    for path in paths { write_file("club/{path}", path) }
    write_file("plan.txt", text_of(plan))
    expect run_command("--apply plan.txt club") == CommandResult {
      exit_code: 1,
      stdout: "2 renamed, 3 already done, 4 failed\n",
      stderr: text_of([
        "namesurvey: couldn't rename $'b': both names are there",
        "namesurvey: couldn't rename $'b/3.txt': both names of a folder above it are there",
        "namesurvey: couldn't rename $'4.txt': both names are there",
        "namesurvey: couldn't rename $'gone.txt': neither name is there",
      ]),
    }

    for path in paths {
      now = path.replace("A/2", "A/two").replace("6", "six -> 6")
      expect read_file("club/{now}") == path
    }

    // What an earlier run renamed is undone too.
    undone = run_command("--undo plan.txt club")
    expect undone.exit_code == 1 and undone.stdout == "4 renamed, 1 already done, 4 failed\n"
    for path in paths {
      expect read_file("club/" + path.replace("A/", "a/").replace("one", "1")) == path
    }
  })
}

test "a bad line stops the whole plan before anything is renamed" with scenarios {
  with_archive(["a.txt"], () => {
    write_file("other.txt", "other")
    write_file("plan.txt", "$'a.txt' -> b.txt\n# Not in my archive:\n$'../other.txt' -> c.txt\n")
    result = run_command(each("--apply", "--undo") + " plan.txt club")
    expect result.exit_code == 2 and result.stdout == ""
    expect result.stderr.starts_with("namesurvey: plan.txt: line 3: a part of OLD is ")
    expect paths_on_disk() == ["a.txt"] and read_file("other.txt") == "other"
  })
}

test "a plan that was cut short isn't applied, but can be undone" with scenarios {
  with_archive(["a.hwp", "b.hwp"], () => {
    write_file("cut.txt", "$'a.hwp' -> 예산안.hwp\n$'b.hwp' -> 회의")
    expect run_command("--apply cut.txt club") == CommandResult {
      exit_code: 2,
      stderr: "namesurvey: cut.txt: line 2: the line break is missing, so the plan may have been cut short\n",
    }

    expect paths_on_disk() == ["a.hwp", "b.hwp"]

    write_file("one.txt", "$'a.hwp' -> 예산안.hwp\n# The end")
    expect_output("--apply one.txt club", ["1 renamed, 0 already done, 0 failed"])
    expect_output("--undo cut.txt club", ["1 renamed, 1 already done, 0 failed"])
    expect paths_on_disk() == ["a.hwp", "b.hwp"]
  })
}

test "wherever a plan is cut, the whole plan undoes what was applied" with scenarios {
  with_archive(["a.hwp", "b"], () => {
    ending = each("\n", "\r\n")
    lines: List<Text> = ["\u{feff}# 계획", "$'a.hwp' -> 예산.hwp", " ", "$'b' -> c d"]
    whole = lines.map(line => line + ending).join("")
    write_file("whole", whole)
    for size in 0..=whole.size {
      write_file("cut", whole.bytes[..size])
      applied = run_command("--apply cut club")
      if applied.exit_code != 0 {
        expect applied.exit_code == 2 and paths_on_disk() == ["a.hwp", "b"]
      }

      expect run_command("--undo whole club").exit_code == 0
      expect paths_on_disk() == ["a.hwp", "b"]
    }
  })
}

// Each file's path before and after the plan below. It has its old path as its contents.
const nested_paths: List<(Text, Text)> = [
  ("a/1", "A/one"),
  ("a/b/2", "A/B/two"),
  ("a/b/3", "A/B/3"),
  ("4", "four"),
]

fn with_nested_plan(scene: fn()) {
  with_archive([], () => {
    for (path, _) in nested_paths { write_file("club/{path}", path) }
    write_file("plan", "$'a' -> A\n$'a/1' -> one\n$'a/b/2' -> two\n$'a/b' -> B\n$'4' -> four\n")
    scene()
  })
}

// Runs the plan to its end, and expects each file where that should leave it, and no other.
fn expect_finished(option: Str) {
  expect run_command("{option} plan club").exit_code == 0
  for (old_path, new_path) in nested_paths {
    expect read_file("club/" + if option == "--apply" { new_path } else { old_path }) == old_path
  }

  expect paths_on_disk().size == nested_paths.size + 2
}

test "wherever a run is stopped, it can be finished or undone" with scenarios {
  with_nested_plan(() => {
    stopped = each("--apply", "--undo")
    if stopped == "--undo" { expect_finished("--apply") }

    _ = simulate(() => run_command("{stopped} plan club"))
    expect_finished(each("--apply", "--undo"))
  })
}

test "on a disk such as NFS, a stopped run may leave both names, but loses no file" with scenarios {
  with_nested_plan(() => {
    main_host().edit_disk(disk => { disk.supports_new_renames = false })
    _ = simulate(() => run_command("--apply plan club"))

    undone = run_command("--undo plan club")
    expect undone.stderr.lines().all(line => line.ends_with(": both names are there"))
    for (path, _) in nested_paths {
      expect io.Folder.open_to_read("club").read_text(path) == path
    }
  })
}

// More file operations than a run of the nested plan takes.
const last_renaming_operation = 50

// Runs `meddle` just before one of the file operations of --apply, for each of them in turn.
fn apply_meddled_with(meddle: concurrent fn() fails io.Error) -> CommandResult {
  operation = each(1..=last_renaming_operation)
  (result, meddled) = sim.pause_at_file_operation(
    operation,
    1m,
    () => run_command("--apply plan club"),
    _ => meddle(),
  )

  if operation == last_renaming_operation { expect meddled is none and result.exit_code == 0 }
  result
}

test "two runs at once leave a plan that can be finished or undone" with scenarios {
  with_nested_plan(() => {
    other = each("--apply", "--undo")
    _ = apply_meddled_with(() => { expect run_command("{other} plan club").exit_code == 0 })
    expect_finished(each("--apply", "--undo"))
  })
}

test "a file that takes a new name during a run isn't replaced" with scenarios {
  with_nested_plan(() => {
    result = apply_meddled_with(() => if read_file("club/four") is none {
      write_file("club/four", "newcomer")
      write_file("arrived", "")
    })

    if io.exists("arrived") {
      expect result.exit_code == 1 and result.stdout == "4 renamed, 0 already done, 1 failed\n"
      expect read_file("club/4") == "4" and read_file("club/four") == "newcomer"
    } else {
      expect result.exit_code == 0 and read_file("club/four") == "4"
    }
  })
}

test "a folder that's swapped for a link during a run doesn't lead outside" with scenarios {
  with_nested_plan(() => {
    for path in ["1", "b/2"] { write_file("outside/{path}", "") }
    _ = apply_meddled_with(() => if io.exists("club/a") {
      io.rename("club/a", "club/aside")
      file_details.make_symlink("../outside", "club/a")
    })

    expect io.walk("outside", _ => true).map(entry => entry.name) == ["1", "b", "b/2"]
  })
}

test "web names are read, planned, renamed and given back" with scenarios {
  paths: List<[u8]> = [
    "%C8%B8%C0%C7%B7%CF.hwp",
    "%EC%98%88%EC%82%B0%EC%95%88%202004.xls",
    "%BB%E7%C1%F8/%E1%84%80%E1%85%A9%E1%86%BC%E1%84%8B%E1%85%A3%E1%86%A8.pdf",
    "%BB%E7%C1%F8/%C3%83%C3%A0%C3%81%C2%A6.jpg",
    "%BB%E7%C1%F8/C%CC%A7%C3%90%C2%BBy%CC%81E%CC%80%C2%B8.jpg",
    "%BB%E7%C1%F8/index.html",
  ]
  surveyed: List<Text> = [
    `clear       legacy, web             사진/`,
    `clear       ascii                   사진/index.html`,
    `clear       utf-8, split, web       사진/공약.pdf`,
    `clear       legacy as latin-1, web  사진/축제.jpg`,
    `clear       legacy as latin-1, mac, web  사진/학생회.jpg`,
    `clear       utf-8, web              예산안 2004.xls`,
    `clear       legacy, web             회의록.hwp`,
  ]
  plan: List<Text> = [
    `$'%BB%E7%C1%F8' -> 사진`,
    `$'%BB%E7%C1%F8/%E1%84%80%E1%85%A9%E1%86%BC%E1%84%8B%E1%85%A3%E1%86%A8.pdf' -> 공약.pdf`,
    `$'%BB%E7%C1%F8/%C3%83%C3%A0%C3%81%C2%A6.jpg' -> 축제.jpg`,
    `$'%BB%E7%C1%F8/C%CC%A7%C3%90%C2%BBy%CC%81E%CC%80%C2%B8.jpg' -> 학생회.jpg`,
    `$'%EC%98%88%EC%82%B0%EC%95%88%202004.xls' -> 예산안 2004.xls`,
    `$'%C8%B8%C0%C7%B7%CF.hwp' -> 회의록.hwp`,
  ]
  renamed: List<Text> = [
    `clear       utf-8                   사진/`,
    `clear       ascii                   사진/index.html`,
    `clear       utf-8                   사진/공약.pdf`,
    `clear       utf-8                   사진/축제.jpg`,
    `clear       utf-8                   사진/학생회.jpg`,
    `clear       utf-8                   예산안 2004.xls`,
    `clear       utf-8                   회의록.hwp`,
  ]
  with_archive(paths, () => {
    before = paths_on_disk()
    expect_output("--table cp949 club", surveyed)
    expect_output("--table cp949 --plan club", plan)

    write_file("plan.txt", text_of(plan))
    expect_output("--apply plan.txt club", ["6 renamed, 0 already done, 0 failed"])
    expect_output("--table cp949 club", renamed)

    expect_output("--undo plan.txt club", ["6 renamed, 0 already done, 0 failed"])
    expect paths_on_disk() == before
  })
}

test "other names with a % stay as they are, as does a web name with no reading" with scenarios {
  paths: List<[u8]> = [
    "100%.txt",
    "my%20%20notes.txt",
    "20%ACE.txt",
    "%C8%B8%C0.hwp",
    "%C8%B8_최종.hwp",
    "%25C8%25B8.hwp",
    "%BF%B9%BB%EA%BE%C8.xls",
  ]
  surveyed: List<Text> = [
    `clear       ascii                   %25C8%25B8.hwp`,
    `clear       ascii                   %C8%B8%C0.hwp`,
    `clear       utf-8                   %C8%B8_최종.hwp`,
    `clear       ascii                   100%.txt`,
    `clear       ascii                   20%ACE.txt`,
    `clear       ascii                   my%20%20notes.txt`,
    `clear       legacy, web             예산안.xls`,
  ]
  expect_catalog(paths, surveyed)
}

test "web names give and get support, and may be doubtful or ambiguous" with scenarios {
  paths: List<[u8]> = [
    "a/%C8%B8%C0%C7%B7%CF.hwp",
    "a/%BF%B9%BB%EA%BE%C8.xls",
    "a/å.hwp",
    "b/%C8%B8%C0%C7%B7%CF.hwp",
    "b/%BF%B9%BB%EA%BE%C8.xls",
    "b/%C3%A5.hwp",
    "c/%C3%A5.hwp",
    "d/%C3%A9.txt",
  ]
  surveyed: List<Text> = [
    `clear       ascii                   a/`,
    `clear       legacy, web             a/예산안.xls`,
    `likely      legacy                  a/책.hwp`,
    `  or        utf-8                   å.hwp`,
    `  bytes                             $'a/\xc3\xa5.hwp'`,
    `clear       legacy, web             a/회의록.hwp`,
    `clear       ascii                   b/`,
    `clear       legacy, web             b/예산안.xls`,
    `likely      legacy, web             b/책.hwp`,
    `  or        utf-8, web              å.hwp`,
    `  bytes                             $'b/%C3%A5.hwp'`,
    `clear       legacy, web             b/회의록.hwp`,
    `clear       ascii                   c/`,
    `doubtful    legacy, web             c/책.hwp`,
    `  or        utf-8, web              å.hwp`,
    `  bytes                             $'c/%C3%A5.hwp'`,
    `clear       ascii                   d/`,
    `ambiguous   ?                       d/{é.txt|챕.txt}`,
    `  tied      utf-8, web              é.txt`,
    `  tied      legacy, web             챕.txt`,
    `  bytes                             $'d/%C3%A9.txt'`,
  ]
  plan: List<Text> = [
    `$'a/%BF%B9%BB%EA%BE%C8.xls' -> 예산안.xls`,
    `$'a/\xc3\xa5.hwp' -> 책.hwp`,
    `$'a/%C8%B8%C0%C7%B7%CF.hwp' -> 회의록.hwp`,
    `$'b/%BF%B9%BB%EA%BE%C8.xls' -> 예산안.xls`,
    `$'b/%C3%A5.hwp' -> 책.hwp`,
    `$'b/%C8%B8%C0%C7%B7%CF.hwp' -> 회의록.hwp`,
    `# doubtful $'c/%C3%A5.hwp' -> 책.hwp`,
    `# doubtful $'c/%C3%A5.hwp' -> å.hwp`,
    `# ambiguous $'d/%C3%A9.txt' -> é.txt`,
    `# ambiguous $'d/%C3%A9.txt' -> 챕.txt`,
  ]
  with_archive(paths, () => {
    expect_output("--table cp949 club", surveyed)
    expect_output("--table cp949 --plan club", plan)
  })
}

test "UTF-8 that's clear as the old encoding is only a comment in the plan" with scenarios {
  paths: List<[u8]> = [
    "°¨».hwp",
    "Â´Ã§Â¼Â±.hwp",
    "\u{fffd}".repeat(4) + ".hwp",
    "%C8%B8%C0%C7%B7%CF_%EC%B5%9C%EC%A2%85.hwp",
    "¿¹»ê¾È.xls",
  ]
  surveyed: List<Text> = [
    `clear       legacy                  占쏙옙占쏙옙.hwp`,
    `clear       legacy as latin-1       예산안.xls`,
    `clear       legacy                  째짢쨩.hwp`,
    `clear       legacy as latin-1       쨈챌쩌짹.hwp`,
    "clear       legacy, web             회의록_\u{f9e4}쒖쥌.hwp",
  ]
  plan: List<Text> = [
    `# check $'\xef\xbf\xbd\xef\xbf\xbd\xef\xbf\xbd\xef\xbf\xbd.hwp' -> 占쏙옙占쏙옙.hwp`,
    `$'\xc2\xbf\xc2\xb9\xc2\xbb\xc3\xaa\xc2\xbe\xc3\x88.xls' -> 예산안.xls`,
    `# check $'\xc2\xb0\xc2\xa8\xc2\xbb.hwp' -> 째짢쨩.hwp`,
    `# check $'\xc3\x82\xc2\xb4\xc3\x83\xc2\xa7\xc3\x82\xc2\xbc\xc3\x82\xc2\xb1.hwp' -> 쨈챌쩌짹.hwp`,
    "# check $'%C8%B8%C0%C7%B7%CF_%EC%B5%9C%EC%A2%85.hwp' -> 회의록_\u{f9e4}쒖쥌.hwp",
  ]
  with_archive(paths, () => {
    expect_output("--table cp949 club", surveyed)
    expect_output("--table cp949 --plan club", plan)
  })
}

test "a true name may be held back too, but not its contents or its twin" with scenarios {
  paths: List<[u8]> = [
    "È¸Ä¢.hwp",
    "È¸Ä¢ È¸Ä¢.hwp",
    "È¸Ä¢È¸ÀÇ·Ï.hwp",
    "È«Ã¢È£/¿¹»ê¾È.xls",
    "È«Ã¢È£.hwp",
    "í™\u{8d}ì°½í˜¸.hwp",
  ]
  plan: List<Text> = [
    `# check $'\xc3\x88\xc2\xab\xc3\x83\xc2\xa2\xc3\x88\xc2\xa3' -> 홍창호`,
    `$'\xc3\x88\xc2\xab\xc3\x83\xc2\xa2\xc3\x88\xc2\xa3/\xc2\xbf\xc2\xb9\xc2\xbb\xc3\xaa\xc2\xbe\xc3\x88.xls' -> 예산안.xls`,
    `# check $'\xc3\x88\xc2\xab\xc3\x83\xc2\xa2\xc3\x88\xc2\xa3.hwp' -> 홍창호.hwp`,
    `$'\xc3\xad\xe2\x84\xa2\xc2\x8d\xc3\xac\xc2\xb0\xc2\xbd\xc3\xad\xcb\x9c\xc2\xb8.hwp' -> 홍창호.hwp`,
    `$'\xc3\x88\xc2\xb8\xc3\x84\xc2\xa2 \xc3\x88\xc2\xb8\xc3\x84\xc2\xa2.hwp' -> 회칙 회칙.hwp`,
    `$'\xc3\x88\xc2\xb8\xc3\x84\xc2\xa2.hwp' -> 회칙.hwp`,
    `$'\xc3\x88\xc2\xb8\xc3\x84\xc2\xa2\xc3\x88\xc2\xb8\xc3\x80\xc3\x87\xc2\xb7\xc3\x8f.hwp' -> 회칙회의록.hwp`,
  ]
  with_archive(paths, () => expect_output("--table cp949 --plan club", plan))
}

test "a sibling that was mistaken for Latin-1 leaves an intact name ambiguous" with scenarios {
  surveyed: List<Text> = [
    `ambiguous   ?                       {pdf책.zip|pdfå.zip}`,
    `  tied      utf-8                   pdf책.zip`,
    `  tied      utf-8 as legacy         pdfå.zip`,
    `  bytes                             $'pdf\xec\xb1\x85.zip'`,
    `clear       utf-8 as latin-1        회의록.hwp`,
  ]
  expect_catalog(["pdf책.zip", Text.from_latin1("회의록.hwp")], surveyed)
}
