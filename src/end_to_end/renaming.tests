// Applying and undoing a plan, with nothing to disturb the run.
import server/scenarios { CommandResult, read_file, run_command, write_file }
import ../main { expect_output, paths_on_disk, text_of, with_archive }
import ./plan { garbled_club, garbled_club_plan }

const corrected_plan: List<Text> = [
  `# Checked by hand.`,
  `$'2004 \xc3\x87\xc3\x90\xc2\xbb\xc3\xbd\xc3\x88\xc2\xb8' -> 2004 학생회`,
  `$'2004 \xc3\x87\xc3\x90\xc2\xbb\xc3\xbd\xc3\x88\xc2\xb8/\xc2\xbf\xc2\xb9\xc2\xbb\xc3\xaa\xc2\xbe\xc3\x88.xls' -> 2004 예산안.xls`,
  `$'2004 \xc3\x87\xc3\x90\xc2\xbb\xc3\xbd\xc3\x88\xc2\xb8/\xc3\x83\xc2\xa5.hwp' -> 책.hwp`,
  `$'2004 \xc3\x87\xc3\x90\xc2\xbb\xc3\xbd\xc3\x88\xc2\xb8/\xc2\xbb\xc3\xa7\xc3\x81\xc3\xb8' -> 사진`,
  `$'2004 \xc3\x87\xc3\x90\xc2\xbb\xc3\xbd\xc3\x88\xc2\xb8/\xc2\xbb\xc3\xa7\xc3\x81\xc3\xb8/\xe2\x94\x9c\xce\xb1\xe2\x94\xb4\xc2\xaa \x2704.jpg' -> 축제 '04.jpg`,
  "",
  `$'misc/\xc3\xa9.txt' -> 챕.txt`,
  `# doubtful $'misc/\xc3\x88\xc2\xb8\xc3\x80\xc3\x87\xc2\xb7\xc3\x8f_\xec\xb5\x9c\xec\xa2\x85.hwp' -> 회의록_최종.hwp`,
  `$'old/\xc3\xa5.hwp' -> 책.hwp`,
  `$'old/\xe1\x84\x80\xe1\x85\xa9\xe1\x86\xbc\xe1\x84\x8b\xe1\x85\xa3\xe1\x86\xa8.pdf' -> 공약.pdf`,
]

const renamed_club_catalog: List<Text> = [
  `clear       utf-8                   2004 학생회/`,
  `clear       utf-8                   2004 학생회/2004 예산안.xls`,
  `clear       ascii                   2004 학생회/index.html`,
  `clear       utf-8                   2004 학생회/사진/`,
  `clear       utf-8                   2004 학생회/사진/축제 '04.jpg`,
  `clear       utf-8                   2004 학생회/책.hwp`,
  `clear       utf-8                   2004 학생회/회의록.hwp`,
  `clear       ascii                   misc/`,
  `doubtful    utf-8                   misc/È¸ÀÇ·Ï_최종.hwp`,
  `  bytes                             $'misc/\xc3\x88\xc2\xb8\xc3\x80\xc3\x87\xc2\xb7\xc3\x8f_\xec\xb5\x9c\xec\xa2\x85.hwp'`,
  `doubtful    utf-8                   misc/챕.txt`,
  `  or        utf-8 as legacy         é.txt`,
  `  bytes                             $'misc/\xec\xb1\x95.txt'`,
  `clear       ascii                   old/`,
  `clear       utf-8                   old/공약.pdf`,
  `clear       utf-8                   old/책.hwp`,
]

test "a corrected plan is carried out, and can be undone" with scenarios {
  with_archive(garbled_club, () => {
    write_file("plan.txt", text_of(corrected_plan))
    expect_output("--apply plan.txt club", ["8 renamed, 0 already done, 0 failed"])
    expect_output("--table cp949 club", renamed_club_catalog)
    expect_output("--apply plan.txt club", ["0 renamed, 8 already done, 0 failed"])

    expect_output("--undo plan.txt club", ["8 renamed, 0 already done, 0 failed"])
    expect_output("--table cp949 --plan club", garbled_club_plan)
  })
}

test "web names are read, planned, renamed and given back" with scenarios {
  paths: List<[u8]> = [
    "%C8%B8%C0%C7%B7%CF.hwp",
    "%EC%98%88%EC%82%B0%EC%95%88%202004.xls",
    "%BB%E7%C1%F8/%E1%84%80%E1%85%A9%E1%86%BC%E1%84%8B%E1%85%A3%E1%86%A8.pdf",
    "%BB%E7%C1%F8/%C3%83%C3%A0%C3%81%C2%A6.jpg",
    "%BB%E7%C1%F8/C%CC%A7%C3%90%C2%BBy%CC%81E%CC%80%C2%B8.jpg",
    "%BB%E7%C1%F8/index.html",
  ]
  surveyed: List<Text> = [
    `clear       legacy, web             사진/`,
    `clear       ascii                   사진/index.html`,
    `clear       utf-8, split, web       사진/공약.pdf`,
    `clear       legacy as latin-1, web  사진/축제.jpg`,
    `clear       legacy as latin-1, mac, web  사진/학생회.jpg`,
    `clear       utf-8, web              예산안 2004.xls`,
    `clear       legacy, web             회의록.hwp`,
  ]
  plan: List<Text> = [
    `$'%BB%E7%C1%F8' -> 사진`,
    `$'%BB%E7%C1%F8/%E1%84%80%E1%85%A9%E1%86%BC%E1%84%8B%E1%85%A3%E1%86%A8.pdf' -> 공약.pdf`,
    `$'%BB%E7%C1%F8/%C3%83%C3%A0%C3%81%C2%A6.jpg' -> 축제.jpg`,
    `$'%BB%E7%C1%F8/C%CC%A7%C3%90%C2%BBy%CC%81E%CC%80%C2%B8.jpg' -> 학생회.jpg`,
    `$'%EC%98%88%EC%82%B0%EC%95%88%202004.xls' -> 예산안 2004.xls`,
    `$'%C8%B8%C0%C7%B7%CF.hwp' -> 회의록.hwp`,
  ]
  renamed: List<Text> = [
    `clear       utf-8                   사진/`,
    `clear       ascii                   사진/index.html`,
    `clear       utf-8                   사진/공약.pdf`,
    `clear       utf-8                   사진/축제.jpg`,
    `clear       utf-8                   사진/학생회.jpg`,
    `clear       utf-8                   예산안 2004.xls`,
    `clear       utf-8                   회의록.hwp`,
  ]
  with_archive(paths, () => {
    before = paths_on_disk()
    expect_output("--table cp949 club", surveyed)
    expect_output("--table cp949 --plan club", plan)

    write_file("plan.txt", text_of(plan))
    expect_output("--apply plan.txt club", ["6 renamed, 0 already done, 0 failed"])
    expect_output("--table cp949 club", renamed)

    expect_output("--undo plan.txt club", ["6 renamed, 0 already done, 0 failed"])
    expect paths_on_disk() == before
  })
}

test "a plan from Windows gives back old names, even one that can't be read" with scenarios {
  paths: List<[u8]> = ["학생회/회의록.hwp", "학생회/예산안.xls", "학생회/책.hwp", "학생회/명단"]
  saved: List<Text> = [
    "\u{feff}# Saved on Windows",
    `$'\xc7\xd0\xbb\xfd\xc8\xb8' -> 학생회`,
    `$'\xc7\xd0\xbb\xfd\xc8\xb8/\xc8\xb8\xc0\xc7\xb7\xcf.hwp' -> 회의록.hwp`,
    `$'\xc7\xd0\xbb\xfd\xc8\xb8/\xbf\xb9\xbb\xea\xbe\xc8.xls' -> 예산안.xls`,
    `$'\xc7\xd0\xbb\xfd\xc8\xb8/\xc3\xa5.hwp' -> 책.hwp`,
    `$'\xc7\xd0\xbb\xfd\xc8\xb8/\xb8\xed\xb4' -> 명단`,
  ]
  surveyed: List<Text> = [
    `clear       legacy                  학생회/`,
    `unreadable  ?                       학생회/\xb8\xed\xb4`,
    `  bytes                             $'\xc7\xd0\xbb\xfd\xc8\xb8/\xb8\xed\xb4'`,
    `clear       legacy                  학생회/예산안.xls`,
    `likely      legacy                  학생회/책.hwp`,
    `  or        utf-8                   å.hwp`,
    `  bytes                             $'\xc7\xd0\xbb\xfd\xc8\xb8/\xc3\xa5.hwp'`,
    `clear       legacy                  학생회/회의록.hwp`,
  ]
  plan: List<Text> = [
    `$'\xc7\xd0\xbb\xfd\xc8\xb8' -> 학생회`,
    `# unreadable $'\xc7\xd0\xbb\xfd\xc8\xb8/\xb8\xed\xb4'`,
    `$'\xc7\xd0\xbb\xfd\xc8\xb8/\xbf\xb9\xbb\xea\xbe\xc8.xls' -> 예산안.xls`,
    `$'\xc7\xd0\xbb\xfd\xc8\xb8/\xc3\xa5.hwp' -> 책.hwp`,
    `$'\xc7\xd0\xbb\xfd\xc8\xb8/\xc8\xb8\xc0\xc7\xb7\xcf.hwp' -> 회의록.hwp`,
  ]
  with_archive(paths, () => {
    write_file("plan.txt", saved.join("\r\n") + "\r\n")
    expect_output("--undo plan.txt club", ["5 renamed, 0 already done, 0 failed"])
    expect_output("--table cp949 club", surveyed)
    expect_output("--table cp949 --plan club", plan)
  })
}

test "each line is renamed, already done or failed, and the others go on" with scenarios {
  paths = ["A/one.txt", "A/2.txt", "b/3.txt", "c/x.txt", "4.txt", "kept.txt", "same.txt", "6.txt"]
  plan: List<Text> = [
    `$'a/1.txt' -> one.txt`,
    `$'a' -> A`,
    `$'a/2.txt' -> two.txt`,
    `$'b' -> c`,
    `$'b/3.txt' -> three.txt`,
    `$'4.txt' -> kept.txt`,
    `$'gone.txt' -> five.txt`,
    `$'same.txt' -> same.txt`,
    `$'6.txt' -> six -> 6.txt`,
  ]
  with_archive([], () => {
    for path in paths { write_file("club/{path}", path) }
    write_file("plan.txt", text_of(plan))
    expect run_command("--apply plan.txt club") == CommandResult {
      exit_code: 1,
      stdout: "2 renamed, 3 already done, 4 failed\n",
      stderr: text_of([
        "namesurvey: couldn't rename $'b': both names are there",
        "namesurvey: couldn't rename $'b/3.txt': both names of a folder above it are there",
        "namesurvey: couldn't rename $'4.txt': both names are there",
        "namesurvey: couldn't rename $'gone.txt': neither name is there",
      ]),
    }

    for path in paths {
      now = path.replace("A/2", "A/two").replace("6", "six -> 6")
      expect read_file("club/{now}") == path
    }

    // What an earlier run renamed is undone too.
    undone = run_command("--undo plan.txt club")
    expect undone.exit_code == 1 and undone.stdout == "4 renamed, 1 already done, 4 failed\n"
    for path in paths {
      expect read_file("club/" + path.replace("A/", "a/").replace("one", "1")) == path
    }
  })
}

test "a bad line stops the whole plan before anything is renamed" with scenarios {
  with_archive(["a.txt"], () => {
    write_file("other.txt", "other")
    write_file("plan.txt", "$'a.txt' -> b.txt\n# Not in my archive:\n$'../other.txt' -> c.txt\n")
    result = run_command(each("--apply", "--undo") + " plan.txt club")
    expect result.exit_code == 2 and result.stdout == ""
    expect result.stderr.starts_with("namesurvey: plan.txt: line 3: a part of OLD is ")
    expect paths_on_disk() == ["a.txt"] and read_file("other.txt") == "other"
  })
}

test "a plan is refused if one line needs the name that another gives up" with scenarios {
  with_archive(["a", "b"], () => {
    write_file("plan.txt", "$'a' -> b\n\n$'b' -> c\n")
    expect run_command("--apply plan.txt club") == CommandResult {
      exit_code: 2,
      stderr: "namesurvey: plan.txt: line 3: line 1 uses one of these names in the same folder\n",
    }

    expect paths_on_disk() == ["a", "b"]
  })
}

test "a plan that was cut short isn't applied, but can be undone" with scenarios {
  with_archive(["a.hwp", "b.hwp"], () => {
    write_file("cut.txt", "$'a.hwp' -> 예산안.hwp\n$'b.hwp' -> 회의")
    expect run_command("--apply cut.txt club") == CommandResult {
      exit_code: 2,
      stderr: "namesurvey: cut.txt: line 2: the line break is missing, so the plan may have been cut short\n",
    }

    expect paths_on_disk() == ["a.hwp", "b.hwp"]

    write_file("one.txt", "$'a.hwp' -> 예산안.hwp\n# The end")
    expect_output("--apply one.txt club", ["1 renamed, 0 already done, 0 failed"])
    expect_output("--undo cut.txt club", ["1 renamed, 1 already done, 0 failed"])
    expect paths_on_disk() == ["a.hwp", "b.hwp"]
  })
}

test "wherever a plan is cut, the whole plan undoes what was applied" with scenarios {
  with_archive(["a.hwp", "b"], () => {
    ending = each("\n", "\r\n")
    lines: List<Text> = ["\u{feff}# 계획", "$'a.hwp' -> 예산.hwp", " ", "$'b' -> c d"]
    whole = lines.map(line => line + ending).join("")
    write_file("whole", whole)
    for size in 0..=whole.size {
      write_file("cut", whole.bytes[..size])
      applied = run_command("--apply cut club")
      if applied.exit_code != 0 {
        expect applied.exit_code == 2 and paths_on_disk() == ["a.hwp", "b"]
      }

      expect run_command("--undo whole club").exit_code == 0
      expect paths_on_disk() == ["a.hwp", "b"]
    }
  })
}
