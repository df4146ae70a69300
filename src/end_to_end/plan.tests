// What --plan prints.
import server/scenarios
import ../garbling { on_mac }
import ../main { expect_output, paths_on_disk, with_archive }

pub const garbled_club: List<[u8]> = [
  "2004 ÇÐ»ýÈ¸/¿¹»ê¾È.xls",
  "2004 ÇÐ»ýÈ¸/»çÁø/├α┴ª '04.jpg",
  "2004 ÇÐ»ýÈ¸/회의록.hwp",
  "2004 ÇÐ»ýÈ¸/Ã¥.hwp",
  "2004 ÇÐ»ýÈ¸/index.html",
  "misc/é.txt",
  "misc/È¸ÀÇ·Ï_최종.hwp",
  "old/å.hwp",
  on_mac("old/공약.pdf"),
]

pub const garbled_club_plan: List<Text> = [
  `$'2004 \xc3\x87\xc3\x90\xc2\xbb\xc3\xbd\xc3\x88\xc2\xb8' -> 2004 학생회`,
  `$'2004 \xc3\x87\xc3\x90\xc2\xbb\xc3\xbd\xc3\x88\xc2\xb8/\xc2\xbb\xc3\xa7\xc3\x81\xc3\xb8' -> 사진`,
  `$'2004 \xc3\x87\xc3\x90\xc2\xbb\xc3\xbd\xc3\x88\xc2\xb8/\xc2\xbb\xc3\xa7\xc3\x81\xc3\xb8/\xe2\x94\x9c\xce\xb1\xe2\x94\xb4\xc2\xaa \x2704.jpg' -> 축제 '04.jpg`,
  `$'2004 \xc3\x87\xc3\x90\xc2\xbb\xc3\xbd\xc3\x88\xc2\xb8/\xc2\xbf\xc2\xb9\xc2\xbb\xc3\xaa\xc2\xbe\xc3\x88.xls' -> 예산안.xls`,
  `$'2004 \xc3\x87\xc3\x90\xc2\xbb\xc3\xbd\xc3\x88\xc2\xb8/\xc3\x83\xc2\xa5.hwp' -> 책.hwp`,
  `# ambiguous $'misc/\xc3\xa9.txt' -> é.txt`,
  `# ambiguous $'misc/\xc3\xa9.txt' -> 챕.txt`,
  `# doubtful $'misc/\xc3\x88\xc2\xb8\xc3\x80\xc3\x87\xc2\xb7\xc3\x8f_\xec\xb5\x9c\xec\xa2\x85.hwp' -> È¸ÀÇ·Ï_최종.hwp`,
  `$'old/\xe1\x84\x80\xe1\x85\xa9\xe1\x86\xbc\xe1\x84\x8b\xe1\x85\xa3\xe1\x86\xa8.pdf' -> 공약.pdf`,
  `# doubtful $'old/\xc3\xa5.hwp' -> 책.hwp`,
  `# doubtful $'old/\xc3\xa5.hwp' -> å.hwp`,
]

test "a plan has a line for each sure name, and comments for the others" with scenarios {
  with_archive(garbled_club, () => {
    before = paths_on_disk()
    expect_output("--table cp949 --plan club", garbled_club_plan)
    expect paths_on_disk() == before
  })
}

test "a name that's taken gets a number, which may make it unfit" with scenarios {
  long = "x".repeat(243)
  paths: List<[u8]> = [
    "회의록.hwp",
    "È¸ÀÇ·Ï.hwp",
    "╚╕└╟╖╧.hwp",
    "È¸ÀÇ·Ï (2).hwp",
    "¿¹»ê¾È",
    "┐╣╗Ω╛╚",
    "2011.05 축제/a.txt",
    "2011.05 ÃàÁ¦/a.txt",
    "»çÁø\\1.jpg",
    "{long}사진.jpg",
    "{long}»çÁø.jpg",
  ]
  plan: List<Text> = [
    `$'2011.05 \xc3\x83\xc3\xa0\xc3\x81\xc2\xa6' -> 2011.05 축제 (2)`,
    `# unfit $'` + long + `\xc2\xbb\xc3\xa7\xc3\x81\xc3\xb8.jpg' -> ` + long + "사진 (2).jpg",
    `$'\xc2\xbb\xc3\xa7\xc3\x81\xc3\xb8\x5c1.jpg' -> 사진\u{5c}1.jpg`,
    `$'\xc2\xbf\xc2\xb9\xc2\xbb\xc3\xaa\xc2\xbe\xc3\x88' -> 예산안`,
    `$'\xe2\x94\x90\xe2\x95\xa3\xe2\x95\x97\xce\xa9\xe2\x95\x9b\xe2\x95\x9a' -> 예산안 (2)`,
    `$'\xc3\x88\xc2\xb8\xc3\x80\xc3\x87\xc2\xb7\xc3\x8f (2).hwp' -> 회의록 (2).hwp`,
    `$'\xc3\x88\xc2\xb8\xc3\x80\xc3\x87\xc2\xb7\xc3\x8f.hwp' -> 회의록 (3).hwp`,
    `$'\xe2\x95\x9a\xe2\x95\x95\xe2\x94\x94\xe2\x95\x9f\xe2\x95\x96\xe2\x95\xa7.hwp' -> 회의록 (4).hwp`,
  ]
  with_archive(paths, () => expect_output("--table cp949 --plan club", plan))
}

test "a web name's slash makes it unfit, and its control characters are escaped" with scenarios {
  plan: List<Text> = [
    `# unfit $'..%2F%C8%B8%C0%C7' -> ..\u{2f}회의`,
    `$'%BF%B9%BB%EA%0A%1B.xls' -> 예산\u{0a}\u{1b}.xls`,
  ]
  with_archive(["..%2F%C8%B8%C0%C7", "%BF%B9%BB%EA%0A%1B.xls"], () => {
    expect_output("--table cp949 --plan club", plan)
  })
}

test "UTF-8 that's clear as the old encoding is only a comment in the plan" with scenarios {
  paths: List<[u8]> = [
    "°¨».hwp",
    "Â´Ã§Â¼Â±.hwp",
    "\u{fffd}".repeat(4) + ".hwp",
    "%C8%B8%C0%C7%B7%CF_%EC%B5%9C%EC%A2%85.hwp",
    "¿¹»ê¾È.xls",
  ]
  surveyed: List<Text> = [
    `clear       legacy                  占쏙옙占쏙옙.hwp`,
    `clear       legacy as latin-1       예산안.xls`,
    `clear       legacy                  째짢쨩.hwp`,
    `clear       legacy as latin-1       쨈챌쩌짹.hwp`,
    "clear       legacy, web             회의록_\u{f9e4}쒖쥌.hwp",
  ]
  plan: List<Text> = [
    `# check $'\xef\xbf\xbd\xef\xbf\xbd\xef\xbf\xbd\xef\xbf\xbd.hwp' -> 占쏙옙占쏙옙.hwp`,
    `$'\xc2\xbf\xc2\xb9\xc2\xbb\xc3\xaa\xc2\xbe\xc3\x88.xls' -> 예산안.xls`,
    `# check $'\xc2\xb0\xc2\xa8\xc2\xbb.hwp' -> 째짢쨩.hwp`,
    `# check $'\xc3\x82\xc2\xb4\xc3\x83\xc2\xa7\xc3\x82\xc2\xbc\xc3\x82\xc2\xb1.hwp' -> 쨈챌쩌짹.hwp`,
    "# check $'%C8%B8%C0%C7%B7%CF_%EC%B5%9C%EC%A2%85.hwp' -> 회의록_\u{f9e4}쒖쥌.hwp",
  ]
  with_archive(paths, () => {
    expect_output("--table cp949 club", surveyed)
    expect_output("--table cp949 --plan club", plan)
  })
}

test "a true name may be held back too, but not its contents or its twin" with scenarios {
  paths: List<[u8]> = [
    "È¸Ä¢.hwp",
    "È¸Ä¢ È¸Ä¢.hwp",
    "È¸Ä¢È¸ÀÇ·Ï.hwp",
    "È«Ã¢È£/¿¹»ê¾È.xls",
    "È«Ã¢È£.hwp",
    "í™\u{8d}ì°½í˜¸.hwp",
  ]
  plan: List<Text> = [
    `# check $'\xc3\x88\xc2\xab\xc3\x83\xc2\xa2\xc3\x88\xc2\xa3' -> 홍창호`,
    `$'\xc3\x88\xc2\xab\xc3\x83\xc2\xa2\xc3\x88\xc2\xa3/\xc2\xbf\xc2\xb9\xc2\xbb\xc3\xaa\xc2\xbe\xc3\x88.xls' -> 예산안.xls`,
    `# check $'\xc3\x88\xc2\xab\xc3\x83\xc2\xa2\xc3\x88\xc2\xa3.hwp' -> 홍창호.hwp`,
    `$'\xc3\xad\xe2\x84\xa2\xc2\x8d\xc3\xac\xc2\xb0\xc2\xbd\xc3\xad\xcb\x9c\xc2\xb8.hwp' -> 홍창호.hwp`,
    `$'\xc3\x88\xc2\xb8\xc3\x84\xc2\xa2 \xc3\x88\xc2\xb8\xc3\x84\xc2\xa2.hwp' -> 회칙 회칙.hwp`,
    `$'\xc3\x88\xc2\xb8\xc3\x84\xc2\xa2.hwp' -> 회칙.hwp`,
    `$'\xc3\x88\xc2\xb8\xc3\x84\xc2\xa2\xc3\x88\xc2\xb8\xc3\x80\xc3\x87\xc2\xb7\xc3\x8f.hwp' -> 회칙회의록.hwp`,
  ]
  with_archive(paths, () => expect_output("--table cp949 --plan club", plan))
}
