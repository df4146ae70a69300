// What the catalog says of each kind of name.
import server/scenarios { run_command, write_file }
import ../garbling { on_mac }
import ../main { expect_catalog, expect_output, with_archive }
import ../samples { in_cp949 }

test "names are read from their raw bytes, with help from their siblings" with scenarios {
  expect_catalog(
    [in_cp949("학생회/예산.xls"), in_cp949("학생회/책.hwp")],
    [
      `clear       legacy                  학생회/`,
      `clear       legacy                  학생회/예산.xls`,
      `likely      legacy                  학생회/책.hwp`,
      `  or        utf-8                   å.hwp`,
      `  bytes                             $'\xc7\xd0\xbb\xfd\xc8\xb8/\xc3\xa5.hwp'`,
    ],
  )
}

test "a garbled name is traced back after a Mac has split its accents" with scenarios {
  expect_catalog([on_mac("È¸ÀÇ·Ï.hwp")], ["clear       legacy as latin-1, mac  회의록.hwp"])
}

test "a garbled folder from a Mac is traced back too" with scenarios {
  expect_catalog(
    [on_mac("ÇÐ»ýÈ¸/¿¹»ê¾È.xls")],
    [
      "clear       legacy as latin-1, mac  학생회/",
      "clear       legacy as latin-1, mac  학생회/예산안.xls",
    ],
  )
}

test "a name from a Mac may have been mistaken for Windows-1252 or CP437" with scenarios {
  expect_catalog(
    [on_mac("ê³µì—° ìˆœì„œ.txt"), on_mac("φòÖ∞â¥φÜî.hwp")],
    [
      "clear       utf-8 as windows-1252, mac  공연 순서.txt",
      "clear       utf-8 as cp437, mac     학생회.hwp",
    ],
  )
}

test "a name may have been on a Mac both before and after it was garbled" with scenarios {
  expect_catalog(
    [on_mac("á„’á…¡á†¨á„‰á…¢á†¼á„’á…¬.hwp")],
    ["clear       utf-8 as windows-1252, split, mac  학생회.hwp"],
  )
}

test "a garbled name and its copy from a Mac stay two entries" with scenarios {
  expect_catalog(
    [on_mac("È¸ÀÇ·Ï.hwp"), "È¸ÀÇ·Ï.hwp"],
    [
      `clear       legacy as latin-1, mac  회의록.hwp`,
      `  bytes                             $'E\xcc\x80\xc2\xb8A\xcc\x80C\xcc\xa7\xc2\xb7I\xcc\x88.hwp'`,
      `clear       legacy as latin-1       회의록.hwp`,
      `  bytes                             $'\xc3\x88\xc2\xb8\xc3\x80\xc3\x87\xc2\xb7\xc3\x8f.hwp'`,
    ],
  )
}

test "garbled siblings from a Mac settle a doubtful one" with scenarios {
  expect_catalog(
    [on_mac("Ã¥.hwp"), on_mac("¿¹»ê¾È.xls"), on_mac("È¸ÀÇ·Ï.hwp")],
    [
      "clear       legacy as latin-1, mac  예산안.xls",
      "likely      legacy as latin-1, mac  책.hwp",
      "  or        utf-8                   A\u{303}¥.hwp",
      "  or        utf-8 as latin-1, mac   å.hwp",
      `  bytes                             $'A\xcc\x83\xc2\xa5.hwp'`,
      "clear       legacy as latin-1, mac  회의록.hwp",
    ],
  )
}

test "a Mac's names that were never garbled stay clear as UTF-8" with scenarios {
  expect_catalog(
    [on_mac("café.jpg"), on_mac("공연.jpg"), on_mac("È¸ÀÇ·Ï.hwp")],
    [
      "clear       utf-8                   cafe\u{301}.jpg",
      "clear       utf-8, split            공연.jpg",
      "clear       legacy as latin-1, mac  회의록.hwp",
    ],
  )
}

test "a garbled name that someone added Korean to is doubtful" with scenarios {
  expect_catalog(
    ["È¸ÀÇ·Ï_최종.hwp"],
    [
      `doubtful    utf-8                   È¸ÀÇ·Ï_최종.hwp`,
      `  bytes                             $'\xc3\x88\xc2\xb8\xc3\x80\xc3\x87\xc2\xb7\xc3\x8f_\xec\xb5\x9c\xec\xa2\x85.hwp'`,
    ],
  )
}

test "a name that was cut and then garbled is doubtful, even among UTF-8 names" with scenarios {
  expect_catalog(
    ["ÇÐ»ýÈ.hwp", "예산안.xls", "회의록.hwp"],
    [
      `doubtful    utf-8                   ÇÐ»ýÈ.hwp`,
      `  bytes                             $'\xc3\x87\xc3\x90\xc2\xbb\xc3\xbd\xc3\x88.hwp'`,
      `clear       utf-8                   예산안.xls`,
      `clear       utf-8                   회의록.hwp`,
    ],
  )
}

test "three Western characters are gibberish, but two or a row of symbols aren't" with scenarios {
  expect_catalog(
    ["ìƒˆí„°_최종.zip", "È¸À.hwp", "größe.txt", "■■■ 예산안.xls"],
    [
      `clear       utf-8                   größe.txt`,
      `doubtful    utf-8                   È¸À.hwp`,
      `  bytes                             $'\xc3\x88\xc2\xb8\xc3\x80.hwp'`,
      `doubtful    utf-8                   ìƒˆí„°_최종.zip`,
      `  bytes                             $'\xc3\xac\xc6\x92\xcb\x86\xc3\xad\xe2\x80\x9e\xc2\xb0_\xec\xb5\x9c\xec\xa2\x85.zip'`,
      `clear       utf-8                   ■■■ 예산안.xls`,
    ],
  )
}

test "a listed word isn't gibberish" with scenarios {
  with_archive(["ΣΦΩ 회의록.hwp", "ΓΘΣ 회의록.hwp"], () => {
    write_file("words", "ΣΦΩ\n")
    expect_output("--words words --table cp949 club", [
      `doubtful    utf-8                   ΓΘΣ 회의록.hwp`,
      `  bytes                             $'\xce\x93\xce\x98\xce\xa3 \xed\x9a\x8c\xec\x9d\x98\xeb\xa1\x9d.hwp'`,
      `clear       utf-8                   ΣΦΩ 회의록.hwp`,
    ])
  })
}

test "a short garbled name from a Mac doesn't pass for a Latin one" with scenarios {
  expect_catalog(
    [on_mac("ÇãÈñ.jpg"), on_mac("café.jpg")],
    [
      "clear       utf-8                   cafe\u{301}.jpg",
      "clear       legacy as latin-1, mac  허희.jpg",
    ],
  )
}

test "gibberish from a Mac is doubtful, and is shown with its accents split" with scenarios {
  expect_catalog(
    [on_mac("ÇÐ»ýÈ.hwp")],
    [
      "doubtful    utf-8                   C\u{327}Ð»y\u{301}E\u{300}.hwp",
      `  bytes                             $'C\xcc\xa7\xc3\x90\xc2\xbby\xcc\x81E\xcc\x80.hwp'`,
    ],
  )
}

test "an intact sign ties with the syllable that has its bytes" with scenarios {
  expect_catalog(
    ["© 2009.jpg"],
    [
      `ambiguous   ?                       {© 2009.jpg|짤 2009.jpg}`,
      `  tied      utf-8                   © 2009.jpg`,
      `  tied      legacy                  짤 2009.jpg`,
      `  bytes                             $'\xc2\xa9 2009.jpg'`,
    ],
  )
}

test "an intact sign is likely among UTF-8 names" with scenarios {
  expect_catalog(
    ["© 2009.jpg", "½.txt", "예산안.xls", "회의록.hwp"],
    [
      `likely      utf-8                   © 2009.jpg`,
      `  or        legacy                  짤 2009.jpg`,
      `  bytes                             $'\xc2\xa9 2009.jpg'`,
      `likely      utf-8                   ½.txt`,
      `  or        legacy                  쩍.txt`,
      `  bytes                             $'\xc2\xbd.txt'`,
      `clear       utf-8                   예산안.xls`,
      `clear       utf-8                   회의록.hwp`,
    ],
  )
}

test "the user's words can settle a name" with scenarios {
  with_archive([in_cp949("챕챕")], () => {
    write_file("words", "챕챕\n")
    expect run_command("-t cp949 club").stdout.starts_with("ambiguous")
    expect_output("-t cp949 -w words club", ["clear       legacy                  챕챕"])
  })
}

test "a sibling that was mistaken for Latin-1 leaves an intact name ambiguous" with scenarios {
  surveyed: List<Text> = [
    `ambiguous   ?                       {pdf책.zip|pdfå.zip}`,
    `  tied      utf-8                   pdf책.zip`,
    `  tied      utf-8 as legacy         pdfå.zip`,
    `  bytes                             $'pdf\xec\xb1\x85.zip'`,
    `clear       utf-8 as latin-1        회의록.hwp`,
  ]
  expect_catalog(["pdf책.zip", Text.from_latin1("회의록.hwp")], surveyed)
}

test "other names with a % stay as they are, as does a web name with no reading" with scenarios {
  paths: List<[u8]> = [
    "100%.txt",
    "my%20%20notes.txt",
    "20%ACE.txt",
    "%C8%B8%C0.hwp",
    "%C8%B8_최종.hwp",
    "%25C8%25B8.hwp",
    "%BF%B9%BB%EA%BE%C8.xls",
  ]
  surveyed: List<Text> = [
    `clear       ascii                   %25C8%25B8.hwp`,
    `clear       ascii                   %C8%B8%C0.hwp`,
    `clear       utf-8                   %C8%B8_최종.hwp`,
    `clear       ascii                   100%.txt`,
    `clear       ascii                   20%ACE.txt`,
    `clear       ascii                   my%20%20notes.txt`,
    `clear       legacy, web             예산안.xls`,
  ]
  expect_catalog(paths, surveyed)
}

test "web names give and get support, and may be doubtful or ambiguous" with scenarios {
  paths: List<[u8]> = [
    "a/%C8%B8%C0%C7%B7%CF.hwp",
    "a/%BF%B9%BB%EA%BE%C8.xls",
    "a/å.hwp",
    "b/%C8%B8%C0%C7%B7%CF.hwp",
    "b/%BF%B9%BB%EA%BE%C8.xls",
    "b/%C3%A5.hwp",
    "c/%C3%A5.hwp",
    "d/%C3%A9.txt",
  ]
  surveyed: List<Text> = [
    `clear       ascii                   a/`,
    `clear       legacy, web             a/예산안.xls`,
    `likely      legacy                  a/책.hwp`,
    `  or        utf-8                   å.hwp`,
    `  bytes                             $'a/\xc3\xa5.hwp'`,
    `clear       legacy, web             a/회의록.hwp`,
    `clear       ascii                   b/`,
    `clear       legacy, web             b/예산안.xls`,
    `likely      legacy, web             b/책.hwp`,
    `  or        utf-8, web              å.hwp`,
    `  bytes                             $'b/%C3%A5.hwp'`,
    `clear       legacy, web             b/회의록.hwp`,
    `clear       ascii                   c/`,
    `doubtful    legacy, web             c/책.hwp`,
    `  or        utf-8, web              å.hwp`,
    `  bytes                             $'c/%C3%A5.hwp'`,
    `clear       ascii                   d/`,
    `ambiguous   ?                       d/{é.txt|챕.txt}`,
    `  tied      utf-8, web              é.txt`,
    `  tied      legacy, web             챕.txt`,
    `  bytes                             $'d/%C3%A9.txt'`,
  ]
  plan: List<Text> = [
    `$'a/%BF%B9%BB%EA%BE%C8.xls' -> 예산안.xls`,
    `$'a/\xc3\xa5.hwp' -> 책.hwp`,
    `$'a/%C8%B8%C0%C7%B7%CF.hwp' -> 회의록.hwp`,
    `$'b/%BF%B9%BB%EA%BE%C8.xls' -> 예산안.xls`,
    `$'b/%C3%A5.hwp' -> 책.hwp`,
    `$'b/%C8%B8%C0%C7%B7%CF.hwp' -> 회의록.hwp`,
    `# doubtful $'c/%C3%A5.hwp' -> 책.hwp`,
    `# doubtful $'c/%C3%A5.hwp' -> å.hwp`,
    `# ambiguous $'d/%C3%A9.txt' -> é.txt`,
    `# ambiguous $'d/%C3%A9.txt' -> 챕.txt`,
  ]
  with_archive(paths, () => {
    expect_output("--table cp949 club", surveyed)
    expect_output("--table cp949 --plan club", plan)
  })
}

test "below an ambiguous folder, keyboard letters are joined, but ㅋㅋㅠㅠ isn't" with scenarios {
  expect_catalog(
    ["a/é/ㅎㅚㅇㅢㄹㅗㄱ.hwp", "a/é/ㅋㅋㅠㅠ.jpg"],
    [
      `clear       ascii                   a/`,
      `ambiguous   ?                       a/{é|챕}/`,
      `  tied      utf-8                   é`,
      `  tied      legacy                  챕`,
      `  bytes                             $'a/\xc3\xa9'`,
      `clear       utf-8                   a/{é|챕}/ㅋㅋㅠㅠ.jpg`,
      `clear       utf-8, split            a/{é|챕}/회의록.hwp`,
    ],
  )
}

test "JSON marks twins, and gives each reading's support" with scenarios {
  objects: List<Text> = [
    `{"path":"a","raw_path":"a","kind":"folder",`
      + `"confidence":"clear","has_twin":false,"readings":[`
      + `{"text":"a","is_best":true,"score":0,"support":0,"encoding":"utf-8"}]}`,
    `{"path":"a/책","raw_path":"a/%C3%A5","kind":"file",`
      + `"confidence":"likely","has_twin":false,"readings":[`
      + `{"text":"å","is_best":false,"score":-10,"support":0,"encoding":"utf-8"},`
      + `{"text":"책","is_best":true,"score":-6,"support":2,"encoding":"legacy"}]}`,
    `{"path":"a/회의","raw_path":"a/%25C8%25B8%25C0%25C7","kind":"file",`
      + `"confidence":"clear","has_twin":true,"readings":[`
      + `{"text":"회의","is_best":true,"score":-6,"support":5,"encoding":"legacy","web":true}]}`,
    `{"path":"a/회의","raw_path":"a/%C3%88%C2%B8%C3%80%C3%87","kind":"file",`
      + `"confidence":"clear","has_twin":true,"readings":[`
      + `{"text":"È¸ÀÇ","is_best":false,"score":-50,"support":0,"encoding":"utf-8"},`
      + `{"text":"회의","is_best":true,"score":-12,"support":5,"encoding":"legacy",`
      + `"mistaken_for":"latin-1"}]}`,
  ]
  with_archive(["a/%C8%B8%C0%C7", "a/È¸ÀÇ", "a/å"], () => {
    expect_output("--table cp949 --json club", objects)
  })
}
