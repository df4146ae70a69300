import ./escaping { escape_bytes, escape_text }
import ./samples { utf8 }

test is_fit {
  "a"             => true
  "..."           => true
  " "             => true
  "가".repeat(85) => true
  "a".repeat(256) => false
  ""              => false
  "."             => false
  ".."            => false
  "a/b"           => false
  "a\0"           => false
}

fn renames_in(file: [u8]) -> List<(Int, List<u8>, List<u8>)> {
  parse(file, :apply).renames
    .map(rename => (rename.line_number, rename.item.path(), rename.new_name))
}

test "comments and blank lines are skipped, but counted" {
  ending = each("\n", "\r\n")
  file = concat(["\u{feff}# ", [0xff], ending, ending, " \t", ending, "$'a/b' -> c", ending])
  expect renames_in(file) == [(4, utf8("a/b"), utf8("c"))]
  expect renames_in("").is_empty()
}

test "a last line needs its line feed to be applied, unless it's blank or a comment" {
  cut = each("$'b' -> c", "$'b' -> c\r", "$'b")
  expect parse("$'a' -> z\n{cut}", :apply) fails BadPlan { line_number: 2, problem: :unfinished }
  expect parse("a\n{cut}", :apply) fails BadPlan { line_number: 1, problem: :malformed }
  expect renames_in("$'a' -> z\n" + each("", " \t", "\r", "# The end")).size == 1
  expect parse("$'a' -> z\n$'b' -> c", :undo).renames.size == 2
}

test "all that follows the first arrow is the new name" {
  name = each("six -> 6.txt", "$'a' -> b", " a ", "# a", "...")
  expect renames_in("$'1 -> 2' -> {name}\n") == [(1, utf8("1 -> 2"), utf8(name))]
}

test "any fit names can be written in a plan, and are read back" (bytes: List<u8>, text: Text) {
  file = "$'a/{escape_bytes(bytes)}' -> {escape_text(text)}\n"
  if bytes.split('/').all(name => is_fit(name)) and is_fit(text) {
    expect renames_in(file) == [(1, concat(["a/", bytes]), utf8(text))]
  } else {
    expect parse(file, :apply) fails BadPlan { line_number: 1, problem: :unfit_old | :unfit_new }
  }
}

test "a line of another form is refused" {
  line = each(
    "a -> b",
    "$'a'",
    "$'a' ->",
    "$'a'-> b",
    " $'a' -> b",
    " # a",
    "$'a -> b",
    "$'a'b' -> c",
    "doubtful $'a' -> b",
    "$'é' -> b",
    `$'a\n' -> b`,
    `$'a' -> b\c`,
    "$'a' -> b\rc",
    "$'a' -> b\0",
  )
  expect parse("$'x' -> y\n{line}\n", :apply) fails BadPlan { line_number: 2, problem: :malformed }
}

test "a line that isn't UTF-8 is refused" {
  file = concat(["$'a' -> ", [0xc8, 0xb8, 0xc0], "\n"])
  expect parse(file, :apply) fails BadPlan { problem: :malformed, .. }
}

test "an unfit name is refused, however it's spelled" {
  path = each(
    "",
    "/a",
    "a/",
    "a//b",
    ".",
    "./a",
    "../a",
    "a/..",
    `\x2e\x2e\x2fa`,
    `a\x00`,
    "a".repeat(256) + "/b",
  )
  expect parse("$'{path}' -> b\n", :apply) fails BadPlan { line_number: 1, problem: :unfit_old }

  name = each("", ".", "..", "../a", "a/b", `a\u{2f}b`, `\u{2e}`, `a\u{00}`, "가".repeat(86))
  expect parse("$'a' -> {name}\n", :apply) fails BadPlan { line_number: 1, problem: :unfit_new }
}

test "two lines can't use one name in one folder, as old or as new" {
  line = each("$'d/a' -> b", "$'d/a' -> c", "$'d/c' -> b", "$'d/b' -> c", `$'d/c' -> \u{61}`)
  expect parse("$'d/a' -> b\n$'d' -> e\n{line}\n", :apply) fails BadPlan {
    line_number: 3,
    problem: :shares_name(1),
  }
}

test "they can in two folders, or if the names only look the same" {
  lines = ["$'a' -> a", "$'a/a' -> é", "$'b/a' -> é", "$'b/c' -> e\u{301}", "$'b/A' -> É"]
  expect parse(lines.join("\n") + "\n", :apply).renames.size == 5
}
