// The namesurvey command. Only this module, src/archive and src/renaming touch the outside world.
import cli
import io
import system
import ./archive
import ./catalog { Row }
import ./drafting
import ./escaping { quote_path }
import ./json_lines
import ./mapping { BadLine, Mapping, NoTwoByteCodes }
import ./plans { Direction, Plan }
import ./renaming { Attempt }
import ./survey { Entry }
import ./vocabulary { Vocabulary }

// The only change that's ever made to a file is a rename that replaces nothing.
claim never uses files except [
  files.read,
  io.Folder.open_to_edit,
  io.Folder.rename_new,
  io.Folder.sync,
]

// A rename stays in its folder, and is only made by --apply or --undo, once the whole plan is
// accepted.
claim before io.Folder.rename_new(_, from, to, _, into) {
  into is none
    and plans.is_fit(system.raw_name_bytes(from))
    and plans.is_fit(system.raw_name_bytes(to))
}

claim before io.Folder.rename_new(_, _, _, _, _) {
  plans.parse returned _ and any cli.read<Options>(_, _, _, _, _) returned options {
    options.apply is not none or options.undo is not none
  }
}

// Works out how each filename in an old Korean archive was encoded, and prints a catalog, or
// renames the files by a plan.
data Options {
  archive: cli.File,
  // the old encoding's mapping table, with lines such as 0xB0A1 0xAC00 (required for a survey)
  legacy_table: cli.File?,
  words: List<cli.File>,  // more familiar words, in UTF-8
  json: Bool,             // print a JSON object for each name, with all of its readings
  plan: Bool,             // print a plan of renames in place of the catalog
  apply: cli.File?,       // rename the files as PLAN says
  undo: cli.File?,        // give the files that PLAN renamed their old names back
}
  where [json, plan, apply is not none, undo is not none].count(is_given => is_given) <= 1,
    "give only one of --plan, --apply, --undo and --json"

Options is cli.Cli {
  archive as "FOLDER",
  legacy_table as "-t --table FILE",
  words as "-w --words FILE",
  apply as "--apply PLAN",
  undo as "--undo PLAN"
}

table Exit    | code: u8 {
  complete    | 0
  incomplete  | 1
  bad_input   | 2
  output_lost | 3
}

fn complain(message: Str) { Log.line("namesurvey: {system.unquoted_line(message)}") }

// Says where the gaps are, and returns the exit code.
fn report_gaps(gaps: [archive.Gap]) -> u8 {
  // A catalog that has a gap never counts as a success.
  claim (result == 0) == gaps.is_empty()
  claim complain.calls.size == gaps.size

  for gap in gaps {
    path = if gap.path.is_empty() { quote_path(".") } else { quote_path(gap.path) }
    complain("couldn't list all of {path}: {gap.reason}")
  }

  if gaps.is_empty() { Exit.complete.code } else { Exit.incomplete.code }
}

data BadInput { message: Text }

// A Reader can take its file from a pipe, as in `--table <(zcat cp949.gz)`.
fn read_input(file: cli.File) -> List<u8> { io.reader(file.path()).read_all() }

fn load_table(file: cli.File) -> Mapping {
  bytes = read_input(file)
  mapping.parse(bytes) catch e {
    fail BadInput {
      message: match e {
        BadLine(line) => "{file.text()}: line {line.number}: {line.problem.message}"
        NoTwoByteCodes(_) => "{file.text()}: the table has no two-byte codes"
      },
    }
  }
}

fn load_vocabulary(files: [cli.File]) -> Vocabulary {
  var words = vocabulary.built_in()
  for file in files {
    bytes = read_input(file)
    text = bytes.utf8() else fail BadInput { message: "{file.text()}: the words aren't UTF-8" }
    words.learn(text)
  }

  words
}

fn load_plan(file: cli.File, direction: Direction) -> Plan {
  bytes = read_input(file)
  plans.parse(bytes, direction) catch bad {
    fail BadInput { message: "{file.text()}: line {bad.line_number}: {bad.problem.message()}" }
  }
}

fn format_row(row: Row, entries: [Entry], as_json: Bool) -> Text {
  // The claims below call this too, so they wouldn't notice a row written with the wrong entry.
  claim if as_json { result == json_lines.format_row(row, entries[row.entry]) }
  claim if not as_json { result == catalog.format_row(row, entries[row.entry]) }

  entry = entries[row.entry]
  if as_json { json_lines.format_row(row, entry) } else { catalog.format_row(row, entry) }
}

fn print_rows(rows: [Row], entries: [Entry], as_json: Bool) {
  // Each row is printed once, in order, and nothing else is.
  claim if succeeds {
    io.printed() == rows.flat_map(row => format_row(row, entries, as_json).bytes)
  }

  io.with_stdout(add => for row in rows { add(format_row(row, entries, as_json)) })
}

fn print_plan(lines: [drafting.Line], entries: [Entry]) {
  claim if succeeds {
    io.printed() == lines.flat_map(line => drafting.format_line(line, entries).bytes)
  }

  io.with_stdout(add => for line in lines { add(drafting.format_line(line, entries)) })
}

// Surveys the archive, and prints a catalog or a plan.
fn run_survey(options: Options) -> u8 {
  // The survey never changes a file.
  claim never uses files except [files.read]

  // A run succeeds only if the listing had no gap.
  claim if succeeds and result == 0 {
    any archive.list(_) returned listing { listing.gaps.is_empty() }
  }

  // With or without gaps, what's printed is the catalog or the plan of all that was listed.
  claim if succeeds and result <= 1 {
    any archive.list(_) returned listing {
      any survey.survey(items, old_encoding, _) returned entries {
        rows = catalog.arrange(entries)
        items == listing.items
          and if options.plan {
            io.printed() == drafting.draft(rows, entries, old_encoding)
              .flat_map(line => drafting.format_line(line, entries).bytes)
          } else {
            io.printed() == rows.flat_map(row => format_row(row, entries, options.json).bytes)
          }
      }
    }
  }

  table_file = options.legacy_table else fail BadInput { message: "--table is needed (see --help)" }
  legacy = load_table(table_file)
  words = load_vocabulary(options.words)
  listing = archive.list(options.archive.path())
  entries = survey.survey(listing.items, legacy, words)
  rows = catalog.arrange(entries)
  if options.plan {
    print_plan(drafting.draft(rows, entries, legacy), entries) catch e {
      complain("the plan is incomplete: {e}")
      return Exit.output_lost.code
    }
  } else {
    print_rows(rows, entries, options.json) catch e {
      complain("the catalog is incomplete: {e}")
      return Exit.output_lost.code
    }
  }

  report_gaps(listing.gaps)
}

// Says which lines failed, prints the counts, and returns the exit code.
fn report_attempts(attempts: [Attempt]) -> u8 {
  // A run in which a line failed never counts as a success.
  claim if result == 0 {
    every attempt in attempts { attempt.outcome is not :failed(_) }
  }

  for attempt in attempts {
    :failed(obstacle) = attempt.outcome else continue
    path = quote_path(attempt.rename.item.path())
    complain("couldn't rename {path}: {obstacle.message()}")
  }

  renamed = attempts.count(attempt => attempt.outcome is :renamed)
  done = attempts.count(attempt => attempt.outcome is :already_done)
  failed = attempts.count(attempt => attempt.outcome is :failed(_))
  io.with_stdout(add => add("{renamed} renamed, {done} already done, {failed} failed\n")) catch e {
    complain("the counts were lost: {e}")
    return Exit.output_lost.code
  }

  if failed == 0 { Exit.complete.code } else { Exit.incomplete.code }
}

// Applies or undoes the plan in `file`.
fn run_renaming(file: cli.File, direction: Direction, folder: Path) -> u8 {
  plan = load_plan(file, direction)
  report_attempts(renaming.carry_out(plan, direction, folder))
}

fn main() -> u8 {
  // Apart from --help and the like, the command succeeds only if a run did.
  claim if result == 0 {
    run_survey returned 0 or run_renaming returned 0 or cli.report called
  }

  // Without --apply or --undo, that's a survey.
  claim before run_renaming(_, _, _) {
    any cli.read<Options>(_, _, _, _, _) returned options {
      options.apply is not none or options.undo is not none
    }
  }

  options = cli.read<Options>("namesurvey", reject_repeats: true) catch e { return cli.report(e) }
  {
    if options.apply is some(file) { return run_renaming(file, :apply, options.archive.path()) }
    if options.undo is some(file) { return run_renaming(file, :undo, options.archive.path()) }
    run_survey(options)
  } catch e {
    match e {
      BadInput(bad) => complain(bad.message)
      io.Error(unread) => complain("{unread}")
    }

    Exit.bad_input.code
  }
}
