// The namesurvey command. Only this module and src/archive touch the outside world.
import cli
import io
import system
import ./archive
import ./escaping { escape_bytes }

// Works out how each filename in an old Korean archive was encoded, and prints a catalog.
data Options { archive: cli.File }

Options is cli.Cli { archive as "FOLDER" }

table Exit    | code: u8 {
  complete    | 0
  incomplete  | 1
  bad_input   | 2
  output_lost | 3
}

fn report(exit: Exit, message: Str) -> u8 {
  io.report(exit.code, "namesurvey: {system.unquoted_line(message)}")
}

fn report_gaps(gaps: [archive.Gap]) -> u8 {
  // A catalog that has a gap never counts as a success.
  claim (result == 0) == gaps.is_empty()

  for gap in gaps {
    _ = report(:incomplete, "couldn't list all of $'{escape_bytes(gap.path)}': {gap.reason}")
  }

  if gaps.is_empty() { Exit.complete.code } else { Exit.incomplete.code }
}

fn main() -> u8 {
  options = cli.read<Options>("namesurvey") catch e { return cli.report(e) }
  listing = archive.list(options.archive.path()) catch e { return report(:bad_input, "{e}") }
  io.with_stdout(
    add => for item in listing.items { add("{escape_bytes(item.path())}\n") }
  ) catch e {
    return report(:output_lost, "the catalog is incomplete: {e}")
  }

  report_gaps(listing.gaps)
}
