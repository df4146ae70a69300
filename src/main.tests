// The setup for the tests in end_to_end/, which run the real main on a simulated machine.
import io
import server/scenarios { CommandResult, run_command, write_file }
import ./samples { table_file }

// Runs a scene on a machine that has the table cp949, and an empty file at each of these paths,
// below the folder club.
pub fn with_archive(paths: [[u8]], scene: fn()) {
  scenarios.run(main, autostart: false, () => {
    write_file("cp949", table_file)
    for path in paths { write_file("club/{system.decode_file_name(path)}", "") }
    scene()
  })
}

pub fn text_of(lines: [Text]) -> Text { lines.map(line => "{line}\n").join("") }

// Expects a command to succeed, and to print just these lines.
pub fn expect_output(arguments: Str, lines: [Text]) {
  expect run_command(arguments) == CommandResult { stdout: text_of(lines) }
}

pub fn expect_catalog(paths: [[u8]], lines: [Text]) {
  with_archive(paths, () => expect_output("--table cp949 club", lines))
}

// The archive's paths, as the catalog writes those that are plain ASCII.
pub fn paths_on_disk() -> List<Text> {
  io.walk("club", _ => true).map(entry => {
    if entry.stat.kind is :folder { "{entry.name}/" } else { entry.name }
  })
}
