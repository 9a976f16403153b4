// The command that drives the library. It exits with 0 if the set is ready, 1 if it needs
// correction, 2 if the arguments or a file can't be used, and 3 if the report can't be written.
import cli
import formalities { DrawingSet, Office }
import io
import system

// Checks a set of patent drawings against an office's rules and the written description.
data Options {
  office: cli.File,        // the office's rules, as JSON
  drawings: cli.File,      // the sheets and the described parts, as JSON
  description: cli.File?,  // the description's text, in UTF-8
  json: Bool,              // print the report as JSON
}

Options is cli.Cli {
  office as "OFFICE", drawings as "DRAWINGS", description as "--description FILE"
}

fn main() -> u8 {
  // A second text would replace the first, which would then go unchecked.
  options = cli.read<Options>("formalities", reject_repeats: true) catch e { return cli.report(e) }
  (office_json, set_json, text) = (
    io.read(options.office.path()),
    io.read(options.drawings.path()),
    options.description.map(file => io.read_text(file.path())),
  ) catch e {
    return stop(2, e.unquoted())
  }

  rules = Office.from_json(office_json) catch e { return stop(2, "{options.office.text()}: {e}") }
  set = DrawingSet.from_json(set_json, text) catch e {
    return stop(2, "{options.drawings.text()}: {e}")
  }

  report = formalities.check(rules, set)
  written = if options.json { report.as_json() } else { report.as_text() }
  io.write_stdout(written) catch e { return stop(3, "the report was lost: {e}") }
  if report.is_ready() { 0 } else { 1 }
}

fn stop(exit_code: u8, message: Str) -> u8 {
  io.report(exit_code, "formalities: {system.unquoted_line(message)}")
}
