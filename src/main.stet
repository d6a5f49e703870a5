// The command: reads a frequency table, and prints or saves its worked sheet.
import cli
import io
import system
import ./problem
import ./sections { Section }
import ./sheet

// Draws the worked graphs of a frequency table, read from FILE or from standard input, as SVG.
data Options {
  file: cli.File?,
  out: cli.File?,       // save to this file in place of printing
  only: List<Section>,  // keep just this section
  text: Bool,           // write just the working, as plain text
}

Options is cli.Cli { file as "FILE", out as "-o --out", only as "--only" }

// The ways that a run can fail. Each one holds the message for the user.
type Failure = refused(Text) | bad_input(Text) | write_failed(Text)

fn read_table(options: Options) -> Text {
  bytes = io.reader_or_stdin(options.file?.path()).read_all()
  bytes.into_text() else fail Failure.bad_input("the table isn't UTF-8 text")
}

// This goes by what's in the file, since a table that came through a pipe has no name to compare.
fn holds_table(path: Path, text: Str) -> Bool {
  stat = io.stat(path) else return false
  stat.kind is :file and stat.size == text.size and io.read(path) == text.bytes
}

fn write_output(out: Path?, output: Str, table_text: Str) {
  if out is some(path) and holds_table(path, table_text) {
    fail Failure.bad_input("--out would overwrite the table")
  }

  io.save_or_print(out, add => add(output))
}

fn run(options: Options) {
  text = read_table(options) catch io.Error(e) { fail Failure.bad_input("{e}") }
  solved = problem.solve(text) catch e { fail Failure.refused(e.message) }
  chosen = sections.choose(solved, options.only) catch e { fail Failure.refused(e.message) }
  output = if options.text {
    sections.plain_text(solved, chosen)
  } else {
    sheet.svg(solved, chosen)
  }

  write_output(options.out?.path(), output, text) catch io.Error(e) {
    fail Failure.write_failed("can't write the output: {e}")
  }
}

// Prints the message on standard error, with any control characters escaped, and returns the code.
fn report_error(exit_code: u8, message: Str) -> u8 {
  io.report(exit_code, "ogive: {system.unquoted_line(message)}")
}

fn main() -> u8 {
  options = cli.read<Options>("ogive") catch e { return cli.report(e) }
  run(options) catch failure {
    return match failure {
      :refused(message) => report_error(1, message)
      :bad_input(message) => report_error(2, message)
      :write_failed(message) => report_error(3, message)
    }
  }

  0
}
