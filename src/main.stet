// The command: it reads the files, and prints or saves what the other modules make of them.
import cli
import io
import system
import ./paperwork { Paperwork }
import ./reading

// Links the lines of orders, delivery notes and invoices, and shows what's left unmatched.
data Options {
  files: List<cli.File>,  // CSV files of document lines, or else standard input
}

Options is cli.Cli { files as "FILE" }

// Each case holds the message for the user.
type Failure = bad_input(Text) | read_failed(Text) | write_failed(Text)

fn read_file(edit papers: Paperwork, file: cli.File?) {
  name = if file is some(named) { "{named.text()}" } else { "standard input" }
  bytes = io.reader_or_stdin(file?.path()).read_all() catch e { fail Failure.read_failed("{e}") }
  text = bytes.utf8() else fail Failure.bad_input("{name}: it isn't UTF-8 text")
  unknown_columns = reading.read_into(edit papers, text) catch e {
    fail Failure.bad_input("{name}:{e.file_line}: {e.message}")
  }

  // A misspelled heading would otherwise lose its references without a word.
  if not unknown_columns.is_empty() {
    io.print_error("untangle: {name}: ignoring these columns: {unknown_columns.join(", ")}")
  }
}

fn run(options: Options) {
  var papers = Paperwork()
  if options.files.is_empty() { read_file(edit papers, none) }
  for file in options.files { read_file(edit papers, file) }

  output = "{papers.lines.size} lines in {papers.documents.size} documents\n"
  io.with_stdout(add => add(output)) catch e {
    fail Failure.write_failed("the output wasn't written: {e}")
  }
}

fn report_error(exit_code: u8, message: Str) -> u8 {
  io.report(exit_code, "untangle: {system.unquoted_line(message)}")
}

fn main() -> u8 {
  options = cli.read<Options>("untangle") catch e { return cli.report(e) }
  run(options) catch failure {
    return match failure {
      :bad_input(message) => report_error(1, message)
      :read_failed(message) => report_error(2, message)
      :write_failed(message) => report_error(3, message)
    }
  }

  0
}
