// The command: it reads the files, and prints or saves what the other modules make of them.
import cli
import io
import system
import ./findings { Findings }
import ./outputs
import ./paperwork { Paperwork }
import ./picture
import ./reading
import ./report
import ./statement

// Links the lines of orders, delivery notes and invoices, and shows what's left unmatched.
data Options {
  files: List<cli.File>,  // CSV files of document lines, or else standard input
  out: cli.File?,         // save to this file, and don't print
  text: Bool,             // write a text report in place of the SVG
  pay: Bool,              // write what to pay and what to hold in place of the SVG
} where not (text and pay), "give either --pay or --text, not both"

Options is cli.Cli { files as "FILE", out as "-o --out FILE" }

// Each case holds the message for the user.
type Failure = bad_input(Text) | bad_file(Text) | write_failed(Text)

fn read_file(edit papers: Paperwork, file: cli.File?, needs_prices: Bool) {
  name = if file is some(named) { "{named.text()}" } else { "standard input" }
  bytes = io.reader_or_stdin(file?.path()).read_all() catch e { fail Failure.bad_file("{e}") }
  text = bytes.utf8() else fail Failure.bad_input("{name}: it isn't UTF-8 text")
  unknown_columns = reading.read_into(edit papers, text, needs_prices) catch e {
    fail Failure.bad_input("{name}:{e.file_line}: {e.message}")
  }

  // A misspelled heading would otherwise lose its references without a word.
  if not unknown_columns.is_empty() {
    io.print_error("untangle: {name}: ignoring these columns: {unknown_columns.join(", ")}")
  }
}

// It goes by what a file holds, since papers that come through standard input have no name. Writing
// to a pipe or a device loses nothing.
fn can_replace(path: Path) -> Bool {
  if io.stat(path)?.kind != :file { return true }
  var start = List<u8>()
  io.open(path).read_with(max_bytes: outputs.opening_size, f: chunk => start.extend(chunk))
  start.is_empty() or outputs.begins_as_one(start)
}

fn check_output(out: cli.File?) {
  file = out else return
  is_free = can_replace(file.path()) catch e { fail Failure.bad_file("{e}") }
  if not is_free {
    fail Failure.bad_file("the output would replace {file.text()}")
  }
}

// A file that's read twice would double its quantities.
fn check_files(options: Options) {
  for at, file in options.files {
    if options.files[..at].any(earlier => io.is_same_file(earlier.path(), file.path())) {
      fail Failure.bad_file("{file.text()} is given twice")
    }
  }
}

fn render(found: Findings, options: Options) -> Text {
  if options.pay { return statement.text(found) }
  if options.text { report.text(found) } else { picture.svg(found) }
}

fn run(options: Options) {
  check_files(options) catch io.Error(e) { fail Failure.bad_file("{e}") }
  check_output(options.out)
  var papers = Paperwork()
  if options.files.is_empty() { read_file(edit papers, none, needs_prices: options.pay) }
  for file in options.files { read_file(edit papers, file, needs_prices: options.pay) }

  output = render(Findings(papers), options)

  // Reading and matching can take minutes, in which the file may have changed.
  check_output(options.out)
  io.save_or_print(options.out?.path(), add => add(output)) catch e {
    fail Failure.write_failed("the output wasn't written: {e}")
  }
}

fn report_error(exit_code: u8, message: Str) -> u8 {
  io.report(exit_code, "untangle: {system.unquoted_line(message)}")
}

fn main() -> u8 {
  options = cli.read<Options>("untangle") catch e { return cli.report(e) }
  run(options) catch failure {
    return match failure {
      :bad_input(message) => report_error(1, message)
      :bad_file(message) => report_error(2, message)
      :write_failed(message) => report_error(3, message)
    }
  }

  0
}
