// lookalike --marks FILE --table FILE [NAMES]
//
// Reads the staff's files, searches the names a batch at a time, and prints the report.
import cli
import io
import system
import ./findings { Collector }
import ./lookalikes { Table }
import ./names { Name }
import ./report { Report }
import ./search { Searcher }

// A batch of this size stays in a core's cache.
const batch_bytes = 128 << 10

// Explains which domain names are a mark with letters swapped, dropped, doubled or replaced by
// lookalikes.
data Options {
  marks: cli.File,            // the protected names, one on each line
  similar: cli.File,          // characters that look alike, one group on each line
  disputed: cli.FileOrDash?,  // the disputed names, one on each line (default: standard input)
}

Options is cli.Cli { similar as "--table", disputed as "NAMES" }

table Outcome     | exit_code: u8 {
  complete        | 0
  lines_unchecked | 1
  bad_input       | 2
  output_lost     | 3
}

// A mistake in the marks or the table. It stops the run, since it could affect any name.
type BadLine { message: Text }

fn about_line(file_name: Str, line_number: Int, message: Str) -> Text {
  "{file_name}, line {line_number}: {message}"
}

fn read_marks(file: cli.File) -> List<Name> {
  var marks = Map<Text, Name>(), line_number = 0
  for line in io.read(file.path()).split('\n') {
    line_number += 1
    parsed = names.parse(line) catch problem {
      fail BadLine { message: about_line(file.text(), line_number, problem.message()) }
    }

    if parsed is some(mark) { marks[mark.written] = mark }
  }

  marks.values()
}

fn read_table(file: cli.File) -> Table {
  var similar = Table(), line_number = 0
  for line in io.read(file.path()).split('\n') {
    line_number += 1
    similar.add_line(line) catch failure {
      message = match failure {
        names.Problem(problem) => problem.message()
        lookalikes.Problem(problem) => problem.message()
      }

      fail BadLine { message: about_line(file.text(), line_number, message) }
    }
  }

  similar
}

// Passes on the input in pieces of about `size` bytes, each of which ends where a line does.
fn each_piece(take reader: io.Reader, size: Size, visit: fn([u8])) {
  var wanted = size
  while reader.fill(wanted) >= wanted {
    if reader.buffered()[..wanted].find_last('\n') is some(last) {
      visit(reader.buffered()[..last + 1])
      reader.skip(last + 1)
      wanted = size
    } else {
      wanted *= 2
    }
  }

  visit(reader.buffered())
}

fn investigate(options: Options) -> Report {
  marks = read_marks(options.marks)
  similar = read_table(options.similar)
  searcher = Searcher(marks, similar)
  reader = io.reader_or_stdin(options.disputed?.path())
  file_name = copy reader.name

  var collector = Collector(marks.size)
  each_piece(reader, batch_bytes, text => searcher.search(text, edit collector))
  found = collector.finish()
  for line in found.unchecked {
    complain(about_line(file_name, line.line_number, line.problem.message()))
  }

  Report(marks, similar.changes(), [found])
}

fn complain(message: Str) { io.print_error("lookalike: {message}") }

fn run(options: Options) -> Outcome {
  finished = investigate(options) catch failure {
    match failure {
      BadLine(bad) => complain(bad.message)
      io.Error(error) => complain("{error}")
    }

    return :bad_input
  }

  io.with_stdout(add => {
    for number in 0..finished.chapter_count() { add(finished.chapter(number)) }
    add(finished.totals())
  }) catch error {
    complain("the report was cut short: {error}")
    return :output_lost
  }

  if finished.tally.unchecked > 0 { :lines_unchecked } else { :complete }
}

fn main() -> u8 {
  options = cli.read<Options>("lookalike") catch e { return cli.report(e) }
  run(options).exit_code
}
