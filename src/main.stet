// lookalike --marks FILE --table FILE [--inside] [NAMES]
//
// Reads the staff's files, searches the names on all cores, and prints the report.
import cli
import cores
import io
import parallel
import system
import ./findings { Collector, Findings }
import ./lookalikes { Table }
import ./names { Name }
import ./report { Report }
import ./search { Searcher }
import ./sections
import ./slips { Lookalike }

// A core takes a section at a time, and reads it in batches that stay in its cache.
const section_bytes = 2 << 20
const batch_bytes = 128 << 10
const stream_section_bytes = 512 << 10

// Explains which domain names are a mark with letters swapped, dropped, doubled or replaced by
// lookalikes.
data Options {
  marks: cli.File,            // the protected names, one on each line
  similar: cli.File,          // characters that look alike, one group on each line
  inside: Bool,               // also find the marks inside longer names, as in paypal-login.com
  disputed: cli.FileOrDash?,  // the disputed names, one on each line (default: standard input)
}

Options is cli.Cli { similar as "--table", disputed as "NAMES" }

table Outcome     | exit_code: u8 {
  complete        | 0
  lines_unchecked | 1
  bad_input       | 2
  output_lost     | 3
}

// A mistake in the marks or the table. It stops the run, since it could affect any name.
type BadFile { message: Text }

fn about_line(file_name: Str, line_number: Int, message: Str) -> Text {
  "{file_name}, line {line_number}: {message}"
}

fn read_marks(file: cli.File) -> List<Name> {
  text = io.read(file.path())
  (lines, file_name) = (text.split('\n').list(), file.text())
  parsed = parallel.filled_by(lines.size, at => names.parse(lines[at]) catch problem {
    fail BadFile { message: about_line(file_name, at + 1, problem.message_for_mark()) }
  })

  var spellings = Set<Str>(), is_first = List<Bool>(), marks = List<Name>()
  for name in parsed {
    is_first.push(name is some(mark) and spellings.add(mark.written))
  }

  for at, name in take parsed {
    if is_first[at] { marks.push(take name else continue) }
  }

  if marks.is_empty() {
    fail BadFile { message: "{file_name}: the file has no marks" }
  }

  marks
}

fn parse_table(text: [u8], file_name: Str) -> Table {
  // The table allows what one of the file's lines pairs up, and nothing else.
  claim if succeeds {
    every pair: Lookalike {
      result.allows(pair) == any line in text.parts('\n') { lookalikes.pairs_up(line, pair) }
    }
  }

  var similar = Table(), line_number = 0
  for line in text.split('\n') {
    line_number += 1
    similar.add_line(line) catch failure {
      message = match failure {
        names.Problem(problem) => problem.message()
        lookalikes.Problem(problem) => problem.message()
      }

      fail BadFile { message: about_line(file_name, line_number, message) }
    }
  }

  similar
}

// The findings of the sections so far, in order.
data Progress { file_name: Text, line_count: Int = 0, found: List<Findings> = [] }

fn Progress.add(edit self, take section: Findings) {
  claim complain.calls.size == (old section).unchecked.size
  claim @found.map(one => one.tally) == (old @found).map(one => one.tally) + [(old section).tally]

  for line in section.unchecked.take() {
    complain(about_line(@file_name, @line_count + line.line_number, line.problem.message()))
  }

  @line_count += section.tally.lines
  @found.push(section)
}

fn search_file(file: io.File, at_start: io.Stat, searcher: Searcher) -> List<Findings> {
  claim if succeeds {
    every section in result { section.suits(searcher.inquiry) }
  }

  progress = cores.fold(
    sections.of_file(at_start.size, section_bytes),
    :in_order,
    Progress { file_name: file.name },
    section => {
      var collector = searcher.collector()
      section.each_batch(file, batch_bytes, text => {
        invariant collector.suits(searcher.inquiry)

        searcher.search(text, edit collector)
      })

      collector.finish()
    },
    Progress.add,
  )

  // Otherwise the sections could be from two versions of the list, or stop short of its end.
  if file.stat() != at_start { fail file.error(:changed) }
  progress.found
}

fn search_stream(take reader: io.Reader, searcher: Searcher) -> List<Findings> {
  claim if succeeds {
    every section in result { section.suits(searcher.inquiry) }
  }

  start = Progress { file_name: reader.name }
  (progress, _) = cores.fold_stream(
    reader,
    (edit source) => sections.next_of_stream(edit source, stream_section_bytes),
    :in_order,
    start,
    text => {
      var collector = searcher.collector()
      searcher.search(text, edit collector)
      collector.finish()
    },
    Progress.add,
  )

  progress.found
}

// With no path, the names come from standard input.
fn search_names(path: Path?, searcher: Searcher) -> List<Findings> {
  claim if succeeds {
    every section in result { section.suits(searcher.inquiry) }
  }

  opened: io.File? = if path is some(given) { io.open(given) } else { io.open_stdin() }
  file = take opened else return search_stream(io.stdin(), searcher)
  stat = file.stat()
  if stat.kind is :file and stat.size > 0 { return search_file(file, stat, searcher) }
  search_stream(file.into_reader(), searcher)
}

fn investigate(options: Options) -> Report {
  marks = read_marks(options.marks)
  similar = parse_table(io.read(options.similar.path()), options.similar.text())
  found = search_names(options.disputed?.path(), Searcher(marks, similar, options.inside))
  Report(marks, similar.changes(), found)
}

// Chapters are made on all cores, while the earlier ones are written.
fn print_report(finished: Report) {
  // With no marks, a report would clear every name.
  proved require finished.inquiry.marks.size > 0

  io.with_stdout(add => {
    chapters = List.filled_by(finished.chapter_count(), number => number)
    _ = cores.fold(
      chapters,
      :in_order,
      0,
      number => finished.chapter(number),
      (edit _, take text) => Stdout.write(text),
    )
    add(finished.totals())
  })
}

fn complain(message: Str) { io.print_error("lookalike: {message}") }

fn run(options: Options) -> Outcome {
  claim if result is :complete {
    last investigate returned finished and finished.tally.unchecked <= 0 and print_report returned _
  }

  finished = investigate(options) catch failure {
    match failure {
      BadFile(bad) => complain(bad.message)
      io.Error(error) => complain("{error}")
    }

    return :bad_input
  }

  print_report(finished) catch error {
    complain("the report was cut short: {error}")
    return :output_lost
  }

  if finished.tally.unchecked > 0 { :lines_unchecked } else { :complete }
}

fn main() -> u8 {
  options = cli.read<Options>("lookalike", reject_repeats: true) catch e { return cli.report(e) }
  run(options).exit_code
}
