// These tests run the real main on a simulated machine.
import sim
import tasks
import server/scenarios { CommandResult, run_command, start_command, write_file }
import ./loads
import ./model
import ./plain
import ./samples { name_of, table_of }

pub const command = "--marks marks --table table"

pub fn with_tool(scene: fn()) {
  scenarios.run(
    main,
    autostart: false,
    files: [("marks", "Acme\n# again\nAcme\n"), ("table", "m rn\n"), ("names", "acrne.com\nb.com")],
    scene,
  )
}

// This is the report on the files that `with_tool` starts with.
pub const acme_report = """
  Acme: 1 name
    acrne.com (line 1): 1 slip
      acme -> acrne: replace "m" with "rn" at position 3

  Checked 2 names, and 1 matched.

  """

const usual_table = "l 1 i\no 0 о\nm rn\na а\n"

// Saves the three files, and runs the tool on them.
pub fn run_on(
  marks: Str,
  disputed: Str,
  similar: Str = usual_table,
  inside: Bool = false,
) -> CommandResult {
  write_files(marks, disputed, similar)
  run_command(if inside { "{command} --inside names" } else { "{command} names" })
}

pub fn write_files(marks: Str, disputed: Str, similar: Str = usual_table) {
  for (path, text) in [("marks", marks), ("table", similar), ("names", disputed)] {
    write_file(path, text)
  }
}

// Compares the report with the plain version's.
pub fn check_report(marks: Str, similar: Str, disputed: Str) {
  expect run_on(marks, disputed, similar).stdout
    == plain.report(marks.lines().map(name_of), table_of(similar), disputed)
}

// Returns the result of a run that's stopped before it has a report.
pub fn refusal(message: Str) -> CommandResult {
  CommandResult { exit_code: 2, stderr: "lookalike: {message}\n" }
}

// Returns the result of a run that lists these lines as unchecked, each with its message.
pub fn incomplete(
  stdout: Str,
  unchecked: [(Int, Text)],
  file_name: Str = "names",
) -> CommandResult {
  lines = unchecked.map(((number, message)) => "lookalike: {file_name}, line {number}: {message}\n")
  CommandResult { exit_code: 1, stdout, stderr: lines.join("") }
}

// Returns the line that each of the run's messages is about.
pub fn listed_lines(run: CommandResult) -> List<Int?> {
  run.stderr.lines().map(line => (line.cut_text(", line ").1 else "").cut(':').0.to_int())
}

pub const about_ending: Text = "give the registered name, with an ending like .com or .co.uk"
pub const about_www = "give the registered name, without www."

pub fn about_character(shown: Str) -> Text { "a domain name can't contain {shown}" }

pub fn about_form(code: Str) -> Text {
  "U+{code} is a compatibility form, so write plain letters or the xn-- form"
}

pub const one_for_l = "    paypal -> paypa1: replace \"l\" with \"1\" at position 6\n"

test "the names come from a file or from standard input" with scenarios {
  with_tool(() => {
    expected = CommandResult { stdout: acme_report }
    expect run_command("{command} names") == expected
    expect run_command(command, input: "acrne.com\r\nb.com\r\n") == expected
    expect run_command("{command} -", input: "acrne.com\nb.com\n") == expected
    expect run_command(command).stdout == "Acme: 0 names\n\nChecked 0 names, and 0 matched.\n"
  })
}

test "a second file of marks or table is refused, so that neither is dropped" with scenarios {
  (option, other) = each(("marks", "table"), ("table", "marks"))
  first = "--{option}{each(" ", "=")}{option}"
  second = "--{option}{each(" ", "=")}{each("more", option)}"
  with_tool(() => {
    write_file("more", if option == "marks" { "Visa\n" } else { "o 0\n" })
    for options in ["{first} {second} --{other} {other}", "{first} --{other} {other} {second}"] {
      run = run_command("{options} names")
      expect run.exit_code == 2 and run.stdout.is_empty()
      expect run.stderr.contains("--{option} was given twice")
    }
  })
}

test "so is a second list of names, but a second --inside is harmless" with scenarios {
  with_tool(() => {
    run = run_command("{command} names names")
    expect run.exit_code == 2 and run.stdout.is_empty()

    once = run_command("{command} --inside", input: "my-acme.com")
    expect once.exit_code == 0 and once.stdout.starts_with("Acme: 1 name\n")
    expect run_command("--inside {command} --inside", input: "my-acme.com") == once
  })
}

test "the table and the list of names may be empty" with scenarios {
  with_tool(() => {
    expect run_on("PayPal\n", "", "")
      == CommandResult { stdout: "PayPal: 0 names\n\nChecked 0 names, and 0 matched.\n" }
  })
}

test "a reader that goes away ends the tool with 141" with scenarios {
  with_tool(() => {
    process = start_command("{command} names")
    process.close_output()
    expect process.wait_for_exit(1m) == 141
  })
}

test "a list that's exported again during the run doesn't lose its matches" with scenarios {
  with_tool(() => {
    (run, _) = sim.pause_at_file_operation(
      each(1..=20),
      1m,
      () => run_command("{command} names"),
      _ => write_file("names", "somewhere-else.com\nacrne.com\n"),
    )

    expect run.exit_code == 2 or run.stdout.starts_with("Acme: 1 name\n")
  })
}

// A name, and then enough comments that the list takes several reads.
fn long_list(first: Str, last: Str) -> Text {
  "{first}\n{"#{"-".repeat(1000)}\n".repeat(batch_bytes / 500)}{last}"
}

test "whenever a file changes, the report is about one version of it, or there's none"
    with scenarios {
  set_time_limit(120s)
  list = long_list("acrne.com", "acm")
  (path, changed) = each(
    ("names", long_list("other.com", "cme")),
    ("names", long_list("somewhere-else.com", "acrne.com")),
    ("names", list + "e.com\n"),
    ("names", "amce.com\n"),
    ("marks", "Other\nAcrne\nAcm\nAcme\n"),
    ("table", "o 0\nc e\n"),
  )

  with_tool(() => {
    write_file("names", list)
    before = run_command("{command} names")
    operation = each(1..=20)
    (run, change) = sim.pause_at_file_operation(
      operation,
      1m,
      () => run_command("{command} names"),
      _ => {
        _ = tasks.sleep(1s)  // The disk's clock moves on.
        write_file(path, changed)
      },
    )

    if operation == 20 { expect change is none }  // So no operation was left out.
    is_refused = change is not none and run.exit_code == 2 and run.stdout.is_empty()
    expect is_refused or run == before or run == run_command("{command} names")
  })
}

const example_marks: Str = embed "../example/marks.txt"
const example_table: Str = embed "../example/table.txt"
const example_names: Str = embed "../example/names.txt"

test "the example's report is the plain version's" with scenarios {
  with_tool(() => check_report(example_marks, example_table, example_names.repeat(20)))
}

test "any report is the plain version's, down to the choice of slips" (_seed: u16) with scenarios {
  (marks, groups) = (model.any_marks(), model.any_groups())
  labels = model.distances(marks[0], groups).keys()
    + List.filled_by(20, _ => model.any_label(marks, groups))
  trace((marks, groups))
  similar = model.table_text(groups)
  with_tool(() => check_report(marks.join("\n"), similar, labels.join(".com\n")))
}

test "so is one with long marks, and letters of every width" (_seed: u16) with scenarios {
  set_time_limit(120s)
  load = loads.any_load()
  trace((load.marks, load.groups))
  labels = List.filled_by(200, _ => model.any_label(load.marks.first_items(3), load.groups))
  (marks, similar) = (load.marks.join("\n"), model.table_text(load.groups))
  with_tool(() => check_report(marks, similar, labels.join(sim.one_of([".com\n", "\r\n"]))))
}

test "the report is the plain version's when a chapter has several marks" with scenarios {
  set_time_limit(120s)
  marks = List.filled_by(300, number => number.to_radix(36))
  with_tool(() => check_report(marks.join("\n"), "m rn", "8b.com\n88b.net\nRN.org\n1rn\n0\nb8\n"))
}
