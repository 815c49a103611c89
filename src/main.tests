// Runs the real main on a simulated machine. This file has the helpers for that, and the tests of
// the command line and the standard streams. Those of every other subject are in end_to_end/.
import server/scenarios { CommandResult, run_command, start_command, write_file }
import ./plain
import ./samples { name_of, table_of }

pub const command = "--marks marks --table table"
pub const bytes_per_read = batch_bytes

pub fn with_tool(scene: fn()) {
  scenarios.run(
    main,
    autostart: false,
    files: [("marks", "Acme\n# again\nAcme\n"), ("table", "m rn\n"), ("names", "acrne.com\nb.com")],
    scene,
  )
}

// This is the report on the files that `with_tool` starts with.
pub const acme_report = """
  Acme: 1 name
    acrne.com (line 1): 1 slip
      acme -> acrne: replace "m" with "rn" at position 3

  Checked 2 names, and 1 matched.

  """

const usual_table = "l 1 i\no 0 о\nm rn\na а\n"

// Saves the three files, and runs the tool on them.
pub fn run_on(
  marks: Str,
  disputed: Str,
  similar: Str = usual_table,
  inside: Bool = false,
) -> CommandResult {
  write_files(marks, disputed, similar)
  run_command(if inside { "{command} --inside names" } else { "{command} names" })
}

pub fn write_files(marks: Str, disputed: Str, similar: Str = usual_table) {
  for (path, text) in [("marks", marks), ("table", similar), ("names", disputed)] {
    write_file(path, text)
  }
}

// Compares the report with the plain version's.
pub fn check_report(marks: Str, similar: Str, disputed: Str) {
  expect run_on(marks, disputed, similar).stdout
    == plain.report(marks.lines().map(name_of), table_of(similar), disputed)
}

// Returns the result of a run that's stopped before it has a report.
pub fn refusal(message: Str) -> CommandResult {
  CommandResult { exit_code: 2, stderr: "lookalike: {message}\n" }
}

// Returns the result of a run that lists these lines as unchecked, each with its message.
pub fn incomplete(
  stdout: Str,
  unchecked: [(Int, Text)],
  file_name: Str = "names",
) -> CommandResult {
  lines = unchecked.map(((number, message)) => "lookalike: {file_name}, line {number}: {message}\n")
  CommandResult { exit_code: 1, stdout, stderr: lines.join("") }
}

// Returns the line that each of the run's messages is about.
pub fn listed_lines(run: CommandResult) -> List<Int?> {
  run.stderr.lines().map(line => (line.cut_text(", line ").1 else "").cut(':').0.to_int())
}

pub const about_ending: Text = "give the registered name, with an ending like .com or .co.uk"
pub const about_www: Text = "give the registered name, without www."

pub fn about_character(shown: Str) -> Text { "a domain name can't contain {shown}" }

pub fn about_form(code: Str) -> Text {
  "U+{code} is a compatibility form, so write plain letters or the xn-- form"
}

pub const one_for_l = "    paypal -> paypa1: replace \"l\" with \"1\" at position 6\n"

test "the names come from a file or from standard input" with scenarios {
  with_tool(() => {
    expected = CommandResult { stdout: acme_report }
    expect run_command("{command} names") == expected
    expect run_command(command, input: "acrne.com\r\nb.com\r\n") == expected
    expect run_command("{command} -", input: "acrne.com\nb.com\n") == expected
    expect run_command(command).stdout == "Acme: 0 names\n\nChecked 0 names, and 0 matched.\n"
  })
}

test "a second file of marks or table is refused, so that neither is dropped" with scenarios {
  (option, other) = each(("marks", "table"), ("table", "marks"))
  first = "--{option}{each(" ", "=")}{option}"
  second = "--{option}{each(" ", "=")}{each("more", option)}"
  with_tool(() => {
    write_file("more", if option == "marks" { "Visa\n" } else { "o 0\n" })
    for options in ["{first} {second} --{other} {other}", "{first} --{other} {other} {second}"] {
      run = run_command("{options} names")
      expect run.exit_code == 2 and run.stdout.is_empty()
      expect run.stderr.contains("--{option} was given twice")
    }
  })
}

test "so is a second list of names, but a second --inside is harmless" with scenarios {
  with_tool(() => {
    run = run_command("{command} names names")
    expect run.exit_code == 2 and run.stdout.is_empty()

    once = run_command("{command} --inside", input: "my-acme.com")
    expect once.exit_code == 0 and once.stdout.starts_with("Acme: 1 name\n")
    expect run_command("--inside {command} --inside", input: "my-acme.com") == once
  })
}

test "the table and the list of names may be empty" with scenarios {
  with_tool(() => {
    expect run_on("PayPal\n", "", "")
      == CommandResult { stdout: "PayPal: 0 names\n\nChecked 0 names, and 0 matched.\n" }
  })
}

test "a reader that goes away ends the tool with 141" with scenarios {
  with_tool(() => {
    process = start_command("{command} names")
    process.close_output()
    expect process.wait_for_exit(1m) == 141
  })
}
