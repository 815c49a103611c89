// These tests run the real main on a simulated machine.
import sim
import tasks
import server/scenarios { CommandResult, run_command, start_command, write_file }
import ./loads
import ./model
import ./plain
import ./samples { name_of, table_of }

const command = "--marks marks --table table"

fn with_tool(scene: fn()) {
  scenarios.run(
    main,
    autostart: false,
    files: [("marks", "Acme\n# again\nAcme\n"), ("table", "m rn\n"), ("names", "acrne.com\nb.com")],
    scene,
  )
}

const acme_report = """
  Acme: 1 name
    acrne.com (line 1): 1 slip
      acme -> acrne: replace "m" with "rn" at position 3

  Checked 2 names, and 1 matched.

  """

test "the names come from a file or from standard input" with scenarios {
  with_tool(() => {
    expected = CommandResult { stdout: acme_report }
    expect run_command("{command} names") == expected
    expect run_command(command, input: "acrne.com\r\nb.com\r\n") == expected
    expect run_command("{command} -", input: "acrne.com\nb.com\n") == expected
    expect run_command(command).stdout == "Acme: 0 names\n\nChecked 0 names, and 0 matched.\n"
  })
}

test "a bad name is reported, and the others are still checked" with scenarios {
  with_tool(() => {
    write_file("names", "acrne.com\nhttp://acme.com\nb.com\n")
    expect run_command("{command} names") == CommandResult {
      exit_code: 1,
      stdout: "{acme_report}INCOMPLETE: 1 line couldn't be checked.\n",
      stderr: "lookalike: names, line 2: a domain name can't contain ':'\n",
    }
  })
}

test "a name with a character that can't be seen isn't passed as checked" with scenarios {
  with_tool(() => {
    write_file("names", "acrne.com\n\u{200b}acrne.net\nb.com\n")
    expect run_command("{command} names") == CommandResult {
      exit_code: 1,
      stdout: "{acme_report}INCOMPLETE: 1 line couldn't be checked.\n",
      stderr: "lookalike: names, line 2: a domain name can't contain U+200B\n",
    }
  })
}

fn refusal(message: Str) -> CommandResult {
  CommandResult { exit_code: 2, stderr: "lookalike: {message}\n" }
}

test "a missing file, a bad table or a bad mark gives no report" with scenarios {
  with_tool(() => {
    expect run_command("{command} x") == refusal("\"x\": no such file or folder")
    write_file("table", "m rn\no0\n")
    expect run_command(command)
      == refusal("table, line 2: expected two or more lookalikes, with spaces between them")
    write_file("marks", "\nAcme Corp\n")
    expect run_command(command) == refusal("marks, line 2: a domain name can't contain a space")
  })
}

// Checks the names against these marks, with digits that look like letters.
fn run_on(marks: Str, disputed: Str, similar: Str = "l 1\no 0\n") -> CommandResult {
  for (path, text) in [("marks", marks), ("table", similar), ("names", disputed)] {
    write_file(path, text)
  }

  run_command("{command} names")
}

const one_for_l = "    paypal -> paypa1: replace \"l\" with \"1\" at position 6\n"

test "a host name isn't passed as checked, or taken for the mark itself" with scenarios {
  disputed = """
    login.paypa1.com
    paypal.evil.com
    paypal..com
    paypa1.com
    mail.weather.co.uk
    weather.gouv.fr
    paypa1.uk.com
    paypa1.com..
    xn--pypal-4ve.evil.com
    paypa1.c0.uk

    """
  message = "give the registered name, with an ending like .com or .co.uk"
  complaints = [1, 2, 3, 5, 6, 7, 8, 9, 10].map(at => "lookalike: names, line {at}: {message}\n")
  with_tool(() => {
    expect run_on("PayPal\n", disputed) == CommandResult {
      exit_code: 1,
      stdout: "PayPal: 1 name\n  paypa1.com (line 4): 1 slip\n{one_for_l}\n"
        + "Checked 1 name, and 1 matched.\nINCOMPLETE: 9 lines couldn't be checked.\n",
      stderr: complaints.join(""),
    }
  })
}

test "a mark isn't cut short at a dot that can't begin an ending" with scenarios {
  with_tool(() => {
    expect run_on("PayPal\nJ.P.Morgan\n", "jpmorgan.com\njj.com\n")
      == refusal("marks, line 2: write the mark without dots, except in an ending like .co.uk")
  })
}

test "an ending may have two short parts, and a dot after it" with scenarios {
  disputed = "paypal\npaypal.\npaypal.com.\npaypal.COM.AU\npaypal.xn--p1ai\npaypa1.co.uk.\r\n"
    + "login.ibm.de\n"
  stdout = """
    PayPal.co.uk: 6 names
      paypal (line 1): the mark itself
      paypal. (line 2): the mark itself
      paypal.com. (line 3): the mark itself
      paypal.COM.AU (line 4): the mark itself
      paypal.xn--p1ai (line 5): the mark itself
      paypa1.co.uk. (line 6): 1 slip
    {one_for_l}
    Checked 7 names, and 6 matched.

    """
  with_tool(() => {
    expect run_on("PayPal.co.uk\n", disputed) == CommandResult { stdout }
    expect run_command(command, input: disputed) == CommandResult { stdout }
  })
}

test "a sign in a mark doesn't use up a slip" with scenarios {
  with_tool(() => {
    expect run_on("PayPal®\n", "paypal.com\npapya1.com\n")
      == refusal("marks, line 1: a domain name can't contain U+00AE")
    expect run_on("Coca\u{2011}Cola\n", "coca-cola.com\n")
      == refusal("marks, line 1: a domain name can't contain U+2011")
  })
}

test "a name with a sign from pasted text isn't passed as checked" with scenarios {
  disputed = """
    “paypa1.com”
    ｐａｙｐａ１.com
    a.com，paypa1.com
    paypa1.com™
    pay\u{2011}pal.com
    pay·pal.cat
    paypa1.com

    """
  complaints = [(1, "201C"), (2, "FF50"), (3, "FF0C"), (4, "2122"), (5, "2011")].map(
    ((at, code)) => {
      "lookalike: names, line {at}: a domain name can't contain U+{code}\n"
    }
  )

  with_tool(() => {
    expect run_on("# PayPal® — “the mark”\nPayPal\n", disputed) == CommandResult {
      exit_code: 1,
      stdout: "PayPal: 1 name\n  paypa1.com (line 7): 1 slip\n{one_for_l}\n"
        + "Checked 2 names, and 1 matched.\nINCOMPLETE: 5 lines couldn't be checked.\n",
      stderr: complaints.join(""),
    }
  })
}

test "a sign is still compared if the table lists it and an xn-- name holds it" with scenarios {
  stdout = """
    Coca-Cola: 1 name
      xn--cocacola-vn3d.com (line 1): 1 slip
        coca-cola -> coca–cola: replace "-" with "–" (U+2013) at position 5

    Checked 1 name, and 1 matched.
    INCOMPLETE: 1 line couldn't be checked.

    """
  stderr = "lookalike: names, line 2: a domain name can't contain U+2013\n"
  with_tool(() => {
    expect run_on("Coca-Cola\n", "xn--cocacola-vn3d.com\ncoca–cola.com\n", "- –\n")
      == CommandResult { exit_code: 1, stdout, stderr }
  })
}

test "a file with no marks doesn't clear a name" with scenarios {
  with_tool(() => {
    expect run_on("# to be filled in\n\n", "paypa1.com\n")
      == refusal("marks: the file has no marks")
  })
}

test "the table and the list of names may be empty" with scenarios {
  with_tool(() => {
    expect run_on("PayPal\n", "", "")
      == CommandResult { stdout: "PayPal: 0 names\n\nChecked 0 names, and 0 matched.\n" }
  })
}

test "a reader that goes away ends the tool with 141" with scenarios {
  with_tool(() => {
    process = start_command("{command} names")
    process.close_output()
    expect process.wait_for_exit(1m) == 141
  })
}

test "a list that's exported again during the run doesn't lose its matches" with scenarios {
  with_tool(() => {
    (run, _) = sim.pause_at_file_operation(
      each(1..=20),
      1m,
      () => run_command("{command} names"),
      _ => write_file("names", "somewhere-else.com\nacrne.com\n"),
    )

    expect run.exit_code == 2 or run.stdout.starts_with("Acme: 1 name\n")
  })
}

// A name, and then enough comments that the list takes several reads.
fn long_list(first: Str, last: Str) -> Text {
  "{first}\n{"#{"-".repeat(1000)}\n".repeat(batch_bytes / 500)}{last}"
}

test "whenever a file changes, the report is about one version of it, or there's none"
    with scenarios {
  set_time_limit(120s)
  list = long_list("acrne.com", "acm")
  (path, changed) = each(
    ("names", long_list("other.com", "cme")),
    ("names", long_list("somewhere-else.com", "acrne.com")),
    ("names", list + "e.com\n"),
    ("names", "amce.com\n"),
    ("marks", "Other\nAcrne\nAcm\nAcme\n"),
    ("table", "o 0\nc e\n"),
  )

  with_tool(() => {
    write_file("names", list)
    before = run_command("{command} names")
    operation = each(1..=20)
    (run, change) = sim.pause_at_file_operation(
      operation,
      1m,
      () => run_command("{command} names"),
      _ => {
        _ = tasks.sleep(1s)  // The disk's clock moves on.
        write_file(path, changed)
      },
    )

    if operation == 20 { expect change is none }  // So no operation was left out.
    is_refused = change is not none and run.exit_code == 2 and run.stdout.is_empty()
    expect is_refused or run == before or run == run_command("{command} names")
  })
}

fn check_report(marks: Str, similar: Str, disputed: Str) {
  expect run_on(marks, disputed, similar).stdout
    == plain.report(marks.lines().map(name_of), table_of(similar), disputed)
}

const example_marks: Str = embed "../example/marks.txt"
const example_table: Str = embed "../example/table.txt"
const example_names: Str = embed "../example/names.txt"

test "the example's report is the plain version's" with scenarios {
  with_tool(() => check_report(example_marks, example_table, example_names.repeat(20)))
}

test "any report is the plain version's, down to the choice of slips" (_seed: u16) with scenarios {
  (marks, groups) = (model.any_marks(), model.any_groups())
  labels = model.distances(marks[0], groups).keys()
    + List.filled_by(20, _ => model.any_label(marks, groups))
  trace((marks, groups))
  similar = model.table_text(groups)
  with_tool(() => check_report(marks.join("\n"), similar, labels.join(".com\n")))
}

test "so is one with long marks, and letters of every width" (_seed: u16) with scenarios {
  set_time_limit(120s)
  load = loads.any_load()
  trace((load.marks, load.groups))
  labels = List.filled_by(200, _ => model.any_label(load.marks.first_items(3), load.groups))
  (marks, similar) = (load.marks.join("\n"), model.table_text(load.groups))
  with_tool(() => check_report(marks, similar, labels.join(sim.one_of([".com\n", "\r\n"]))))
}

test "the report is the plain version's when a chapter has several marks" with scenarios {
  set_time_limit(120s)
  marks = List.filled_by(300, number => number.to_radix(36))
  with_tool(() => check_report(marks.join("\n"), "m rn", "8b.com\n88b.net\nRN.org\n1rn\n0\nb8\n"))
}

// Each of these is a match, is a name that's out of reach, is blank or can't be checked.
table Line | text: Str           | is_name: Bool | is_bad: Bool {
  near     | "AcRNe.com\r"       | true          | false
  encoded  | "xn--acm-dma.co.uk" | true          | false
  accented | " acmé.fr"          | true          | false
  far      | "zzzzzzzz.org"      | true          | false
  blank    | "\r"                | false         | false
  comment  | "# acme.com"        | false         | false
  spaced   | "zzzzzzzz.com 2020" | false         | true
  host     | "www.zzzzzzzz.com"  | false         | true
  damaged  | "xn--zzzzzzzz-.com" | false         | true
  no_label | ".zzzzzzzz"         | false         | true
  sub_host | "zzzzzzzz.acme.com" | false         | true
  quoted   | "«zzzzzzzz.com»"    | false         | true
  signed   | "xn--acm-dma.com™"  | false         | true
  gap      | "acme..com"         | false         | true
}

fn listed_lines(run: CommandResult) -> List<Int?> {
  run.stderr.lines().map(line => (line.cut_text(", line ").1 else "").cut(':').0.to_int())
}

test "each line is counted as checked, listed as unchecked or blank" (kinds: List<Line>)
    with scenarios {
  // The repeats fill several of the scan's runs, with each line at many places in a block.
  lines = (kinds + [:far]).repeat(600 / (kinds.size + 1) + 1)
  text = lines.map(line => line.text).join("\n")
  bad_numbers = List.filled_by(lines.size, at => at + 1).filter(number => lines[number - 1].is_bad)
  with_tool(() => {
    write_file("table", "m rn\ne é\n")
    write_file("names", text)
    run = if Sim.below(2) == 0 {
      run_command("{command} names")
    } else {
      run_command(command, input: text)
    }

    expect run.stdout == plain.report([name_of("Acme")], table_of("m rn\ne é"), text)
    expect run.stdout.contains("Checked {lines.count(line => line.is_name).with_commas()} name")
    expect run.exit_code == Int(not bad_numbers.is_empty())
    expect listed_lines(run) == bad_numbers.map(number => some(number))
  })
}

// What may follow a dot, and whether it can be the first or the second part of an ending of two.
table Part | text: Str  | can_lead: Bool | can_follow: Bool {
  empty    | ""         | false          | false
  one      | "a"        | false          | false
  two      | "Uk"       | true           | true
  three    | "coM"      | true           | false
  four     | "gouv"     | false          | false
  digit    | "c0"       | false          | false
  hyphen   | "a-b"      | false          | false
  encoded  | "xn--p1ai" | false          | false
  accented | "é"        | false          | false
}

fn is_allowed(parts: [Part]) -> Bool {
  match parts[..parts.size - Int(parts.last() == :empty)] {
    [] => true
    [only] => only != :empty
    [first, second] => first.can_lead and second.can_follow
    else => false
  }
}

fn endings_of_up_to(count: Size) -> List<List<Part>> {
  if count == 0 { return [[]] }
  [List<Part>()] + endings_of_up_to(count - 1).flat_map(rest => Part.all.map(part => [part] + rest))
}

fn spell(label: Str, parts: [Part]) -> Text {
  "{label}{parts.map(part => ".{part.text}").join("")}"
}

test "a name is checked just if its ending is allowed, however near it is to a mark"
    with scenarios {
  set_time_limit(120s)
  (label, line_end) = (each("acme", "zzzzzzzz", "xn--acm-dma", "acmé"), each("\n", "\r\n"))
  endings = endings_of_up_to(3)
  text = endings.map(parts => spell(label, parts) + line_end).join("")
  refused = List.filled_by(endings.size, at => at + 1).filter(at => not is_allowed(endings[at - 1]))
  checked = endings.size - refused.size
  matched = if label == "zzzzzzzz" { 0 } else { checked }
  with_tool(() => {
    for run in [run_on("Acme", text, "e é"), run_command(command, input: text)] {
      expect run.exit_code == 1 and listed_lines(run) == refused.map(number => some(number))
      expect run.stdout.contains("\nChecked {checked} names, and {matched} matched.\n")
    }
  })
}

test "a mark is accepted just if its ending is allowed" with scenarios {
  set_time_limit(120s)
  with_tool(() => {
    for parts in endings_of_up_to(2) {
      run = run_on("Other\n{spell("Acme", parts)}", "acme.com")
      if is_allowed(parts) {
        expect run.exit_code == 0 and run.stdout.ends_with("and 1 matched.\n")
      } else {
        expect run.exit_code == 2 and run.stdout.is_empty() and listed_lines(run) == [2]
      }
    }
  })
}
