// These tests run the real main on a simulated machine.
import sim
import tasks
import server/scenarios { CommandResult, run_command, start_command, write_file }
import ./loads
import ./model
import ./plain
import ./samples { name_of, table_of }

pub const command = "--marks marks --table table"

pub fn with_tool(scene: fn()) {
  scenarios.run(
    main,
    autostart: false,
    files: [("marks", "Acme\n# again\nAcme\n"), ("table", "m rn\n"), ("names", "acrne.com\nb.com")],
    scene,
  )
}

// This is the report on the files that `with_tool` starts with.
pub const acme_report = """
  Acme: 1 name
    acrne.com (line 1): 1 slip
      acme -> acrne: replace "m" with "rn" at position 3

  Checked 2 names, and 1 matched.

  """

const usual_table = "l 1 i\no 0 о\nm rn\na а\n"

// Saves the three files, and runs the tool on them.
pub fn run_on(
  marks: Str,
  disputed: Str,
  similar: Str = usual_table,
  inside: Bool = false,
) -> CommandResult {
  write_files(marks, disputed, similar)
  run_command(if inside { "{command} --inside names" } else { "{command} names" })
}

fn write_files(marks: Str, disputed: Str, similar: Str = usual_table) {
  for (path, text) in [("marks", marks), ("table", similar), ("names", disputed)] {
    write_file(path, text)
  }
}

// Compares the report with the plain version's.
fn check_report(marks: Str, similar: Str, disputed: Str) {
  expect run_on(marks, disputed, similar).stdout
    == plain.report(marks.lines().map(name_of), table_of(similar), disputed)
}

// Returns the result of a run that's stopped before it has a report.
pub fn refusal(message: Str) -> CommandResult {
  CommandResult { exit_code: 2, stderr: "lookalike: {message}\n" }
}

// Returns the result of a run that lists these lines as unchecked, each with its message.
pub fn incomplete(
  stdout: Str,
  unchecked: [(Int, Text)],
  file_name: Str = "names",
) -> CommandResult {
  lines = unchecked.map(((number, message)) => "lookalike: {file_name}, line {number}: {message}\n")
  CommandResult { exit_code: 1, stdout, stderr: lines.join("") }
}

// Returns the line that each of the run's messages is about.
pub fn listed_lines(run: CommandResult) -> List<Int?> {
  run.stderr.lines().map(line => (line.cut_text(", line ").1 else "").cut(':').0.to_int())
}

pub const about_ending: Text = "give the registered name, with an ending like .com or .co.uk"
const about_www = "give the registered name, without www."

pub fn about_character(shown: Str) -> Text { "a domain name can't contain {shown}" }

pub fn about_form(code: Str) -> Text {
  "U+{code} is a compatibility form, so write plain letters or the xn-- form"
}

pub const one_for_l = "    paypal -> paypa1: replace \"l\" with \"1\" at position 6\n"

test "the names come from a file or from standard input" with scenarios {
  with_tool(() => {
    expected = CommandResult { stdout: acme_report }
    expect run_command("{command} names") == expected
    expect run_command(command, input: "acrne.com\r\nb.com\r\n") == expected
    expect run_command("{command} -", input: "acrne.com\nb.com\n") == expected
    expect run_command(command).stdout == "Acme: 0 names\n\nChecked 0 names, and 0 matched.\n"
  })
}

test "a second file of marks or table is refused, so that neither is dropped" with scenarios {
  (option, other) = each(("marks", "table"), ("table", "marks"))
  first = "--{option}{each(" ", "=")}{option}"
  second = "--{option}{each(" ", "=")}{each("more", option)}"
  with_tool(() => {
    write_file("more", if option == "marks" { "Visa\n" } else { "o 0\n" })
    for options in ["{first} {second} --{other} {other}", "{first} --{other} {other} {second}"] {
      run = run_command("{options} names")
      expect run.exit_code == 2 and run.stdout.is_empty()
      expect run.stderr.contains("--{option} was given twice")
    }
  })
}

test "so is a second list of names, but a second --inside is harmless" with scenarios {
  with_tool(() => {
    run = run_command("{command} names names")
    expect run.exit_code == 2 and run.stdout.is_empty()

    once = run_command("{command} --inside", input: "my-acme.com")
    expect once.exit_code == 0 and once.stdout.starts_with("Acme: 1 name\n")
    expect run_command("--inside {command} --inside", input: "my-acme.com") == once
  })
}

test "the table and the list of names may be empty" with scenarios {
  with_tool(() => {
    expect run_on("PayPal\n", "", "")
      == CommandResult { stdout: "PayPal: 0 names\n\nChecked 0 names, and 0 matched.\n" }
  })
}

test "a reader that goes away ends the tool with 141" with scenarios {
  with_tool(() => {
    process = start_command("{command} names")
    process.close_output()
    expect process.wait_for_exit(1m) == 141
  })
}

test "a list that's exported again during the run doesn't lose its matches" with scenarios {
  with_tool(() => {
    (run, _) = sim.pause_at_file_operation(
      each(1..=20),
      1m,
      () => run_command("{command} names"),
      _ => write_file("names", "somewhere-else.com\nacrne.com\n"),
    )

    expect run.exit_code == 2 or run.stdout.starts_with("Acme: 1 name\n")
  })
}

// A name, and then enough comments that the list takes several reads.
fn long_list(first: Str, last: Str) -> Text {
  "{first}\n{"#{"-".repeat(1000)}\n".repeat(batch_bytes / 500)}{last}"
}

test "whenever a file changes, the report is about one version of it, or there's none"
    with scenarios {
  set_time_limit(120s)
  list = long_list("acrne.com", "acm")
  (path, changed) = each(
    ("names", long_list("other.com", "cme")),
    ("names", long_list("somewhere-else.com", "acrne.com")),
    ("names", list + "e.com\n"),
    ("names", "amce.com\n"),
    ("marks", "Other\nAcrne\nAcm\nAcme\n"),
    ("table", "o 0\nc e\n"),
  )

  with_tool(() => {
    write_file("names", list)
    before = run_command("{command} names")
    operation = each(1..=20)
    (run, change) = sim.pause_at_file_operation(
      operation,
      1m,
      () => run_command("{command} names"),
      _ => {
        _ = tasks.sleep(1s)  // The disk's clock moves on.
        write_file(path, changed)
      },
    )

    if operation == 20 { expect change is none }  // So no operation was left out.
    is_refused = change is not none and run.exit_code == 2 and run.stdout.is_empty()
    expect is_refused or run == before or run == run_command("{command} names")
  })
}

const example_marks: Str = embed "../example/marks.txt"
const example_table: Str = embed "../example/table.txt"
const example_names: Str = embed "../example/names.txt"

test "the example's report is the plain version's" with scenarios {
  with_tool(() => check_report(example_marks, example_table, example_names.repeat(20)))
}

test "any report is the plain version's, down to the choice of slips" (_seed: u16) with scenarios {
  (marks, groups) = (model.any_marks(), model.any_groups())
  labels = model.distances(marks[0], groups).keys()
    + List.filled_by(20, _ => model.any_label(marks, groups))
  trace((marks, groups))
  similar = model.table_text(groups)
  with_tool(() => check_report(marks.join("\n"), similar, labels.join(".com\n")))
}

test "so is one with long marks, and letters of every width" (_seed: u16) with scenarios {
  set_time_limit(120s)
  load = loads.any_load()
  trace((load.marks, load.groups))
  labels = List.filled_by(200, _ => model.any_label(load.marks.first_items(3), load.groups))
  (marks, similar) = (load.marks.join("\n"), model.table_text(load.groups))
  with_tool(() => check_report(marks, similar, labels.join(sim.one_of([".com\n", "\r\n"]))))
}

test "the report is the plain version's when a chapter has several marks" with scenarios {
  set_time_limit(120s)
  marks = List.filled_by(300, number => number.to_radix(36))
  with_tool(() => check_report(marks.join("\n"), "m rn", "8b.com\n88b.net\nRN.org\n1rn\n0\nb8\n"))
}

test "inside matches follow a mark's whole matches, and only come with --inside" with scenarios {
  disputed = "securepaypa1.com\npaypal-login.com\nmy-papya1-id.com\npapya1.net\nexample.com\n"
  stdout = """
    PayPal: 4 names
      papya1.net (line 4): 2 slips
        paypal -> papyal: swap "y" and "p" at position 3
        papyal -> papya1: replace "l" with "1" at position 6
      paypal-login.com (line 2): contains the mark itself
        paypal -> paypal-login: add "-login" after
      securepaypa1.com (line 1): contains the mark with 1 slip
        paypal -> paypa1: replace "l" with "1" at position 6
        paypa1 -> securepaypa1: add "secure" before
      my-papya1-id.com (line 3): contains the mark with 2 slips
        paypal -> papyal: swap "y" and "p" at position 3
        papyal -> papya1: replace "l" with "1" at position 6
        papya1 -> my-papya1-id: add "my-" before and "-id" after

    Checked 5 names, and 4 matched.

    """
  without = """
    PayPal: 1 name
      papya1.net (line 4): 2 slips
        paypal -> papyal: swap "y" and "p" at position 3
        papyal -> papya1: replace "l" with "1" at position 6

    Checked 5 names, and 1 matched.

    """
  with_tool(() => {
    expect run_on("PayPal\n", disputed, inside: true) == CommandResult { stdout }
    expect run_command("{command} names") == CommandResult { stdout: without }
  })
}

test "short pieces get fewer slips, and so do those that aren't set off" with scenarios {
  disputed = """
    ibm-jobs.com
    ibmjobs.com
    ibm24.com
    1bm-jobs.com
    ibrn-jobs.com
    v1sa-card.com
    myvisa.com
    myv1sa.com
    isa-rates.com
    miracle.com
    0rac1e-db.com
    0rac1edb.com
    0racledb.com
    race-day.com

    """
  stdout = """
    IBM: 2 names
      ibm-jobs.com (line 1): contains the mark itself
        ibm -> ibm-jobs: add "-jobs" after
      ibrn-jobs.com (line 5): contains the mark with 1 slip
        ibm -> ibrn: replace "m" with "rn" at position 3
        ibrn -> ibrn-jobs: add "-jobs" after

    Visa: 2 names
      myvisa.com (line 7): contains the mark itself
        visa -> myvisa: add "my" before
      v1sa-card.com (line 6): contains the mark with 1 slip
        visa -> v1sa: replace "i" with "1" at position 2
        v1sa -> v1sa-card: add "-card" after

    Oracle: 2 names
      0racledb.com (line 13): contains the mark with 1 slip
        oracle -> 0racle: replace "o" with "0" at position 1
        0racle -> 0racledb: add "db" after
      0rac1e-db.com (line 11): contains the mark with 2 slips
        oracle -> 0racle: replace "o" with "0" at position 1
        0racle -> 0rac1e: replace "l" with "1" at position 5
        0rac1e -> 0rac1e-db: add "-db" after

    Checked 14 names, and 6 matched.

    """
  with_tool(() => {
    expect run_on("IBM\nVisa\nOracle\n", disputed, inside: true) == CommandResult { stdout }
  })
}

test "a name goes under every mark that's inside it, unless it matches as a whole" with scenarios {
  disputed = "micros0ft-visa.com\nmicrosft.com\nvisaa.com\n"
  stdout = """
    Microsoft: 2 names
      microsft.com (line 2): 1 slip
        microsoft -> microsft: drop "o" at position 7
      micros0ft-visa.com (line 1): contains the mark with 1 slip
        microsoft -> micros0ft: replace "o" with "0" at position 7
        micros0ft -> micros0ft-visa: add "-visa" after

    Micro: 1 name
      micros0ft-visa.com (line 1): contains the mark itself
        micro -> micros0ft-visa: add "s0ft-visa" after

    Visa: 2 names
      visaa.com (line 3): 1 slip
        visa -> visaa: double "a" at position 4
      micros0ft-visa.com (line 1): contains the mark itself
        visa -> micros0ft-visa: add "micros0ft-" before

    Checked 3 names, and 3 matched.

    """
  with_tool(() => {
    expect run_on("Microsoft\nMicro\nVisa\n", disputed, inside: true) == CommandResult { stdout }
  })
}

test "the piece has the fewest slips, and then is the longest, and then the leftmost"
    with scenarios {
  disputed = """
    netf1ix-netflix.com
    netflix-netflix.com
    netflx-netf1ix.com
    mynetflxi.com
    netflixx-tv.com

    """
  stdout = """
    Netflix: 5 names
      netf1ix-netflix.com (line 1): contains the mark itself
        netflix -> netf1ix-netflix: add "netf1ix-" before
      netflix-netflix.com (line 2): contains the mark itself
        netflix -> netflix-netflix: add "-netflix" after
      netflixx-tv.com (line 5): contains the mark itself
        netflix -> netflixx-tv: add "x-tv" after
      netflx-netf1ix.com (line 3): contains the mark with 1 slip
        netflix -> netf1ix: replace "l" with "1" at position 5
        netf1ix -> netflx-netf1ix: add "netflx-" before
      mynetflxi.com (line 4): contains the mark with 1 slip
        netflix -> netflxi: swap "i" and "x" at position 6
        netflxi -> mynetflxi: add "my" before

    Checked 5 names, and 5 matched.

    """
  with_tool(() => {
    expect run_on("Netflix\n", disputed, inside: true) == CommandResult { stdout }
  })
}

test "a piece is a run of the decoded letters, with case ignored" with scenarios {
  disputed = "xn--pypal--3nfvs3hqd.com\nxn--ibm-dma.com\nxn--ibm--epa.com\nBÜRO-IBM.CO.UK\n"
  stdout = """
    PayPal: 1 name
      xn--pypal--3nfvs3hqd.com (line 1): contains the mark with 1 slip
        paypal -> pаypal: replace "a" with "а" (U+0430) at position 2
        pаypal -> pаypal-вход: add "-вход" after

    IBM: 2 names
      xn--ibm--epa.com (line 3): contains the mark itself
        ibm -> ibm-é: add "-é" after
      BÜRO-IBM.CO.UK (line 4): contains the mark itself
        ibm -> büro-ibm: add "büro-" before

    Checked 4 names, and 3 matched.

    """
  with_tool(() => {
    expect run_on("PayPal\nIBM\n", disputed, inside: true) == CommandResult { stdout }
  })
}

test "names from a pipe are searched for pieces, and a host name is still refused" with scenarios {
  disputed = """
    # from the registry
    win-c0cacola-prize.shop
    hotels.booking
    login.booking-id.com

    WWWBooking.com.
    drinkcoca-cola.com

    """
  stdout = """
    Coca-Cola: 2 names
      drinkcoca-cola.com (line 7): contains the mark itself
        coca-cola -> drinkcoca-cola: add "drink" before
      win-c0cacola-prize.shop (line 2): contains the mark with 2 slips
        coca-cola -> c0ca-cola: replace "o" with "0" at position 2
        c0ca-cola -> c0cacola: drop "-" at position 5
        c0cacola -> win-c0cacola-prize: add "win-" before and "-prize" after

    Booking.com: 1 name
      WWWBooking.com. (line 6): contains the mark itself
        booking -> wwwbooking: add "www" before

    Checked 4 names, and 3 matched.
    INCOMPLETE: 1 line couldn't be checked.

    """
  with_tool(() => {
    expect run_on("Coca-Cola\nBooking.com\n", disputed, inside: true).stdout == stdout
    expect run_command("{command} --inside", input: disputed)
      == incomplete(stdout, [(4, about_ending)], file_name: "standard input")
  })
}

test "a piece may end at the last letter that a name can have" with scenarios {
  added = "{"a".repeat(28)}-{"x".repeat(27)}-"
  disputed = "{added}paypa1.com\nx{added}paypa1.com\npaypal.com\n"
  stdout = """
    PayPal: 2 names
      paypal.com (line 3): the mark itself
      {added}paypa1.com (line 1): contains the mark with 1 slip
        paypal -> paypa1: replace "l" with "1" at position 6
        paypa1 -> {added}paypa1: add "{added}" before

    Checked 2 names, and 2 matched.
    INCOMPLETE: 1 line couldn't be checked.

    """
  message = "there are more than 63 letters before the ending"
  with_tool(() => {
    expect run_on("PayPal\n", disputed, inside: true) == incomplete(stdout, [(2, message)])
  })
}

test "the limits that the README gives are real" with scenarios {
  stdout = """
    Apple: 1 name
      pineapple.com (line 1): contains the mark itself
        apple -> pineapple: add "pine" before

    IBM: 0 names

    Checked 2 names, and 1 matched.

    """
  with_tool(() => {
    expect run_on("Apple\nIBM\n", "pineapple.com\nibm24.com\n", inside: true)
      == CommandResult { stdout }
  })
}

// Returns each entry of a report, after the mark that it's under.
fn entries_of(printed: Str) -> List<Text> {
  var entries = List<Text>(), mark = ""
  for line in printed.lines() {
    if line.starts_with("    ") {
      entries[entries.size - 1].add("\n{line}")
    } else if line.starts_with("  ") {
      entries.push("{mark}:{line}")
    } else {
      mark = line.cut(':').0
    }
  }

  entries
}

// Compares the report with the plain version's, and with the report that has no option.
fn check_inside(marks: [Text], groups: model.Groups, labels: [Text]) {
  (similar, disputed) = (model.table_text(groups), labels.join(sim.one_of([".com\n", "\r\n"])))
  with_tool(() => {
    run = run_on(marks.join("\n"), disputed, similar, inside: true)
    parsed = marks.map(mark => name_of(mark))
    expect run.stdout == plain.report(parsed, table_of(similar), disputed, looks_inside: true)

    without = run_command("{command} names")
    expect (run.exit_code, run.stderr) == (without.exit_code, without.stderr)
    expect entries_of(run.stdout).filter(entry => not entry.contains("): contains the mark"))
      == entries_of(without.stdout)
  })
}

test "with --inside, any report is the plain version's, and only gains entries" (_seed: u16)
    with scenarios {
  set_time_limit(120s)
  (marks, groups) = (model.any_marks(), model.any_groups())
  marks_and_longer = Set.of(marks + marks.map(mark => mark + model.any_word(4))).keys()
  labels = List.filled_by(60, _ => model.any_longer_label(marks_and_longer, groups))
    + List.filled_by(10, _ => model.any_label(marks_and_longer, groups))
  trace((marks_and_longer, groups))
  check_inside(marks_and_longer, groups, labels)
}

test "so it is with long marks inside, and letters of every width" (_seed: u16) with scenarios {
  set_time_limit(120s)
  load = loads.any_load()
  labels = List.filled_by(30, _ => model.any_longer_label(load.marks.first_items(3), load.groups))
  trace((load.marks, load.groups))
  check_inside(load.marks, load.groups, labels)
}

test "every word near a mark is found as a piece just if it may take those slips" with scenarios {
  set_time_limit(120s)
  mark: Text = "mail-boxes".first_bytes(each(1..=10))
  groups: model.Groups = [["m", "rn"], ["l", "1"]]
  sides = [("", "-q"), ("q-", ""), ("q-", "-q"), ("", "q"), ("q", "-q"), ("q".repeat(51), "")]
  labels = model.distances(mark, groups)
    .keys()
    .flat_map(word => sides.map(((before, after)) => "{before}{word}{after}"))
  check_inside([mark], groups, labels)
}

test "marks inside names are in order when a chapter has several marks" with scenarios {
  set_time_limit(120s)
  marks = List.filled_by(300, number => number.to_radix(36))
  check_inside(marks, [["m", "rn"]], ["8b-8a-0-x", "8b", "88bb-8a-xxx", "xx-8a-8b-xx", "1rnn-xxx"])
}

test "a slip that's made twice is one step" with scenarios {
  disputed = "g00gle.com\ng0ogle.com\nFACEB00K.co.uk\ngoogle.net\n"
  stdout = """
    Google: 3 names
      google.net (line 4): the mark itself
      g0ogle.com (line 2): 1 slip
        google -> g0ogle: replace "o" with "0" at position 2
      g00gle.com (line 1): 2 slips
        google -> g00gle: replace "o" with "0" at positions 2 and 3

    Facebook: 1 name
      FACEB00K.co.uk (line 3): 2 slips
        facebook -> faceb00k: replace "o" with "0" at positions 6 and 7

    Checked 4 names, and 4 matched.

    """
  with_tool(() => {
    expect run_on("Google\nFacebook\n", disputed) == CommandResult { stdout }
  })
}

test "so is a repeated swap, drop or double" with scenarios {
  disputed = "pypl.com\nppayppal.com\napyapl.com\nggle.com\n"
  stdout = """
    PayPal: 3 names
      pypl.com (line 1): 2 slips
        paypal -> pypl: drop "a" at positions 2 and 5
      ppayppal.com (line 2): 2 slips
        paypal -> ppayppal: double "p" at positions 1 and 4
      apyapl.com (line 3): 2 slips
        paypal -> apyapl: swap "p" and "a" at positions 1 and 4

    Google: 1 name
      ggle.com (line 4): 2 slips
        google -> ggle: drop "o" at positions 2 and 3

    Checked 4 names, and 4 matched.

    """
  with_tool(() => {
    write_files("PayPal\nGoogle\n", "")
    expect run_command(command, input: disputed) == CommandResult { stdout }
  })
}

test "both positions count letters in the mark" with scenarios {
  disputed = "rnarnbo.com\ncomerbam.com\n"
  stdout = """
    Mambo: 1 name
      rnarnbo.com (line 1): 2 slips
        mambo -> rnarnbo: replace "m" with "rn" at positions 1 and 3

    CornerBarn: 1 name
      comerbam.com (line 2): 2 slips
        cornerbarn -> comerbam: replace "rn" with "m" at positions 3 and 9

    Checked 2 names, and 2 matched.

    """
  with_tool(() => {
    expect run_on("Mambo\nCornerBarn\n", disputed) == CommandResult { stdout }
  })
}

test "a repeated letter beyond ASCII gets its code points once" with scenarios {
  disputed = "xn--ggle-55da.com\ncafé-bb.fr\n"
  stdout = """
    Google: 1 name
      xn--ggle-55da.com (line 1): 2 slips
        google -> gооgle: replace "o" with "о" (U+043E) at positions 2 and 3

    Café-Bébé: 1 name
      café-bb.fr (line 2): 2 slips
        café-bébé -> café-bb: drop "é" (U+00E9) at positions 7 and 9

    Checked 2 names, and 2 matched.

    """
  with_tool(() => {
    expect run_on("Google\nCafé-Bébé\n", disputed) == CommandResult { stdout }
  })
}

test "slips that differ in their kind or in a letter stay two steps" with scenarios {
  disputed = "1id1.com\n11dl.com\n1idi.com\nmeerceds.com\n"
  stdout = """
    Lidl: 3 names
      1id1.com (line 1): 2 slips
        lidl -> 1id1: replace "l" with "1" at positions 1 and 4
      11dl.com (line 2): 2 slips
        lidl -> 1idl: replace "l" with "1" at position 1
        1idl -> 11dl: replace "i" with "1" at position 2
      1idi.com (line 3): 2 slips
        lidl -> 1idl: replace "l" with "1" at position 1
        1idl -> 1idi: replace "l" with "i" at position 4

    Mercedes: 1 name
      meerceds.com (line 4): 2 slips
        mercedes -> meercedes: double "e" at position 2
        meercedes -> meerceds: drop "e" at position 8

    Checked 4 names, and 4 matched.

    """
  with_tool(() => {
    expect run_on("Lidl\nMercedes\n", disputed) == CommandResult { stdout }
  })
}

test "with --inside, a repeated slip leads to the piece" with scenarios {
  disputed = "my-g00gle-id.com\ng00gle.com\nrnarnbo-club.com\nwww.g00gle.com\n"
  stdout = """
    Google: 2 names
      g00gle.com (line 2): 2 slips
        google -> g00gle: replace "o" with "0" at positions 2 and 3
      my-g00gle-id.com (line 1): contains the mark with 2 slips
        google -> g00gle: replace "o" with "0" at positions 2 and 3
        g00gle -> my-g00gle-id: add "my-" before and "-id" after

    Mambo: 1 name
      rnarnbo-club.com (line 3): contains the mark with 2 slips
        mambo -> rnarnbo: replace "m" with "rn" at positions 1 and 3
        rnarnbo -> rnarnbo-club: add "-club" after

    Checked 3 names, and 3 matched.
    INCOMPLETE: 1 line couldn't be checked.

    """
  with_tool(() => {
    expect run_on("Google\nMambo\n", disputed, inside: true) == incomplete(stdout, [(4, about_www)])
  })
}

test "a slip that works on what the first one made keeps its own step" with scenarios {
  disputed = "ooggle.com\ngoooogle.com\npaaaypal.com\npaypaloo.com\n"
  stdout = """
    Google: 2 names
      ooggle.com (line 1): 2 slips
        google -> ogogle: swap "g" and "o" at position 1
        ogogle -> ooggle: swap "g" and "o" at position 2
      goooogle.com (line 2): 2 slips
        google -> gooogle: double "o" at position 2
        gooogle -> goooogle: double "o" at position 2

    PayPal: 2 names
      paaaypal.com (line 3): 2 slips
        paypal -> paaypal: double "a" at position 2
        paaypal -> paaaypal: double "a" at position 2
      paypaloo.com (line 4): 2 slips
        paypal -> paypalo: replace "l" with "lo" at position 6
        paypalo -> paypaloo: replace "l" with "lo" at position 6

    Checked 4 names, and 4 matched.

    """
  with_tool(() => {
    expect run_on("Google\nPayPal\n", disputed, "l lo\n") == CommandResult { stdout }
  })
}

// Here slips that are alike come side by side, overlap, or share just one of their letters.
test "every word near a repetitive mark is told as the plain version tells it" with scenarios {
  set_time_limit(120s)
  mark = each("mmm", "rnrnn", "ababb", "abacbc", "бұбұб1", "{"ab".repeat(31)}a")
  groups: model.Groups = [["m", "rn"], ["ab", "ca", "б"], ["bb", "ұb"]]
  labels = model.distances(mark, groups).keys()
  with_tool(() => check_report(mark, model.table_text(groups), labels.join("\n")))
}
