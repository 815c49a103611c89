// What --inside adds to the report.
import sim
import server/scenarios { CommandResult, run_command }
import ../loads
import ../main { about_ending, command, incomplete, run_on, with_tool }
import ../model
import ../plain
import ../samples { name_of, table_of }

test "inside matches follow a mark's whole matches, and only come with --inside" with scenarios {
  disputed = "securepaypa1.com\npaypal-login.com\nmy-papya1-id.com\npapya1.net\nexample.com\n"
  stdout = """
    PayPal: 4 names
      papya1.net (line 4): 2 slips
        paypal -> papyal: swap "y" and "p" at position 3
        papyal -> papya1: replace "l" with "1" at position 6
      paypal-login.com (line 2): contains the mark itself
        paypal -> paypal-login: add "-login" after
      securepaypa1.com (line 1): contains the mark with 1 slip
        paypal -> paypa1: replace "l" with "1" at position 6
        paypa1 -> securepaypa1: add "secure" before
      my-papya1-id.com (line 3): contains the mark with 2 slips
        paypal -> papyal: swap "y" and "p" at position 3
        papyal -> papya1: replace "l" with "1" at position 6
        papya1 -> my-papya1-id: add "my-" before and "-id" after

    Checked 5 names, and 4 matched.

    """
  without = """
    PayPal: 1 name
      papya1.net (line 4): 2 slips
        paypal -> papyal: swap "y" and "p" at position 3
        papyal -> papya1: replace "l" with "1" at position 6

    Checked 5 names, and 1 matched.

    """
  with_tool(() => {
    expect run_on("PayPal\n", disputed, inside: true) == CommandResult { stdout }
    expect run_command("{command} names") == CommandResult { stdout: without }
  })
}

test "short pieces get fewer slips, and so do those that aren't set off" with scenarios {
  disputed = """
    ibm-jobs.com
    ibmjobs.com
    ibm24.com
    1bm-jobs.com
    ibrn-jobs.com
    v1sa-card.com
    myvisa.com
    myv1sa.com
    isa-rates.com
    miracle.com
    0rac1e-db.com
    0rac1edb.com
    0racledb.com
    race-day.com

    """
  stdout = """
    IBM: 2 names
      ibm-jobs.com (line 1): contains the mark itself
        ibm -> ibm-jobs: add "-jobs" after
      ibrn-jobs.com (line 5): contains the mark with 1 slip
        ibm -> ibrn: replace "m" with "rn" at position 3
        ibrn -> ibrn-jobs: add "-jobs" after

    Visa: 2 names
      myvisa.com (line 7): contains the mark itself
        visa -> myvisa: add "my" before
      v1sa-card.com (line 6): contains the mark with 1 slip
        visa -> v1sa: replace "i" with "1" at position 2
        v1sa -> v1sa-card: add "-card" after

    Oracle: 2 names
      0racledb.com (line 13): contains the mark with 1 slip
        oracle -> 0racle: replace "o" with "0" at position 1
        0racle -> 0racledb: add "db" after
      0rac1e-db.com (line 11): contains the mark with 2 slips
        oracle -> 0racle: replace "o" with "0" at position 1
        0racle -> 0rac1e: replace "l" with "1" at position 5
        0rac1e -> 0rac1e-db: add "-db" after

    Checked 14 names, and 6 matched.

    """
  with_tool(() => {
    expect run_on("IBM\nVisa\nOracle\n", disputed, inside: true) == CommandResult { stdout }
  })
}

test "a name goes under every mark that's inside it, unless it matches as a whole" with scenarios {
  disputed = "micros0ft-visa.com\nmicrosft.com\nvisaa.com\n"
  stdout = """
    Microsoft: 2 names
      microsft.com (line 2): 1 slip
        microsoft -> microsft: drop "o" at position 7
      micros0ft-visa.com (line 1): contains the mark with 1 slip
        microsoft -> micros0ft: replace "o" with "0" at position 7
        micros0ft -> micros0ft-visa: add "-visa" after

    Micro: 1 name
      micros0ft-visa.com (line 1): contains the mark itself
        micro -> micros0ft-visa: add "s0ft-visa" after

    Visa: 2 names
      visaa.com (line 3): 1 slip
        visa -> visaa: double "a" at position 4
      micros0ft-visa.com (line 1): contains the mark itself
        visa -> micros0ft-visa: add "micros0ft-" before

    Checked 3 names, and 3 matched.

    """
  with_tool(() => {
    expect run_on("Microsoft\nMicro\nVisa\n", disputed, inside: true) == CommandResult { stdout }
  })
}

test "a whole match isn't searched for pieces, and an underscore sets none off" with scenarios {
  disputed = "ibm_jobs.com\nsnapples.com\nsnaapple.com\n"
  stdout = """
    IBM: 0 names

    Apple: 1 name
      snapples.com (line 2): contains the mark itself
        apple -> snapples: add "sn" before and "s" after

    Snapple: 2 names
      snaapple.com (line 3): 1 slip
        snapple -> snaapple: double "a" at position 3
      snapples.com (line 2): contains the mark itself
        snapple -> snapples: add "s" after

    Checked 3 names, and 2 matched.

    """
  with_tool(() => {
    expect run_on("IBM\nApple\nSnapple\n", disputed, "l 1\n", inside: true)
      == CommandResult { stdout }
  })
}

test "the piece has the fewest slips, and then is the longest, and then the leftmost"
    with scenarios {
  disputed = """
    netf1ix-netflix.com
    netflix-netflix.com
    netflx-netf1ix.com
    mynetflxi.com
    netflixx-tv.com

    """
  stdout = """
    Netflix: 5 names
      netf1ix-netflix.com (line 1): contains the mark itself
        netflix -> netf1ix-netflix: add "netf1ix-" before
      netflix-netflix.com (line 2): contains the mark itself
        netflix -> netflix-netflix: add "-netflix" after
      netflixx-tv.com (line 5): contains the mark itself
        netflix -> netflixx-tv: add "x-tv" after
      netflx-netf1ix.com (line 3): contains the mark with 1 slip
        netflix -> netf1ix: replace "l" with "1" at position 5
        netf1ix -> netflx-netf1ix: add "netflx-" before
      mynetflxi.com (line 4): contains the mark with 1 slip
        netflix -> netflxi: swap "i" and "x" at position 6
        netflxi -> mynetflxi: add "my" before

    Checked 5 names, and 5 matched.

    """
  with_tool(() => {
    expect run_on("Netflix\n", disputed, inside: true) == CommandResult { stdout }
  })
}

test "a piece is a run of the decoded letters, with case ignored" with scenarios {
  disputed = "xn--pypal--3nfvs3hqd.com\nxn--ibm-dma.com\nxn--ibm--epa.com\nBÜRO-IBM.CO.UK\n"
  stdout = """
    PayPal: 1 name
      xn--pypal--3nfvs3hqd.com (line 1): contains the mark with 1 slip
        paypal -> pаypal: replace "a" with "а" (U+0430) at position 2
        pаypal -> pаypal-вход: add "-вход" after

    IBM: 2 names
      xn--ibm--epa.com (line 3): contains the mark itself
        ibm -> ibm-é: add "-é" after
      BÜRO-IBM.CO.UK (line 4): contains the mark itself
        ibm -> büro-ibm: add "büro-" before

    Checked 4 names, and 3 matched.

    """
  with_tool(() => {
    expect run_on("PayPal\nIBM\n", disputed, inside: true) == CommandResult { stdout }
  })
}

test "names from a pipe are searched for pieces, and a host name is still refused" with scenarios {
  disputed = """
    # from the registry
    win-c0cacola-prize.shop
    hotels.booking
    login.booking-id.com

    WWWBooking.com.
    drinkcoca-cola.com

    """
  stdout = """
    Coca-Cola: 2 names
      drinkcoca-cola.com (line 7): contains the mark itself
        coca-cola -> drinkcoca-cola: add "drink" before
      win-c0cacola-prize.shop (line 2): contains the mark with 2 slips
        coca-cola -> c0ca-cola: replace "o" with "0" at position 2
        c0ca-cola -> c0cacola: drop "-" at position 5
        c0cacola -> win-c0cacola-prize: add "win-" before and "-prize" after

    Booking.com: 1 name
      WWWBooking.com. (line 6): contains the mark itself
        booking -> wwwbooking: add "www" before

    Checked 4 names, and 3 matched.
    INCOMPLETE: 1 line couldn't be checked.

    """
  with_tool(() => {
    expect run_on("Coca-Cola\nBooking.com\n", disputed, inside: true).stdout == stdout
    expect run_command("{command} --inside", input: disputed)
      == incomplete(stdout, [(4, about_ending)], file_name: "standard input")
  })
}

test "a piece may end at the last letter that a name can have" with scenarios {
  added = "{"a".repeat(28)}-{"x".repeat(27)}-"
  disputed = "{added}paypa1.com\nx{added}paypa1.com\npaypal.com\n"
  stdout = """
    PayPal: 2 names
      paypal.com (line 3): the mark itself
      {added}paypa1.com (line 1): contains the mark with 1 slip
        paypal -> paypa1: replace "l" with "1" at position 6
        paypa1 -> {added}paypa1: add "{added}" before

    Checked 2 names, and 2 matched.
    INCOMPLETE: 1 line couldn't be checked.

    """
  message = "there are more than 63 letters before the ending"
  with_tool(() => {
    expect run_on("PayPal\n", disputed, inside: true) == incomplete(stdout, [(2, message)])
  })
}

test "the limits that the README gives are real" with scenarios {
  stdout = """
    Apple: 1 name
      pineapple.com (line 1): contains the mark itself
        apple -> pineapple: add "pine" before

    IBM: 0 names

    Checked 2 names, and 1 matched.

    """
  with_tool(() => {
    expect run_on("Apple\nIBM\n", "pineapple.com\nibm24.com\n", inside: true)
      == CommandResult { stdout }
  })
}

// Returns each entry of a report, after the mark that it's under.
fn entries_of(printed: Str) -> List<Text> {
  var entries = List<Text>(), mark = ""
  for line in printed.lines() {
    if line.starts_with("    ") {
      entries[entries.size - 1].add("\n{line}")
    } else if line.starts_with("  ") {
      entries.push("{mark}:{line}")
    } else {
      mark = line.cut(':').0
    }
  }

  entries
}

// Compares the report with the plain version's, and with the report that has no option.
fn check_inside(marks: [Text], groups: model.Groups, labels: [Text]) {
  (similar, disputed) = (model.table_text(groups), labels.join(sim.one_of([".com\n", "\r\n"])))
  with_tool(() => {
    run = run_on(marks.join("\n"), disputed, similar, inside: true)
    parsed = marks.map(mark => name_of(mark))
    expect run.stdout == plain.report(parsed, table_of(similar), disputed, looks_inside: true)

    without = run_command("{command} names")
    expect (run.exit_code, run.stderr) == (without.exit_code, without.stderr)
    expect entries_of(run.stdout).filter(entry => not entry.contains("): contains the mark"))
      == entries_of(without.stdout)
  })
}

test "with --inside, any report is the plain version's, and only gains entries" (_seed: u16)
    with scenarios {
  set_time_limit(120s)
  (marks, groups) = (model.any_marks(), model.any_groups())
  marks_and_longer = Set.of(marks + marks.map(mark => mark + model.any_word(4))).keys()
  labels = List.filled_by(60, _ => model.any_longer_label(marks_and_longer, groups))
    + List.filled_by(10, _ => model.any_label(marks_and_longer, groups))
  trace((marks_and_longer, groups))
  check_inside(marks_and_longer, groups, labels)
}

test "so it is with long marks inside, and letters of every width" (_seed: u16) with scenarios {
  set_time_limit(120s)
  load = loads.any_load()
  labels = List.filled_by(30, _ => model.any_longer_label(load.marks.first_items(3), load.groups))
  trace((load.marks, load.groups))
  check_inside(load.marks, load.groups, labels)
}

test "every word near a mark is found as a piece just if it may take those slips" with scenarios {
  set_time_limit(120s)
  mark: Text = "mail-boxes".first_bytes(each(1..=10))
  groups: model.Groups = [["m", "rn"], ["l", "1"]]
  sides = [("", "-q"), ("q-", ""), ("q-", "-q"), ("", "q"), ("q", "-q"), ("q".repeat(51), "")]
  labels = model.distances(mark, groups)
    .keys()
    .flat_map(word => sides.map(((before, after)) => "{before}{word}{after}"))
  check_inside([mark], groups, labels)
}

test "marks inside names are in order when a chapter has several marks" with scenarios {
  set_time_limit(120s)
  marks = List.filled_by(300, number => number.to_radix(36))
  check_inside(marks, [["m", "rn"]], ["8b-8a-0-x", "8b", "88bb-8a-xxx", "xx-8a-8b-xx", "1rnn-xxx"])
}
