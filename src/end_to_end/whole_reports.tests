// Whole reports: a few that are written out, and many that the slow version in plain.tests makes.
import sim
import server/scenarios { CommandResult, run_command, write_file }
import ../loads
import ../main { check_report, command, run_on, with_tool, write_files }
import ../model

test "a repeated name is listed for each line, and a repeated mark has one group" with scenarios {
  stdout = """
    Cart: 3 names
      cart.org (line 2): the mark itself
      car.com (line 1): 1 slip
        cart -> car: drop "t" at position 4
      car.com (line 3): 1 slip
        cart -> car: drop "t" at position 4

    Carts: 1 name
      carrts.net (line 4): 1 slip
        carts -> carrts: double "r" at position 3

    Card: 2 names
      car.com (line 1): 1 slip
        card -> car: drop "d" at position 4
      car.com (line 3): 1 slip
        card -> car: drop "d" at position 4

    Checked 4 names, and 4 matched.

    """
  with_tool(() => {
    expect run_on("Cart\nCarts\nCard\nCart\n", "car.com\ncart.org\ncar.com\ncarrts.net\n", "l 1\n")
      == CommandResult { stdout }
  })
}

test "a second slip may change what the first made, and a new letter isn't a slip" with scenarios {
  stdout = """
    Web1: 2 names
      webl.com (line 2): 1 slip
        web1 -> webl: replace "1" with "l" at position 4
      webi.com (line 1): 2 slips
        web1 -> webl: replace "1" with "l" at position 4
        webl -> webi: replace "l" with "i" at position 4

    Mail: 1 name
      nail.com (line 3): 2 slips
        mail -> rnail: replace "m" with "rn" at position 1
        rnail -> nail: drop "r" at position 1

    Checked 4 names, and 3 matched.

    """
  with_tool(() => {
    expect run_on("Web1\nMail\n", "webi.com\nwebl.com\nnail.com\nmails.com\n", "1 l\nl i\nm rn\n")
      == CommandResult { stdout }
  })
}

test "an accent is part of its letter, in files with a byte order mark and CR LF" with scenarios {
  disputed = "\u{feff}bu\u{308}cher.de\r\nxn--ipek-qwc.com\r\nipek.com\r\nnestle.com\r\n"
  stdout = """
    Bücher: 1 name
      bu\u{308}cher.de (line 1): the mark itself

    İpek: 2 names
      xn--ipek-qwc.com (line 2): the mark itself
      ipek.com (line 3): 1 slip
        i\u{307}pek -> ipek: drop "\u{307}" (U+0307) at position 2

    Nestlé: 0 names

    Checked 4 names, and 3 matched.

    """
  with_tool(() => {
    write_files("\u{feff}Bücher\r\nİpek\r\nNestlé\r\n", "", "\u{feff}o 0\r\n")
    expect run_command("{command} -", input: disputed) == CommandResult { stdout }

    write_file("table", "e é\n")
    expect run_command(command, input: disputed).stdout.contains("  nestle.com (line 4): 1 slip\n")
  })
}

const example_marks: Str = embed "../../example/marks.txt"
const example_table: Str = embed "../../example/table.txt"
const example_names: Str = embed "../../example/names.txt"

test "the example's report is the plain version's" with scenarios {
  with_tool(() => check_report(example_marks, example_table, example_names.repeat(20)))
}

test "any report is the plain version's, down to the choice of slips" (_seed: u16) with scenarios {
  (marks, groups) = (model.any_marks(), model.any_groups())
  labels = model.distances(marks[0], groups).keys()
    + List.filled_by(20, _ => model.any_label(marks, groups))
  trace((marks, groups))
  similar = model.table_text(groups)
  with_tool(() => check_report(marks.join("\n"), similar, labels.join(".com\n")))
}

test "so is one with long marks, and letters of every width" (_seed: u16) with scenarios {
  set_time_limit(120s)
  load = loads.any_load()
  trace((load.marks, load.groups))
  labels = List.filled_by(200, _ => model.any_label(load.marks.first_items(3), load.groups))
  (marks, similar) = (load.marks.join("\n"), model.table_text(load.groups))
  with_tool(() => check_report(marks, similar, labels.join(sim.one_of([".com\n", "\r\n"]))))
}

test "the report is the plain version's when a chapter has several marks" with scenarios {
  set_time_limit(120s)
  marks = List.filled_by(300, number => number.to_radix(36))
  with_tool(() => check_report(marks.join("\n"), "m rn", "8b.com\n88b.net\nRN.org\n1rn\n0\nb8\n"))
}
