// Compares whole reports with the slow version in plain.tests.
import sim
import server/scenarios
import ../loads
import ../main { check_report, with_tool }
import ../model

const example_marks: Str = embed "../../example/marks.txt"
const example_table: Str = embed "../../example/table.txt"
const example_names: Str = embed "../../example/names.txt"

test "the example's report is the plain version's" with scenarios {
  with_tool(() => check_report(example_marks, example_table, example_names.repeat(20)))
}

test "any report is the plain version's, down to the choice of slips" (_seed: u16) with scenarios {
  (marks, groups) = (model.any_marks(), model.any_groups())
  labels = model.distances(marks[0], groups).keys()
    + List.filled_by(20, _ => model.any_label(marks, groups))
  trace((marks, groups))
  similar = model.table_text(groups)
  with_tool(() => check_report(marks.join("\n"), similar, labels.join(".com\n")))
}

test "so is one with long marks, and letters of every width" (_seed: u16) with scenarios {
  set_time_limit(120s)
  load = loads.any_load()
  trace((load.marks, load.groups))
  labels = List.filled_by(200, _ => model.any_label(load.marks.first_items(3), load.groups))
  (marks, similar) = (load.marks.join("\n"), model.table_text(load.groups))
  with_tool(() => check_report(marks, similar, labels.join(sim.one_of([".com\n", "\r\n"]))))
}

test "the report is the plain version's when a chapter has several marks" with scenarios {
  set_time_limit(120s)
  marks = List.filled_by(300, number => number.to_radix(36))
  with_tool(() => check_report(marks.join("\n"), "m rn", "8b.com\n88b.net\nRN.org\n1rn\n0\nb8\n"))
}
