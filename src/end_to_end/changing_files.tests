// A file that changes during the run never gives a report that mixes its versions.
import sim
import tasks
import server/scenarios { run_command, write_file }
import ../main { bytes_per_read, command, with_tool }

test "a list that's exported again during the run doesn't lose its matches" with scenarios {
  with_tool(() => {
    (run, _) = sim.pause_at_file_operation(
      each(1..=20),
      1m,
      () => run_command("{command} names"),
      _ => write_file("names", "somewhere-else.com\nacrne.com\n"),
    )

    expect run.exit_code == 2 or run.stdout.starts_with("Acme: 1 name\n")
  })
}

// A name, and then enough comments that the list takes several reads.
fn long_list(first: Str, last: Str) -> Text {
  "{first}\n{"#{"-".repeat(1000)}\n".repeat(bytes_per_read / 500)}{last}"
}

test "whenever a file changes, the report is about one version of it, or there's none"
    with scenarios {
  set_time_limit(120s)
  list = long_list("acrne.com", "acm")
  (path, changed) = each(
    ("names", long_list("other.com", "cme")),
    ("names", long_list("somewhere-else.com", "acrne.com")),
    ("names", list + "e.com\n"),
    ("names", "amce.com\n"),
    ("marks", "Other\nAcrne\nAcm\nAcme\n"),
    ("table", "o 0\nc e\n"),
  )

  with_tool(() => {
    write_file("names", list)
    before = run_command("{command} names")
    operation = each(1..=20)
    (run, change) = sim.pause_at_file_operation(
      operation,
      1m,
      () => run_command("{command} names"),
      _ => {
        _ = tasks.sleep(1s)  // The disk's clock moves on.
        write_file(path, changed)
      },
    )

    if operation == 20 { expect change is none }  // So no operation was left out.
    is_refused = change is not none and run.exit_code == 2 and run.stdout.is_empty()
    expect is_refused or run == before or run == run_command("{command} names")
  })
}
