// Which endings a name or a mark may have.
import server/scenarios { CommandResult, run_command }
import ../main {
  about_ending, command, incomplete, listed_lines, one_for_l, refusal, run_on, with_tool,
}

test "a host name isn't passed as checked, or taken for the mark itself" with scenarios {
  disputed = """
    login.paypa1.com
    paypal.evil.com
    paypal..com
    paypa1.com
    mail.weather.co.uk
    weather.gouv.fr
    paypa1.uk.com
    paypa1.com..
    xn--pypal-4ve.evil.com
    paypa1.c0.uk

    """
  stdout = "PayPal: 1 name\n  paypa1.com (line 4): 1 slip\n{one_for_l}\n"
    + "Checked 1 name, and 1 matched.\nINCOMPLETE: 9 lines couldn't be checked.\n"
  unchecked = [1, 2, 3, 5, 6, 7, 8, 9, 10].map(number => (number, about_ending))
  with_tool(() => {
    expect run_on("PayPal\n", disputed) == incomplete(stdout, unchecked)
  })
}

test "a mark isn't cut short at a dot that can't begin an ending" with scenarios {
  with_tool(() => {
    expect run_on("PayPal\nJ.P.Morgan\n", "jpmorgan.com\njj.com\n")
      == refusal("marks, line 2: write the mark without dots, except in an ending like .co.uk")
  })
}

test "an ending may have two short parts, and a dot after it" with scenarios {
  disputed = "paypal\npaypal.\npaypal.com.\npaypal.COM.AU\npaypal.xn--p1ai\npaypa1.co.uk.\r\n"
    + "login.ibm.de\n"
  stdout = """
    PayPal.co.uk: 6 names
      paypal (line 1): the mark itself
      paypal. (line 2): the mark itself
      paypal.com. (line 3): the mark itself
      paypal.COM.AU (line 4): the mark itself
      paypal.xn--p1ai (line 5): the mark itself
      paypa1.co.uk. (line 6): 1 slip
    {one_for_l}
    Checked 7 names, and 6 matched.

    """
  with_tool(() => {
    expect run_on("PayPal.co.uk\n", disputed) == CommandResult { stdout }
    expect run_command(command, input: disputed) == CommandResult { stdout }
  })
}

// What may follow a dot, and whether it can be the first or the second part of an ending of two.
table Part | text: Str  | can_lead: Bool | can_follow: Bool {
  empty    | ""         | false          | false
  one      | "a"        | false          | false
  two      | "Uk"       | true           | true
  three    | "coM"      | true           | false
  four     | "gouv"     | false          | false
  digit    | "c0"       | false          | false
  hyphen   | "a-b"      | false          | false
  encoded  | "xn--p1ai" | false          | false
  accented | "é"        | false          | false
}

fn is_allowed(parts: [Part]) -> Bool {
  match parts[..parts.size - Int(parts.last() == :empty)] {
    [] => true
    [only] => only != :empty
    [first, second] => first.can_lead and second.can_follow
    else => false
  }
}

fn endings_of_up_to(count: Size) -> List<List<Part>> {
  if count == 0 { return [[]] }
  [List<Part>()] + endings_of_up_to(count - 1).flat_map(rest => Part.all.map(part => [part] + rest))
}

fn spell(label: Str, parts: [Part]) -> Text {
  "{label}{parts.map(part => ".{part.text}").join("")}"
}

test "a name is checked just if its ending is allowed, however near it is to a mark"
    with scenarios {
  set_time_limit(120s)
  (label, line_end) = (each("acme", "zzzzzzzz", "xn--acm-dma", "acmé"), each("\n", "\r\n"))
  endings = endings_of_up_to(3)
  text = endings.map(parts => spell(label, parts) + line_end).join("")
  refused = List.filled_by(endings.size, at => at + 1).filter(at => not is_allowed(endings[at - 1]))
  checked = endings.size - refused.size
  matched = if label == "zzzzzzzz" { 0 } else { checked }
  with_tool(() => {
    for run in [run_on("Acme", text, "e é"), run_command(command, input: text)] {
      expect run.exit_code == 1 and listed_lines(run) == refused.map(number => some(number))
      expect run.stdout.contains("\nChecked {checked} names, and {matched} matched.\n")
    }
  })
}

test "a mark is accepted just if its ending is allowed" with scenarios {
  set_time_limit(120s)
  with_tool(() => {
    for parts in endings_of_up_to(2) {
      run = run_on("Other\n{spell("Acme", parts)}", "acme.com")
      if is_allowed(parts) {
        expect run.exit_code == 0 and run.stdout.ends_with("and 1 matched.\n")
      } else {
        expect run.exit_code == 2 and run.stdout.is_empty() and listed_lines(run) == [2]
      }
    }
  })
}
