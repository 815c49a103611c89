// What the marks and the table may hold. A mistake in either stops the run, with no report.
import server/scenarios { CommandResult, run_command, write_file }
import ../main { about_character, about_form, command, refusal, run_on, with_tool }

test "a missing file, a bad table or a bad mark gives no report" with scenarios {
  with_tool(() => {
    expect run_command("{command} x") == refusal("\"x\": no such file or folder")
    write_file("table", "m rn\no0\n")
    expect run_command(command)
      == refusal("table, line 2: expected two or more lookalikes, with spaces between them")
    write_file("marks", "\nAcme Corp\n")
    expect run_command(command) == refusal("marks, line 2: {about_character("a space")}")
  })
}

test "a file with no marks doesn't clear a name" with scenarios {
  with_tool(() => {
    expect run_on("# to be filled in\n\n", "paypa1.com\n")
      == refusal("marks: the file has no marks")
  })
}

test "a sign in a mark doesn't use up a slip" with scenarios {
  with_tool(() => {
    expect run_on("PayPal®\n", "paypal.com\npapya1.com\n")
      == refusal("marks, line 1: {about_character("U+00AE")}")
    expect run_on("Coca\u{2011}Cola\n", "coca-cola.com\n")
      == refusal("marks, line 1: {about_character("U+2011")}")
  })
}

test "a mark that's pasted with a ligature doesn't miss its own name" with scenarios {
  with_tool(() => {
    expect run_on("Visa\nPﬁzer\n", "pfizer.com\n") == refusal("marks, line 2: {about_form("FB01")}")
    expect run_on("ｿﾆｰ\n", "ソニー.jp\n") == refusal("marks, line 1: {about_form("FF7F")}")
  })
}

test "a line of the table needs two entries" with scenarios {
  with_tool(() => {
    expect run_on("PayPal\n", "paypa1.com\n", "l 1\no0\n")
      == refusal("table, line 2: expected two or more lookalikes, with spaces between them")
  })
}

test "a table saved with CR alone isn't read as one group" with scenarios {
  message = "U+000D is a line break between two entries, but lines have to end with LF or CR LF"
  with_tool(() => {
    expect run_on("PayPal\n", "paypao.com\npaypa1.com\n", "l 1\ro 0\r")
      == refusal("table, line 1: {message}")
    expect run_on("PayPal\n", "paypao.com\n", "m rn\nl 1 \u{2028} o 0\ns 5\n")
      == refusal("table, line 2: {message.replace("000D", "2028")}")
  })
}

test "other spaces separate entries, and any may be at the ends of a line" with scenarios {
  similar = "l\tI\r\n好\u{3000}女子\r\n\u{c}\nσ ς\u{c}\no 0\r"
  stdout = """
    PayPal: 1 name
      paypai.com (line 1): 1 slip
        paypal -> paypai: replace "l" with "i" at position 6

    好味: 1 name
      女子味.cn (line 3): 1 slip
        好味 -> 女子味: replace "好" (U+597D) with "女子" (U+5973 U+5B50) at position 1

    ΟΔΟΣ: 1 name
      οδος.gr (line 4): 1 slip
        οδοσ -> οδος: replace "σ" (U+03C3) with "ς" (U+03C2) at position 4

    Checked 4 names, and 3 matched.

    """
  with_tool(() => {
    expect run_on("PayPal\n好味\nΟΔΟΣ\n", "paypai.com\npaypao.com\n女子味.cn\nοδος.gr\n", similar)
      == CommandResult { stdout }
  })
}

test "a table that pairs f with the long s doesn't accuse a name with a plain s" with scenarios {
  with_tool(() => {
    expect run_on("Facebook\n", "sacebook.com\nfaceb0ok.com\n", "o 0\nf ſ\n")
      == refusal("table, line 2: U+017F can't be in an entry, since it would be read as \"s\"")
  })
}
