// A line that isn't a name is listed as unchecked, and the others are still searched.
import sim
import server/scenarios { run_command, write_file }
import ../main {
  about_character, about_form, about_www, acme_report, command, incomplete, listed_lines, one_for_l,
  run_on, with_tool,
}
import ../plain
import ../samples { name_of, table_of }

const one_unchecked = "{acme_report}INCOMPLETE: 1 line couldn't be checked.\n"

test "a bad name is reported, and the others are still checked" with scenarios {
  with_tool(() => {
    write_file("names", "acrne.com\nhttp://acme.com\nb.com\n")
    expect run_command("{command} names")
      == incomplete(one_unchecked, [(2, about_character("':'"))])
  })
}

test "a name with a character that can't be seen isn't passed as checked" with scenarios {
  with_tool(() => {
    write_file("names", "acrne.com\n\u{200b}acrne.net\nb.com\n")
    expect run_command("{command} names")
      == incomplete(one_unchecked, [(2, about_character("U+200B"))])
  })
}

test "a name with a sign from pasted text isn't passed as checked" with scenarios {
  disputed = """
    “paypa1.com”
    ｐａｙｐａ１.com
    a.com，paypa1.com
    paypa1.com™
    pay\u{2011}pal.com
    pay·pal.cat
    paypa1.com

    """
  stdout = "PayPal: 1 name\n  paypa1.com (line 7): 1 slip\n{one_for_l}\n"
    + "Checked 2 names, and 1 matched.\nINCOMPLETE: 5 lines couldn't be checked.\n"
  unchecked = [(1, "201C"), (2, "FF50"), (3, "FF0C"), (4, "2122"), (5, "2011")].map(
    ((number, code)) => (number, about_character("U+{code}"))
  )
  with_tool(() => {
    expect run_on("# PayPal® — “the mark”\nPayPal\n", disputed) == incomplete(stdout, unchecked)
  })
}

test "a sign is still compared if the table lists it and an xn-- name holds it" with scenarios {
  stdout = """
    Coca-Cola: 1 name
      xn--cocacola-vn3d.com (line 1): 1 slip
        coca-cola -> coca–cola: replace "-" with "–" (U+2013) at position 5

    Checked 1 name, and 1 matched.
    INCOMPLETE: 1 line couldn't be checked.

    """
  with_tool(() => {
    expect run_on("Coca-Cola\n", "xn--cocacola-vn3d.com\ncoca–cola.com\n", "- –\n")
      == incomplete(stdout, [(2, about_character("U+2013"))])
  })
}

test "a name that's written with a compatibility form isn't passed as checked" with scenarios {
  disputed = """
    pﬁzer.com
    ｿﾆｰ.jp
    𝐩fizer.com
    pfizzer.ﬁ
    xn--pzer-l05x.com
    μtorrent.com
    ソニー.jp

    """
  stdout = """
    Pfizer: 2 names
      pfizzer.ﬁ (line 4): 1 slip
        pfizer -> pfizzer: double "z" at position 4
      xn--pzer-l05x.com (line 5): 1 slip
        pfizer -> pﬁzer: replace "fi" with "ﬁ" (U+FB01) at position 2

    \u{b5}Torrent: 1 name
      μtorrent.com (line 6): the mark itself

    ソニー: 1 name
      ソニー.jp (line 7): the mark itself

    Checked 4 names, and 4 matched.
    INCOMPLETE: 3 lines couldn't be checked.

    """
  unchecked = [(1, about_form("FB01")), (2, about_form("FF7F")), (3, about_form("1D429"))]
  with_tool(() => {
    expect run_on("# from the ﬁling\nPfizer\n\u{b5}Torrent\nソニー\n", disputed, "fi ﬁ\n")
      == incomplete(stdout, unchecked)
  })
}

test "Thai sara am needs another spelling, but a small Cherokee letter doesn't" with scenarios {
  (mark, typed) = ("น้\u{e4d}\u{e32}ดื่ม", "น้\u{e33}ดื่ม")
  disputed = "xn--l3cjz0e0a6hd6a.com\n{typed}.com\np\u{ab7a}ypal.com\n"
  stdout = """
    {mark}: 1 name
      xn--l3cjz0e0a6hd6a.com (line 1): the mark itself

    PayPal: 1 name
      p\u{ab7a}ypal.com (line 3): 1 slip
        paypal -> p\u{13aa}ypal: replace "a" with "\u{13aa}" (U+13AA) at position 2

    Checked 2 names, and 2 matched.
    INCOMPLETE: 1 line couldn't be checked.

    """
  with_tool(() => {
    expect run_on("{mark}\nPayPal\n", disputed, "a \u{ab7a}\n")
      == incomplete(stdout, [(2, about_form("0E33"))])
  })
}

test "www.co.uk and an xn-- name in plain ASCII are refused, but www.com isn't" with scenarios {
  stdout = """
    Acme: 1 name
      acrne.com (line 4): 1 slip
        acme -> acrne: replace "m" with "rn" at position 3

    WWW: 1 name
      www.com (line 3): the mark itself

    Checked 2 names, and 2 matched.
    INCOMPLETE: 2 lines couldn't be checked.

    """
  unchecked = [(1, about_www), (2, "what follows xn-- isn't a valid international name")]
  with_tool(() => {
    expect run_on("Acme\nWWW\n", "www.co.uk\nxn--acme-.com\nwww.com\nacrne.com", "m rn\n")
      == incomplete(stdout, unchecked)
  })
}

// Each of these is a match, is a name that's out of reach, is blank or can't be checked.
table Line | text: Str           | is_name: Bool | is_bad: Bool {
  near     | "AcRNe.com\r"       | true          | false
  encoded  | "xn--acm-dma.co.uk" | true          | false
  accented | " acmé.fr"          | true          | false
  far      | "zzzzzzzz.org"      | true          | false
  blank    | "\r"                | false         | false
  comment  | "# acme.com"        | false         | false
  spaced   | "zzzzzzzz.com 2020" | false         | true
  host     | "www.zzzzzzzz.com"  | false         | true
  damaged  | "xn--zzzzzzzz-.com" | false         | true
  no_label | ".zzzzzzzz"         | false         | true
  sub_host | "zzzzzzzz.acme.com" | false         | true
  quoted   | "«zzzzzzzz.com»"    | false         | true
  signed   | "xn--acm-dma.com™"  | false         | true
  gap      | "acme..com"         | false         | true
}

test "each line is counted as checked, listed as unchecked or blank" (kinds: List<Line>)
    with scenarios {
  // The repeats fill several of the scan's runs, with each line at many places in a block.
  lines = (kinds + [:far]).repeat(600 / (kinds.size + 1) + 1)
  text = lines.map(line => line.text).join("\n")
  bad_numbers = List.filled_by(lines.size, at => at + 1).filter(number => lines[number - 1].is_bad)
  with_tool(() => {
    write_file("table", "m rn\ne é\n")
    write_file("names", text)
    run = if Sim.below(2) == 0 {
      run_command("{command} names")
    } else {
      run_command(command, input: text)
    }

    expect run.stdout == plain.report([name_of("Acme")], table_of("m rn\ne é"), text)
    expect run.stdout.contains("Checked {lines.count(line => line.is_name).with_commas()} name")
    expect run.exit_code == Int(not bad_numbers.is_empty())
    expect listed_lines(run) == bad_numbers.map(number => some(number))
  })
}
