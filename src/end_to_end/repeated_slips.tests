// When two slips are given as one step, and when they stay two.
import server/scenarios { CommandResult, run_command }
import ../main { about_www, check_report, command, incomplete, run_on, with_tool, write_files }
import ../model

test "a slip that's made twice is one step" with scenarios {
  disputed = "g00gle.com\ng0ogle.com\nFACEB00K.co.uk\ngoogle.net\n"
  stdout = """
    Google: 3 names
      google.net (line 4): the mark itself
      g0ogle.com (line 2): 1 slip
        google -> g0ogle: replace "o" with "0" at position 2
      g00gle.com (line 1): 2 slips
        google -> g00gle: replace "o" with "0" at positions 2 and 3

    Facebook: 1 name
      FACEB00K.co.uk (line 3): 2 slips
        facebook -> faceb00k: replace "o" with "0" at positions 6 and 7

    Checked 4 names, and 4 matched.

    """
  with_tool(() => {
    expect run_on("Google\nFacebook\n", disputed) == CommandResult { stdout }
  })
}

test "so is a repeated swap, drop or double" with scenarios {
  disputed = "pypl.com\nppayppal.com\napyapl.com\nggle.com\n"
  stdout = """
    PayPal: 3 names
      pypl.com (line 1): 2 slips
        paypal -> pypl: drop "a" at positions 2 and 5
      ppayppal.com (line 2): 2 slips
        paypal -> ppayppal: double "p" at positions 1 and 4
      apyapl.com (line 3): 2 slips
        paypal -> apyapl: swap "p" and "a" at positions 1 and 4

    Google: 1 name
      ggle.com (line 4): 2 slips
        google -> ggle: drop "o" at positions 2 and 3

    Checked 4 names, and 4 matched.

    """
  with_tool(() => {
    write_files("PayPal\nGoogle\n", "")
    expect run_command(command, input: disputed) == CommandResult { stdout }
  })
}

test "both positions count letters in the mark" with scenarios {
  disputed = "rnarnbo.com\ncomerbam.com\n"
  stdout = """
    Mambo: 1 name
      rnarnbo.com (line 1): 2 slips
        mambo -> rnarnbo: replace "m" with "rn" at positions 1 and 3

    CornerBarn: 1 name
      comerbam.com (line 2): 2 slips
        cornerbarn -> comerbam: replace "rn" with "m" at positions 3 and 9

    Checked 2 names, and 2 matched.

    """
  with_tool(() => {
    expect run_on("Mambo\nCornerBarn\n", disputed) == CommandResult { stdout }
  })
}

test "a repeated letter beyond ASCII gets its code points once" with scenarios {
  disputed = "xn--ggle-55da.com\ncafé-bb.fr\n"
  stdout = """
    Google: 1 name
      xn--ggle-55da.com (line 1): 2 slips
        google -> gооgle: replace "o" with "о" (U+043E) at positions 2 and 3

    Café-Bébé: 1 name
      café-bb.fr (line 2): 2 slips
        café-bébé -> café-bb: drop "é" (U+00E9) at positions 7 and 9

    Checked 2 names, and 2 matched.

    """
  with_tool(() => {
    expect run_on("Google\nCafé-Bébé\n", disputed) == CommandResult { stdout }
  })
}

test "slips that differ in their kind or in a letter stay two steps" with scenarios {
  disputed = "1id1.com\n11dl.com\n1idi.com\nmeerceds.com\n"
  stdout = """
    Lidl: 3 names
      1id1.com (line 1): 2 slips
        lidl -> 1id1: replace "l" with "1" at positions 1 and 4
      11dl.com (line 2): 2 slips
        lidl -> 1idl: replace "l" with "1" at position 1
        1idl -> 11dl: replace "i" with "1" at position 2
      1idi.com (line 3): 2 slips
        lidl -> 1idl: replace "l" with "1" at position 1
        1idl -> 1idi: replace "l" with "i" at position 4

    Mercedes: 1 name
      meerceds.com (line 4): 2 slips
        mercedes -> meercedes: double "e" at position 2
        meercedes -> meerceds: drop "e" at position 8

    Checked 4 names, and 4 matched.

    """
  with_tool(() => {
    expect run_on("Lidl\nMercedes\n", disputed) == CommandResult { stdout }
  })
}

test "with --inside, a repeated slip leads to the piece" with scenarios {
  disputed = "my-g00gle-id.com\ng00gle.com\nrnarnbo-club.com\nwww.g00gle.com\n"
  stdout = """
    Google: 2 names
      g00gle.com (line 2): 2 slips
        google -> g00gle: replace "o" with "0" at positions 2 and 3
      my-g00gle-id.com (line 1): contains the mark with 2 slips
        google -> g00gle: replace "o" with "0" at positions 2 and 3
        g00gle -> my-g00gle-id: add "my-" before and "-id" after

    Mambo: 1 name
      rnarnbo-club.com (line 3): contains the mark with 2 slips
        mambo -> rnarnbo: replace "m" with "rn" at positions 1 and 3
        rnarnbo -> rnarnbo-club: add "-club" after

    Checked 3 names, and 3 matched.
    INCOMPLETE: 1 line couldn't be checked.

    """
  with_tool(() => {
    expect run_on("Google\nMambo\n", disputed, inside: true) == incomplete(stdout, [(4, about_www)])
  })
}

test "a slip that works on what the first one made keeps its own step" with scenarios {
  disputed = "ooggle.com\ngoooogle.com\npaaaypal.com\npaypaloo.com\n"
  stdout = """
    Google: 2 names
      ooggle.com (line 1): 2 slips
        google -> ogogle: swap "g" and "o" at position 1
        ogogle -> ooggle: swap "g" and "o" at position 2
      goooogle.com (line 2): 2 slips
        google -> gooogle: double "o" at position 2
        gooogle -> goooogle: double "o" at position 2

    PayPal: 2 names
      paaaypal.com (line 3): 2 slips
        paypal -> paaypal: double "a" at position 2
        paaypal -> paaaypal: double "a" at position 2
      paypaloo.com (line 4): 2 slips
        paypal -> paypalo: replace "l" with "lo" at position 6
        paypalo -> paypaloo: replace "l" with "lo" at position 6

    Checked 4 names, and 4 matched.

    """
  with_tool(() => {
    expect run_on("Google\nPayPal\n", disputed, "l lo\n") == CommandResult { stdout }
  })
}

test "goooogle stays two steps, though one would be true of it" with scenarios {
  stdout = """
    Google: 2 names
      goooogle.com (line 1): 2 slips
        google -> gooogle: double "o" at position 2
        gooogle -> goooogle: double "o" at position 2
      ooggle.com (line 2): 2 slips
        google -> ogogle: swap "g" and "o" at position 1
        ogogle -> ooggle: swap "g" and "o" at position 2

    Checked 2 names, and 2 matched.

    """
  with_tool(() => {
    expect run_on("Google\n", "goooogle.com\nooggle.com\n", "o 0\n") == CommandResult { stdout }
  })
}

// Here slips that are alike come side by side, overlap, or share just one of their letters.
test "every word near a repetitive mark is told as the plain version tells it" with scenarios {
  set_time_limit(120s)
  mark = each("mmm", "rnrnn", "ababb", "abacbc", "бұбұб1", "{"ab".repeat(31)}a")
  groups: model.Groups = [["m", "rn"], ["ab", "ca", "б"], ["bb", "ұb"]]
  labels = model.distances(mark, groups).keys()
  with_tool(() => check_report(mark, model.table_text(groups), labels.join("\n")))
}
