import ./batch { Unchecked }
import ./samples { name_of, table_of }

fn make_scanner(keeps_all: Bool = false) -> Scanner {
  marks = ["acme", "az9", "bücher", "аррӏе", "3年b組金八先生", "a".repeat(60), "abcdefghijklm"].map(
    mark => name_of(mark)
  )
  alphabet = Alphabet(marks, table_of("e é"))
  filter = HeadFilter(marks.map(mark => alphabet.skeleton(mark.label)), alphabet.rules)
  Scanner(alphabet, filter, keeps_all)
}

fn Scanner.expect_plain_scan(self, text: [u8]) {
  scanned = @scan(text, lines_before: 10)
  kept = scanned.entries.filter(entry => @keeps_all or not entry.is_ruled_out)
  var unchecked = List<Unchecked>(), name_count = 0, kept_count = 0, lines = text.split('\n').list()
  if lines[lines.size - 1].is_empty() { lines.pop() }
  for number, line in lines {
    line_number = 11 + number
    parsed = names.parse(line) catch problem {
      unchecked.push(Unchecked { line_number, problem })
      none
    }

    name = parsed else continue
    name_count += 1
    head = @alphabet.skeleton(name.label.first_items(head_size))
    is_ruled_out = not @filter.may_have(head.load_le64_padded())
    if is_ruled_out and not @keeps_all { continue }

    entry = kept[kept_count]
    kept_count += 1
    expect entry.is_ruled_out == is_ruled_out
    expect entry.line_number == line_number and entry.written == name.written.bytes
    expect entry.label(scanned.letters) == name.label
      and entry.row == rows.padded<max_width>(name.label)
    expect entry.skeleton[..]
      == @alphabet.skeleton(name.label) + List.filled(max_width - entry.size, 0)
  }

  expect scanned.unchecked == unchecked and kept.size == kept_count
  expect (scanned.name_count(), scanned.line_count) == (name_count, lines.size)
}

// The comment leaves room for the vector code to read each of the lines.
fn check_scan(lines: [u8], scanner: Scanner = make_scanner()) {
  scanner.expect_plain_scan(concat([lines, "\n", "#".repeat(look_ahead)]))
  scanner.expect_plain_scan(lines)
}

table Fragment    | text: Str {
  word            | "aZ9"
  long            | "abcdefghijklmnopqrstuvwxyz-0123"
  dot             | "."
  ending          | ".com\n"
  country         | ".uK"
  line_feed       | "\n"
  carriage_return | "\r"
  space           | " "
  host            | "wWw."
  international   | "Xn--"
  encoded         | "bcher-kva"
  accent          | "é"
}

test "agrees with parsing each line" (fragments: List<Fragment>) {
  check_scan(fragments.map(fragment => fragment.text).join(""))
}

test "agrees when it keeps every name" (fragments: List<Fragment>) {
  text = fragments.map(fragment => fragment.text).join("") + "\nzzzzzzzz.org\n"
  check_scan(text.repeat(lines_per_run / (fragments.size + 1) + 1), make_scanner(keeps_all: true))
}

test "agrees on any bytes" (text: List<u8>) { check_scan(text) }

test "agrees for every byte, in each part of a name" {
  var line = copy "acme.com\r".bytes
  (at, scanner) = (each(0, 2, 4, 7, 8), make_scanner())
  for byte in 0..256 {
    line[at] = u8(byte)
    check_scan(line, scanner)
  }
}

test "agrees on lines that are about as long as a row" {
  check_scan("a".repeat(each(58..=65)) + each("", "\r", ".com", ".com\r"))
}

test "each line is a name, reported or blank" {
  check_scan("acme.com\r\n\n# note\na b\nACME.net\nxn--bcher-kva.de")
}

test "agrees wherever a line falls in a block, and at the end of a run" {
  line = each("acme.com\r", "acme.co/m", "acme\r.com", "a".repeat(63), "a".repeat(64))
  scanner = make_scanner()
  for size in 0..=block_size {
    check_scan("{"\n".repeat(lines_per_run - 1 + size)}{line}\nacme", scanner)
    check_scan("{"\n".repeat(lines_per_run - 2)}{"b".repeat(size)}\n\n{line}\nacme", scanner)
  }
}

test "agrees on every ending of a few dots, letters and digits" {
  var endings: List<Text> = ["."], lines = List<Text>()
  for _ in 0..8 {
    endings = endings.flat_map(ending => ["{ending}.", "{ending}a", "{ending}1"])
    lines += endings.map(ending => "acme{ending}")
  }

  check_scan(lines.join(each("\n", "\r\n")))
}

test "agrees wherever a line's dots fall, in one block or in two" {
  ending = each(".com.au.", ".com.au.x", ".co.uk.co.uk", ".a.co.uk", "..", ".{"b".repeat(50)}.de")
  (label, scanner) = (each("acme", "xn--acm-dma"), make_scanner())
  for size in 0..=block_size {
    check_scan("{"\n".repeat(size)}{label}{ending}\nacme.com", scanner)
  }
}

test "ordinary lines take the quick path, wherever they fall in a block" {
  line = each("AcMe.co.uk", "acme.com\r", "acme.", "acme.com.", "acme.COM.AU.\r", "acme.xn--p1ai")
  scanner = make_scanner()
  for size in 1..block_size {
    text = "{"a".repeat(size)}\n{line}\n{line}\n{"#".repeat(look_ahead)}"
    var run = Run {}, spots = Spots {}
    scanner.find_lines(text, 0, spots, edit run)
    scanner.find_spots(run, edit spots)
    expect run.count == 3 and spots.bits[..3].all(bits => bits != 0)
  }
}

test "agrees on international names, and on any one byte of damage to them" {
  scanner = make_scanner()
  name = each("xn--bcher-kva.de", "XN--80AK6AA92E\r", "xn--3b-ww4c5e180e575a65lsy2b", "xn--acme-")
  for at in 0..name.size {
    for byte in ["", name[at..at + 1], "a", "Z", "9", "-", ".", "\r\n"] {
      check_scan("{name[..at]}{byte}{name[at + 1..]}", scanner)
    }
  }
}

test "an international name can't hide a letter that's forbidden" {
  line = each(
    "xn--acme-yd7a",     // a direction mark
    "xn--acmecom-9o3f",  // an East Asian dot
    "xn--acm-dma7831d",  // two kinds of space
    "xn--acme-uea15b",
    "xn--acme-rga",   // a soft hyphen
    "xn--acme-676a",  // a joiner
  ) + ".com\n"
  expect make_scanner().scan(line + "#".repeat(look_ahead), 0).unchecked.size == 1
  check_scan(line)
}

test "a joiner that's part of the spelling is kept" {
  line = "xn--mgba3gch31f060k.ir\n"
  expect make_scanner().scan(line + "#".repeat(look_ahead), 0).entries.size == 1
  check_scan(line)
}
