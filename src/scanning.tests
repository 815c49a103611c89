import ./batch { Unchecked }
import ./names
import ./rows { max_width }
import ./samples { name_of, table_of }

fn expect_plain_scan(text: [u8]) {
  alphabet = Alphabet([name_of("acme"), name_of("az9")], table_of("e é"))
  scanned = scan(text, lines_before: 10, alphabet)
  var unchecked = List<Unchecked>(), name_count = 0, lines = text.split('\n').list()
  if lines[lines.size - 1].is_empty() { lines.pop() }
  for number, line in lines {
    line_number = 11 + number
    parsed = names.parse(line) catch problem {
      unchecked.push(Unchecked { line_number, problem })
      none
    }

    name = parsed else continue
    entry = scanned.entries[name_count]
    name_count += 1
    expect entry.line_number == line_number and entry.written == name.written.bytes
    expect scanned.label(entry) == name.label and entry.row == rows.padded<max_width>(name.label)
    expect entry.skeleton[..]
      == alphabet.skeleton(name.label) + List.filled(max_width - entry.size, 0)
  }

  expect scanned.unchecked == unchecked
  expect (scanned.name_count(), scanned.line_count) == (name_count, lines.size)
}

// The comment leaves room for a whole row after each of the lines.
fn check_scan(lines: [u8]) {
  text = concat([lines, "\n", "#".repeat(max_width)])
  expect_plain_scan(text)
  expect_plain_scan(lines)
}

table Fragment    | text: Str {
  word            | "aZ9"
  long            | "abcdefghijklmnopqrstuvwxyz-0123"
  dot             | "."
  ending          | ".com\n"
  line_feed       | "\n"
  carriage_return | "\r"
  space           | " "
  host            | "wWw."
  international   | "Xn--"
  encoded         | "bcher-kva"
  accent          | "é"
}

test "agrees with parsing each line" (fragments: List<Fragment>) {
  check_scan(fragments.map(fragment => fragment.text).join(""))
}

test "agrees on any bytes" (text: List<u8>) { check_scan(text) }

test "agrees for every byte, in each part of a name" {
  var line = copy "acme.com\r".bytes
  at = each(0, 2, 4, 7, 8)
  for byte in 0..256 {
    line[at] = u8(byte)
    check_scan(line)
  }
}

test "agrees on lines that are about as long as a row" {
  check_scan("a".repeat(each(58..=65)) + each("", "\r", ".com", ".com\r"))
}

test "each line is a name, reported or blank" {
  check_scan("acme.com\r\n\n# note\na b\nACME.net\nxn--bcher-kva.de")
}
