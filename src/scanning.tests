fn plain_scan(text: [u8]) -> Scan {
  var scan = Scan {}, start: Size = 0
  for line in text.split('\n') {
    if start == text.size { break }
    scan.line_count += 1
    parsed = names.parse(line) catch problem {
      scan.unchecked.push(Unchecked { line_number: scan.line_count, problem })
      none
    }

    if parsed is some(name) {
      scan.keys.push(rows.word_key(name.label))
      scan.places.push(Place { line_number: scan.line_count, start })
    }

    start += line.size + 1
  }

  scan
}

// The comment leaves room for a whole row after each of the lines.
fn check_scan(lines: [u8]) {
  text = concat([lines, "\n", "#".repeat(max_width)])
  expect Scan(text) == plain_scan(text)
  expect Scan(lines) == plain_scan(lines)
}

table Fragment    | text: Str {
  word            | "aZ9"
  long            | "abcdefghijklmnopqrstuvwxyz-0123"
  dot             | "."
  ending          | ".com\n"
  line_feed       | "\n"
  carriage_return | "\r"
  space           | " "
  host            | "wWw."
  international   | "Xn--"
  encoded         | "bcher-kva"
  accent          | "é"
}

test "agrees with parsing each line" (fragments: List<Fragment>) {
  check_scan(fragments.map(fragment => fragment.text).join(""))
}

test "agrees on any bytes" (text: List<u8>) { check_scan(text) }

test "agrees for every byte, in each part of a name" {
  var line = copy "acme.com\r".bytes
  at = each(0, 2, 4, 7, 8)
  for byte in 0..256 {
    line[at] = u8(byte)
    check_scan(line)
  }
}

test "agrees on lines that are about as long as a row" {
  check_scan("a".repeat(each(58..=65)) + each("", "\r", ".com", ".com\r"))
}

test "ordinary lines take the quick path" {
  line = each("Acme-1.co.uk", "acme-1.com\r")
  expect read_simple_line("{line}\n".pad_end(max_width), 0)
    == SimpleLine { key: rows.word_key("acme-1".char_list()), size: line.size }
}
