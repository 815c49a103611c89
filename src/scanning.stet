// Turns lines of names into a batch.
import ./batch { Batch }
import ./skeletons { Alphabet }

pub fn scan(text: [u8], lines_before: Int, alphabet: Alphabet) -> Batch {
  var scanned = Batch {}, start: Size = 0
  while start < text.size {
    line = text[start..].cut('\n').0
    scanned.line_count += 1
    scanned.add_line(line, lines_before + scanned.line_count, alphabet)
    start += line.size + 1
  }

  scanned
}
