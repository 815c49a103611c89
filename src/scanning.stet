// Turns lines of names into keys. Most lines are short and plain ASCII, and those are read with a
// few vector instructions. The rest go to `names.parse`, which defines what every line means.
import masks
import ./names
import ./rows { max_width }

// Where a name is in the text.
pub data Place { line_number: Int, start: Size }

pub data Unchecked { line_number: Int, problem: names.Problem }

// `keys` and `places` each have an item for every name.
pub data Scan {
  keys: List<u64> = [],
  places: List<Place> = [],
  unchecked: List<Unchecked> = [],
  line_count: Int = 0,
}

pub simd fn Scan.new(text: [u8]) -> Scan {
  var scan = Scan {}, start: Size = 0
  while start < text.size {
    scan.line_count += 1
    if start + max_width <= text.size and read_simple_line(text, start) is some(line) {
      scan.add_name(line.key, start)
      start += line.size + 1
    } else {
      line = line_at(text, start)
      scan.add_line(line, start)
      start += line.size + 1
    }
  }

  scan
}

// Adds the scan of the text that follows this one's, `offset` bytes from its start.
pub fn Scan.append(edit self, next: Scan, offset: Size) {
  @keys.extend(next.keys)
  for place in next.places {
    @places.push(Place {
      line_number: @line_count + place.line_number,
      start: offset + place.start,
    })
  }

  for line in next.unchecked {
    @unchecked.push(Unchecked { ..line, line_number: @line_count + line.line_number })
  }

  @line_count += next.line_count
}

pub fn line_at(text: [u8], start: Size) -> [u8] { text[start..].cut('\n').0 }

inline fn Scan.add_name(edit self, key: u64, start: Size) {
  @keys.push(key)
  @places.push(Place { line_number: @line_count, start })
}

fn Scan.add_line(edit self, line: [u8], start: Size) {
  parsed = names.parse(line) catch problem {
    @unchecked.push(Unchecked { line_number: @line_count, problem })
    return
  }

  if parsed is some(name) { @add_name(rows.word_key(name.label), start) }
}

// `size` leaves out the line feed.
data SimpleLine { key: u64, size: Size }

// Returns none unless the line ends within a row, and is a name that only needs its case folded.
inline fn read_simple_line(text: [u8], start: Size) -> SimpleLine? {
  require start + max_width <= text.size

  var row = [u8(0); max_width]
  for lane in 0..max_width { row[lane] = text[start + lane].lower_ascii() }
  if row.starts_with("xn--") or row.starts_with("www.") { return none }

  letters = masks.bitmask_x64(lane => row[lane] is 'a'..='z' | '0'..='9' | '-')
  dots = masks.bitmask_x64(lane => row[lane] == '.')
  label_size = masks.first_set_bit(~letters)
  name_size = masks.first_set_bit(~(letters | dots))
  size = masks.first_set_bit(masks.bitmask_x64(lane => row[lane] == '\n'))
  if label_size == 0 or size == max_width { return none }
  if name_size != size and not text[start + name_size..].starts_with("\r\n") { return none }

  for lane in 0..max_width {
    row[lane] = if u8(lane) < u8(label_size) { row[lane] } else { 0 }
  }

  SimpleLine { key: rows.key(row), size }
}
