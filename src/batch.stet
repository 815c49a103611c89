// The names in a run of whole lines, in the forms that the search needs.
import ./heads { head_size }
import ./names
import ./rows { max_width }
import ./skeletons { Alphabet, Class, no_letter }

// Its letters begin at `start` among the batch's.
pub data Entry {
  row: [u8; max_width],
  skeleton: [Class; max_width],
  size: Int where 1 <= it <= names.max_letters,
  start: Size,
  line_number: Int,
  written: [u8],
}

pub inline fn Entry.head_hash(self) -> u64 {
  var head = [u8(0); head_size]
  for lane in 0..head_size { head[lane] = @skeleton[lane] }
  heads.hash_of(head.load_le64(0))
}

pub data Unchecked { line_number: Int, problem: names.Problem }

pub data Batch {
  entries: List<Entry> = [],
  letters: List<Char> = [],
  unchecked: List<Unchecked> = [],
  line_count: Int = 0,
  blank_count: Int = 0,
}

pub fn Batch.name_count(self) -> Size { @line_count - @blank_count - @unchecked.size }

pub inline fn Batch.label(self, entry: Entry) -> [Char] {
  @letters[entry.start..entry.start + entry.size]
}

// Reads any line. `names.parse` defines what it means.
pub fn Batch.add_line(edit self, line: [u8], line_number: Int, alphabet: Alphabet) {
  from line

  start = @letters.size
  parsed = names.parse_into(line, edit @letters) catch problem {
    @unchecked.push(Unchecked { line_number, problem })
    return
  }

  if parsed is some(written) {
    @add_entry(written, start, line_number, alphabet)
  } else {
    @blank_count += 1
  }
}

// Adds the name whose letters are the last, from `start` on.
fn Batch.add_entry(edit self, written: [u8], start: Size, line_number: Int, alphabet: Alphabet) {
  from written

  var row = [u8(0); max_width], skeleton = [no_letter; max_width]
  for at, letter in @letters[start..] {
    (row[at], skeleton[at]) = (rows.byte_for(letter), alphabet.class_of(letter))
  }

  @entries.push(Entry { row, skeleton, size: @letters.size - start, start, line_number, written })
}
