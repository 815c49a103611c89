// The names in a run of whole lines, in the forms that the search needs.
import cpu/simd512
import ./names
import ./pieces { Piece }
import ./rows { is_row_of, max_width }
import ./skeletons { Alphabet, Class, no_letter }

// A name. Its letters begin at `start` among the batch's. One that has to be decoded or parsed is
// added before the filter of heads has seen it, and so may be ruled out afterward.
pub data Entry {
  row: [u8; max_width],
  skeleton: [u8; max_width],
  size: Int where 0 <= it <= names.max_letters,
  start: Size,
  line_number: Int,
  written: [u8],
  is_ruled_out: Bool = false,
}

pub inline fn Entry.head(self) -> u64 { @skeleton.load_le64(0) }

pub inline fn Entry.label(self, letters: [Char]) -> [Char] {
  from letters

  letters[@start..@start + @size]
}

// Returns a piece of the name, as if it were a name of its own.
pub simd fn Entry.for_piece(self, piece: Piece) -> Entry {
  from self
  claim result.start == @start + piece.start
    and result.size == piece.size()
    and not result.is_ruled_out
  claim every word: List<Char> {
    if piece.end <= word.size {
      (if is_row_of(@row, word) { is_row_of(result.row, piece.letters(word)) })
        and if is_row_of(@skeleton, word) { is_row_of(result.skeleton, piece.letters(word)) }
    }
  }

  simd512.enable()
  Entry {
    row: rows.cut_to(rows.shifted(@row, piece.start), piece.size()),
    skeleton: rows.cut_to(rows.shifted(@skeleton, piece.start), piece.size()),
    size: piece.size(),
    start: @start + piece.start,
    line_number: @line_number,
    written: @written,
  }
}

pub data Unchecked { line_number: Int, problem: names.Problem }

pub data Batch {
  entries: List<Entry> = [],
  letters: List<Char> = [],
  unchecked: List<Unchecked> = [],
  line_count: Int = 0,
  blank_count: Int = 0,
}

pub fn Batch.name_count(self) -> Size { @line_count - @blank_count - @unchecked.size }

// True if the line is a name, is blank, or is listed as unchecked. The parser says which, except of
// a simple xn-- line that the scan decoded by itself.
pub spec fn Batch.accounts_for(self, line: [u8], line_number: Int) -> Bool {
  (line.size <= 1 << 48 and names.parse_in_place(line) succeeds)
    or @unchecked.any(listed => listed.line_number == line_number)
    or names.is_encoded_line(line) and @entries.any(entry => entry.line_number == line_number)
}

// True if this has all the lines that `earlier` did.
pub spec fn Batch.extends(self, earlier: Batch) -> Bool {
  earlier.unchecked.is_prefix_of(@unchecked)
    and earlier.entries.size <= @entries.size
    and every at, entry in earlier.entries { @entries[at].line_number == entry.line_number }
}

// Adds the first letters of a row to `letters`.
pub inline fn Batch.add_ascii(edit self, row: [u8; max_width], size: Size) {
  end = @letters.size + size
  var wide = [' '; max_width]
  for lane in 0..max_width { wide[lane] = Char(row[lane]) }
  @letters.extend(wide)
  @letters.truncate(end)
}

// Inserts a letter in the last name.
pub simd fn Batch.insert_letter(edit self, at: Size, letter: Char, class: Class) {
  claim @extends(old self) and @entries.size == (old @entries).size

  simd512.enable()
  edit entry = @entries[@entries.size - 1]
  entry.row = rows.inserted(entry.row, u8(at), rows.byte_for(letter))
  entry.skeleton = rows.inserted(entry.skeleton, u8(at), class)
  entry.size += 1
  @letters.insert(entry.start + at, letter)
}

// Reads any line. `names.parse` defines what it means.
pub fn Batch.add_line(edit self, line: [u8], line_number: Int, alphabet: Alphabet) {
  from line
  claim @extends(old self) and @accounts_for(line, line_number)

  parsed = names.parse_in_place(line) catch problem {
    @unchecked.push(Unchecked { line_number, problem })
    return
  }

  (written, label) = parsed else {
    @blank_count += 1
    return
  }

  var row = [u8(0); max_width], skeleton = [u8(no_letter); max_width]
  for at, letter in label {
    (row[at], skeleton[at]) = (rows.byte_for(letter), alphabet.class_of(letter))
  }

  @entries.push(Entry {
    row,
    skeleton,
    size: label.size,
    start: @letters.size,
    line_number,
    written,
  })

  @letters.extend(label)
}
