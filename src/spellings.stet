// A word in UTF-8, for the report. It has room to spare, so that it's copied in whole blocks, with
// no branch on its size that's hard to predict.
import ./rows { max_width }

const block_size = 32
const capacity = 4 * max_width + 2 * block_size

pub type Spelling { bytes: [u8; capacity] = [0; capacity], size: Size = 0, is_ascii: Bool = true }

// Up to two letters, with their first byte lowest.
pub data Letters { bytes: u64 = 0, size: Int where 0 <= it <= 8 = 0 }

pub fn Letters.of(text: [u8]) -> Letters {
  Letters { bytes: text.load_le64_padded(), size: text.size }
}

pub inline fn Letters.then(self, next: Letters) -> Letters {
  Letters { bytes: @bytes | (next.bytes << (8 * @size)), size: @size + next.size }
}

pub fn Spelling.new(text: Str = "") -> Spelling {
  var spelling = Spelling { size: text.size, is_ascii: text.is_ascii() }
  spelling.bytes[..text.size].copy_from(text)
  spelling
}

// Returns the byte at which the letter with this number starts.
pub inline fn Spelling.start_of(self, at: Size) -> Size {
  if @is_ascii { return at }
  var start: Size = 0
  for _ in 0..at { start += @letter_from(start).size }
  start
}

pub inline fn Spelling.letter_from(self, start: Size) -> Letters {
  size = max((~@bytes[start]).leading_zeros(), 1)
  Letters { bytes: @bytes.load_le64(start) & ((u64(1) << (8 * size)) - 1), size }
}

// Becomes `word`, with `inserted` in place of `removed` bytes from `start` on.
pub inline fn Spelling.splice(
  edit self,
  word: Spelling,
  start: Size,
  removed: Size,
  inserted: Letters,
) {
  copy_blocks(word.bytes, start, edit @bytes)
  @bytes.store_le64(start, inserted.bytes)
  rest = word.size - start - removed
  copy_blocks(word.bytes[start + removed..], rest, edit @bytes[start + inserted.size..])
  @size = start + inserted.size + rest
  @is_ascii = word.is_ascii & ((inserted.bytes & 0x8080_8080_8080_8080) == 0)
}

inline fn copy_blocks(from: [u8], size: Size, edit to: [u8]) {
  for at in 0..size + 1 by block_size {
    to[at..at + block_size].copy_from(rows.load<block_size>(from[at..]))
  }
}

pub inline fn Spelling.add_to(self, edit out: List<u8>) {
  end = out.size + @size
  for at in 0..@size by block_size { out.extend(rows.load<block_size>(@bytes[at..])) }
  out.truncate(end)
}
