// A word in UTF-8, for the report. It has room to spare, so that it's copied in whole blocks, with
// no branch on its size that's hard to predict.
part proofs/spellings

import ./rows { max_width }

const block_size = 32
const capacity = 4 * max_width + 2 * block_size

pub type Spelling { bytes: [u8; capacity] = [0; capacity], size: Size = 0, is_ascii: Bool = true }
  claim @size <= capacity
  claim if @is_ascii {
    every at in 0..@size { @bytes[at] < 128 }
  }

// Up to two letters, with their first byte lowest.
pub type Letters { pub readonly bytes: u64, pub readonly size: Int where 0 <= it <= 8 }
  claim every at in @size..8 { byte_of(@bytes, at) == 0 }

pub spec fn utf8(word: [Char]) -> List<u8> { word.flat_map(letter => utf8_of(Int(letter))) }

// Returns the byte at which a word's letter starts.
pub spec fn offset(word: [Char], at: Int) -> Int { utf8(word[..at.clamp(0, word.size)]).size }

pub spec fn Spelling.utf8(self) -> List<u8> { @bytes[..min(@size, capacity)] }

pub spec fn Letters.utf8(self) -> List<u8> { range_list(0, @size).map(at => byte_of(@bytes, at)) }

spec fn byte_of(bytes: u64, at: Int) -> u8 {
  if 0 <= at < 8 { u8.wrap(bytes >> (8 * at)) } else { 0 }
}

pub inline fn Letters.empty() -> Letters { Letters { bytes: 0, size: 0 } }

pub fn Letters.of(text: [u8]) -> Letters {
  require text.size <= 8
  claim result.utf8() == text

  Letters { bytes: text.load_le64_padded(), size: text.size }
}

pub inline fn Letters.then(self, next: Letters) -> Letters {
  claim result.utf8() == @utf8() + next.utf8()

  bytes = @bytes | (next.bytes << (8 * @size))
  prove every at in 0..8 {
    byte_of(bytes, at)
      == if at < @size { byte_of(@bytes, at) } else { byte_of(next.bytes, at - @size) }
  }

  Letters { bytes, size: @size + next.size }
}

pub inline fn Letters.equals(self, other: Letters) -> Bool {
  claim result == (@utf8() == other.utf8())

  proof if @utf8() == other.utf8() { bytes_are_equal(self, other) }
  self == other
}

pub fn Spelling.new(word: [Char] = []) -> Spelling {
  claim result.utf8() == utf8(word)

  text = encode(word)
  var spelling = Spelling { size: 0, is_ascii: text.is_ascii() }
  spelling.bytes[..text.size].copy_from(text)
  spelling.size = text.size
  spelling
}

pub fn encode(word: [Char]) -> Text {
  claim result.bytes == utf8(word)

  var text = ""
  for letter in word { text.push_char(letter) }
  text
}

// Returns the byte at which the letter with this number starts.
pub inline fn Spelling.start_of(self, at: Size) -> Size {
  claim every word: List<Char> {
    if @utf8() == utf8(word) and at <= word.size { result == offset(word, at) }
  }

  if @is_ascii { return at }
  var start: Size = 0
  for done in 0..at {
    invariant every word: List<Char> {
      if @utf8() == utf8(word) and at <= word.size { start == offset(word, done) }
    }

    start += @letter_from(start).size
  }

  start
}

pub inline fn Spelling.letter_from(self, start: Size) -> Letters {
  claim every letter: Char {
    if appears_at(@utf8(), utf8_of(Int(letter)), start) { result.utf8() == utf8_of(Int(letter)) }
  }

  size = max((~@bytes[start]).leading_zeros(), 1)
  Letters { bytes: @bytes.load_le64(start) & ((u64(1) << (8 * size)) - 1), size }
}

// Becomes `word`, with `inserted` in place of `removed` bytes from `start` on.
pub inline fn Spelling.splice(
  edit self,
  word: Spelling,
  start: Size,
  removed: Size,
  inserted: Letters,
) {
  require start + removed <= word.size
  claim @utf8() == word.utf8()[..start] + inserted.utf8() + word.utf8()[start + removed..]

  copy_blocks(word.bytes, start, edit @bytes)
  @bytes.store_le64(start, inserted.bytes)
  rest = word.size - start - removed
  copy_blocks(word.bytes[start + removed..], rest, edit @bytes[start + inserted.size..])
  @size = start + inserted.size + rest
  @is_ascii = word.is_ascii & ((inserted.bytes & 0x8080_8080_8080_8080) == 0)
}

inline fn copy_blocks(from: [u8], size: Size, edit to: [u8]) {
  claim size <= from.size and size <= to.size and to[..size] == from[..size]

  for at in 0..size + 1 by block_size {
    to[at..at + block_size].copy_from(rows.load<block_size>(from[at..]))
  }
}

pub inline fn Spelling.add_to(self, edit out: List<u8>) {
  claim out == old out + @utf8()

  end = out.size + @size
  for at in 0..@size by block_size { out.extend(rows.load<block_size>(@bytes[at..])) }
  out.truncate(end)
}
