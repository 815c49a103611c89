// Words as rows of bytes that fit in vector registers, and slips as shuffles of those rows.
import ./slips { Change }

pub const max_width = 64

pub type Lane = Int where 0 <= it < max_width

// A row has one byte for each letter, so that a shuffle moves whole letters. Letters beyond ASCII
// have to share the upper 128 values, so equal rows only suggest that two words are equal.
pub fn byte_for(letter: Char) -> u8 {
  code = Int(letter)
  if code < 128 { u8(code) } else { u8(128 + code % 128) }
}

// Returns the word's bytes, followed by zeros.
pub fn padded<width>(word: [Char]) -> [u8; width] {
  require word.size <= width

  var row = [u8(0); width]
  for at, letter in word { row[at] = byte_for(letter) }
  row
}

const anchor = max_width  // This is where in a pattern's strips its slip happens.
const strip_size = 2 * max_width

// These say where a lane's byte comes from. They're added to the lane's number, modulo 256.
const from_same: u8 = 0
const from_next: u8 = 1
const from_previous: u8 = 255
const from_nowhere: u8 = 128

// A slip as a byte pattern. Each strip is twice as wide as a row, with the slip in its middle, so
// sliding a window along it gives the shuffle for any position.
//
//             anchor
//                v
//     swap  0 0 +1 -1  0  0
//     drop  0 0 +1 +1 +1 +1
//   double  0 0  0 -1 -1 -1
//  m to rn  0 0  r  n -1 -1
pub type Pattern { sources: [u8; strip_size], inserted: [u8; strip_size] }

pub fn Pattern.new(change: Change) -> Pattern {
  var sources = [from_same; strip_size], inserted = [u8(0); strip_size]
  match change {
    :swap => sources[anchor..anchor + 2].copy_from([from_next, from_previous])
    :drop => sources[anchor..].fill(from_next)
    :double => sources[anchor + 1..].fill(from_previous)
    :replace(pair) => {
      sources[anchor..].fill(u8.wrap(pair.from.size - pair.to.size))
      for at, letter in pair.to {
        sources[anchor + at] = from_nowhere
        inserted[anchor + at] = byte_for(letter)
      }
    }
  }

  Pattern { sources, inserted }
}

// Returns the row with this pattern's slip made at `at`.
pub inline fn Pattern.apply<width>(self, row: [u8; width], at: Lane) -> [u8; width] {
  require width <= max_width

  window = anchor - at
  var picks = [u8(0); width], slipped = [u8(0); width]
  for lane in 0..width { picks[lane] = u8(lane) +% @sources[window + lane] }
  for lane in 0..width {
    slipped[lane] = if picks[lane] < width { row[picks[lane]] } else { 0 }
  }

  for lane in 0..width { slipped[lane] |= @inserted[window + lane] }
  slipped
}

// These are arbitrary odd numbers, one for each eight bytes of a row.
const multipliers: [u64; 8] = [
  0x9e37_79b9_7f4a_7c15, 0xbf58_476d_1ce4_e5b9, 0x94d0_49bb_1331_11eb, 0xd6e8_feb8_6659_fd93,
  0xa076_1d64_78bd_642f, 0xe703_7ed1_a0b4_28db, 0x8ebc_6af0_9c88_c6e3, 0xc2b2_ae3d_27d4_eb4f,
]

// Hashes a row. Padding adds nothing, so a word has the same key at every width.
pub inline fn key<width>(row: [u8; width]) -> u64 {
  require width <= max_width

  var sum: u64 = 0
  for part in 0..width / 8 {
    bytes = row.load_le64(8 * part)
    sum = sum +% ((bytes *% multipliers[part]) ^ bytes.mul_high(multipliers[part]))
  }

  sum
}

pub fn word_key(word: [Char]) -> u64 { key(padded<max_width>(word)) }
