// Words as rows of bytes that fit in vector registers, and slips as shuffles of those rows.
part proofs/rows

import masks
import ./slips { Change, Step }

pub const max_width = 64

pub type Lane = Int where 0 <= it < max_width

// A row has one byte for each letter, so that a shuffle moves whole letters. Letters beyond ASCII
// have to share the upper 128 values, so equal rows only suggest that two words are equal.
pub fn byte_for(letter: Char) -> u8 {
  claim result != 0  // That's for padding.

  code = Int(letter)
  if 0 < code < 128 { u8(code) } else { u8(128 + code % 128) }
}

pub spec fn byte_in(word: [Char], lane: Int) -> u8 {
  if 0 <= lane < word.size { byte_for(word[lane]) } else { 0 }
}

// True if the row has all of the word's bytes, followed by zeros.
pub spec fn is_row_of(row: [u8], word: [Char]) -> Bool {
  word.size <= row.size and every lane, byte in row { byte == byte_in(word, lane) }
}

// True if the row's first lanes are the word's, which may be longer than the row.
pub spec fn begins_like(row: [u8], word: [Char], count: Int) -> Bool {
  count <= row.size and every lane in 0..count { row[lane] == byte_in(word, lane) }
}

pub fn padded<width>(word: [Char]) -> [u8; width] {
  require word.size <= width
  claim is_row_of(result, word)

  var row = [u8(0); width]
  for at, letter in word { row[at] = byte_for(letter) }
  row
}

const anchor = max_width  // This is where in a pattern's strips its slip happens.
const strip_size = 2 * max_width

// These say where a lane's byte comes from. They're added to the lane's number, modulo 256.
const from_same: u8 = 0
const from_next: u8 = 1
const from_previous: u8 = 255
const from_first_new: u8 = 128
const from_second_new: u8 = 129

// Each strip is twice as wide as a row, with a slip in its middle, so sliding a window along it
// gives the shuffle for any position.
const strips = [
  make_strip([from_next, from_previous], from_same),             // swap
  make_strip([], from_next),                                     // drop
  make_strip([from_same], from_previous),                        // double
  make_strip([from_first_new], from_same),                       // l to 1
  make_strip([from_first_new, from_second_new], from_previous),  // m to rn
  make_strip([from_first_new], from_next),                       // rn to m
  make_strip([from_first_new, from_second_new], from_same),      // rn to nn
].flatten()

fn make_strip(slip: [u8], rest: u8) -> List<u8> {
  var sources = List.filled(strip_size, from_same)
  sources[anchor..].fill(rest)
  sources[anchor..anchor + slip.size].copy_from(slip)
  sources
}

// A slip as a byte pattern: its strip, and the bytes of any letters that it brings in.
pub type Pattern { strip: u8 where it < 7, inserted: [u8; 2] = [0, 0] }

pub spec fn Pattern.stands_for(self, change: Change) -> Bool {
  match change {
    :swap => @strip == 0
    :drop => @strip == 1
    :double => @strip == 2
    :replace(pair) => @strip == 2 * pair.from.size + pair.to.size and is_row_of(@inserted, pair.to)
  }
}

pub fn Pattern.new(change: Change) -> Pattern {
  claim result.stands_for(change)

  match change {
    :swap => Pattern { strip: 0 }
    :drop => Pattern { strip: 1 }
    :double => Pattern { strip: 2 }
    :replace(pair) => Pattern {
      strip: u8(2 * pair.from.size + pair.to.size),
      inserted: padded<2>(pair.to),
    }
  }
}

// Returns the row with this pattern's slip made at `at`.
pub inline fn Pattern.apply<width>(self, row: [u8; width], at: Lane) -> [u8; width] {
  require width <= max_width
  claim every step: Step {
    if step.holds()
        and @stands_for(step.change)
        and step.at == at
        and is_row_of(row, step.word)
        and step.slipped.size <= width {
      is_row_of(result, step.slipped)
    }
  } by {
    sources_make(self, step)
  }

  claim every step: Step {
    if step.holds() and @stands_for(step.change) and step.at == at {
      every count in 1..=width {
        if begins_like(row, step.word, count) { begins_like(result, step.slipped, count - 1) }
      }
    }
  }

  sources = load<width>(strips[Int(@strip) * strip_size + anchor - at..])
  prove every lane in 0..width { sources[lane] == source_in(@strip, lane - at) } by {
    strip_has(@strip, lane - at)
  }

  var slipped = shuffled(row, sources)
  (first, second) = (@inserted[0], @inserted[1])
  for lane in 0..width {
    slipped[lane] = if sources[lane] == from_first_new { first } else { slipped[lane] }
    slipped[lane] = if sources[lane] == from_second_new { second } else { slipped[lane] }
  }

  slipped
}

// A lane whose source is outside the row gets a zero.
inline fn shuffled<width>(row: [u8; width], sources: [u8; width]) -> [u8; width] {
  require width <= max_width
  claim every lane in 0..width { result[lane] == (row.get(u8(lane) +% sources[lane]) else 0) }

  var picks = [u8(0); width], picked = [u8(0); width]
  for lane in 0..width { picks[lane] = u8(lane) +% sources[lane] }
  for lane in 0..width {
    picked[lane] = if picks[lane] < width { row[picks[lane]] } else { 0 }
  }

  picked
}

// Each lane gets the byte that's `shift` further along.
pub inline fn shifted<width>(row: [u8; width], shift: Int) -> [u8; width] {
  require width <= max_width
  claim if -max_width <= shift <= max_width {
    every lane in 0..width { result[lane] == (row.get(lane + shift) else 0) }
  }

  shuffled(row, [u8.wrap(shift); width])
}

// Returns a bit for each lane in which the rows differ.
pub inline fn differences<width>(row: [u8; width], other: [u8; width]) -> u64 {
  require width == 32 or width == 64
  claim every lane in 0..64 {
    has_bit(result, lane) == (lane < width and row[lane] != other[lane])
  }

  if width == 32 { return masks.bitmask_x32(lane => row[lane] != other[lane]) }
  masks.bitmask_x64(lane => row[lane] != other[lane])
}

// The same, but compares each lane with the one that's `shift` further along in `other`.
pub inline fn shifted_differences<width>(row: [u8; width], other: [u8; width], shift: Int) -> u64 {
  require width == 32 or width == 64
  claim if -max_width <= shift <= max_width {
    every lane in 0..64 {
      has_bit(result, lane) == (lane < width and row[lane] != (other.get(lane + shift) else 0))
    }
  }

  differences(row, shifted(other, shift))
}

// Returns the first bytes as a row.
pub inline fn load<width>(bytes: [u8]) -> [u8; width] {
  require width <= bytes.size
  claim result[..] == bytes[..width]

  var row = [u8(0); width]
  for lane in 0..width { row[lane] = bytes[lane] }
  row
}

pub inline fn inserted<width>(row: [u8; width], at: u8, byte: u8) -> [u8; width] {
  require width <= max_width

  var longer = shifted(row, -1)
  for lane in 0..width {
    longer[lane] = if u8(lane) < at { row[lane] } else { longer[lane] }
  }

  for lane in 0..width {
    longer[lane] = if u8(lane) == at { byte } else { longer[lane] }
  }

  longer
}

// Returns the row with zeros after its first `size` bytes.
pub inline fn cut_to<width>(row: [u8; width], size: Size) -> [u8; width] {
  require size <= width <= max_width
  claim every lane in 0..width {
    result[lane] == if lane < size { row[lane] } else { 0 }
  }

  var kept = row
  end = u8(size)
  for lane in 0..width {
    kept[lane] = if u8(lane) < end { kept[lane] } else { 0 }
  }

  kept
}
