// Rules out most of a name's pieces by their heads, as the scan does for whole names.
import ./bloom
import ./heads { HeadFilter, head_size }
import ./pieces { Piece }
import ./rows { max_width }
import ./slips

const long_size = 6

// A piece that may match, and the most slips that it may take.
pub data Prospect { piece: Piece, max_slips: Int }

pub spec fn Prospect.is_in(self, name: [Char]) -> Bool {
  @piece.end <= name.size and every slip_count in 0..=3 {
    @piece.may_take(name, slip_count) == (slip_count <= @max_slips)
  }
}

// Nearly any four letters are within two slips of some mark. So a piece that may take no slips is
// looked up here, in a Bloom filter of the marks' own heads.
pub type Sieve { own_heads: List<u64>, longest_mark: Size }

pub fn Sieve.new(marks: [List<u8>]) -> Sieve {
  var own_heads = List.filled(marks.size + 1, u64(0)), longest_mark: Size = 0
  for mark in marks {
    bloom.add(edit own_heads, mark.load_le64_padded())
    longest_mark = max(longest_mark, mark.size)
  }

  Sieve { own_heads, longest_mark }
}

// Returns the pieces of a name that could be near enough to a mark. `near` has the marks' heads
// after up to two slips.
pub fn Sieve.prospects(
  self,
  name: [Char],
  skeleton: [u8; max_width],
  near: HeadFilter,
) -> List<Prospect> {
  claim every one in result { one.is_in(name) }

  prefetch_heads(skeleton, name.size, near)
  var prospects = List<Prospect>()
  for start in 0..name.size {
    letters = skeleton[start..].load_le64_padded()
    for end in start + 1..=min(start + @longest_mark + slips.max_slips, name.size) {
      piece = Piece { start, end }
      max_slips = piece.max_slips(name) else continue
      head = first_bytes(letters, piece.size())
      may_match = if max_slips == 0 { @has(head) } else { near.may_have(head) }
      if may_match {
        prospects.push(Prospect { piece, max_slips })
      } else if piece.size() >= head_size {
        break  // The longer pieces have the same head.
      }
    }
  }

  prospects
}

// Starts to fetch the filter's words for the pieces that may take a slip wherever they are, so that
// their waits for memory overlap.
inline fn prefetch_heads(skeleton: [u8; max_width], name_size: Size, near: HeadFilter) {
  for start in 0..=name_size - long_size {
    letters = skeleton[start..].load_le64_padded()
    for size in long_size..=head_size {
      near.words.prefetch(near.spot(first_bytes(letters, size)).slot)
    }
  }
}

inline fn Sieve.has(self, head: u64) -> Bool {
  bloom.Region { size: u32(@own_heads.size) }.spot(head).is_in(@own_heads)
}

inline fn first_bytes(bytes: u64, count: Size) -> u64 {
  if count < head_size { bytes & ((u64(1) << (8 * count)) - 1) } else { bytes }
}
