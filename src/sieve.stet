// Rules out most of a name's pieces by their heads, as the scan does for whole names.
part proofs/sieve

import ./bloom
import ./heads { HeadFilter, head_size }
import ./pieces { Piece, Place }
import ./rows { is_row_of, max_width }
import ./skeletons { as_word, is_outline }
import ./slips

const long_size = 6  // A piece of this many letters may take a slip wherever it is.

// A piece that may match, and the most slips that it may take.
pub data Prospect { piece: Piece, max_slips: Int }

pub spec fn Prospect.is_in(self, name: [Char]) -> Bool {
  @piece.may_take(name, @max_slips) and not @piece.may_take(name, @max_slips + 1)
}

// Nearly any four letters are within two slips of some mark. So a piece that may take no slips is
// looked up here, in a Bloom filter of the marks' own heads.
pub type Sieve { own_heads: List<u64>, longest_mark: Size }

pub fn Sieve.new(marks: [List<u8>]) -> Sieve {
  claim every mark in marks { result.knows(as_word(mark)) }

  var own_heads = List.filled(marks.size + 1, u64(0)), longest_mark: Size = 0
  for number, mark in marks {
    invariant every done in 0..number { is_known(as_word(marks[done]), own_heads, longest_mark) }

    proof has_one_head(mark, mark.load_le64_padded())
    bloom.add(edit own_heads, mark.load_le64_padded())
    longest_mark = max(longest_mark, mark.size)
  }

  Sieve { own_heads, longest_mark }
}

pub spec fn Sieve.knows(self, mark: [Char]) -> Bool { is_known(mark, @own_heads, @longest_mark) }

// True if the prospect's head is in the filter for its count of slips, and it isn't too long.
pub spec fn Sieve.passes(self, one: Prospect, skeleton: [u8], near: HeadFilter) -> Bool {
  one.piece.size() <= @longest_mark + slips.max_slips and every head: u64 {
    if is_head_at(head, skeleton, one.piece) {
      if one.max_slips == 0 { bloom.has(@own_heads, head) } else { near.has(head) }
    }
  }
}

// Returns the pieces of a name that could be near enough to a mark. `near` has the marks' heads
// after up to two slips.
pub fn Sieve.prospects(
  self,
  name: [Char],
  skeleton: [u8; max_width],
  near: HeadFilter,
) -> List<Prospect> {
  claim every one in result { one.is_in(name) }
  claim every one: Prospect {
    if @is_due(one, name, skeleton, near) { result.has(one) }
  }

  prefetch_heads(skeleton, name.size, near)
  var prospects = List<Prospect>()
  for start in 0..name.size {
    invariant every one: Prospect {
      if @is_due(one, name, skeleton, near) and one.piece.start < start { prospects.has(one) }
    }

    @add_prospects(start, name, skeleton, near, edit prospects)
  }

  prospects
}

// Adds those that begin at `start`.
inline fn Sieve.add_prospects(
  self,
  start: Place,
  name: [Char],
  skeleton: [u8; max_width],
  near: HeadFilter,
  edit prospects: List<Prospect>,
) {
  claim (old prospects).is_prefix_of(prospects)
  claim every at in (old prospects).size..prospects.size { prospects[at].is_in(name) }
  claim every one: Prospect {
    if @is_due(one, name, skeleton, near) and one.piece.start == start { prospects.has(one) }
  }

  letters = skeleton[start..].load_le64_padded()
  for last in start..min(start + @longest_mark + slips.max_slips, name.size) {
    invariant every one: Prospect {
      if @is_due(one, name, skeleton, near) and one.piece.start == start and one.piece.end <= last {
        prospects.has(one)
      }
    }

    piece = Piece { start, end: last + 1 }
    max_slips = piece.max_slips(name) else continue
    head = first_bytes(letters, piece.size())
    prove is_head_at(head, skeleton, piece)
    may_match = if max_slips == 0 { @has(head) } else { near.may_have(head) }
    if may_match {
      prospects.push(Prospect { piece, max_slips })
    } else if piece.size() >= head_size {
      prove every one: Prospect {
        if one.piece.start == start and one.piece.end > last {
          is_head_at(head, skeleton, one.piece)
        }
      }

      break  // The longer pieces have the same head.
    }
  }
}

// Starts to fetch the filter's words for the long pieces, so that their waits for memory overlap.
inline fn prefetch_heads(skeleton: [u8; max_width], name_size: Size, near: HeadFilter) {
  for start in 0..=name_size - long_size {
    letters = skeleton[start..].load_le64_padded()
    for size in long_size..=head_size {
      near.words.prefetch(near.spot(first_bytes(letters, size)).slot)
    }
  }
}

inline fn Sieve.has(self, head: u64) -> Bool {
  claim if bloom.has(@own_heads, head) { result }

  bloom.Region { size: u32(@own_heads.size) }.spot(head).is_in(@own_heads)
}

inline fn first_bytes(bytes: u64, count: Size) -> u64 {
  claim every lane in 0..head_size {
    u8.wrap(result >> (8 * lane)) == if lane < count { u8.wrap(bytes >> (8 * lane)) } else { 0 }
  }

  if count < head_size { bytes & ((u64(1) << (8 * count)) - 1) } else { bytes }
}
