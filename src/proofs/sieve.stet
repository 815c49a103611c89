// Why a piece that's near enough to a mark gets through the sieve.
part of sieve

spec fn is_known(mark: [Char], own_heads: [u64], longest_mark: Int) -> Bool {
  mark.size <= longest_mark and every head: u64 {
    if is_outline(mark) and heads.is_head_of(head, mark) { bloom.has(own_heads, head) }
  }
}

pub spec fn is_head_at(head: u64, skeleton: [u8], piece: Piece) -> Bool {
  every lane in 0..head_size {
    u8.wrap(head >> (8 * lane))
      == if lane < piece.size() { skeleton.get(piece.start + lane) else 0 } else { 0 }
  }
}

pub spec fn Sieve.is_due(
  self,
  one: Prospect,
  name: [Char],
  skeleton: [u8],
  near: HeadFilter,
) -> Bool {
  one.is_in(name) and @passes(one, skeleton, near)
}

proof fn has_one_head(mark: [u8], own: u64) {
  require every lane in 0..head_size { u8.wrap(own >> (8 * lane)) == (mark.get(lane) else 0) }
  claim every head: u64 {
    if is_outline(as_word(mark)) and heads.is_head_of(head, as_word(mark)) { head == own }
  }
}

// The name and the mark are skeletons here.
pub proof fn gets_through(
  sieve: Sieve,
  one: Prospect,
  skeleton: [u8],
  name: [Char],
  mark: [Char],
  near: HeadFilter,
) {
  spec piece = one.piece.letters(name)

  require is_row_of(skeleton, name), one.piece.end <= name.size
  require sieve.knows(mark), is_outline(mark), piece.size <= mark.size + slips.max_slips
  require one.max_slips != 0 or piece == mark
  require every head: u64 {
    if heads.is_head_of(head, piece) { near.has(head) }
  }

  claim sieve.passes(one, skeleton, near)
}
