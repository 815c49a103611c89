// Why the search of a name's pieces finds every mark that's inside it, and no other.
part of search

// True if each of the pieces has the letters of its prospect.
spec fn are_pieces(pieces: Suspects, prospects: [Prospect], name: [Char]) -> Bool {
  pieces.entries.size == prospects.size and every number, prospect in prospects {
    prospect.is_in(name) and pieces.label(number) == prospect.piece.letters(name)
  }
}

// True if the evidence is about a prospect that may take its slips, and this is its hit.
spec fn is_hit(one: Evidence, prospects: [Prospect], hit: Hit) -> Bool {
  prospects.get(one.disputed.number) is some(prospect)
    and one.route.slip_count() <= prospect.max_slips
    and hit.piece == prospect.piece
    and hit.route == one.route
}

spec fn Searcher.is_true(self, hit: Hit, mark: Int, name: [Char]) -> Bool {
  @inquiry.marks.get(mark) is some(found)
    and evidence.leads_to(found.label, hit.route, hit.piece.letters(name), @inquiry.changes)
    and hit.piece.may_take(name, hit.route.slip_count())
}

spec fn has_hit(best: Map<u32, Hit>, mark: u32, slip_count: Int, piece: Piece) -> Bool {
  best.get(mark) is some(hit) and is_as_good(hit.route.slip_count(), hit.piece, slip_count, piece)
}

// True if the mark has a hit that's as good, unless the evidence takes too many slips.
spec fn is_weighed(one: Evidence, prospects: [Prospect], best: Map<u32, Hit>) -> Bool {
  if prospects.get(one.disputed.number) is some(prospect)
      and one.route.slip_count() <= prospect.max_slips {
    has_hit(best, one.mark.number, one.route.slip_count(), prospect.piece)
  }
}

// True if there's evidence from each mark that reaches a prospect in the slips that it may take.
spec fn Searcher.has_prospects(
  self,
  found: [Evidence],
  pieces: Suspects,
  prospects: [Prospect],
) -> Bool {
  every number, prospect in prospects {
    every mark in 0..@inquiry.marks.size {
      slip_count = @distance(mark, pieces.label(number))
      if @is_ready(pieces, number) and slip_count <= prospect.max_slips <= max_slips {
        has_evidence(found, number, mark, slip_count)
      }
    }
  }
}

proof fn finds_prospects(
  searcher: Searcher,
  pieces: Suspects,
  prospects: [Prospect],
  own_keys: [Keyed],
  far_keys: [Keyed],
  near: [Evidence],
  found: [Evidence],
) {
  require searcher.are_own_keys(own_keys, pieces, pieces.entries.size),
    searcher.has_near(near, pieces)
  require searcher.adds_to(near, found, pieces, :far)
  require every own in own_keys {
    if prospects.get(own.owner)?.max_slips == max_slips {
      searcher.has_far_keys(far_keys, own, pieces)
    }
  }

  require every one in far_keys { searcher.has_followed(one, pieces, :far, found) }
  claim searcher.has_prospects(found, pieces, prospects)

  prove every own in own_keys {
    every mark in 0..searcher.inquiry.marks.size {
      if searcher.is_own_key(own, pieces)
          and prospects.get(own.owner)?.max_slips == max_slips
          and searcher.distance(mark, pieces.label(own.owner)) == 2 {
        has_evidence(found, own.owner, mark, 2)
      }
    }
  } by {
    finds_far(searcher, pieces, own, far_keys, found, mark)
  }
}

// True if the filter has the head of every word within two slips of the mark.
spec fn has_near_heads(
  filter: HeadFilter,
  alphabet: Alphabet,
  mark: [Char],
  changes: [slips.Change],
) -> Bool {
  opaque
  every name: List<Char> {
    every head: u64 {
      if distance(mark, name, changes) <= max_slips
          and heads.is_head_of(head, alphabet.outline(name)) {
        filter.has(head)
      }
    }
  }
}

proof fn outline_of_piece(alphabet: Alphabet, name: [Char], piece: Piece) {
  claim alphabet.outline(piece.letters(name)) == piece.letters(alphabet.outline(name))
}

// A piece that a mark reaches in the slips that it may take gets through the sieve.
proof fn is_prospect(
  searcher: Searcher,
  name: List<Char>,
  skeleton: [u8],
  mark: Int,
  one: Prospect,
) {
  spec alphabet = searcher.scanner.alphabet

  require searcher.looks_inside, 0 <= mark < searcher.inquiry.marks.size
  require is_row_of(skeleton, alphabet.outline(name)), one.is_in(name)
  require searcher.distance(mark, one.piece.letters(name)) <= one.max_slips

  claim searcher.sieve.passes(one, skeleton, searcher.scanner.filter)

  (label, filter) = (searcher.inquiry.marks[mark].label, searcher.scanner.filter)
  outline_of_piece(alphabet, name, one.piece)
  sieve.gets_through(
    searcher.sieve,
    one,
    skeleton,
    alphabet.outline(name),
    alphabet.outline(label),
    filter,
  )
}

// True if each mark has a hit that's as good as any piece of the name that it matches.
spec fn Searcher.has_hits(self, best: Map<u32, Hit>, name: [Char]) -> Bool {
  every mark in 0..@inquiry.marks.size {
    every piece: Piece {
      slip_count = @distance(mark, piece.letters(name))
      if piece.may_take(name, slip_count) { has_hit(best, u32.wrap(mark), slip_count, piece) }
    }
  }
}

// True if the evidence is its mark's best hit.
spec fn Searcher.is_from(self, one: Evidence, best: Map<u32, Hit>, disputed: Disputed) -> Bool {
  @inquiry.has(one)
    and one.disputed == disputed
    and best.get(one.mark.number) == Hit { piece: one.piece, route: one.route }
}

proof fn finds_hits(
  searcher: Searcher,
  name: List<Char>,
  skeleton: [u8],
  prospects: [Prospect],
  pieces: Suspects,
  found: [Evidence],
  best: Map<u32, Hit>,
) {
  require searcher.looks_inside, is_row_of(skeleton, searcher.scanner.alphabet.outline(name))
  require every one: Prospect {
    if searcher.sieve.is_due(one, name, skeleton, searcher.scanner.filter) { prospects.has(one) }
  }

  require are_pieces(pieces, prospects, name), searcher.has_prospects(found, pieces, prospects)
  require every number in 0..prospects.size { searcher.is_ready(pieces, number) }
  require every one in found { is_weighed(one, prospects, best) }
  claim searcher.has_hits(best, name)

  prove every mark in 0..searcher.inquiry.marks.size {
    every piece: Piece {
      slip_count = searcher.distance(mark, piece.letters(name))
      if piece.may_take(name, slip_count) { has_hit(best, u32.wrap(mark), slip_count, piece) }
    }
  } by {
    most = if piece.may_take(name, 2) { 2 } else if piece.may_take(name, 1) { 1 } else { 0 }
    if piece.may_take(name, searcher.distance(mark, piece.letters(name))) {
      is_prospect(searcher, name, skeleton, mark, Prospect { piece, max_slips: most })
    }
  }
}
