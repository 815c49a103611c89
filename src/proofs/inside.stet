// Why the evidence about a name's pieces is evidence about the name.
part of search

// True if each of the parts has the letters of its prospect.
spec fn are_pieces(parts: Suspects, prospects: [Prospect], name: [Char]) -> Bool {
  parts.entries.size == prospects.size and every number, prospect in prospects {
    prospect.is_in(name) and parts.label(number) == prospect.piece.letters(name)
  }
}

// True if the evidence is about a prospect that may take its slips, and this is its hit.
spec fn is_hit(one: Evidence, prospects: [Prospect], hit: Hit) -> Bool {
  prospects.get(one.disputed.number) is some(prospect)
    and one.route.slip_count() <= prospect.max_slips
    and hit.piece == prospect.piece
    and hit.route == one.route
}

spec fn Searcher.is_true(self, hit: Hit, mark: Int, name: [Char]) -> Bool {
  @inquiry.marks.get(mark) is some(found)
    and evidence.leads_to(found.label, hit.route, hit.piece.letters(name), @inquiry.changes)
    and hit.piece.may_take(name, hit.route.slip_count())
}
