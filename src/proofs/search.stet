// Why the shuffles reach a name by the fewest slips.
part of search

proof fn slip_is_due(
  mark: [Char],
  mark_row: [u8],
  name: [Char],
  name_row: [u8],
  changes: [slips.Change],
) {
  require is_row_of(mark_row, mark),
    is_row_of(name_row, name),
    mark_row.size <= max_width,
    name_row.size <= max_width
  require distance(mark, name, changes) == 1
  claim any move: Move {
    move.suits(mark_row, name_row, name.size - mark.size, changes)
      and evidence.gives(move.slip, mark, name, changes)
  }

  prove every slip: Slip {
    if evidence.gives(slip, mark, name, changes) {
      any move: Move {
        move.suits(mark_row, name_row, name.size - mark.size, changes)
          and evidence.gives(move.slip, mark, name, changes)
      }
    }
  } by {
    move = Move {
      slip,
      step: Step { change: changes[slip.change], at: slip.at, word: mark, slipped: name },
    }

    prove move.suits(mark_row, name_row, name.size - mark.size, changes)
  }
}

proof fn pair_is_due(moves: Moves, mark: [Char], mark_row: [u8], name: [Char], name_row: [u8]) {
  require is_row_of(mark_row, mark),
    is_row_of(name_row, name),
    mark.size < mark_row.size <= max_width
  require distance(mark, name, moves.changes) == 2, moves.changes.has(:drop)
  claim any detour: Detour {
    moves.must_offer(detour, mark_row, name_row, name.size - mark.size)
      and detour.mark == mark
      and detour.name == name
  }

  prove every detour: Detour {
    if detour.mark == mark and detour.name == name and detour.holds(moves.changes) {
      any other: Detour {
        other.mark == mark and other.name == name and other.is_tried(moves.changes)
      }
    }
  } by {
    routes.some_pair_is_tried(detour, moves.changes)
  }
}

// True if the evidence only grew, by the round's routes from these marks to these suspects.
spec fn Searcher.adds_to(
  self,
  before: [Evidence],
  after: [Evidence],
  suspects: Suspects,
  round: Round,
) -> Bool {
  before.size <= after.size
    and (every at, one in before { after[at] == one })
    and every at in before.size..after.size {
      @is_about(after[at], suspects) and round.finds(after[at].route.slip_count())
    }
}

spec fn Searcher.is_about(self, one: Evidence, suspects: Suspects) -> Bool {
  @inquiry.has(one) and one.disputed.label == suspects.label(one.disputed.number)
}

// True if there's evidence about the candidate, where the round should find some.
spec fn Searcher.has_judged(
  self,
  candidate: Candidate,
  suspects: Suspects,
  round: Round,
  found: [Evidence],
) -> Bool {
  entry = suspects.entries.get(candidate.name) else return true
  mark = @inquiry.marks.get(candidate.mark) else return true
  label = suspects.label(candidate.name)
  slip_count = distance(mark.label, label, @inquiry.changes)
  if is_row_of(entry.row, label) and round.finds(slip_count) {
    any one in found {
      one.disputed.number == candidate.name
        and one.mark.number == candidate.mark
        and one.route.slip_count() == slip_count
    }
  }
}

// True if the candidates from `first` on have one name, and each mark in `seen` is among them.
spec fn are_seen(seen: BitSet, kept: [Candidate], first: Int) -> Bool {
  0 <= first <= kept.size
    and (every at in first..kept.size { kept[at].name == kept[first].name })
    and every mark: u32 {
      if seen.has(mark) {
        any at in first..kept.size { kept[at].mark == mark }
      }
    }
}

spec fn Searcher.has_followed(
  self,
  one: Keyed,
  suspects: Suspects,
  round: Round,
  found: [Evidence],
) -> Bool {
  every mark: u32 {
    if @bags.has(one.key, mark) {
      @has_judged(Candidate { name: one.owner, mark }, suspects, round, found)
    }
  }
}
