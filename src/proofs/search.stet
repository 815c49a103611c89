// Why the shuffles reach a name by the fewest slips.
part of search

proof fn slip_is_due(
  mark: [Char],
  mark_row: [u8],
  name: [Char],
  name_row: [u8],
  changes: [slips.Change],
) {
  require is_row_of(mark_row, mark),
    is_row_of(name_row, name),
    mark_row.size <= max_width,
    name_row.size <= max_width
  require distance(mark, name, changes) == 1
  claim any move: Move {
    move.suits(mark_row, name_row, name.size - mark.size, changes)
      and evidence.gives(move.slip, mark, name, changes)
  }

  prove every slip: Slip {
    if evidence.gives(slip, mark, name, changes) {
      any move: Move {
        move.suits(mark_row, name_row, name.size - mark.size, changes)
          and evidence.gives(move.slip, mark, name, changes)
      }
    }
  } by {
    move = Move {
      slip,
      step: Step { change: changes[slip.change], at: slip.at, word: mark, slipped: name },
    }

    prove move.suits(mark_row, name_row, name.size - mark.size, changes)
  }
}

proof fn pair_is_due(moves: Moves, mark: [Char], mark_row: [u8], name: [Char], name_row: [u8]) {
  require is_row_of(mark_row, mark),
    is_row_of(name_row, name),
    mark.size < mark_row.size <= max_width
  require distance(mark, name, moves.changes) == 2, moves.changes.has(:drop)
  claim any detour: Detour {
    moves.must_offer(detour, mark_row, name_row, name.size - mark.size)
      and detour.mark == mark
      and detour.name == name
  }

  prove every detour: Detour {
    if detour.mark == mark and detour.name == name and detour.holds(moves.changes) {
      any other: Detour {
        other.mark == mark and other.name == name and other.is_tried(moves.changes)
      }
    }
  } by {
    routes.some_pair_is_tried(detour, moves.changes)
  }
}
