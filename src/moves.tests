import ./model
import ./samples { table_of }

// Returns every slip that can be made at `start` or later, with the word that it gives.
fn all_slips(changes: [Change], word: [Char], start: Int) -> List<(Slip, List<Char>)> {
  var found = List<(Slip, List<Char>)>(), slipped = List<Char>()
  for at in max(start, 0)..word.size {
    for number, change in changes {
      if not change.apply(at, word, edit slipped) { continue }
      found.push((Slip { at: u8(at), change: u32(number) }, slipped))
    }
  }

  found
}

test "no way to reach a word is ruled out, or offered out of turn" (_seed: u16) {
  (mark, groups) = (model.any_word(7).char_list(), model.any_groups())
  trace((mark, groups))
  similar = table_of(model.table_text(groups))
  changes = similar.changes()
  moves = Moves(changes.all, pair => similar.is_dead_end(pair))
  distances = model.distances(Text.from_chars(mark), groups)
  var ways = Map<List<Char>, List<(Slip, Slip)>>()
  for (first, word) in all_slips(changes.all, mark, 0) {
    (from, to) = (rows.padded<32>(mark), rows.padded<32>(word))
    expect moves.find_one(from, to, word.size - mark.size, 0, move => move == first) == first
    for (second, name) in all_slips(changes.all, word, Int(first.at) - 1) {
      ways.get_or_insert(name, []).push((first, second))
    }
  }

  for name, expected in ways {
    if distances.get(Text.from_chars(name)) != 2 { continue }
    (from, to) = (rows.padded<32>(mark), rows.padded<32>(name))
    var seen = 0
    expect moves.find_two(from, to, name.size - mark.size, (first, second) => {
      if (first, second) == expected[seen] { seen += 1 }
      seen == expected.size
    }) == expected.last()
  }
}
