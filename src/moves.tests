import ./model
import ./samples { table_of }
import ./slips { Slip }

// Returns every move that can be made at `start` or later, with the word that it gives.
fn Moves.all(self, word: [Char], start: Int) -> List<(Move, List<Char>)> {
  var found = List<(Move, List<Char>)>()
  for at in max(start, 0)..word.size {
    for number, change in @changes {
      found.push((Move { at, change: u32(number) }, Slip { at, change }.apply(word) else continue))
    }
  }

  found
}

test "no way to reach a word is ruled out, or offered out of turn" (_seed: u16) {
  (mark, groups) = (model.any_word(7).char_list(), model.any_groups())
  trace((mark, groups))
  moves = Moves(table_of(model.table_text(groups)).pairs())
  var ways = Map<List<Char>, List<(Move, Move)>>()
  for (first, word) in moves.all(mark, 0) {
    (from, to) = (rows.padded<32>(mark), rows.padded<32>(word))
    expect moves.find_one(from, to, word.size - mark.size, 0, move => move == first)
    for (second, name) in moves.all(word, first.at - 1) {
      ways.get_or_insert(name, []).push((first, second))
    }
  }

  for name, expected in ways {
    (from, to) = (rows.padded<32>(mark), rows.padded<32>(name))
    var seen = 0
    expect moves.find_two(from, to, name.size - mark.size, (first, second) => {
      if (first, second) == expected[seen] { seen += 1 }
      seen == expected.size
    })
  }
}
