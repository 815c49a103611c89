// Why a letter that the table mentions just once is a dead end.
part of lookalikes

spec fn count_in(mentions: Map<Char, Int>, letter: Char) -> Int { mentions.get(letter) else 0 }

// True if each letter gained a mention for each of the shapes that has it, up to two.
spec fn are_counted(shapes: [Shape], before: Map<Char, Int>, after: Map<Char, Int>) -> Bool {
  every letter: Char {
    count_in(after, letter)
      >= min(count_in(before, letter) + shapes.count(shape => shape.has(letter)), 2)
  }
}

// Likeness goes both ways, and the pairs of a letter that's mentioned once all come from one line.
spec fn are_mentioned(similar: Map<Shape, Set<Shape>>, mentions: Map<Char, Int>) -> Bool {
  every pair: Lookalike {
    if links(similar, pair) {
      links(similar, Lookalike { from: pair.to, to: pair.from }) and every letter in pair.from {
        count_in(mentions, letter) >= 1
          and (count_in(mentions, letter) > 1 or is_on_one_line(similar, pair, letter))
      }
    }
  }
}

spec fn is_on_one_line(similar: Map<Shape, Set<Shape>>, pair: Lookalike, letter: Char) -> Bool {
  every other: Lookalike {
    if links(similar, other) and other.from.has(letter) {
      other.from == pair.from
        and (other.to == pair.to or links(similar, Lookalike { from: pair.to, to: other.to }))
    }
  }
}

proof fn is_lone(table: Table, pair: Lookalike, changes: [Change]) {
  require table.allows(pair),
    pair.from.size == 1,
    pair.to.size == 1,
    table.mentions.get(pair.to[0]) == 1
  require every other: Lookalike { changes.has(:replace(other)) == table.allows(other) }
  claim slips.is_dead_end(pair, changes)

  back = Lookalike { from: pair.to, to: pair.from }
  prove links(table.similar, pair) and links(table.similar, back)
}
