// Why the choices, their clues and the ranges of positions leave out no slip.
part of moves

pub spec fn Choice.stands_for(self, change: Change) -> Bool {
  @pattern.stands_for(change) and match change {
    :swap => @growth == 0 and @next == 0
    :drop => @growth == -1 and @next == 0
    :double => @growth == 1 and @next == 0
    :replace(pair) =>
      @growth == pair.to.size - pair.from.size and @next == rows.byte_in(pair.from, 1)
  }
}

pub spec fn may_begin(change: Change, byte: Int) -> Bool {
  if change is :replace(pair) { byte == rows.byte_in(pair.from, 0) } else { 0 < byte < 256 }
}

spec fn are_paired(pairs: [(Size, Choice)], number: Int, change: Change) -> Bool {
  every byte in 0..256 {
    if may_begin(change, byte) {
      any pair in pairs {
        pair.0 == byte and pair.1.change == number and pair.1.stands_for(change)
      }
    }
  }
}

// True if each change has a choice in the group of each byte that it may begin at.
pub spec fn are_choices_for(choices: Grouped<Choice>, changes: [Change]) -> Bool {
  choices.starts.size == 257 and changes.size <= 1 << 32 and every number, change in changes {
    every byte in 0..256 {
      if may_begin(change, byte) {
        any at in choices.starts[byte]..choices.starts[byte + 1] {
          is_choice(choices, at, number, change)
        }
      }
    }
  }
}

pub spec fn is_choice(choices: Grouped<Choice>, at: Int, number: Int, change: Change) -> Bool {
  choices.items.get(at) is some(choice) and choice.change == number and choice.stands_for(change)
}

spec fn are_clues(first: u8?, last: u8?, choice: Choice, changes: [Change]) -> Bool {
  if changes.get(choice.change) is some(:replace(pair)) {
    last == rows.byte_in(pair.to, 0)
      and (first == no_clue or first == last and slips.is_dead_end(pair, changes))
  } else {
    first == no_clue and last is some(clue) and clue == Int(same_size_clue) + choice.growth
  }
}

// True if a choice is among the wanted ones in the row from `start`, or is in a later row.
spec fn is_ahead(place: Int, start: Int, wanted: u64) -> Bool {
  has_bit(wanted, place - start) or place >= start + clue_width
}

// True if the move is at this position, and would be accepted.
spec fn Moves.is_due(
  self,
  move: Move,
  word: [u8],
  name: [u8],
  growth: Int,
  at: Int,
  accept: fn(Slip) -> Bool,
) -> Bool {
  move.suits(word, name, growth, @changes) and move.slip.at == at and accept(move.slip)
}

spec fn Moves.is_pair_due(
  self,
  detour: Detour,
  mark: [u8],
  name: [u8],
  growth: Int,
  at: Int,
  accept: fn(Slip, Slip) -> Bool,
) -> Bool {
  @must_offer(detour, mark, name, growth)
    and detour.first.at == at
    and accept(detour.first, detour.second)
}

// True if the step holds, and these are the rows of its words.
spec fn is_between(step: Step, word: [u8], name: [u8], growth: Int) -> Bool {
  step.holds()
    and is_row_of(word, step.word)
    and is_row_of(name, step.slipped)
    and growth == step.slipped.size - step.word.size
}

// A step, and its slip.
pub data Move { slip: Slip, step: Step }

pub spec fn Move.suits(self, word: [u8], name: [u8], growth: Int, changes: [Change]) -> Bool {
  changes.get(@slip.change) == @step.change
    and @slip.at == @step.at
    and is_between(@step, word, name, growth)
}

// The letters before a slip stay where they are, and those beyond its two only move along.
pub proof fn only_changes_two(step: Step) {
  require step.holds()

  spec growth = step.slipped.size - step.word.size
  claim step.at < step.word.size and -1 <= growth <= 1
  claim every lane in 0..step.at {
    rows.byte_in(step.word, lane) == rows.byte_in(step.slipped, lane)
  }

  claim every lane in step.at + 2..128 {
    rows.byte_in(step.word, lane) == rows.byte_in(step.slipped, lane + growth)
  }
}

proof fn ends_by(mask: u64, end: Int) {
  require end >= 0, every lane in end..64 { not has_bit(mask, lane) }
  claim mask.bit_width() <= end

  if mask != 0 { prove has_bit(mask, mask.bit_width() - 1) }
}

proof fn damage_is_near(
  step: Step,
  word: [u8],
  name: [u8],
  growth: Int,
  differing: u64,
  moved: u64,
) {
  require is_between(step, word, name, growth), word.size == name.size <= 64
  require every lane in 0..64 {
    has_bit(differing, lane) == (lane < word.size and word[lane] != name[lane])
  }

  require if -1 <= growth <= 1 {
    every lane in 0..64 {
      has_bit(moved, lane) == (lane < word.size and word[lane] != (name.get(lane + growth) else 0))
    }
  }

  claim -1 <= growth <= 1 and step.at < word.size
  claim moved.bit_width() - 2 <= step.at <= masks.first_set_bit(differing)

  ends_by(moved, step.at + 2)
}

pub proof fn choice_suits(choice: Choice, step: Step) {
  require step.holds(), choice.stands_for(step.change)
  claim choice.growth == step.slipped.size - step.word.size
  claim choice.suits(rows.byte_in(step.word, step.at + 1))
}

// Returns where the move's choice is, among those for its first letter.
spec fn Moves.place_of(self, move: Move) -> Int {
  @last_place(move, @choices.starts.get(Int(rows.byte_in(move.step.word, move.step.at)) + 1) else 0)
}

spec fn Moves.last_place(self, move: Move, end: Int) -> Int {
  claim every at in 0..end {
    if is_choice(@choices, at, move.slip.change, move.step.change) {
      at <= result < end and is_choice(@choices, result, move.slip.change, move.step.change)
    }
  }

  if end <= 0 or is_choice(@choices, end - 1, move.slip.change, move.step.change) { return end - 1 }
  @last_place(move, end - 1)
}

spec fn Moves.is_in_group(self, place: Int, byte: u8) -> Bool {
  @choices.starts.size == 257
    and @choices.starts[byte] <= place < @choices.starts[Int(byte) + 1]
    and place < @choices.items.size
}

// True if the last slip's choice is where the search looks, and has a clue that it wants.
spec fn Moves.is_last_place(self, move: Move, word: [u8], name: [u8], growth: Int) -> Bool {
  (at, place) = (move.step.at, @place_of(move))
  at < min(word.size, name.size)
    and @is_in_group(place, word[at])
    and is_choice(@choices, place, move.slip.change, move.step.change)
    and @choices.items[place].growth == growth
    and @last_clues.get(place) is some(clue)
    and (clue == name[at] or clue == Int(same_size_clue) + growth)
}

proof fn has_place(moves: Moves, move: Move, word: [u8], name: [u8], growth: Int) {
  require move.suits(word, name, growth, moves.changes), word.size == name.size
  claim moves.is_last_place(move, word, name, growth)
}

// True if these are the rows of the mark and the name, and the word between would fit in one.
pub spec fn has_rows(detour: Detour, mark: [u8], name: [u8], growth: Int) -> Bool {
  is_row_of(mark, detour.mark)
    and is_row_of(name, detour.name)
    and detour.between.size <= mark.size
    and growth == detour.name.size - detour.mark.size
}

spec fn first_move(detour: Detour, changes: [Change]) -> Move {
  change = detour.first.change_in(changes)
  Move {
    slip: detour.first,
    step: Step { change, at: detour.first.at, word: detour.mark, slipped: detour.between },
  }
}

spec fn second_move(detour: Detour, changes: [Change]) -> Move {
  change = detour.second.change_in(changes)
  Move {
    slip: detour.second,
    step: Step { change, at: detour.second.at, word: detour.between, slipped: detour.name },
  }
}

spec fn is_first(choice: Choice, at: Int, detour: Detour, changes: [Change]) -> Bool {
  detour.first.at == at
    and choice.change == detour.first.change
    and choice.stands_for(detour.first.change_in(changes))
}

spec fn Moves.first_place(self, detour: Detour) -> Int { @place_of(first_move(detour, @changes)) }

// The same as is_last_place, for the first of two slips.
spec fn Moves.is_first_place(self, detour: Detour, mark: [u8], name: [u8]) -> Bool {
  (at, place) = (Int(detour.first.at), @first_place(detour))
  at < min(mark.size, name.size)
    and @is_in_group(place, mark[at])
    and is_first(@choices.items[place], at, detour, @changes)
    and @first_clues.get(place) is some(clue)
    and (clue == no_clue
      or clue == name[max(at - 1, 0)]
      or clue == name[at]
      or clue == name[min(at + 1, name.size - 1)])
}

proof fn has_first_place(moves: Moves, detour: Detour, mark: [u8], name: [u8], growth: Int) {
  require moves.must_offer(detour, mark, name, growth), mark.size == name.size
  claim moves.is_first_place(detour, mark, name)
}

// The same as only_changes_two, for the letters before, between and beyond two slips.
proof fn only_changes_four(detour: Detour, changes: [Change]) {
  require detour.is_tried(changes)

  spec first = Int(detour.first.at)
  spec second = Int(detour.second.at)
  spec shift = detour.between.size - detour.mark.size
  spec growth = detour.name.size - detour.mark.size
  claim first < detour.mark.size and -1 <= shift <= 1 and -2 <= growth <= 2
  claim every lane in 0..first - 1 {
    rows.byte_in(detour.mark, lane) == rows.byte_in(detour.name, lane)
  }

  claim every lane in first + 2..min(second - shift, 64) {
    rows.byte_in(detour.mark, lane) == rows.byte_in(detour.name, lane + shift)
  }

  claim every lane in max(first + 2, second + 2 - shift)..64 {
    rows.byte_in(detour.mark, lane) == rows.byte_in(detour.name, lane + growth)
  }
}
