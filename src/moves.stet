// Shuffles a mark's row by one pattern or two, to find the slips that turn it into a name's row.
//
// Slips are tried in the order that the report prefers: leftmost first, and then as `changes` lists
// them. A slip covers at most two letters, so the lanes in which two rows differ rule out most
// positions before any is tried.
part proofs/moves

import masks
import ./grouping { Grouped }
import ./routes { Detour }
import ./rows { Lane, Pattern, is_row_of }
import ./slips { Change, Lookalike, Slip, Step }

// A change that may be made where some letter is. `next` is the byte that has to follow, or 0 for
// any.
pub data Choice { change: u32, pattern: Pattern, growth: i8, next: u8 = 0 }

// A clue is a byte that the name must have, at or beside the slip, for a choice to be worth trying.
// Typing slips bring in no letter, so their clues are these, which no name has.
const same_size_clue: u8 = 2  // A slip's growth is added to this.
const no_clue: u8 = 4
const clue_width = 32

// There's a group of choices for each byte. Each choice has a clue for when it's the first of two
// slips, and one for when it's the last slip.
pub type Moves {
  choices: Grouped<Choice>,
  first_clues: List<u8>,
  last_clues: List<u8>,
  pub readonly changes: ProofOnly<List<Change>>,
}
  claim are_choices_for(@choices, @changes)
  claim every at, choice in @choices.items {
    are_clues(@first_clues.get(at), @last_clues.get(at), choice, @changes)
  }

pub fn Moves.new(changes: [Change], is_dead_end: fn(Lookalike) -> Bool) -> Moves {
  proved require every change in changes {
    if change is :replace(pair) and is_dead_end(pair) { slips.is_dead_end(pair, changes) }
  }

  claim result.changes == changes

  choices = choices_by_byte(changes)
  var first_clues = List.filled(choices.items.size + clue_width, no_clue)
  var last_clues = copy first_clues
  for number, choice in choices.items {
    last_clues[number] = u8(Int(same_size_clue) + choice.growth)
    :replace(pair) = changes[choice.change] else continue
    last_clues[number] = rows.byte_for(pair.to[0])
    if is_dead_end(pair) { first_clues[number] = last_clues[number] }
  }

  Moves { choices, first_clues, last_clues, changes: proof_only(changes) }
}

pub fn choices_by_byte(changes: [Change]) -> Grouped<Choice> {
  claim are_choices_for(result, changes)

  var pairs = List<(Size, Choice)>()
  for number, change in changes {
    invariant number <= 1 << 32
      and every done in 0..number { are_paired(pairs, done, changes[done]) }

    choice = Choice(u32(number), change)
    if change is :replace(pair) {
      pairs.push((rows.byte_for(pair.from[0]), choice))
    } else {
      pairs.extend(List.filled_by(255, at => (Size(at + 1), choice)))
    }
  }

  grouping.of_pairs(pairs, 256)
}

fn Choice.new(number: u32, change: Change) -> Choice {
  claim result.change == number and result.stands_for(change)

  choice = Choice { change: number, pattern: Pattern(change), growth: 0 }
  match change {
    :swap => choice
    :drop => Choice { ..choice, growth: -1 }
    :double => Choice { ..choice, growth: 1 }
    :replace(pair) => Choice {
      ..choice,
      growth: i8(pair.to.size - pair.from.size),
      next: rows.padded<2>(pair.from)[1],
    }
  }
}

pub inline fn Choice.suits(self, next: u8) -> Bool { (@next == 0) | (@next == next) }

// Returns a bit for each wanted clue from `start` on, as far as `end` or the width of a row.
inline fn wanted_clues(clues: [u8], start: Int, end: Int, is_wanted: fn(u8) -> Bool) -> u64 {
  require start <= end
  claim every at in start..start + 64 {
    has_bit(result, at - start) == (at < min(end, start + clue_width) and is_wanted(clues[at]))
  }

  row = rows.load<clue_width>(clues[start..])
  u64(masks.bitmask_x32(lane => is_wanted(row[lane])))
    & ((u64(1) << min(end - start, clue_width)) - 1)
}

// Offers each slip, at `start` or later, that turns the word's row into the name's, which is
// `growth` letters longer. Returns the first that's accepted.
pub inline fn Moves.find_one<width>(
  self,
  word: [u8; width],
  name: [u8; width],
  growth: Int,
  start: Int,
  accept: fn(Slip) -> Bool,
) -> Slip? {
  require width == 32 or width == 64
  claim if result is some(slip) { accept(slip) }
  claim result is not none or every move: Move {
    if move.suits(word, name, growth, @changes) and move.slip.at >= start { not accept(move.slip) }
  }

  (first, last) = slip_range(word, name, growth)
  for at in max(start, first)..=last {
    invariant every move: Move {
      if move.suits(word, name, growth, @changes) and start <= move.slip.at < at {
        not accept(move.slip)
      }
    }

    if @find_one_at(word, name, growth, at, accept) is some(slip) { return slip }
  }

  none
}

// Returns the first and last positions at which one slip could turn the word into the name.
inline fn slip_range<width>(word: [u8; width], name: [u8; width], growth: Int) -> (Size, Lane) {
  require width == 32 or width == 64
  claim every step: Step {
    if is_between(step, word, name, growth) { result.0 <= step.at <= result.1 }
  } by {
    damage_is_near(
      step,
      word,
      name,
      growth,
      rows.differences(word, name),
      rows.shifted_differences(word, name, growth),
    )
  }

  end_of_damage = rows.shifted_differences(word, name, growth).bit_width()
  (max(end_of_damage - 2, 0), min(masks.first_set_bit(rows.differences(word, name)), width - 1))
}

inline fn Moves.find_one_at<width>(
  self,
  word: [u8; width],
  name: [u8; width],
  growth: Int,
  at: Lane,
  accept: fn(Slip) -> Bool,
) -> Slip? {
  require width == 32 or width == 64
  claim if result is some(slip) { accept(slip) }
  claim result is not none or every move: Move {
    if move.suits(word, name, growth, @changes) and move.slip.at == at { not accept(move.slip) }
  }

  prove every move: Move {
    if @is_due(move, word, name, growth, at, accept) { @is_last_place(move, word, name, growth) }
  } by {
    has_place(self, move, word, name, growth)
  }

  (made, typing_clue) = (name[at], u8(same_size_clue + growth))
  end: Int = @choices.starts[Int(word[at]) + 1]
  for start in @choices.starts[word[at]]..end by clue_width {
    invariant every move: Move {
      if @is_due(move, word, name, growth, at, accept) { start <= @place_of(move) < end }
    }

    var wanted =
      wanted_clues(@last_clues, start, end, clue => (clue == made) | (clue == typing_clue))
    while wanted != 0 {
      invariant every move: Move {
        if @is_due(move, word, name, growth, at, accept) {
          is_ahead(@place_of(move), start, wanted)
        }
      }

      choice = @choices.items[start + masks.first_set_bit(wanted)]
      if choice.as_last_slip(word, name, at, accept) is some(slip) { return slip }
      wanted = masks.clear_first_set_bit(wanted)
    }
  }

  none
}

inline fn Choice.as_last_slip<width>(
  self,
  word: [u8; width],
  name: [u8; width],
  at: Lane,
  accept: fn(Slip) -> Bool,
) -> Slip? {
  require width == 32 or width == 64
  claim if result is some(slip) { accept(slip) }
  claim result is not none or every move: Move {
    is_own = move.slip.change == @change
      and move.slip.at == at
      and move.step.at == at
      and @stands_for(move.step.change)
    if is_own and is_between(move.step, word, name, @growth) { not accept(move.slip) }
  }

  slipped = @pattern.apply(word, at)
  is_hopeful = (rows.differences(slipped, name) == 0) & @suits(word.get(at + 1) else 0)

  slip = Slip { at: u8(at), change: @change }
  if is_hopeful and accept(slip) { slip } else { none }
}

// The same, for each pair of slips that routes.stet says is tried.
pub inline fn Moves.find_two<width>(
  self,
  mark: [u8; width],
  name: [u8; width],
  growth: Int,
  accept: fn(Slip, Slip) -> Bool,
) -> (Slip, Slip)? {
  require width == 32 or width == 64, -2 <= growth <= 2
  claim if result is some((first, second)) { accept(first, second) }
  claim result is not none or every detour: Detour {
    if @must_offer(detour, mark, name, growth) { not accept(detour.first, detour.second) }
  }

  (first, last) = first_slip_range(mark, name, growth, @changes)
  for at in first..=last {
    invariant every detour: Detour {
      if @must_offer(detour, mark, name, growth) and detour.first.at < at {
        not accept(detour.first, detour.second)
      }
    }

    if @find_two_at(mark, name, growth, at, accept) is some(pair) { return pair }
  }

  none
}

pub spec fn Moves.must_offer(self, detour: Detour, mark: [u8], name: [u8], growth: Int) -> Bool {
  detour.is_tried(@changes) and has_rows(detour, mark, name, growth)
}

inline fn Moves.find_two_at<width>(
  self,
  mark: [u8; width],
  name: [u8; width],
  growth: Int,
  at: Lane,
  accept: fn(Slip, Slip) -> Bool,
) -> (Slip, Slip)? {
  require width == 32 or width == 64, -2 <= growth <= 2
  claim if result is some((first, second)) { accept(first, second) }
  claim result is not none or every detour: Detour {
    if @must_offer(detour, mark, name, growth) and detour.first.at == at {
      not accept(detour.first, detour.second)
    }
  }

  prove every detour: Detour {
    if @is_pair_due(detour, mark, name, growth, at, accept) { @is_first_place(detour, mark, name) }
  } by {
    has_first_place(self, detour, mark, name, growth)
  }

  (before, made, after) = (name[max(at - 1, 0)], name[at], name[min(at + 1, width - 1)])
  end: Int = @choices.starts[Int(mark[at]) + 1]
  for start in @choices.starts[mark[at]]..end by clue_width {
    invariant every detour: Detour {
      if @is_pair_due(detour, mark, name, growth, at, accept) {
        start <= @first_place(detour) < end
      }
    }

    var wanted = wanted_clues(
      @first_clues,
      start,
      end,
      clue => (clue == no_clue) | (clue == before) | (clue == made) | (clue == after),
    )
    while wanted != 0 {
      invariant every detour: Detour {
        if @is_pair_due(detour, mark, name, growth, at, accept) {
          is_ahead(@first_place(detour), start, wanted)
        }
      }

      choice = @choices.items[start + masks.first_set_bit(wanted)]
      if @find_second(mark, name, growth, at, choice, accept) is some(pair) { return pair }
      wanted = masks.clear_first_set_bit(wanted)
    }
  }

  none
}

// Makes a first slip, and looks for a second.
inline fn Moves.find_second<width>(
  self,
  mark: [u8; width],
  name: [u8; width],
  growth: Int,
  at: Lane,
  choice: Choice,
  accept: fn(Slip, Slip) -> Bool,
) -> (Slip, Slip)? {
  require width == 32 or width == 64, -2 <= growth <= 2
  claim if result is some((first, second)) { accept(first, second) }
  claim result is not none or every detour: Detour {
    if @must_offer(detour, mark, name, growth) and is_first(choice, at, detour, @changes) {
      not accept(detour.first, detour.second)
    }
  }

  (word, rest) = (choice.pattern.apply(mark, at), growth - choice.growth)
  (differing, moved) = (rows.differences(word, name), rows.shifted_differences(word, name, rest))
  damage = moved.bit_width() - masks.first_set_bit(differing)
  is_hopeful = (damage <= 2) & (rest.abs() <= 1) & choice.suits(mark.get(at + 1) else 0)
  prove every detour: Detour {
    if @must_offer(detour, mark, name, growth) and is_first(choice, at, detour, @changes) {
      is_hopeful and second_move(detour, @changes).suits(word, name, rest, @changes)
    }
  } by {
    (one, two) = (first_move(detour, @changes).step, second_move(detour, @changes).step)
    choice_suits(choice, one)
    prove is_row_of(word, one.slipped)
    damage_is_near(two, word, name, rest, differing, moved)
  }

  if not is_hopeful { return none }
  first = Slip { at: u8(at), change: choice.change }
  (first, try @find_one(word, name, rest, at - 1, second => accept(first, second)))
}

// Returns the first and last positions for the first of two slips. The second reaches the last
// letter that differs, counting from the words' ends. Between the two slips, the name is the mark
// shifted by the first, so that one comes after any other difference.
inline fn first_slip_range<width>(
  mark: [u8; width],
  name: [u8; width],
  growth: Int,
  changes: ProofOnly<List<Change>>,
) -> (Size, Lane) {
  require width == 32 or width == 64
  claim every detour: Detour {
    if detour.is_tried(changes) and has_rows(detour, mark, name, growth) {
      result.0 <= detour.first.at <= result.1
    }
  }

  (differing, moved) = (rows.differences(mark, name), rows.shifted_differences(mark, name, growth))
  second_at = max(moved.bit_width() - 2, 0)
  before_second = (u64(1) << second_at) - 1
  shrunk = rows.shifted_differences(mark, name, -1) & before_second
  grown = rows.shifted_differences(mark, name, 1) & before_second
  least = min(min(shrunk, grown), differing & before_second)
  prove every detour: Detour {
    if detour.is_tried(changes) and has_rows(detour, mark, name, growth) {
      least.bit_width() - 2 <= detour.first.at <= masks.first_set_bit(differing) + 1
    }
  } by {
    (at, shift) = (Int(detour.first.at), detour.between.size - detour.mark.size)
    only_changes_four(detour, changes)
    ends_by(moved, max(at + 2, Int(detour.second.at) + 2 - shift))
    shifted = if shift < 0 { shrunk } else if shift > 0 { grown } else { differing & before_second }
    ends_by(shifted, at + 2)
    prove least.bit_width() <= shifted.bit_width()
  }

  (max(least.bit_width() - 2, 0), min(masks.first_set_bit(differing) + 1, width - 1))
}
