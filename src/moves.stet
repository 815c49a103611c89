// Shuffles a mark's row by one pattern or two, to find the slips that turn it into a name's row.
//
// Slips are tried in the order that the report prefers: leftmost first, and then as `changes` lists
// them. A slip covers at most two letters, so the lanes in which two rows differ rule out most
// positions before any is tried.
import masks
import ./grouping { Grouped }
import ./rows { Lane, Pattern }
import ./slips { Change, Lookalike, Slip }

// A change that may be made where some letter is. `next` is the byte that has to follow, or 0 for
// any.
pub data Choice { change: u32, pattern: Pattern, growth: i8, next: u8 = 0 }

// A clue is a byte that the name must have, at or beside the slip, for a choice to be worth trying.
// Typing slips bring in no letter, so their clues are these, which no name has.
const same_size_clue: u8 = 2  // A slip's growth is added to this.
const no_clue: u8 = 4
const clue_width = 32

// There's a group of choices for each byte. Each choice has a clue for when it's the first of two
// slips, and one for when it's the last slip.
pub type Moves { choices: Grouped<Choice>, first_clues: List<u8>, last_clues: List<u8> }

pub fn Moves.new(changes: [Change], is_dead_end: fn(Lookalike) -> Bool) -> Moves {
  choices = choices_by_byte(changes)
  var first_clues = List.filled(choices.items.size + clue_width, no_clue)
  var last_clues = copy first_clues
  for number, choice in choices.items {
    last_clues[number] = u8(Int(same_size_clue) + choice.growth)
    :replace(pair) = changes[choice.change] else continue
    last_clues[number] = rows.byte_for(pair.to[0])
    if is_dead_end(pair) { first_clues[number] = last_clues[number] }
  }

  Moves { choices, first_clues, last_clues }
}

pub fn choices_by_byte(changes: [Change]) -> Grouped<Choice> {
  Grouped.new(256, Choice(0, :swap), 0, add => {
    for number, change in changes {
      choice = Choice(u32(number), change)
      if change is :replace(pair) {
        add(rows.byte_for(pair.from[0]), choice)
      } else {
        for byte in 1..256 { add(byte, choice) }
      }
    }
  })
}

fn Choice.new(number: u32, change: Change) -> Choice {
  choice = Choice { change: number, pattern: Pattern(change), growth: 0 }
  match change {
    :swap => choice
    :drop => Choice { ..choice, growth: -1 }
    :double => Choice { ..choice, growth: 1 }
    :replace(pair) => Choice {
      ..choice,
      growth: i8(pair.to.size - pair.from.size),
      next: rows.padded<2>(pair.from)[1],
    }
  }
}

pub inline fn Choice.suits(self, next: u8) -> Bool { (@next == 0) | (@next == next) }

// Tries the choices for a byte whose clues are wanted, and returns the first thing that one gives.
inline fn Moves.first_of<T: Plain>(
  self,
  byte: u8,
  clues: [u8],
  is_wanted: fn(u8) -> Bool,
  attempt: fn(Choice) -> T?,
) -> T? {
  end: Int = @choices.starts[Int(byte) + 1]
  for start in @choices.starts[byte]..end by clue_width {
    row = rows.load<clue_width>(clues[start..])
    var wanted = u64(masks.bitmask_x32(lane => is_wanted(row[lane])))
    wanted &= (u64(1) << min(end - start, clue_width)) - 1
    while wanted != 0 {
      if attempt(@choices.items[start + masks.first_set_bit(wanted)]) is some(found) {
        return found
      }

      wanted = masks.clear_first_set_bit(wanted)
    }
  }

  none
}

// Offers each slip, at `start` or later, that turns the word's row into the name's, which is
// `growth` letters longer. Returns the first that's accepted.
pub inline fn Moves.find_one<width>(
  self,
  word: [u8; width],
  name: [u8; width],
  growth: Int,
  start: Int,
  accept: fn(Slip) -> Bool,
) -> Slip? {
  require width == 32 or width == 64

  last = min(masks.first_set_bit(rows.differences(word, name)), width - 1)
  end_of_damage = rows.shifted_differences(word, name, growth).bit_width()
  for at in max(max(start, end_of_damage - 2), 0)..=last {
    (next, made, typing_clue) = (word.get(at + 1) else 0, name[at], u8(same_size_clue + growth))
    found = @first_of<Slip>(
      word[at],
      @last_clues,
      clue => (clue == made) | (clue == typing_clue),
      choice => {
        is_same = rows.differences(choice.pattern.apply(word, at), name) == 0
        slip = Slip { at: u8(at), change: choice.change }
        if (is_same & choice.suits(next)) and accept(slip) { slip } else { none }
      },
    )

    if found is not none { return found }
  }

  none
}

// The same, for each pair of slips, if fewer can't reach the name.
pub inline fn Moves.find_two<width>(
  self,
  mark: [u8; width],
  name: [u8; width],
  growth: Int,
  accept: fn(Slip, Slip) -> Bool,
) -> (Slip, Slip)? {
  require width == 32 or width == 64, -2 <= growth <= 2

  last = min(masks.first_set_bit(rows.differences(mark, name)) + 1, width - 1)
  for at in earliest_first_slip(mark, name, growth)..=last {
    next = mark.get(at + 1) else 0
    (before, made, after) = (name[max(at - 1, 0)], name[at], name[min(at + 1, width - 1)])
    found = @first_of<(Slip, Slip)>(
      mark[at],
      @first_clues,
      clue => (clue == no_clue) | (clue == before) | (clue == made) | (clue == after),
      choice => {
        (word, rest) = (choice.pattern.apply(mark, at), growth - choice.growth)
        damage = rows.shifted_differences(word, name, rest).bit_width()
          - masks.first_set_bit(rows.differences(word, name))
        if not ((damage <= 2) & (rest.abs() <= 1) & choice.suits(next)) { return none }

        // Slips that don't overlap give the same word in either order, so only one order is tried.
        // A slip that begins further left than this can't reach the first.
        first = Slip { at: u8(at), change: choice.change }
        (first, try @find_one(word, name, rest, at - 1, second => accept(first, second)))
      },
    )

    if found is not none { return found }
  }

  none
}

// The second slip reaches the last letter that differs, counting from the words' ends. Between the
// two slips, the name is the mark shifted by the first, so that one comes after any other
// difference.
inline fn earliest_first_slip<width>(mark: [u8; width], name: [u8; width], growth: Int) -> Size {
  require width == 32 or width == 64

  second_at = max(rows.shifted_differences(mark, name, growth).bit_width() - 2, 0)
  before_second = (u64(1) << second_at) - 1
  shrunk = rows.shifted_differences(mark, name, -1) & before_second
  grown = rows.shifted_differences(mark, name, 1) & before_second
  least = min(min(shrunk, grown), rows.differences(mark, name) & before_second)
  max(least.bit_width() - 2, 0)
}
