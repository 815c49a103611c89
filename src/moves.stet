// Shuffles a mark's row by one pattern or two, to find the slips that turn it into a name's row.
//
// Slips are tried in the order that the report prefers: leftmost first, and then as `changes` lists
// them. A slip covers at most two letters, so the lanes in which two rows differ rule out most
// positions before any is tried.
import masks
import ./grouping { Grouped }
import ./rows { Lane, Pattern }
import ./slips { Change, Slip }

// A change that may be made where some letter is. `next` is the byte that has to follow, or 0 for
// any.
pub data Choice { change: u32, pattern: Pattern, growth: i8, next: u8 = 0 }

// There's a group of choices for each byte.
pub type Moves { pub readonly choices: Grouped<Choice> }

pub fn Moves.new(changes: [Change]) -> Moves {
  choices = Grouped.new(
    256,
    Choice(0, :swap),
    0,
    add => for number, change in changes {
      choice = Choice(u32(number), change)
      if change is :replace(pair) {
        add(rows.byte_for(pair.from[0]), choice)
      } else {
        for byte in 1..256 { add(byte, choice) }
      }
    },
  )

  Moves { choices }
}

fn Choice.new(number: u32, change: Change) -> Choice {
  choice = Choice { change: number, pattern: Pattern(change), growth: 0 }
  match change {
    :swap => choice
    :drop => Choice { ..choice, growth: -1 }
    :double => Choice { ..choice, growth: 1 }
    :replace(pair) => Choice {
      ..choice,
      growth: i8(pair.to.size - pair.from.size),
      next: rows.padded<2>(pair.from)[1],
    }
  }
}

pub inline fn Choice.suits(self, next: u8) -> Bool { (@next == 0) | (@next == next) }

// Offers each slip, at `start` or later, that turns the word's row into the name's, which is
// `growth` letters longer. Returns true as soon as one is accepted.
pub inline fn Moves.find_one<width>(
  self,
  word: [u8; width],
  name: [u8; width],
  growth: Int,
  start: Int,
  accept: fn(Slip) -> Bool,
) -> Bool {
  require width == 32 or width == 64

  last = min(masks.first_set_bit(rows.differences(word, name)), width - 1)
  end_of_damage = rows.shifted_differences(word, name, growth).bit_width()
  for at in max(max(start, end_of_damage - 2), 0)..=last {
    next = word.get(at + 1) else 0
    for choice in @choices.group(word[at]) {
      is_same = rows.differences(choice.pattern.apply(word, at), name) == 0
      if (is_same & choice.suits(next)) and accept(Slip { at: u8(at), change: choice.change }) {
        return true
      }
    }
  }

  false
}

// The same, for each pair of slips.
pub inline fn Moves.find_two<width>(
  self,
  mark: [u8; width],
  name: [u8; width],
  growth: Int,
  accept: fn(Slip, Slip) -> Bool,
) -> Bool {
  require width == 32 or width == 64, -2 <= growth <= 2

  last = min(masks.first_set_bit(rows.differences(mark, name)) + 1, width - 1)
  for at in earliest_first_slip(mark, name, growth)..=last {
    next = mark.get(at + 1) else 0
    for choice in @choices.group(mark[at]) {
      (word, rest) = (choice.pattern.apply(mark, at), growth - choice.growth)
      damage = rows.shifted_differences(word, name, rest).bit_width()
        - masks.first_set_bit(rows.differences(word, name))
      if not ((damage <= 2) & (rest.abs() <= 1) & choice.suits(next)) { continue }

      // Slips that don't overlap give the same word in either order, so only one order is tried. A
      // slip that begins further left than this can't reach the first.
      first = Slip { at: u8(at), change: choice.change }
      if @find_one(word, name, rest, at - 1, second => accept(first, second)) { return true }
    }
  }

  false
}

// The second slip reaches the last letter that differs, counting from the words' ends. Between the
// two slips, the name is the mark shifted by the first, so that one comes after any other
// difference.
inline fn earliest_first_slip<width>(mark: [u8; width], name: [u8; width], growth: Int) -> Size {
  require width == 32 or width == 64

  second_at = max(rows.shifted_differences(mark, name, growth).bit_width() - 2, 0)
  before_second = (u64(1) << second_at) - 1
  shrunk = rows.shifted_differences(mark, name, -1) & before_second
  grown = rows.shifted_differences(mark, name, 1) & before_second
  least = min(min(shrunk, grown), rows.differences(mark, name) & before_second)
  max(least.bit_width() - 2, 0)
}
