// The search skips some pairs of slips. This proves that no name needs one of those.
import ./evidence { gives, leads_to }
import ./names
import ./slips { Change, Lookalike, Route, Slip }

// Two slips, with the words before, between and after them. Only claims use this.
pub data Detour {
  first: Slip,
  second: Slip,
  mark: List<Char>,
  between: List<Char>,
  name: List<Char>,
}

pub spec fn Detour.holds(self, changes: [Change]) -> Bool {
  gives(@first, @mark, @between, changes) and gives(@second, @between, @name, changes)
}

// The search only tries a second slip that can reach the first, or is to its right. If the first
// brings in a dead end, the name must have that letter at or beside it.
pub spec fn Detour.is_tried(self, changes: [Change]) -> Bool {
  at = Int(@first.at)
  @holds(changes)
    and @second.at >= at - 1
    and if changes[@first.change] is :replace(pair) and slips.is_dead_end(pair, changes) {
      @name.get(at - 1) == pair.to[0]
        or @name.get(at) == pair.to[0]
        or @name.get(at + 1) == pair.to[0]
    }
}

// True if the name is the mark, or is one slip from it.
pub spec fn is_near(mark: [Char], name: [Char], changes: [Change]) -> Bool {
  mark == name or any slip: Slip { gives(slip, mark, name, changes) }
}

// Returns the fewest slips that turn the mark into the name, or 3 if two aren't enough.
pub spec fn distance(mark: [Char], name: [Char], changes: [Change]) -> Int {
  opaque

  claim 0 <= result <= 3

  if is_near(mark, name, changes) { return Int(mark != name) }
  is_two = any detour: Detour {
    detour.mark == mark and detour.name == name and detour.holds(changes)
  }

  if is_two { 2 } else { 3 }
}

pub proof fn sizes_are_close(mark: [Char], name: [Char], changes: [Change]) {
  claim distance(mark, name, changes) > 2
    or (name.size - mark.size).abs() <= distance(mark, name, changes)
}

pub proof fn is_no_shorter(route: Route, mark: List<Char>, name: List<Char>, changes: [Change]) {
  require leads_to(mark, route, name, changes)
  claim distance(mark, name, changes) <= route.slip_count()

  if route is :two(first, second) {
    prove every between: List<Char> {
      if gives(first, mark, between, changes) and gives(second, between, name, changes) {
        distance(mark, name, changes) <= 2
      }
    } by {
      prove Detour { first, second, mark, between, name }.holds(changes)
    }
  }
}

// If a name takes two slips, the search tries a pair that gives it.
pub proof fn some_pair_is_tried(detour: Detour, changes: [Change]) {
  require detour.holds(changes), detour.mark.size <= names.max_letters
  require changes.has(:drop), changes.size <= 1 << 32
  require not is_near(detour.mark, detour.name, changes)
  claim any other: Detour {
    other.mark == detour.mark and other.name == detour.name and other.is_tried(changes)
  }

  if detour.second.at >= Int(detour.first.at) - 1 {
    dead_end_shows(detour, changes)
  } else {
    (first, second) = (changes[detour.first.change], changes[detour.second.change])
    between = second.made(detour.second.at, detour.mark)
    commute(
      first, detour.first.at, second, detour.second.at, detour.mark, detour.between, detour.name,
    )
    moved = Slip {
      at: u8(Int(detour.first.at) + between.size - detour.mark.size),
      change: detour.first.change,
    }

    dead_end_shows(Detour { ..detour, first: detour.second, second: moved, between }, changes)
  }
}

// Slips that don't overlap give the same word in either order.
pub proof fn commute(
  right: Change,
  right_at: Size,
  left: Change,
  left_at: Size,
  mark: List<Char>,
  between: List<Char>,
  name: List<Char>,
) {
  require right.gives(right_at, mark, between),
    left.gives(left_at, between, name),
    left_at + left.reach() <= right_at

  spec other = left.made(left_at, mark)
  claim mark.size - 1 <= other.size <= mark.size + 1 and right_at < mark.size
  claim left.gives(left_at, mark, other)
    and right.gives(right_at + other.size - mark.size, other, name)

  (head, tail) = (mark[..right_at], mark[right_at..])
  new_tail = right.made(0, tail)
  new_head = left.made(left_at, head)
  acts_on_tail(right, head, tail, between)
  acts_on_head(left, left_at, head, new_tail, name)
  acts_on_head(left, left_at, head, tail, new_head + tail)
  acts_on_tail(right, new_head, tail, name)
}

proof fn acts_on_tail(change: Change, head: [Char], tail: [Char], slipped: [Char]) {
  require head.size <= 1 << 48
  claim change.gives(head.size, head + tail, slipped)
    == (change.gives(0, tail, change.made(0, tail)) and slipped == head + change.made(0, tail))
}

proof fn acts_on_head(change: Change, at: Size, head: [Char], tail: [Char], slipped: [Char]) {
  require at + change.reach() <= head.size
  claim change.gives(at, head + tail, slipped)
    == (change.gives(at, head, change.made(at, head)) and slipped == change.made(at, head) + tail)
}

// To drop or replace a dead end does no more than one slip could, so it has to be in the name.
proof fn dead_end_shows(detour: Detour, changes: [Change]) {
  require detour.holds(changes), detour.second.at >= Int(detour.first.at) - 1
  require changes.has(:drop), changes.size <= 1 << 32
  require not is_near(detour.mark, detour.name, changes)
  claim detour.is_tried(changes)

  (at, second) = (detour.first.at, changes[detour.second.change])
  if changes[detour.first.change] is :replace(pair) and slips.is_dead_end(pair, changes) {
    // A dead end that's dropped is one drop, and one that's replaced is one lookalike or none.
    if detour.second.at == at and second is :drop {
      is_one_slip(:drop, at, detour.mark, detour.name, changes)
    } else if detour.second.at == at and second is :replace(next) and next.to != pair.from {
      direct = Lookalike { from: pair.from, to: next.to }
      is_one_slip(:replace(direct), at, detour.mark, detour.name, changes)
    }
  }
}

proof fn is_one_slip(change: Change, at: u8, mark: [Char], name: [Char], changes: [Change]) {
  require changes.has(change), changes.size <= 1 << 32, at < 64, change.gives(at, mark, name)
  claim is_near(mark, name, changes)

  if changes.find(change) is some(number) {
    prove gives(Slip { at, change: u32(number) }, mark, name, changes)
  }
}
