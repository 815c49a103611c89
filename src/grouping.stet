// Items in numbered groups, all in one list.
part proofs/grouping

pub type Grouped<T: Plain> { pub readonly starts: List<u32>, pub readonly items: List<T> }

pub inline fn Grouped.group<T: Plain>(self, number: Int) -> [T] {
  @items[@starts[number]..@starts[number + 1]]
}

// The same, for claims. It's empty if there's no such group.
pub spec fn Grouped.members<T: Plain>(self, number: Int) -> [T] {
  is_group =
    0 <= number < @starts.size - 1 and @starts[number] <= @starts[number + 1] <= @items.size
  if is_group { @items[@starts[number]..@starts[number + 1]] } else { [] }
}

pub spec fn Grouped.has<T: Plain>(self, number: Int, item: T) -> Bool {
  0 <= number < @starts.size - 1 and any at in @starts[number]..@starts[number + 1] {
    at < @items.size and identical(@items[at], item)
  }
}

// A counting sort. It's told each item's group at the start, and then gets the items in that order.
// Each of `ends` after the first says where a group's next item goes.
pub type Sorter<T: Plain> {
  ends: List<u32>,
  items: List<T>,
  pub readonly numbers: ProofOnly<List<Int>>,
  pub readonly placed: ProofOnly<List<T>>,
}
  claim @ends.size > 0 and @ends[0] == 0 and @placed.size <= @numbers.size <= @items.size
  claim every number in @numbers { 0 <= number < @ends.size - 1 }
  claim every group in 0..@ends.size - 1 {
    positions = positions_of(@numbers, group, @placed.size)
    start = count_below(@numbers, group)
    @ends[group + 1] == start + positions.size <= @items.size
      and every at, position in positions { identical(@items[start + at], @placed[position]) }
  }

// `number_at` gives each of the `count` group numbers, so that they needn't be stored. `padding`
// fillers follow the last group.
pub inline fn Sorter.new<T: Plain>(
  numbers: ProofOnly<List<Int>>,
  count: Size,
  number_at: fn(Int) -> Size,
  group_count: Size,
  filler: T,
  padding: Size = 0,
) -> Sorter<T> {
  proved require numbers.size == count and every at, number in numbers { number_at(at) == number }
  claim result.numbers == numbers
    and result.placed.is_empty()
    and result.group_count() == group_count

  var counts = List<u32>.filled(group_count + 1, 0)
  for at in 0..count {
    // Each group's count is kept one place to its right.
    invariant every group in 0..group_count {
      counts[group + 1] == numbers[..at].count(number => number == group)
    }

    counts[number_at(at) + 1] += 1
  }

  Sorter {
    ends: first_places(counts, numbers),
    items: List.filled(count + padding, filler),
    numbers,
    placed: proof_only([]),
  }
}

// Turns the count of each group, which follows a zero, into where the group starts.
fn first_places(take counts: List<u32>, numbers: ProofOnly<List<Int>>) -> List<u32> {
  proved require counts.size > 0 and counts[0] == 0 and every number in numbers { number >= 0 }
  proved require every group in 0..counts.size - 1 {
    counts[group + 1] == numbers.count(number => number == group)
  }

  claim result.size == (old counts).size and result[0] == 0
  claim every group in 0..result.size - 1 { result[group + 1] == count_below(numbers, group) }

  var total: u32 = 0
  for group in 0..counts.size - 1 { total += replace(edit counts[group + 1], total) }

  counts
}

pub spec fn Sorter.group_count<T: Plain>(self) -> Int { @ends.size - 1 }

pub inline fn Sorter.place<T: Plain>(edit self, number: Size, item: T) {
  proved require @numbers.get(@placed.size) == number
  claim identical(@placed, old @placed + [item])
    and @numbers == old @numbers
    and @group_count() == (old self).group_count()

  prove every group in 0..@ends.size - 1 {
    count_below(@numbers, group) + positions_of(@numbers, group, @placed.size + 1).size
      <= count_below(@numbers, group + 1)
  } by {
    has_room(@numbers, group, @placed.size + 1)
  }

  prove every group in 0..@ends.size - 1 {
    if group < number {
      count_below(@numbers, group + 1) <= count_below(@numbers, number)
    } else if group > number {
      count_below(@numbers, number + 1) <= count_below(@numbers, group)
    }
  }

  @items[@ends[number + 1]] = item
  @ends[number + 1] += 1
  @placed = proof_only(@placed + [item])
}

pub inline fn Sorter.finish<T: Plain>(take self) -> Grouped<T> {
  proved require @placed.size == @numbers.size
  claim result.starts.size == @group_count() + 1
  claim every group in 0..@group_count() {
    result.starts[group] <= result.starts[group + 1] <= result.items.size
      and identical(
        result.members(group),
        positions_of(@numbers, group, @numbers.size).map(at => @placed[at]),
      )
  }

  claim every at, number in @numbers { result.has(number, @placed[at]) }

  prove every group in 0..@ends.size - 1 {
    count_below(@numbers, group) + positions_of(@numbers, group, @numbers.size).size
      == count_below(@numbers, group + 1)
  } by {
    has_room(@numbers, group, @numbers.size)
  }

  prove every at, number in @numbers { positions_of(@numbers, number, @numbers.size).has(at) }
  Grouped { starts: take @ends, items: take @items }
}

// Groups the positions in a list of group numbers by what they hold.
pub fn positions(numbers: [Size], group_count: Size) -> Grouped<Int> {
  claim result.starts.size == group_count + 1 and sorts(result, numbers)

  var sorter = Sorter.new(proof_only(numbers), numbers.size, at => numbers[at], group_count, 0)
  for at, number in numbers {
    invariant sorter.numbers == numbers
      and sorter.placed == range_list(0, at)
      and sorter.group_count() == group_count

    sorter.place(number, at)
  }

  sorter.finish()
}

pub spec fn sorts(order: Grouped<Int>, numbers: [Size]) -> Bool {
  every number in 0..order.starts.size - 1 {
    order.starts[number] <= order.starts[number + 1] <= order.items.size
      and order.members(number) == positions_of(numbers, number, numbers.size)
  }
}

// Returns the positions before `end` that hold this number.
pub spec fn positions_of(numbers: [Int], number: Int, end: Int) -> List<Int> {
  range_list(0, end).filter(at => numbers.get(at) == number)
}

// Makes each list a group. `padding` fillers follow the last.
pub fn of_lists<T: Plain>(lists: [[T]], filler: T, padding: Size) -> Grouped<T> {
  claim result.starts.size == lists.size + 1
  claim every number, list in lists { identical(result.members(number), list) }

  var starts: List<u32> = [0], items = List<T>()
  items.reserve_exact(lists.sum(list => list.size) + padding)
  for done, list in lists {
    invariant starts.size == done + 1 and starts[done] == items.size
    invariant every number in 0..done {
      starts[number] <= starts[number + 1] <= items.size
        and identical(items[starts[number]..starts[number + 1]], lists[number])
    }

    items.extend(list)
    starts.push(u32(items.size))
  }

  items.grow_by(padding, filler)
  Grouped { starts, items }
}

// Puts each item in the group that it's paired with.
pub fn of_pairs<T: Plain>(pairs: [(Size, T)], group_count: Size) -> Grouped<T> {
  claim result.starts.size == group_count + 1
  claim every (number, item) in pairs {
    if number < group_count { result.has(number, item) }
  }

  numbers = pairs.map(pair => pair.0)
  order = positions(numbers, group_count)

  Grouped { starts: order.starts, items: order.items.map(at => pairs[at].1) }
}
