// Items in numbered groups, all in one list.
part proofs/grouping

pub type Grouped<T: Plain> { pub readonly starts: List<u32>, pub readonly items: List<T> }

// `each_item` passes each item and its group to the function that it's given. It's called twice, to
// count and then to place, and items keep their order. `padding` fillers follow the last group.
pub inline fn Grouped.new<T: Plain>(
  group_count: Size,
  filler: T,
  padding: Size = 0,
  each_item: fn(fn(Int, T)),
) -> Grouped<T> {
  var starts = List<u32>.filled(group_count + 1, 0), total: u32 = 0
  each_item((group, _) => { starts[group + 1] += 1 })
  for edit start in starts { total += replace(edit start, total) }

  var items = List.filled(total + padding, filler)
  each_item((group, item) => {
    items[starts[group + 1]] = item
    starts[group + 1] += 1
  })

  Grouped { starts, items }
}

pub inline fn Grouped.group<T: Plain>(self, number: Int) -> [T] {
  @items[@starts[number]..@starts[number + 1]]
}

// The same, for claims. It's empty if there's no such group.
pub spec fn Grouped.members<T: Plain>(self, number: Int) -> [T] {
  is_group =
    0 <= number < @starts.size - 1 and @starts[number] <= @starts[number + 1] <= @items.size
  if is_group { @items[@starts[number]..@starts[number + 1]] } else { [] }
}

// Groups the positions in a list of group numbers by what they hold.
pub fn positions(numbers: [Size], group_count: Size) -> Grouped<Int> {
  claim result.starts.size == group_count + 1 and sorts(result, numbers)

  var starts = first_places(numbers, group_count), items = List.filled(numbers.size, 0)
  for at, number in numbers {
    invariant starts.size == group_count + 1 and starts[0] == 0 and items.size == numbers.size
    invariant every group in 0..group_count {
      starts[group + 1] == count_below(numbers, group) + positions_of(numbers, group, at).size
    }

    invariant every group in 0..group_count {
      holds_at(items, count_below(numbers, group), positions_of(numbers, group, at))
    }

    prove every group in 0..group_count {
      count_below(numbers, group) + positions_of(numbers, group, at + 1).size
        <= count_below(numbers, group + 1)
    } by {
      has_room(numbers, group, at + 1)
    }

    prove every group in 0..group_count {
      if group < number {
        count_below(numbers, group + 1) <= count_below(numbers, number)
      } else if group > number {
        count_below(numbers, number + 1) <= count_below(numbers, group)
      }
    }

    items[starts[number + 1]] = at
    starts[number + 1] += 1
  }

  prove every group in 0..group_count {
    count_below(numbers, group) + positions_of(numbers, group, numbers.size).size
      == count_below(numbers, group + 1)
  } by {
    has_room(numbers, group, numbers.size)
  }

  Grouped { starts, items }
}

pub spec fn sorts(order: Grouped<Int>, numbers: [Size]) -> Bool {
  every number in 0..order.starts.size - 1 {
    order.starts[number] <= order.starts[number + 1] <= order.items.size
      and order.members(number) == positions_of(numbers, number, numbers.size)
  }
}

// Returns the positions before `end` that hold this number.
pub spec fn positions_of(numbers: [Size], number: Int, end: Int) -> List<Int> {
  range_list(0, end).filter(at => numbers.get(at) == number)
}

// Returns a zero, and then where each group starts.
fn first_places(numbers: [Size], group_count: Size) -> List<u32> {
  claim result.size == group_count + 1 and result[0] == 0
  claim every group in 0..group_count { result[group + 1] == count_below(numbers, group) }

  var starts = List<u32>.filled(group_count + 1, 0), total: u32 = 0
  for at, number in numbers {
    invariant starts.size == group_count + 1 and starts[0] == 0
    invariant every group in 0..group_count {
      starts[group + 1] == numbers[..at].count(other => other == group)
    }

    starts[number + 1] += 1
  }

  for group in 0..group_count {
    invariant starts.size == group_count + 1
      and starts[0] == 0
      and total == count_below(numbers, group)
    invariant every other in 0..group_count {
      starts[other + 1]
        == if other < group {
          count_below(numbers, other)
        } else {
          numbers.count(number => number == other)
        }
    }

    total += replace(edit starts[group + 1], total)
  }

  starts
}

// Makes each list a group. `padding` fillers follow the last.
pub fn of_lists<T: Plain>(lists: [[T]], filler: T, padding: Size) -> Grouped<T> {
  claim result.starts.size == lists.size + 1
  claim every number, list in lists { identical(result.members(number), list) }

  var starts: List<u32> = [0], items = List<T>()
  items.reserve_exact(lists.sum(list => list.size) + padding)
  for done, list in lists {
    invariant starts.size == done + 1 and starts[done] == items.size
    invariant every number in 0..done {
      starts[number] <= starts[number + 1] <= items.size
        and identical(items[starts[number]..starts[number + 1]], lists[number])
    }

    items.extend(list)
    starts.push(u32(items.size))
  }

  items.grow_by(padding, filler)
  Grouped { starts, items }
}

// Puts each item in the group that it's paired with.
pub fn of_pairs<T: Plain>(pairs: [(Size, T)], group_count: Size) -> Grouped<T> {
  claim result.starts.size == group_count + 1
  claim every (number, item) in pairs {
    if number < group_count { result.has(number, item) }
  }

  claim every item in result.items {
    any (_, other) in pairs { identical(item, other) }
  }

  numbers = pairs.map(pair => pair.0)
  order = positions(numbers, group_count)
  prove every at, number in numbers {
    if number < group_count { order.members(number).has(at) }
  }

  Grouped { starts: order.starts, items: order.items.map(at => pairs[at].1) }
}

pub spec fn Grouped.has<T: Plain>(self, number: Int, item: T) -> Bool {
  0 <= number < @starts.size - 1 and any at in @starts[number]..@starts[number + 1] {
    at < @items.size and identical(@items[at], item)
  }
}
