// Items in numbered groups, all in one list.

pub type Grouped<T: Plain> { pub readonly starts: List<u32>, pub readonly items: List<T> }

// `each_item` passes each item and its group to the function that it's given. It's called twice, to
// count and then to place, and items keep their order. `padding` fillers follow the last group.
pub inline fn Grouped.new<T: Plain>(
  group_count: Size,
  filler: T,
  padding: Size = 0,
  each_item: fn(fn(Int, T)),
) -> Grouped<T> {
  var starts = List<u32>.filled(group_count + 1, 0), total: u32 = 0
  each_item((group, _) => { starts[group + 1] += 1 })
  for edit start in starts { total += replace(edit start, total) }

  var items = List.filled(total + padding, filler)
  each_item((group, item) => {
    items[starts[group + 1]] = item
    starts[group + 1] += 1
  })

  Grouped { starts, items }
}

pub inline fn Grouped.group<T: Plain>(self, number: Int) -> [T] {
  @items[@starts[number]..@starts[number + 1]]
}
