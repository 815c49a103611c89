// Why a counting sort has room for each group.
part of grouping

spec fn count_below(numbers: [Size], limit: Int) -> Int { numbers.count(number => number < limit) }

spec fn holds_at(items: [Int], start: Int, part: [Int]) -> Bool {
  0 <= start
    and start + part.size <= items.size
    and every at, item in part { items[start + at] == item }
}

proof fn has_room(numbers: [Size], group: Int, end: Int) {
  require 0 <= end <= numbers.size
  claim count_below(numbers, group)
      + positions_of(numbers, group, end).size
      + numbers[end..].count(number => number == group)
    == count_below(numbers, group + 1)

  prove every at in 0..=end {
    positions_of(numbers, group, at).size == numbers[..at].count(number => number == group)
  }
}
