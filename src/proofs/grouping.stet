// Why a counting sort has room for each group.
part of grouping

spec fn count_below(numbers: [Int], limit: Int) -> Int { numbers.count(number => number < limit) }

proof fn has_room(numbers: [Int], group: Int, end: Int) {
  require 0 <= end <= numbers.size
  claim count_below(numbers, group)
      + positions_of(numbers, group, end).size
      + numbers[end..].count(number => number == group)
    == count_below(numbers, group + 1)
}
