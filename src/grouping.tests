test "each group has its own items, in order" (items: List<u8>) {
  grouped = Grouped.new(5, u8(0), 3, add => for item in items { add(item % 5, item) })
  for number in 0..5 {
    expect grouped.group(number) == items.filter(item => item % 5 == number)
  }
}

expect positions([2, 0, 2, 3], 4).items == [1, 0, 2, 3]
expect of_lists([[1, 2][..], [], [3]], 0, 1).starts == [0, 2, 2, 3]
