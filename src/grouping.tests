test "each group has its own items, in order" (items: List<u8>) {
  grouped = of_pairs(items.map(item => (Size(item % 5), item)), 5)
  for number in 0..5 {
    expect grouped.group(number) == items.filter(item => item % 5 == number)
  }
}

expect positions([2, 0, 2, 3], 4).items == [1, 0, 2, 3]
expect of_lists([[1, 2][..], [], [3]], 0, 1).starts == [0, 2, 2, 3]
