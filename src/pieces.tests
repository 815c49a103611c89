// The piece is the part in brackets.
fn slips_allowed(marked: Str) -> Int? {
  letters = marked.char_list()
  start = letters.find('[') else panic("the piece begins")
  end = letters.find(']') else panic("the piece ends")
  Piece { start, end: end - 1 }.max_slips(letters.filter(letter => letter is not '[' | ']'))
}

test "a piece that's set off gets more slips the longer it is" {
  (before, after) = each(("", "-b"), ("a-", ""), ("a-", "-b"), ("-", "--"))
  (size, slip_count) = each((1, 0), (3, 0), (4, 1), (5, 1), (6, 2), (59, 2))
  expect slips_allowed("{before}[{"é".repeat(size)}]{after}") == slip_count
}

test "a piece that's run into a letter or a digit gets one slip fewer" {
  (before, after) = each(("", "24"), ("my", ""), ("a-", "b"), ("a", "-b"), ("a_", ""))
  expect slips_allowed("{before}[{each("x", "ibm")}]{after}") is none
  expect slips_allowed("{before}[{each("visa", "apple")}]{after}") == 0
  expect slips_allowed("{before}[{each("oracle", "coca-cola")}]{after}") == 1
}

test "a piece's own hyphen counts as a letter, and doesn't set it off" {
  expect slips_allowed("my[-ibm]") == 0
  expect slips_allowed("my-[-ibm]") == 1
}

test "the longer piece is preferred, and then the leftmost" {
  order = [Piece { start: 5, end: 12 }, Piece { start: 0, end: 6 }, Piece { start: 1, end: 7 }]
  (one, other) = (each(0..3), each(0..3))
  expect order[one].is_preferred_to(order[other]) == (one < other)
}
