import ./samples { table_of }

fn allows(text: Str, from: Str, to: Str) -> Bool {
  table_of(text).allows(Lookalike { from: from.char_list(), to: to.char_list() })
}

test "the entries of a line stand for each other, both ways" {
  expect allows("l 1 i", "l", "1") and allows("l 1 i", "i", "1") and allows("l 1 i", "1", "l")
  expect allows("# pairs\n\nm\trn", "rn", "m")
}

test "likeness doesn't carry from one line to another" {
  expect allows("1 l\nl i", "l", each("1", "i"))
  expect not allows("1 l\nl i", "1", "i")
}

test "case is ignored, as it is in names" {
  expect allows("l I", "l", "i")
  expect not allows("o O 0", "o", "o")
}

test "a mistaken line is refused" {
  expect table_of("o0") fails Problem.lone_entry
  expect table_of("m iii") fails Problem.bad_entry("iii")
  expect table_of("- .") fails Problem.bad_entry(".")
  expect table_of("o 0\u{200b}") fails names.Problem.forbidden('\u{200b}')
  expect table_of("o, 0") fails names.Problem.forbidden(',')
}
