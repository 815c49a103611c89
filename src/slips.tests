import ./samples { replacing }

fn gives(word: Str, at: Size, change: Change, expected: Str) -> Bool {
  var slipped = List<Char>()
  change.apply(at, word.char_list(), edit slipped) and slipped == expected.char_list()
}

fn is_refused(word: Str, at: Size, change: Change) -> Bool {
  var slipped = List<Char>()
  not change.apply(at, word.char_list(), edit slipped)
}

test "each kind of slip" {
  expect gives("acme", 0, :swap, "came")
  expect gives("acme", 2, :swap, "acem")
  expect gives("acme", 3, :drop, "acm")
  expect gives("acme", 1, :double, "accme")
  expect gives("acme", 3, replacing("e", "é"), "acmé")
  expect gives("acme", 2, replacing("m", "rn"), "acrne")
  expect gives("acrne", 2, replacing("rn", "m"), "acme")
}

test "a slip needs its letters" {
  expect is_refused("acme", 3, :swap)
  expect is_refused("acme", 4, :drop)
  expect is_refused("", 0, :double)
  expect is_refused("acme", 0, replacing("e", "3"))
  expect is_refused("car", 2, replacing("rn", "m"))
}
