import ./samples { name_of, replacing, table_of }

fn check(mark: Str, slips: [Slip], name: Str, line_number: Int = 1) -> Evidence? {
  disputed = Disputed { line_number, name: name_of(name) }
  Evidence.checked(name_of(mark), slips, disputed, table_of("m rn"))
}

test "the second slip applies to what the first left" {
  slips = [Slip { at: 2, change: replacing("m", "rn") }, Slip { at: 3, change: :swap }]
  found = check("acme", slips, "acren.com") else panic("those slips give that name")
  expect found.steps.map(step => Text.from_chars(step.word)) == ["acrne", "acren"]
}

test "the mark itself needs no slips" { expect check("Acme", [], "acme.net") is not none }

test "wrong slips aren't evidence" {
  expect check("acme", [], "acne.com") is none
  expect check("acme", [Slip { at: 1, change: :drop }], "cme.com") is none
  expect check("acme", [Slip { at: 4, change: :drop }], "acme.com") is none
  expect check("acme", [Slip { at: 2, change: replacing("m", "n") }], "acne.com") is none
}

// Returns evidence that the name "a" on this line is the mark with its other letters dropped.
fn shortened(mark: Str, line_number: Int) -> Evidence {
  slips = List.filled(mark.size - 1, Slip { at: 1, change: :drop })
  check(mark, slips, "a.com", line_number) else panic("the mark begins with a")
}

test "a closer mark wins, in either order" {
  (near, far) = each(("a", "ab"), ("a", "abc"), ("ab", "abc"))
  expect closest([shortened(near, 1), shortened(far, 1)]) == [shortened(near, 1)]
  expect closest([shortened(far, 1), shortened(near, 1)]) == [shortened(near, 1)]
}

test "ties are kept, and one name doesn't affect another" {
  found = [shortened("ab", 2), shortened("abc", 1), shortened("ac", 2)]
  expect closest(found) == found
  expect closest([]).is_empty()
}
