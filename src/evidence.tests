import ./samples { name_of, replacing, slip_of, table_of }

const changes = table_of("m rn").changes()

fn slip(at: u8, change: Change) -> Slip { slip_of(changes, at, change) }

fn check(mark: [Char], route: Route, name: [Char], number: u32 = 0) -> Evidence? {
  if not replay(mark, route, name, changes.all) { return none }
  disputed = Disputed { number, line_number: 1, written: "", label: name }
  Evidence(Mark { number: 0, label: mark }, route, disputed, changes)
}

fn holds(mark: Str, route: Route, name: Str) -> Bool {
  check(name_of(mark).label, route, name_of(name).label) is not none
}

test "the second slip applies to what the first left" {
  expect holds("acme", :two(slip(2, replacing("m", "rn")), slip(3, :swap)), "acren.com")
}

test "the mark itself needs no slips" { expect holds("Acme", :itself, "acme.net") }

test "wrong slips aren't evidence" {
  expect not holds("acme", :itself, "acne.com")
  expect not holds("acme", :one(slip(1, :drop)), "cme.com")
  expect not holds("acme", :one(slip(4, :drop)), "acme.com")
  expect not holds("acme", :one(slip(1, replacing("m", "rn"))), "arnme.com")
  expect not changes.all.has(replacing("m", "n"))
}

const letters = ['a', 'b', 'c']

// Returns evidence that the name "a" is a mark with this many more letters dropped.
fn shortened(count: Size, number: u32 = 0) -> Evidence {
  routes: [Route; 3] = [:itself, :one(slip(1, :drop)), :two(slip(1, :drop), slip(1, :drop))]
  check(letters[..count + 1], routes[count], letters[..1], number)
    else panic("the mark begins with a")
}

fn closest(counts: [Size]) -> List<Size> {
  Closest(counts.map(count => shortened(count)), 1).kept.map(one => one.route.slip_count())
}

test "a closer mark wins, in either order" {
  (near, far) = each((0, 1), (0, 2), (1, 2))
  expect closest([near, far]) == [near]
  expect closest([far, near]) == [near]
}

test "ties are kept" {
  expect closest([1, 2, 1]) == [1, 1]
  expect closest([]).is_empty()
}

test "each name has its own closest marks, wherever its evidence is among the rest" {
  found = Closest([shortened(2, 0), shortened(2, 2), shortened(1, 0), shortened(2, 2)], 4)
  expect found.kept.map(one => (Int(one.disputed.number), one.route.slip_count()))
    == [(2, 2), (0, 1), (2, 2)]
  expect found.matched == 2
}
