import ./batch { Batch, Unchecked }
import ./evidence { Closest, Disputed, Evidence, Mark }
import ./findings { Collector }
import ./pieces { Piece }
import ./samples { name_of, replacing, slip_of, table_of }
import ./slips { Route }

const marks = [name_of("Cart"), name_of("none"), name_of("card")]
const changes = table_of("a а").changes()

fn add(edit section: Collector, numbers: [u32], route: Route, written: Str, line_number: Int) {
  name = name_of(written)
  disputed = Disputed { number: 0, line_number, written, label: name.label }
  var closest = List<Evidence>()
  for number in numbers {
    mark = Mark { number, label: marks[number].label }
    expect evidence.replay(mark.label, route, name.label, changes.all)
    closest.push(Evidence(mark, route, disputed, changes))
  }

  section.add_matches(Closest(closest, name_count: 1))
}

fn Report.text(self) -> Text {
  chapters = List.filled_by(@chapter_count(), number => @chapter(number)).flatten()
  (chapters.into_text() else panic("a report is UTF-8")) + @totals()
}

test "groups by mark, then by slips, then by line, across sections" {
  var first = Collector(marks.size), second = Collector(marks.size)
  two = Route.two(slip_of(changes, 1, replacing("a", "а")), slip_of(changes, 0, :swap))
  add(edit first, [0], two, "аcrt.com", 1)
  first.add_lines(Batch {
    line_count: 2,
    unchecked: [Unchecked { line_number: 2, problem: :no_label }],
  })

  add(edit second, [0], :one(slip_of(changes, 2, :double)), "carrt.com", 1)
  add(edit second, [0, 2], :one(slip_of(changes, 3, :drop)), "car.com", 2)
  add(edit second, [0], :itself, "cart.org", 3)
  second.add_lines(Batch { line_count: 4 })

  report = Report(marks.list(), changes, [first.finish(), second.finish()])
  expect report.text() == """
    Cart: 4 names
      cart.org (line 5): the mark itself
      carrt.com (line 3): 1 slip
        cart -> carrt: double "r" at position 3
      car.com (line 4): 1 slip
        cart -> car: drop "t" at position 4
      аcrt.com (line 1): 2 slips
        cart -> cаrt: replace "a" with "а" (U+0430) at position 2
        cаrt -> аcrt: swap "c" and "а" (U+0430) at position 1

    none: 0 names

    card: 1 name
      car.com (line 4): 1 slip
        card -> car: drop "d" at position 4

    Checked 5 names, and 4 matched.
    INCOMPLETE: 1 line couldn't be checked.

    """
}

// Adds a name that has the first mark at this piece.
fn add_inside(edit section: Collector, route: Route, written: Str, piece: Piece, line_number: Int) {
  (name, mark) = (name_of(written), Mark { number: 0, label: marks[0].label })
  disputed = Disputed { number: 0, line_number, written, label: name.label }
  letters = name.label[piece.start..piece.end]
  expect evidence.replay(mark.label, route, letters, changes.all)
  section.add_inside([Evidence.of_piece(mark, route, disputed, piece, changes)])
}

test "inside matches follow the whole ones, and end by adding the rest of the name" {
  var section = Collector(marks.size)
  (cyrillic, double) = (slip_of(changes, 1, replacing("a", "а")), slip_of(changes, 2, :double))
  add_inside(edit section, :two(cyrillic, double), "é-cаrrt-ü.de", Piece { start: 2, end: 7 }, 1)
  add_inside(edit section, :one(double), "mycarrt.com", Piece { start: 2, end: 7 }, 2)
  add_inside(edit section, :itself, "CARTS.com", Piece { start: 0, end: 4 }, 3)
  add(edit section, [0], :one(double), "carrt.com", 4)
  section.add_inside([])
  section.add_lines(Batch { line_count: 5 })

  expect Report(marks.list(), changes, [section.finish()]).text() == """
    Cart: 4 names
      carrt.com (line 4): 1 slip
        cart -> carrt: double "r" at position 3
      CARTS.com (line 3): contains the mark itself
        cart -> carts: add "s" after
      mycarrt.com (line 2): contains the mark with 1 slip
        cart -> carrt: double "r" at position 3
        carrt -> mycarrt: add "my" before
      é-cаrrt-ü.de (line 1): contains the mark with 2 slips
        cart -> cаrt: replace "a" with "а" (U+0430) at position 2
        cаrt -> cаrrt: double "r" at position 3
        cаrrt -> é-cаrrt-ü: add "é-" before and "-ü" after

    none: 0 names

    card: 0 names

    Checked 5 names, and 4 matched.

    """
}
