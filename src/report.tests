import ./evidence { Disputed }
import ./samples { name_of, replacing, table_of }

fn found(mark: Str, slips: [Slip], name: Str, line_number: Int) -> Evidence {
  disputed = Disputed { line_number, name: name_of(name) }
  Evidence.checked(name_of(mark), slips, disputed, table_of("a а")) else panic("the slips hold")
}

fn Report.text(self) -> Text {
  var out = List<u8>()
  @write(piece => out.extend(piece))
  out.into_text() else panic("a report is UTF-8")
}

test "groups by mark, then by slips, then by line, across batches" {
  var report = Report([name_of("Cart"), name_of("none"), name_of("card")])
  dropped = [Slip { at: 3, change: :drop }]
  two = [Slip { at: 1, change: replacing("a", "а") }, Slip { at: 0, change: :swap }]
  report.add([found("Cart", two, "аcrt.com", 1)], checked_count: 1, unchecked_count: 1)
  later = [
    found("Cart", dropped, "car.com", 4),
    found("Cart", [Slip { at: 2, change: :double }], "carrt.com", 3),
    found("Cart", [], "cart.org", 5),
    found("card", dropped, "car.com", 4),
  ]

  report.add(later, checked_count: 4, unchecked_count: 0)
  expect report.text() == """
    Cart: 4 names
      cart.org (line 5): the mark itself
      carrt.com (line 3): 1 slip
        cart -> carrt: double "r" at position 3
      car.com (line 4): 1 slip
        cart -> car: drop "t" at position 4
      аcrt.com (line 1): 2 slips
        cart -> cаrt: replace "a" with "а" (U+0430) at position 2
        cаrt -> аcrt: swap "c" and "а" (U+0430) at position 1

    none: 0 names

    card: 1 name
      car.com (line 4): 1 slip
        card -> car: drop "d" at position 4

    Checked 5 names, and 4 matched.
    INCOMPLETE: 1 line couldn't be checked.

    """
}
