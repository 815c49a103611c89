import sim
import ./loads
import ./model { Groups, Match }
import ./samples { name_of, table_of }

fn search(marks: [Text], labels: [Text], groups: Groups) -> List<Match> {
  searcher = Searcher(marks.map(mark => name_of(mark)), table_of(model.table_text(groups)))
  text = labels.map(label => "{label}.com\n").join("")
  var collector = Collector(marks.size), found = List<Match>()
  searcher.search(text, edit collector)
  section = collector.finish()
  chapter_size = findings.marks_per_chapter(marks.size)
  for number, mark in marks {
    var matches = List<findings.Match>()
    section.unpack(number / chapter_size, lines_before: 0, edit matches)
    found += matches
      .filter(one => one.mark == number % chapter_size)
      .map(one => Match { mark, slip_count: one.route.slip_count(), line_number: one.line_number })
      .sorted_by(one => one.slip_count)
  }

  found
}

const usual: Groups = [["m", "rn"], ["l", "1"], ["1", "i"], ["6", "б"]]

fn slips_between(mark: Text, label: Text) -> Int? {
  search([mark], [label], usual).first()?.slip_count
}

test "a name gets the fewest slips that reach it" {
  expect slips_between("mail", "mail") == 0
  expect slips_between("mail", each("mial", "mal", "maill", "mai1", "rnail")) == 1
  expect slips_between("mail", each("amli", "ma", "mailll", "mai11")) == 2
  expect slips_between("mail", each("m", "lmai", "mails", "nrai1")) is none
}

test "a second slip may work on what the first made" {
  expect slips_between("mail", each("nail", "nrail", "maii", "aiml", "imal")) == 2
  expect slips_between(each("nr", "ran"), "m") == 2
}

test "letters that share a byte aren't confused" {
  expect search(["a6"], ["aұ", "aб"], usual)
    == [Match { mark: "a6", slip_count: 1, line_number: 2 }]
  expect slips_between("бұ", "ұб") == 1
  expect slips_between("aұ", "a6") is none
}

test "a name goes under all of its closest marks, and no others" {
  expect search(["cart", "carts", "card"], ["car"], usual).map(one => one.mark) == ["cart", "card"]
}

test "a word may pass through 64 letters on its way to a name" {
  middle = "x".repeat(60)
  expect slips_between("m{middle}rn", "rn{middle}m") == 2
}

test "every name within two slips is found, at the edges of each width" {
  set_time_limit(120s)
  size = each(1, 2, 14, 15, 16, 30, 31, 32, 62, 63)
  mark: Text = "abcdefghjkopqstuvwxyz".repeat(3).first_bytes(size - 1) + "m"
  labels = model.distances(mark, usual).keys().filter(label => 1 <= label.size <= 63)
  expect search([mark], labels, usual) == model.matches([mark], labels, usual)
}

test "agrees with the model on any marks and table" (_seed: u16) {
  (marks, groups) = (model.any_marks(), model.any_groups())
  labels = model.distances(marks[0], groups).keys().filter(label => not label.is_empty())
    + List.filled_by(20, _ => model.any_label(marks, groups))
  trace((marks, groups))
  expect search(marks, labels, groups) == model.matches(marks, labels, groups)
}

test "agrees with the model on long marks, many letters and a large table" (_seed: u16) {
  set_time_limit(120s)
  load = loads.any_load()
  trace((load.marks, load.groups))
  labels = load.labels()
  expect search(load.marks, labels, load.groups) == model.matches(load.marks, labels, load.groups)
}

// These marks are near none of the names, but their letters are common, so get the first classes.
fn other_marks(count: Size, size: Size) -> List<Text> {
  loads.letters_from(0x6000, count).map(letter => letter.repeat(size))
}

test "a name in ASCII is found whichever classes its letters get" {
  labels = model.distances("mail", usual).keys()
  expect search(["mail"] + other_marks(each(58, 122, 186, 200, 250, 300), 4), labels, usual)
    == model.matches(["mail"], labels, usual)
}

test "agrees with the model whichever classes the letters get" (_seed: u16) {
  set_time_limit(120s)
  load = loads.any_load()
  (count, size) = (sim.one_of([50, 115, 180, 240, 300]) + Sim.below(15), sim.one_of([4, 63]))
  trace((load.marks, load.groups, count, size))
  labels = load.labels()
  expect search(load.marks + other_marks(count, size), labels, load.groups)
    == model.matches(load.marks, labels, load.groups)
}

test "a letter may have more lookalikes than a row has clues" {
  set_time_limit(120s)
  lookalikes = loads.exotic.first_items(each(27, 28, 29, 62))
  var groups = Groups()
  for other in lookalikes + ["b", "rn"] { groups.push(["a", other]) }
  labels = model.distances("xaba", groups).keys()
  expect search(["xaba"], labels, groups) == model.matches(["xaba"], labels, groups)
}

test "one name doesn't affect another" {
  expect search(["abc", "xy"], ["x", "a", "xy"], usual).map(one => one.slip_count) == [2, 0, 1]
}
