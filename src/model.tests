// A slow and plain reading of the spec. It uses none of the program's code.
import sim

// "б" and "ұ" are 128 code points apart, so they share a byte in a row.
const letters = ["r", "n", "m", "б", "ұ", "1"]

// Each inner list is a line of the table.
pub type Groups = List<List<Text>>

pub fn table_text(groups: Groups) -> Text { groups.map(group => group.join(" ")).join("\n") }

pub fn after_one_slip(word: Str, groups: Groups) -> List<Text> {
  parts = word.char_list().map(letter => "{letter}")
  var words = List<Text>()
  for at, letter in parts {
    (before, after) = (parts[..at].join(""), parts[at + 1..].join(""))
    words += ["{before}{after}", "{before}{letter}{letter}{after}"]
    if parts.get(at + 1) is some(next) { words.push("{before}{next}{letter}{after[next.size..]}") }
    rest = letter + after
    for group in groups {
      for shape in group {
        if not rest.starts_with(shape) { continue }
        for other in group { words.push("{before}{other}{rest[shape.size..]}") }
      }
    }
  }

  words
}

// Returns the fewest slips to each word that's within two of the mark.
pub fn distances(mark: Str, groups: Groups) -> Map<Text, Int> {
  var fewest = Map<Text, Int>()
  fewest[mark] = 0
  for count in 1..=2 {
    for word in fewest.keys() {
      for slipped in after_one_slip(word, groups) { _ = fewest.get_or_insert(slipped, count) }
    }
  }

  fewest
}

pub data Match { mark: Text, slip_count: Int, line_number: Int }

// Returns each label's closest marks, in the order of the marks, then the slips, then the lines.
pub fn matches(marks: [Text], labels: [Text], groups: Groups) -> List<Match> {
  reach = marks.map(mark => distances(mark, groups))
  fewest = labels.map(label => reach.filter_map(words => words.get(label)).min())
  var found = List<Match>()
  for number, mark in marks {
    for slip_count in 0..=2 {
      for at, label in labels {
        if fewest[at] == slip_count and reach[number].get(label) == slip_count {
          found.push(Match { mark, slip_count, line_number: at + 1 })
        }
      }
    }
  }

  found
}

pub fn any_word(max_size: Int) -> Text {
  List.filled_by(1 + Sim.below(max_size), _ => sim.one_of(letters)).join("")
}

pub fn any_groups() -> Groups {
  List.filled_by(Sim.below(4), _ => List.filled_by(2 + Sim.below(2), _ => any_word(2)))
}

pub fn any_marks() -> List<Text> {
  Set.of(List.filled_by(1 + Sim.below(3), _ => any_word(5))).keys()
}

// Returns a label that's up to three slips from one of the marks.
pub fn any_label(marks: [Text], groups: Groups) -> Text {
  var label = sim.one_of(marks)
  for _ in 0..Sim.below(4) {
    label = sim.one_of(after_one_slip(label, groups).filter(word => not word.is_empty()))
  }

  label
}

// Returns a few such labels and other words, joined with or without hyphens, in up to 63 letters.
pub fn any_longer_label(marks: [Text], groups: Groups) -> Text {
  parts = List.filled_by(2 + Sim.below(3), _ => {
    word = if Sim.below(3) == 0 { any_word(3) } else { any_label(marks, groups) }
    word + sim.one_of(["", "", "", "-", "-", "-", "--", "_"])
  })

  Text.from_chars(parts.join("").trim_suffix("-").char_list().last_items(63))
}
