// Draws marks and tables that reach what the model's six letters can't: marks longer than a head or
// a narrow row, scores of classes, and the ways in which lookalikes come to share a class.
import sim
import ./model { Groups }

// The first mark is the one to try every slip on. `letters` has all that the load uses.
pub data Load { marks: List<Text>, groups: Groups, letters: List<Text> }

const latin = "abcdefghijklmnopqrstuvwxyz0123456789-".char_list().map(letter => "{letter}")

// These take two, three and four bytes of UTF-8, and have no case. Several share a byte in a row.
pub const exotic = letters_from(0x5d0, 20) + letters_from(0x4e00, 160) + letters_from(0x2_0000, 20)

pub fn letters_from(first: Int, count: Size) -> List<Text> {
  List.filled_by(count, at => "{Char.of(u32(first + at)) else panic("it's a letter")}")
}

fn word_of(letters: [Text], size: Int) -> Text {
  List.filled_by(size, _ => sim.one_of(letters)).join("")
}

// Most marks end near the end of a head, or of a narrow row, or are as long as a label can be.
fn any_size() -> Int {
  sim.one_of([1, 5, 6, 7, 8, 9, 10, 11, 14, 29, 61]) + Sim.below(3)
}

// A line begins with a piece of the mark, or with an entry of an earlier line. Each of its other
// entries is as likely to be common in the marks as to be rare or absent.
fn any_group(mark: Str, earlier: Groups, common: [Text], rare: [Text]) -> List<Text> {
  parts = mark.char_list()
  piece = Text.from_chars(parts[Sim.below(parts.size)..].first_items(sim.one_of([1, 1, 2])))
  first = if earlier.is_empty() or Sim.below(3) > 0 {
    piece
  } else {
    sim.one_of(sim.one_of(earlier))
  }

  [first] + List.filled_by(1 + Sim.below(3), _ => {
    word_of(if Sim.below(2) == 0 { common } else { rare }, sim.one_of([1, 1, 1, 2]))
  })
}

pub fn any_load() -> Load {
  letters = latin + exotic
  common = List.filled_by(sim.one_of([2, 4, 12, 40]), _ => {
    sim.one_of(if Sim.below(4) == 0 { exotic } else { latin })
  })

  rare = List.filled_by(sim.one_of([3, 10, 60]), _ => sim.one_of(letters))
  mark = word_of(common, any_size())
  var groups = Groups()
  for _ in 0..Sim.below(if mark.char_count() < 20 { 12 } else { 4 }) {
    groups.push(any_group(mark, groups, common, rare))
  }

  // Marks that are near each other make ties, and the others bring more classes.
  var marks = [mark] + List.filled_by(Sim.below(3), _ => model.any_label([mark], groups))
  if Sim.below(3) == 0 { marks += exotic[..120].chunks(3).map(part => part.join("")) }
  Load { marks: Set.of(marks.filter(is_label)).keys(), groups, letters: common + rare }
}

fn is_label(word: Str) -> Bool { 1 <= word.char_count() <= 63 }

// Returns all the labels within two slips of the first mark, and some that are further from it.
pub fn Load.labels(self) -> List<Text> {
  labels = model.distances(@marks[0], @groups).keys()
    + List.filled_by(50, _ => model.any_label(@marks, @groups))
    + List.filled_by(20, _ => model.any_label(@marks, @groups) + sim.one_of(@letters))
  labels.filter(is_label)
}
