// A run of whole lines from the list of names, indexed by the keys of their labels.
import ./evidence { Disputed }
import ./key_index { KeyIndex }
import ./names
import ./rows

pub data Unchecked { line_number: Int, problem: names.Problem }

data Line { number: Int, start: Size }

// Few names ever match, so a batch keeps just where each one is, and parses it again if it's
// needed.
pub type Batch {
  text: [u8],
  lines: List<Line>,
  pub readonly index: KeyIndex,
  pub readonly unchecked: List<Unchecked>,
  pub readonly line_count: Int,
}

pub fn Batch.new(text: [u8], lines_before: Int) -> Batch {
  var lines = List<Line>(), keys = List<u64>(), unchecked = List<Unchecked>()
  var start: Size = 0, number = lines_before
  while start < text.size {
    number += 1
    line = line_at(text, start)
    parsed = names.parse(line) catch problem {
      unchecked.push(Unchecked { line_number: number, problem })
      none
    }

    if parsed is some(name) {
      lines.push(Line { number, start })
      keys.push(rows.word_key(name.label))
    }

    start += line.size + 1
  }

  Batch { text, lines, index: KeyIndex(keys), unchecked, line_count: number - lines_before }
}

pub fn Batch.name_count(self) -> Size { @lines.size }

// Returns the name at a position that the index gave.
pub fn Batch.disputed(self, position: Size) -> Disputed {
  line = @lines[position]
  parsed = names.parse(line_at(@text, line.start)) catch _ { none }
  Disputed { line_number: line.number, name: parsed else panic("only valid names are indexed") }
}

fn line_at(text: [u8], start: Size) -> [u8] { text[start..].cut('\n').0 }
