// The staff's table of similar-looking characters.
import unicode
import ./names
import ./slips { Change, Lookalike }

// One character, or two that are read as one, such as "rn". So no slip changes a word's length by
// more than 1.
pub type Shape = List<Char> where 1 <= it.size <= 2

// For each shape, the others that look like it, in the order of the file.
// `mentions` counts how often the file has each letter.
pub type Table { pub readonly similar: Map<Shape, Set<Shape>>, mentions: Map<Char, Int> }

// Every change that a slip may make. Only a table can make this list.
pub type Changes { pub readonly all: List<Change> }

pub type Problem = lone_entry | bad_entry(Text)

pub fn Problem.message(self) -> Text {
  match self {
    :lone_entry => "expected two or more lookalikes, with spaces between them"
    :bad_entry(entry) => "expected one or two characters other than a dot, but found \"{entry}\""
  }
}

pub fn Table.new() -> Table { Table { similar: Map(), mentions: Map() } }

// Adds a line such as "l 1 i", whose entries all look like each other.
pub fn Table.add_line(edit self, line: [u8]) {
  text = names.content(line) else return
  shapes = unicode.words(text).map(parse_shape)
  if shapes.size < 2 { fail Problem.lone_entry }
  for from in shapes {
    for letter in from { @mentions.increment(letter) }
    for to in shapes {
      if from != to { @similar.get_or_insert(from, Set()).add(to) }
    }
  }
}

pub fn Table.allows(self, from: List<Char>, to: List<Char>) -> Bool {
  @similar.get(from) is some(others) and others.has(to)
}

pub fn Table.changes(self) -> Changes {
  // A letter is only ever replaced by something that the table says looks like it.
  claim every change in result.all {
    if change is :replace(pair) { @allows(pair.from, pair.to) }
  }

  Changes { all: slips.changes_for(@pairs()) }
}

pub fn Table.pairs(self) -> List<Lookalike> {
  var pairs = List<Lookalike>()
  for from, others in @similar {
    for to in others { pairs.push(Lookalike { from, to }) }
  }

  pairs
}

// Returns true if this replaces one letter by another that the table mentions just once. To drop or
// replace that one in turn would do no more than a single slip could.
pub fn Table.is_dead_end(self, pair: Lookalike) -> Bool {
  pair.from.size == 1 and pair.to is [only] and @mentions.get(only) == 1
}

// Returns the single letters that look like this one.
pub fn Table.letters_like(self, letter: Char) -> List<Char> {
  others = @similar.get([letter]) else return []
  others.filter_map(shape => if shape is [only] { only } else { none })
}

fn parse_shape(entry: Str) -> Shape {
  names.check_characters(entry)
  if entry.has('.') { fail Problem.bad_entry(entry) }
  Shape.of(names.fold(entry)) else fail Problem.bad_entry(entry)
}
