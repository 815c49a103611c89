// The staff's table of similar-looking characters.
part proofs/lookalikes

import unicode
import ./names
import ./slips { Change, Lookalike, Shape }

// For each shape, the others that look like it, in the order of the file.
// `mentions` counts how often the file has each letter.
pub type Table { pub readonly similar: Map<Shape, Set<Shape>>, mentions: Map<Char, Int> }
  claim every _, count in @mentions { count > 0 }
  claim are_mentioned(@similar, @mentions)

// Every change that a slip may make. Only a table can make this list.
pub type Changes { pub readonly all: List<Change> }

pub type Problem = lone_entry | bad_entry(Text) | line_break(Char) | misread(Char)

pub fn Problem.message(self) -> Text {
  match self {
    :lone_entry => "expected two or more lookalikes, with spaces between them"
    :bad_entry(entry) => "expected one or two characters other than a dot, but found \"{entry}\""
    :line_break(letter) => "{names.code_point(letter)} is a line break between two entries, "
      + "but lines have to end with LF or CR LF"
    :misread(letter) => "{names.code_point(letter)} can't be in an entry, "
      + "since it would be read as \"{as_read(letter)}\""
  }
}

pub fn Table.new() -> Table { Table { similar: Map(), mentions: Map() } }

// Returns the entries of a line such as "l 1 i". A blank line or a comment has none.
pub fn parse_group(line: [u8]) -> List<Shape> {
  text = names.content(line) else return []

  // These count as spaces below, so what the staff see as two lines would become one group.
  for letter in text.chars {
    if names.is_line_break(letter) { fail Problem.line_break(letter) }
  }

  shapes = unicode.words(text).map(parse_shape)
  if shapes.size < 2 { fail Problem.lone_entry }
  shapes
}

// True if these are two different entries of the line.
pub spec fn pairs_up(line: [u8], pair: Lookalike) -> Bool {
  parse_group(line) returns shapes and joins(shapes, shapes, pair)
}

// Adds a line, whose entries all look like each other.
pub fn Table.add_line(edit self, line: [u8]) {
  claim if succeeds {
    every pair: Lookalike {
      @allows(pair) == ((old self).allows(pair) or pairs_up(line, pair))
    }
  }

  shapes = parse_group(line)
  count_mentions(shapes, edit @mentions)
  link(shapes, edit @similar)
}

fn count_mentions(shapes: [Shape], edit mentions: Map<Char, Int>) {
  proved require every _, count in mentions { count > 0 }
  claim every _, count in mentions { count > 0 }
  claim are_counted(shapes, old mentions, mentions)

  for done, shape in shapes {
    invariant every _, count in mentions { count > 0 }
    invariant are_counted(shapes[..done], old mentions, mentions)

    mentions.increment(shape[0])
    if shape is [_, second] { mentions.increment(second) }
  }
}

spec fn links(similar: Map<Shape, Set<Shape>>, pair: Lookalike) -> Bool {
  similar.get(pair.from) is some(others) and others.has(pair.to)
}

fn link(shapes: [Shape], edit similar: Map<Shape, Set<Shape>>) {
  claim every pair: Lookalike {
    links(similar, pair) == (links(old similar, pair) or joins(shapes, shapes, pair))
  }

  for done, from in shapes {
    invariant every pair: Lookalike {
      links(similar, pair) == (links(old similar, pair) or joins(shapes[..done], shapes, pair))
    }

    spec before = similar
    for at, to in shapes {
      invariant every pair: Lookalike {
        links(similar, pair) == (links(before, pair) or joins([from], shapes[..at], pair))
      }

      if from != to { similar.get_or_insert(from, Set()).add(to) }
    }
  }
}

spec fn joins(froms: [Shape], tos: [Shape], pair: Lookalike) -> Bool {
  froms.has(pair.from) and tos.has(pair.to) and pair.from != pair.to
}

pub fn Table.allows(self, pair: Lookalike) -> Bool {
  @similar.get(pair.from) is some(others) and others.has(pair.to)
}

pub fn Table.changes(self) -> Changes {
  // A letter is only ever replaced by something that the table says looks like it.
  claim every change in result.all {
    if change is :replace(pair) { @allows(pair) }
  }

  // No kind of slip is left out, and nor is any lookalike.
  claim result.all.has(:swap) and result.all.has(:drop) and result.all.has(:double)
  claim every pair: Lookalike {
    if @allows(pair) { result.all.has(:replace(pair)) }
  }

  Changes { all: slips.changes_for(@pairs()) }
}

pub fn Table.pairs(self) -> List<Lookalike> {
  claim every pair: Lookalike { result.has(pair) == @allows(pair) }

  var pairs = List<Lookalike>()
  for from, others in @similar {
    invariant every pair: Lookalike {
      pairs.has(pair) == (@allows(pair) and not _rest.has(pair.from))
    }

    pairs.extend(others.keys().map(to => Lookalike { from, to }))
  }

  pairs
}

// Returns true if this replaces one letter by another that the table mentions just once. To drop or
// replace that one in turn would do no more than a single slip could.
pub fn Table.is_dead_end(self, pair: Lookalike) -> Bool {
  claim if result and @allows(pair) { slips.is_dead_end(pair, @changes().all) } by {
    is_lone(self, pair, @changes().all)
  }

  pair.from.size == 1 and pair.to is [only] and @mentions.get(only) == 1
}

// Returns the single letters that look like this one.
pub fn Table.letters_like(self, letter: Char) -> List<Char> {
  others = @similar.get([letter]) else return []
  others.filter_map(shape => if shape is [only] { only } else { none })
}

fn parse_shape(entry: Str) -> Shape {
  names.check_any_text(entry)
  if entry.has('.') { fail Problem.bad_entry(entry) }
  for letter in entry.chars {
    if is_misread(letter) { fail Problem.misread(letter) }
  }

  Shape.of(names.fold(entry)) else fail Problem.bad_entry(entry)
}

// True of a small letter that ignoring case turns into another, as it does the long s into "s".
fn is_misread(letter: Char) -> Bool {
  unicode.is_lower(letter) and as_read(letter) != unicode.nfc("{letter}")
}

// This is in lower case, since Cherokee's small letters are folded to their own capitals.
fn as_read(letter: Char) -> Text {
  unicode.lower_simple(Text.from_chars(names.fold("{letter}")))
}
