// Decides what goes in the report. The search may propose any slips: only those that really lead
// from the mark to the name become Evidence, and only a name's closest marks are kept.
import ./lookalikes { Changes }
import ./names { Name }
import ./pieces { Piece }
import ./slips { Change, Route, Slip }

// `number` is its place among the marks.
pub data Mark { number: u32, label: [Char] }

// A name, and its line in the list of names. `number` is its place among those being judged.
pub data Disputed { number: u32, line_number: Size, written: [u8], label: [Char] }

// The slips lead to a piece of the name. For a whole match, that's all of it.
pub type Evidence {
  pub readonly mark: Mark,
  pub readonly disputed: Disputed,
  pub readonly piece: Piece,
  pub readonly route: Route,
  pub readonly changes: read Changes,
}
  // Applying the slips to the mark gives exactly that piece of the disputed name.
  claim @piece.end <= @disputed.label.size
    and leads_to(@mark.label, @route, @piece.letters(@disputed.label), @changes.all)

  // The added text then gives exactly the name, apart from its ending.
  claim @before() + @piece.letters(@disputed.label) + @after() == @disputed.label

pub inline fn Evidence.is_inside(self) -> Bool { @piece.size() < @disputed.label.size }

// These are the rest of the name's letters, which are added to the piece.
pub inline fn Evidence.before(self) -> [Char] { @disputed.label[..@piece.start] }
pub inline fn Evidence.after(self) -> [Char] { @disputed.label[@piece.end..] }

pub spec fn leads_to(mark: [Char], route: Route, name: [Char], changes: [Change]) -> Bool {
  match route {
    :itself => mark == name
    :one(only) => gives(only, mark, name, changes)
    :two(first, second) => any between: List<Char> {
      gives(first, mark, between, changes) and gives(second, between, name, changes)
    }
  }
}

pub spec fn gives(slip: Slip, word: [Char], slipped: [Char], changes: [Change]) -> Bool {
  slip.change < changes.size and changes[slip.change].gives(slip.at, word, slipped)
}

// The staff's marks, and the changes that their table allows.
pub spec data Inquiry { marks: List<Name>, changes: List<Change> }

// True if the evidence starts from the mark that it names, and uses these changes.
pub spec fn Inquiry.has(self, one: Evidence) -> Bool {
  one.mark.number < @marks.size
    and one.mark.label == @marks[one.mark.number].label
    and one.changes.all == @changes
}

pub spec fn Inquiry.covers(self, found: [Evidence]) -> Bool {
  every one in found { @has(one) }
}

pub inline fn Evidence.new(
  mark: Mark,
  route: Route,
  disputed: Disputed,
  changes: Changes,
) -> Evidence {
  from mark, disputed, changes
  proved require leads_to(mark.label, route, disputed.label, changes.all)

  Evidence { mark, disputed, piece: Piece { start: 0, end: disputed.label.size }, route, changes }
}

pub fn Evidence.of_piece(
  mark: Mark,
  route: Route,
  disputed: Disputed,
  piece: Piece,
  changes: Changes,
) -> Evidence {
  from mark, disputed, changes
  proved require piece.end <= disputed.label.size
    and leads_to(mark.label, route, piece.letters(disputed.label), changes.all)

  Evidence { mark, disputed, piece, route, changes }
}

// Makes the slips on the mark's real letters, and returns whether they give the name.
pub fn replay(mark: [Char], route: Route, name: [Char], changes: [Change]) -> Bool {
  require mark.size <= names.max_letters
  claim result == leads_to(mark, route, name, changes)
  claim never panics
  claim terminates

  match route {
    :itself => mark == name
    :one(only) => changes.get(only.change) is some(change) and change.turns(only.at, mark, name)
    :two(first, second) => {
      var between = List<Char>()
      between.reserve_exact(mark.size + 1)
      changes.get(first.change) is some(earlier)
        and changes.get(second.change) is some(later)
        and earlier.apply(first.at, mark, edit between)
        and later.turns(second.at, between, name)
    }
  }
}

// All that goes in the report about some names. `matched` is how many of them have evidence.
pub type Closest { pub readonly kept: List<Evidence>, pub readonly matched: Size }
  // A name is never explained with two slips in one place, and with fewer in another.
  claim every one in @kept { not is_beaten(one, @kept) }
  claim if @matched == 0 { @kept.is_empty() }

// Keeps the evidence that has the fewest slips for its name, whatever order it was found in.
pub fn Closest.new(take found: List<Evidence>, name_count: Size) -> Closest {
  // A name reachable in one slip is never explained with two.
  claim every one in result.kept { found.has(one) and not is_beaten(one, found) }

  // A name equally close to several marks is listed under all of them.
  claim every one in found {
    if not is_beaten(one, found) { result.kept.has(one) }
  }

  claim result.matched == range_list(0, name_count).count(number => is_about(found, number))

  fewest = fewest_slips(found, name_count)
  found.retain(one => fewest[one.disputed.number] == one.route.slip_count())
  Closest { kept: found, matched: fewest.count(slip_count => slip_count != unexplained) }
}

pub spec fn is_beaten(one: Evidence, found: [Evidence]) -> Bool {
  any other in found {
    other.disputed.number == one.disputed.number
      and other.route.slip_count() < one.route.slip_count()
  }
}

pub spec fn is_about(found: [Evidence], number: Int) -> Bool {
  any one in found { one.disputed.number == number }
}

pub const unexplained = slips.max_slips + 1

// Returns the fewest slips in the evidence about each name.
pub fn fewest_slips(found: [Evidence], name_count: Size) -> List<Int> {
  claim result.size == name_count and are_fewest(result, found)

  var fewest = List.filled(name_count, unexplained)
  for one in found {
    fewest[one.disputed.number] = min(fewest[one.disputed.number], one.route.slip_count())
  }

  fewest
}

spec fn are_fewest(fewest: [Int], found: [Evidence]) -> Bool {
  (every one in found {
    one.disputed.number < fewest.size and fewest[one.disputed.number] <= one.route.slip_count()
  })
    and every number, slip_count in fewest {
      slip_count == unexplained or any one in found {
        one.disputed.number == number and one.route.slip_count() == slip_count
      }
    }
}
