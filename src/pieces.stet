// The runs of a name's letters in which a mark may be found, and how many slips each may take.
import ./names

pub type Place = Int where 0 <= it <= names.max_letters

// A name's letters from `start` on, and before `end`.
pub data Piece { start: Place, end: Place } where start <= end

pub fn Piece.size(self) -> Place { @end - @start }

pub spec fn Piece.letters(self, name: [Char]) -> [Char] { name.slice(@start, @end) else [] }

// True if a mark is inside the name when this many slips turn it into the piece.
pub spec fn Piece.may_take(self, name: [Char], slip_count: Int) -> Bool {
  size = @end - @start
  @start < @end <= name.size and {
    is_set_off =
      (@start == 0 or name[@start - 1] == '-') and (@end == name.size or name[@end] == '-')
    match slip_count {
      0 => size >= 4 or is_set_off
      1 => size >= 6 or size >= 4 and is_set_off
      2 => size >= 6 and is_set_off
      else => false
    }
  }
}

// True if each side has a hyphen next to it, or an end of the name.
fn Piece.is_set_off(self, name: [Char]) -> Bool {
  (@start == 0 or name.get(@start - 1) == '-') and (@end == name.size or name.get(@end) == '-')
}

// Short pieces get fewer slips, or ordinary words would flood the report.
table slips_for(size: Place, is_set_off: Bool) -> Int? {
  0     | _     => none
  1..=3 | true  => 0
  1..=3 | false => none
  4..=5 | true  => 1
  4..=5 | false => 0
  _     | true  => 2
  _     | false => 1
}

// Returns the most slips that may turn a mark into this piece, or none if it never matches.
pub fn Piece.max_slips(self, name: [Char]) -> Int? {
  claim every slip_count: Int {
    @may_take(name, slip_count)
      == (@end <= name.size and result is some(most) and 0 <= slip_count <= most)
  }

  slips_for(@size(), @is_set_off(name))
}

// Of two pieces that take as many slips, the report gives the longer, and then the leftmost.
pub fn Piece.is_preferred_to(self, other: Piece) -> Bool {
  @size() > other.size() or @size() == other.size() and @start < other.start
}
