// Finds the names that are within two slips of a mark. It shuffles the mark's row by every pattern
// and every pair of patterns, and looks up each result among the names.
import parallel
import ./batch { Batch }
import ./evidence { Evidence, max_slips }
import ./key_index { KeyIndex }
import ./lookalikes { Shape, Table }
import ./names { Name }
import ./rows { Lane, Pattern }
import ./slips { Change, Lookalike, Slip }

// The changes that suit any letter. They come first among a Searcher's changes.
const typing_changes: List<Change> = [:swap, :drop, :double]

// The changes numbered `first..end` are those that replace `shape`.
data Replacements { shape: Shape, first: Size, end: Size }

// A slip, with its change given by number.
data Move { at: Lane, change: Size }

// Moves that lead to a key that some name may have.
data Proposal { key: u64, first: Move? = none, second: Move? = none }

pub type Searcher {
  similar: Table,
  changes: List<Change>,
  patterns: List<Pattern>,                 // There's one for each change.
  replacements: List<List<Replacements>>,  // The index is the byte of the shape's first letter.
}

pub fn Searcher.new(take similar: Table) -> Searcher {
  var changes = copy typing_changes, replacements = List.filled(256, List<Replacements>())
  for shape, others in similar.similar {
    first = changes.size
    for other in others { changes.push(:replace(Lookalike { from: shape, to: other })) }
    replacements[rows.byte_for(shape[0])].push(Replacements { shape, first, end: changes.size })
  }

  patterns = changes.map(change => Pattern(change))
  Searcher { similar, changes, patterns, replacements }
}

// Explains each of the batch's names by its closest marks, if any is within two slips.
pub fn Searcher.explain(self, marks: [Name], batch: Batch) -> List<Evidence> {
  var found = List<Evidence>()
  for near in take parallel.map(marks, mark => @names_near(mark, batch)) { found.append(near) }
  evidence.closest(found)
}

// Proposals come shortest first, so the first that holds for a name has the fewest slips.
fn Searcher.names_near(self, mark: Name, batch: Batch) -> List<Evidence> {
  var found = List<Evidence>(), explained = Set<Size>()
  for proposal in @propose(mark.label, batch.index) {
    batch.index.each_position(proposal.key, position => {
      if explained.has(position) { return }
      checked = Evidence.checked(mark, @slips_of(proposal), batch.disputed(position), @similar)
      found.push(checked else return)
      explained.add(position)
    })
  }

  found
}

fn Searcher.slips_of(self, proposal: Proposal) -> List<Slip> {
  [proposal.first, proposal.second].filter_map(made => {
    move = try made
    Slip { at: move.at, change: @changes[move.change] }
  })
}

// Uses the narrowest row that the mark can grow in. The widest has room for any first slip, and
// only cuts a word short if that word is too long to be a name.
fn Searcher.propose(self, mark: [Char], index: KeyIndex) -> List<Proposal> {
  match mark.size + max_slips {
    0..=16 => @shuffle<16>(mark, index)
    17..=32 => @shuffle<32>(mark, index)
    else => @shuffle<64>(mark, index)
  }
}

simd fn Searcher.shuffle<width>(self, mark: [Char], index: KeyIndex) -> List<Proposal> {
  row = rows.padded<width>(mark)
  var shorter: List<Proposal> = [Proposal { key: rows.key(row) }], longer = List<Proposal>()
  @each_move(mark, 0, first => {
    word = Slip { at: first.at, change: @changes[first.change] }.apply(mark) else return
    slipped = @patterns[first.change].apply(row, first.at)
    if index.may_have(rows.key(slipped)) {
      shorter.push(Proposal { key: rows.key(slipped), first })
    }

    // Slips that don't overlap give the same word in either order, so only one order is tried. A
    // slip covers at most two letters, so one that begins further left can't reach the first.
    @each_move(word, max(first.at - 1, 0), second => {
      key = rows.key(@patterns[second.change].apply(slipped, second.at))
      if index.may_have(key) { longer.push(Proposal { key, first, second }) }
    })
  })

  shorter + longer
}

// Visits the moves that can be made at `start` or later. It includes a swap of the last letter with
// the padding, which gives a row that no name has.
inline fn Searcher.each_move(self, word: [Char], start: Size, visit: fn(Move)) {
  require word.size <= rows.max_width

  for at in start..word.size {
    for change in 0..typing_changes.size { visit(Move { at, change }) }
    for group in @replacements[rows.byte_for(word[at])] {
      if not slips.has_at(word, at, group.shape) { continue }
      for change in group.first..group.end { visit(Move { at, change }) }
    }
  }
}
