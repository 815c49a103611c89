// Finds each name's closest marks. The index of bags narrows the marks down to a few, shuffles find
// the slips from those, and the slips count once they've been replayed on the real letters.
import bitset { BitSet }
import parallel
import cpu/simd512
import ./bags { BagIndex, Candidate, Keyed }
import ./batch { Batch, Entry }
import ./evidence { Disputed, Evidence, Mark, Scratch }
import ./findings { Collector }
import ./grouping { Grouped }
import ./heads { HeadFilter }
import ./lookalikes { Changes, Table }
import ./moves { Moves }
import ./names { Name }
import ./rows { max_width }
import ./scanning { Scanner }
import ./skeletons { Alphabet }
import ./slips { Route, max_slips }

const narrow_width = 32

// Most matches are near, and far more marks have to be tried for two slips. So that's a second
// round.
table Round | max_slips: Int {
  near      | 1
  far       | 2
}

pub type Searcher {
  mark_labels: Grouped<Char>,
  mark_bytes: List<u8>,  // This has a row's byte for each of those letters.
  changes: Changes,
  scanner: Scanner,
  bags: BagIndex,
  moves: Moves,
}

pub fn Searcher.new(marks: [Name], similar: Table) -> Searcher {
  changes = similar.changes()
  alphabet = Alphabet(marks, similar)
  skeletons = parallel.map(marks, mark => alphabet.skeleton(mark.label))
  (filter, index) = parallel.both_complete(
    () => HeadFilter(skeletons, alphabet.rules),
    () => BagIndex(skeletons, alphabet.rules),
  )

  mark_labels = Grouped.new(marks.size, ' ', max_width, add => {
    for number, mark in marks {
      for letter in mark.label { add(number, letter) }
    }
  })

  Searcher {
    mark_bytes: mark_labels.items.map(rows.byte_for),
    mark_labels,
    bags: index,
    moves: Moves(changes.all, pair => similar.is_dead_end(pair)),
    changes,
    scanner: Scanner(alphabet, filter),
  }
}

pub fn Searcher.collector(self) -> Collector { Collector(@mark_labels.starts.size - 1) }

// Searches some whole lines, which follow those that `out` already has.
pub fn Searcher.search(self, text: [u8], edit out: Collector) {
  batch = @scanner.scan(text, out.tally.lines)
  out.add_lines(batch)
  @explain(batch, edit out)
}

// Explains each of the batch's names by its closest marks, if any is within two slips.
fn Searcher.explain(self, batch: Batch, edit out: Collector) {
  var found = List<Evidence>(), scratch = Scratch {}, open = List<Keyed>()
  var is_explained = List.filled(batch.entries.size, false)
  for number, entry in batch.entries {
    if not entry.is_ruled_out {
      open.push(Keyed { owner: u32(number), key: bags.key_of(entry.skeleton) })
    }
  }

  for round in Round.all {
    var wanted = if round is :near { copy open } else { List<Keyed>() }
    if round is :far {
      wanted.reserve(open.size * 12)
      for own in open {
        if not is_explained[own.owner] {
          @bags.add_two_slip_keys(batch.entries[own.owner].skeleton, own, edit wanted)
        }
      }
    }

    candidates = @candidates(wanted)
    for at, candidate in candidates {
      @add_evidence(candidate, batch, round, edit scratch, edit found)
      if found.is_empty() or candidates.get(at + 1)?.name == candidate.name { continue }

      evidence.keep_closest(edit found)
      out.add_name(found)
      found.clear()
      is_explained[candidate.name] = true
    }
  }
}

// Returns each pair of a name and a mark that the keys lead to, just once, and starts fetching the
// marks.
fn Searcher.candidates(self, take wanted: List<Keyed>) -> List<Candidate> {
  var distinct = List<Candidate>(), seen = BitSet(), seen_from: Size = 0
  for candidate in @bags.candidates(wanted) {
    while seen_from < distinct.size and distinct[seen_from].name != candidate.name {
      seen.remove(distinct[seen_from].mark)
      seen_from += 1
    }

    @mark_labels.starts.prefetch(candidate.mark)
    if seen.add(candidate.mark) { distinct.push(candidate) }
  }

  for candidate in distinct {
    start: Int = @mark_labels.starts[candidate.mark]
    for offset in [0, narrow_width - 1] { @mark_bytes.prefetch(start + offset) }
    for offset in [0, 15] { @mark_labels.items.prefetch(start + offset) }
  }

  distinct
}

// Uses the narrowest row that the mark can grow in.
inline fn Searcher.add_evidence(
  self,
  candidate: Candidate,
  batch: Batch,
  round: Round,
  edit scratch: Scratch,
  edit found: List<Evidence>,
) {
  from self, batch

  if @mark_labels.group(candidate.mark).size + max_slips <= narrow_width {
    @shuffle<narrow_width>(candidate, batch, round, edit scratch, edit found)
  } else {
    @shuffle<max_width>(candidate, batch, round, edit scratch, edit found)
  }
}

// Adds the first route from the mark to the name that holds when it's replayed, if any does.
simd fn Searcher.shuffle<width>(
  self,
  candidate: Candidate,
  batch: Batch,
  round: Round,
  edit scratch: Scratch,
  edit found: List<Evidence>,
) {
  from self, batch
  require width == 32 or width == 64

  simd512.enable()
  entry = batch.entries[candidate.name]
  mark = Mark { number: candidate.mark, label: @mark_labels.group(candidate.mark) }
  growth = entry.size - mark.label.size
  if growth.abs() > round.max_slips { return }

  start = @mark_labels.starts[candidate.mark]
  mark_row = rows.cut_to(rows.load<width>(@mark_bytes[start..]), mark.label.size)
  @propose(mark_row, rows.load<width>(entry.row), growth, round, route => {
    disputed = Disputed {
      line_number: entry.line_number,
      written: entry.written,
      label: batch.label(entry),
    }

    found.push(Evidence.checked(mark, route, disputed, @changes, edit scratch) else return false)
    true
  })
}

// Offers the round's routes, best first, until one is accepted.
inline fn Searcher.propose<width>(
  self,
  mark: [u8; width],
  name: [u8; width],
  growth: Int,
  round: Round,
  accept: fn(Route) -> Bool,
) {
  require width == 32 or width == 64

  _ = match round {
    :near => (rows.differences(mark, name) == 0 and accept(:itself))
      or @moves.find_one(mark, name, growth, 0, only => accept(:one(only)))
    :far => @moves.find_two(mark, name, growth, (first, second) => accept(:two(first, second)))
  }
}
