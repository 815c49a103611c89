// Finds each name's closest marks. The index of bags narrows the marks down to a few, shuffles find
// the slips from those, and the slips count once they've been replayed on the real letters.
import bitset { BitSet }
import parallel
import cpu/simd512
import ./bags { BagIndex, Probe }
import ./batch { Batch, Entry }
import ./evidence { Disputed, Evidence, Mark, Scratch }
import ./findings { Collector }
import ./grouping { Grouped }
import ./heads { HeadFilter }
import ./lookalikes { Changes, Table }
import ./moves { Moves }
import ./names { Name }
import ./rows { max_width }
import ./scanning { Scanner }
import ./skeletons { Alphabet }
import ./slips { Route, max_slips }

const narrow_width = 32

data Candidate { name: u32, mark: u32 }

// Most matches are near, and far more marks have to be tried for two slips. So that's a second
// round.
table Round | max_slips: Int {
  near      | 1
  far       | 2
}

pub type Searcher {
  mark_labels: Grouped<Char>,
  mark_rows: List<[u8; max_width]>,
  changes: Changes,
  scanner: Scanner,
  bags: BagIndex,
  moves: Moves,
}

pub fn Searcher.new(marks: [Name], similar: Table) -> Searcher {
  changes = similar.changes()
  alphabet = Alphabet(marks, similar)
  skeletons = marks.map(mark => alphabet.skeleton(mark.label))
  (filter, index) = parallel.both_complete(
    () => HeadFilter(skeletons, alphabet.rules),
    () => BagIndex(skeletons, alphabet.rules),
  )

  Searcher {
    mark_rows: marks.map(mark => rows.padded<max_width>(mark.label)),
    bags: index,
    moves: Moves(changes.all),
    mark_labels: Grouped.new(
      marks.size,
      ' ',
      0,
      add => for number, mark in marks {
        for letter in mark.label { add(number, letter) }
      },
    ),
    changes,
    scanner: Scanner(alphabet, filter),
  }
}

pub fn Searcher.collector(self) -> Collector { Collector(@mark_rows.size) }

// Searches some whole lines, which follow those that `out` already has.
pub fn Searcher.search(self, text: [u8], edit out: Collector) {
  batch = @scanner.scan(text, out.tally.lines)
  out.add_lines(batch)
  @explain(batch, edit out)
}

// Explains each of the batch's names by its closest marks, if any is within two slips.
simd fn Searcher.explain(self, batch: Batch, edit out: Collector) {
  simd512.enable()
  var found = List<Evidence>(), scratch = Scratch {}
  var is_settled = batch.entries.map(entry => entry.is_ruled_out)
  var keys = List.filled(batch.entries.size, u32(0))
  for round in Round.all {
    var probes = List<Probe>()
    for number, entry in batch.entries {
      if is_settled[number] { continue }
      (name, skeleton) = (u32(number), entry.skeleton[..entry.size])
      if round is :near {
        keys[name] = bags.key_of(skeleton)
        probes.push(Probe { name, key: keys[name] })
      } else {
        @bags.each_two_slip_key(skeleton, keys[name], key => probes.push(Probe { name, key }))
      }
    }

    candidates = @candidates(probes)
    for at, candidate in candidates {
      if @evidence(candidate, batch, round, edit scratch) is some(one) { found.push(one) }
      if found.is_empty() or candidates.get(at + 1)?.name == candidate.name { continue }

      evidence.keep_closest(edit found)
      out.add_name(found)
      found.clear()
      is_settled[candidate.name] = true
    }
  }
}

// Returns each pair of a name and a mark that the probes lead to, just once.
simd fn Searcher.candidates(self, probes: [Probe]) -> List<Candidate> {
  simd512.enable()
  var found = List<Candidate>(), seen = BitSet(), seen_from: Size = 0
  @bags.each_candidate(probes, (name, mark) => {
    while seen_from < found.size and found[seen_from].name != name {
      seen.remove(found[seen_from].mark)
      seen_from += 1
    }

    if seen.add(mark) {
      @mark_rows.prefetch(mark)
      found.push(Candidate { name, mark })
    }
  })

  found
}

inline fn Searcher.evidence(
  self,
  candidate: Candidate,
  batch: Batch,
  round: Round,
  edit scratch: Scratch,
) -> Evidence? {
  from self, batch

  entry = batch.entries[candidate.name]
  var found: Evidence? = none
  @propose(@mark_rows[candidate.mark], entry, round, route => {
    mark = Mark { number: candidate.mark, label: @mark_labels.group(candidate.mark) }
    disputed = Disputed {
      line_number: entry.line_number,
      written: entry.written,
      label: batch.label(entry),
    }

    found = Evidence.checked(mark, route, disputed, @changes, edit scratch)
    found is not none
  })

  found
}

// Offers routes, best first, until one is accepted. It uses the narrowest row that the mark can
// grow in.
inline fn Searcher.propose(
  self,
  mark: [u8; max_width],
  entry: Entry,
  round: Round,
  accept: fn(Route) -> Bool,
) {
  if mark[narrow_width - max_slips] == 0 {
    @shuffle(rows.load<narrow_width>(mark), entry, round, accept)
  } else {
    @shuffle(mark, entry, round, accept)
  }
}

inline fn Searcher.shuffle<width>(
  self,
  mark: [u8; width],
  entry: Entry,
  round: Round,
  accept: fn(Route) -> Bool,
) {
  require width == 32 or width == 64

  name = rows.load<width>(entry.row)
  growth = entry.size - rows.differences(mark, [u8(0); width]).bit_width()
  if growth.abs() > round.max_slips { return }
  _ = match round {
    :near => (rows.differences(mark, name) == 0 and accept(:itself))
      or @moves.find_one(mark, name, growth, 0, only => accept(:one(only)))
    :far => @moves.find_two(mark, name, growth, (first, second) => accept(:two(first, second)))
  }
}
