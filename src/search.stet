// Finds each name's closest marks. The index of bags narrows the marks down to a few, shuffles find
// the slips from those, and the slips count once they've been replayed on the real letters.
import bitset { BitSet }
import parallel
import ./bags { BagIndex, Probe }
import ./batch { Batch, Entry }
import ./evidence { Disputed, Evidence, max_slips }
import ./heads { HeadFilter }
import ./lookalikes { Table }
import ./moves { Move, Moves }
import ./names { Name }
import ./rows { max_width }
import ./scanning { Scanner }
import ./skeletons { Alphabet }
import ./slips { Slip }

const narrow_width = 32

data Candidate { name: u32, mark: u32 }

// Most matches are near, and far more marks have to be tried for two slips. So that's a second
// round.
table Round | max_slips: Int {
  near      | 1
  far       | 2
}

pub type Searcher {
  marks: List<Name>,
  mark_rows: List<[u8; max_width]>,
  similar: Table,
  pub readonly scanner: Scanner,
  bags: BagIndex,
  moves: Moves,
}

pub fn Searcher.new(take marks: List<Name>, take similar: Table) -> Searcher {
  alphabet = Alphabet(marks, similar)
  skeletons = marks.map(mark => alphabet.skeleton(mark.label))
  (filter, index) = parallel.both_complete(
    () => HeadFilter(skeletons, alphabet.rules),
    () => BagIndex(skeletons, alphabet.rules),
  )

  Searcher {
    mark_rows: marks.map(mark => rows.padded<max_width>(mark.label)),
    bags: index,
    moves: Moves(similar.pairs()),
    marks,
    similar,
    scanner: Scanner(alphabet, filter),
  }
}

// Explains each of the batch's names by its closest marks, if any is within two slips.
pub simd fn Searcher.explain(self, batch: Batch) -> List<Evidence> {
  var found = List<Evidence>(), is_explained = List.filled(batch.entries.size, false)
  keys = batch.entries.map(entry => bags.key_of(entry.skeleton[..entry.size]))
  for round in Round.all {
    var probes = List<Probe>()
    for number, entry in batch.entries {
      name = u32(number)
      if round is :near {
        probes.push(Probe { name, key: keys[name] })
      } else if not is_explained[name] {
        @bags.each_two_slip_key(entry.skeleton[..entry.size], keys[name], key => probes.push(Probe {
          name,
          key,
        }))
      }
    }

    for candidate in @candidates(probes) {
      found.push(@evidence(candidate, batch, round) else continue)
      is_explained[candidate.name] = true
    }
  }

  evidence.closest(found)
}

// Returns each pair of a name and a mark that the probes lead to, just once.
simd fn Searcher.candidates(self, probes: [Probe]) -> List<Candidate> {
  var found = List<Candidate>(), seen = BitSet(), seen_from: Size = 0
  @bags.each_candidate(probes, (name, mark) => {
    while seen_from < found.size and found[seen_from].name != name {
      seen.remove(found[seen_from].mark)
      seen_from += 1
    }

    if seen.add(mark) {
      @mark_rows.prefetch(mark)
      found.push(Candidate { name, mark })
    }
  })

  found
}

// Uses the narrowest row that the mark can grow in.
simd fn Searcher.evidence(self, candidate: Candidate, batch: Batch, round: Round) -> Evidence? {
  if @mark_rows[candidate.mark][narrow_width - max_slips] == 0 {
    @shuffle<narrow_width>(candidate, batch, round)
  } else {
    @shuffle<max_width>(candidate, batch, round)
  }
}

inline fn Searcher.shuffle<width>(
  self,
  candidate: Candidate,
  batch: Batch,
  round: Round,
) -> Evidence? {
  require width == 32 or width == 64

  entry = batch.entries[candidate.name]
  (mark, name) = (rows.narrowed<width>(@mark_rows[candidate.mark]), rows.narrowed<width>(entry.row))
  growth = entry.size - rows.differences(mark, [u8(0); width]).bit_width()
  if growth.abs() > round.max_slips { return none }

  var found: Evidence? = none
  if round is :far {
    _ = @moves.find_two(mark, name, growth, (first, second) => {
      found = @replay(candidate, [first, second], batch)
      found is not none
    })

    return found
  }

  if mark == name and @replay(candidate, [], batch) is some(itself) { return itself }
  _ = @moves.find_one(mark, name, growth, 0, only => {
    found = @replay(candidate, [only], batch)
    found is not none
  })

  found
}

fn Searcher.replay(self, candidate: Candidate, made: [Move], batch: Batch) -> Evidence? {
  entry = batch.entries[candidate.name]
  name = Name { written: entry.written.utf8_lossy(), label: batch.label(entry) }
  slips = made.map(move => Slip { at: move.at, change: @moves.changes[move.change] })
  Evidence.checked(
    @marks[candidate.mark],
    slips,
    Disputed { line_number: entry.line_number, name },
    @similar,
  )
}
