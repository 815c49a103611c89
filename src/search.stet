// Finds each name's closest marks. The index of bags narrows the marks down to a few, shuffles find
// the slips from those, and the slips count once they've been replayed on the real letters.
part inside, proofs/inside, proofs/search

import bitset { BitSet }
import parallel
import cpu/simd512
import ./bags { BagIndex, Candidate, Keyed }
import ./batch { Entry }
import ./evidence { Closest, Disputed, Evidence, Inquiry, Mark }
import ./findings { Collector, Findings }
import ./grouping { Grouped }
import ./heads { HeadFilter }
import ./lines
import ./lookalikes { Changes, Table }
import ./moves { Move, Moves }
import ./names { Name }
import ./pieces { Piece }
import ./routes { Detour, distance }
import ./rows { is_row_of, max_width }
import ./scanning { Scanner }
import ./sieve { Prospect, Sieve }
import ./skeletons { Alphabet }
import ./slips { Route, Slip, Step, max_slips }
import ./weighing

const narrow_width = 32
const usual_far_keys = 12

// Some of a batch's names, which are judged together. Their evidence is held until then, so there
// mustn't be too many.
data Suspects { entries: [Entry], letters: [Char] }

const max_suspects = 512

inline fn Suspects.disputed(self, number: u32) -> Disputed {
  from self

  entry = @entries[number]
  Disputed {
    number,
    line_number: entry.line_number,
    written: entry.written,
    label: entry.label(@letters),
  }
}

spec fn Suspects.label(self, number: Int) -> [Char] {
  entry = @entries.get(number) else return []
  @letters.slice(entry.start, entry.start + entry.size) else []
}

// Two slips take many more lookups, so they're a second round, for just the suspects that need it.
table Round | max_slips: Int {
  near      | 1
  far       | 2
}

spec fn Round.finds(self, slip_count: Int) -> Bool {
  if self is :near { slip_count <= 1 } else { slip_count == 2 }
}

pub type Searcher {
  mark_labels: Grouped<Char>,
  mark_bytes: List<u8>,  // This has a row's byte for each of those letters, and then padding.
  changes: Changes,
  scanner: Scanner,
  bags: BagIndex,
  moves: Moves,
  looks_inside: Bool,
  sieve: Sieve,  // This is empty unless the search looks inside names.
  pub readonly inquiry: ProofOnly<Inquiry>,
}
  claim @changes.all == @inquiry.changes and @mark_labels.starts.size == @inquiry.marks.size + 1
  claim @moves.changes == @inquiry.changes and @inquiry.changes.has(:drop)
  claim @scanner.alphabet.suits(@inquiry.changes) and @bags.rules == @scanner.alphabet.rules
  claim every number, mark in @inquiry.marks {
    @bags.knows(number, @scanner.alphabet.outline(mark.label))
  }
  claim @mark_bytes == @mark_labels.items.map(letter => rows.byte_for(letter))
  claim every number, mark in @inquiry.marks { @mark_labels.members(number) == mark.label }
  claim every mark in @inquiry.marks {
    has_near_heads(@scanner.filter, @scanner.alphabet, mark.label, @inquiry.changes)
  }
  claim every mark in @inquiry.marks {
    if @looks_inside { @sieve.knows(@scanner.alphabet.outline(mark.label)) }
  }

pub fn Searcher.new(marks: [Name], similar: Table, looks_inside: Bool = false) -> Searcher {
  claim result.inquiry == Inquiry { marks, changes: similar.changes().all }

  // The filter turns away no name that's within two slips of a mark.
  claim every mark in marks {
    every name: List<Char> {
      every head: u64 {
        is_near = distance(mark.label, name, result.inquiry.changes) <= max_slips
        if is_near and heads.is_head_of(head, result.scanner.alphabet.outline(name)) {
          result.scanner.filter.has(head)
        }
      }
    }
  } by {
    skeletons_are_near(result.scanner.alphabet, mark.label, name, result.inquiry.changes)
  }

  changes = similar.changes()
  alphabet = Alphabet(marks, similar)
  skeletons = parallel.map(marks, mark => alphabet.skeleton(mark.label))
  (filter, index) = parallel.both_complete(
    () => HeadFilter(skeletons, alphabet.rules),
    () => BagIndex(skeletons, alphabet.rules),
  )

  mark_labels = grouping.of_lists(marks.map(mark => mark.label[..]), ' ', max_width)
  Searcher {
    inquiry: proof_only(Inquiry { marks, changes: changes.all }),
    mark_bytes: mark_labels.items.map(rows.byte_for),
    mark_labels,
    bags: index,
    moves: Moves(changes.all, pair => similar.is_dead_end(pair)),
    changes,
    scanner: Scanner(alphabet, filter, keeps_all: looks_inside),
    looks_inside,
    sieve: Sieve(if looks_inside { skeletons[..] } else { [] }),
  }
}

pub fn Searcher.collector(self) -> Collector {
  claim result.suits(@inquiry)

  Collector(@mark_labels.starts.size - 1)
}

// Searches some whole lines, which follow those that `out` already has.
pub fn Searcher.search(self, text: [u8], edit out: Collector) {
  claim if (old out).suits(@inquiry) { out.suits(@inquiry) }
  claim out.tally.lines == old out.tally.lines + lines.count(text)

  // A line that isn't a name is listed, though the scan has its own way to decode simple xn-- ones.
  claim (old out.unchecked).is_prefix_of(out.unchecked)
  claim every start in 0..text.size {
    line = lines.line_at(text, start)
    if (start == 0 or text[start - 1] == '\n') and not names.is_encoded_line(line) {
      line_number = old out.tally.lines + lines.number_at(text, start) + 1
      names.parse_in_place(line) succeeds
        or out.unchecked.any(listed => listed.line_number == line_number)
    }
  }

  batch = @scanner.scan(text, out.tally.lines)
  out.add_lines(batch)
  for entries in batch.entries.chunks(max_suspects) {
    suspects = Suspects { entries, letters: batch.letters }
    whole = @closest(suspects)
    out.add_matches(whole)
    if @looks_inside { @search_inside(suspects, whole, edit out) }
  }
}

// Explains each suspect by its closest marks, if any is within two slips.
fn Searcher.closest(self, suspects: Suspects) -> Closest {
  claim every one in result.kept { @is_about(one, suspects) }

  // A name reachable in one slip is never explained with two, from the same mark or from another.
  claim every one in result.kept {
    if @is_ready(suspects, one.disputed.number) {
      @is_closest(one.mark.number, one.disputed.label, one.route.slip_count())
    }
  }

  // A name within two slips of any mark is listed under all of its closest.
  claim every number in 0..suspects.entries.size {
    every mark in 0..@inquiry.marks.size {
      slip_count = @distance(mark, suspects.label(number))
      if @is_ready(suspects, number)
          and slip_count <= max_slips
          and @is_closest(mark, suspects.label(number), slip_count) {
        has_evidence(result.kept, number, mark, slip_count)
      }
    }
  }

  found = @gather(suspects, :closest_marks)
  spec gathered = found
  chosen = Closest(found, suspects.entries.size)
  proof keeps_closest(self, suspects, gathered, chosen.kept)
  chosen
}

// True if the scan let the name through, and made its rows.
spec fn Searcher.is_ready(self, suspects: Suspects, number: Int) -> Bool {
  suspects.entries.get(number) is some(entry)
    and not entry.is_ruled_out
    and @has_rows(suspects, number)
}

// True if the name's row and its skeleton were made from its letters.
spec fn Searcher.has_rows(self, suspects: Suspects, number: Int) -> Bool {
  label = suspects.label(number)
  suspects.entries.get(number) is some(entry)
    and is_row_of(entry.row, label)
    and is_row_of(entry.skeleton, @scanner.alphabet.outline(label))
}

spec fn Searcher.distance(self, mark: Int, name: [Char]) -> Int {
  if @inquiry.marks.get(mark) is some(found) {
    distance(found.label, name, @inquiry.changes)
  } else {
    3
  }
}

// True if the mark is this many slips from the name, and no mark is fewer.
spec fn Searcher.is_closest(self, mark: Int, name: [Char], slip_count: Int) -> Bool {
  @distance(mark, name) == slip_count
    and every other in 0..@inquiry.marks.size { @distance(other, name) >= slip_count }
}

spec fn has_evidence(found: [Evidence], name: Int, mark: Int, slip_count: Int) -> Bool {
  any one in found {
    one.disputed.number == name and one.mark.number == mark and one.route.slip_count() == slip_count
  }
}

// A whole name only needs its closest marks. A piece needs every mark that reaches it in the slips
// that its prospect may take.
type Goal = closest_marks | every_mark(prospects: [Prospect])

// Returns the keys that go on to the second round, given what the first one found.
fn Goal.left_for_far_round(
  self,
  take keys: List<Keyed>,
  found: [Evidence],
  suspect_count: Size,
) -> List<Keyed> {
  claim result == match self {
    :closest_marks => keys.filter(own => not evidence.is_about(found, own.owner))
    :every_mark(prospects) => keys.filter(own => prospects.get(own.owner)?.max_slips == max_slips)
  }

  match self {
    :closest_marks => {
      fewest = evidence.fewest_slips(found, suspect_count)
      keys.retain(own => fewest[own.owner] == evidence.unexplained)
    }
    // Unlike a name, a piece that's near one mark still goes on, for the others.
    :every_mark(prospects) => keys.retain(own => prospects[own.owner].max_slips == max_slips)
  }

  keys
}

// Returns evidence about each of the suspects, which includes all that the goal asks for.
fn Searcher.gather(self, suspects: Suspects, goal: Goal) -> List<Evidence> {
  from self, suspects
  claim every one in result { @is_about(one, suspects) }
  claim match goal {
    :closest_marks => @is_gathered(result, suspects)
    :every_mark(prospects) => @has_prospects(result, suspects, prospects)
  }

  var found = List<Evidence>()
  own_keys = @own_keys(suspects)
  spec own = own_keys
  @run_round(:near, own_keys, suspects, edit found)
  proof finds_near(self, suspects, own, found)

  spec near = found
  left = goal.left_for_far_round(own_keys, found, suspects.entries.size)
  far_keys = @far_keys(left, suspects)
  spec far = far_keys
  @run_round(:far, far_keys, suspects, edit found)
  proof if goal is :every_mark(prospects) {
    finds_prospects(self, suspects, prospects, own, far, near, found)
  } else {
    finds_all(self, suspects, own, left, far, near, found)
  }

  found
}

fn Searcher.own_keys(self, suspects: Suspects) -> List<Keyed> {
  claim @are_own_keys(result, suspects, suspects.entries.size)

  var keys = List<Keyed>()
  for number, entry in suspects.entries {
    if not entry.is_ruled_out {
      keys.push(Keyed { owner: u32(number), key: bags.key_of(entry.skeleton) })
    }
  }

  keys
}

fn Searcher.far_keys(self, own_keys: [Keyed], suspects: Suspects) -> List<Keyed> {
  claim every own in own_keys { @has_far_keys(result, own, suspects) }

  var keys = List<Keyed>()
  keys.reserve(own_keys.size * usual_far_keys)
  for at, own in own_keys {
    invariant every done in 0..at { @has_far_keys(keys, own_keys[done], suspects) }

    @bags.add_two_slip_keys(suspects.entries[own.owner].skeleton, own, edit keys)
  }

  keys
}

// Judges every mark that the index has for any of the keys.
fn Searcher.run_round(
  self,
  round: Round,
  take keys: List<Keyed>,
  suspects: Suspects,
  edit found: List<Evidence>,
) {
  from self, suspects
  claim @adds_to(old found, found, suspects, round)
  claim every one in old keys { @has_followed(one, suspects, round, found) }

  wanted = @bags.sift(keys)
  var at: Size = 0
  while at < wanted.size {
    invariant every done in 0..at { @has_followed(wanted[done], suspects, round, found) }

    (lot, used) = @bags.first_lot(wanted[at..])
    @judge(lot, suspects, round, edit found)
    at += used
  }
}

// Adds evidence for each candidate that the round's slips reach.
fn Searcher.judge(
  self,
  lot: [Candidate],
  suspects: Suspects,
  round: Round,
  edit found: List<Evidence>,
) {
  from self, suspects
  claim @adds_to(old found, found, suspects, round)
  claim every candidate in lot { @has_judged(candidate, suspects, round, found) }

  candidates = @distinct(lot)
  for candidate in candidates { @prefetch_mark(candidate.mark) }
  for at, candidate in candidates {
    invariant every done in 0..at { @has_judged(candidates[done], suspects, round, found) }

    @add_evidence(candidate, suspects, round, edit found)
  }
}

// Several of a name's keys may lead to the same mark.
fn Searcher.distinct(self, lot: [Candidate]) -> List<Candidate> {
  claim every candidate in lot { result.has(candidate) }

  var kept = List<Candidate>(), seen = BitSet(), seen_from: Size = 0
  kept.reserve(lot.size)
  for candidate in lot {
    while seen_from < kept.size and kept[seen_from].name != candidate.name {
      invariant are_seen(seen, kept, seen_from)

      seen.remove(kept[seen_from].mark)
      seen_from += 1
    }

    @mark_labels.starts.prefetch(candidate.mark)
    if seen.add(candidate.mark) { kept.push(candidate) }
  }

  kept
}

inline fn Searcher.prefetch_mark(self, mark: u32) {
  start: Int = @mark_labels.starts[mark]
  for offset in [0, narrow_width - 1] { @mark_bytes.prefetch(start + offset) }
  for offset in [0, narrow_width / 2 - 1] { @mark_labels.items.prefetch(start + offset) }
}

// Uses the narrowest row that the mark can grow in.
inline fn Searcher.add_evidence(
  self,
  candidate: Candidate,
  suspects: Suspects,
  round: Round,
  edit found: List<Evidence>,
) {
  from self, suspects
  claim @adds_to(old found, found, suspects, round)
    and @has_judged(candidate, suspects, round, found)

  if @mark_labels.group(candidate.mark).size + max_slips <= narrow_width {
    @shuffle<narrow_width>(candidate, suspects, round, edit found)
  } else {
    @shuffle<max_width>(candidate, suspects, round, edit found)
  }
}

// Adds the first route from the mark to the name that holds when it's replayed, if any does.
simd fn Searcher.shuffle<width>(
  self,
  candidate: Candidate,
  suspects: Suspects,
  round: Round,
  edit found: List<Evidence>,
) {
  from self, suspects
  require width == 32 or width == 64
  proved require width == max_width
    or @mark_labels.members(candidate.mark).size + max_slips <= width
  claim @adds_to(old found, found, suspects, round)
    and @has_judged(candidate, suspects, round, found)

  simd512.enable()
  entry = suspects.entries[candidate.name]
  mark = Mark { number: candidate.mark, label: @mark_labels.group(candidate.mark) }
  label = entry.label(suspects.letters)
  growth = label.size - mark.label.size
  if growth.abs() > round.max_slips { return }

  start = @mark_labels.starts[candidate.mark]
  mark_row = rows.cut_to(rows.load<width>(@mark_bytes[start..]), mark.label.size)
  name_row = rows.load<width>(entry.row)
  route = @find_route(mark.label, mark_row, label, name_row, round) else return
  found.push(Evidence(mark, route, suspects.disputed(candidate.name), @changes))
}

// Returns the first of the round's routes that holds when it's replayed.
inline fn Searcher.find_route<width>(
  self,
  mark: [Char],
  mark_row: [u8; width],
  name: [Char],
  name_row: [u8; width],
  round: Round,
) -> Route? {
  require width == 32 or width == 64, mark.size <= names.max_letters
  spec slip_count = distance(mark, name, @changes.all)
  spec are_rows = is_row_of(mark_row, mark) and is_row_of(name_row, name) and mark.size < width
  claim if result is some(route) {
    evidence.leads_to(mark, route, name, @changes.all) and round.finds(route.slip_count())
  }

  claim if are_rows and round.finds(slip_count) { result?.slip_count() == slip_count }

  (growth, changes) = (name.size - mark.size, @changes.all)
  if round is :far {
    found = @moves.find_two(
      mark_row,
      name_row,
      growth,
      (first, second) => evidence.replay(mark, :two(first, second), name, changes),
    )
    proof if are_rows and slip_count == 2 { pair_is_due(@moves, mark, mark_row, name, name_row) }
    (first, second) = try found
    return :two(first, second)
  }

  if rows.differences(mark_row, name_row) == 0 and mark == name { return :itself }
  found = @moves.find_one(
    mark_row,
    name_row,
    growth,
    0,
    only => evidence.replay(mark, :one(only), name, changes),
  )
  proof if are_rows and slip_count == 1 { slip_is_due(mark, mark_row, name, name_row, changes) }
  :one(try found)
}
