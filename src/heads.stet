// Rules out nearly every name by its head, which is the first eight letters of its skeleton.
//
// Each mark's skeleton is shuffled by every pattern and every pair of patterns, and the heads of
// the results go in a Bloom filter. A head is a u64, with its first letter in the lowest byte.
import masks
import cpu/simd512
import ./moves { Moves }
import ./rows { Pattern }
import ./skeletons { Class, class_count }
import ./slips { Lookalike, typing_changes }

pub const head_size = 8

const row_width = 16  // This holds all the letters that two slips can bring into a head.
const low_bits: u64 = 0x0101_0101_0101_0101
const high_bits: u64 = 0x8080_8080_8080_8080

// A filter that's capped only lets more names through to the search.
const heads_per_word = 6
const max_words = 1 << 22

// The filter is built on all cores. Jobs sort their hashes by part, and then each part is filled.
const part_bits = 3
const part_count = 1 << part_bits
const heads_per_job = 1 << 15
const jobs_per_round = 16
const prefetch_distance = 32

pub type HeadFilter { words: List<u64> where 0 < it.size <= 2 * max_words }

// The head ends at its first zero byte, whatever follows that.
pub inline fn hash_of(head: u64) -> u64 {
  ends = (head -% low_bits) & high_bits
  (head & (ends -% 1)) *% 0x9e37_79b9_7f4a_7c15
}

inline fn slot(hash: u64, word_count: Int) -> Size {
  require 0 < word_count <= 2 * max_words

  Int(((hash >> 32) * u64(word_count)) >> 32)
}

inline fn filter_bits(hash: u64) -> u64 {
  u64(0x21).rotate_left(Int((hash >> 36) & 63))
    | u64(0x801).rotate_left(Int((hash >> 30) & 63))
    | u64(1).rotate_left(Int((hash >> 24) & 63))
}

// Returns true for every name that's within two slips of a mark, and for about 1 in 100 others.
pub inline fn HeadFilter.may_have(self, hash: u64) -> Bool {
  (filter_bits(hash) & ~@words[slot(hash, @words.size)]) == 0
}

// Returns a bit for each of the first 16 hashes, as `may_have` would.
pub inline fn HeadFilter.may_have_x16(self, hashes: [u64]) -> u16 {
  require hashes.size >= 16

  var slots = [0; 16], words = [u64(0); 16]
  for lane in 0..16 { slots[lane] = slot(hashes[lane], @words.size) }
  for lane in 0..16 { words[lane] = @words[slots[lane]] }
  for lane in 0..16 { words[lane] = filter_bits(hashes[lane]) & ~words[lane] }
  masks.bitmask_x16(lane => words[lane] == 0)
}

pub inline fn HeadFilter.prefetch(self, hash: u64) { @words.prefetch(slot(hash, @words.size)) }

pub fn HeadFilter.new(marks: [List<u8>], rules: [Lookalike]) -> HeadFilter {
  shuffler = Shuffler(rules)
  head_count = marks.sum(mark => shuffler.estimate_heads(mark))
  part_size = min(head_count / heads_per_word, max_words) / part_count + 1
  var words = List.filled(part_size * part_count, u64(0))

  job_size = marks.size * heads_per_job / (head_count + 1) + 1
  var jobs = List.filled(jobs_per_round, List.filled(part_count, List<u64>()))
  for round in marks.chunks(job_size * jobs_per_round) {
    jobs.parallel_each((number, edit parts) => {
      for edit hashes in parts { hashes.clear() }
      shuffler.sort_hashes(
        round[min(number * job_size, round.size)..].first_items(job_size),
        edit parts,
      )
    })

    words.parallel_chunks(part_size, (start, edit part) => {
      for parts in jobs { insert(parts[start / part_size], edit part, start) }
    })
  }

  HeadFilter { words }
}

simd fn insert(hashes: [u64], edit part: [u64], start: Int) {
  word_count = part.size * part_count
  for at, hash in hashes {
    if hashes.get(at + prefetch_distance) is some(later) {
      part.prefetch(slot(later, word_count) - start)
    }

    part[slot(hash, word_count) - start] |= filter_bits(hash)
  }
}

// The patterns of all the typing slips in a head, end to end and in order of position. So one wide
// shuffle makes eight slips. The second half lets a window start at any position.
const picks_per_position = 3 * head_size
const picks_per_head = head_size * picks_per_position
const typing_picks = make_typing_picks()

fn make_typing_picks() -> [u8; 2 * picks_per_head] {
  var lanes = [u8(0); row_width], picks = [u8(0); 2 * picks_per_head]
  for lane in 0..row_width { lanes[lane] = u8(lane) }
  for at in 0..head_size {
    for number, change in typing_changes {
      start = at * picks_per_position + number * head_size
      picks[start..start + head_size].copy_from(Pattern(change).apply(lanes, at)[..head_size])
    }
  }

  picks
}

// `has_rules` is 1 for each class that begins a rule.
type Shuffler { moves: Moves, has_rules: [u8; class_count] }

fn Shuffler.new(rules: [Lookalike]) -> Shuffler {
  var has_rules = [u8(0); class_count]
  for rule in rules { has_rules[Int(rule.from[0])] = 1 }
  Shuffler { moves: Moves(slips.changes_for(rules)), has_rules }
}

fn Shuffler.estimate_heads(self, mark: [u8]) -> Int {
  slip_count = mark.first_items(head_size)
    .sum(class => @moves.choices.group(class).count(choice => choice.next == 0))
  slip_count * slip_count / 2
}

simd fn Shuffler.sort_hashes(self, marks: [List<u8>], edit parts: [List<u64>]) {
  require parts.size == part_count

  simd512.enable()
  var heads = List<u64>()
  for mark in marks {
    heads.clear()
    @add_heads_near(mark, edit heads)
    for edit head in heads { head = hash_of(head) }
    for hash in heads { parts[Int(hash >> (64 - part_bits))].push(hash) }
  }
}

// A first slip just beyond the head counts too, since a second can bring its letters in.
inline fn Shuffler.add_heads_near(self, mark: [u8], edit heads: List<u64>) {
  var row = [u8(0); row_width]
  for at, class in mark.first_items(row_width) { row[at] = class }
  heads.push(row.load_le64(0))
  for at in 0..min(mark.size, head_size + 1) {
    for choice in @moves.choices.group(row[at]) {
      if not choice.suits(row[at + 1]) { continue }
      word = choice.pattern.apply(row, at)
      heads.push(word.load_le64(0))
      @add_second_slips(word, max(at - 1, 0), min(mark.size + choice.growth, head_size), edit heads)
    }
  }
}

inline fn Shuffler.add_second_slips(
  self,
  word: [u8; row_width],
  start: Int,
  end: Int,
  edit heads: List<u64>,
) {
  require 0 <= start <= end <= head_size

  kept = heads.size + (end - start) * typing_changes.size
  for third in 0..3 {
    var picks = [u8(0); 64], slipped = [u8(0); 64], eight = [u64(0); 8]
    for lane in 0..64 {
      picks[lane] = typing_picks[start * picks_per_position + third * 64 + lane]
    }

    for lane in 0..64 { slipped[lane] = word[picks[lane] % row_width] }
    for number in 0..8 { eight[number] = slipped.load_le64(number * head_size) }
    heads.extend(eight)
  }

  heads.truncate(kept)
  has_rules = @has_rules
  var ruled = u64(masks.bitmask_x16(lane => has_rules[word[lane] % class_count] != 0))
  ruled &= (u64(1) << end) - (u64(1) << start)
  while ruled != 0 {
    at = masks.first_set_bit(ruled)
    for choice in @moves.choices.group(word[at])[typing_changes.size..] {
      if choice.suits(word[at + 1]) { heads.push(choice.pattern.apply(word, at).load_le64(0)) }
    }

    ruled = masks.clear_first_set_bit(ruled)
  }
}
