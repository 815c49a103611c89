// Rules out nearly every name by its head, which is the first eight letters of its skeleton.
//
// Each mark's skeleton is shuffled by every pattern and every pair of patterns, and the heads of
// the results go in a Bloom filter. A head is a u64, with its first letter in the lowest byte.
part proofs/heads

import masks
import parallel
import cpu/simd512
import ./bloom { Region, Spot }
import ./grouping { Grouped }
import ./moves { Choice }
import ./names
import ./routes
import ./rows { Pattern, begins_like, byte_in }
import ./skeletons { ShapeFinder, as_word, class_count, follows_rules, is_outline, no_letter }
import ./slips { Change, Lookalike, Step, typing_changes }

pub const head_size = 8

const row_width = 16  // This holds all the letters that two slips can bring into a head.
const low_bits: u64 = 0x0101_0101_0101_0101
const high_bits: u64 = 0x8080_8080_8080_8080

// A filter that's capped only lets more names through to the search.
const heads_per_word = 4
const max_words = 1 << 24

const heads_per_flush = 512

// A word's initial is its first class, modulo this. So a set of initials fits in a u64.
const initial_count = 64

// The heads with each initial have a region of their own. So one core can fill it, with no lock and
// within its cache. A region's start and size are the halves of a u64, for one gather.
pub type HeadFilter { pub readonly words: List<u64>, regions: [u64; initial_count] }

pub spec fn is_head_of(head: u64, word: [Char]) -> Bool {
  every lane in 0..head_size { u8.wrap(head >> (8 * lane)) == byte_in(word, lane) }
}

// True if the word is within two slips of the mark. Both are skeletons.
pub spec fn is_near(mark: [Char], word: [Char], rules: [Lookalike]) -> Bool {
  word == mark
    or (any step: Step {
      step.word == mark and step.slipped == word and follows_rules(step, rules)
    })
    or any first: Step {
      any second: Step {
        first.word == mark
          and second.word == first.slipped
          and second.slipped == word
          and follows_rules(first, rules)
          and follows_rules(second, rules)
      }
    }
}

// True if the head is that of some word near the mark.
pub spec fn is_near_head(head: u64, mark: [Char], rules: [Lookalike]) -> Bool {
  any word: List<Char> {
    is_head_of(head, word) and is_outline(word) and is_near(mark, word, rules)
  }
}

// The head ends at its first zero byte, whatever follows that.
inline fn trimmed(head: u64) -> u64 { head & (((head -% low_bits) & ~head & high_bits) -% 1) }

// A word's first class is the lowest byte of its head, so that class alone gives the same answer.
inline fn initial_of(head: u64) -> Int { Int(head % initial_count) }

pub inline fn HeadFilter.spot(self, head: u64) -> Spot {
  region = @regions[initial_of(head)]
  Region { start: u32(region >> 32), size: u32.wrap(region) }.spot(trimmed(head))
}

// Returns the slots and the bits of eight heads' spots.
pub inline fn HeadFilter.spots(self, heads: [u64; 8]) -> ([Int; 8], [u64; 8]) {
  claim every lane in 0..8 {
    if @has(heads[lane]) {
      @words.get(result.0[lane]) is some(word) and bloom.covers(word, result.1[lane])
    }
  }

  var hashes = [u64(0); 8], regions = [u64(0); 8], slots = [0; 8], bits = [u64(0); 8]
  for lane in 0..8 { regions[lane] = @regions[initial_of(heads[lane])] }
  for lane in 0..8 { hashes[lane] = bloom.hash_of(trimmed(heads[lane])) }
  for lane in 0..8 {
    slots[lane] = Int(bloom.slot_of(hashes[lane], regions[lane] >> 32, regions[lane] & 0xffff_ffff))
    bits[lane] = bloom.bits_of(hashes[lane])
  }

  (slots, bits)
}

// Returns true for every name that's within two slips of a mark, and for under 1 in 100 others.
pub inline fn HeadFilter.may_have(self, head: u64) -> Bool {
  claim if @has(head) { result }

  @spot(head).is_in(@words)
}

pub spec fn HeadFilter.has(self, head: u64) -> Bool {
  region = @regions[initial_of(head)]
  has_in_part(@words, Int(region >> 32), Int(region >> 32) + u32.wrap(region), head)
}

pub fn HeadFilter.new(marks: [List<u8>], rules: [Lookalike]) -> HeadFilter {
  // No name within two slips of a mark is turned away.
  claim every mark in marks {
    every head: u64 {
      if is_outline(as_word(mark)) and is_near_head(head, as_word(mark), rules) { result.has(head) }
    }
  }

  shuffler = Shuffler(rules)
  seeds = parallel.map(marks, mark => shuffler.seed(mark))
  bounds = region_bounds(seeds)
  var words = List.filled(bounds[initial_count], u64(0)), regions = [u64(0); initial_count]
  parallel.parts(edit words, bounds, (initial, edit region) => {
    invariant words.size == bounds[initial_count]
    invariant every done in 0..initial {
      shuffler.has_filled(seeds, done, words[bounds[done]..bounds[done + 1]])
    }

    shuffler.fill(seeds, u8(initial), edit region)
  })

  for initial in 0..initial_count {
    invariant every done in 0..initial {
      regions[done] >> 32 == bounds[done]
        and u32.wrap(regions[done]) == bounds[done + 1] - bounds[done]
    }

    regions[initial] =
      (u64(u32(bounds[initial])) << 32) | u64(u32(bounds[initial + 1] - bounds[initial]))
  }

  HeadFilter { words, regions }
}

// Returns where each initial's region starts, and where the last ends.
fn region_bounds(seeds: [Seed]) -> List<Int> {
  claim result.size == initial_count + 1
  claim every later in 0..=initial_count {
    every earlier in 0..=later { 0 <= result[earlier] <= result[later] }
  }

  var counts = [0; initial_count], bounds: List<Int> = [0]
  for seed in seeds { seed.add_estimates(edit counts) }
  heads_in_word = max(heads_per_word, counts.sum().ceil_div(max_words))
  for initial, count in counts {
    bounds.push(bounds[initial] + Size(count / heads_in_word + 1))
  }

  bounds
}

// The start of a mark's skeleton. `initials` has a bit for each initial that a word near it has.
data Seed {
  row: [u8; row_width],
  size: Size,
  initials: u64 = 0,
  slips_at_start: Int,
  slips_later: Int,
  mark: ProofOnly<List<Char>>,
}

// Adds about how many heads the mark gives each initial.
fn Seed.add_estimates(self, edit counts: [Int; initial_count]) {
  counts[initial_of(@row[0])] += @slips_later * @slips_later / 2

  // A swap or a drop brings the second letter to the front.
  counts[initial_of(@row[1])] += 2 * @slips_later
  share = (@slips_at_start - 2) * (@slips_at_start + @slips_later) / @initials.count_ones()
  var left = @initials
  while left != 0 {
    counts[masks.first_set_bit(left)] += share
    left = masks.clear_first_set_bit(left)
  }
}

// The patterns of all the typing slips in a head, end to end, so that one wide shuffle makes eight
// slips. They're in order of position, with each position's swap last. The second half is padding.
const picks_per_position = 3 * head_size
const picks_per_head = head_size * picks_per_position
const typing_picks = make_typing_picks()

fn make_typing_picks() -> [u8; 2 * picks_per_head] {
  var lanes = [u8(0); row_width], picks = [u8(0); 2 * picks_per_head]
  for lane in 0..row_width { lanes[lane] = u8(lane) }
  for at in 0..head_size {
    for number, change in typing_changes.reversed() {
      start = at * picks_per_position + number * head_size
      picks[start..start + head_size].copy_from(Pattern(change).apply(lanes, at)[..head_size])
    }
  }

  picks
}

// `slip_counts` says how many slips suit a class, whatever follows it.
type Shuffler {
  choices: Grouped<Choice>,
  replacements: Grouped<Choice>,
  replaced: ShapeFinder,
  replaced_pairs: ShapeFinder,
  slip_counts: [Int; class_count],
  rules: ProofOnly<List<Lookalike>>,
}
  claim moves.are_choices_for(@choices, changes_of(@rules))
    and moves.are_choices_for(@replacements, replacements_of(@rules))
  claim every rule in @rules {
    @replaced.knows(rule.from) and (rule.from.size == 1 or @replaced_pairs.knows(rule.from))
  }

fn Shuffler.new(rules: [Lookalike]) -> Shuffler {
  claim result.rules == rules

  choices = moves.choices_by_byte(slips.changes_for(rules))
  var slip_counts = [0; class_count]
  for class in 0..class_count {
    slip_counts[class] = choices.group(class).count(choice => choice.next == 0)
  }

  shapes = rules.map(rule => rule.from)
  Shuffler {
    rules: proof_only(rules),
    choices,
    replacements: moves.choices_by_byte(rules.map(rule => Change.replace(rule))),
    replaced: ShapeFinder(shapes),
    replaced_pairs: ShapeFinder(shapes.filter(shape => shape.size == 2)),
    slip_counts,
  }
}

simd fn Shuffler.seed(self, mark: [u8]) -> Seed {
  require mark.size <= names.max_letters
  claim result.mark == as_word(mark) and if is_outline(result.mark) { result.is_sound(@rules) }

  var row = [u8(0); row_width], slips_later = 0, heads = List<u64>()
  for at, class in mark.first_items(row_width) { row[at] = class }
  for class in row[1..head_size] { slips_later += @slip_counts[class] }
  seed = Seed {
    row,
    size: mark.size,
    slips_at_start: @slip_counts[row[0]],
    slips_later,
    mark: proof_only(as_word(mark)),
  }

  var initials: u64 = 0
  heads.reserve(128)
  @add_heads(seed, no_letter, edit heads)
  for at, head in heads {
    invariant every done in 0..at { has_bit(initials, initial_of(heads[done])) }

    initials |= u64(1) << initial_of(head)
  }

  proof if is_outline(seed.mark) { has_near_heads(self, seed, no_letter, heads) }
  Seed { ..seed, initials }
}

simd fn Shuffler.fill(self, seeds: [Seed], initial: u8, edit region: [u64]) {
  require region.size < 1 << 32
  claim @has_filled(seeds, initial, region)

  simd512.enable()
  var heads = List<u64>(), bits = List<u64>()
  for number, seed in seeds {
    invariant every done in 0..number {
      every head: u64 {
        if @is_wanted(head, seeds[done], initial) {
          heads.has(head) or bloom.has(region, trimmed(head))
        }
      }
    }

    if ((seed.initials >> initial) & 1) != 0 {
      @add_heads(seed, initial, edit heads)
      proof if seed.is_sound(@rules) { has_near_heads(self, seed, initial, heads) }
    }

    if heads.size >= heads_per_flush { flush(initial, edit heads, edit bits, edit region) }
  }

  flush(initial, edit heads, edit bits, edit region)
}

// Moves the heads with this initial into its region, and drops the rest.
inline fn flush(initial: u8, edit heads: List<u64>, edit bits: List<u64>, edit region: [u64]) {
  require region.size < 1 << 32
  claim every head in old heads {
    if initial_of(head) == initial { bloom.has(region, trimmed(head)) }
  }

  claim every key: u64 {
    if bloom.has(old region, key) { bloom.has(region, key) }
  }

  bits.grow_to(heads.size, 0)
  for at in 0..heads.size {
    invariant every done in 0..at {
      is_spot(heads[done], bits[done], (old heads)[done], initial, region.size)
    }

    hash = bloom.hash_of(trimmed(heads[at]))
    bits[at] = if initial_of(heads[at]) == initial { bloom.bits_of(hash) } else { 0 }
    heads[at] = bloom.slot_of(hash, 0, u64(region.size))
  }

  for at, slot in heads {
    invariant every done in 0..at {
      if initial_of((old heads)[done]) == initial { bloom.has(region, trimmed((old heads)[done])) }
    }

    bloom.set(edit region, Int(slot), bits[at])
  }

  heads.clear()
}

// Adds all the heads near the mark with this initial, and at least one for each other initial that
// any has. Only a slip at 0 changes the first letter, and that can't follow a slip beyond 1.
simd fn Shuffler.add_heads(self, seed: Seed, initial: u8, edit heads: List<u64>) {
  claim (old heads).is_prefix_of(heads) and @has_added(seed, initial, heads)

  simd512.enable()
  heads.push(seed.row.load_le64(0))

  // A first slip just beyond the head counts too, since a second can bring its letters in.
  reach = if initial_of(seed.row[0]) == initial { head_size + 1 } else { 2 }
  for at in 0..min(seed.size, reach) {
    invariant every step: Step {
      if seed.is_for(step.word) and follows_a_rule(step, @rules) and step.at < at {
        @has_heads_after(step, initial, heads)
      }
    }

    @add_first_slips(seed, at, initial, edit heads)
  }
}

// Adds the heads after each slip at this position, and after the slips that may follow it.
inline fn Shuffler.add_first_slips(self, seed: Seed, at: Int, initial: u8, edit heads: List<u64>) {
  require 0 <= at <= head_size
  claim (old heads).is_prefix_of(heads)
  claim every step: Step {
    if seed.is_for(step.word) and follows_a_rule(step, @rules) and step.at == at {
      @has_heads_after(step, initial, heads)
    }
  } by {
    if seed.is_for(step.word) and follows_a_rule(step, @rules) and step.at == at {
      has_choice(@choices, changes_of(@rules), step)
    }
  }

  choices = @choices.group(seed.row[at])
  for number, choice in choices {
    invariant every step: Step {
      if seed.is_for(step.word) and step.at == at and is_among(step, choices[..number]) {
        @has_heads_after(step, initial, heads)
      }
    }

    @add_first_slip(seed, at, choice, initial, edit heads)
  }
}

inline fn Shuffler.add_first_slip(
  self,
  seed: Seed,
  at: Int,
  choice: Choice,
  initial: u8,
  edit heads: List<u64>,
) {
  require 0 <= at <= head_size
  claim (old heads).is_prefix_of(heads)
  claim every step: Step {
    if seed.is_for(step.word)
        and step.at == at
        and step.holds()
        and choice.stands_for(step.change) {
      @has_heads_after(step, initial, heads)
    }
  }

  if not choice.suits(seed.row[at + 1]) { return }
  word = choice.pattern.apply(seed.row, at)
  reach = if initial_of(word[0]) == initial { head_size } else { 1 }
  end = min(seed.size + choice.growth, reach)
  heads.push(word.load_le64(0))
  @add_second_slips(word, at, end, edit heads)
  prove every step: Step {
    if seed.is_for(step.word)
        and step.at == at
        and step.holds()
        and choice.stands_for(step.change) {
      @has_heads_after(step, initial, heads)
    }
  } by {
    prove is_head_of(word.load_le64(0), step.slipped)
    prove every second: Step {
      if second.word == step.slipped
          and follows_a_rule(second, @rules)
          and may_follow(second, at)
          and second.at < second_end(step, initial) {
        has_head(heads, second.slipped)
      }
    }
  }
}

// Adds the heads after a second slip that begins before `end`. One that begins left of the first
// slip could have come first, unless it covers two letters and so overlaps that.
inline fn Shuffler.add_second_slips(
  self,
  word: [u8; row_width],
  first_at: Int,
  end: Int,
  edit heads: List<u64>,
) {
  require 0 <= first_at <= head_size, 0 <= end <= head_size
  claim (old heads).is_prefix_of(heads)
  claim every step: Step {
    if is_second(step, word, first_at, end) and follows_a_rule(step, @rules) {
      has_head(heads, step.slipped)
    }
  }

  add_typing_slips(word, first_at, end, edit heads)
  @add_replacements(word, first_at, end, edit heads)
}

inline fn add_typing_slips(word: [u8; row_width], first_at: Int, end: Int, edit heads: List<u64>) {
  require 0 <= first_at <= head_size, 0 <= end <= head_size
  claim (old heads).is_prefix_of(heads)
  claim every step: Step {
    if is_second(step, word, first_at, end) and step.change is not :replace(_) {
      has_head(heads, step.slipped)
    }
  }

  (from, to) = (max(first_at * typing_changes.size - 1, 0), end * typing_changes.size)
  spec offset = heads.size - from
  kept = heads.size + max(to - from, 0)
  for start in from..to by 8 {
    invariant (old heads).is_prefix_of(heads) and heads.size == offset + start
    invariant every number in from..start { is_picked(heads[offset + number], word, number) }

    heads.extend(eight_slips(word, start))
  }

  heads.truncate(kept)
  prove every step: Step {
    if is_second(step, word, first_at, end) and step.change is not :replace(_) {
      has_head(heads, step.slipped)
    }
  } by {
    picks_make(step, word, heads[offset + pick_number(step)])
  }
}

// Returns the heads after eight typing slips, from the one with this number on.
inline fn eight_slips(word: [u8; row_width], start: Int) -> [u64; 8] {
  require 0 <= start < head_size * typing_changes.size
  claim every number in start..start + 8 { is_picked(result[number - start], word, number) }

  picks = rows.load<64>(typing_picks[start * head_size..])
  var slipped = [u8(0); 64], eight = [u64(0); 8]
  for lane in 0..64 { slipped[lane] = word[picks[lane] % row_width] }
  for number in 0..8 {
    invariant every done in 0..number { has_le64(slipped, done * head_size, eight[done]) }

    eight[number] = slipped.load_le64(number * head_size)
  }

  eight
}

inline fn Shuffler.add_replacements(
  self,
  word: [u8; row_width],
  first_at: Int,
  end: Int,
  edit heads: List<u64>,
) {
  require 0 <= first_at <= head_size, 0 <= end <= head_size
  claim (old heads).is_prefix_of(heads)
  claim every step: Step {
    if @is_due(step, word, first_at, end) { has_head(heads, step.slipped) }
  }

  first_lane = u64(1) << first_at
  (any_shape, pairs) = (@replaced.find(word), @replaced_pairs.find(word))
  var lanes =
    ((any_shape & ~(first_lane - 1)) | (pairs & (first_lane >> 1))) & ((u64(1) << end) - 1)
  prove every lane in 0..64 {
    has_bit(lanes, lane)
      == (lane < end
        and (lane >= first_at and has_bit(any_shape, lane)
          or lane == first_at - 1 and has_bit(pairs, lane)))
  }

  prove every step: Step {
    if @is_due(step, word, first_at, end) { has_bit(lanes, step.at) }
  } by {
    shape_begins(self, step, word)
  }

  while lanes != 0 {
    invariant (old heads).is_prefix_of(heads)
    invariant every step: Step {
      if @is_due(step, word, first_at, end) {
        has_bit(lanes, step.at) or has_head(heads, step.slipped)
      }
    }

    at = masks.first_set_bit(lanes)
    choices = @replacements.group(word[at])
    add_choices(choices, word, at, edit heads)
    prove every step: Step {
      if @is_due(step, word, first_at, end) and step.at == at { is_among(step, choices) }
    } by {
      has_choice(@replacements, replacements_of(@rules), step)
    }

    lanes = masks.clear_first_set_bit(lanes)
  }
}

inline fn add_choices(choices: [Choice], word: [u8; row_width], at: Int, edit heads: List<u64>) {
  require 0 <= at < head_size
  claim (old heads).is_prefix_of(heads)
  claim every step: Step {
    if step.at == at and begins_like(word, step.word, row_width - 1) and is_among(step, choices) {
      has_head(heads, step.slipped)
    }
  }

  for choice in choices {
    if choice.suits(word[at + 1]) {
      slipped = choice.pattern.apply(word, at)
      heads.push(slipped.load_le64(0))
      prove every step: Step {
        if step.at == at
            and begins_like(word, step.word, row_width - 1)
            and step.holds()
            and choice.stands_for(step.change) {
          is_head_of(slipped.load_le64(0), step.slipped)
        }
      }
    }
  }
}
