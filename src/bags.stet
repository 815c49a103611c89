// Finds the few marks that a name could be near, by its bag: its skeleton's letters in no order.
//
// A bag's key is the sum of its letters' weights. So a swap leaves the key alone, and any other
// slip adds a constant. The index has each mark's keys after up to one slip, and a second slip is
// undone on the name's side. A name doesn't show what was dropped from it, so the index also has
// the keys after a slip and then a drop.
import masks
import random
import cpu/simd
import cpu/simd512
import ./bloom { Region }
import ./grouping { Grouped }
import ./rows { max_width }
import ./skeletons { Class, ShapeFinder, class_count, no_letter }
import ./slips { Lookalike }

const weights = make_weights()
const after_second_drop: u32 = 0x9e37_79b9  // This is added to keep those keys apart from the rest.

const entries_per_bucket = 12
const entries_per_filter_word = 8
const scan_width = 16
const lot_size = 512

// A key, and the number of the name or the mark that it's for.
pub data Keyed { owner: u32 = 0, key: u32 = 0 }

pub data Candidate { name: u32, mark: u32 }

// An entry has a mark's number in its low `mark_bits`, and as much of the key as fits above them.
// Most keys that are asked for are absent, so a smaller Bloom filter answers first.
pub type BagIndex {
  filter: List<u64>,
  entries: Grouped<u32>,
  mark_bits: Int where 0 <= it < 32,
  undoing: Effects,
}

// What some slips add to a key. Those that need two letters are grouped by both. `unlike_pairs`
// finds those whose two letters differ.
type Effects { singles: List<Single>, pairs: Grouped<u32>, unlike_pairs: ShapeFinder }

data Single { needs: Class, addend: u32 }

data Effect { needs: List<Char>, addend: u32 }

fn make_weights() -> [u32; class_count] {
  var made = [u32(0); class_count], rng = random.new(1)
  for edit weight in made[no_letter + 1..] { weight = u32.wrap(rng.next()) }
  made
}

// Here and below, a skeleton is padded to a row.
pub simd fn key_of(skeleton: [u8; max_width]) -> u32 {
  simd512.enable()
  simd.enable_gathers()
  var sum: u32 = 0
  for start in 0..max_width by 16 {
    if skeleton[start] == no_letter { break }
    var parts = [u32(0); 16]
    for lane in 0..16 { parts[lane] = skeleton[start + lane] % class_count }
    for lane in 0..16 { parts[lane] = weights[parts[lane]] }
    for lane in 0..16 { sum = sum +% parts[lane] }
  }

  sum
}

// Returns a bit for each class in the skeleton.
inline fn classes_in(skeleton: [u8; max_width]) -> u64 {
  var present: u64 = 0
  for start in 0..max_width by 32 {
    if skeleton[start] == no_letter { break }
    for lane in 0..32 { present |= u64(1) << (skeleton[start + lane] % class_count) }
  }

  present
}

fn weigh(letters: [Char]) -> u32 { key_of(rows.padded<max_width>(letters)) }

fn turning(from: [Char], to: [Char], extra: u32 = 0) -> Effect {
  Effect { needs: from, addend: weigh(to) -% weigh(from) +% extra }
}

fn Effects.new(effects: [Effect]) -> Effects {
  var singles = List<Single>(), unlike_pairs = List<List<Char>>(), pairs = List<(Int, u32)>()
  for effect in Set.of(effects) {
    first = Int(effect.needs[0])
    if effect.needs is [_, second] {
      if first != Int(second) { unlike_pairs.push(effect.needs) }
      pairs.push((first * class_count + Int(second), effect.addend))
    } else {
      singles.push(Single { needs: Class(first), addend: effect.addend })
    }
  }

  grouped = Grouped.new(class_count * class_count, u32(0), 0, add => {
    for (group, addend) in pairs { add(group, addend) }
  })

  Effects { singles, pairs: grouped, unlike_pairs: ShapeFinder(unlike_pairs) }
}

// Adds the keys that the slips lead to from this skeleton.
simd fn Effects.add_keys(self, skeleton: [u8; max_width], from: Keyed, edit out: List<Keyed>) {
  simd512.enable()
  doubled = ~rows.shifted_differences(skeleton, skeleton, 1) & ~lanes_with(skeleton, no_letter)
  var lanes = doubled | @unlike_pairs.find(skeleton)
  present = classes_in(skeleton)
  while lanes != 0 {
    at = masks.first_set_bit(lanes)
    for addend in @pairs.group(Int(skeleton[at]) * class_count + skeleton[at + 1]) {
      out.push(from.plus(addend))
    }

    // The same two letters further on would give the same keys.
    lanes &= ~(lanes_with(skeleton, skeleton[at]) & (lanes_with(skeleton, skeleton[at + 1]) >> 1))
  }

  // Every key is stored and only some are counted, since a branch here would be a coin toss.
  var count = out.size
  out.grow_by(@singles.size, Keyed {})
  for single in @singles {
    out[count] = from.plus(single.addend)
    count += Int((present >> single.needs) & 1)
  }

  out.truncate(count)
}

inline fn lanes_with(skeleton: [u8; max_width], class: u8) -> u64 {
  masks.bitmask_x64(lane => skeleton[lane] == class)
}

inline fn Keyed.plus(self, addend: u32) -> Keyed { Keyed { owner: @owner, key: @key +% addend } }

// Visits the key after each way to drop two letters.
inline fn each_key_less_two(skeleton: [u8], key: u32, visit: fn(u32)) {
  var distinct = [u32(0); class_count], count: Size = 0, once: u64 = 0, twice: u64 = 0
  for class in skeleton {
    (bit, weight) = (u64(1) << class, weights[class])
    if (once & bit) == 0 {
      for other in distinct[..count] { visit(key -% weight -% other) }
      distinct[count] = weight
      count += 1
    } else if (twice & bit) == 0 {
      visit(key -% weight -% weight)
    }

    twice |= once & bit
    once |= bit
  }
}

pub fn BagIndex.new(marks: [List<u8>], rules: [Lookalike]) -> BagIndex {
  all = MarkKeys(marks, Effects(effects_on_marks(marks, rules)))
  mark_bits = marks.size.bit_width()
  BagIndex {
    filter: make_filter(all.keys),
    entries: make_entries(all, mark_bits),
    mark_bits,
    undoing: Effects(effects_on_names(rules)),
  }
}

fn effects_on_marks(marks: [List<u8>], rules: [Lookalike]) -> List<Effect> {
  var effects = List<Effect>(), is_used = [false; class_count]
  for skeleton in marks {
    for class in skeleton { is_used[class] = true }
  }

  for class in 1..class_count {
    letter = Char(u8(class))
    if is_used[class] {
      effects += [turning([letter], []), turning([letter], [letter, letter])]
    }
  }

  for rule in rules {
    effects.push(turning(rule.from, rule.to))

    // A drop of any other letter could have come first, and then the name's side undoes the rule.
    for left in [rule.to[1..], rule.to[..rule.to.size - 1]] {
      effects.push(turning(rule.from, left, after_second_drop))
    }
  }

  effects
}

fn effects_on_names(rules: [Lookalike]) -> List<Effect> {
  letters = List.filled_by(class_count, class => Char(u8(class)))
  letters.map(letter => turning([letter, letter], [letter]))
    + rules.map(rule => turning(rule.to, rule.from))
}

// The keys of the marks, end to end, and how many each mark has.
type MarkKeys { keys: List<u32> = [], counts: List<Size> = [] }

fn MarkKeys.new(marks: [List<u8>], making: Effects) -> MarkKeys {
  var all = MarkKeys {}, made = List<Keyed>()
  for skeleton in marks {
    var row = [u8(no_letter); max_width]
    row[..skeleton.size].copy_from(skeleton)
    (own, start) = (Keyed { key: key_of(row) }, all.keys.size)
    made.clear()
    made.push(own)
    making.add_keys(row, own, edit made)
    for one in made { all.keys.push(one.key) }
    each_key_less_two(skeleton, own.key +% after_second_drop, key => all.keys.push(key))
    all.counts.push(all.keys.size - start)
  }

  all
}

fn make_entries(all: MarkKeys, mark_bits: Int) -> Grouped<u32> {
  bucket_count = all.keys.size / entries_per_bucket + 1
  Grouped.new(bucket_count, u32(0), scan_width, add => {
    var start: Size = 0
    for mark, count in all.counts {
      for key in all.keys[start..start + count] {
        add(bucket_of(key, bucket_count), (key <<% mark_bits) | u32(mark))
      }

      start += count
    }
  })
}

fn make_filter(keys: [u32]) -> List<u64> {
  var words = List.filled(keys.size / entries_per_filter_word + 1, u64(0))
  region = Region { size: u32(words.size) }
  for key in keys {
    spot = region.spot(key)
    words[spot.slot] |= spot.bits
  }

  words
}

inline fn bucket_of(key: u32, bucket_count: Int) -> Int { (Int(key) * bucket_count) >> 32 }

// Adds the keys that lead to every mark that's two slips from a name. Its own key leads to all that
// are closer.
pub inline fn BagIndex.add_two_slip_keys(
  self,
  skeleton: [u8; max_width],
  own: Keyed,
  edit out: List<Keyed>,
) {
  out.push(own)
  out.push(own.plus(after_second_drop))
  @undoing.add_keys(skeleton, own, edit out)
}

// Pairs each key's name with every mark that has the key, and now and then with another. Taking
// many keys at once lets their waits for memory overlap. The pairs are visited in lots that never
// split a name, since a name may have thousands if the marks are anagrams of each other.
pub simd fn BagIndex.each_lot(self, take wanted: List<Keyed>, visit: fn([Candidate])) {
  simd512.enable()
  @drop_absent(edit wanted)
  (starts, entries) = (@entries.starts[..], @entries.items[..])
  for one in wanted { starts.prefetch(bucket_of(one.key, starts.size - 1)) }
  for one in wanted {
    start: Int = starts[bucket_of(one.key, starts.size - 1)]
    for offset in [0, scan_width, 2 * scan_width - 1] { entries.prefetch(start + offset) }
  }

  var found = List<Candidate>()
  mark_mask = (u32(1) << @mark_bits) - 1
  for one in wanted {
    if found.size >= lot_size and found[found.size - 1].name != one.owner {
      visit(found)
      found.clear()
    }

    (bucket, high_bits) = (bucket_of(one.key, starts.size - 1), one.key <<% @mark_bits)
    for start in starts[bucket]..starts[bucket + 1] by scan_width {
      row = entries[start..start + scan_width]
      var hits = u64(masks.bitmask_x16(lane => (row[lane] & ~mark_mask) == high_bits))
      while hits != 0 {
        found.push(Candidate { name: one.owner, mark: row[masks.first_set_bit(hits)] & mark_mask })
        hits = masks.clear_first_set_bit(hits)
      }
    }
  }

  visit(found)
}

simd fn BagIndex.drop_absent(self, edit wanted: List<Keyed>) {
  simd512.enable()
  simd.enable_gathers()
  (size, word_count) = (wanted.size, u64(u32(@filter.size)))
  wanted.grow_by(8, Keyed {})

  var missing_bits = List<u64>()
  missing_bits.reserve(wanted.size)
  for start in 0..size by 8 {
    var hashes = [u64(0); 8], words = [u64(0); 8]
    eight = wanted[start..start + 8]
    for lane in 0..8 { hashes[lane] = bloom.hash_of(eight[lane].key) }
    for lane in 0..8 { words[lane] = bloom.slot_of(hashes[lane], 0, word_count) }
    for lane in 0..8 { words[lane] = @filter[Int(words[lane])] }
    for lane in 0..8 { words[lane] = bloom.bits_of(hashes[lane]) & ~words[lane] }
    missing_bits.extend(words)
  }

  var count: Size = 0
  for at in 0..size {
    wanted[count] = wanted[at]
    count += Int(missing_bits[at] == 0)
  }

  wanted.truncate(count)
}
