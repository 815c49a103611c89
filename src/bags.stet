// Finds the few marks that a name could be near, by its bag: its skeleton's letters in no order.
//
// A bag's key is the sum of its letters' weights. So a swap leaves the key alone, and any other
// slip adds a constant. The index has each mark's keys after up to one slip, and a second slip is
// undone on the name's side. A name doesn't show what was dropped from it, so the index also has
// the keys after a slip and then a drop.
import masks
import random
import ./grouping { Grouped }
import ./skeletons { Class, class_count, no_letter }
import ./slips { Lookalike }

const weights = make_weights()
const after_second_drop: u32 = 0x9e37_79b9  // This is added to keep those keys apart from the rest.

const entries_per_bucket = 12
const scan_width = 32

// A key to look up for the name with this number.
pub data Probe { name: u32, key: u32 }

// An entry has a mark's number in its low `mark_bits`, and as much of the key as fits above them.
pub type BagIndex { entries: Grouped<u32>, mark_bits: Int where 0 <= it < 32, undoing: Effects }

// What some slips add to a key, by the one or two letters that they need.
type Effects { addends: Grouped<u32>, singles: u64, followers: [u64; class_count] }

data Effect { needs: List<Char>, addend: u32 }

fn make_weights() -> [u32; class_count] {
  var made = [u32(0); class_count], rng = random.new(1)
  for edit weight in made { weight = u32.wrap(rng.next()) }
  made
}

pub inline fn key_of(skeleton: [u8]) -> u32 {
  var sum: u32 = 0
  for class in skeleton { sum = sum +% weights[class] }
  sum
}

fn weigh(letters: [Char]) -> u32 { key_of(letters.map(letter => u8(Int(letter)))) }

fn turning(from: [Char], to: [Char], extra: u32 = 0) -> Effect {
  Effect { needs: from, addend: weigh(to) -% weigh(from) +% extra }
}

fn Effects.new(effects: [Effect]) -> Effects {
  var singles: u64 = 0, followers = [u64(0); class_count]
  for effect in effects {
    match effect.needs {
      [first, second] => followers[Int(first)] |= u64(1) << Int(second)
      else => singles |= u64(1) << Int(effect.needs[0])
    }
  }

  addends = Grouped.new(
    class_count * class_count,
    u32(0),
    0,
    add => for effect in Set.of(effects) {
      second = Int(effect.needs.get(1) else Char(no_letter))
      add(second * class_count + Int(effect.needs[0]), effect.addend)
    },
  )

  Effects { addends, singles, followers }
}

// Visits the keys that the slips lead to from this skeleton.
inline fn Effects.each_key(self, skeleton: [u8], key: u32, visit: fn(u32)) {
  var present: u64 = 0, previous = no_letter
  for class in skeleton {
    present |= u64(1) << class
    if ((@followers[previous] >> class) & 1) != 0 {
      for addend in @addends.group(Int(class) * class_count + previous) { visit(key +% addend) }
    }

    previous = class
  }

  present &= @singles
  while present != 0 {
    for addend in @addends.group(masks.first_set_bit(present)) { visit(key +% addend) }
    present = masks.clear_first_set_bit(present)
  }
}

// Visits the key after each way to drop two letters.
inline fn each_key_less_two(skeleton: [u8], key: u32, visit: fn(u32)) {
  var distinct = [u32(0); class_count], count: Size = 0, once: u64 = 0, twice: u64 = 0
  for class in skeleton {
    (bit, weight) = (u64(1) << class, weights[class])
    if (once & bit) == 0 {
      for other in distinct[..count] { visit(key -% weight -% other) }
      distinct[count] = weight
      count += 1
    } else if (twice & bit) == 0 {
      visit(key -% weight -% weight)
    }

    twice |= once & bit
    once |= bit
  }
}

pub fn BagIndex.new(marks: [List<u8>], rules: [Lookalike]) -> BagIndex {
  var making = List<Effect>(), making_and_dropping = List<Effect>(), undoing = List<Effect>()
  for class in 1..class_count {
    letter = Char(u8(class))
    making += [turning([letter], []), turning([letter], [letter, letter])]
    undoing.push(turning([letter, letter], [letter]))
  }

  for rule in rules {
    making.push(turning(rule.from, rule.to))
    undoing.push(turning(rule.to, rule.from))

    // A drop of any other letter could have come first, and then the name's side undoes the rule.
    for left in [rule.to[1..], rule.to[..rule.to.size - 1]] {
      making_and_dropping.push(turning(rule.from, left, after_second_drop))
    }
  }

  (near, far) = (Effects(making), Effects(making_and_dropping))
  var keys = List<u32>(), ends = List<Size>()
  for skeleton in marks {
    key = key_of(skeleton)
    keys.push(key)
    near.each_key(skeleton, key, slipped => keys.push(slipped))
    far.each_key(skeleton, key, slipped => keys.push(slipped))
    each_key_less_two(skeleton, key +% after_second_drop, slipped => keys.push(slipped))
    ends.push(keys.size)
  }

  (bucket_count, mark_bits) = (keys.size / entries_per_bucket + 1, marks.size.bit_width())
  entries = Grouped.new(bucket_count, u32(0), scan_width, add => {
    var start: Size = 0
    for mark, end in ends {
      for key in keys[replace(edit start, end)..end] {
        add(bucket_of(key, bucket_count), (key <<% mark_bits) | u32(mark))
      }
    }
  })

  BagIndex { entries, mark_bits, undoing: Effects(undoing) }
}

inline fn bucket_of(key: u32, bucket_count: Int) -> Int { (Int(key) * bucket_count) >> 32 }

// Visits the keys that lead to every mark that's two slips from the name. The name's own key leads
// to all that are closer.
pub inline fn BagIndex.each_two_slip_key(self, skeleton: [u8], key: u32, visit: fn(u32)) {
  visit(key)
  visit(key +% after_second_drop)
  @undoing.each_key(skeleton, key, visit)
}

// Visits each probe's name with every mark that has its key, and now and then with another. Taking
// many probes at once lets their waits for memory overlap.
pub inline fn BagIndex.each_candidate(self, probes: [Probe], visit: fn(u32, u32)) {
  (starts, entries) = (@entries.starts[..], @entries.items[..])
  for probe in probes { starts.prefetch(bucket_of(probe.key, starts.size - 1)) }
  for probe in probes {
    start = starts[bucket_of(probe.key, starts.size - 1)]
    for offset in [0, scan_width / 2, scan_width - 1] { entries.prefetch(start + offset) }
  }

  mark_mask = (u32(1) << @mark_bits) - 1
  for probe in probes {
    (bucket, wanted) = (bucket_of(probe.key, starts.size - 1), probe.key <<% @mark_bits)
    for start in starts[bucket]..starts[bucket + 1] by scan_width {
      row = entries[start..start + scan_width]
      var hits = u64(masks.bitmask_x32(lane => (row[lane] & ~mark_mask) == wanted))
      while hits != 0 {
        visit(probe.name, row[masks.first_set_bit(hits)] & mark_mask)
        hits = masks.clear_first_set_bit(hits)
      }
    }
  }
}
