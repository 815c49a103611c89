// Finds the few marks that a name could be near, by its bag: its skeleton's letters in no order.
//
// A bag's key is the sum of its letters' weights. So a swap leaves the key alone, and any other
// slip adds a constant. The index has each mark's keys after up to one slip, and a second slip is
// undone on the name's side. A name doesn't show what was dropped from it, so the index also has
// the keys after a slip and then a drop.
part proofs/bags

import masks
import cpu/simd
import cpu/simd512
import ./bloom
import ./grouping { Grouped, Sorter }
import ./rows { is_row_of, max_width }
import ./skeletons { Class, ShapeFinder, as_word, class_count, is_outline, no_letter }
import ./slips { Lookalike }
import ./weighing { after_second_drop, contains, is_for_mark, is_for_name, weights }

const entries_per_bucket = 12
const entries_per_filter_word = 8
const scan_width = 16
const lot_size = 512

// A key, and the number of the name or the mark that it's for.
pub data Keyed { owner: u32 = 0, key: u32 = 0 }

pub data Candidate { name: u32, mark: u32 }

// An entry has a mark's number in its low `mark_bits`, and as much of the key as fits above them.
// Most keys that are asked for are absent, so a smaller Bloom filter answers first.
pub type BagIndex {
  filter: List<u64>,
  entries: Grouped<u32>,
  mark_bits: Int where 0 <= it < 32,
  undoing: Effects,
  pub readonly rules: ProofOnly<List<Lookalike>>,
}
  claim are_for_names(@undoing, @rules)

// What some slips add to a key. Those that need two letters are grouped by both. `unlike_pairs`
// finds those whose two letters differ.
type Effects { singles: List<Single>, pairs: Grouped<u32>, unlike_pairs: ShapeFinder }

data Single { needs: Class, addend: u32 }

data Effect { needs: List<Char>, addend: u32 }

// Here and below, a skeleton is padded to a row.
pub simd fn key_of(skeleton: [u8; max_width]) -> u32 {
  claim every word: List<Char> {
    if is_skeleton_of(skeleton, word) { result == weighing.key(word) }
  }

  simd512.enable()
  simd.enable_gathers()
  var sum: u32 = 0
  for start in 0..max_width by 16 {
    invariant every word: List<Char> {
      if is_skeleton_of(skeleton, word) { sum == weighing.key(word[..min(start, word.size)]) }
    }

    if skeleton[start] == no_letter { break }
    part = weigh_16(skeleton, start)
    prove every word: List<Char> {
      if is_skeleton_of(skeleton, word) {
        sum +% part == weighing.key(word[..min(start + 16, word.size)])
      }
    } by {
      weighs_lanes(skeleton, word, start, start + 16)
    }

    sum = sum +% part
  }

  sum
}

inline fn weigh_16(skeleton: [u8; max_width], start: Size) -> u32 {
  require start + 16 <= max_width
  claim result == weight_of_lanes(skeleton, start, start + 16)

  var parts = [u32(0); 16], sum: u32 = 0
  for lane in 0..16 { parts[lane] = skeleton[start + lane] }
  for lane in 0..16 { parts[lane] = weights[parts[lane]] }
  for lane in 0..16 {
    invariant sum == weight_of_lanes(skeleton, start, start + lane)

    sum = sum +% parts[lane]
  }

  sum
}

pub spec fn is_skeleton_of(row: [u8], word: [Char]) -> Bool {
  is_row_of(row, word) and is_outline(word)
}

// Returns whether each class is in the skeleton.
inline fn classes_in(skeleton: [u8; max_width]) -> [Bool; class_count] {
  claim every word: List<Char> {
    if is_skeleton_of(skeleton, word) {
      every letter in word { result[Int(letter)] }
    }
  }

  var present = [false; class_count]
  for start in 0..max_width by 16 {
    if skeleton[start] == no_letter { break }
    for lane in 0..16 {
      invariant every at in 0..start + lane { present[skeleton[at]] }

      present[skeleton[start + lane]] = true
    }
  }

  present
}

fn weigh(letters: [Char]) -> u32 {
  claim result == weighing.key(letters)

  var sum: u32 = 0
  for letter in letters { sum = sum +% weights[Int(letter) % class_count] }

  sum
}

fn turning(from: [Char], to: [Char], extra: u32 = 0) -> Effect {
  claim result.needs == from and result.addend == weighing.key(to) -% weighing.key(from) +% extra

  Effect { needs: from, addend: weigh(to) -% weigh(from) +% extra }
}

fn Effects.new(effects: [Effect]) -> Effects {
  claim every effect in effects { result.has(effect.needs, effect.addend) }

  var singles = List<Single>(), unlike_pairs = List<List<Char>>(), pairs = List<(Size, u32)>()
  distinct = Set.of(effects).keys()
  for at, effect in distinct {
    invariant every done in 0..at { is_sorted_into(distinct[done], singles, pairs, unlike_pairs) }

    first = Int(effect.needs[0])
    if effect.needs is [_, second] {
      if first != Int(second) { unlike_pairs.push(effect.needs) }
      pairs.push((first * class_count + Int(second), effect.addend))
    } else {
      singles.push(Single { needs: Class(first), addend: effect.addend })
    }
  }

  grouped = grouping.of_pairs(pairs, class_count * class_count)
  Effects { singles, pairs: grouped, unlike_pairs: ShapeFinder(unlike_pairs) }
}

// Adds the keys that the slips lead to from this skeleton.
simd fn Effects.add_keys(self, skeleton: [u8; max_width], from: Keyed, edit out: List<Keyed>) {
  claim (old out).is_prefix_of(out)
  claim every word: List<Char> {
    if is_skeleton_of(skeleton, word) { @have_added(word, from, out) }
  }

  simd512.enable()
  @add_pair_keys(skeleton, from, edit out)
  present = classes_in(skeleton)
  @add_single_keys(present, from, edit out)
}

inline fn Effects.add_pair_keys(
  self,
  skeleton: [u8; max_width],
  from: Keyed,
  edit out: List<Keyed>,
) {
  claim (old out).is_prefix_of(out)
  claim every at in 0..max_width {
    if @is_pair_at(skeleton, at) { @has_added(skeleton, at, from, out) }
  }

  doubled = ~rows.shifted_differences(skeleton, skeleton, 1)
  var lanes = (doubled | @unlike_pairs.find(skeleton)) & ~lanes_with(skeleton, no_letter)
  while lanes != 0 {
    invariant every at in 0..max_width {
      if @is_pair_at(skeleton, at) { has_bit(lanes, at) or @has_added(skeleton, at, from, out) }
    }

    at = masks.first_set_bit(lanes)
    add_each(@pairs.group(Int(skeleton[at]) * class_count + skeleton[at + 1]), from, edit out)

    // The same two letters further on would give the same keys.
    lanes &= ~(lanes_with(skeleton, skeleton[at]) & (lanes_with(skeleton, skeleton[at + 1]) >> 1))
  }
}

inline fn add_each(addends: [u32], from: Keyed, edit out: List<Keyed>) {
  claim (old out).is_prefix_of(out) and every addend in addends { out.has(from.plus(addend)) }

  for addend in addends { out.push(from.plus(addend)) }
}

// Every key is stored and only some are counted, since a branch here would be a coin toss.
inline fn Effects.add_single_keys(
  self,
  present: [Bool; class_count],
  from: Keyed,
  edit out: List<Keyed>,
) {
  claim (old out).is_prefix_of(out)
  claim every single in @singles {
    if present[single.needs] { out.has(from.plus(single.addend)) }
  }

  var count = out.size
  out.grow_by(@singles.size, Keyed {})
  for single in @singles {
    out[count] = from.plus(single.addend)
    count += Int(present[single.needs])
  }

  out.truncate(count)
}

inline fn lanes_with(skeleton: [u8; max_width], class: u8) -> u64 {
  claim every lane in 0..max_width { has_bit(result, lane) == (skeleton[lane] == class) }

  masks.bitmask_x64(lane => skeleton[lane] == class)
}

inline fn Keyed.plus(self, addend: u32) -> Keyed { Keyed { owner: @owner, key: @key +% addend } }

// Adds the key after each way to drop two letters.
inline fn add_keys_less_two(skeleton: [u8], key: u32, edit out: List<u32>) {
  claim (old out).is_prefix_of(out) and has_less_two(out, skeleton, skeleton.size, key)

  var distinct = [u32(0); class_count], count: Size = 0
  var once = [false; class_count], twice = [false; class_count]
  for at, class in skeleton {
    // Each two of the letters so far have been taken from the key.
    invariant (old out).is_prefix_of(out)
      and has_less_two(out, skeleton, at, key)
      and count <= class_count
    invariant every other in 0..class_count {
      once[other] == skeleton[..at].has(u8(other))
        and (not once[other] or distinct[..count].has(weights[other]))
        and (not twice[other] or out.has(key -% weights[other] -% weights[other]))
    }

    // That's why a class that has been seen needs no more keys with the others.
    invariant every one in 0..class_count {
      every other in 0..class_count {
        if one != other and once[one] and once[other] {
          out.has(key -% weights[one] -% weights[other])
        }
      }
    }

    weight = weights[class]
    if not once[class] {
      add_less_each(distinct[..count], key -% weight, edit out)
      distinct[count] = weight
      count += 1
    } else if not twice[class] {
      out.push(key -% weight -% weight)
    }

    twice[class] = once[class]
    once[class] = true
  }
}

inline fn add_less_each(others: [u32], key: u32, edit out: List<u32>) {
  claim (old out).is_prefix_of(out) and every other in others { out.has(key -% other) }

  for other in others { out.push(key -% other) }
}

pub fn BagIndex.new(marks: [List<u8>], rules: [Lookalike]) -> BagIndex {
  claim result.rules == rules
  claim every number, mark in marks { result.knows(number, as_word(mark)) }

  all = MarkKeys(marks, effects_on_marks(marks, rules), proof_only(rules))
  mark_bits = marks.size.bit_width()
  index = BagIndex {
    filter: make_filter(all.keys),
    entries: make_entries(all, mark_bits),
    mark_bits,
    undoing: effects_on_names(rules),
    rules: proof_only(rules),
  }

  index
}

// True if all of the mark's keys lead to it.
pub spec fn BagIndex.knows(self, number: Int, mark: [Char]) -> Bool {
  0 <= number < 1 << 32 and every key: u32 {
    if is_outline(mark) and is_for_mark(key, mark, @rules) { @has(key, u32(number)) }
  }
}

fn effects_on_marks(marks: [List<u8>], rules: [Lookalike]) -> Effects {
  claim every mark in marks { are_for_mark(result, as_word(mark), rules) }

  letters = letters_in(marks)

  // A drop of any letter but the rule's could have come first, and then the name's side undoes it.
  Effects(
    letters.map(letter => turning([letter], []))
      + letters.map(letter => turning([letter], [letter, letter]))
      + rules.map(rule => turning(rule.from, rule.to))
      + rules.map(rule => turning(rule.from, rule.to[1..], after_second_drop))
      + rules.map(rule => turning(rule.from, rule.to[..rule.to.size - 1], after_second_drop))
  )
}

fn letters_in(marks: [List<u8>]) -> List<Char> {
  claim every mark in marks {
    every class in mark { class == no_letter or result.has(Char(class)) }
  }

  var used = [false; class_count], letters = List<Char>()
  for number, mark in marks {
    invariant every done in 0..number {
      every class in marks[done] { used[class] }
    }

    for class in mark { used[class] = true }
  }

  for class in 1..class_count {
    invariant every done in 1..class {
      if used[done] { letters.has(Char(u8(done))) }
    }

    if used[class] { letters.push(Char(u8(class))) }
  }

  letters
}

fn effects_on_names(rules: [Lookalike]) -> Effects {
  claim are_for_names(result, rules)

  letters = List.filled_by(class_count, class => Char(u8(class)))
  Effects(
    letters.map(letter => turning([letter, letter], [letter]))
      + rules.map(rule => turning(rule.to, rule.from))
  )
}

// The keys of the marks, end to end, and where each mark's start. The last start is the end.
type MarkKeys { keys: List<u32> = [], starts: List<Size> = [0] }
  claim @starts.size > 0 and @starts[0] == 0 and @starts[@starts.size - 1] == @keys.size
  claim every mark in 1..@starts.size { @starts[mark - 1] <= @starts[mark] <= @keys.size }

spec fn MarkKeys.has(self, mark: Int, key: u32) -> Bool {
  0 <= mark < @starts.size - 1 and any at in @starts[mark]..@starts[mark + 1] { @keys[at] == key }
}

fn MarkKeys.new(marks: [List<u8>], making: Effects, rules: ProofOnly<List<Lookalike>>) -> MarkKeys {
  proved require every mark in marks { are_for_mark(making, as_word(mark), rules) }
  claim result.starts.size == marks.size + 1
  claim every number, mark in marks {
    every key: u32 {
      if is_outline(as_word(mark)) and is_for_mark(key, as_word(mark), rules) {
        result.has(number, key)
      }
    }
  }

  var keys = List<u32>(), starts: List<Size> = [0], made = List<Keyed>(), own_keys = List<u32>()
  for number, skeleton in marks {
    invariant starts.size == number + 1 and starts[0] == 0 and starts[number] == keys.size
    invariant every done in 0..number {
      starts[done] <= starts[done + 1] <= keys.size
        and are_keys_of(keys[starts[done]..starts[done + 1]], as_word(marks[done]), rules)
    }

    making.find_keys(skeleton, rules, edit made, edit own_keys)
    keys.extend(own_keys)
    starts.push(keys.size)
  }

  MarkKeys { keys, starts }
}

// Sets `keys` to a mark's. `made` is room to work in.
inline fn Effects.find_keys(
  self,
  skeleton: [u8],
  rules: ProofOnly<List<Lookalike>>,
  edit made: List<Keyed>,
  edit keys: List<u32>,
) {
  proved require are_for_mark(self, as_word(skeleton), rules)
  claim are_keys_of(keys, as_word(skeleton), rules)

  var row = [u8(no_letter); max_width]
  row[..skeleton.size].copy_from(skeleton)
  spec mark = as_word(skeleton)
  prove if is_outline(mark) { is_skeleton_of(row, mark) }
  own = Keyed { key: key_of(row) }
  made.clear()
  made.push(own)
  @add_keys(row, own, edit made)
  keys.clear()
  for one in made { keys.push(one.key) }
  add_keys_less_two(skeleton, own.key +% after_second_drop, edit keys)
  proof if is_outline(mark) { has_mark_keys(self, skeleton, rules, own, made, keys) }
}

fn make_entries(all: MarkKeys, mark_bits: Int) -> Grouped<u32> {
  require 0 <= mark_bits < 32
  claim every mark in 0..all.starts.size - 1 {
    every at in all.starts[mark]..all.starts[mark + 1] {
      result.has(
        bucket(all.keys[at], result.starts.size - 1),
        entry_for(all.keys[at], u32.wrap(mark), mark_bits),
      )
    }
  }

  bucket_count = Size(u32(all.keys.size / entries_per_bucket + 1))
  spec buckets = all.keys.map(key => bucket(key, bucket_count))
  var sorter = Sorter.new(
    proof_only(buckets),
    all.keys.size,
    at => bucket_of(all.keys[at], bucket_count),
    bucket_count,
    u32(0),
    scan_width,
  )
  for mark in 0..all.starts.size - 1 {
    invariant sorter.placed.size == all.starts[mark]
    invariant every done in 0..mark {
      all.starts[done + 1] <= sorter.placed.size
        and are_entries(sorter.placed, all, done, all.starts[done + 1], mark_bits)
    }

    for at in all.starts[mark]..all.starts[mark + 1] {
      invariant sorter.placed.size == at and are_entries(sorter.placed, all, mark, at, mark_bits)

      key = all.keys[at]
      sorter.place(bucket_of(key, bucket_count), entry_for(key, u32(mark), mark_bits))
    }
  }

  sorter.finish()
}

inline fn entry_for(key: u32, mark: u32, mark_bits: Int) -> u32 {
  require 0 <= mark_bits < 32

  (key <<% mark_bits) | mark
}

fn make_filter(keys: [u32]) -> List<u64> {
  claim every key in keys { bloom.has(result, key) }

  var words = List.filled(keys.size / entries_per_filter_word + 1, u64(0))
  for key in keys { bloom.add(edit words, key) }

  words
}

inline fn bucket_of(key: u32, bucket_count: Size) -> Size {
  require bucket_count < 1 << 32
  claim result == bucket(key, bucket_count)

  Int((u64(key) * u64(bucket_count)) >> 32)
}

// True if the index leads from the key to the mark.
pub spec fn BagIndex.has(self, key: u32, mark: u32) -> Bool {
  mark >> @mark_bits == 0
    and bloom.has(@filter, key)
    and @entries.has(bucket(key, @entries.starts.size - 1), entry_for(key, mark, @mark_bits))
}

// Adds the keys that lead to every mark that's two slips from a name. Its own key leads to all that
// are closer.
pub inline fn BagIndex.add_two_slip_keys(
  self,
  skeleton: [u8; max_width],
  own: Keyed,
  edit out: List<Keyed>,
) {
  claim (old out).is_prefix_of(out)
  claim every name: List<Char> {
    if is_skeleton_of(skeleton, name) and own.key == weighing.key(name) {
      @has_keys_for(name, own.owner, out)
    }
  }

  out.push(own)
  out.push(own.plus(after_second_drop))
  @undoing.add_keys(skeleton, own, edit out)
  prove every name: List<Char> {
    if is_skeleton_of(skeleton, name) and own.key == weighing.key(name) {
      @has_keys_for(name, own.owner, out)
    }
  } by {
    has_name_keys(self, name, own, out)
  }
}

pub spec fn BagIndex.has_keys_for(self, name: [Char], owner: u32, keys: [Keyed]) -> Bool {
  every key: u32 {
    if is_for_name(key, name, @rules) { keys.has(Keyed { owner, key }) }
  }
}

// Drops most of the keys that no mark has, and starts to fetch the entries for the rest. Taking
// many keys at once lets their waits for memory overlap.
pub simd fn BagIndex.sift(self, take wanted: List<Keyed>) -> List<Keyed> {
  claim every one in old wanted {
    if any mark: u32 { @has(one.key, mark) } { result.has(one) }
  }

  simd512.enable()
  @drop_absent(edit wanted)
  (starts, entries) = (@entries.starts[..], @entries.items[..])
  for one in wanted { starts.prefetch(bucket_of(one.key, starts.size - 1)) }
  for one in wanted {
    start: Int = starts[bucket_of(one.key, starts.size - 1)]
    for offset in [0, scan_width, 2 * scan_width - 1] { entries.prefetch(start + offset) }
  }

  wanted
}

// Pairs the names of the first keys with every mark that has the key, and now and then with
// another. Returns the pairs, and how many keys were used. That's few, since a name may have
// thousands if the marks are anagrams of each other, but a name's keys are never split up.
pub simd fn BagIndex.first_lot(self, wanted: [Keyed]) -> (List<Candidate>, Size) {
  claim result.1 <= wanted.size
  claim every at in 0..result.1 { @is_paired(wanted[at], result.0) }

  simd512.enable()
  var found = List<Candidate>()
  for at, one in wanted {
    if found.size >= lot_size and found[found.size - 1].name != one.owner { return (found, at) }
    @add_marks(one, edit found)
  }

  (found, wanted.size)
}

pub spec fn BagIndex.is_paired(self, one: Keyed, lot: [Candidate]) -> Bool {
  every mark: u32 {
    if @has(one.key, mark) { lot.has(Candidate { name: one.owner, mark }) }
  }
}

inline fn BagIndex.add_marks(self, one: Keyed, edit found: List<Candidate>) {
  claim (old found).is_prefix_of(found) and @is_paired(one, found)

  (starts, entries) = (@entries.starts[..], @entries.items[..])
  (number, high_bits) = (bucket_of(one.key, starts.size - 1), one.key <<% @mark_bits)
  mark_mask = (u32(1) << @mark_bits) - 1
  for start in starts[number]..starts[number + 1] by scan_width {
    invariant every at in starts[number]..min(Int(start), starts[number + 1]) {
      @is_taken(at, one, found)
    }

    row = entries[start..start + scan_width]
    var hits = u64(masks.bitmask_x16(lane => (row[lane] & ~mark_mask) == high_bits))
    while hits != 0 {
      invariant every at in starts[number]..Int(start) + scan_width {
        has_bit(hits, at - start) or @is_taken(at, one, found)
      }

      found.push(Candidate { name: one.owner, mark: row[masks.first_set_bit(hits)] & mark_mask })
      hits = masks.clear_first_set_bit(hits)
    }
  }

  prove every mark: u32 {
    if mark >> @mark_bits == 0 {
      (entry_for(one.key, mark, @mark_bits) & mark_mask) == mark
        and (entry_for(one.key, mark, @mark_bits) & ~mark_mask) == high_bits
    }
  }
}

simd fn BagIndex.drop_absent(self, edit wanted: List<Keyed>) {
  claim every one in old wanted {
    if bloom.has(@filter, one.key) { wanted.has(one) }
  }

  simd512.enable()
  simd.enable_gathers()
  size = wanted.size
  wanted.grow_by(8, Keyed {})

  var missing_bits = List<u64>()
  missing_bits.reserve(wanted.size)
  for start in 0..size by 8 {
    invariant every at in 0..min(start, size) {
      if bloom.has(@filter, wanted[at].key) { missing_bits[at] == 0 }
    }

    missing_bits.extend(@missing_bits(wanted[start..start + 8]))
  }

  var count: Size = 0
  for at in 0..size {
    invariant every done in 0..at {
      if missing_bits[done] == 0 { wanted[..count].has((old wanted)[done]) }
    }

    wanted[count] = wanted[at]
    count += Int(missing_bits[at] == 0)
  }

  wanted.truncate(count)
}

// Returns the bits of eight keys that the filter lacks.
inline fn BagIndex.missing_bits(self, eight: [Keyed]) -> [u64; 8] {
  require eight.size == 8
  claim every lane in 0..8 {
    if bloom.has(@filter, eight[lane].key) { result[lane] == 0 }
  }

  var hashes = [u64(0); 8], words = [u64(0); 8]
  word_count = u64(u32(@filter.size))
  for lane in 0..8 { hashes[lane] = bloom.hash_of(eight[lane].key) }
  for lane in 0..8 { words[lane] = bloom.slot_of(hashes[lane], 0, word_count) }
  for lane in 0..8 { words[lane] = @filter[Int(words[lane])] }
  for lane in 0..8 { words[lane] = bloom.bits_of(hashes[lane]) & ~words[lane] }
  words
}
