// Reads lines of names, and keeps the few that the filter of heads lets through. Most lines are
// simple: short and plain ASCII, with an ending that's allowed, so that only their case needs
// folding. Those take a few vector instructions each. The rest go to `names.parse`, which defines
// what every line means.
part proofs/scanning

import masks
import cpu/simd
import cpu/simd512
import ./batch { Batch, Entry }
import ./heads { HeadFilter, head_size }
import ./lines
import ./names
import ./punycode
import ./rows { max_width }
import ./skeletons { Alphabet, Class, no_letter }

const block_size = 64
const look_ahead = 2 * block_size + head_size  // The lines in a block are read this far from it.
const ending_reach = 8  // From its first dot, ".com.au." reaches this far to the end of its line.

// A block's first few line feeds are handled whether or not it has them, which beats a branch.
const usual_lines_per_block = 5
const fetches_per_block = 4

const lines_per_run = 256
const run_capacity = lines_per_run + 2 * block_size

// A batch starts with room for this much.
const usual_entries = 512
const usual_letters = 16

const simple_bytes = "abcdefghijklmnopqrstuvwxyz0123456789-"
const lower_case_bit: u8 = 0x20

// With `keeps_all`, a name that the filter turns away is still kept, and is marked as ruled out.
pub type Scanner {
  pub readonly alphabet: Alphabet,
  pub readonly filter: HeadFilter,
  classes: [Class; 64],
  keeps_all: Bool,
}
  claim @classes[' '] == no_letter and @classes['.'] == no_letter

// Some lines in a row: where each starts, and its first bytes, or zeros if it isn't simple.
type Run {
  count: Size = 0,
  starts: [Size; run_capacity] = [0; run_capacity],
  heads: [u64; run_capacity] = [0; run_capacity],
}

spec fn Run.is_in(self, text: [u8]) -> Bool {
  @count < run_capacity
    and (every at in 0..=@count {
      lines.is_start(text, @starts[at], lines.number_at(text, @starts[0]) + at)
    })
    and every at in 0..@count {
      @heads[at] == 0
        or names.is_simple_line(lines.line_at(text, @starts[at]))
          and has_le64(text, @starts[at], @heads[at])
    }
}

// Where a run's heads are in the filter. A line has no bits, and so always gets through, if it
// isn't simple, has no label, or begins with xn-- or www.
type Spots {
  slots: [Int; run_capacity] = [0; run_capacity],
  bits: [u64; run_capacity] = [0; run_capacity],
}

pub fn Scanner.new(take alphabet: Alphabet, take filter: HeadFilter, keeps_all: Bool) -> Scanner {
  claim identical(result.alphabet, old alphabet) and identical(result.filter, old filter)

  var classes = [no_letter; 64]
  for byte in simple_bytes.bytes { classes[class_index(byte)] = alphabet.class_of(Char(byte)) }
  Scanner { alphabet, filter, classes, keeps_all }
}

// Folds the bytes of simple lines into six bits, so that one shuffle finds their classes.
inline fn class_index(byte: u8) -> u8 {
  if byte >= 64 { byte % 32 } else { max(byte, 32) }
}

pub fn Scanner.scan(self, text: [u8], lines_before: Int) -> Batch {
  // A line that couldn't be checked is never passed over in silence.
  claim accounts_up_to(result, text, text.size, lines_before)
  claim result.line_count == lines.count(text)

  var found = Batch {}
  found.entries.reserve(usual_entries)
  found.letters.reserve(usual_entries * usual_letters)
  var start = @scan_runs(text, lines_before, edit found)
  while start < text.size {
    invariant accounts_up_to(found, text, start, lines_before)
    invariant if start <= text.size {
      lines.is_start(text, start, found.line_count)
    } else {
      found.line_count == lines.count(text)
    }

    line = text[start..].cut('\n').0
    proof lines.numbers_rise(text, start, start + line.size)
    found.line_count += 1
    @add_line(edit found, line, lines_before + found.line_count)
    start += line.size + 1
  }

  for edit entry in found.entries { entry.is_ruled_out = not @filter.may_have(entry.head()) }
  found
}

// True if the batch accounts for each line that starts before `end`.
pub spec fn accounts_up_to(found: Batch, text: [u8], end: Int, lines_before: Int) -> Bool {
  every start in 0..min(end, text.size) {
    if start == 0 or text[start - 1] == '\n' {
      found.accounts_for(
        lines.line_at(text, start),
        lines_before + lines.number_at(text, start) + 1,
      )
    }
  }
}

// Reads all but the last few lines, and returns where those begin. It finds each run's lines while
// the filter's words for the run before are on their way from memory.
fn Scanner.scan_runs(self, text: [u8], lines_before: Int, edit found: Batch) -> Size {
  from text
  proved require found.line_count == 0
  claim lines.is_start(text, result, found.line_count)
  claim accounts_up_to(found, text, result, lines_before)

  var runs = [Run {}, Run {}], spots = Spots {}, turn = 0
  @find_lines(text, 0, spots, edit runs[0])
  while runs[turn].count > 0 {
    invariant 0 <= turn <= 1
      and runs[turn].is_in(text)
      and runs[turn].count <= lines_per_run + block_size
    invariant lines.is_start(text, runs[turn].starts[0], found.line_count)
    invariant accounts_up_to(found, text, runs[turn].starts[0], lines_before)

    spec before = found
    @find_spots(runs[turn], edit spots)
    @find_lines(text, runs[turn].starts[runs[turn].count], spots, edit runs[1 - turn])
    @add_suspects(edit found, text, runs[turn], spots, lines_before + found.line_count)
    found.line_count += runs[turn].count
    proof accounts_for_run(found, before, text, runs[turn], lines_before)
    turn = 1 - turn
  }

  runs[turn].starts[0]
}

// Adds the run's lines that the filter lets through.
inline fn Scanner.add_suspects(
  self,
  edit found: Batch,
  text: [u8],
  run: Run,
  spots: Spots,
  lines_before: Int,
) {
  from text
  proved require run.is_in(text) and spots.suit(run)
  claim found.extends(old found)
  claim every number in 0..run.count { run.is_settled(number, found, text, lines_before) }

  suspects = @find_suspects(spots, run.count)
  prove every number in 0..run.count {
    if not is_suspect(suspects, number) { run.is_settled(number, found, text, lines_before) }
  } by {
    head_shows_kind(text, run, number)
  }

  for group in 0..run.count.ceil_div(64) {
    invariant every number in 0..run.count {
      if number < 64 * group or not is_suspect(suspects, number) {
        run.is_settled(number, found, text, lines_before)
      }
    }

    var left = suspects[group]
    while left != 0 {
      invariant every number in 0..run.count {
        is_done = number < 64 * group + 64 and not has_bit(left, number - 64 * group)
        if is_done or not is_suspect(suspects, number) {
          run.is_settled(number, found, text, lines_before)
        }
      }

      spec before = found
      number = 64 * group + masks.first_set_bit(left)
      if number < run.count {
        @add_suspect(edit found, text, run, spots, number, lines_before)
      }

      proof stays_settled(run, found, before, text, lines_before)
      left = masks.clear_first_set_bit(left)
    }
  }
}

inline fn Scanner.add_suspect(
  self,
  edit found: Batch,
  text: [u8],
  run: Run,
  spots: Spots,
  number: Size,
  lines_before: Int,
) {
  from text
  proved require run.is_in(text) and spots.suit(run) and number < run.count
  claim found.extends(old found) and run.is_settled(number, found, text, lines_before)

  (start, line_number) = (run.starts[number], lines_before + number + 1)
  proof lines.line_between(text, start, run.starts[number + 1], lines.number_at(text, start))
  proof head_shows_kind(text, run, number)
  if spots.bits[number] != 0 {
    return @add_simple_line(edit found, text[start..], line_number)
  }

  is_encoded = prefix_of(run.heads[number]) == encoded_prefix
  if is_encoded and @add_encoded_line(edit found, text[start..], line_number) { return }
  @add_line(edit found, text[start..run.starts[number + 1] - 1], line_number)
}

// Finds about `lines_per_run` whole lines. `starts` also gets the start of the line after them.
// Meanwhile it starts fetching the filter's words for `wanted`, a few with each block.
simd fn Scanner.find_lines(self, text: [u8], start: Size, wanted: Spots, edit run: Run) {
  proved require lines.is_start(text, start, lines.number_at(text, start))
  claim run.count <= lines_per_run + block_size and run.starts[0] == start and run.is_in(text)

  simd512.enable()
  var count: Size = 0, base = start, unfinished = 0, is_after_dot = false
  (run.starts[0], run.heads[0]) = (start, text[start..].first_items(head_size).load_le64_padded())
  words = @filter.words[..]
  while count < lines_per_run and base + look_ahead <= text.size {
    invariant start <= base <= text.size
      and count <= lines_per_run + block_size
      and run.starts[0] == start
    invariant run.has_reached(text, count, base, unfinished)
    invariant is_after_dot == follows_dot(text, base)

    for ahead in 0..fetches_per_block { words.prefetch(wanted.slots[count + ahead]) }
    spec before = run
    block = text[base..base + look_ahead]
    row = rows.load<block_size>(block)
    feeds = masks.bitmask_x64(lane => row[lane] == '\n')
    odd = odd_lanes(block, row, feeds) | extra_dots(text, base, feeds, edit is_after_dot)
    run.note_lines(count, block, base, feeds)
    spec noted = run

    // A line isn't simple if it overflows a row, or has an odd byte or an extra dot.
    if unfinished + masks.first_set_bit(feeds) >= max_width { run.heads[count] = 0 }
    spec measured = run
    run.note_odd_bytes(count, feeds, odd)
    proof block_is_read(text, base, count, unfinished, feeds, odd, before, noted, measured, run)
    unfinished = feeds.leading_zeros()
    count += feeds.count_ones()
    base += block_size
  }

  proof lines_are_read(text, run, count, base, unfinished)
  run.count = count
}

// Returns a bit for each byte that a simple line can't have. It can have the CR of a CR LF.
inline fn odd_lanes(block: [u8], row: [u8; block_size], feeds: u64) -> u64 {
  proved require block.size == look_ahead and row[..] == block[..block_size]
  proved require every lane in 0..block_size { has_bit(feeds, lane) == (block[lane] == '\n') }
  claim every lane in 0..block_size { has_bit(result, lane) == is_odd(block, lane) }

  odd = ~(feeds | masks.bitmask_x64(lane => is_simple(row[lane])))
  if odd == 0 { return 0 }
  odd & ~masks.bitmask_x64(lane => (row[lane] == '\r') & (block[lane + 1] == '\n'))
}

// Returns a bit for each of a block's dots that's before another, or that counts and isn't its
// line's first to do so. A line with no such dot has an ending that's allowed.
inline fn extra_dots(text: [u8], base: Size, feeds: u64, edit is_after_dot: Bool) -> u64 {
  proved require base + look_ahead <= text.size and is_after_dot == follows_dot(text, base)
  proved require every lane in 0..block_size { has_bit(feeds, lane) == (text[base + lane] == '\n') }
  claim every lane in 0..block_size { has_bit(result, lane) == is_extra_dot(text, base + lane) }
  claim is_after_dot == follows_dot(text, base + block_size) and (result & feeds) == 0

  doubled = masks.bitmask_x64(lane => (text[base + lane] == '.') & (text[base + lane + 1] == '.'))
  (early, late) = (counted_dots(text, base), counted_dots(text, base + ending_reach))
  counted = (early & ((1 << ending_reach) - 1)) | (late <<% ending_reach)
  prove every lane in 0..block_size { has_bit(counted, lane) == dot_counts(text, base + lane) }
  after_dots = spread_to_feeds(counted, feeds, edit is_after_dot)
  proof spread_follows_dots(text, base, counted, feeds, after_dots)
  doubled | (counted & after_dots)
}

// Returns a bit for each dot that counts, which is any that doesn't end its line or begin an ending
// like .co.uk. That depends on the bytes after it, so the last few lanes can't be trusted.
inline fn counted_dots(text: [u8], base: Size) -> u64 {
  proved require base + block_size <= text.size
  claim every lane in 0..block_size - ending_reach {
    has_bit(result, lane) == dot_counts(text, base + lane)
  }

  row = rows.load<block_size>(text[base..])
  dots = masks.bitmask_x64(lane => row[lane] == '.')
  letters = masks.bitmask_x64(lane => (row[lane] | lower_case_bit) is 'a'..='z')
  line_ends = masks.bitmask_x64(lane => row[lane] <= '\r')

  name_ends = line_ends | (dots & (line_ends >> 1))
  before_letters = dots & (letters >> 1) & (letters >> 2)
  countries = before_letters & (name_ends >> 3)
  two_parts = before_letters & ((countries >> 3) | ((letters >> 3) & (countries >> 4)))
  dots & ~(name_ends | two_parts)
}

// Returns a bit for each lane that comes after one of these dots, up to its line's feed. `carry`
// passes that on from one block to the next.
inline fn spread_to_feeds(dots: u64, feeds: u64, edit carry: Bool) -> u64 {
  proved require (dots & feeds) == 0
  claim result == (((result | dots) & ~feeds) <<% 1) | u64(old carry)
  claim carry == has_bit((result | dots) & ~feeds, block_size - 1)

  // In this sum, a dot starts a carry that only a line feed can stop.
  spread = (~feeds +% dots +% u64(carry)) ^ ~feeds ^ dots
  carry = ((spread | dots) & ~feeds) >> (block_size - 1) == 1
  spread
}

// Notes the line after each of a block's line feeds. Those lines follow the one numbered `last`.
inline fn Run.note_lines(edit self, last: Size, block: [u8], base: Size, feeds: u64) {
  proved require last < lines_per_run and block.size == look_ahead
  claim @has_noted(old self, last, block, base, feeds, feeds.count_ones())

  var left = feeds
  for ahead in 1..=usual_lines_per_block {
    invariant is_left(left, feeds, ahead - 1)
      and @has_noted(old self, last, block, base, feeds, ahead - 1)

    proof takes_next(left, feeds, ahead - 1)
    @note_line(last + ahead, block, base, edit left)
  }

  for ahead in usual_lines_per_block + 1..=feeds.count_ones() {
    invariant is_left(left, feeds, ahead - 1)
      and @has_noted(old self, last, block, base, feeds, ahead - 1)

    proof takes_next(left, feeds, ahead - 1)
    @note_line(last + ahead, block, base, edit left)
  }
}

// Clears the head of each line that has an odd byte in this block.
inline fn Run.note_odd_bytes(edit self, first: Size, feeds: u64, odd: u64) {
  proved require first < lines_per_run and (feeds & odd) == 0
  claim @only_clears(old self)
  claim every lane in 0..block_size {
    if has_bit(odd, lane) { @heads[first + rank(feeds, lane)] == 0 }
  }

  var left = odd
  while left != 0 {
    invariant @only_clears(old self) and (feeds & left) == 0
    invariant every lane in 0..block_size {
      if has_bit(odd, lane) and not has_bit(left, lane) { @heads[first + rank(feeds, lane)] == 0 }
    }

    prove (feeds & (left ^ (left - 1))) == below(feeds, masks.first_set_bit(left))
    @heads[first + (feeds & (left ^ (left - 1))).count_ones()] = 0
    left = masks.clear_first_set_bit(left)
  }
}

inline fn is_simple(byte: u8) -> Bool {
  claim result == (byte is 'a'..='z' | 'A'..='Z' | '0'..='9' | '-' | '.')

  ((byte | lower_case_bit) is 'a'..='z') | (byte is '0'..='9') | (byte is '-'..='.')
}

// Notes the line that follows the first of the line feeds, and removes that one.
inline fn Run.note_line(edit self, number: Size, block: [u8], base: Size, edit feeds: u64) {
  require number < run_capacity, block.size == look_ahead, base <= (1 << 56) - look_ahead

  offset = masks.first_set_bit(feeds) + 1
  (@starts[number], @heads[number]) = (base + offset, block.load_le64(offset))
  feeds = masks.clear_first_set_bit(feeds)
}

simd fn Scanner.find_spots(self, run: Run, edit spots: Spots) {
  require run.count <= lines_per_run + block_size
  claim spots.suit(run)

  simd512.enable()
  simd.enable_gathers()
  for first in 0..run.count by 8 {
    eight = @skeleton_heads(run, first)
    (slots, bits) = @filter.spots(eight)
    for lane in 0..8 { spots.slots[first + lane] = slots[lane] }
    for lane in 0..8 {
      spots.bits[first + lane] = if is_special(run.heads[first + lane], eight[lane]) {
        0
      } else {
        bits[lane]
      }
    }
  }
}

// Returns the classes of the first bytes of eight lines.
inline fn Scanner.skeleton_heads(self, run: Run, first: Size) -> [u64; 8] {
  claim every lane in 0..8 {
    u8.wrap(result[lane]) == @classes[class_index(u8.wrap(run.heads.get(first + lane) else 0))]
  }

  var bytes = [u8(0); 64], eight = [u64(0); 8]
  for lane in 0..8 {
    invariant every done in 0..lane {
      bytes[done * head_size] == u8.wrap(run.heads.get(first + done) else 0)
    }

    bytes.store_le64(lane * head_size, run.heads[first + lane])
  }

  skeletons = classes_of(bytes, @classes)
  for lane in 0..8 { eight[lane] = skeletons.load_le64(lane * head_size) }
  eight
}

inline fn is_special(head: u64, skeleton: u64) -> Bool {
  prefix = prefix_of(head)
  (prefix == encoded_prefix) | (prefix == host_prefix) | (u8.wrap(skeleton) == no_letter)
}

// Returns the first four bytes of a simple line, with any letters in lower case.
inline fn prefix_of(head: u64) -> u64 { (head | ((head & 0x4040_4040) >> 1)) & 0xffff_ffff }

const prefix_size = 4
const encoded_prefix = "xn--".bytes.load_le64_padded()
const host_prefix = "www.".bytes.load_le64_padded()

// This has no branch that waits for the filter, so that many of its words are fetched at once.
simd fn Scanner.find_suspects(self, spots: Spots, count: Size) -> [u64; run_capacity / 64] {
  require count <= lines_per_run + block_size
  claim every number in 0..count {
    if spots.bits[number] == 0 { is_suspect(result, number) }
  }

  simd512.enable()
  simd.enable_gathers()
  if @keeps_all { return [~u64(0); run_capacity / 64] }
  var suspects = [u64(0); run_capacity / 64]
  for first in 0..count by 16 {
    invariant every number in 0..min(first, count) {
      if spots.bits[number] == 0 { is_suspect(suspects, number) }
    }

    var slots = [0; 16], words = [u64(0); 16]
    for lane in 0..16 { slots[lane] = spots.slots[first + lane] }
    for lane in 0..16 { words[lane] = @filter.words[slots[lane]] }
    found = masks.bitmask_x16(lane => (spots.bits[first + lane] & ~words[lane]) == 0)
    suspects[first / 64] |= u64(found) << (first % 64)
  }

  suspects
}

fn Scanner.add_line(self, edit found: Batch, line: [u8], line_number: Int) {
  from line
  claim found.extends(old found) and found.accounts_for(line, line_number)

  found.add_line(line, line_number, @alphabet)
  @prefetch_last(found)
}

inline fn Scanner.prefetch_last(self, found: Batch) {
  if found.entries.last() is some(entry) { @filter.words.prefetch(@filter.spot(entry.head()).slot) }
}

// The part of a simple line before its ending, in lower case, and the whole of it as it's written.
data SimpleLine { row: [u8; max_width], size: Size, written: [u8] }

inline fn read_simple_line(text: [u8]) -> SimpleLine {
  var row = rows.load<max_width>(text)
  line_ends = masks.bitmask_x64(lane => row[lane] <= '\r')
  size = masks.first_set_bit(line_ends | masks.bitmask_x64(lane => row[lane] == '.'))
  for lane in 0..max_width { row[lane] |= lower_case_bit }
  SimpleLine { row: rows.cut_to(row, size), size, written: text[..masks.first_set_bit(line_ends)] }
}

inline fn classes_of(row: [u8; max_width], classes: [Class; 64]) -> [u8; max_width] {
  claim every lane in 0..max_width { result[lane] == classes[class_index(row[lane])] }

  var skeleton = [u8(0); max_width]
  for lane in 0..max_width { skeleton[lane] = classes[class_index(row[lane])] }
  skeleton
}

inline fn Scanner.add_row(self, edit found: Batch, take line: SimpleLine, line_number: Int) {
  from line

  (row, size, start) = (line.row, line.size, found.letters.size)
  found.add_ascii(row, size)
  skeleton = classes_of(row, @classes)
  found.entries.push(Entry { row, skeleton, size, start, line_number, written: line.written })
}

// Adds the simple line that the text begins with.
simd fn Scanner.add_simple_line(self, edit found: Batch, text: [u8], line_number: Int) {
  from text
  claim found.extends(old found)

  simd512.enable()
  @add_row(edit found, read_simple_line(text), line_number)
}

// The same, for one that begins with xn--. Returns false, and adds nothing, if the parser has to
// decide whether it's a name.
fn Scanner.add_encoded_line(self, edit found: Batch, text: [u8], line_number: Int) -> Bool {
  from text
  claim found.extends(old found)
  claim if result { found.entries.any(entry => entry.line_number == line_number) }

  (encoded_size, literal_size) = @add_literal_part(edit found, text, line_number)
  encoded = text[prefix_size..prefix_size + encoded_size]
  var allowed_count = 0
  inserted_count = punycode.each_insertion(encoded, literal_size, (at, letter) => {
    allowed_count += Int(names.is_allowed(letter))
    found.insert_letter(at, letter, @alphabet.class_of(letter))
  })

  if allowed_count == 0 or inserted_count != allowed_count {
    found.entries.pop()
    return false
  }

  @prefetch_last(found)
  true
}

// Adds a name of just the bytes between xn-- and the last hyphen. Returns how many bytes of the
// label follow xn--, and how many of those were used.
simd fn Scanner.add_literal_part(
  self,
  edit found: Batch,
  text: [u8],
  line_number: Int,
) -> (Size, Size) {
  from text
  claim found.extends(old found) and found.entries.size == (old found).entries.size + 1
  claim found.entries[found.entries.size - 1].line_number == line_number

  simd512.enable()
  encoded = read_simple_line(text[prefix_size..])
  size = max(masks.bitmask_x64(lane => encoded.row[lane] == '-').bit_width() - 1, 0)
  written = text[..prefix_size + encoded.written.size]
  @add_row(
    edit found,
    SimpleLine { row: rows.cut_to(encoded.row, size), size, written },
    line_number,
  )
  (encoded.size, size)
}
