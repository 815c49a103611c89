// What was found in one section of the list. The report can't begin until the whole list has been
// read, so its matches wait here, packed into a tenth of the size of their text.
part proofs/findings

import leb128
import ./batch { Batch, Unchecked }
import ./evidence { Closest, Evidence, Inquiry }
import ./grouping
import ./rows { max_width }
import ./slips { Route, Slip, max_slips }
import ./spellings { utf8 }

// The report is written in up to this many chapters, each of which is about a run of marks.
pub const max_chapters = 256

pub type ChapterSize = u32 where it > 0

pub fn marks_per_chapter(mark_count: Size) -> Size { mark_count / max_chapters + 1 }

pub data Tally { lines: Int = 0, checked: Int = 0, matched: Int = 0, unchecked: Int = 0 }

pub fn Tally.add(edit self, other: Tally) {
  @lines += other.lines
  @checked += other.checked
  @matched += other.matched
  @unchecked += other.unchecked
}

// `mark` counts from the chapter's first, and `line_number` from the section's. A name that's
// written as its label and then an ending has just that ending in `written`.
// `before` and `after` are the label's letters around the piece, in UTF-8.
pub data Match {
  mark: Size,
  route: Route,
  line_number: Int,
  is_ending: Bool,
  written: [u8],
  before: [u8],
  after: [u8],
}

pub inline fn Match.is_inside(self) -> Bool { @before.size + @after.size > 0 }

pub spec fn Match.stands_for(self, one: Evidence) -> Bool {
  @route == one.route
    and @before == utf8(one.before())
    and @after == utf8(one.after())
    and one.disputed.written
      == if @is_ending { utf8(one.disputed.label) + @written } else { @written }
}

// Collects a section's findings, in the order that they're made. Each match has its chapter in
// `chapters`, and is packed from its place in `starts` to the next.
pub type Collector {
  pub readonly chapter_size: ChapterSize,
  pub readonly matches: ProofOnly<List<Evidence>> = proof_only([]),
  packed: List<u8> = [],
  starts: List<Size> = [0],
  chapters: List<Size> = [],
  pub readonly unchecked: List<Unchecked> = [],
  pub readonly tally: Tally = Tally {},
}
  claim @tally.matched >= 0 and if @tally.matched == 0 { @matches.is_empty() }
  claim @tally.unchecked == @unchecked.size
  claim @chapters == @matches.map(one => Int(one.mark.number / @chapter_size))
  claim @starts.size == @matches.size + 1 and @starts[@matches.size] == @packed.size
  claim every at, one in @matches {
    is_between(@packed, @starts[at], @starts[at + 1], packing(one, @chapter_size))
  }

pub type Findings {
  pub readonly chapter_size: ChapterSize,
  pub readonly matches: ProofOnly<List<Evidence>>,
  packed: List<u8>,
  chapter_starts: List<Size>,
  pub unchecked: List<Unchecked>,
  pub readonly tally: Tally,
}
  claim if @tally.matched <= 0 { @matches.is_empty() }
  claim @chapter_starts.size == max_chapters + 1
  claim every chapter in 0..max_chapters {
    is_between(
      @packed,
      @chapter_starts[chapter],
      @chapter_starts[chapter + 1],
      packings(in_chapter(@matches, chapter, @chapter_size), @chapter_size),
    )
  }

pub spec fn Collector.suits(self, inquiry: Inquiry) -> Bool {
  inquiry.covers(@matches) and @chapter_size == inquiry.marks.size / max_chapters + 1
}

pub spec fn Findings.suits(self, inquiry: Inquiry) -> Bool {
  inquiry.covers(@matches) and @chapter_size == inquiry.marks.size / max_chapters + 1
}

pub spec fn in_chapter(
  matches: [Evidence],
  chapter: Int,
  chapter_size: ChapterSize,
) -> List<Evidence> {
  matches.filter(one => one.mark.number / chapter_size == chapter)
}

pub fn Collector.new(mark_count: Size) -> Collector {
  claim result.matches.is_empty() and result.chapter_size == marks_per_chapter(mark_count)

  Collector { chapter_size: ChapterSize(marks_per_chapter(mark_count)) }
}

pub fn Collector.add_lines(edit self, batch: Batch) {
  claim @unchecked == old @unchecked + batch.unchecked
  claim @tally.lines == old @tally.lines + batch.line_count

  @unchecked.extend(batch.unchecked)
  @tally.add(Tally {
    lines: batch.line_count,
    checked: batch.name_count(),
    unchecked: batch.unchecked.size,
  })
}

pub fn Collector.add_matches(edit self, closest: Closest) {
  claim @matches == old @matches + closest.kept

  @tally.matched += closest.matched
  for one in closest.kept { @add_match(one) }
}

// Adds the marks that are inside one name.
pub fn Collector.add_inside(edit self, found: [Evidence]) {
  claim @matches == old @matches + found

  @tally.matched += Int(not found.is_empty())
  for one in found { @add_match(one) }
}

fn Collector.add_match(edit self, one: Evidence) {
  proved require @tally.matched > 0
  claim @matches == old @matches + [one]

  pack(one, @chapter_size, edit @packed)
  @starts.push(@packed.size)
  @chapters.push(one.mark.number / @chapter_size)
  @matches = proof_only(@matches + [one])
}

pub fn Collector.finish(take self) -> Findings {
  claim result.matches == @matches and result.chapter_size == @chapter_size
  claim result.unchecked == @unchecked and result.tally == @tally

  var packed = List<u8>(), chapter_starts: List<Size> = [0]
  order = grouping.positions(@chapters, max_chapters)
  packed.reserve_exact(@packed.size)
  for chapter in 0..max_chapters {
    invariant chapter_starts.size == chapter + 1 and chapter_starts[chapter] == packed.size
    invariant every done in 0..chapter {
      is_between(
        packed,
        chapter_starts[done],
        chapter_starts[done + 1],
        packings(in_chapter(@matches, done, @chapter_size), @chapter_size),
      )
    }

    proof picks_chapter(@matches, @chapters, chapter, @chapter_size, @matches.size)
    @copy_matches(order.group(chapter), edit packed)
    chapter_starts.push(packed.size)
  }

  Findings {
    chapter_size: @chapter_size,
    matches: @matches,
    packed,
    chapter_starts,
    unchecked: take @unchecked,
    tally: @tally,
  }
}

inline fn Collector.copy_matches(self, positions: [Int], edit out: List<u8>) {
  proved require every at in positions { 0 <= at < @matches.size }
  claim out == old out + packings(positions.map(at => @matches[at]), @chapter_size)

  for done, at in positions {
    invariant out
      == old out + packings(positions[..done].map(earlier => @matches[earlier]), @chapter_size)

    out.extend(@packed[@starts[at]..@starts[at + 1]])
  }
}

pub fn Findings.prefetch(self, chapter: Size) {
  for at in @chapter_starts[chapter]..@chapter_starts[chapter + 1] by 64 { @packed.prefetch(at) }
}

// Adds the chapter's matches to `out`, in the order that they were found.
pub fn Findings.unpack(self, chapter: Size, lines_before: Int, edit out: List<Match>) {
  from self
  require chapter < max_chapters
  spec wanted = in_chapter(@matches, chapter, @chapter_size)
  claim out.size == (old out).size + wanted.size and out[..(old out).size] == old out
  claim every at, one in wanted { @gives(out[(old out).size + at], one, lines_before) }

  var at: Int = @chapter_starts[chapter]
  spec var count = 0
  while at < @chapter_starts[chapter + 1] {
    invariant 0 <= count <= wanted.size
      and out.size == (old out).size + count
      and out[..(old out).size] == old out
    invariant every done in 0..count {
      @gives(out[(old out).size + done], wanted[done], lines_before)
    }

    proof first_packing(@packed, at, @chapter_starts[chapter + 1], wanted[count..], @chapter_size)
    out.push(@read_match(edit at, lines_before))
    spec count += 1
  }
}

// True if the match has all that the report needs of the evidence.
pub spec fn Findings.gives(self, found: Match, one: Evidence, lines_before: Int) -> Bool {
  found.stands_for(one)
    and found.mark == one.mark.number % @chapter_size
    and found.line_number == lines_before + one.disputed.line_number
}

inline fn pack(one: Evidence, chapter_size: ChapterSize, edit out: List<u8>) {
  claim out == old out + packing(one, chapter_size)

  (label, written) = (one.disputed.label, one.disputed.written)
  is_ending = begins_with(written, label)
  rest = written[if is_ending { label.size } else { 0 }..]
  put_number(
    edit out,
    Int(one.mark.number % chapter_size) * (max_slips + 1) + one.route.slip_count(),
  )
  if one.route is :one(first) | :two(first, _) { put_slip(edit out, first) }
  if one.route is :two(_, second) { put_slip(edit out, second) }
  put_number(edit out, one.disputed.line_number)
  put_number(edit out, rest.size * 2 + Int(is_ending))
  out.extend(rest)
  put_letters(edit out, one.before())
  put_letters(edit out, one.after())
}

inline fn Findings.read_match(self, edit at: Int, lines_before: Int) -> Match {
  from self
  claim every one: Evidence {
    if appears_at(@packed, packing(one, @chapter_size), old at) {
      @gives(result, one, lines_before) and at == old at + packing(one, @chapter_size).size
    }
  } by {
    packing_in_parts(@packed, old at, one, @chapter_size)
  }

  heading = read_number(@packed, edit at)
  route: Route = match heading % (max_slips + 1) {
    0 => :itself
    1 => :one(read_slip(@packed, edit at))
    else => :two(read_slip(@packed, edit at), read_slip(@packed, edit at))
  }

  line_number = lines_before + read_number(@packed, edit at)
  spelling = read_number(@packed, edit at)
  written = @packed[at..at + spelling / 2]
  at += written.size
  before = read_letters(@packed, edit at)
  after = read_letters(@packed, edit at)
  Match {
    mark: heading / (max_slips + 1),
    route,
    line_number,
    is_ending: spelling % 2 == 1,
    written,
    before,
    after,
  }
}

fn begins_with(written: [u8], label: [Char]) -> Bool {
  claim result == is_label_first(written, label)

  if written.size < label.size { return false }
  for at, letter in label {
    if Int(letter) != written[at] or written[at] >= 128 { return false }
  }

  true
}

inline fn put_slip(edit out: List<u8>, slip: Slip) {
  put_number(edit out, Int(slip.change) * max_width + slip.at)
}

inline fn read_slip(packed: [u8], edit at: Int) -> Slip {
  claim every slip: Slip {
    if has_number(packed, old at, slip_number(slip)) {
      result == slip and at == old at + digits(slip_number(slip)).size
    }
  }

  number = read_number(packed, edit at)
  Slip { at: u8(number % max_width), change: u32(number / max_width) }
}

inline fn put_letters(edit out: List<u8>, letters: [Char]) {
  claim out == old out + with_size(utf8(letters))

  if letters.is_empty() { return put_number(edit out, 0) }
  text = spellings.encode(letters)
  put_number(edit out, text.size)
  out.extend(text)
}

inline fn read_letters(packed: [u8], edit at: Int) -> [u8] {
  from packed
  claim every text: List<u8> {
    if appears_at(packed, with_size(text), old at) {
      result == text and at == old at + with_size(text).size
    }
  }

  size = read_number(packed, edit at)
  at += size
  packed[at - size..at]
}

inline fn put_number(edit out: List<u8>, number: Int) {
  claim out == old out + digits(number)

  leb128.put(edit out, u64(number))
}

inline fn read_number(packed: [u8], edit at: Int) -> Size {
  claim every number: Int {
    if has_number(packed, old at, number) {
      result == number and at == old at + digits(number).size
    }
  }

  Int(leb128.read(packed, edit at) else panic("a match is packed whole"))
}
