// What was found in one section of the list. The report can't begin until the whole list has been
// read, so its matches wait here, packed into a tenth of the size of their text.
import leb128
import ./batch { Batch, Unchecked }
import ./evidence { Closest, Evidence }
import ./grouping { Grouped }
import ./rows { max_width }
import ./slips { Route, Slip, max_slips }
import ./spellings { utf8 }

// The report is written in chapters, each of which is about a run of marks.
pub const chapter_count = 256

pub fn marks_per_chapter(mark_count: Size) -> Size { mark_count / chapter_count + 1 }

pub data Tally { lines: Int = 0, checked: Int = 0, matched: Int = 0, unchecked: Int = 0 }

pub fn Tally.add(edit self, other: Tally) {
  @lines += other.lines
  @checked += other.checked
  @matched += other.matched
  @unchecked += other.unchecked
}

// `mark` counts from the chapter's first, and `line_number` from the section's. A name that's
// written as its label and then an ending has just that ending in `written`.
pub data Match { mark: Size, route: Route, line_number: Int, is_ending: Bool, written: [u8] }

pub spec fn Match.stands_for(self, one: Evidence) -> Bool {
  @route == one.route
    and one.disputed.written
      == if @is_ending { utf8(one.disputed.label) + @written } else { @written }
}

// Where a match is among the packed bytes.
data Span { chapter: Size = 0, start: Size = 0, end: Size = 0 }

// Collects a section's findings, in the order that they're made.
pub type Collector {
  chapter_size: u32,
  packed: List<u8> = [],
  spans: List<Span> = [],
  unchecked: List<Unchecked> = [],
  pub readonly tally: Tally = Tally {},
}

pub type Findings {
  packed: List<u8>,
  chapter_starts: List<Size>,
  pub unchecked: List<Unchecked>,
  pub readonly tally: Tally,
}

pub fn Collector.new(mark_count: Size) -> Collector {
  Collector { chapter_size: u32(marks_per_chapter(mark_count)) }
}

pub fn Collector.add_lines(edit self, batch: Batch) {
  @unchecked.extend(batch.unchecked)
  @tally.add(Tally {
    lines: batch.line_count,
    checked: batch.name_count(),
    unchecked: batch.unchecked.size,
  })
}

pub fn Collector.add_matches(edit self, closest: Closest) {
  @tally.matched += closest.matched
  for one in closest.kept { @add_match(one) }
}

fn Collector.add_match(edit self, one: Evidence) {
  (label, written, start) = (one.disputed.label, one.disputed.written, @packed.size)
  is_ending = begins_with(written, label)
  pack(
    Match {
      mark: one.mark.number % @chapter_size,
      route: one.route,
      line_number: one.disputed.line_number,
      is_ending,
      written: written[if is_ending { label.size } else { 0 }..],
    },
    edit @packed,
  )

  @spans.push(Span { chapter: one.mark.number / @chapter_size, start, end: @packed.size })
}

fn begins_with(written: [u8], label: [Char]) -> Bool {
  if written.size < label.size { return false }
  for at, letter in label {
    if Int(letter) != written[at] or written[at] >= 128 { return false }
  }

  true
}

pub fn Collector.finish(take self) -> Findings {
  var packed = List<u8>(), chapter_starts: List<Size> = [0]
  spans =
    Grouped.new(chapter_count, Span {}, 0, add => for span in @spans { add(span.chapter, span) })
  packed.reserve_exact(@packed.size)
  for chapter in 0..chapter_count {
    for span in spans.group(chapter) { packed.extend(@packed[span.start..span.end]) }
    chapter_starts.push(packed.size)
  }

  Findings { packed, chapter_starts, unchecked: take @unchecked, tally: @tally }
}

pub fn Findings.prefetch(self, chapter: Size) {
  for at in @chapter_starts[chapter]..@chapter_starts[chapter + 1] by 64 { @packed.prefetch(at) }
}

// Adds the chapter's matches to `out`, in the order that they were found.
pub fn Findings.unpack(self, chapter: Size, lines_before: Int, edit out: List<Match>) {
  from self

  packed = @packed[@chapter_starts[chapter]..@chapter_starts[chapter + 1]]
  var at = 0
  while at < packed.size {
    heading = read_number(packed, edit at)
    route: Route = match heading % (max_slips + 1) {
      0 => :itself
      1 => :one(read_slip(packed, edit at))
      else => :two(read_slip(packed, edit at), read_slip(packed, edit at))
    }

    line_number = lines_before + read_number(packed, edit at)
    spelling = read_number(packed, edit at)
    written = packed[at..at + spelling / 2]
    at += written.size
    out.push(Match {
      mark: heading / (max_slips + 1),
      route,
      line_number,
      is_ending: spelling % 2 == 1,
      written,
    })
  }
}

inline fn pack(one: Match, edit out: List<u8>) {
  put_number(edit out, one.mark * (max_slips + 1) + one.route.slip_count())
  if one.route is :one(first) | :two(first, _) { put_slip(edit out, first) }
  if one.route is :two(_, second) { put_slip(edit out, second) }
  put_number(edit out, one.line_number)
  put_number(edit out, one.written.size * 2 + Int(one.is_ending))
  out.extend(one.written)
}

inline fn put_slip(edit out: List<u8>, slip: Slip) {
  put_number(edit out, Int(slip.change) * max_width + slip.at)
}

inline fn read_slip(packed: [u8], edit at: Int) -> Slip {
  number = read_number(packed, edit at)
  Slip { at: u8(number % max_width), change: u32(number / max_width) }
}

inline fn put_number(edit out: List<u8>, number: Int) { leb128.put(edit out, u64(number)) }

inline fn read_number(packed: [u8], edit at: Int) -> Size {
  Int(leb128.read(packed, edit at) else panic("a match is packed whole"))
}
