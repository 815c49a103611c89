// Writes the evidence out for the panel, grouped by mark.
part proofs/report

import ./evidence { Evidence, Inquiry }
import ./findings { Findings, Match, Tally }
import ./grouping { Grouped }
import ./lookalikes { Changes }
import ./names { Name }
import ./slips { Change, Route, Slip, Step, max_slips }
import ./spellings { Letters, Spelling, offset, utf8 }
import ./wording { Listing }

const usual_entry_bytes = 160

// A mark has a run of whole matches for each count of slips, and then the same of inside matches.
const ranks = 2 * (max_slips + 1)

inline fn rank(is_inside: Bool, slip_count: Size) -> Size {
  if is_inside { max_slips + 1 + slip_count } else { slip_count }
}

// What was found in one section, and how many lines of the list come before that.
data SectionFindings { lines_before: Int, findings: Findings }

// A change as it's made in UTF-8. `action` is what the report calls it.
type Edit = swap | drop | double | replace(Replacement)
data Replacement { removed: Size, inserted: Letters, action: List<u8>, span: Span }

// How many letters a change needs, and how many longer it makes the word.
data Span { reach: Int, growth: Int }

inline fn Edit.span(self) -> Span {
  match self {
    :swap => Span { reach: 2, growth: 0 }
    :drop => Span { reach: 1, growth: -1 }
    :double => Span { reach: 1, growth: 1 }
    :replace(pair) => pair.span
  }
}

pub type Report {
  marks: List<Name>,
  edits: List<Edit>,
  sections: List<SectionFindings> = [],
  pub readonly tally: Tally = Tally {},
  pub readonly inquiry: ProofOnly<Inquiry>,
}
  claim @marks == @inquiry.marks and stand_for(@edits, @inquiry.changes)
  claim every section in @sections { section.findings.suits(@inquiry) }

// Returns the matches of all the sections, with their lines counted from the first.
pub spec fn listings_of(found: [Findings]) -> List<Listing> {
  last = found.last() else return []
  earlier = found[..found.size - 1]
  listings_of(earlier) + numbered(last.matches, earlier.sum(section => section.tally.lines))
}

spec fn numbered(matches: [Evidence], lines_before: Int) -> List<Listing> {
  matches.map(one => Listing {
    evidence: one,
    line_number: lines_before + one.disputed.line_number,
  })
}

pub spec fn Report.listings(self) -> List<Listing> { listings_in(@sections) }

spec fn listings_in(sections: [SectionFindings]) -> List<Listing> {
  sections.flat_map(section => numbered(section.findings.matches, section.lines_before))
}

pub fn Report.new(take marks: List<Name>, changes: Changes, take found: List<Findings>) -> Report {
  // The search and the report have the same marks, and number the same changes.
  proved require every section in found { section.suits(Inquiry { marks, changes: changes.all }) }
  claim result.inquiry.marks == old marks and result.listings() == listings_of(old found)
  claim result.tally.unchecked == (old found).sum(section => section.tally.unchecked)

  spec inquiry = Inquiry { marks, changes: changes.all }
  var report = Report { inquiry: proof_only(inquiry), marks, edits: changes.all.map(edit_for) }
  for at, section in take found {
    invariant report.tally.lines == (old found)[..at].sum(earlier => earlier.tally.lines)

    lines_before = report.tally.lines
    report.tally.add(section.tally)
    if section.tally.matched > 0 {
      report.sections.push(SectionFindings { lines_before, findings: section })
    }
  }

  report
}

spec fn Edit.stands_for(self, change: Change) -> Bool {
  match change {
    :swap => self is :swap
    :drop => self is :drop
    :double => self is :double
    :replace(pair) => self is :replace(it)
      and it.removed == utf8(pair.from).size
      and it.inserted.utf8() == utf8(pair.to)
      and it.action == wording.action(change, 0, [])
      and it.span.reach == change.reach()
      and it.span.growth == change.growth()
  }
}

spec fn stand_for(edits: [Edit], changes: [Change]) -> Bool {
  edits.size == changes.size and every at, change in changes { edits[at].stands_for(change) }
}

fn edit_for(change: Change) -> Edit {
  claim result.stands_for(change)

  match change {
    :swap => :swap
    :drop => :drop
    :double => :double
    :replace(pair) => {
      (from, to) = (spellings.encode(pair.from), spellings.encode(pair.to))
      var action = List<u8>()
      add_quoted(edit action, "replace ", Letters.of(from))
      add_quoted(edit action, " with ", Letters.of(to))
      span = Span { reach: pair.from.size, growth: pair.to.size - pair.from.size }
      :replace(Replacement { removed: from.size, inserted: Letters.of(to), action, span })
    }
  }
}

// The report is each of its chapters in turn, and then its totals.
pub fn Report.chapter_count(self) -> Size {
  claim result * @chapter_size() >= @inquiry.marks.size

  @marks.size.ceil_div(findings.marks_per_chapter(@marks.size))
}

pub fn Report.chapter(self, number: Size) -> List<u8> {
  spec first = number * @chapter_size()
  spec end = min(first + @chapter_size(), @inquiry.marks.size)
  claim result == range_list(first, end)
    .flat_map(mark => wording.group(@inquiry.marks[mark], mark, @listings()))

  spec listed = of_chapter(@listings(), number, @chapter_size())
  matches = @unpack(number)
  marks = @marks.chunk_up_to(number, findings.marks_per_chapter(@marks.size))
  runs = matches.map(one => Size(one.mark * ranks + rank(one.is_inside(), one.route.slip_count())))
  order = grouping.positions(runs, marks.size * ranks)

  var page = Page { edits: @edits }
  page.text.reserve(matches.size * usual_entry_bytes)
  for at, mark in marks {
    invariant page.text == range_list(first, first + at)
      .flat_map(done => wording.group(@inquiry.marks[done], done, @listings()))

    positions = order.items[order.starts[at * ranks]..order.starts[(at + 1) * ranks]]
    proof picks_mark(@listings(), runs, order, number, @chapter_size(), at)
    prove mark == @inquiry.marks[first + at]
    spec before = page.text
    page.add_group(mark, positions, matches, proof_only(listed))
    prove page.text == before + wording.group(mark, first + at, @listings())
  }

  page.text
}

pub spec fn Report.chapter_size(self) -> Int { @inquiry.marks.size / findings.max_chapters + 1 }

// Returns a chapter's matches, in the order of the sections.
fn Report.unpack(self, number: Size) -> List<Match> {
  from self
  claim give(result, of_chapter(@listings(), number, @chapter_size()), @chapter_size())
  claim every one in @listings() { @inquiry.has(one.evidence) }

  var matches = List<Match>()
  for section in @sections { section.findings.prefetch(number) }
  for at, section in @sections {
    invariant give(
      matches,
      of_chapter(listings_in(@sections[..at]), number, @chapter_size()),
      @chapter_size(),
    )

    proof numbers_chapter(
      section.findings.matches, section.lines_before, number, section.findings.chapter_size,
    )
    section.findings.unpack(number, section.lines_before, edit matches)
  }

  matches
}

pub fn Report.totals(self) -> Text {
  claim if @tally.unchecked > 0 { result.ends_with(" couldn't be checked.\n") }

  var text = "Checked {@tally.checked.with_noun("name", "names")}, "
  text.add("and {@tally.matched.with_commas()} matched.\n")
  if @tally.unchecked > 0 {
    text.add("INCOMPLETE: {@tally.unchecked.with_noun("line", "lines")} couldn't be checked.\n")
  }

  text
}

// A chapter's text so far, and room for the words that an entry's slips make.
type Page { edits: [Edit], text: List<u8> = [], words: Words = Words {} }

// Adds a mark's heading, and the matches at these positions.
fn Page.add_group(
  edit self,
  mark: Name,
  positions: [Int],
  matches: [Match],
  listed: ProofOnly<List<Listing>>,
) {
  proved require every at in positions {
    0 <= at < listed.size
      and listed.size == matches.size
      and @can_write(mark, matches[at], listed[at])
  }

  claim @edits == old @edits
  claim @text
    == old @text
      + wording.heading(mark, positions.size)
      + wording.entries(positions.map(at => listed[at]))
      + "\n"

  @text.extend("{mark.written}: {positions.size.with_noun("name", "names")}\n")
  spec headed = @text
  label = Spelling(mark.label)
  for done, at in positions {
    invariant @edits == old @edits
    invariant @text == headed + wording.entries(positions[..done].map(earlier => listed[earlier]))

    @add_entry(label, matches[at])
  }

  @text.push('\n')
}

spec fn Page.can_write(self, mark: Name, one: Match, listing: Listing) -> Bool {
  one.stands_for(listing.evidence)
    and one.line_number == listing.line_number
    and listing.evidence.mark.label == mark.label
    and stand_for(@edits, listing.evidence.changes.all)
}

simd fn Page.add_entry(edit self, mark: Spelling, one: Match) {
  claim @edits == old @edits
  claim every found: Evidence {
    if one.stands_for(found)
        and mark.utf8() == utf8(found.mark.label)
        and stand_for(@edits, found.changes.all) {
      @text == old @text + wording.entry(found, one.line_number)
    }
  }

  @words.make_slips(mark, one.route, @edits)
  piece = if one.route is :itself { mark } else { @words.reached }
  add_title(edit @text, one, piece)
  add_steps(edit @text, mark, one.route, @edits, @words)
  add_addition(edit @text, one, piece)
}

// The words that a route's slips make, and the byte at which each slip starts. Only a route of two
// has a word between, and one with no slips makes no word at all.
type Words {
  between: Spelling = Spelling(),
  reached: Spelling = Spelling(),
  first_start: Size = 0,
  second_start: Size = 0,
}

inline fn Words.make_slips(edit self, mark: Spelling, route: Route, edits: [Edit]) {
  claim every found: Evidence {
    if is_route_of(found, mark, route, edits) { @are_for(found) }
  }

  match route {
    :itself => {}
    :one(only) => @first_start = make_slip(edits[only.change], only.at, mark, edit @reached)
    :two(first, second) => {
      @first_start = make_slip(edits[first.change], first.at, mark, edit @between)
      @second_start = make_slip(edits[second.change], second.at, @between, edit @reached)
    }
  }
}

inline fn add_steps(edit out: List<u8>, mark: Spelling, route: Route, edits: [Edit], words: Words) {
  claim every found: Evidence {
    if is_route_of(found, mark, route, edits) and words.are_for(found) {
      out == old out + wording.slip_steps(found)
    }
  }

  (start, between, reached) = (words.first_start, words.between, words.reached)
  match route {
    :itself => {}
    :one(only) => add_step(edit out, edits[only.change], only, start, mark, reached)
    :two(first, second) if words.repeat_at(mark, first, second, edits) is some(again_at) =>
      add_step(edit out, edits[first.change], first, start, mark, reached, again_at)
    :two(first, second) => {
      add_step(edit out, edits[first.change], first, start, mark, between)
      add_step(edit out, edits[second.change], second, words.second_start, between, reached)
    }
  }
}

// If the second slip repeats the first, returns its position in the mark.
inline fn Words.repeat_at(self, mark: Spelling, first: Slip, second: Slip, edits: [Edit]) -> Int? {
  claim every found: Evidence {
    if is_route_of(found, mark, :two(first, second), edits) and @are_for(found) {
      (made, label) = (first.change_in(found.changes.all), found.mark.label)
      if wording.is_repeat(made, first, second, label, made.made(first.at, label)) {
        result is some(at) and at == second.at - made.growth()
      } else {
        result is none
      }
    }
  } by {
    (earlier, later) = steps_of(found, first, second)
    prove is_step(earlier, edits[first.change], first.at, mark)
    prove is_step(later, edits[second.change], second.at, @between)
  }

  change = edits[first.change]
  again_at = second.at - change.span().growth
  is_repeat = first.change == second.change
    and again_at >= first.at + change.span().reach
    and has_same_letters(change, mark, @first_start, @between, @second_start)
  if is_repeat { again_at } else { none }
}

// Returns whether a change that's made in both words, at these bytes, meets the same letters.
inline fn has_same_letters(
  change: Edit,
  word: Spelling,
  start: Size,
  other: Spelling,
  other_start: Size,
) -> Bool {
  claim every one: Step, two: Step {
    if is_step(one, change, one.at, word)
        and start == offset(one.word, one.at)
        and is_step(two, change, two.at, other)
        and other_start == offset(two.word, two.at) {
      result == wording.meets_same_letters(one.change, one.at, one.word, two.at, two.word)
    }
  } by {
    step_in_bytes(one)
    step_in_bytes(two)
  }

  letter = word.letter_from(start)
  if not letter.equals(other.letter_from(other_start)) { return false }
  change is not :swap
    or word.letter_from(start + letter.size).equals(other.letter_from(other_start + letter.size))
}

inline fn add_title(edit out: List<u8>, one: Match, piece: Spelling) {
  claim every found: Evidence {
    if is_for(found, one, piece) { out == old out + wording.title(found, one.line_number) }
  }

  out.extend("  ")
  if one.is_ending { add_label(edit out, one, piece) }
  out.extend(one.written)
  out.extend(" (line ")
  out.extend_number(one.line_number, 10)
  out.extend("): ")
  if one.is_inside() { out.extend("contains ") }
  if one.route is :itself { return out.extend("the mark itself\n") }
  if one.is_inside() { out.extend("the mark with ") }
  if one.route is :one(_) { out.extend("1 slip\n") } else { out.extend("2 slips\n") }
}

// Adds the step from an inside match's piece to its name. A whole match has none.
inline fn add_addition(edit out: List<u8>, one: Match, piece: Spelling) {
  claim every found: Evidence {
    if is_for(found, one, piece) {
      out == old out + if found.is_inside() { wording.addition(found) } else { [] }
    }
  }

  if not one.is_inside() { return }
  out.extend("    ")
  piece.add_to(edit out)
  out.extend(" -> ")
  add_label(edit out, one, piece)
  add_added(edit out, one.before, one.after)
}

fn add_added(edit out: List<u8>, before: [u8], after: [u8]) {
  claim out == old out + wording.added(before, after)

  out.extend(": add \"")
  out.extend(before)
  if after.is_empty() { return out.extend("\" before\n") }
  if not before.is_empty() { out.extend("\" before and \"") }
  out.extend(after)
  out.extend("\" after\n")
}

inline fn add_label(edit out: List<u8>, one: Match, piece: Spelling) {
  claim out == old out + one.before + piece.utf8() + one.after

  if not one.is_inside() { return piece.add_to(edit out) }
  out.extend(one.before)
  piece.add_to(edit out)
  out.extend(one.after)
}

// True if the match and the spelling of its piece stand for this evidence.
spec fn is_for(found: Evidence, one: Match, piece: Spelling) -> Bool {
  one.stands_for(found) and piece.utf8() == utf8(found.piece.letters(found.disputed.label))
}

// True if the step holds, and has this change, this position and this first word.
spec fn is_step(step: Step, change: Edit, at: Size, word: Spelling) -> Bool {
  step.holds()
    and change.stands_for(step.change)
    and at == step.at
    and word.utf8() == utf8(step.word)
}

// Sets `slipped` to the word after the slip, and returns the byte at which the slip starts.
simd fn make_slip(change: Edit, at: Size, word: Spelling, edit slipped: Spelling) -> Size {
  claim every step: Step {
    if is_step(step, change, at, word) {
      slipped.utf8() == utf8(step.slipped) and result == offset(step.word, at)
    }
  }

  start = word.start_of(at)
  (removed, inserted) = bytes_changed(change, word, start)
  slipped.splice(word, start, removed, inserted)
  start
}

// Returns how many bytes the change removes from `start` on, and what it puts there.
inline fn bytes_changed(change: Edit, word: Spelling, start: Size) -> (Size, Letters) {
  claim every step: Step {
    if is_step(step, change, step.at, word) and start == offset(step.word, step.at) {
      is_splice(step, result.0, result.1.utf8())
    }
  } by {
    step_in_bytes(step)
  }

  letter = word.letter_from(start)
  match change {
    :swap => {
      swapped = word.letter_from(start + letter.size).then(letter)
      (Size(swapped.size), swapped)
    }
    :drop => (Size(letter.size), Letters.empty())
    :double => (Size(0), letter)
    :replace(pair) => (pair.removed, pair.inserted)
  }
}

// Adds the step from `word` to `slipped`. With `again_at`, it's for the slip and its repeat.
inline fn add_step(
  edit out: List<u8>,
  change: Edit,
  slip: Slip,
  start: Size,
  word: Spelling,
  slipped: Spelling,
  again_at: Int? = none,
) {
  claim every step: Step, reached: List<Char> {
    if is_step(step, change, slip.at, word)
        and start == offset(step.word, step.at)
        and slipped.utf8() == utf8(reached) {
      out
        == old out
          + if again_at is some(again) {
            wording.repeated_step(step.change, step.at, again, step.word, reached)
          } else {
            wording.step(step.change, step.at, step.word, reached)
          }
    }
  }

  add_arrow(edit out, word, slipped)
  add_action(edit out, change, word, start)
  if again_at is none { out.extend(" at position ") } else { out.extend(" at positions ") }
  out.extend_number(slip.at + 1, 10)
  if again_at is some(again) {
    out.extend(" and ")
    out.extend_number(again + 1, 10)
  }

  out.push('\n')
}

inline fn add_arrow(edit out: List<u8>, word: Spelling, slipped: Spelling) {
  claim out == old out + wording.arrow(word.utf8(), slipped.utf8())

  out.extend("    ")
  word.add_to(edit out)
  out.extend(" -> ")
  slipped.add_to(edit out)
  out.extend(": ")
}

inline fn add_action(edit out: List<u8>, change: Edit, word: Spelling, start: Size) {
  claim every step: Step {
    if is_step(step, change, step.at, word) and start == offset(step.word, step.at) {
      out == old out + wording.action(step.change, step.at, step.word)
    }
  } by {
    step_in_bytes(step)
  }

  letter = word.letter_from(start)
  match change {
    :swap => {
      add_quoted(edit out, "swap ", letter)
      add_quoted(edit out, " and ", word.letter_from(start + letter.size))
    }
    :drop => add_quoted(edit out, "drop ", letter)
    :double => add_quoted(edit out, "double ", letter)
    :replace(pair) => out.extend(pair.action)
  }
}

inline fn add_quoted(edit out: List<u8>, before: Str, letters: Letters) {
  claim out == old out + before + wording.quoted(letters.utf8())

  out.extend(before)
  if letters.bytes < 128 and letters.size == 1 { return out.extend(['"', u8(letters.bytes), '"']) }
  bytes = letters.bytes.le_bytes()
  add_any_quoted(edit out, bytes[..letters.size])
}

fn add_any_quoted(edit out: List<u8>, text: [u8]) {
  require text.size <= 8
  claim out == old out + wording.quoted(text)

  out.push('"')
  out.extend(text)
  out.push('"')
  if wording.code_points(text) is some(note) { out.extend(note) }
}
