// Writes the evidence out for the panel, grouped by mark.
part proofs/report

import ./evidence { Evidence, Inquiry }
import ./findings { Findings, Match, Tally }
import ./grouping { Grouped }
import ./lookalikes { Changes }
import ./names { Name }
import ./slips { Change, Slip, max_slips }
import ./spellings { Letters, Spelling, offset, utf8 }
import ./wording

const usual_entry_bytes = 160

data Section { lines_before: Int, findings: Findings }

// A change as it's made in UTF-8. `action` is what the report calls it.
type Edit = swap | drop | double | replace(Replacement)
data Replacement { removed: Size, inserted: Letters, action: List<u8> }

pub type Report {
  marks: List<Name>,
  edits: List<Edit>,
  sections: List<Section> = [],
  pub readonly tally: Tally = Tally {},
  pub readonly inquiry: ProofOnly<Inquiry>,
}
  claim @marks == @inquiry.marks and stand_for(@edits, @inquiry.changes)
  claim every section in @sections { section.findings.suits(@inquiry) }

pub fn Report.new(take marks: List<Name>, changes: Changes, take found: List<Findings>) -> Report {
  // The search and the report have the same marks, and number the same changes.
  proved require every section in found { section.suits(Inquiry { marks, changes: changes.all }) }

  spec inquiry = Inquiry { marks, changes: changes.all }
  var report = Report { inquiry: proof_only(inquiry), marks, edits: changes.all.map(edit_for) }
  for section in take found {
    lines_before = report.tally.lines
    report.tally.add(section.tally)
    if section.tally.matched > 0 {
      report.sections.push(Section { lines_before, findings: section })
    }
  }

  report
}

spec fn Edit.stands_for(self, change: Change) -> Bool {
  match change {
    :swap => self is :swap
    :drop => self is :drop
    :double => self is :double
    :replace(pair) => self is :replace(it)
      and it.removed == utf8(pair.from).size
      and it.inserted.utf8() == utf8(pair.to)
      and it.action == wording.action(change, 0, [])
  }
}

spec fn stand_for(edits: [Edit], changes: [Change]) -> Bool {
  edits.size == changes.size and every at, change in changes { edits[at].stands_for(change) }
}

fn edit_for(change: Change) -> Edit {
  claim result.stands_for(change)

  match change {
    :swap => :swap
    :drop => :drop
    :double => :double
    :replace(pair) => {
      (from, to) = (spellings.encode(pair.from), spellings.encode(pair.to))
      var action = List<u8>()
      add_quoted(edit action, "replace ", Letters.of(from))
      add_quoted(edit action, " with ", Letters.of(to))
      :replace(Replacement { removed: from.size, inserted: Letters.of(to), action })
    }
  }
}

// The report is each of its chapters in turn, and then its totals.
pub fn Report.chapter_count(self) -> Size {
  @marks.size.ceil_div(findings.marks_per_chapter(@marks.size))
}

pub fn Report.chapter(self, number: Size) -> List<u8> {
  var matches = List<Match>()
  for section in @sections { section.findings.prefetch(number) }
  for section in @sections {
    section.findings.unpack(number, section.lines_before, edit matches)
  }

  marks = @marks.chunk_up_to(number, findings.marks_per_chapter(@marks.size))
  ranks = max_slips + 1
  order = Grouped.new(
    marks.size * ranks,
    0,
    0,
    add => for at, one in matches { add(one.mark * ranks + one.route.slip_count(), at) },
  )

  var page = Page { edits: @edits }
  page.text.reserve(matches.size * usual_entry_bytes)
  for at, mark in marks {
    listed = order.items[order.starts[at * ranks]..order.starts[(at + 1) * ranks]]
    page.text.extend("{mark.written}: {listed.size.with_noun("name", "names")}\n")
    label = Spelling(mark.label)
    for position in listed { page.add_entry(label, matches[position]) }
    page.text.push('\n')
  }

  page.text
}

pub fn Report.totals(self) -> Text {
  var text = "Checked {@tally.checked.with_noun("name", "names")}, "
  text.add("and {@tally.matched.with_commas()} matched.\n")
  if @tally.unchecked > 0 {
    text.add("INCOMPLETE: {@tally.unchecked.with_noun("line", "lines")} couldn't be checked.\n")
  }

  text
}

// A chapter's text so far, and room for the words that an entry's slips make.
type Page {
  edits: [Edit],
  text: List<u8> = [],
  between: Spelling = Spelling(),
  reached: Spelling = Spelling(),
}

simd fn Page.add_entry(edit self, mark: Spelling, one: Match) {
  claim @edits == old @edits
  claim every found: Evidence {
    if one.stands_for(found)
        and mark.utf8() == utf8(found.mark.label)
        and stand_for(@edits, found.changes.all) {
      @text == old @text + wording.entry(found, one.line_number)
    }
  }

  match one.route {
    :itself => add_title(edit @text, one, mark, "): the mark itself\n")
    :one(only) => {
      start = make_slip(@edits[only.change], only.at, mark, edit @reached)
      add_title(edit @text, one, @reached, "): 1 slip\n")
      add_step(edit @text, @edits[only.change], only, start, mark, @reached)
    }
    :two(first, second) => {
      first_start = make_slip(@edits[first.change], first.at, mark, edit @between)
      second_start = make_slip(@edits[second.change], second.at, @between, edit @reached)
      add_title(edit @text, one, @reached, "): 2 slips\n")
      add_step(edit @text, @edits[first.change], first, first_start, mark, @between)
      add_step(edit @text, @edits[second.change], second, second_start, @between, @reached)
    }
  }
}

inline fn add_title(edit out: List<u8>, one: Match, label: Spelling, summary: Str) {
  claim out
    == old out
      + "  "
      + (if one.is_ending { label.utf8() + one.written } else { one.written })
      + " (line "
      + signed_decimal(one.line_number)
      + summary

  out.extend("  ")
  if one.is_ending { label.add_to(edit out) }
  out.extend(one.written)
  out.extend(" (line ")
  out.extend_number(one.line_number, 10)
  out.extend(summary)
}

// A slip, with the words before and after it.
data Step { change: Change, at: Size, word: List<Char>, slipped: List<Char> }

// True if the step holds, and these are its change, its position and its first word.
spec fn Step.begins(self, change: Edit, at: Size, word: Spelling) -> Bool {
  @change.gives(@at, @word, @slipped)
    and change.stands_for(@change)
    and at == @at
    and word.utf8() == utf8(@word)
}

// Sets `slipped` to the word after the slip, and returns the byte at which the slip starts.
simd fn make_slip(change: Edit, at: Size, word: Spelling, edit slipped: Spelling) -> Size {
  claim every step: Step {
    if step.begins(change, at, word) {
      slipped.utf8() == utf8(step.slipped) and result == offset(step.word, at)
    }
  }

  start = word.start_of(at)
  (removed, inserted) = bytes_changed(change, word, start)
  slipped.splice(word, start, removed, inserted)
  start
}

// Returns how many bytes the change removes from `start` on, and what it puts there.
inline fn bytes_changed(change: Edit, word: Spelling, start: Size) -> (Size, Letters) {
  claim every step: Step {
    if step.begins(change, step.at, word) and start == offset(step.word, step.at) {
      step.is_splice(result.0, result.1.utf8())
    }
  } by {
    step_in_bytes(step)
  }

  letter = word.letter_from(start)
  match change {
    :swap => {
      swapped = word.letter_from(start + letter.size).then(letter)
      (Size(swapped.size), swapped)
    }
    :drop => (Size(letter.size), Letters.empty())
    :double => (Size(0), letter)
    :replace(pair) => (pair.removed, pair.inserted)
  }
}

simd fn add_step(
  edit out: List<u8>,
  change: Edit,
  slip: Slip,
  start: Size,
  word: Spelling,
  slipped: Spelling,
) {
  claim every step: Step {
    if step.begins(change, slip.at, word)
        and start == offset(step.word, step.at)
        and slipped.utf8() == utf8(step.slipped) {
      out == old out + wording.step(step.change, step.at, step.word, step.slipped)
    }
  }

  out.extend("    ")
  word.add_to(edit out)
  out.extend(" -> ")
  slipped.add_to(edit out)
  out.extend(": ")
  add_action(edit out, change, word, start)
  out.extend(" at position ")
  out.extend_number(slip.at + 1, 10)
  out.push('\n')
}

inline fn add_action(edit out: List<u8>, change: Edit, word: Spelling, start: Size) {
  claim every step: Step {
    if step.begins(change, step.at, word) and start == offset(step.word, step.at) {
      out == old out + wording.action(step.change, step.at, step.word)
    }
  } by {
    step_in_bytes(step)
  }

  letter = word.letter_from(start)
  match change {
    :swap => {
      add_quoted(edit out, "swap ", letter)
      add_quoted(edit out, " and ", word.letter_from(start + letter.size))
    }
    :drop => add_quoted(edit out, "drop ", letter)
    :double => add_quoted(edit out, "double ", letter)
    :replace(pair) => out.extend(pair.action)
  }
}

inline fn add_quoted(edit out: List<u8>, before: Str, letters: Letters) {
  claim out == old out + before + wording.quoted(letters.utf8())

  out.extend(before)
  if letters.bytes < 128 and letters.size == 1 { return out.extend(['"', u8(letters.bytes), '"']) }
  bytes = letters.bytes.le_bytes()
  add_any_quoted(edit out, bytes[..letters.size])
}

fn add_any_quoted(edit out: List<u8>, text: [u8]) {
  require text.size <= 8
  claim out == old out + wording.quoted(text)

  out.push('"')
  out.extend(text)
  out.push('"')
  if wording.code_points(text) is some(note) { out.extend(note) }
}
