// Writes the evidence out for the panel, grouped by mark.
import ./findings { Findings, Match, Tally }
import ./grouping { Grouped }
import ./lookalikes { Changes }
import ./names { Name }
import ./slips { Change, Slip, max_slips }

const usual_entry_bytes = 160

data Section { lines_before: Int, findings: Findings }

// A change as it's made in UTF-8. `action` is what the report calls it.
type Edit = swap | drop | double | replace(Replacement)
data Replacement { removed: Size, inserted: Text, is_ascii: Bool, action: Text }

pub type Report {
  marks: List<Name>,
  edits: List<Edit>,
  sections: List<Section> = [],
  pub readonly tally: Tally = Tally {},
}

pub fn Report.new(take marks: List<Name>, changes: Changes, take found: List<Findings>) -> Report {
  var report = Report { marks, edits: changes.all.map(edit_for) }
  for section in take found {
    lines_before = report.tally.lines
    report.tally.add(section.tally)
    if section.tally.matched > 0 {
      report.sections.push(Section { lines_before, findings: section })
    }
  }

  report
}

fn edit_for(change: Change) -> Edit {
  match change {
    :swap => :swap
    :drop => :drop
    :double => :double
    :replace(pair) => {
      (from, to) = (Text.from_chars(pair.from), Text.from_chars(pair.to))
      var action = copy "replace ".bytes
      add_quoted(edit action, from)
      action.extend(" with ")
      add_quoted(edit action, to)
      :replace(Replacement {
        removed: from.size,
        is_ascii: to.is_ascii(),
        inserted: to,
        action: action.into_text_lossy(),
      })
    }
  }
}

// The report is each of its chapters in turn, and then its totals.
pub fn Report.chapter_count(self) -> Size {
  @marks.size.ceil_div(findings.marks_per_chapter(@marks.size))
}

pub fn Report.chapter(self, number: Size) -> List<u8> {
  var matches = List<Match>()
  for section in @sections { section.findings.prefetch(number) }
  for section in @sections {
    section.findings.unpack(number, section.lines_before, edit matches)
  }

  marks = @marks.chunk_up_to(number, findings.marks_per_chapter(@marks.size))
  ranks = max_slips + 1
  order = Grouped.new(
    marks.size * ranks,
    0,
    0,
    add => for at, one in matches { add(one.mark * ranks + one.route.slip_count(), at) },
  )

  var page = Page { edits: @edits }
  page.text.reserve(matches.size * usual_entry_bytes)
  for at, mark in marks {
    listed = order.items[order.starts[at * ranks]..order.starts[(at + 1) * ranks]]
    page.text.extend("{mark.written}: {listed.size.with_noun("name", "names")}\n")
    label = Text.from_chars(mark.label)
    for position in listed {
      page.add_entry(label, label.size == mark.label.size, matches[position])
    }

    page.text.push('\n')
  }

  page.text
}

pub fn Report.totals(self) -> Text {
  var text = "Checked {@tally.checked.with_noun("name", "names")}, "
  text.add("and {@tally.matched.with_commas()} matched.\n")
  if @tally.unchecked > 0 {
    text.add("INCOMPLETE: {@tally.unchecked.with_noun("line", "lines")} couldn't be checked.\n")
  }

  text
}

// A chapter's text so far, and room for the words that an entry's slips make.
type Page { edits: [Edit], text: List<u8> = [], between: List<u8> = [], reached: List<u8> = [] }

fn Page.add_entry(edit self, mark: [u8], is_ascii: Bool, one: Match) {
  match one.route {
    :itself => add_title(edit @text, one, mark, "): the mark itself\n")
    :one(only) => {
      start = make_slip(@edits[only.change], only.at, mark, is_ascii, edit @reached)
      add_title(edit @text, one, @reached, "): 1 slip\n")
      add_step(edit @text, @edits[only.change], only, start, mark, @reached)
    }
    :two(first, second) => {
      first_start = make_slip(@edits[first.change], first.at, mark, is_ascii, edit @between)
      stays_ascii =
        is_ascii and @edits[first.change] is not :replace(Replacement { is_ascii: false, .. })
      second_start =
        make_slip(@edits[second.change], second.at, @between, stays_ascii, edit @reached)
      add_title(edit @text, one, @reached, "): 2 slips\n")
      add_step(edit @text, @edits[first.change], first, first_start, mark, @between)
      add_step(edit @text, @edits[second.change], second, second_start, @between, @reached)
    }
  }
}

inline fn add_title(edit out: List<u8>, one: Match, label: [u8], summary: Str) {
  out.extend("  ")
  if one.is_ending { out.extend(label) }
  out.extend(one.written)
  out.extend(" (line ")
  out.extend_number(one.line_number, 10)
  out.extend(summary)
}

// Sets `slipped` to the word after the slip, and returns the byte at which the slip starts.
fn make_slip(change: Edit, at: Size, word: [u8], is_ascii: Bool, edit slipped: List<u8>) -> Size {
  var start = at
  if not is_ascii {
    start = 0
    for _ in 0..at { start += letter_at(word, start).size }
  }

  letter = letter_at(word, start)
  match change {
    :swap => {
      next = letter_at(word, start + letter.size)
      slips.splice(word, start, next.size, next, edit slipped)
      slipped[start + next.size..][..letter.size].copy_from(letter)
    }
    :drop => slips.splice(word, start, letter.size, [], edit slipped)
    :double => slips.splice(word, start, 0, letter, edit slipped)
    :replace(pair) => slips.splice(word, start, pair.removed, pair.inserted.bytes, edit slipped)
  }

  start
}

inline fn letter_at(word: [u8], start: Size) -> [u8] {
  word[start..start + max((~word[start]).leading_zeros(), 1)]
}

fn add_step(edit out: List<u8>, change: Edit, slip: Slip, start: Size, word: [u8], slipped: [u8]) {
  out.extend("    ")
  out.extend(word)
  out.extend(" -> ")
  out.extend(slipped)
  out.extend(": ")
  letter = letter_at(word, start)
  match change {
    :swap => {
      out.extend("swap ")
      add_quoted(edit out, letter)
      out.extend(" and ")
      add_quoted(edit out, letter_at(word, start + letter.size))
    }
    :drop => {
      out.extend("drop ")
      add_quoted(edit out, letter)
    }
    :double => {
      out.extend("double ")
      add_quoted(edit out, letter)
    }
    :replace(pair) => out.extend(pair.action)
  }

  out.extend(" at position ")
  out.extend_number(slip.at + 1, 10)
  out.push('\n')
}

// A lookalike can't be told from the real letter on paper, so beyond ASCII it gets its code points.
inline fn add_quoted(edit out: List<u8>, letters: [u8]) {
  if letters is [only] { return out.extend(['"', only, '"']) }
  text = letters.utf8() else panic("letters are quoted whole")
  out.extend("\"{text}\"")
  if not text.is_ascii() {
    out.extend(" ({text.char_list().map(names.code_point).join(" ")})")
  }
}
