// Writes the evidence out for the panel, grouped by mark.
import ./evidence { Evidence, max_slips }
import ./names { Name }
import ./slips { Slip }

// `entries[n]` is the text for the names that take n slips.
data Group { name_count: Int = 0, entries: List<Text> = List.filled(max_slips + 1, Text()) }

pub type Report {
  groups: Map<Text, Group>,
  checked_count: Int = 0,
  matched_count: Int = 0,
  pub readonly unchecked_count: Int = 0,
}

pub fn Report.new(marks: [Name]) -> Report {
  Report { groups: Map.of(marks, mark => (mark.written, Group {})) }
}

// Adds all that was found in one batch of names.
pub fn Report.add(edit self, found: [Evidence], checked_count: Size, unchecked_count: Size) {
  @checked_count += checked_count
  @unchecked_count += unchecked_count

  var order = List.filled_by(found.size, at => at), previous_line: Int? = none
  order.sort_by_int(at => found[at].disputed.line_number)
  for at in order {
    one = found[at]
    if previous_line != one.disputed.line_number { @matched_count += 1 }
    previous_line = one.disputed.line_number

    edit group = @groups.get(one.mark.written) else panic("evidence is about the report's marks")
    group.name_count += 1
    add_entry(edit group.entries[one.steps.size], one)
  }
}

pub fn Report.write<E>(self, add: fn([u8]) fails E) {
  for mark, group in @groups {
    add("{mark}: {group.name_count.with_noun("name", "names")}\n")
    for text in group.entries { add(text) }
    add("\n")
  }

  checked = @checked_count.with_noun("name", "names")
  add("Checked {checked}, and {@matched_count.with_commas()} matched.\n")
  if @unchecked_count > 0 {
    add("INCOMPLETE: {@unchecked_count.with_noun("line", "lines")} couldn't be checked.\n")
  }
}

fn add_entry(edit out: Text, one: Evidence) {
  count = one.steps.size
  summary: Text = if count == 0 { "the mark itself" } else { count.with_noun("slip", "slips") }
  out.add("  {one.disputed.name.written} (line {one.disputed.line_number}): {summary}\n")

  var word: [Char] = one.mark.label
  for step in one.steps {
    out.add("    {Text.from_chars(word)} -> {Text.from_chars(step.word)}: ")
    out.add("{describe(step.slip, word)} at position {step.slip.at + 1}\n")
    word = step.word
  }
}

fn describe(slip: Slip, word: [Char]) -> Text {
  letter = quote([word[slip.at]])
  match slip.change {
    :swap => "swap {letter} and {quote([word[slip.at + 1]])}"
    :drop => "drop {letter}"
    :double => "double {letter}"
    :replace(pair) => "replace {quote(pair.from)} with {quote(pair.to)}"
  }
}

// A lookalike can't be told from the real letter on paper, so beyond ASCII it gets its code points.
fn quote(letters: [Char]) -> Text {
  text = Text.from_chars(letters)
  if text.is_ascii() { return "\"{text}\"" }
  "\"{text}\" ({letters.map(names.code_point).join(" ")})"
}
