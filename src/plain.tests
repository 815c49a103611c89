// The whole report, worked out in the plainest way. The model only says how many slips a name
// takes. This also says which slips are given, and in what words.
import ./lookalikes { Table }
import ./names { Name }

// A slip, and the words before and after it. `in_mark` is its place in the mark, unless it works on
// a letter that an earlier slip made.
data Told { word: Text, slipped: Text, action: Text, at: Int, in_mark: Int? }

// A word, and the slips that led to it. `places` says where the mark has each untouched letter.
data Trail { word: List<Char>, places: List<Int?>, told: List<Told> = [] }

fn quote(letters: [Char]) -> Text {
  text = Text.from_chars(letters)
  if text.is_ascii() { return "\"{text}\"" }
  "\"{text}\" ({letters.map(names.code_point).join(" ")})"
}

fn Trail.then(self, at: Size, removed: Size, inserted: [Char], action: Str) -> Trail {
  word = @word[..at] + inserted + @word[at + removed..]
  places = @places[..at] + List<Int?>.filled(inserted.size, none) + @places[at + removed..]
  in_mark = if @places[at..at + removed].has(none) { none } else { @places[at] }
  (before, after) = (Text.from_chars(@word), Text.from_chars(word))
  Trail { word, places, told: @told + [Told { word: before, slipped: after, action, at, in_mark }] }
}

// Returns the report's lines for these slips.
fn steps(told: [Told]) -> Text {
  if told is [first, second] and first.action == second.action and second.in_mark is some(again) {
    positions = "{min(first.at, again) + 1} and {max(first.at, again) + 1}"
    return "    {first.word} -> {second.slipped}: {first.action} at positions {positions}\n"
  }

  told
    .map(one => "    {one.word} -> {one.slipped}: {one.action} at position {one.at + 1}\n")
    .join("")
}

// Returns the trails that are one slip longer, with the one that the report prefers first.
fn Trail.longer(self, similar: Table) -> List<Trail> {
  var trails = List<Trail>()
  for at in max((@told.last()?.at else 0) - 1, 0)..@word.size {
    letter = @word[at]
    if @word.get(at + 1) is some(next) {
      trails.push(@then(at, 2, [next, letter], "swap {quote([letter])} and {quote([next])}"))
    }

    trails.push(@then(at, 1, [], "drop {quote([letter])}"))
    trails.push(@then(at, 1, [letter, letter], "double {quote([letter])}"))
    for from, others in similar.similar {
      if not @word[at..].starts_with(from) { continue }
      for to in others {
        trails.push(@then(at, from.size, to, "replace {quote(from)} with {quote(to)}"))
      }
    }
  }

  trails
}

// Returns the slips that explain each word within two slips of the mark.
fn explanations(mark: Name, similar: Table) -> Map<List<Char>, List<Told>> {
  start = Trail { word: mark.label, places: List.filled_by(mark.label.size, at => some(at)) }
  short = start.longer(similar)
  var told = Map<List<Char>, List<Told>>()
  for trail in [start] + short + short.flat_map(first => first.longer(similar)) {
    _ = told.get_or_insert(trail.word, trail.told)
  }

  told
}

// Returns the count of slips and the entry, if a piece of the name is among a mark's words. Pieces
// are tried with the one that the report prefers first.
fn inside_entry(words: Map<List<Char>, List<Told>>, name: Name, line_number: Int) -> (Int, Text)? {
  label = name.label
  var best: (Int, Text)? = none
  for size in reverse 1..=label.size {
    for start in 0..=label.size - size {
      told = words.get(label[start..start + size]) else continue
      before = Text.from_chars(label[..start])
      after = Text.from_chars(label[start + size..])
      is_set_off = "-{before}".ends_with("-") and "{after}-".starts_with("-")
      allowed = Int(size >= 4) + Int(size >= 6) - Int(not is_set_off)
      if told.size > allowed or best is some((fewest, _)) and fewest <= told.size { continue }

      summary = ["itself", "with 1 slip", "with 2 slips"][told.size]
      added = [(before, "before"), (after, "after")]
        .filter(((letters, _)) => not letters.is_empty())
        .map(((letters, side)) => "\"{letters}\" {side}")
      step = "{Text.from_chars(label[start..start + size])} -> {Text.from_chars(label)}"
      title = "  {name.written} (line {line_number}): contains the mark {summary}\n"
      best = (told.size, "{title}{steps(told)}    {step}: add {added.join(" and ")}\n")
    }
  }

  best
}

pub fn report(marks: [Name], similar: Table, text: [u8], looks_inside: Bool = false) -> Text {
  var disputed = List<(Int, Name)>(), unchecked_count = 0
  for number, line in text.split('\n').list() {
    parsed = names.parse(line) catch _ {
      unchecked_count += 1
      none
    }

    if parsed is some(name) { disputed.push((number + 1, name)) }
  }

  reach = marks.map(mark => explanations(mark, similar))
  fewest = disputed.map(((_, name)) => reach.filter_map(words => words.get(name.label)?.size).min())
  var out = "", is_matched = fewest.map(slip_count => slip_count is not none)
  for number, mark in marks {
    var entries = List<Text>()
    for slip_count, summary in ["the mark itself", "1 slip", "2 slips"] {
      for at, (line_number, name) in disputed {
        told = reach[number].get(name.label) else continue
        if told.size != slip_count or fewest[at] != slip_count { continue }
        entries.push("  {name.written} (line {line_number}): {summary}\n{steps(told)}")
      }
    }

    var inside = List<(Int, Text)>()
    for at, (line_number, name) in disputed {
      if not looks_inside or fewest[at] is not none { continue }
      inside.push(inside_entry(reach[number], name, line_number) else continue)
      is_matched[at] = true
    }

    entries += inside.sorted_by(entry => entry.0).map(entry => entry.1)
    out.add("{mark.written}: {entries.size.with_noun("name", "names")}\n{entries.join("")}\n")
  }

  matched = is_matched.count(has_entry => has_entry)
  out.add(
    "Checked {disputed.size.with_noun("name", "names")}, and {matched.with_commas()} matched.\n"
  )
  if unchecked_count > 0 {
    out.add("INCOMPLETE: {unchecked_count.with_noun("line", "lines")} couldn't be checked.\n")
  }

  out
}
