// Decides what goes in the report. The search may propose any slips: only those that really lead
// from the mark to the name become Evidence, and only a name's closest marks are kept.
import ./lookalikes { Table }
import ./names { Name }
import ./slips { Slip }

pub const max_slips = 2

// A name, and its line in the list of names, which identifies it.
pub data Disputed { line_number: Int, name: Name }

// A slip, and the word that it leaves.
pub data Step { slip: Slip, word: List<Char> }

pub type Evidence {
  pub readonly mark: Name,
  pub readonly disputed: Disputed,
  pub readonly steps: List<Step>,
}
  // Applying the slips to the mark gives exactly the disputed name, apart from its ending.
  claim leads_to(@mark.label, @steps, @disputed.name.label)

spec fn leads_to(mark: [Char], steps: [Step], name: [Char]) -> Bool {
  match steps {
    [] => mark == name
    [only] => follows(only, mark) and only.word == name
    [first, second] => follows(first, mark) and follows(second, first.word) and second.word == name
    else => false
  }
}

spec fn follows(step: Step, word: [Char]) -> Bool { step.slip.gives(word, step.word) }

// Replays the slips on the mark. Returns none unless the table allows them, and they give the name.
pub fn Evidence.checked(
  mark: Name,
  slips: [Slip],
  disputed: Disputed,
  similar: Table,
) -> Evidence? {
  require slips.size <= max_slips
  claim if result is some(found) { found.mark == mark and found.disputed == disputed }
  claim if result is some(found) { are_allowed_steps(found.steps, slips, similar) }

  // Sound evidence is never turned away.
  claim every path: List<Step> {
    if are_allowed_steps(path, slips, similar) and leads_to(mark.label, path, disputed.name.label) {
      result is not none
    }
  }

  var steps = List<Step>()
  if slips.size > 0 { steps.push(try replay(slips[0], mark.label, similar)) }
  if slips.size > 1 { steps.push(try replay(slips[1], steps[0].word, similar)) }
  reached: [Char] = if steps.last() is some(last) { last.word } else { mark.label }
  if reached != disputed.name.label { return none }
  Evidence { mark, disputed, steps }
}

// The steps make just these slips, and each lookalike among them is in the table.
spec fn are_allowed_steps(steps: [Step], slips: [Slip], similar: Table) -> Bool {
  steps.size == slips.size and every at, step in steps {
    step.slip == slips[at]
      and if step.slip.change is :replace(pair) { similar.allows(pair.from, pair.to) }
  }
}

fn replay(slip: Slip, word: [Char], similar: Table) -> Step? {
  if slip.change is :replace(pair) and not similar.allows(pair.from, pair.to) { return none }
  Step { slip, word: try slip.apply(word) }
}

// Keeps, for each name, all of the evidence that has the fewest slips.
pub fn closest(found: [Evidence]) -> List<Evidence> {
  // A name reachable in one slip is never explained with two.
  claim every kept in result { found.has(kept) and not is_beaten(kept, found) }

  // A name equally close to several marks is listed under all of them.
  claim every one in found {
    if not is_beaten(one, found) { result.has(one) }
  }

  reached = Set.of(found.map(one => (one.disputed.line_number, one.steps.size)))
  found.filter(one => {
    line_number = one.disputed.line_number
    not reached.has((line_number, one.steps.size - 1))
      and not reached.has((line_number, one.steps.size - 2))
  })
}

spec fn is_beaten(one: Evidence, found: [Evidence]) -> Bool {
  any other in found {
    other.disputed.line_number == one.disputed.line_number and other.steps.size < one.steps.size
  }
}
