// What the report says about the evidence. report.stet is proved to write exactly this.
import ./evidence { Evidence }
import ./names { Name }
import ./slips { Change, Slip }
import ./spellings { utf8 }

// A match, and its line in the whole list of names.
pub spec data Listing { evidence: Evidence, line_number: Int }

pub spec fn group(mark: Name, number: Int, all: [Listing]) -> List<u8> {
  opaque
  listed = under(all, number)
  heading(mark, listed.size) + entries(listed) + "\n"
}

// A mark has each of its matches once, and no others. Its whole matches come first.
pub spec fn under(all: [Listing], mark: Int) -> List<Listing> {
  of_kind(all, mark, is_inside: false) + of_kind(all, mark, is_inside: true)
}

pub spec fn of_kind(all: [Listing], mark: Int, is_inside: Bool) -> List<Listing> {
  with_slips(all, mark, is_inside, 0)
    + with_slips(all, mark, is_inside, 1)
    + with_slips(all, mark, is_inside, 2)
}

pub spec fn heading(mark: Name, count: Int) -> List<u8> {
  mark.written.bytes
    + ": "
    + decimal_with_commas(count)
    + if count == 1 { " name\n" } else { " names\n" }
}

pub spec fn with_slips(
  all: [Listing],
  mark: Int,
  is_inside: Bool,
  slip_count: Int,
) -> List<Listing> {
  all.filter(one => {
    one.evidence.mark.number == mark
      and one.evidence.is_inside() == is_inside
      and one.evidence.route.slip_count() == slip_count
  })
}

pub spec fn entries(listed: [Listing]) -> List<u8> {
  listed.flat_map(one => entry(one.evidence, one.line_number))
}

// The name is given as its line spells it, and the last step ends at its label.
pub spec fn entry(one: Evidence, line_number: Int) -> List<u8> {
  opaque
  title(one, line_number) + slip_steps(one) + if one.is_inside() { addition(one) } else { [] }
}

pub spec fn title(one: Evidence, line_number: Int) -> List<u8> {
  summary = match (one.is_inside(), one.route) {
    (false, :itself) => "): the mark itself\n"
    (false, :one(_)) => "): 1 slip\n"
    (false, :two(_, _)) => "): 2 slips\n"
    (true, :itself) => "): contains the mark itself\n"
    (true, :one(_)) => "): contains the mark with 1 slip\n"
    (true, :two(_, _)) => "): contains the mark with 2 slips\n"
  }

  "  " + one.disputed.written + " (line " + signed_decimal(line_number) + summary.bytes
}

pub spec fn slip_steps(one: Evidence) -> List<u8> {
  (mark, piece, changes) = (one.mark.label, one.piece.letters(one.disputed.label), one.changes.all)
  match one.route {
    :itself => []
    :one(only) => step(only.change_in(changes), only.at, mark, piece)
    :two(first, second) => {
      change = first.change_in(changes)
      between = change.made(first.at, mark)
      if is_repeat(change, first, second, mark, between) {
        repeated_step(change, first.at, second.at - change.growth(), mark, piece)
      } else {
        step(change, first.at, mark, between)
          + step(second.change_in(changes), second.at, between, piece)
      }
    }
  }
}

// True if the second slip makes the first's change again, to the same letters further on in the
// mark. One that works on what the first made has no position in the mark, so it isn't a repeat.
pub spec fn is_repeat(
  change: Change,
  first: Slip,
  second: Slip,
  mark: [Char],
  between: [Char],
) -> Bool {
  first.change == second.change
    and second.at - change.growth() >= first.at + change.reach()
    and meets_same_letters(change, first.at, mark, second.at, between)
}

pub spec fn meets_same_letters(
  change: Change,
  at: Int,
  word: [Char],
  other_at: Int,
  other: [Char],
) -> Bool {
  letter_at(word, at) == letter_at(other, other_at)
    and if change is :swap { letter_at(word, at + 1) == letter_at(other, other_at + 1) }
}

// A reader who has only the one step can follow it. The mark has the quoted letters at both of its
// positions, they don't overlap, and to change both gives the piece.
pub proof fn repeat_is_true(
  change: Change,
  first: Slip,
  second: Slip,
  mark: List<Char>,
  between: List<Char>,
  piece: List<Char>,
) {
  require change.gives(first.at, mark, between), change.gives(second.at, between, piece)
  require is_repeat(change, first, second, mark, between)

  spec again_at = second.at - change.growth()
  claim first.at + change.reach() <= again_at and again_at + change.reach() <= mark.size
  claim action(change, first.at, mark) == action(change, again_at, mark)

  // The slip on the right is made first, so that it doesn't move the other's position.
  claim change.gives(again_at, mark, change.made(again_at, mark))
    and change.gives(first.at, change.made(again_at, mark), piece)
}

pub spec fn addition(one: Evidence) -> List<u8> {
  "    "
    + utf8(one.piece.letters(one.disputed.label))
    + " -> "
    + utf8(one.disputed.label)
    + added(utf8(one.before()), utf8(one.after()))
}

pub spec fn added(before: [u8], after: [u8]) -> List<u8> {
  if after.is_empty() { return ": add \"" + before + "\" before\n" }
  if before.is_empty() { return ": add \"" + after + "\" after\n" }
  ": add \"" + before + "\" before and \"" + after + "\" after\n"
}

pub spec fn step(change: Change, at: Int, word: [Char], slipped: [Char]) -> List<u8> {
  opaque
  arrow(utf8(word), utf8(slipped))
    + action(change, at, word)
    + " at position "
    + signed_decimal(at + 1)
    + "\n"
}

pub spec fn repeated_step(
  change: Change,
  at: Int,
  again_at: Int,
  word: [Char],
  slipped: [Char],
) -> List<u8> {
  opaque
  arrow(utf8(word), utf8(slipped))
    + action(change, at, word)
    + " at positions "
    + signed_decimal(at + 1)
    + " and "
    + signed_decimal(again_at + 1)
    + "\n"
}

pub spec fn arrow(word: [u8], slipped: [u8]) -> List<u8> { "    " + word + " -> " + slipped + ": " }

pub spec fn action(change: Change, at: Int, word: [Char]) -> List<u8> {
  match change {
    :swap => "swap " + quoted(letter_at(word, at)) + " and " + quoted(letter_at(word, at + 1))
    :drop => "drop " + quoted(letter_at(word, at))
    :double => "double " + quoted(letter_at(word, at))
    :replace(pair) => "replace " + quoted(utf8(pair.from)) + " with " + quoted(utf8(pair.to))
  }
}

pub spec fn letter_at(word: [Char], at: Int) -> List<u8> {
  if word.get(at) is some(letter) { utf8_of(Int(letter)) } else { [] }
}

pub spec fn quoted(text: [u8]) -> List<u8> {
  opaque
  is_ascii = every byte in text { byte < 128 }
  if not is_ascii and text.size <= 8 and code_points(text) is some(note) {
    return "\"" + text + "\"" + note
  }

  "\"" + text + "\""
}

// A lookalike can't be told from the real letter on paper, so beyond ASCII it gets its code points.
// This is the one part of the wording that's shared with the code, and so is only tested.
pub fn code_points(text: [u8]) -> Text? {
  if text.is_ascii() { return none }
  " ({text.utf8_lossy().char_list().map(names.code_point).join(" ")})"
}
