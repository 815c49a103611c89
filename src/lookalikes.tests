import sim
import ./loads
import ./samples { every_letter, table_of }

fn allows(text: Str, from: Str, to: Str) -> Bool {
  table_of(text).allows(Lookalike { from: from.char_list(), to: to.char_list() })
}

test "the entries of a line stand for each other, both ways" {
  expect allows("l 1 i", "l", "1") and allows("l 1 i", "i", "1") and allows("l 1 i", "1", "l")
  expect allows("# pairs\n\nm\trn", "rn", "m")
}

test "likeness doesn't carry from one line to another" {
  expect allows("1 l\nl i", "l", each("1", "i"))
  expect not allows("1 l\nl i", "1", "i")
}

test "case is ignored, as it is in names" {
  expect allows("l I", "l", "i")
  expect not allows("o O 0", "o", "o")
}

test "a mistaken line is refused" {
  expect table_of("o0") fails Problem.lone_entry
  expect table_of("m iii") fails Problem.bad_entry("iii")
  expect table_of("- .") fails Problem.bad_entry(".")
  expect table_of("o 0\u{200b}") fails names.Problem.forbidden('\u{200b}')
  expect table_of("o, 0") fails names.Problem.forbidden(',')
}

const line_breaks = "\n\r\u{b}\u{c}\u{85}\u{2028}\u{2029}".char_list()

// Unicode's other white space.
const spaces = "\t \u{a0}\u{1680}\u{202f}\u{205f}\u{3000}".char_list()
  + loads.letters_from(0x2000, 11).join("").char_list()

fn any_gap() -> Text {
  kinds = [line_breaks, spaces]
  Text.from_chars(List.filled_by(1 + Sim.below(2), _ => sim.one_of(sim.one_of(kinds))))
}

test "entries are alike just if an editor shows them on one line" (_seed: u16) {
  var text = any_gap(), lines: List<Text> = [""], has_odd_break = false
  for at, (first, second) in [("a", "b"), ("c", "d"), ("e", "f")] {
    gap = any_gap()
    text.add("{first}{sim.one_of(spaces)}{second}{gap}")
    lines[lines.size - 1].add(first + second)
    if at < 2 and gap.char_list().any(letter => line_breaks.has(letter)) {
      lines.push("")
      has_odd_break = has_odd_break or not gap.has('\n')
    }
  }

  trace(text)
  if has_odd_break {
    expect table_of(text) fails _
    return
  }

  for from in "a b c d e f".words() {
    for to in "a b c d e f".words() {
      expect allows(text, from, to)
        == (from != to and lines.any(line => line.contains(from) and line.contains(to)))
    }
  }
}

// Returns the letters in lower case, with their accents typed separately.
fn without_capitals(text: Str) -> Text { unicode.lower_simple(unicode.nfd(text)) }

fn is_capital(letter: Char) -> Bool { unicode.lower_char(letter) != letter }

test "an entry with no capital is read as it's written, or is refused by its code point" {
  set_time_limit(120s)
  letters = every_letter().filter(letter => {
    names.is_allowed(letter) and letter != '.' and unicode.is_printable(letter)
  })

  for letter in letters.filter(letter => not is_capital(letter)) {
    shapes = parse_group("- {letter}") catch failure {
      match failure {
        Problem(:bad_entry(_)) => expect unicode.nfc("{letter}").char_count() > 2
        Problem(problem) => expect problem.message().contains(names.code_point(letter))
        names.Problem(_) => panic("the letter is allowed")
      }

      continue
    }

    expect without_capitals(Text.from_chars(shapes[1])) == unicode.nfd("{letter}")
  }
}

test "a small letter that would be misread is refused, wherever it is" {
  letter = each('ſ', '\u{b5}', 'ϖ', 'ẛ', 'ᾳ', '\u{345}', 'ᲂ', 'ﬅ')
  expect table_of(
    each("x {letter}", "{letter} x", "x y{letter}", "x y {letter}Z")
  ) fails Problem.misread(letter)
}

test "capitals, other forms and accents that are typed another way are still entries" {
  for letter in every_letter().filter(is_capital) {
    expect parse_group("- {letter}")[1] == names.fold("{letter}")
  }

  expect allows("σ ς", "σ", "ς") and allows("fi ﬁ", "fi", "ﬁ") and allows("b ß", "b", "ß")
  expect allows(each("a \u{1f71}", "a α\u{301}"), "a", "\u{3ac}")
  expect allows("a \u{ab7a}", "a", "\u{13aa}")  // These are a Cherokee letter and its capital.
  expect table_of("# f ſ").pairs().is_empty()
}
