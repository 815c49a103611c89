import ./samples { every_letter }

fn label_of(line: Str) -> Text {
  name = parse(line) else panic("the line holds a name")
  Text.from_chars(name.label)
}

fn is_refused_or_read_as(line: Str, plain: Str) -> Bool {
  name = parse(line) catch _ { return true }
  name == parse(plain)
}

test "the ending begins at the first dot" {
  expect label_of(each("acme", "acme.com", "acme.co.uk", "acme.com.")) == "acme"
  expect label_of(each("www.com", "www.com.")) == "www"
}

test "no host name hides a registered label of four letters or more" {
  host = each("a", "login", "xn--bcher-kva", "é", "a.b", "a.co.uk")
  label = each("visa", "paypa1", "xn--pypal-4ve", "яндекс")
  expect parse("{host}.{label}{each(".de", ".com", ".com.", ".co.uk")}") fails _
}

test "a name keeps its spelling, but is compared without case" {
  expect parse("\u{feff} AcMe.COM\r") == Name { written: "AcMe.COM", label: "acme".char_list() }
  expect label_of("ΟΔΟς.gr") == "οδος"
}

test "an international name has one label, however it's written" {
  expect label_of(each("bücher.de", "BÜCHER.de", "bu\u{308}cher.de", "XN--BCHER-KVA.de"))
    == "bücher"
}

test "a dotted capital I is read as it's registered, however it's typed" {
  expect label_of(each("İpek.com", "I\u{307}pek.com", "xn--ipek-qwc.com")) == "i\u{307}pek"
}

test "every letter is read the same in lower case, and with its accents typed separately" {
  for letter in every_letter().filter(unicode.is_letter) {
    typed = "{letter}"
    for other in [unicode.lower(typed), unicode.nfd(typed)] {
      if other != typed { expect fold(other) == fold(typed) }
    }
  }
}

test "blank lines and comments hold no name" { expect parse(each("", " \r", "# a, b")) is none }

test "a comment can't hide the lines that follow a bare CR" {
  expect parse("# names\racme.com\r") fails :forbidden('\r')
  expect parse("# names\r") is none
}

test "a comment can't hide the first name of a list that's joined to it" {
  expect parse("# the end\u{feff}acme.com") fails :forbidden('\u{feff}')
}

test "a name that begins a line in some editor, or began a file, is read or refused" {
  before = each("", " ", "#", "# a note", "\u{feff}# é", "other", "other.com")
  boundary = each("\r", "\u{b}", "\u{c}", "\u{85}", "\u{2028}", "\u{2029}", "\u{feff}")
  expect is_refused_or_read_as("{before}{boundary}acme.com", "acme.com")
}

test "any kind of space around a name is ignored" {
  space = each("\t", "\u{b}", "\u{c}", "\u{85}", "\u{a0}", "\u{2028}", "\u{202f}", "\u{3000}")
  expect label_of("{space}acme.com{space}") == "acme"
}

test "the limit counts letters and not bytes" {
  letter = each("a", "я")
  expect label_of(letter.repeat(63) + ".com") == letter.repeat(63)
  expect parse(letter.repeat(64) + ".com") fails :too_long
}

test "a huge international name is refused before it's decoded" {
  expect parse("xn--{"9".repeat(1000)}.com") fails :too_long
}

test "what isn't a registered name is refused" {
  expect parse([0xff]) fails :not_utf8
  expect parse("https://acme.com") fails :forbidden(':')
  expect parse("acme.com,2020") fails :forbidden(',')
  expect parse("acme corp") fails :forbidden(' ')
  expect parse("acme.\u{202e}moc") fails :forbidden('\u{202e}')
  expect parse("acme。com") fails :forbidden('。')
  expect parse(".com") fails :no_label
  expect parse("www.acme.com") fails :host_name
  expect parse(each("xn--bcher-kv.de", "xn--acme-.com", "xn--.com")) fails :bad_punycode
  expect parse("xn--a.com") fails :forbidden('\u{80}')
}

test "a Latin name is refused, or read as it looks, whatever invisible character it holds" {
  invisible = every_letter().filter(unicode.is_default_ignorable)
  expect invisible.size > 4000
  plain = "acme.com"
  for letter in invisible {
    for at in 0..=plain.size {
      expect is_refused_or_read_as("{plain[..at]}{letter}{plain[at..]}", plain)
    }
  }
}

fn is_pasted(letter: Char) -> Bool {
  "©®℠™«»".contains("{letter}")
    or 0x2010 <= Int(letter) <= 0x205e
    or 0xff01 <= Int(letter) <= 0xff5e
}

fn problem_with(line: Str) -> Problem? {
  _ = parse(line) catch problem { return problem }
  none
}

test "every sign from pasted text is refused by its code point, wherever it is in a name" {
  signs = every_letter().filter(is_pasted)
  expect signs.size == 6 + 79 + 94
  plain = each("acme", "acme.co.uk", "xn--bcher-kva.de", "www.a.b c")
  for sign in signs {
    for at in 0..=plain.size {
      if sign.is_space() and (at == 0 or at == plain.size) { continue }
      expect problem_with("{plain[..at]}{sign}{plain[at..]}") == :forbidden(sign)
    }
  }
}

// Returns each character that's a special form of some others, with those others.
fn compatibility_forms() -> List<(Char, Text)> {
  every_letter()
    .map(letter => (letter, unicode.nfkd("{letter}")))
    .filter(((letter, plain)) => plain != unicode.nfd("{letter}"))
}

test "any special form of a letter is refused by its code point, or read as its plain spelling" {
  set_time_limit(120s)
  forms = compatibility_forms()
  expect forms.size > 3800
  for (form, plain) in forms.filter(((form, _)) => not form.is_space()) {
    for (before, after) in [("", ""), ("A", "b.com"), ("é", "\u{301}.co.uk")] {
      line = "{before}{form}{after}"
      if problem_with(line) is some(problem) {
        expect problem.message().contains(code_point(form))
      } else {
        expect label_of(line) == label_of("{before}{plain}{after}")
      }
    }
  }
}

test "any other character that can be seen is still a letter" {
  set_time_limit(120s)
  expect "·・😀".char_list().all(is_allowed)
  forms = Set.of(compatibility_forms().map(((form, _)) => form))
  for letter in every_letter().filter(letter => is_allowed(letter) and not is_pasted(letter)) {
    expect parse(if forms.has(letter) { "a.{letter}" } else { "a{letter}" }) succeeds
  }
}

test "just the forms that are plain without their case may come before the ending" {
  set_time_limit(120s)
  accepted = compatibility_forms()
    .map(((form, _)) => form)
    .filter(form => problem_with("a{form}b.com") is none)
  expect Text.from_chars(accepted) == "\u{b5}ſϐϑϕϖϰϱϴϵẛ"
}

test "a form is given as it's written, and isn't hidden by one that's accepted" {
  expect parse("\u{b5}Ⅷ.com") fails :compatibility_form('Ⅷ')
  expect parse("xn--pﬁzer.com") fails :compatibility_form('ﬁ')
}

test "a sign may be in a comment, or in what an xn-- name decodes to" {
  expect parse("# “Acme®” – ｃｏｍ") is none
  expect label_of("xn--cocacola-vn3d.com") == "coca–cola"
}

test "a joiner is a letter of the names that are spelled with one" {
  persian = "نامه\u{200c}ای"
  expect label_of(each("{persian}.ir", "xn--mgba3gch31f060k.ir")) == persian
  expect label_of("ශ්\u{200d}රී.lk") == "ශ්\u{200d}රී"
}
