import ./samples { name_of, table_of }

fn alphabet_of(marks: Str, similar: Str) -> Alphabet {
  Alphabet(marks.words().map(name_of), table_of(similar))
}

fn Alphabet.confuses(self, one: Str, other: Str) -> Bool {
  @skeleton(one.char_list()) == @skeleton(other.char_list())
}

test "a lookalike that the marks seldom use leaves the skeleton as it is" {
  alphabet = alphabet_of("oooooooo google b0x", "o 0 о\ne é")
  expect alphabet.confuses("google", "g0оglé")
  expect not alphabet.confuses("google", each("goggle", "goozle"))
  expect alphabet.rules.is_empty()
}

test "any other lookalike is kept as a rule, in both directions" {
  alphabet = alphabet_of("mail", "l i\nm rn")
  expect not alphabet.confuses("mail", "mall")
  expect alphabet.rules.size == 4
}

test "there may be more letters than classes" {
  letters = List.filled_by(600, at => Char.of(u32(0x4e00 + at)) else panic("it's a letter"))
  alphabet = alphabet_of(letters.map(letter => "{letter}").join(" "), "")
  expect not alphabet.skeleton(letters).has(each(no_letter, foreign))
}

test "lookalikes that many letters share go in one class of their own" {
  alphabet = alphabet_of("abc", "a 1 2\nb 1 2\nc 1 2")
  expect alphabet.confuses("1", "2") and not alphabet.confuses("1", each("a", "b", "c"))
  expect alphabet.rules.size == 6
}
