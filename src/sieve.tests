import ./samples { name_of, table_of }
import ./skeletons { Alphabet }

// Returns each piece that gets through, and the slips that it may take.
fn sifted(name: Str) -> List<(Text, Int)> {
  marks = [name_of("IBM"), name_of("Visa"), name_of("Microsoft")]
  alphabet = Alphabet(marks, table_of(""))
  skeletons = marks.map(mark => alphabet.skeleton(mark.label))
  letters = name.char_list()
  var skeleton = [u8(0); max_width]
  skeleton[..letters.size].copy_from(alphabet.skeleton(letters))
  Sieve(skeletons)
    .prospects(letters, skeleton, HeadFilter(skeletons, alphabet.rules))
    .map(one => (Text.from_chars(letters[one.piece.start..one.piece.end]), one.max_slips))
}

test "a piece that may take no slips only gets through as a mark itself" {
  expect sifted("myvisa").has(("visa", 0)) and sifted("x-ibm").has(("ibm", 0))
  expect sifted(each("myivsa", "x-bim", "ibm24")).all(((_, max_slips)) => max_slips > 0)
}

test "a piece gets through at the very end of the longest name" {
  expect sifted("{"x".repeat(54)}micorsoft").has(("micorsoft", 1))
  expect sifted("{"x".repeat(59)}-ibm").has(("ibm", 0))
}

test "few of an unrelated name's 2,016 pieces get through" {
  expect sifted("weather-".repeat(8).first_bytes(63)).size < 20
}

test "a piece may be two letters longer than the longest mark, and no more" {
  expect sifted("mmicrosoftt-x").has(("mmicrosoftt", 2))
  expect sifted("microsoft-support").all(((piece, _)) => piece.size <= 11)
}
