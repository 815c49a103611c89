fn Spelling.text(self) -> Text {
  var out = List<u8>()
  @add_to(edit out)
  out.into_text_lossy()
}

test "a letter can be replaced anywhere, even in the longest word" {
  letters = each("a", "aя€😀", "😀").repeat(64).char_list().first_items(each(1, 32, 33, 64)).list()
  (word, inserted) = (Spelling(letters), each("", "b", "😁😁"))
  var slipped = Spelling()
  for at, letter in letters {
    start = word.start_of(at)
    expect word.letter_from(start) == Letters.of("{letter}")
    slipped.splice(word, start, letter.utf8_size(), Letters.of(inserted))
    expect slipped.text()
      == Text.from_chars(letters[..at] + inserted.char_list() + letters[at + 1..])
    expect slipped.start_of(at + inserted.char_count()) == start + inserted.size
  }
}
