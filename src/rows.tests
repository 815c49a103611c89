import ./samples { replacing }

// Its letters all have different bytes, so any lane that's picked wrongly shows.
const alphabet = "abcdefghijklmnopqrstuvwxyzABCDEFGHIJKLMNOPQRSTUVWXYZ0123456789-_"

fn check_every_slip<width>(size: Size) {
  word = alphabet[..size].char_list()
  for at in 0..size {
    var changes: List<Change> = [:swap, :drop, :double]
    for from in [alphabet[at..].first_bytes(1), alphabet[at..].first_bytes(2)] {
      changes += [replacing(from, "é"), replacing(from, "ья")]
    }

    for change in changes {
      var slipped = List<Char>()
      if not change.apply(at, word, edit slipped) { continue }
      expected = padded<width>(slipped.first_items(width))
      expect Pattern(change).apply(padded<width>(word), at) == expected
    }
  }
}

test "a pattern does what its slip does, at every position of every width" {
  spare = each(0, 1, 2, 15)
  check_every_slip<16>(16 - spare)
  check_every_slip<32>(32 - spare)
  check_every_slip<64>(64 - spare)
}
