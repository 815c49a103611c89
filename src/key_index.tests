import ./rows

test "finds each position of a key, and no other" (keys: List<u64>, other: u64) {
  repeated = keys + keys
  index = KeyIndex(repeated)
  for key in keys { expect index.may_have(key) }
  for key in keys + [other] {
    var found = List<Int>()
    index.each_position(key, position => found.push(position))
    expect found == List.filled_by(repeated.size, at => Int(at)).filter(at => repeated[at] == key)
  }
}

test "the filter turns away nearly all absent names, even similar ones" {
  keys = List.filled_by(10_000, number => rows.word_key("shop-{number}".char_list()))
  index = KeyIndex(keys[..5000])
  expect keys[5000..].count(key => index.may_have(key)) < 100
}
