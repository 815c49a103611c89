import random
import ./model
import ./samples { name_of, table_of }
import ./skeletons { Alphabet }

fn head_of(skeleton: [u8]) -> u64 { skeleton.first_items(head_size).load_le64_padded() }

test "every word within two slips gets through" (_seed: u16) {
  (mark, groups) = (model.any_word(13), model.any_groups())
  trace((mark, groups))
  alphabet = Alphabet([name_of(mark)], table_of(model.table_text(groups)))
  filter = HeadFilter([alphabet.skeleton(mark.char_list())], alphabet.rules)
  for word, _ in model.distances(mark, groups) {
    expect filter.may_have(hash_of(head_of(alphabet.skeleton(word.char_list()))))
  }
}

test "a filter that takes several rounds has every mark, and turns away nearly all other words" {
  var rng = random.new(1)
  words = List.filled_by(4000, _ => List.filled_by(10, _ => u8(2 + rng.below(26))))
  filter = HeadFilter(words[..2000], [])
  hashes = words.map(word => hash_of(head_of(word)))
  expect hashes[..2000].all(hash => filter.may_have(hash))
  expect hashes[2000..].count(hash => filter.may_have(hash)) < 40
  expect filter.may_have_x16(hashes[1990..])
    == masks.bitmask_x16(lane => filter.may_have(hashes[1990 + lane]))
}

expect hash_of(0x0500_0302) == hash_of(0x0302)
