import random
import ./loads
import ./model
import ./samples { name_of, table_of }
import ./skeletons { Alphabet }

fn head_of(skeleton: [u8]) -> u64 { skeleton.first_items(head_size).load_le64_padded() }

test "every word within two slips gets through" (_seed: u16) {
  (mark, groups) = (model.any_word(13), model.any_groups())
  trace((mark, groups))
  alphabet = Alphabet([name_of(mark)], table_of(model.table_text(groups)))
  filter = HeadFilter([alphabet.skeleton(mark.char_list())], alphabet.rules)
  for word, _ in model.distances(mark, groups) {
    expect filter.may_have(head_of(alphabet.skeleton(word.char_list())))
  }
}

// The filter lets some other heads through, and so could hide one that was left out.
test "the shuffles make the head of every word within two slips" (_seed: u16) {
  set_time_limit(120s)
  load = loads.any_load()
  trace((load.marks, load.groups))
  alphabet =
    Alphabet(load.marks.map(mark => name_of(mark)), table_of(model.table_text(load.groups)))
  shuffler = Shuffler(alphabet.rules)
  seed = shuffler.seed(alphabet.skeleton(load.marks[0].char_list()))
  var made = Set<u64>()
  for initial in 0..initial_count {
    var heads = List<u64>()
    if ((seed.initials >> initial) & 1) != 0 { shuffler.add_heads(seed, u8(initial), edit heads) }
    made.extend(heads.filter(head => initial_of(head) == initial).map(head => trimmed(head)))
  }

  for word, _ in model.distances(load.marks[0], load.groups) {
    expect made.has(head_of(alphabet.skeleton(word.char_list())))
  }
}

test "a filter of many marks has them all, and turns away nearly all other words" {
  var rng = random.new(1)
  words = List.filled_by(4000, _ => List.filled_by(10, _ => u8(2 + rng.below(26))))
  filter = HeadFilter(words[..2000], [])
  heads = words.map(word => head_of(word))
  expect heads[..2000].all(head => filter.may_have(head))
  expect heads[2000..].count(head => filter.may_have(head)) < 40
}

expect trimmed(0x0500_0302) == 0x0302
expect trimmed(0x8500_03ff_8180) == 0x03ff_8180
