import random
import ./loads
import ./model
import ./samples { name_of, table_of }
import ./skeletons { Alphabet }

fn BagIndex.lots(self, take keys: List<Keyed>) -> List<List<Candidate>> {
  var lots = List<List<Candidate>>(), at = 0
  wanted = @sift(keys)
  while at < wanted.size {
    (lot, used) = @first_lot(wanted[at..])
    lots.push(lot)
    at += used
  }

  lots
}

fn BagIndex.marks_for(self, classes: [u8], slip_count: Int) -> List<u32> {
  skeleton = rows.padded<max_width>(classes.map(class => Char(class)))
  own = Keyed { key: key_of(skeleton) }
  var wanted = List<Keyed>()
  if slip_count == 2 { @add_two_slip_keys(skeleton, own, edit wanted) } else { wanted.push(own) }
  @lots(wanted).flatten().map(candidate => candidate.mark)
}

test "every word within two slips leads to its mark" (_seed: u16) {
  (marks, groups) = (model.any_marks(), model.any_groups())
  trace((marks, groups))
  alphabet = Alphabet(marks.map(mark => name_of(mark)), table_of(model.table_text(groups)))
  index = BagIndex(marks.map(mark => alphabet.skeleton(mark.char_list())), alphabet.rules)
  for number, mark in marks {
    for word, slip_count in model.distances(mark, groups) {
      expect index.marks_for(alphabet.skeleton(word.char_list()), slip_count).has(u32(number))
    }
  }
}

test "a key may have more marks than one scan covers, and leads to no others" {
  marks = List.filled_by(200, number => List.filled(5, u8(2 + number % 2)))
  expect Set.of(BagIndex(marks, []).marks_for(marks[0], 0))
    == Set.of(List.filled_by(100, half => u32(2 * half)))
}

test "a rule for two letters works in every class, and isn't applied to a row's padding" {
  class = u8(each(1..class_count))
  pair = Lookalike { from: [Char(class), Char(u8(7))], to: [Char(u8(9))] }
  index = BagIndex([[class, 7, class], [9, 8]], [pair, Lookalike { from: pair.to, to: pair.from }])
  expect index.marks_for([9, class], 1).has(0) and index.marks_for([class, 7, 8, 8], 2).has(1)

  // This class shares its lane of a ShapeFinder with the padding.
  sharing = Lookalike { from: [Char(class), Char(u8(64))], to: pair.to }
  expect BagIndex([[class, 64]], [sharing]).marks_for([9], 1).has(0)
}

test "a name's candidates all come in one lot" {
  marks = List.filled(lot_size / 2 + 1, List.filled(1, u8(2)))
  key = weigh([Char(u8(2))])
  lots = BagIndex(marks, []).lots(List.filled_by(6, at => Keyed { owner: u32(at / 3), key }))
  expect lots.map(lot => Set.of(lot.map(candidate => candidate.name)).keys()) == [[0], [1]]
}

// Each family of lookalikes is on one line of the table, or is a chain of lines.
fn in_families(letters: [Text], family_size: Size, is_chained: Bool) -> model.Groups {
  families = letters.chunks(family_size).map(family => copy family)
  if not is_chained { return families }
  families.flat_map(family => List.filled_by(family.size - 1, at => copy family[at..at + 2]))
}

// Returns the share of 1,000 random marks that a random name is tried against.
fn share_tried(letters: [Text], groups: model.Groups, edit rng: random.Rng) -> F64 {
  words = List.filled_by(1050, _ => {
    List.filled_by(3, _ => letters[rng.below(letters.size)]).join("")
  })

  (marks, unrelated) = (words[..1000].map(mark => name_of(mark)), words[1000..])
  alphabet = Alphabet(marks, table_of(model.table_text(groups)))
  index = BagIndex(marks.map(mark => alphabet.skeleton(mark.label)), alphabet.rules)
  tried = unrelated.map(word => Set.of(index.marks_for(alphabet.skeleton(word.char_list()), 2)))
  F64(tried.sum(found => found.size)) / F64(unrelated.size * marks.size)
}

test "a name is tried against few marks, however many letters have lookalikes" (seed: u16) {
  set_time_limit(120s)
  var rng = random.new(Int(seed))
  letters = loads.letters_from(0x4e00, each(120, 600, 3000))
  groups = in_families(letters, each(2, 3, 6), each(false, true))
  expect share_tried(letters, groups, edit rng) < 0.02
}

// No choice of classes makes a letter the same as two others, so each of these lines is a rule.
test "so it is when thousands of letters each look like two others" (seed: u16) {
  set_time_limit(120s)
  var rng = random.new(Int(seed))
  letters = loads.letters_from(0x4e00, each(2000, 6000))
  halves = letters[..each(100, letters.size)]
  groups = in_families(letters, 2, false).first_items(each(0, 1000)) + List.filled_by(2000, _ => {
    pair = halves[rng.below(halves.size)] + halves[rng.below(halves.size)]
    [letters[rng.below(letters.size)], pair]
  })

  expect share_tried(letters, groups, edit rng) < 0.002
}
