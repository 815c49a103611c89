// Why the index has all of a mark's keys, and leads to every mark that has a key.
part of bags

spec fn bucket(key: u32, bucket_count: Int) -> Int { Int(key) * bucket_count / (1 << 32) }

// True if the mark's keys before `end` have their entries.
spec fn are_entries(placed: [u32], all: MarkKeys, mark: Int, end: Int, mark_bits: Int) -> Bool {
  0 <= mark < all.starts.size
    and 0 <= mark_bits < 32
    and end <= all.keys.size
    and every at in all.starts[mark]..end {
      placed.get(at) == entry_for(all.keys[at], u32.wrap(mark), mark_bits)
    }
}

// True if the entry is for another key, or its mark has been paired with the name.
spec fn BagIndex.is_taken(self, at: Int, one: Keyed, found: [Candidate]) -> Bool {
  mark_mask = u32((1 << @mark_bits) - 1)
  if @entries.items.get(at) is some(entry) and (entry & ~mark_mask) == one.key <<% @mark_bits {
    found.has(Candidate { name: one.owner, mark: entry & mark_mask })
  }
}

spec fn weight_of_lanes(row: [u8], start: Int, end: Int) -> u32 {
  decreases end - start

  if end <= start { return 0 }
  weight_of_lanes(row, start, end - 1) +% weights[row.get(end - 1) else 0]
}

proof fn weighs_lanes(row: [u8], word: [Char], start: Int, end: Int) {
  require is_skeleton_of(row, word), 0 <= start <= end <= row.size
  claim weighing.key(word[..min(end, word.size)])
    == weighing.key(word[..min(start, word.size)]) +% weight_of_lanes(row, start, end)

  if start < end { weighs_lanes(row, word, start, end - 1) }
}

// True if the effect is among these, or could never apply.
spec fn Effects.has(self, needs: [Char], addend: u32) -> Bool {
  if not is_outline(needs) { return true }
  if needs is [first, second] {
    return @pairs.has(Int(first) * class_count + Int(second), addend)
      and (first == second or @unlike_pairs.knows(needs))
  }

  if needs is [only] {
    any single in @singles { single.needs == Int(only) and single.addend == addend }
  }
}

spec fn is_sorted_into(
  effect: Effect,
  singles: [Single],
  pairs: [(Size, u32)],
  unlike_pairs: [List<Char>],
) -> Bool {
  if effect.needs is [first, second] {
    return (any pair in pairs {
      pair.0 == Int(first) * class_count + Int(second) and pair.1 == effect.addend
    }) and (first == second or unlike_pairs.has(effect.needs))
  }

  if effect.needs is [only] {
    any single in singles { single.needs == Int(only) and single.addend == effect.addend }
  }
}

spec fn Effects.applies(self, effect: Effect, word: [Char]) -> Bool {
  1 <= effect.needs.size <= 2 and @has(effect.needs, effect.addend) and contains(word, effect.needs)
}

spec fn Effects.is_pair_at(self, row: [u8], at: Int) -> Bool {
  0 <= at < row.size - 1
    and row[at] != no_letter
    and (row[at] == row[at + 1] or @unlike_pairs.may_begin(row[at], row[at + 1]))
}

spec fn Effects.has_added(self, row: [u8], at: Int, from: Keyed, out: [Keyed]) -> Bool {
  0 <= at < row.size - 1 and every addend: u32 {
    if @pairs.has(Int(row[at]) * class_count + row[at + 1], addend) { out.has(from.plus(addend)) }
  }
}

spec fn has_less_two(keys: [u32], skeleton: [u8], end: Int, key: u32) -> Bool {
  every second in 0..min(end, skeleton.size) {
    every first in 0..second {
      keys.has(key -% weights[skeleton[first]] -% weights[skeleton[second]])
    }
  }
}

spec fn Effects.turn(self, from: [Char], to: [Char], extra: u32) -> Bool {
  @has(from, weighing.key(to) -% weighing.key(from) +% extra)
}

spec fn are_for_mark(effects: Effects, mark: [Char], rules: [Lookalike]) -> Bool {
  (if is_outline(mark) {
    every letter in mark {
      effects.turn([letter], [], 0) and effects.turn([letter], [letter, letter], 0)
    }
  })
    and every rule in rules {
      effects.turn(rule.from, rule.to, 0)
        and effects.turn(rule.from, rule.to[1..], after_second_drop)
        and effects.turn(rule.from, rule.to[..rule.to.size - 1], after_second_drop)
    }
}

spec fn are_for_names(effects: Effects, rules: [Lookalike]) -> Bool {
  (every class in 0..class_count {
    effects.turn([Char(u8(class)), Char(u8(class))], [Char(u8(class))], 0)
  }) and every rule in rules { effects.turn(rule.to, rule.from, 0) }
}

spec fn are_keys_of(keys: [u32], mark: [Char], rules: [Lookalike]) -> Bool {
  every key: u32 {
    if is_outline(mark) and is_for_mark(key, mark, rules) { keys.has(key) }
  }
}

// True if each effect that applies to the word has added its key.
spec fn Effects.have_added(self, word: [Char], own: Keyed, out: [Keyed]) -> Bool {
  every effect: Effect {
    if @applies(effect, word) { out.has(own.plus(effect.addend)) }
  }
}

proof fn turns_into(
  effects: Effects,
  word: [Char],
  own: Keyed,
  out: [Keyed],
  from: List<Char>,
  to: [Char],
  extra: u32,
) {
  require effects.have_added(word, own, out),
    effects.turn(from, to, extra),
    1 <= from.size <= 2,
    contains(word, from)
  claim out.has(Keyed {
    owner: own.owner,
    key: own.key -% weighing.key(from) +% weighing.key(to) +% extra,
  })
}

proof fn has_mark_keys(
  effects: Effects,
  skeleton: [u8],
  rules: [Lookalike],
  own: Keyed,
  made: [Keyed],
  keys: [u32],
) {
  spec mark = as_word(skeleton)

  require is_outline(mark), are_for_mark(effects, mark, rules), own.key == weighing.key(mark)
  require made.has(own),
    effects.have_added(mark, own, made),
    every one in made { keys.has(one.key) }
  require has_less_two(keys, skeleton, skeleton.size, own.key +% after_second_drop)

  claim are_keys_of(keys, mark, rules)

  prove every at, letter in mark {
    keys.has(own.key -% weighing.weight(letter)) and keys.has(own.key +% weighing.weight(letter))
  } by {
    prove weighing.appears(mark, [letter], at)
  }

  prove every rule in rules {
    if contains(mark, rule.from) {
      every key: u32 {
        if weighing.is_after_rule(key, own.key, rule) { keys.has(key) }
      }
    }
  } by {
    turns_into(effects, mark, own, made, rule.from, rule.to, 0)
    turns_into(effects, mark, own, made, rule.from, rule.to[1..], after_second_drop)
    turns_into(effects, mark, own, made, rule.from, rule.to[..rule.to.size - 1], after_second_drop)
  }
}

proof fn has_name_keys(index: BagIndex, name: [Char], own: Keyed, out: [Keyed]) {
  require is_outline(name), own.key == weighing.key(name), index.undoing.have_added(name, own, out)
  require out.has(own), out.has(own.plus(after_second_drop))
  claim index.has_keys_for(name, own.owner, out)

  prove every letter in name {
    if contains(name, [letter, letter]) {
      out.has(Keyed { owner: own.owner, key: own.key -% weighing.weight(letter) })
    }
  } by {
    turns_into(index.undoing, name, own, out, [letter, letter], [letter], 0)
  }
}
