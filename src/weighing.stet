// The keys of bags, as plain arithmetic: which ones the index has for a mark, which ones are looked
// up for a name, and why those meet. The words here are skeletons.
import random
import ./skeletons { class_count, follows_rules, no_letter }
import ./slips { Lookalike, Step }

pub const weights = make_weights()

// This is added to keep the keys after a second drop apart from the rest.
pub const after_second_drop: u32 = 0x9e37_79b9

fn make_weights() -> [u32; class_count] {
  var made = [u32(0); class_count], rng = random.new(1)
  for edit weight in made[no_letter + 1..] { weight = u32.wrap(rng.next()) }
  made
}

pub spec fn weight(letter: Char) -> u32 {
  opaque
  weights[Int(letter) % class_count]
}

pub spec fn key(word: [Char]) -> u32 {
  u32(word.sum(letter => Int(weight(letter))).floor_mod(1 << 32))
}

pub spec fn appears(word: [Char], part: [Char], at: Int) -> Bool {
  0 <= at and at + part.size <= word.size and word[at..at + part.size] == part
}

pub spec fn contains(word: [Char], part: [Char]) -> Bool {
  any at in 0..word.size { appears(word, part, at) }
}

// True if the index has this key for the mark.
pub spec fn is_for_mark(wanted: u32, mark: [Char], rules: [Lookalike]) -> Bool {
  own = key(mark)
  wanted == own
    or (any letter in mark {
      wanted == own -% weight(letter) or wanted == own +% weight(letter)
    })
    or (any rule in rules {
      contains(mark, rule.from) and is_after_rule(wanted, own, rule)
    })
    or is_less_two(wanted, mark, own +% after_second_drop)
}

// The rule may be followed by a drop of either letter that it brought in.
pub spec fn is_after_rule(wanted: u32, own: u32, rule: Lookalike) -> Bool {
  rest = own -% key(rule.from)
  wanted == rest +% key(rule.to)
    or wanted == rest +% key(rule.to[1..]) +% after_second_drop
    or wanted == rest +% key(rule.to[..rule.to.size - 1]) +% after_second_drop
}

pub spec fn is_less_two(wanted: u32, mark: [Char], own: u32) -> Bool {
  any second in 0..mark.size {
    any first in 0..second { wanted == own -% weight(mark[first]) -% weight(mark[second]) }
  }
}

// True if the second round looks this key up for the name.
pub spec fn is_for_name(wanted: u32, name: [Char], rules: [Lookalike]) -> Bool {
  own = key(name)
  wanted == own
    or wanted == own +% after_second_drop
    or (any letter in name {
      contains(name, [letter, letter]) and wanted == own -% weight(letter)
    })
    or (any rule in rules {
      contains(name, rule.to) and wanted == own -% key(rule.to) +% key(rule.from)
    })
}

pub spec fn meet(mark: [Char], name: [Char], rules: [Lookalike]) -> Bool {
  any wanted: u32 {
    is_for_mark(wanted, mark, rules) and is_for_name(wanted, name, rules)
  }
}

// A name's own key leads to a mark that's one slip away.
pub proof fn one_slip_meets(step: Step, rules: [Lookalike]) {
  require follows_rules(step, rules)
  claim is_for_mark(key(step.slipped), step.word, rules)

  slip_adds(step)
}

// One of a name's keys leads to a mark that's two slips away.
pub proof fn two_slips_meet(first: Step, second: Step, rules: [Lookalike]) {
  require follows_rules(first, rules), follows_rules(second, rules), first.slipped == second.word
  claim meet(first.word, second.slipped, rules)

  if second.change is :drop {
    drop_meets(first, second, rules)
  } else {
    one_slip_meets(first, rules)
    is_undone(second, rules)
  }
}

proof fn key_joins(head: [Char], middle: [Char], tail: [Char]) {
  claim key(head + middle + tail) == key(head) +% key(middle) +% key(tail)
}

proof fn slip_adds(step: Step) {
  require step.holds()

  spec own = key(step.word)
  claim step.at < step.word.size
  claim key(step.slipped) == match step.change {
    :swap => own
    :drop => own -% weight(step.word[step.at])
    :double => own +% weight(step.word[step.at])
    :replace(pair) => own -% key(pair.from) +% key(pair.to)
  }

  (word, at) = (step.word, step.at)
  match step.change {
    :swap => prove word == word[..at] + [word[at], word[at + 1]] + word[at + 2..]
    :drop => prove word == word[..at] + [word[at]] + word[at + 1..]
    :double => {
      prove word == word[..at] + word[at..]                       // Nothing is removed.
      prove step.slipped == word[..at] + [word[at]] + word[at..]  // One letter is put in.
    }
    :replace(pair) => {
      prove word == word[..at] + pair.from + word[at + pair.from.size..]
      key_joins(word[..at], pair.from, word[at + pair.from.size..])
      key_joins(word[..at], pair.to, word[at + pair.from.size..])
    }
  }
}

// A name shows any slip but a drop, so that can be undone.
proof fn is_undone(step: Step, rules: [Lookalike]) {
  require follows_rules(step, rules), step.change is not :drop
  claim is_for_name(key(step.word), step.slipped, rules)

  slip_adds(step)
  if step.change is :double {
    prove appears(step.slipped, [step.word[step.at], step.word[step.at]], step.at)
  }

  if step.change is :replace(pair) { prove appears(step.slipped, pair.to, step.at) }
}

proof fn meet_at(wanted: u32, mark: [Char], name: [Char], rules: [Lookalike]) {
  require is_for_mark(wanted, mark, rules), is_for_name(wanted, name, rules)
  claim meet(mark, name, rules)
}

// A drop takes a letter that the first slip made, or else could have come first.
proof fn drop_meets(first: Step, second: Step, rules: [Lookalike]) {
  require follows_rules(first, rules),
    second.change is :drop,
    second.holds(),
    first.slipped == second.word
  claim meet(first.word, second.slipped, rules)

  (mark, name, at, gap) = (first.word, second.slipped, Int(first.at), Int(second.at))
  dropped = second.word[gap]
  less = key(mark) -% weight(dropped)
  slip_adds(first)
  slip_adds(second)
  match first.change {
    :swap => meet_at(less, mark, name, rules)
    :drop => {
      // The name can't undo either drop, so the index has the key after both.
      wanted = key(name) +% after_second_drop
      prove is_less_two(wanted, mark, key(mark) +% after_second_drop)
      meet_at(wanted, mark, name, rules)  // The two meet at that key.
    }
    :double => if at <= gap <= at + 1 {
      meet_at(key(mark), mark, name, rules)
    } else {
      prove mark.has(dropped)
      prove appears(name, [mark[at], mark[at]], at - Int(gap < at))
      prove name.has(mark[at]) and less == key(name) -% weight(mark[at])
      meet_at(less, mark, name, rules)
    }
    :replace(pair) => if pair.from == pair.to {
      prove second.word == mark
      meet_at(less, mark, name, rules)
    } else if at <= gap < at + pair.to.size {
      prove appears(mark, pair.from, at)
      prove dropped == pair.to[gap - at]
      left = if gap == at { pair.to[1..] } else { pair.to[..pair.to.size - 1] }
      prove pair.to == if gap == at { [dropped] + left } else { left + [dropped] }
      prove key(pair.to) == key(left) +% weight(dropped)
      prove is_after_rule(key(name) +% after_second_drop, key(mark), pair)
      meet_at(key(name) +% after_second_drop, mark, name, rules)
    } else {
      prove mark.has(dropped)
      prove appears(name, pair.to, at - Int(gap < at))
      prove less == key(name) -% key(pair.to) +% key(pair.from)
      meet_at(less, mark, name, rules)
    }
  }
}
