// Why the shuffles make the head of every skeleton within two slips of a mark's.
part of heads

pub spec fn is_head_of(head: u64, word: [Char]) -> Bool {
  every lane in 0..head_size { u8.wrap(head >> (8 * lane)) == byte_in(word, lane) }
}

spec fn has_head(heads: [u64], word: [Char]) -> Bool {
  any head in heads { is_head_of(head, word) }
}

spec fn replacements_of(rules: [Lookalike]) -> List<Change> {
  rules.map(rule => Change.replace(rule))
}

spec fn changes_of(rules: [Lookalike]) -> List<Change> { typing_changes + replacements_of(rules) }

spec fn follows_a_rule(step: Step, rules: [Lookalike]) -> Bool {
  step.holds() and if step.change is :replace(pair) { rules.has(pair) and is_outline(step.word) }
}

spec fn Seed.is_for(self, mark: [Char]) -> Bool {
  @size == mark.size and begins_like(@row, mark, row_width)
}

spec fn is_among(step: Step, choices: [Choice]) -> Bool {
  step.holds() and any choice in choices { choice.stands_for(step.change) }
}

// True if the step couldn't have come before a first slip at this position.
spec fn may_follow(step: Step, first_at: Int) -> Bool { step.at + step.change.reach() > first_at }

spec fn is_second(step: Step, word: [u8], first_at: Int, end: Int) -> Bool {
  step.holds()
    and begins_like(word, step.word, row_width - 1)
    and may_follow(step, first_at)
    and step.at < end
}

spec fn Shuffler.is_due(self, step: Step, word: [u8], first_at: Int, end: Int) -> Bool {
  step.change is :replace(_)
    and follows_a_rule(step, @rules)
    and is_second(step, word, first_at, end)
}

spec fn second_end(first: Step, class: u8) -> Int {
  if byte_in(first.slipped, 0) == class { head_size } else { 1 }
}

spec fn Shuffler.has_heads_after(self, first: Step, class: u8, heads: [u64]) -> Bool {
  has_head(heads, first.slipped) and every second: Step {
    if second.word == first.slipped
        and follows_a_rule(second, @rules)
        and may_follow(second, first.at)
        and second.at < second_end(first, class) {
      has_head(heads, second.slipped)
    }
  }
}

proof fn heads_stay(shuffler: Shuffler, class: u8, before: [u64], after: [u64]) {
  require before.is_prefix_of(after)
  claim every step: Step {
    if shuffler.has_heads_after(step, class, before) {
      shuffler.has_heads_after(step, class, after)
    }
  }

  prove every head in before { after.has(head) }
}

proof fn has_choice(choices: Grouped<Choice>, changes: [Change], step: Step) {
  require moves.are_choices_for(choices, changes), changes.has(step.change), step.holds()

  spec byte = Int(byte_in(step.word, step.at))
  claim choices.starts[byte + 1] > choices.items.size or is_among(step, choices.members(byte))

  prove moves.may_begin(step.change, byte) by { cases step.change }
  if changes.find(step.change) is some(number) and choices.starts[byte + 1] <= choices.items.size {
    prove every at in choices.starts[byte]..choices.starts[byte + 1] {
      if moves.is_choice(choices, at, number, step.change) { is_among(step, choices.members(byte)) }
    } by {
      prove choices.members(byte)[at - choices.starts[byte]] == choices.items[at]
    }
  }
}

proof fn shape_begins(shuffler: Shuffler, step: Step, word: [u8]) {
  require step.change is :replace(_),
    follows_a_rule(step, shuffler.rules),
    step.at < head_size,
    begins_like(word, step.word, row_width - 1)
  claim shuffler.replaced.may_begin(word[step.at], word[step.at + 1])
  claim step.change.reach() == 1
    or shuffler.replaced_pairs.may_begin(word[step.at], word[step.at + 1])

  if step.change is :replace(pair) {
    prove pair.from[0] == step.word[step.at]
      and word[step.at] == Int(pair.from[0])
      and word[step.at + 1] < class_count
    prove if pair.from.size == 2 {
      pair.from[1] == step.word[step.at + 1] and word[step.at + 1] == Int(pair.from[1])
    }
  }
}

// Returns where a typing slip's pattern is among the picks.
spec fn pick_number(step: Step) -> Int {
  3 * step.at + if step.change is :double { 0 } else if step.change is :drop { 1 } else { 2 }
}

spec fn is_picked(head: u64, word: [u8], number: Int) -> Bool {
  0 <= number < 2 * picks_per_head / head_size
    and word.size == row_width
    and every lane in 0..head_size {
      u8.wrap(head >> (8 * lane)) == word[typing_picks[number * head_size + lane] % row_width]
    }
}

spec fn pick_for(number: Int, lane: Int) -> Int {
  at = number / 3
  if lane < at { return lane }
  match number % 3 {
    0 => max(lane - 1, at)
    1 => lane + 1
    else => if lane == at { at + 1 } else if lane == at + 1 { at } else { lane }
  }
}

proof fn picks_are(number: Int, lane: Int) {
  require 0 <= number < 3 * head_size, 0 <= lane < head_size
  claim typing_picks[number * head_size + lane] == pick_for(number, lane) by { cases number }
}

proof fn picks_make(step: Step, word: [u8], head: u64) {
  require step.holds(), step.change is not :replace(_), step.at < head_size
  require begins_like(word, step.word, row_width - 1), is_picked(head, word, pick_number(step))
  claim is_head_of(head, step.slipped)

  prove every lane in 0..head_size {
    u8.wrap(head >> (8 * lane)) == byte_in(step.slipped, lane)
  } by {
    picks_are(pick_number(step), lane)
    prove byte_in(step.slipped, lane) == byte_in(step.word, pick_for(pick_number(step), lane)) by {
      cases step.change
    }
  }
}
