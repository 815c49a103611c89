// Why the shuffles make the head of every skeleton within two slips of a mark's.
part of heads

spec fn has_head(heads: [u64], word: [Char]) -> Bool {
  any head in heads { is_head_of(head, word) }
}

spec fn replacements_of(rules: [Lookalike]) -> List<Change> {
  rules.map(rule => Change.replace(rule))
}

spec fn changes_of(rules: [Lookalike]) -> List<Change> { typing_changes + replacements_of(rules) }

spec fn follows_a_rule(step: Step, rules: [Lookalike]) -> Bool {
  step.holds() and if step.change is :replace(pair) { rules.has(pair) and is_outline(pair.from) }
}

spec fn Seed.is_for(self, mark: [Char]) -> Bool {
  @size == mark.size and begins_like(@row, mark, row_width)
}

spec fn is_among(step: Step, choices: [Choice]) -> Bool {
  step.holds() and any choice in choices { choice.stands_for(step.change) }
}

// True if the step couldn't have come before a first slip at this position.
spec fn may_follow(step: Step, first_at: Int) -> Bool { step.at + step.change.reach() > first_at }

spec fn is_second(step: Step, word: [u8], first_at: Int, end: Int) -> Bool {
  step.holds()
    and begins_like(word, step.word, row_width - 1)
    and may_follow(step, first_at)
    and step.at < end
}

spec fn Shuffler.is_due(self, step: Step, word: [u8], first_at: Int, end: Int) -> Bool {
  step.change is :replace(_)
    and follows_a_rule(step, @rules)
    and is_second(step, word, first_at, end)
}

spec fn second_end(first: Step, initial: u8) -> Int {
  if byte_in(first.slipped, 0) % initial_count == initial { head_size } else { 1 }
}

spec fn Shuffler.has_heads_after(self, first: Step, initial: u8, heads: [u64]) -> Bool {
  has_head(heads, first.slipped) and every second: Step {
    if second.word == first.slipped
        and follows_a_rule(second, @rules)
        and may_follow(second, first.at)
        and second.at < second_end(first, initial) {
      has_head(heads, second.slipped)
    }
  }
}

proof fn has_choice(choices: Grouped<Choice>, changes: [Change], step: Step) {
  require moves.are_choices_for(choices, changes), changes.has(step.change), step.holds()

  spec byte = Int(byte_in(step.word, step.at))
  claim choices.starts[byte + 1] > choices.items.size or is_among(step, choices.members(byte))
}

proof fn shape_begins(shuffler: Shuffler, step: Step, word: [u8]) {
  require step.change is :replace(_),
    follows_a_rule(step, shuffler.rules),
    step.at < head_size,
    begins_like(word, step.word, row_width - 1)
  claim shuffler.replaced.may_begin(word[step.at], word[step.at + 1])
  claim step.change.reach() == 1
    or shuffler.replaced_pairs.may_begin(word[step.at], word[step.at + 1])
}

// Returns where a typing slip's pattern is among the picks.
spec fn pick_number(step: Step) -> Int {
  3 * step.at + if step.change is :double { 0 } else if step.change is :drop { 1 } else { 2 }
}

spec fn is_picked(head: u64, word: [u8], number: Int) -> Bool {
  0 <= number < 2 * picks_per_head / head_size
    and word.size == row_width
    and every lane in 0..head_size {
      u8.wrap(head >> (8 * lane)) == word[typing_picks[number * head_size + lane] % row_width]
    }
}

spec fn pick_for(number: Int, lane: Int) -> Int {
  at = number / 3
  if lane < at { return lane }
  match number % 3 {
    0 => max(lane - 1, at)
    1 => lane + 1
    else => if lane == at { at + 1 } else if lane == at + 1 { at } else { lane }
  }
}

proof fn picks_are(number: Int, lane: Int) {
  require 0 <= number < 3 * head_size, 0 <= lane < head_size
  claim typing_picks[number * head_size + lane] == pick_for(number, lane)
}

proof fn picks_make(step: Step, word: [u8], head: u64) {
  require step.holds(), step.change is not :replace(_), step.at < head_size
  require begins_like(word, step.word, row_width - 1), is_picked(head, word, pick_number(step))
  claim is_head_of(head, step.slipped)

  prove every lane in 0..head_size {
    u8.wrap(head >> (8 * lane)) == byte_in(step.slipped, lane)
  } by {
    picks_are(pick_number(step), lane)
  }
}

spec fn has_in_part(words: [u64], start: Int, end: Int, head: u64) -> Bool {
  0 <= start <= end <= words.size and bloom.has(words[start..end], trimmed(head))
}

spec fn is_spot(slot: u64, bits: u64, head: u64, initial: u8, size: Int) -> Bool {
  hash = bloom.hash_of(trimmed(head))
  if initial_of(head) == initial {
    bits == bloom.bits_of(hash) and slot == Int(hash >> 32) * size / (1 << 32)
  }
}

spec fn Seed.is_sound(self, rules: [Lookalike]) -> Bool {
  @mark.size <= names.max_letters and @is_for(@mark) and every head: u64 {
    if is_near_head(head, @mark, rules) { has_bit(@initials, initial_of(head)) }
  }
}

spec fn Shuffler.is_wanted(self, head: u64, seed: Seed, initial: Int) -> Bool {
  seed.is_sound(@rules) and is_near_head(head, seed.mark, @rules) and initial_of(head) == initial
}

spec fn Shuffler.has_filled(self, seeds: [Seed], initial: Int, region: [u64]) -> Bool {
  every seed in seeds {
    every head: u64 {
      if @is_wanted(head, seed, initial) { bloom.has(region, trimmed(head)) }
    }
  }
}

// True if the heads include those after the first slips that could lead to `initial`.
spec fn Shuffler.has_added(self, seed: Seed, initial: u8, heads: [u64]) -> Bool {
  end = if seed.row[0] % initial_count == initial { head_size + 1 } else { 2 }
  heads.has(seed.row.load_le64(0)) and every step: Step {
    if seed.is_for(step.word) and follows_a_rule(step, @rules) and step.at < end {
      @has_heads_after(step, initial, heads)
    }
  }
}

// True if the heads have the word's first letter, and its whole head if it has this initial.
spec fn shows(heads: [u64], word: [Char], initial: u8) -> Bool {
  (any head in heads { u8.wrap(head) == byte_in(word, 0) })
    and (byte_in(word, 0) % initial_count != initial or has_head(heads, word))
}

// A slip beyond the first letter leaves that alone, and one beyond the head leaves the head.
proof fn still_shows(heads: [u64], step: Step, initial: u8) {
  require step.holds(), shows(heads, step.word, initial), step.at > 0
  require step.at >= head_size or byte_in(step.word, 0) % initial_count != initial
  claim shows(heads, step.slipped, initial)
}

proof fn mark_shows(shuffler: Shuffler, seed: Seed, initial: u8, heads: [u64]) {
  require seed.is_for(seed.mark), shuffler.has_added(seed, initial, heads)
  claim shows(heads, seed.mark, initial)
}

proof fn one_slip_shows(shuffler: Shuffler, seed: Seed, initial: u8, heads: [u64], step: Step) {
  require seed.is_for(seed.mark), shuffler.has_added(seed, initial, heads)
  require step.word == seed.mark, follows_a_rule(step, shuffler.rules)
  claim shows(heads, step.slipped, initial)

  // A slip that isn't tried leaves what the mark's own head shows.
  end = if seed.row[0] % initial_count == initial { head_size + 1 } else { 2 }
  if step.at >= end { still_shows(heads, step, initial) }
}

proof fn ordered_slips_show(
  shuffler: Shuffler,
  seed: Seed,
  initial: u8,
  heads: [u64],
  first: Step,
  second: Step,
) {
  require seed.is_for(seed.mark), shuffler.has_added(seed, initial, heads)
  require first.word == seed.mark, second.word == first.slipped, may_follow(second, first.at)
  require follows_a_rule(first, shuffler.rules), follows_a_rule(second, shuffler.rules)
  claim shows(heads, second.slipped, initial)

  if second.at >= second_end(first, initial) {
    one_slip_shows(shuffler, seed, initial, heads, first)
    still_shows(heads, second, initial)
  }
}

proof fn two_slips_show(
  shuffler: Shuffler,
  seed: Seed,
  initial: u8,
  heads: [u64],
  first: Step,
  second: Step,
) {
  require seed.is_for(seed.mark),
    seed.mark.size <= names.max_letters,
    shuffler.has_added(seed, initial, heads)
  require first.word == seed.mark, second.word == first.slipped
  require follows_rules(first, shuffler.rules), follows_rules(second, shuffler.rules)
  claim shows(heads, second.slipped, initial)

  if second.slipped == first.word {
    mark_shows(shuffler, seed, initial, heads)
  } else if first.slipped == first.word {
    // The first slip may leave the skeleton as it is.
    one_slip_shows(shuffler, seed, initial, heads, second)
  } else if second.slipped == second.word {
    // So may the second.
    one_slip_shows(shuffler, seed, initial, heads, first)
  } else if may_follow(second, first.at) {
    ordered_slips_show(shuffler, seed, initial, heads, first, second)
  } else {
    routes.commute(
      first.change, first.at, second.change, second.at, first.word, second.word, second.slipped,
    )
    between = second.change.made(second.at, first.word)
    ordered_slips_show(
      shuffler,
      seed,
      initial,
      heads,
      Step { ..second, word: first.word, slipped: between },
      Step {
        change: first.change,
        at: first.at + between.size - first.word.size,
        word: between,
        slipped: second.slipped,
      },
    )
  }
}

proof fn near_word_shows(shuffler: Shuffler, seed: Seed, initial: u8, heads: [u64], word: [Char]) {
  require seed.is_for(seed.mark),
    seed.mark.size <= names.max_letters,
    shuffler.has_added(seed, initial, heads)
  require is_near(seed.mark, word, shuffler.rules)
  claim shows(heads, word, initial)

  mark_shows(shuffler, seed, initial, heads)

  // The word may be one slip away, as well as none or two.
  prove every step: Step {
    if step.word == seed.mark and follows_rules(step, shuffler.rules) {
      shows(heads, step.slipped, initial)
    }
  }

  prove every first: Step {
    every second: Step {
      if first.word == seed.mark
          and second.word == first.slipped
          and follows_rules(first, shuffler.rules)
          and follows_rules(second, shuffler.rules) {
        shows(heads, second.slipped, initial)
      }
    }
  } by {
    two_slips_show(shuffler, seed, initial, heads, first, second)
  }
}

proof fn has_one_head(head: u64, other: u64, word: [Char]) {
  require is_head_of(head, word), is_head_of(other, word)
  claim head == other
}

proof fn has_near_heads(shuffler: Shuffler, seed: Seed, initial: u8, heads: [u64]) {
  require seed.is_for(seed.mark),
    seed.mark.size <= names.max_letters,
    shuffler.has_added(seed, initial, heads)
  claim every head: u64 {
    if is_near_head(head, seed.mark, shuffler.rules) {
      (any other in heads { initial_of(other) == initial_of(head) })
        and (initial_of(head) != initial or heads.has(head))
    }
  }

  prove every head: u64 {
    every word: List<Char> {
      if is_head_of(head, word) and is_outline(word) and is_near(seed.mark, word, shuffler.rules) {
        (any other in heads { initial_of(other) == initial_of(head) })
          and (initial_of(head) != initial or heads.has(head))
      }
    }
  } by {
    near_word_shows(shuffler, seed, initial, heads, word)
    prove every other in heads {
      if is_head_of(other, word) { other == head }
    } by {
      has_one_head(head, other, word)
    }
  }
}
