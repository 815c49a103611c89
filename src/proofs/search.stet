// Why the shuffles reach a name by the fewest slips.
part of search

proof fn slip_is_due(
  mark: [Char],
  mark_row: [u8],
  name: [Char],
  name_row: [u8],
  changes: [slips.Change],
) {
  require is_row_of(mark_row, mark),
    is_row_of(name_row, name),
    mark_row.size <= max_width,
    name_row.size <= max_width
  require distance(mark, name, changes) == 1
  claim any move: Move {
    move.suits(mark_row, name_row, name.size - mark.size, changes)
      and evidence.gives(move.slip, mark, name, changes)
  }

  prove every slip: Slip {
    if evidence.gives(slip, mark, name, changes) {
      any move: Move {
        move.suits(mark_row, name_row, name.size - mark.size, changes)
          and evidence.gives(move.slip, mark, name, changes)
      }
    }
  } by {
    move = Move {
      slip,
      step: Step { change: changes[slip.change], at: slip.at, word: mark, slipped: name },
    }

    prove move.suits(mark_row, name_row, name.size - mark.size, changes)
  }
}

proof fn pair_is_due(moves: Moves, mark: [Char], mark_row: [u8], name: [Char], name_row: [u8]) {
  require is_row_of(mark_row, mark),
    is_row_of(name_row, name),
    mark.size < mark_row.size <= max_width
  require distance(mark, name, moves.changes) == 2, moves.changes.has(:drop)
  claim any detour: Detour {
    moves.must_offer(detour, mark_row, name_row, name.size - mark.size)
      and detour.mark == mark
      and detour.name == name
  }

  prove every detour: Detour {
    if detour.mark == mark and detour.name == name and detour.holds(moves.changes) {
      any other: Detour {
        other.mark == mark and other.name == name and other.is_tried(moves.changes)
      }
    }
  } by {
    routes.some_pair_is_tried(detour, moves.changes)
  }
}

// True if the evidence only grew, by the round's routes from these marks to these suspects.
spec fn Searcher.adds_to(
  self,
  before: [Evidence],
  after: [Evidence],
  suspects: Suspects,
  round: Round,
) -> Bool {
  before.size <= after.size
    and (every at, one in before { after[at] == one })
    and every at in before.size..after.size {
      @is_about(after[at], suspects) and round.finds(after[at].route.slip_count())
    }
}

spec fn Searcher.is_about(self, one: Evidence, suspects: Suspects) -> Bool {
  @inquiry.has(one)
    and one.disputed.label == suspects.label(one.disputed.number)
    and not one.is_inside()
}

// True if there's evidence about the candidate, where the round should find some.
spec fn Searcher.has_judged(
  self,
  candidate: Candidate,
  suspects: Suspects,
  round: Round,
  found: [Evidence],
) -> Bool {
  entry = suspects.entries.get(candidate.name) else return true
  mark = @inquiry.marks.get(candidate.mark) else return true
  label = suspects.label(candidate.name)
  slip_count = distance(mark.label, label, @inquiry.changes)
  if is_row_of(entry.row, label) and round.finds(slip_count) {
    has_evidence(found, candidate.name, candidate.mark, slip_count)
  }
}

// True if the candidates from `first` on have one name, and each mark in `seen` is among them.
spec fn are_seen(seen: BitSet, kept: [Candidate], first: Int) -> Bool {
  0 <= first <= kept.size
    and (every at in first..kept.size { kept[at].name == kept[first].name })
    and every mark: u32 {
      if seen.has(mark) {
        any at in first..kept.size { kept[at].mark == mark }
      }
    }
}

spec fn Searcher.has_followed(
  self,
  one: Keyed,
  suspects: Suspects,
  round: Round,
  found: [Evidence],
) -> Bool {
  every mark: u32 {
    if @bags.has(one.key, mark) {
      @has_judged(Candidate { name: one.owner, mark }, suspects, round, found)
    }
  }
}

spec fn Searcher.outline(self, suspects: Suspects, number: Int) -> List<Char> {
  @scanner.alphabet.outline(suspects.label(number))
}

spec fn Searcher.is_own_key(self, own: Keyed, suspects: Suspects) -> Bool {
  @is_ready(suspects, own.owner) and own.key == weighing.key(@outline(suspects, own.owner))
}

spec fn Searcher.are_own_keys(self, keys: [Keyed], suspects: Suspects, end: Int) -> Bool {
  every number in 0..end {
    if @is_ready(suspects, number) {
      any own in keys { own.owner == number and @is_own_key(own, suspects) }
    }
  }
}

spec fn Searcher.has_far_keys(self, keys: [Keyed], own: Keyed, suspects: Suspects) -> Bool {
  if @is_own_key(own, suspects) {
    @bags.has_keys_for(@outline(suspects, own.owner), own.owner, keys)
  }
}

spec fn Searcher.has_near(self, found: [Evidence], suspects: Suspects) -> Bool {
  every number in 0..suspects.entries.size {
    every mark in 0..@inquiry.marks.size {
      slip_count = @distance(mark, suspects.label(number))
      if @is_ready(suspects, number) and slip_count <= 1 {
        has_evidence(found, number, mark, slip_count)
      }
    }
  }
}

// True if there's evidence from each mark that's within two slips of a name, unless another is
// closer.
spec fn Searcher.is_gathered(self, found: [Evidence], suspects: Suspects) -> Bool {
  (every one in found { @is_about(one, suspects) }) and every number in 0..suspects.entries.size {
    every mark in 0..@inquiry.marks.size { @is_settled(found, suspects, number, mark) }
  }
}

spec fn Searcher.is_settled(
  self,
  found: [Evidence],
  suspects: Suspects,
  number: Int,
  mark: Int,
) -> Bool {
  slip_count = @distance(mark, suspects.label(number))
  if @is_ready(suspects, number) and slip_count <= 2 {
    has_evidence(found, number, mark, slip_count) or any one in found {
      one.disputed.number == number and one.route.slip_count() < slip_count
    }
  }
}

spec fn step_of(
  slip: Slip,
  word: List<Char>,
  slipped: List<Char>,
  changes: [slips.Change],
) -> Step {
  Step { change: slip.change_in(changes), at: slip.at, word, slipped }
}

// The keys of a name and a mark meet, if their words are within two slips.
proof fn keys_meet(
  alphabet: Alphabet,
  mark: List<Char>,
  name: List<Char>,
  changes: [slips.Change],
) {
  require alphabet.suits(changes)

  spec from = alphabet.outline(mark)
  spec to = alphabet.outline(name)
  claim if distance(mark, name, changes) <= 1 {
    weighing.is_for_mark(weighing.key(to), from, alphabet.rules)
  }

  claim if distance(mark, name, changes) == 2 { weighing.meet(from, to, alphabet.rules) }

  prove every slip: Slip {
    if evidence.gives(slip, mark, name, changes) {
      weighing.is_for_mark(weighing.key(to), from, alphabet.rules)
    }
  } by {
    step = step_of(slip, mark, name, changes)
    skeletons.slips_carry_over(alphabet, step, changes)
    weighing.one_slip_meets(alphabet.outline_of_step(step), alphabet.rules)
  }

  prove every detour: Detour {
    if detour.mark == mark and detour.name == name and detour.holds(changes) {
      weighing.meet(from, to, alphabet.rules)
    }
  } by {
    first = step_of(detour.first, mark, detour.between, changes)
    second = step_of(detour.second, detour.between, name, changes)
    skeletons.slips_carry_over(alphabet, first, changes)
    skeletons.slips_carry_over(alphabet, second, changes)
    weighing.two_slips_meet(
      alphabet.outline_of_step(first),
      alphabet.outline_of_step(second),
      alphabet.rules,
    )
  }
}

proof fn finds_near(searcher: Searcher, suspects: Suspects, own_keys: [Keyed], found: [Evidence]) {
  require searcher.are_own_keys(own_keys, suspects, suspects.entries.size)
  require every own in own_keys { searcher.has_followed(own, suspects, :near, found) }
  claim searcher.has_near(found, suspects)

  prove every own in own_keys {
    every mark in 0..searcher.inquiry.marks.size {
      slip_count = searcher.distance(mark, suspects.label(own.owner))
      if searcher.is_own_key(own, suspects) and slip_count <= 1 {
        has_evidence(found, own.owner, mark, slip_count)
      }
    }
  } by {
    keys_meet(
      searcher.scanner.alphabet,
      searcher.inquiry.marks[mark].label,
      suspects.label(own.owner),
      searcher.inquiry.changes,
    )
  }
}

proof fn finds_far(
  searcher: Searcher,
  suspects: Suspects,
  own: Keyed,
  far_keys: [Keyed],
  found: [Evidence],
  mark: Int,
) {
  require searcher.is_own_key(own, suspects), searcher.has_far_keys(far_keys, own, suspects)
  require every one in far_keys { searcher.has_followed(one, suspects, :far, found) }
  require 0 <= mark < searcher.inquiry.marks.size,
    searcher.distance(mark, suspects.label(own.owner)) == 2
  claim has_evidence(found, own.owner, mark, 2)

  (alphabet, label) = (searcher.scanner.alphabet, searcher.inquiry.marks[mark].label)
  keys_meet(alphabet, label, suspects.label(own.owner), searcher.inquiry.changes)
}

proof fn finds_all(
  searcher: Searcher,
  suspects: Suspects,
  own_keys: [Keyed],
  left: [Keyed],
  far_keys: [Keyed],
  near: [Evidence],
  found: [Evidence],
) {
  require searcher.are_own_keys(own_keys, suspects, suspects.entries.size),
    searcher.has_near(near, suspects)
  require searcher.adds_to([], near, suspects, :near), searcher.adds_to(near, found, suspects, :far)
  require every own in own_keys { left.has(own) or evidence.is_about(near, own.owner) }
  require every own in left { searcher.has_far_keys(far_keys, own, suspects) }
  require every one in far_keys { searcher.has_followed(one, suspects, :far, found) }
  claim searcher.is_gathered(found, suspects)

  prove every own in own_keys {
    if searcher.is_own_key(own, suspects) {
      every mark in 0..searcher.inquiry.marks.size {
        searcher.is_settled(found, suspects, own.owner, mark)
      }
    }
  } by {
    prove every mark in 0..searcher.inquiry.marks.size {
      searcher.is_settled(found, suspects, own.owner, mark)
    } by {
      if left.has(own) and searcher.distance(mark, suspects.label(own.owner)) == 2 {
        finds_far(searcher, suspects, own, far_keys, found, mark)
      }
    }
  }
}

// No evidence is shorter than its mark's distance, so what isn't beaten is from the closest marks.
proof fn keeps_closest(
  searcher: Searcher,
  suspects: Suspects,
  found: [Evidence],
  kept: [Evidence],
) {
  require searcher.is_gathered(found, suspects)
  require every one in kept { found.has(one) and not evidence.is_beaten(one, found) }
  require every one in found { evidence.is_beaten(one, found) or kept.has(one) }
  claim every one in kept {
    if searcher.is_ready(suspects, one.disputed.number) {
      searcher.is_closest(one.mark.number, one.disputed.label, one.route.slip_count())
    }
  }

  claim every number in 0..suspects.entries.size {
    every mark in 0..searcher.inquiry.marks.size {
      slip_count = searcher.distance(mark, suspects.label(number))
      if searcher.is_ready(suspects, number)
          and slip_count <= max_slips
          and searcher.is_closest(mark, suspects.label(number), slip_count) {
        has_evidence(kept, number, mark, slip_count)
      }
    }
  }

  prove every one in found {
    searcher.distance(one.mark.number, one.disputed.label) <= one.route.slip_count()
  } by {
    routes.is_no_shorter(one.route, one.mark.label, one.disputed.label, one.changes.all)
  }

  prove every one in kept {
    if searcher.is_ready(suspects, one.disputed.number) {
      every mark in 0..searcher.inquiry.marks.size {
        searcher.distance(mark, one.disputed.label) >= one.route.slip_count()
      }
    }
  } by {
    prove every mark in 0..searcher.inquiry.marks.size {
      searcher.distance(mark, one.disputed.label) >= one.route.slip_count()
    } by {
      prove searcher.is_settled(found, suspects, one.disputed.number, mark)
    }
  }
}

proof fn skeletons_are_near(
  alphabet: Alphabet,
  mark: List<Char>,
  name: List<Char>,
  changes: [slips.Change],
) {
  require alphabet.suits(changes)

  spec is_near = heads.is_near(alphabet.outline(mark), alphabet.outline(name), alphabet.rules)
  claim if distance(mark, name, changes) <= max_slips { is_near }

  prove every slip: Slip {
    if evidence.gives(slip, mark, name, changes) { is_near }
  } by {
    skeletons.slips_carry_over(alphabet, step_of(slip, mark, name, changes), changes)
  }

  prove every detour: Detour {
    if detour.mark == mark and detour.name == name and detour.holds(changes) { is_near }
  } by {
    skeletons.slips_carry_over(
      alphabet,
      step_of(detour.first, mark, detour.between, changes),
      changes,
    )
    skeletons.slips_carry_over(
      alphabet,
      step_of(detour.second, detour.between, name, changes),
      changes,
    )
  }
}
