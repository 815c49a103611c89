// Why the scan's masks find every line, and every byte that makes one more than simple.
part of scanning

spec fn below(mask: u64, lane: Int) -> u64 {
  if lane <= 0 { 0 } else if lane >= 64 { mask } else { mask & ((u64(1) << lane) - 1) }
}

// Returns how many of the mask's bits come before this lane.
spec fn rank(mask: u64, lane: Int) -> Int {
  opaque

  claim 0 <= result <= 64
  claim if lane == 0 { result == 0 } else if lane == 64 { result == mask.count_ones() }

  below(mask, lane).count_ones()
}

proof fn rank_steps(mask: u64, lane: Int) {
  require 0 <= lane < 64
  claim rank(mask, lane + 1) == rank(mask, lane) + Int(has_bit(mask, lane))
}

// True if `left` is the mask without this many of its first bits.
spec fn is_left(left: u64, mask: u64, taken: Int) -> Bool {
  every lane in 0..64 {
    has_bit(left, lane) == (has_bit(mask, lane) and rank(mask, lane) >= taken)
  }
}

proof fn takes_next(left: u64, mask: u64, taken: Int) {
  require is_left(left, mask, taken), taken >= 0
  claim is_left(masks.clear_first_set_bit(left), mask, taken + 1)
  claim if taken < mask.count_ones() { is_bit(mask, masks.first_set_bit(left), taken) }

  first = masks.first_set_bit(left)
  prove every lane in 0..=first { rank(mask, lane) <= taken } by {
    if lane > 0 { rank_steps(mask, lane - 1) }
  }

  prove every lane in first + 1..=64 { rank(mask, lane) > taken }
}

// True if the mask has a bit in this lane, and this many before it.
spec fn is_bit(mask: u64, lane: Int, earlier: Int) -> Bool {
  has_bit(mask, lane) and rank(mask, lane) == earlier
}

spec fn is_odd(text: [u8], at: Int) -> Bool {
  text.get(at) is some(byte)
    and (byte is not 'a'..='z' | 'A'..='Z' | '0'..='9' | '-' | '.' | '\n')
    and not (byte == '\r' and text.get(at + 1) == '\n')
}

spec fn is_flaw(text: [u8], at: Int) -> Bool { is_odd(text, at) or is_extra_dot(text, at) }

spec fn is_extra_dot(text: [u8], at: Int) -> Bool {
  (is_dot(text, at) and is_dot(text, at + 1)) or (dot_counts(text, at) and follows_dot(text, at))
}

// True if the line has a dot that counts before this byte.
spec fn follows_dot(text: [u8], at: Int) -> Bool {
  0 < at <= text.size
    and text[at - 1] != '\n'
    and (dot_counts(text, at - 1) or follows_dot(text, at - 1))
}

spec fn dot_counts(text: [u8], at: Int) -> Bool {
  has_two_parts = is_before_letters(text, at)
    and (is_country(text, at + 3) or (is_letter(text, at + 3) and is_country(text, at + 4)))
  is_dot(text, at) and not ends_name(text, at) and not has_two_parts
}

spec fn is_country(text: [u8], at: Int) -> Bool {
  is_before_letters(text, at) and ends_name(text, at + 3)
}

spec fn is_before_letters(text: [u8], at: Int) -> Bool {
  is_dot(text, at) and is_letter(text, at + 1) and is_letter(text, at + 2)
}

spec fn ends_name(text: [u8], at: Int) -> Bool {
  ends_line(text, at) or (is_dot(text, at) and ends_line(text, at + 1))
}

spec fn is_dot(text: [u8], at: Int) -> Bool { 0 <= at < text.size and text[at] == '.' }
spec fn is_letter(text: [u8], at: Int) -> Bool { 0 <= at < text.size and text[at].is_letter() }
spec fn ends_line(text: [u8], at: Int) -> Bool { 0 <= at < text.size and text[at] <= '\r' }

proof fn spread_follows_dots(text: [u8], base: Int, dots: u64, feeds: u64, spread: u64) {
  require 0 <= base, base + block_size <= text.size
  require every lane in 0..block_size {
    has_bit(dots, lane) == dot_counts(text, base + lane)
      and has_bit(feeds, lane) == (text[base + lane] == '\n')
  }

  require spread == (((spread | dots) & ~feeds) <<% 1) | u64(follows_dot(text, base))
  claim every lane in 0..block_size { has_bit(spread, lane) == follows_dot(text, base + lane) }
}

// The bytes from `start` to `end` are a line, without its CR or its line feed.
proof fn ending_is_allowed(text: [u8], start: Int, end: Int) {
  require 0 <= start <= end < text.size, ends_line(text, end)
  require every at in start..end { not ends_line(text, at) and not is_extra_dot(text, at) }
  claim names.has_allowed_ending(text[start..end])

  dot = start + text[start..end].find_or_end('.')
  if dot < end and dot_counts(text, dot) {
    prove every at in dot + 1..=end { follows_dot(text, at) }

    // Any later dot that isn't the last byte would count, or else would lead to one that does.
    prove every at in dot + 1..end - 1 { not is_dot(text, at) }
  }
}

// True if the lines up to `last` are as they were, and so many of a block's follow them.
spec fn Run.has_noted(
  self,
  before: Run,
  last: Int,
  block: [u8],
  base: Int,
  feeds: u64,
  noted: Int,
) -> Bool {
  0 <= last < lines_per_run
    and (every at in 0..=last {
      @starts[at] == before.starts[at] and @heads[at] == before.heads[at]
    })
    and every at in last + 1..=last + min(noted, feeds.count_ones()) {
      is_bit(feeds, @starts[at] - base - 1, at - last - 1)
        and has_le64(block, @starts[at] - base, @heads[at])
    }
}

spec fn Run.only_clears(self, before: Run) -> Bool {
  @starts == before.starts
    and every at in 0..run_capacity { @heads[at] == before.heads[at] or @heads[at] == 0 }
}

// True if the run is right about the text before `base`, where its line `last` is unfinished.
spec fn Run.has_reached(self, text: [u8], last: Int, base: Int, unfinished: Int) -> Bool {
  first = lines.number_at(text, @starts[0])
  0 <= last < run_capacity
    and lines.number_at(text, base) == first + last
    and (every at in 0..=last { lines.is_start(text, @starts[at], first + at) })
    and (every at in 0..=last {
      @heads[at] == 0
        or @starts[at] + head_size > text.size
        or has_le64(text, @starts[at], @heads[at])
    })
    and (every at in 0..last {
      @heads[at] == 0 or @starts[at + 1] - @starts[at] <= max_width
    })
    and (@heads[last] == 0 or unfinished == base - @starts[last])
    and (last == 0 or base + head_size <= text.size)
    and every at in @starts[0]..base {
      if is_flaw(text, at) { @heads.get(lines.number_at(text, at) - first) == 0 }
    }
}

proof fn ranks_number_lines(text: [u8], base: Int, feeds: u64) {
  require 0 <= base, base + block_size <= text.size
  require every lane in 0..block_size { has_bit(feeds, lane) == (text[base + lane] == '\n') }
  claim every at in base..=base + block_size {
    lines.number_at(text, at) == lines.number_at(text, base) + rank(feeds, at - base)
  }

  prove every lane in 0..=block_size {
    lines.number_at(text, base + lane) == lines.number_at(text, base) + rank(feeds, lane)
  } by {
    if lane > 0 { rank_steps(feeds, lane - 1) }
  }
}

proof fn block_is_read(
  text: [u8],
  base: Int,
  last: Int,
  unfinished: Int,
  feeds: u64,
  odd: u64,
  before: Run,
  noted: Run,
  measured: Run,
  after: Run,
) {
  require before.starts[0] <= base, base + look_ahead <= text.size, last < lines_per_run
  require before.has_reached(text, last, base, unfinished)

  spec block = text[base..base + look_ahead]

  require every lane in 0..block_size {
    has_bit(feeds, lane) == (block[lane] == '\n')
      and has_bit(odd, lane) == (is_odd(block, lane) or is_extra_dot(text, base + lane))
  }

  require noted.has_noted(before, last, block, base, feeds, feeds.count_ones())
  require measured.only_clears(noted),
    measured.heads[last] == 0 or unfinished + feeds.trailing_zeros() < max_width
  require after.only_clears(measured)
  require every lane in 0..block_size {
    if has_bit(odd, lane) { after.heads[last + rank(feeds, lane)] == 0 }
  }

  claim after.has_reached(text, last + feeds.count_ones(), base + block_size, feeds.leading_zeros())

  first = lines.number_at(text, before.starts[0])
  end = last + feeds.count_ones()
  ranks_number_lines(text, base, feeds)
  prove every at in 0..=end { lines.is_start(text, after.starts[at], first + at) }
  prove every at in last + 1..=end { base < after.starts[at] <= base + block_size }
  prove every at in 0..=end {
    after.heads[at] == 0
      or after.starts[at] + head_size > text.size
      or has_le64(text, after.starts[at], after.heads[at])
  }

  if feeds != 0 {
    prove is_bit(feeds, feeds.trailing_zeros(), 0)
    lines.one_start(
      text,
      after.starts[last + 1],
      base + feeds.trailing_zeros() + 1,
      first + last + 1,
    )
    prove has_bit(feeds, 63 - feeds.leading_zeros())
      and below(feeds, 64 - feeds.leading_zeros()) == feeds
    lines.one_start(text, after.starts[end], base + 64 - feeds.leading_zeros(), first + end)
  } else {
    lines.start_is_first(text, before.starts[last], first + last, base)
  }

  prove every at in before.starts[0]..base {
    if is_flaw(text, at) { after.heads.get(lines.number_at(text, at) - first) == 0 }
  } by {
    lines.numbers_rise(text, at, base)
  }
}

proof fn lines_are_read(text: [u8], run: Run, count: Int, base: Int, unfinished: Int) {
  require run.starts[0] <= base <= text.size, run.has_reached(text, count, base, unfinished)
  claim every at in 0..count {
    run.heads[at] == 0
      or names.is_simple_line(lines.line_at(text, run.starts[at]))
        and has_le64(text, run.starts[at], run.heads[at])
  } by {
    first = lines.number_at(text, run.starts[0])
    (start, next) = (run.starts[at], run.starts[at + 1])
    lines.line_between(text, start, next, first + at)
    lines.start_is_first(text, run.starts[0], first, start)
    prove if run.heads[at] != 0 {
      every byte in start..next - 1 { not is_flaw(text, byte) and text[byte] != '\n' }
    }

    if run.heads[at] != 0 {
      end = start + names.without_cr(text[start..next - 1]).size
      ending_is_allowed(text, start, end)
    }
  }
}

// True if a simple line with these first bytes has a label, and doesn't begin with xn-- or www.
spec fn is_ordinary(head: u64) -> Bool {
  u8.wrap(head) > ' '
    and u8.wrap(head) != '.'
    and prefix_of(head) != encoded_prefix
    and prefix_of(head) != host_prefix
}

spec fn Spots.suit(self, run: Run) -> Bool {
  every number in 0..min(run.count, run_capacity) {
    @bits[number] == 0 or is_ordinary(run.heads[number])
  }
}

spec fn is_suspect(suspects: [u64], number: Int) -> Bool {
  has_bit(suspects.get(number / 64) else 0, number % 64)
}

spec fn Run.is_settled(self, number: Int, found: Batch, text: [u8], lines_before: Int) -> Bool {
  0 <= number < run_capacity
    and found.accounts_for(lines.line_at(text, @starts[number]), lines_before + number + 1)
}

// A simple line's first bytes say what kind it is.
proof fn head_shows_kind(text: [u8], run: Run, number: Int) {
  require run.is_in(text), 0 <= number < run.count

  spec line = lines.line_at(text, run.starts[number])
  claim if is_ordinary(run.heads[number]) {
    names.needs_no_parsing(line) and names.parse_in_place(line) succeeds
  }

  claim if prefix_of(run.heads[number]) == encoded_prefix { names.is_encoded_line(line) }

  (start, next, head) = (run.starts[number], run.starts[number + 1], run.heads[number])
  if head != 0 { prefix_is_lower(text, start, head) }
}

proof fn prefix_is_lower(text: [u8], start: Int, head: u64) {
  require has_le64(text, start, head)
  claim (prefix_of(head) == encoded_prefix)
    == (text[start] is 'x' | 'X'
      and text[start + 1] is 'n' | 'N'
      and text[start + 2] == '-'
      and text[start + 3] == '-')
  claim (prefix_of(head) == host_prefix)
    == (text[start] is 'w' | 'W'
      and text[start + 1] is 'w' | 'W'
      and text[start + 2] is 'w' | 'W'
      and text[start + 3] == '.')
}

proof fn stays_settled(run: Run, found: Batch, earlier: Batch, text: [u8], lines_before: Int) {
  require found.extends(earlier)
  claim every number in 0..run_capacity {
    if run.is_settled(number, earlier, text, lines_before) {
      run.is_settled(number, found, text, lines_before)
    }
  }
}

proof fn still_accounts(found: Batch, earlier: Batch, text: [u8], end: Int, lines_before: Int) {
  require found.extends(earlier), accounts_up_to(earlier, text, end, lines_before)
  claim accounts_up_to(found, text, end, lines_before)
}

proof fn accounts_for_run(found: Batch, earlier: Batch, text: [u8], run: Run, lines_before: Int) {
  spec first = lines.number_at(text, run.starts[0])

  require run.is_in(text),
    found.extends(earlier),
    accounts_up_to(earlier, text, run.starts[0], lines_before)
  require every number in 0..run.count { run.is_settled(number, found, text, lines_before + first) }

  claim accounts_up_to(found, text, run.starts[run.count], lines_before)

  still_accounts(found, earlier, text, run.starts[0], lines_before)
  prove every start in run.starts[0]..run.starts[run.count] {
    if start == 0 or text[start - 1] == '\n' {
      found.accounts_for(
        lines.line_at(text, start),
        lines_before + lines.number_at(text, start) + 1,
      )
    }
  } by {
    number = lines.number_at(text, start) - first
    lines.start_is_first(text, run.starts[0], first, start)
    lines.start_is_first(text, run.starts[run.count], first + run.count, start)
    lines.one_start(text, start, run.starts[number], first + number)
    prove run.is_settled(number, found, text, lines_before + first)
  }
}
