// The bytes of a packed match, and why they read back.
part of findings

spec fn digits(number: Int) -> List<u8> {
  claim result.size >= 1

  leb128.encoding(max(number, 0))
}

spec fn has_number(packed: [u8], at: Int, number: Int) -> Bool {
  number >= 0 and appears_at(packed, digits(number), at)
}

spec fn slip_number(slip: Slip) -> Int { Int(slip.change) * max_width + slip.at }

spec fn is_label_first(written: [u8], label: [Char]) -> Bool {
  label.size <= written.size
    and every at, letter in label { Int(letter) == written[at] and written[at] < 128 }
}

spec fn heading_of(one: Evidence, chapter_size: ChapterSize) -> Int {
  Int(one.mark.number % chapter_size) * (max_slips + 1) + one.route.slip_count()
}

spec fn route_bytes(route: Route) -> List<u8> {
  match route {
    :itself => []
    :one(only) => digits(slip_number(only))
    :two(first, second) => digits(slip_number(first)) + digits(slip_number(second))
  }
}

spec fn rest_of(one: Evidence) -> List<u8> {
  (label, written) = (one.disputed.label, one.disputed.written)
  if is_label_first(written, label) { written[label.size..] } else { written }
}

spec fn spelling_of(one: Evidence) -> Int {
  rest_of(one).size * 2 + Int(is_label_first(one.disputed.written, one.disputed.label))
}

spec fn with_size(text: [u8]) -> List<u8> { digits(text.size) + text }

spec fn packing(one: Evidence, chapter_size: ChapterSize) -> List<u8> {
  opaque

  claim result.size >= 1

  digits(heading_of(one, chapter_size))
    + route_bytes(one.route)
    + digits(one.disputed.line_number)
    + digits(spelling_of(one))
    + rest_of(one)
    + with_size(utf8(one.before()))
    + with_size(utf8(one.after()))
}

spec fn packings(matches: [Evidence], chapter_size: ChapterSize) -> List<u8> {
  matches.flat_map(one => packing(one, chapter_size))
}

spec fn is_between(packed: [u8], start: Int, end: Int, part: [u8]) -> Bool {
  appears_at(packed, part, start) and end == start + part.size
}

proof fn first_packing(
  packed: [u8],
  start: Int,
  end: Int,
  matches: [Evidence],
  chapter_size: ChapterSize,
) {
  require matches.size > 0, is_between(packed, start, end, packings(matches, chapter_size))

  spec first = packing(matches[0], chapter_size)
  claim appears_at(packed, first, start)
  claim is_between(packed, start + first.size, end, packings(matches[1..], chapter_size))

  prove packings(matches, chapter_size) == first + packings(matches[1..], chapter_size)
}

proof fn packing_in_parts(packed: [u8], start: Int, one: Evidence, chapter_size: ChapterSize) {
  require appears_at(packed, packing(one, chapter_size), start)

  spec heading = digits(heading_of(one, chapter_size))
  spec route = route_bytes(one.route)
  spec line = digits(one.disputed.line_number)
  spec spelling = digits(spelling_of(one))
  spec at_route = start + heading.size
  spec at_line = at_route + route.size
  spec at_rest = at_line + line.size + spelling.size
  spec before = with_size(utf8(one.before()))
  spec after = with_size(utf8(one.after()))
  spec at_before = at_rest + rest_of(one).size
  claim has_number(packed, start, heading_of(one, chapter_size))
  claim if one.route is :one(first) | :two(first, _) {
    has_number(packed, at_route, slip_number(first))
  }

  claim if one.route is :two(first, second) {
    has_number(packed, at_route + digits(slip_number(first)).size, slip_number(second))
  }

  claim has_number(packed, at_line, one.disputed.line_number)
  claim has_number(packed, at_line + line.size, spelling_of(one))
  claim appears_at(packed, rest_of(one), at_rest)
  claim appears_at(packed, before, at_before) and appears_at(packed, after, at_before + before.size)
  claim start + packing(one, chapter_size).size == at_before + before.size + after.size
  claim if is_label_first(one.disputed.written, one.disputed.label) {
    one.disputed.written == utf8(one.disputed.label) + rest_of(one)
  }
}

proof fn picks_chapter(
  matches: [Evidence],
  chapters: [Size],
  chapter: Int,
  chapter_size: ChapterSize,
  end: Int,
) {
  require chapters == matches.map(one => Int(one.mark.number / chapter_size)),
    0 <= end <= matches.size
  claim grouping.positions_of(chapters, chapter, end).map(at => matches[at])
    == in_chapter(matches[..end], chapter, chapter_size)
}
