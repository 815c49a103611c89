// Why the report's edits of bytes are the slips that were replayed on letters.
part of report

// True if the step turns this many bytes into those, from its first letter on.
spec fn is_splice(step: Step, removed: Int, inserted: [u8]) -> Bool {
  (bytes, start) = (utf8(step.word), offset(step.word, step.at))
  0 <= removed
    and start + removed <= bytes.size
    and utf8(step.slipped) == bytes[..start] + inserted + bytes[start + removed..]
}

proof fn step_in_bytes(step: Step) {
  require step.holds()

  spec word = step.word
  spec at = step.at
  spec letter = utf8_of(Int(word[at]))
  claim appears_at(utf8(word), letter, offset(word, at))
  claim match step.change {
    :swap => {
      next = utf8_of(Int(word[at + 1]))
      appears_at(utf8(word), next, offset(word, at) + letter.size)
        and is_splice(step, next.size + letter.size, next + letter)
    }
    :drop => is_splice(step, letter.size, [])
    :double => is_splice(step, 0, letter)
    :replace(pair) => is_splice(step, utf8(pair.from).size, utf8(pair.to))
  }

  spellings.letter_appears(word, at)
  match step.change {
    :swap => {
      spellings.letter_appears(word, at + 1)
      spellings.splices(word, at, at + 2, [word[at + 1], word[at]])
    }
    :drop => spellings.splices(word, at, at + 1, [])
    :double => spellings.splices(word, at, at, [word[at]])  // Nothing is removed.
    :replace(pair) => spellings.splices(word, at, at + pair.from.size, pair.to)
  }
}

// Returns a match's two slips, each with the words before and after it.
spec fn steps_of(found: Evidence, first: Slip, second: Slip) -> (Step, Step) {
  (earlier, later) = (first.change_in(found.changes.all), second.change_in(found.changes.all))
  (mark, piece) = (found.mark.label, found.piece.letters(found.disputed.label))
  between = earlier.made(first.at, mark)
  (
    Step { change: earlier, at: first.at, word: mark, slipped: between },
    Step { change: later, at: second.at, word: between, slipped: piece },
  )
}

// True if the evidence has this mark and this route, and the edits stand for its changes.
spec fn is_route_of(found: Evidence, mark: Spelling, route: Route, edits: [Edit]) -> Bool {
  route == found.route
    and mark.utf8() == utf8(found.mark.label)
    and stand_for(edits, found.changes.all)
}

// True if these are the words that the evidence's slips make, and the bytes where those start.
spec fn Words.are_for(self, found: Evidence) -> Bool {
  is_reached = @reached.utf8() == utf8(found.piece.letters(found.disputed.label))
  match found.route {
    :itself => true
    :one(only) => is_reached and @first_start == offset(found.mark.label, only.at)
    :two(first, second) => {
      (earlier, later) = steps_of(found, first, second)
      is_reached
        and @between.utf8() == utf8(later.word)
        and @first_start == offset(earlier.word, first.at)
        and @second_start == offset(later.word, second.at)
    }
  }
}

spec fn of_chapter(all: [Listing], chapter: Int, chapter_size: Int) -> List<Listing> {
  all.filter(one => one.evidence.mark.number / max(chapter_size, 1) == chapter)
}

// True if the matches are a chapter's listings, one for one.
spec fn give(matches: [Match], listed: [Listing], chapter_size: Int) -> Bool {
  matches.size == listed.size and every at, one in listed {
    matches[at].stands_for(one.evidence)
      and matches[at].line_number == one.line_number
      and matches[at].mark == one.evidence.mark.number % max(chapter_size, 1)
  }
}

proof fn numbers_chapter(
  matches: [Evidence],
  lines_before: Int,
  chapter: Int,
  chapter_size: findings.ChapterSize,
) {
  claim of_chapter(numbered(matches, lines_before), chapter, chapter_size)
    == numbered(findings.in_chapter(matches, chapter, chapter_size), lines_before)
}

// The run of positions for a mark and a rank leads to just those listings.
proof fn picks_run(
  all: [Listing],
  runs: [Size],
  chapter: Int,
  chapter_size: Int,
  mark: Int,
  is_inside: Bool,
  slip_count: Size,
) {
  spec listed = of_chapter(all, chapter, chapter_size)

  require 0 <= mark < chapter_size, slip_count <= max_slips, chapter >= 0, runs.size == listed.size
  require every at, one in listed {
    runs[at]
      == Int(one.evidence.mark.number) % chapter_size * ranks
        + rank(one.evidence.is_inside(), one.evidence.route.slip_count())
  }

  claim grouping.positions_of(runs, mark * ranks + rank(is_inside, slip_count), runs.size)
      .map(at => listed[at])
    == wording.with_slips(all, chapter * chapter_size + mark, is_inside, slip_count)

  prove every end in 0..=runs.size {
    grouping.positions_of(runs, mark * ranks + rank(is_inside, slip_count), end)
        .map(at => listed[at])
      == wording.with_slips(listed[..end], chapter * chapter_size + mark, is_inside, slip_count)
  }

  prove every end in 0..=all.size {
    wording.with_slips(
      of_chapter(all[..end], chapter, chapter_size),
      chapter * chapter_size + mark,
      is_inside,
      slip_count,
    ) == wording.with_slips(all[..end], chapter * chapter_size + mark, is_inside, slip_count)
  }
}

// A mark's six runs lie together, and lead to all of its listings.
proof fn picks_mark(
  all: [Listing],
  runs: [Size],
  order: Grouped<Int>,
  chapter: Int,
  chapter_size: Int,
  mark: Int,
) {
  spec listed = of_chapter(all, chapter, chapter_size)

  require 0 <= mark < chapter_size, chapter >= 0, runs.size == listed.size
  require every at, one in listed {
    runs[at]
      == Int(one.evidence.mark.number) % chapter_size * ranks
        + rank(one.evidence.is_inside(), one.evidence.route.slip_count())
  }

  require grouping.sorts(order, runs), (mark + 1) * ranks < order.starts.size

  claim order.starts[mark * ranks] <= order.starts[(mark + 1) * ranks] <= order.items.size
  spec positions = order.items[order.starts[mark * ranks]..order.starts[(mark + 1) * ranks]]
  claim every at in positions {
    0 <= at < listed.size and listed[at].evidence.mark.number == chapter * chapter_size + mark
  }

  claim positions.map(at => listed[at]) == wording.under(all, chapter * chapter_size + mark)

  picks_run(all, runs, chapter, chapter_size, mark, false, 0)
  picks_run(all, runs, chapter, chapter_size, mark, false, 1)
  picks_run(all, runs, chapter, chapter_size, mark, false, 2)
  picks_run(all, runs, chapter, chapter_size, mark, true, 0)
  picks_run(all, runs, chapter, chapter_size, mark, true, 1)
  picks_run(all, runs, chapter, chapter_size, mark, true, 2)
}
