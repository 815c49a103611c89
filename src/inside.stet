// Finds the marks that are inside a name. Its pieces go through the search's rounds as if they were
// names, and each mark keeps the best of those that it reaches in no more slips than they may take.
part of search

// A piece, and the slips that lead to it from some mark.
data Hit { piece: Piece, route: Route }

fn Hit.is_better_than(self, other: Hit) -> Bool {
  (slip_count, other_count) = (@route.slip_count(), other.route.slip_count())
  slip_count < other_count or slip_count == other_count and @piece.is_preferred_to(other.piece)
}

// Searches each suspect that has no whole match.
fn Searcher.search_inside(self, suspects: Suspects, whole: Closest, edit out: Collector) {
  from self, suspects
  proved require @looks_inside
  claim if (old out).suits(@inquiry) { out.suits(@inquiry) }

  // It only adds matches, and those are for names that have no whole match.
  claim (old out.matches).is_prefix_of(out.matches)
  claim every one in out.matches[(old out.matches).size..] {
    not evidence.is_about(whole.kept, one.disputed.number)
  }

  claim every number in 0..suspects.entries.size {
    if not evidence.is_about(whole.kept, number) {
      @has_all_inside(out.matches[(old out.matches).size..], suspects, number)
    }
  }

  fewest = evidence.fewest_slips(whole.kept, suspects.entries.size)
  spec var added = List<Evidence>()
  for number, slip_count in fewest {
    invariant out.matches == old out.matches + added
    invariant every done in 0..number {
      if not evidence.is_about(whole.kept, done) { @has_all_inside(added, suspects, done) }
    }

    if slip_count != evidence.unexplained { continue }
    found = @inside(suspects, u32(number))
    out.add_inside(found)
    spec added += found
  }
}

// True if the evidence is about this suspect, and its piece may take its slips.
spec fn Searcher.is_inside_match(self, one: Evidence, suspects: Suspects, number: Int) -> Bool {
  @inquiry.has(one)
    and one.disputed.number == number
    and one.disputed.label == suspects.label(number)
    and one.piece.may_take(one.disputed.label, one.route.slip_count())
}

// No mark that's inside the name is left out, and none has a better piece than the one that's
// given.
spec fn Searcher.has_all_inside(self, found: [Evidence], suspects: Suspects, number: Int) -> Bool {
  name = suspects.label(number)
  every mark in 0..@inquiry.marks.size {
    every piece: Piece {
      slip_count = @distance(mark, piece.letters(name))
      if @has_rows(suspects, number) and piece.may_take(name, slip_count) {
        any one in found {
          one.disputed.number == number
            and one.mark.number == mark
            and is_as_good(one.route.slip_count(), one.piece, slip_count, piece)
        }
      }
    }
  }
}

// The best piece has the fewest slips, and then is the longest, and then the leftmost.
spec fn is_as_good(slip_count: Int, piece: Piece, other_count: Int, other: Piece) -> Bool {
  (size, other_size) = (piece.end - piece.start, other.end - other.start)
  if slip_count != other_count { return slip_count < other_count }
  if size != other_size { size > other_size } else { piece.start <= other.start }
}

// A line is listed once under each of its marks.
spec fn have_different_marks(found: [Evidence]) -> Bool {
  every later in 0..found.size {
    every earlier in 0..later { found[earlier].mark.number != found[later].mark.number }
  }
}

// Explains each mark that's inside a suspect.
fn Searcher.inside(self, suspects: Suspects, number: u32) -> List<Evidence> {
  from self, suspects
  proved require @looks_inside
  claim every one in result { @is_inside_match(one, suspects, number) }
  claim @has_all_inside(result, suspects, number)
  claim have_different_marks(result)

  entry = suspects.entries[number]
  disputed = suspects.disputed(number)
  prospects = @sieve.prospects(disputed.label, entry.skeleton, @scanner.filter)
  entries = prospects.map(prospect => entry.for_piece(prospect.piece))
  pieces = Suspects { entries, letters: suspects.letters }
  prove are_pieces(pieces, prospects, disputed.label)
  prove every at in 0..prospects.size {
    if @has_rows(suspects, number) { @is_ready(pieces, at) }
  } by {
    outline_of_piece(@scanner.alphabet, disputed.label, prospects[at].piece)
  }

  found = @gather(pieces, :every_mark(prospects))
  best = best_hits(found, prospects)
  prove every at, hit in best { @is_true(hit, at, disputed.label) }
  prove if @has_rows(suspects, number) { @has_hits(best, disputed.label) } by {
    finds_hits(self, disputed.label, entry.skeleton, prospects, pieces, found, best)
  }

  @explain(best, disputed)
}

fn Searcher.explain(self, best: Map<u32, Hit>, disputed: Disputed) -> List<Evidence> {
  from self, disputed
  proved require every at, hit in best { @is_true(hit, at, disputed.label) }
  claim every one in result { @is_from(one, best, disputed) }
  claim have_different_marks(result)
  claim every at, _ in best { result.any(one => one.mark.number == at) }

  var explained = List<Evidence>()
  for at, hit in best {
    invariant every one in explained {
      @is_from(one, best, disputed) and not _rest.has(one.mark.number)
    }

    invariant have_different_marks(explained)
    invariant every done, _ in best {
      _rest.has(done) or explained.any(one => one.mark.number == done)
    }

    mark = Mark { number: at, label: @mark_labels.group(at) }
    explained.push(Evidence.of_piece(mark, hit.route, disputed, hit.piece, @changes))
  }

  explained
}

// Returns each mark's best hit, whatever order the evidence about the prospects was found in.
fn best_hits(found: [Evidence], prospects: [Prospect]) -> Map<u32, Hit> {
  claim every mark, hit in result {
    any one in found { one.mark.number == mark and is_hit(one, prospects, hit) }
  }

  claim every one in found { is_weighed(one, prospects, result) }

  var best = Map<u32, Hit>()
  for one in found {
    prospect = prospects[one.disputed.number]
    hit = Hit { piece: prospect.piece, route: one.route }
    is_beaten = best.get(one.mark.number) is some(other) and other.is_better_than(hit)
    if one.route.slip_count() <= prospect.max_slips and not is_beaten {
      best[one.mark.number] = hit
    }
  }

  best
}
