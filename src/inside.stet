// Finds the marks that are inside a name. Its pieces go through the search's rounds as if they were
// names, and each mark keeps the best piece that it reaches in as few slips as that piece may take.
part of search

// A piece, and the slips that lead to it from some mark.
data Hit { piece: Piece, route: Route }

fn Hit.is_better_than(self, other: Hit) -> Bool {
  (slip_count, other_count) = (@route.slip_count(), other.route.slip_count())
  slip_count < other_count or slip_count == other_count and @piece.is_preferred_to(other.piece)
}

// Searches each suspect that has no whole match.
fn Searcher.search_inside(self, suspects: Suspects, whole: Closest, edit out: Collector) {
  from self, suspects
  claim if (old out).suits(@inquiry) { out.suits(@inquiry) }

  fewest = evidence.fewest_slips(whole.kept, suspects.entries.size)
  for number, slip_count in fewest {
    if slip_count == evidence.unexplained { out.add_inside(@inside(suspects, u32(number))) }
  }
}

// True if the evidence is about this suspect, and its piece may take its slips.
spec fn Searcher.is_inside_match(self, one: Evidence, suspects: Suspects, number: Int) -> Bool {
  @inquiry.has(one)
    and one.disputed.number == number
    and one.disputed.label == suspects.label(number)
    and one.piece.may_take(one.disputed.label, one.route.slip_count())
}

// Explains each mark that's inside a suspect.
fn Searcher.inside(self, suspects: Suspects, number: u32) -> List<Evidence> {
  from self, suspects
  claim every one in result { @is_inside_match(one, suspects, number) }

  entry = suspects.entries[number]
  disputed = suspects.disputed(number)
  prospects = @sieve.prospects(disputed.label, entry.skeleton, @scanner.filter)
  parts = prospects.map(prospect => entry.part(prospect.piece))
  pieces = Suspects { entries: parts, letters: suspects.letters }
  prove are_pieces(pieces, prospects, disputed.label)
  found = @gather_pieces(pieces, prospects)
  best = best_hits(found, prospects)
  prove every at, hit in best { @is_true(hit, at, disputed.label) }

  var explained = List<Evidence>()
  for at, hit in best {
    invariant every one in explained { @is_inside_match(one, suspects, number) }

    mark = Mark { number: at, label: @mark_labels.group(at) }
    explained.push(Evidence.of_piece(mark, hit.route, disputed, hit.piece, @changes))
  }

  explained
}

// Returns each mark's best hit, whatever order the evidence about the prospects was found in.
fn best_hits(found: [Evidence], prospects: [Prospect]) -> Map<u32, Hit> {
  claim every mark, hit in result {
    any one in found { one.mark.number == mark and is_hit(one, prospects, hit) }
  }

  var best = Map<u32, Hit>()
  for one in found {
    prospect = prospects[one.disputed.number]
    hit = Hit { piece: prospect.piece, route: one.route }
    is_beaten = best.get(one.mark.number) is some(other) and other.is_better_than(hit)
    if one.route.slip_count() <= prospect.max_slips and not is_beaten {
      best[one.mark.number] = hit
    }
  }

  best
}

// Unlike a name, a piece that's near one mark still goes on to the second round, for the others.
fn Searcher.gather_pieces(self, parts: Suspects, prospects: [Prospect]) -> List<Evidence> {
  from self, parts
  claim every one in result { @is_about(one, parts) }

  var found = List<Evidence>()
  own_keys = @own_keys(parts)
  left = own_keys.filter(own => prospects[own.owner].max_slips == max_slips)
  @run_round(:near, own_keys, parts, edit found)
  @run_round(:far, @far_keys(left, parts), parts, edit found)
  found
}
