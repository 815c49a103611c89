// Decides what goes in the report. The search may propose any slips: only those that really lead
// from the mark to the name become Evidence, and only a name's closest marks are kept.
import ./lookalikes { Changes }
import ./slips { Change, Route, Slip }

// `number` is its place among the marks.
pub data Mark { number: u32, label: [Char] }

// A name, and its line in the list of names, which identifies it.
pub data Disputed { line_number: Int, written: [u8], label: [Char] }

pub type Evidence {
  pub readonly mark: Mark,
  pub readonly disputed: Disputed,
  pub readonly route: Route,
  pub readonly changes: read Changes,
}
  // Applying the slips to the mark gives exactly the disputed name, apart from its ending.
  claim leads_to(@mark.label, @route, @disputed.label, @changes.all)

spec fn leads_to(mark: [Char], route: Route, name: [Char], changes: [Change]) -> Bool {
  match route {
    :itself => mark == name
    :one(only) => gives(only, mark, name, changes)
    :two(first, second) => any between: List<Char> {
      gives(first, mark, between, changes) and gives(second, between, name, changes)
    }
  }
}

spec fn gives(slip: Slip, word: [Char], slipped: [Char], changes: [Change]) -> Bool {
  slip.change < changes.size and changes[slip.change].gives(slip.at, word, slipped)
}

// Room for the words that a replay makes, so that it needn't allocate.
pub data Scratch { between: List<Char> = [], reached: List<Char> = [] }

// Replays the slips on the mark. Returns none unless they give the name.
pub inline fn Evidence.checked(
  mark: Mark,
  route: Route,
  disputed: Disputed,
  changes: Changes,
  edit scratch: Scratch,
) -> Evidence? {
  from mark, disputed, changes

  claim if result is some(found) {
    found.mark == mark
      and found.disputed == disputed
      and found.route == route
      and found.changes == changes
  }

  // Sound evidence is never turned away.
  claim if leads_to(mark.label, route, disputed.label, changes.all) { result is not none }

  if not scratch.replay(mark.label, route, disputed.label, changes.all) { return none }
  Evidence { mark, disputed, route, changes }
}

fn Scratch.replay(edit self, mark: [Char], route: Route, name: [Char], changes: [Change]) -> Bool {
  claim result == leads_to(mark, route, name, changes)

  match route {
    :itself => mark == name
    :one(only) => changes[only.change].apply(only.at, mark, edit @reached) and @reached == name
    :two(first, second) => changes[first.change].apply(first.at, mark, edit @between)
      and changes[second.change].apply(second.at, @between, edit @reached)
      and @reached == name
  }
}

// Keeps, of the evidence about one name, all that has the fewest slips.
pub fn keep_closest(edit found: List<Evidence>) {
  // A name reachable in one slip is never explained with two.
  claim every kept in found { (old found).has(kept) and not is_beaten(kept, old found) }

  // A name equally close to several marks is listed under all of them.
  claim every one in old found {
    if not is_beaten(one, old found) { found.has(one) }
  }

  var fewest = Int.max_value()
  for at, one in found {
    invariant every earlier in 0..at { fewest <= found[earlier].route.slip_count() }
    invariant if at == 0 {
      fewest > slips.max_slips
    } else {
      any other in found { other.route.slip_count() == fewest }
    }

    fewest = min(fewest, one.route.slip_count())
  }

  found.retain(one => one.route.slip_count() == fewest)
}

spec fn is_beaten(one: Evidence, found: [Evidence]) -> Bool {
  any other in found { other.route.slip_count() < one.route.slip_count() }
}
