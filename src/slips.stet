// What each typing slip does to a word. This is the definition that the report answers to: the
// vector code only proposes slips, and they are replayed here before they count as evidence.

// One character, or two that are read as one, such as "rn". So no slip changes a word's length by
// more than 1.
pub type Shape = List<Char> where 1 <= it.size <= 2

// Letters that can be mistaken for others, as "l" can for "1", or "m" for "rn".
pub data Lookalike { from: Shape, to: Shape }

pub type Change = swap | drop | double | replace(Lookalike)

// The changes that suit any letter. They come first in a list of changes.
pub const typing_changes: List<Change> = [:swap, :drop, :double]

// `at` is the first letter that the change touches, counted from 0, and `change` is its number in a
// list of changes. A word has 64 letters at most, even between two slips.
pub data Slip { at: u8 where it < 64, change: u32 }

pub spec fn Slip.change_in(self, changes: [Change]) -> Change { changes.get(@change) else :swap }

pub const max_slips = 2

// The slips that lead from a mark to a name.
pub type Route = itself | one(Slip) | two(Slip, Slip)

pub fn Route.slip_count(self) -> Size {
  match self {
    :itself => 0
    :one(_) => 1
    :two(_, _) => 2
  }
}

pub fn changes_for(pairs: [Lookalike]) -> List<Change> {
  typing_changes + pairs.map(pair => Change.replace(pair))
}

pub spec fn Change.gives(self, at: Size, word: [Char], slipped: [Char]) -> Bool {
  match self {
    :swap =>
      at + 1 < word.size and slipped == word[..at] + [word[at + 1], word[at]] + word[at + 2..]
    :drop => at < word.size and slipped == word[..at] + word[at + 1..]
    :double => at < word.size and slipped == word[..at + 1] + word[at..]
    :replace(pair) => {
      end = at + pair.from.size
      end <= word.size
        and word[at..end] == pair.from
        and slipped == word[..at] + pair.to + word[end..]
    }
  }
}

// True if the pair brings in one letter, and whatever can replace that could have replaced the
// original.
pub spec fn is_dead_end(pair: Lookalike, changes: [Change]) -> Bool {
  pair.from.size == 1 and pair.to.size == 1 and every change in changes {
    if change is :replace(next) and next.from.has(pair.to[0]) {
      next.from == pair.to
        and (next.to == pair.from
          or changes.has(:replace(Lookalike { from: pair.from, to: next.to })))
    }
  }
}

// A slip, with the words before and after it. Only claims use this.
pub data Step { change: Change, at: Size, word: List<Char>, slipped: List<Char> }

pub spec fn Step.holds(self) -> Bool { @change.gives(@at, @word, @slipped) }

// Returns how many letters the change needs.
pub spec fn Change.reach(self) -> Int {
  match self {
    :swap => 2
    :drop | :double => 1
    :replace(pair) => pair.from.size
  }
}

// Returns how many letters longer the change makes a word.
pub spec fn Change.growth(self) -> Int {
  match self {
    :swap => 0
    :drop => -1
    :double => 1
    :replace(pair) => pair.to.size - pair.from.size
  }
}

// Returns the word that this change gives, if it gives any.
pub spec fn Change.made(self, at: Size, word: [Char]) -> List<Char> {
  claim every slipped: List<Char> {
    if @gives(at, word, slipped) { result == slipped }
  }

  if at > word.size { return word }
  (before, rest) = (word[..at], word[at..])
  before + match self {
    :swap => rest.first_items(2).reversed() + rest[min(2, rest.size)..]
    :drop => rest[min(1, rest.size)..]
    :double => rest.first_items(1) + rest
    :replace(pair) => pair.to + rest[min(pair.from.size, rest.size)..]
  }
}

// Sets `slipped` to the word after this change. Returns false if the word lacks the letters for it.
pub inline fn Change.apply(self, at: Size, word: [Char], edit slipped: List<Char>) -> Bool {
  claim result == @fits(at, word)
  claim if result { @gives(at, word, slipped) }

  if not @fits(at, word) { return false }
  match self {
    :swap => splice(word, at, 2, [word[at + 1], word[at]], edit slipped)
    :drop => splice(word, at, 1, [], edit slipped)
    :double => splice(word, at, 0, [word[at]], edit slipped)
    :replace(pair) => splice(word, at, pair.from.size, pair.to, edit slipped)
  }

  true
}

// Returns whether this change gives `slipped`, without making the word.
pub inline fn Change.turns(self, at: Size, word: [Char], slipped: [Char]) -> Bool {
  claim result == @gives(at, word, slipped)

  @fits(at, word) and match self {
    :swap => is_splice(word, at, 2, [word[at + 1], word[at]], slipped)
    :drop => is_splice(word, at, 1, [], slipped)
    :double => is_splice(word, at, 0, [word[at]], slipped)
    :replace(pair) => is_splice(word, at, pair.from.size, pair.to, slipped)
  }
}

inline fn is_splice(
  word: [Char],
  at: Size,
  removed: Size,
  inserted: [Char],
  slipped: [Char],
) -> Bool {
  require at + removed <= word.size
  claim result == (slipped == word[..at] + inserted + word[at + removed..])

  slipped.size == word.size - removed + inserted.size
    and slipped[..at] == word[..at]
    and slipped[at..at + inserted.size] == inserted
    and slipped[at + inserted.size..] == word[at + removed..]
}

fn Change.fits(self, at: Size, word: [Char]) -> Bool {
  match self {
    :swap => at + 1 < word.size
    :drop | :double => at < word.size
    :replace(pair) =>
      at + pair.from.size <= word.size and word[at..at + pair.from.size] == pair.from
  }
}

inline fn splice(word: [Char], at: Size, removed: Size, inserted: [Char], edit out: List<Char>) {
  require at + removed <= word.size

  out.clear()
  out.extend(word[..at])
  out.extend(inserted)
  out.extend(word[at + removed..])
}
