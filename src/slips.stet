// What each typing slip does to a word. This is the definition that the report answers to: the
// vector code only proposes slips, and they are replayed here before they count as evidence.

// Letters that can be mistaken for others, as "l" can for "1", or "m" for "rn".
pub data Lookalike { from: List<Char>, to: List<Char> }

pub type Change = swap | drop | double | replace(Lookalike)

// `at` is the first letter that the change touches, counted from 0.
pub data Slip { at: Size, change: Change }

pub spec fn Slip.gives(self, word: [Char], slipped: [Char]) -> Bool {
  match @change {
    :swap =>
      @at + 1 < word.size and slipped == word[..@at] + [word[@at + 1], word[@at]] + word[@at + 2..]
    :drop => @at < word.size and slipped == word[..@at] + word[@at + 1..]
    :double => @at < word.size and slipped == word[..@at + 1] + word[@at..]
    :replace(pair) => {
      end = @at + pair.from.size
      end <= word.size
        and word[@at..end] == pair.from
        and slipped == word[..@at] + pair.to + word[end..]
    }
  }
}

// Returns the word after the slip, or none if the word lacks the letters that the slip needs.
pub fn Slip.apply(self, word: [Char]) -> List<Char>? {
  claim (result is not none) == @fits(word)
  claim if result is some(slipped) { @gives(word, slipped) }

  if not @fits(word) { return none }
  match @change {
    :swap => splice(word, @at, 2, [word[@at + 1], word[@at]])
    :drop => splice(word, @at, 1, [])
    :double => splice(word, @at, 0, [word[@at]])
    :replace(pair) => splice(word, @at, pair.from.size, pair.to)
  }
}

fn Slip.fits(self, word: [Char]) -> Bool {
  match @change {
    :swap => @at + 1 < word.size
    :drop | :double => @at < word.size
    :replace(pair) => has_at(word, @at, pair.from)
  }
}

pub fn has_at(word: [Char], at: Size, letters: [Char]) -> Bool {
  at + letters.size <= word.size and word[at..at + letters.size] == letters
}

fn splice(word: [Char], at: Size, removed: Size, inserted: [Char]) -> List<Char> {
  require at + removed <= word.size

  var spliced = List<Char>()
  spliced.reserve(word.size - removed + inserted.size)
  spliced.extend(word[..at])
  spliced.extend(inserted)
  spliced.extend(word[at + removed..])
  spliced
}
