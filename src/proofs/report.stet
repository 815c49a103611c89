// Why the report's edits of bytes are the slips that were replayed on letters.
part of report

// True if the step turns this many bytes into those, from its first letter on.
spec fn Step.is_splice(self, removed: Int, inserted: [u8]) -> Bool {
  (bytes, start) = (utf8(@word), offset(@word, @at))
  0 <= removed
    and start + removed <= bytes.size
    and utf8(@slipped) == bytes[..start] + inserted + bytes[start + removed..]
}

proof fn step_in_bytes(step: Step) {
  require step.change.gives(step.at, step.word, step.slipped)

  spec word = step.word
  spec at = step.at
  spec letter = utf8_of(Int(word[at]))
  claim appears_at(utf8(word), letter, offset(word, at))
  claim match step.change {
    :swap => {
      next = utf8_of(Int(word[at + 1]))
      appears_at(utf8(word), next, offset(word, at) + letter.size)
        and step.is_splice(next.size + letter.size, next + letter)
    }
    :drop => step.is_splice(letter.size, [])
    :double => step.is_splice(0, letter)
    :replace(pair) => step.is_splice(utf8(pair.from).size, utf8(pair.to))
  }

  spellings.letter_appears(word, at)
  match step.change {
    :swap => {
      spellings.letter_appears(word, at + 1)
      spellings.splices(word, at, at + 2, [word[at + 1], word[at]])
    }
    :drop => spellings.splices(word, at, at + 1, [])
    :double => {
      prove step.slipped == word[..at] + [word[at]] + word[at..]
      spellings.splices(word, at, at, [word[at]])
    }
    :replace(pair) => spellings.splices(word, at, at + pair.from.size, pair.to)
  }
}
