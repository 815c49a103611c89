// How the letters of a word lie among its bytes.
part of spellings

pub proof fn letter_appears(word: [Char], at: Int) {
  require 0 <= at < word.size
  claim appears_at(utf8(word), utf8_of(Int(word[at])), offset(word, at))
  claim utf8([word[at]]) == utf8_of(Int(word[at]))
  claim offset(word, at + 1) == offset(word, at) + utf8([word[at]]).size
}

// To splice a word's bytes is to splice its letters.
pub proof fn splices(word: [Char], at: Int, end: Int, inserted: [Char]) {
  require 0 <= at <= end <= word.size
  claim offset(word, end) == offset(word, at) + utf8(word[at..end]).size
  claim offset(word, end) <= utf8(word).size
  claim utf8(word[..at] + inserted + word[end..])
    == utf8(word)[..offset(word, at)] + utf8(inserted) + utf8(word)[offset(word, end)..]
}

proof fn bytes_are_equal(one: Letters, other: Letters) {
  require one.utf8() == other.utf8()
  claim one.size == other.size and one.bytes == other.bytes

  prove every at in 0..8 { byte_of(one.bytes, at) == byte_of(other.bytes, at) }
}
