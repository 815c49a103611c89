// A Bloom filter that keeps all of a key's bits in one word, so that a lookup waits for memory
// once.

// Where a key is in a filter: the number of its word, and its bits there.
pub data Spot { slot: u32 = 0, bits: u64 = 0 }

// The `size` words from `start` on, among which some keys are spread.
pub data Region { start: u32 = 0, size: u32 = 0 }

pub inline fn Region.spot(self, key: u64) -> Spot {
  hash = hash_of(key)
  Spot { slot: u32(slot_of(hash, @start, @size)), bits: bits_of(hash) }
}

pub inline fn hash_of(key: u64) -> u64 { key *% 0x9e37_79b9_7f4a_7c15 }

pub inline fn slot_of(hash: u64, start: u64, size: u64) -> u64 {
  require start < 1 << 32, size < 1 << 32
  claim result == start + Int(hash >> 32) * size / (1 << 32)

  start + (((hash >> 32) * size) >> 32)
}

pub inline fn bits_of(hash: u64) -> u64 {
  bit_at(hash >> 40)
    | bit_at(hash >> 34)
    | bit_at(hash >> 28)
    | bit_at(hash >> 22)
    | bit_at(hash >> 16)
}

inline fn bit_at(position: u64) -> u64 { u64(1).rotate_left(Int(position % 64)) }

pub inline fn Spot.is_in(self, words: [u64]) -> Bool { (@bits & ~words[@slot]) == 0 }

// True if a filter of all these words has the key.
pub spec fn has(words: [u64], key: u64) -> Bool {
  slot = Int(hash_of(key) >> 32) * words.size / (1 << 32)
  words.get(slot) is some(word) and covers(word, bits_of(hash_of(key)))
}

pub spec fn covers(word: u64, bits: u64) -> Bool { (bits & ~word) == 0 }

pub inline fn add(edit words: [u64], key: u64) {
  require words.size < 1 << 32
  claim has(words, key)
  claim every other: u64 {
    if has(old words, other) { has(words, other) }
  }

  hash = hash_of(key)
  set(edit words, Int(slot_of(hash, 0, u64(words.size))), bits_of(hash))
}

pub inline fn set(edit words: [u64], slot: Int, bits: u64) {
  claim words.get(slot) is some(word) and covers(word, bits)
  claim every key: u64 {
    if has(old words, key) { has(words, key) }
  }

  word = words[slot]
  proof only_adds(word, bits)
  words[slot] = word | bits
}

proof fn only_adds(word: u64, bits: u64) {
  claim covers(word | bits, bits)
  claim every other: u64 {
    if covers(word, other) { covers(word | bits, other) }
  }
}
