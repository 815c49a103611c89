// Finds the positions of a key in a long list of keys. Nearly every key that's asked for is absent,
// so a Bloom filter that's small enough to stay in the cache answers first.

const keys_per_filter_word = 4

// Positions whose keys share a bucket are chained together, so that adding a key takes one step,
// however many endings its name is registered under. A link is a position plus 1, or 0 at the end.
pub type KeyIndex {
  keys: List<u64>,
  filter: List<u64>,
  first_links: List<u32>,
  next_links: List<u32>,
}

pub fn KeyIndex.new(take keys: List<u64>) -> KeyIndex {
  var filter = List.filled(keys.size / keys_per_filter_word + 1, u64(0))
  for key in keys { filter[slot(key, filter.size)] |= filter_bits(key) }

  var first_links = List.filled(keys.size + 1, u32(0)), next_links = List.filled(keys.size, u32(0))
  for position, key in reverse keys {
    bucket = slot(key, first_links.size)
    next_links[position] = replace(edit first_links[bucket], u32(position + 1))
  }

  KeyIndex { keys, filter, first_links, next_links }
}

// Returns true for every key in the list, and for about 1 in 100 of the others.
pub inline fn KeyIndex.may_have(self, key: u64) -> Bool {
  bits = filter_bits(key)
  (@filter[slot(key, @filter.size)] & bits) == bits
}

// Visits the key's positions in order.
pub fn KeyIndex.each_position(self, key: u64, visit: fn(Size)) {
  var link = @first_links[slot(key, @first_links.size)]
  while link != 0 {
    position = link - 1
    if @keys[position] == key { visit(position) }
    link = @next_links[position]
  }
}

// A slot comes from the key's high bits, and the filter's bits from its low ones.
inline fn slot(key: u64, slot_count: Size) -> Int { Int(key.mul_high(u64(slot_count))) }

inline fn filter_bits(key: u64) -> u64 {
  (u64(1) << Int(key & 63)) | (u64(1) << Int((key >> 6) & 63)) | (u64(1) << Int((key >> 12) & 63))
}
