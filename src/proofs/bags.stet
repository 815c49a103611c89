// Why the index leads to every mark that has a key.
part of bags

spec fn bucket(key: u32, bucket_count: Int) -> Int { Int(key) * bucket_count / (1 << 32) }

// True if the mark's keys before `end` have their entries.
spec fn are_entries(placed: [u32], all: MarkKeys, mark: Int, end: Int, mark_bits: Int) -> Bool {
  0 <= mark < all.starts.size
    and 0 <= mark_bits < 32
    and end <= all.keys.size
    and every at in all.starts[mark]..end {
      placed.get(at) == entry_for(all.keys[at], u32.wrap(mark), mark_bits)
    }
}

// True if the entry is for another key, or its mark has been paired with the name.
spec fn BagIndex.is_taken(self, at: Int, one: Keyed, found: [Candidate]) -> Bool {
  mark_mask = u32((1 << @mark_bits) - 1)
  if @entries.items.get(at) is some(entry) and (entry & ~mark_mask) == one.key <<% @mark_bits {
    found.has(Candidate { name: one.owner, mark: entry & mark_mask })
  }
}
