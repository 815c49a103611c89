// Why a strip's shuffle makes its slip.
part of rows

// What a strip holds, this far to the right of its slip.
spec fn source_in(strip: Int, offset: Int) -> u8 {
  if offset < 0 { return from_same }
  match (strip, offset) {
    (0, 0) | (1, _) => from_next
    (0, 1) => from_previous
    (2, 0) => from_same
    (3..=6, 0) => from_first_new
    (4, 1) | (6, 1) => from_second_new
    (2, _) | (4, _) => from_previous
    (5, _) => from_next
    else => from_same
  }
}

proof fn strip_has(strip: Int, offset: Int) {
  require 0 <= strip < 7, -anchor <= offset < anchor
  claim strips[strip * strip_size + anchor + offset] == source_in(strip, offset)
}

proof fn sources_make(pattern: Pattern, step: Step) {
  require step.holds(), pattern.stands_for(step.change)
  claim every lane in 0..max_width {
    byte_in(step.slipped, lane) == match source_in(pattern.strip, lane - step.at) {
      rows.from_first_new => pattern.inserted[0]
      rows.from_second_new => pattern.inserted[1]
      rows.from_next => byte_in(step.word, lane + 1)
      rows.from_previous => byte_in(step.word, lane - 1)
      else => byte_in(step.word, lane)
    }
  }
}
