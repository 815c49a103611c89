// A run of whole lines from the list of names, indexed by the keys of their labels.
import parallel
import ./evidence { Disputed }
import ./key_index { KeyIndex }
import ./names
import ./scanning { Place, Scan, Unchecked, line_at }

// Few names ever match, so a batch keeps just where each one is, and parses it again if it's
// needed.
pub type Batch {
  text: [u8],
  places: List<Place>,
  pub readonly index: KeyIndex,
  pub readonly unchecked: List<Unchecked>,
  pub readonly line_count: Int,
}

// The text is scanned on all cores, in parts of about `part_bytes`.
pub fn Batch.new(text: [u8], lines_before: Int, part_bytes: Size = 1 << 18) -> Batch {
  parts = cut_into_parts(text, part_bytes)
  scans = parallel.map(parts, ((start, end)) => Scan(text[start..end]))

  var whole = Scan { line_count: lines_before }
  for number, scan in scans { whole.append(scan, parts[number].0) }
  Scan { keys, places, unchecked, line_count } = take whole
  Batch { text, places, index: KeyIndex(keys), unchecked, line_count: line_count - lines_before }
}

// Returns where each part starts and ends. No line is split.
fn cut_into_parts(text: [u8], part_bytes: Size) -> List<(Size, Size)> {
  var parts = List<(Size, Size)>(), start: Size = 0
  while start < text.size {
    least = min(start + part_bytes, text.size)
    end = if text[least..].find('\n') is some(distance) { least + distance + 1 } else { text.size }
    parts.push((start, end))
    start = end
  }

  parts
}

pub fn Batch.name_count(self) -> Size { @places.size }

// Returns the name at a position that the index gave.
pub fn Batch.disputed(self, position: Size) -> Disputed {
  place = @places[position]
  parsed = names.parse(line_at(@text, place.start)) catch _ { none }
  name = parsed else panic("only valid names are indexed")
  Disputed { line_number: place.line_number, name }
}
