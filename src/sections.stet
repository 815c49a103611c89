// Cuts the list of names into sections of whole lines, which cores can search side by side.
import io

// How far to read beyond a section at first, for the end of its last line.
const overhang = 256

// The lines of a file that begin at `start` or later, and before `end`.
pub data Section { start: Size, end: Size, file_size: Size }

pub fn of_file(file_size: Size, section_bytes: Size) -> List<Section> {
  List.filled_by(file_size.ceil_div(section_bytes), number => {
    start = number * section_bytes
    Section { start, end: min(start + section_bytes, file_size), file_size }
  })
}

// Passes on the section in batches of about `batch_bytes`, each of which ends where a line does.
pub fn Section.each_batch(self, file: io.File, batch_bytes: Size, visit: fn([u8])) {
  var buffer = List.filled(batch_bytes, u8(0)), at = @first_line(file), reach = overhang
  while at < @end {
    size = min(min(@end + reach, @file_size) - at, buffer.size)
    read_exactly(file, at, edit buffer[..size])
    if @whole_lines(buffer[..size], at) is some(batch) {
      visit(batch)
      at += batch.size
    } else {
      buffer.grow_to(2 * size, 0)
      reach = buffer.size
    }
  }
}

// Returns where the section's first line begins, or its end if none does.
fn Section.first_line(self, file: io.File) -> Size {
  if @start == 0 { return 0 }
  var buffer = [u8(0); 16 * overhang]
  for at in @start - 1..@end by buffer.size {
    size = min(buffer.size, @end - at)
    read_exactly(file, at, edit buffer[..size])
    if buffer[..size].find('\n') is some(offset) { return at + offset + 1 }
  }

  @end
}

// Returns the section's whole lines in the text that was read from `at`, unless there are none.
fn Section.whole_lines(self, text: [u8], at: Size) -> [u8]? {
  last = min(@end - 1 - at, text.size)
  if text[last..].find('\n') is some(offset) { return text[..last + offset + 1] }
  if at + text.size == @file_size { return text }
  text[..(try text.find_last('\n')) + 1]
}

// Fails if the file has become shorter.
fn read_exactly(file: io.File, at: Size, edit into: [u8]) {
  if file.read_at(at, edit into) < into.size { fail file.error(:changed) }
}

// Returns about `size` bytes of whole lines from a stream, or none at its end.
pub fn next_of_stream(edit reader: io.Reader, size: Size) -> List<u8>? {
  var lines = List<u8>()
  while reader.fill(1) > 0 {
    is_enough = lines.size + reader.buffered().size >= size
    if is_enough and reader.buffered().find_last('\n') is some(last) {
      lines.extend(reader.buffered()[..last + 1])
      reader.skip(last + 1)
      break
    }

    lines.extend(reader.buffered())
    reader.skip(reader.buffered().size)
  }

  if lines.is_empty() { none } else { lines }
}
