import system { FakeDisk }

with Fs, Disk, FileInfo, FileControl = FakeDisk.new()

fn check_batches(text: Str, section_bytes: Size, batch_bytes: Size) {
  io.save("names", text)
  var of_sections = List<Text>(), of_stream = List<Text>(), reader = io.reader("names")
  file = io.open("names")
  for section in of_file(text.size, section_bytes) {
    section.each_batch(file, batch_bytes, batch => of_sections.push(batch.utf8_lossy()))
  }

  while next_of_stream(edit reader, section_bytes) is some(batch) {
    of_stream.push(batch.utf8_lossy())
  }

  for batches in [of_sections, of_stream] {
    expect batches.join("") == text
    expect batches[..batches.size - 1].all(batch => batch.ends_with("\n"))
  }
}

test "batches never split a line, or lose one" {
  check_batches("a\n\nlong-line.com\nbb\ncc" + each("", "\n"), each(1..25), each(1..25))
}

test "a line may be far longer than a section" {
  check_batches("a\n{"b".repeat(20_000)}\nc\n{"d".repeat(9000)}", each(100, 5000), each(1, 700))
}

test "a file that has become shorter isn't taken for complete" {
  io.save("names", "a\nb\n")
  section = Section { start: 0, end: 6, file_size: 6 }
  expect section.each_batch(io.open("names"), 2, _ => {}) fails io.Error { reason: :changed, .. }
}
