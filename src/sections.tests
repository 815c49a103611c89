import system { FakeDisk }

with Fs, Disk, FileInfo, FileControl = FakeDisk.new()

fn check_pieces(text: Str, section_bytes: Size, piece_bytes: Size) {
  io.save("names", text)
  var of_sections = List<Text>(), of_stream = List<Text>(), reader = io.reader("names")
  file = io.open("names")
  for section in of_file(text.size, section_bytes) {
    section.each_piece(file, piece_bytes, piece => of_sections.push(piece.utf8_lossy()))
  }

  while next_of_stream(edit reader, section_bytes) is some(piece) {
    of_stream.push(piece.utf8_lossy())
  }

  for pieces in [of_sections, of_stream] {
    expect pieces.join("") == text
    expect pieces[..pieces.size - 1].all(piece => piece.ends_with("\n"))
  }
}

test "pieces never split a line, or lose one" {
  check_pieces("a\n\nlong-line.com\nbb\ncc" + each("", "\n"), each(1..25), each(1..25))
}

test "a line may be far longer than a section" {
  check_pieces("a\n{"b".repeat(20_000)}\nc\n{"d".repeat(9000)}", each(100, 5000), each(1, 700))
}

test "a file that has become shorter isn't taken for complete" {
  io.save("names", "a\nb\n")
  section = Section { start: 0, end: 6, file_size: 6 }
  expect section.each_piece(io.open("names"), 2, _ => {}) fails io.Error { reason: :changed, .. }
}
