import ./rows

fn lookup(batch: Batch, label: Str) -> List<Text> {
  var found = List<Text>()
  batch.index.each_position(rows.word_key(label.char_list()), position => {
    disputed = batch.disputed(position)
    found.push("{disputed.line_number} {disputed.name.written}")
  })

  found
}

test "each line is indexed, reported or blank, wherever the parts are cut" {
  text = "acme.com\r\n\n# note\na b\nACME.net\nxn--bcher-kva.de"
  batch = Batch(text, lines_before: 10, part_bytes: each(0..60))
  expect lookup(batch, "acme") == ["11 acme.com", "15 ACME.net"]
  expect lookup(batch, "bücher") == ["16 xn--bcher-kva.de"]
  expect batch.unchecked == [Unchecked { line_number: 14, problem: :forbidden(' ') }]
  expect (batch.name_count(), batch.line_count) == (3, 6)
}

test "an empty batch has no names" { expect lookup(Batch("", lines_before: 0), "acme").is_empty() }
