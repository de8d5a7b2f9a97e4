import ./helpers { Piece, damaged_copies, text_of }

test "a reference reads back" (digest: Digest, pieces: List<Piece>, name: Text) {
  reference = Reference { digest, layout: Layout.detect(text_of(pieces)), name }
  expect Reference.read(reference.record()) == reference
}

test "a span reads back" (span: Span) { expect Span.read(span.record()) == span }

fn a_record() -> List<u8> {
  layout = Layout.detect("12 Mill Lane;York;Mühlweg 3\n")
  Reference { digest: [7; 32], layout, name: "jan.mpk" }.record()
}

test "no flipped bit or missing end gets past a record's checksum" {
  record = a_record()
  expect Reference.read(record)?.layout.field_count() == 5 and Span.read(record) is none
  for damaged in damaged_copies(record) { expect Reference.read(damaged) is none }
}

test "a reference with a good checksum is still refused if its layout is impossible" {
  columns = each(0, 49)
  expect Reference.read(
    record_of(List.filled(34, u8(0)) + [u8(columns)] + List.filled(columns, u8(0)))
  ) is none
  expect Reference.read(record_of(List.filled(34, u8(0)) + [1, 3])) is none
  expect Reference.read(record_of(List.filled(each(0, 34), u8(0)))) is none
}
