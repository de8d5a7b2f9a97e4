// Writes and reads an archive, a block at a time. It's the signature and then one or more frames.
import crc { crc32 }
import io
import ./block { Shape }
import ./frame { Header }
import ./layout { Layout, max_row_bytes }
import ./memory { Limit, mebibyte }
import ./report { Report }
import ./sheet { Sheet }

// The last byte is the format's version, which any change to a model's predictions has to raise.
const signature: [u8; 5] = ['M', 'L', 'D', 'C', 1]

// Passes `add` the archive's bytes. Whether the first row is a header only matters to the report.
pub fn compress(
  edit input: io.Reader,
  limit: Limit,
  has_header: Bool,
  top: report.TopCount,
  add: fn([u8]) fails io.Error,
) -> Report {
  // No block is encoded that would need more memory than the limit.
  claim before block.encode(sheet) {
    shape = Shape.of(sheet)
    memory.needed(shape.size, shape.row_count, shape.field_count) <= limit
  }

  _ = input.fill(max_row_bytes)
  layout = Layout.detect(input.buffered())
  names = layout.field_names(if has_header { input.buffered() } else { [] })
  var summary = Report.new(names, has_header, top, signature.size), list_crc = u32(0)
  add(signature)
  loop {
    // With a row's bytes to spare, a block can take all that's buffered only at the list's end.
    buffered = input.fill(memory.max_block_size(limit) + max_row_bytes)
    sheet = Sheet.read(input.buffered(), layout, limit)
    size = sheet.text.size
    coded = block.encode(sheet)
    wrapped = frame.wrap(sheet.text, coded.bytes, Shape.of(sheet), list_crc, size == buffered)
    add(wrapped)
    summary.add(sheet, coded, wrapped.size)
    if size == buffered { return summary }
    list_crc = crc32(list_crc, sheet.text)
    input.skip(size)
  }
}

pub type Refusal = not_an_archive | unknown_version | truncated | damaged(Int) | needs_memory(Int)

Refusal is Shown {
  fn text(self) -> LogLine {
    match self {
      :not_an_archive => "this isn't a mailpack archive"
      :unknown_version => "the archive is in another version's format"
      :truncated => "the archive is incomplete"
      :damaged(offset) => "the archive is damaged, at or after byte {offset}"
      :needs_memory(bytes) => "the archive needs --memory {bytes.ceil_div(mebibyte)}M or more"
    }
  }
}

// Passes `add` the list's bytes, each block only once it has been checked.
pub fn decompress(edit input: io.Reader, limit: Limit, add: fn([u8]) fails io.Error) {
  // No block is decoded that would need more memory than the limit.
  claim before Header.unwrap(header, _, _) {
    memory.needed(header.shape.size, header.shape.row_count, header.shape.field_count) <= limit
  }

  read_signature(edit input)
  var list_crc = u32(0)
  loop {
    offset = input.position()
    if input.fill(frame.header_size) < frame.header_size { fail Refusal.truncated }
    header = Header.read(input.buffered()) else fail Refusal.damaged(offset)
    input.skip(frame.header_size)

    needed = memory.needed(header.shape.size, header.shape.row_count, header.shape.field_count)
    if needed > limit { fail Refusal.needs_memory(needed) }
    if input.fill(header.payload_size) < header.payload_size { fail Refusal.truncated }
    payload = input.buffered()[..header.payload_size]
    add(header.unwrap(payload, list_crc) else fail Refusal.damaged(offset))
    list_crc = header.list_crc
    input.skip(header.payload_size)
    if header.is_last { break }
  }

  if input.fill(1) > 0 { fail Refusal.damaged(input.position()) }
}

fn read_signature(edit input: io.Reader) {
  size = input.fill(signature.size)
  if not input.buffered().starts_with(signature[..4]) { fail Refusal.not_an_archive }
  if size < signature.size { fail Refusal.truncated }
  if not input.buffered().starts_with(signature) { fail Refusal.unknown_version }
  input.skip(signature.size)
}
