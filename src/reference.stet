// The two records that an archive has only if it needs a base. Their numbers are little-endian.
//
// A record is its body's size in 2 bytes, its body, and the CRC-32 of those two. A reference
// follows the signature, and its body is:
//
//   32 bytes  the SHA-256 of the base's list
//   the layout that the base's rows are cut by, as `Layout.put` writes it
//   the rest  the base's file name
//
// A span comes before each frame, and says which of the base's rows its block may draw on:
//
//   8 bytes  where they begin in the base's list, which is never before the last span's
//   4 bytes  their size
//   4 bytes  how many they are
import crc { crc32 }
import cursor
import ./layout { Layout }

pub type Digest = [u8; 32]
pub data Reference { digest: Digest, layout: Layout, name: Text }
pub data Span { start: Size, size: u32, row_count: u32 }

// The bytes at the start of a record that `record_size` needs.
pub const size_bytes = 2
const crc_bytes = 4

pub fn record_size(start: [u8]) -> Int { size_bytes + Int(start.load_le16(0)) + crc_bytes }

fn record_of(body: [u8]) -> List<u8> {
  var record = List<u8>()
  record.put_le16(u16(body.size))
  record.extend(body)
  record.put_le32(crc32(0, record))
  record
}

fn body_of(record: [u8]) -> [u8]? {
  if record.size < size_bytes or record.size != record_size(record) { return none }
  end = record.size - crc_bytes
  if record.load_le32(end) == crc32(0, record[..end]) { record[size_bytes..end] } else { none }
}

pub fn Reference.record(self) -> List<u8> {
  var body = copy @digest[..]
  @layout.put(edit body)
  body.extend(@name)
  record_of(body)
}

// Returns none unless the bytes are one undamaged reference.
pub fn Reference.read(record: [u8]) -> Reference? {
  var input = cursor.new(try body_of(record)), digest = [u8(0); 32]
  digest.copy_from(input.bytes(digest.size) catch _ { return none })
  layout = try (Layout.read(edit input) catch _ { return none })
  Reference { digest, layout, name: try input.rest.utf8() }
}

pub fn Span.record(self) -> List<u8> {
  var body = List<u8>()
  body.put_le64(u64(@start))
  body.put_le32(@size)
  body.put_le32(@row_count)
  record_of(body)
}

// Returns none unless the bytes are one undamaged span.
pub fn Span.read(record: [u8]) -> Span? {
  body = try body_of(record)
  if body.size != 16 { return none }
  Span {
    start: try Size.of(body.load_le64(0)),
    size: body.load_le32(8),
    row_count: body.load_le32(12),
  }
}
