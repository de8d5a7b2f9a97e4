// Wraps a block in a header that says what it needs, and shows if it has been damaged.
//
// The header's numbers are little-endian:
//
//   4 bytes  the size of the block's text
//   4 bytes  its rows
//   1 byte   its fields
//   1 byte   1 if this is the archive's last frame, or else 0
//   4 bytes  the size of the payload, which follows the header
//   4 bytes  the payload's CRC-32
//   4 bytes  the CRC-32 of the list up to the end of this block, which shows a lost or moved frame
//   4 bytes  the CRC-32 of the header so far
//
// The payload is the block if that's smaller than its text. Otherwise it's the text.
import crc { crc32 }
import ./block { Shape }
import ./sheet { Sheet }

pub const header_size = 26

// The most text that a block may have, so that offsets in it fit in 32 bits with room to spare.
pub const max_size = 1 << 30

pub type Header {
  pub readonly shape: Shape,
  pub readonly is_last: Bool,
  pub readonly payload_size: u32,
  payload_crc: u32,
  pub readonly list_crc: u32,
}
  // So a shape that fits in memory has a payload that does.
  claim @payload_size <= @shape.size

// `coded` is the block for `text`, and `earlier_crc` is the CRC-32 of the list before it.
// `window` is the rows of the base that it was coded against, if any.
pub fn wrap(
  text: [u8],
  coded: [u8],
  shape: Shape,
  earlier_crc: u32,
  is_last: Bool,
  window: Sheet? = none,
) -> List<u8> {
  proved require shape.size == text.size and shape.row_count <= shape.size <= max_size

  // Nothing is written that wouldn't restore the text.
  claim restores(result, earlier_crc, text, window)
  claim result.size <= header_size + text.size
  claim Header.read(result) is some(header) and header.shape == shape and header.is_last == is_last

  frame = assemble(text, coded, shape, earlier_crc, is_last)

  // The original may be thrown away, so a bug has to show now and not in some years.
  if not restores(frame, earlier_crc, text, window) {
    panic("a block doesn't decode to its own text")
  }

  frame
}

fn assemble(text: [u8], coded: [u8], shape: Shape, earlier_crc: u32, is_last: Bool) -> List<u8> {
  proved require shape.size == text.size and shape.row_count <= shape.size <= max_size
  claim result.size <= header_size + text.size
  claim Header.read(result) is some(header) and header.shape == shape and header.is_last == is_last

  // So only a fault in the block itself can fail the check in `wrap`.
  claim every window: Sheet? {
    if coded.size >= text.size or block.decode(coded, shape, window) == text {
      restores(result, earlier_crc, text, window)
    }
  }

  payload = if coded.size < text.size { coded } else { text }
  var frame = List<u8>()
  frame.reserve_exact(header_size + payload.size)
  frame.put_le32(shape.size)
  frame.put_le32(shape.row_count)
  frame.push(shape.field_count)
  frame.push(u8(is_last))
  frame.put_le32(u32(payload.size))
  frame.put_le32(crc32(0, payload))
  frame.put_le32(crc32(earlier_crc, text))
  frame.put_le32(crc32(0, frame))
  frame.extend(payload)
  frame
}

pub fn restores(frame: [u8], earlier_crc: u32, text: [u8], window: Sheet? = none) -> Bool {
  header = Header.read(frame) else return false
  restored = header.unwrap(frame[header_size..], earlier_crc, window) else return false
  restored == text
}

// Returns none unless the bytes begin with a whole and undamaged header.
pub fn Header.read(bytes: [u8]) -> Header? {
  claim never panics

  if bytes.size < header_size or bytes.load_le32(22) != crc32(0, bytes[..22]) { return none }
  shape = Shape { size: bytes.load_le32(0), row_count: bytes.load_le32(4), field_count: bytes[8] }
  payload_size = bytes.load_le32(10)
  if bytes[9] > 1 or shape.size > max_size { return none }
  if payload_size > shape.size or shape.row_count > shape.size { return none }
  Header {
    shape,
    is_last: bytes[9] == 1,
    payload_size,
    payload_crc: bytes.load_le32(14),
    list_crc: bytes.load_le32(18),
  }
}

// Returns the block's text, or none if the payload is damaged or out of place.
pub fn Header.unwrap(self, payload: [u8], earlier_crc: u32, window: Sheet? = none) -> List<u8>? {
  claim if result is some(text) { crc32(earlier_crc, text) == @list_crc }

  if payload.size != @payload_size or crc32(0, payload) != @payload_crc { return none }
  text = if payload.size == @shape.size {
    copy payload
  } else {
    try block.decode(payload, @shape, window)
  }

  if crc32(earlier_crc, text) == @list_crc { text } else { none }
}
