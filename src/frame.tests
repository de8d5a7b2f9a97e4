import random
import ./helpers { damaged_copies, sample_list, sheet_of }

fn frame_of(text: [u8], earlier_crc: u32 = 0) -> List<u8> {
  sheet = sheet_of(text)
  wrap(text, block.encode(sheet).bytes, Shape.of(sheet), earlier_crc, true)
}

test "text that doesn't shrink is kept as it is" {
  text = random.new(1).bytes(each(0, 1, 300))
  expect frame_of(text)[header_size..] == text
}

test "the check rejects other text, and a frame that's out of place" {
  text = sample_list(20, :walk)
  frame = frame_of(text, earlier_crc: 7)
  expect frame.size < text.size and restores(frame, 7, text)
  expect not restores(frame, 7, text[1..]) and not restores(frame, 8, text)
}

test "no flipped bit or missing end gets past the checksums" {
  frame = frame_of(sample_list(each(0, 6), :walk))
  for damaged in damaged_copies(frame) { expect is_refused(damaged) }
}

fn is_refused(frame: [u8]) -> Bool {
  header = Header.read(frame) else return true
  header.unwrap(frame[header_size..], 0) is none
}

test "a header with a good checksum is still refused if it's impossible" {
  var header = copy frame_of("a,b\n")[..22]
  header[each(3, 4, 9, 10)] = 99  // the size, the rows, the flag or the payload's size
  header.put_le32(crc32(0, header))
  expect Header.read(header) is none
}
