// Reads the parts of an archive, whether it's being restored or is another's base.
import io
import ./block { Shape }
import ./frame { Header }
import ./memory { Limit, mebibyte }
import ./reference { Reference, Span }
import ./sheet { Sheet }
import ./signature { Signature }

pub type Refusal = not_an_archive | unknown_version | truncated | damaged(Int) | needs_memory(Int)

Refusal is Shown {
  fn text(self) -> LogLine { @about("the archive") }
}

pub fn Refusal.about(self, subject: LogLine) -> LogLine {
  match self {
    :not_an_archive => "this isn't a mailpack archive"
    :unknown_version => "{subject} is in another version's format"
    :truncated => "{subject} is incomplete"
    :damaged(offset) => "{subject} is damaged, at or after byte {offset}"
    :needs_memory(bytes) => "{subject} needs --memory {bytes.ceil_div(mebibyte)}M or more"
  }
}

// Whether the file begins as an archive of any version does.
pub fn is_archive(file: io.File) -> Bool {
  file.read_exact(0, signature.mark_size) is some(start)
    and signature.read(start) != :not_an_archive
}

// This leaves the input where it was.
pub fn needs_base(edit input: io.Reader) -> Bool {
  signature_ahead(edit input) == :known(:with_base)
}

fn signature_ahead(edit input: io.Reader) -> Signature {
  _ = input.fill(signature.size)
  signature.read(input.buffered())
}

// For an archive that needs a base, returns the name that it recorded, and leaves the input there.
pub fn base_name(edit input: io.Reader) -> Text {
  record = record_ahead(edit input, signature.size)
  Reference.read(record)?.name else fail Refusal.damaged(signature.size)
}

// Reads all that comes before the first block, and returns none if the archive stands alone.
pub fn read_start(edit input: io.Reader) -> Reference? {
  version = match signature_ahead(edit input) {
    :known(version) => version
    :unknown_version => fail Refusal.unknown_version
    :cut_short => fail Refusal.truncated
    :not_an_archive => fail Refusal.not_an_archive
  }

  input.skip(signature.size)
  if version == :alone { return none }
  Reference.read(read_record(edit input)) else fail Refusal.damaged(signature.size)
}

pub fn read_span(edit input: io.Reader) -> Span {
  offset = input.position()
  Span.read(read_record(edit input)) else fail Refusal.damaged(offset)
}

fn read_record(edit input: io.Reader) -> List<u8> {
  record = record_ahead(edit input, 0)
  input.skip(record.size)
  record
}

// Returns the record that begins `start` bytes on, and leaves the input where it was.
fn record_ahead(edit input: io.Reader, start: Size) -> List<u8> {
  body = start + reference.size_bytes
  if input.fill(body) < body { fail Refusal.truncated }
  end = start + reference.record_size(input.buffered()[start..])
  if input.fill(end) < end { fail Refusal.truncated }
  copy input.buffered()[start..end]
}

// Returns the header and the text of the next frame, in an archive that stands alone.
pub fn read_frame(edit input: io.Reader, earlier_crc: u32, limit: Limit) -> (Header, List<u8>) {
  offset = input.position()
  header = read_header(edit input, limit, none)
  text = read_payload(edit input, header, earlier_crc, none) else fail Refusal.damaged(offset)
  (header, text)
}

// Returns the memory that it takes to compress a block, which is also enough to restore it.
pub fn needed(shape: Shape, span: Span?) -> Int {
  alone = memory.needed(shape.size, shape.row_count, shape.field_count)
  some(found) = span else return alone
  memory.needed_with_base(alone, memory.needed(found.size, found.row_count, shape.field_count))
}

// Fails unless the frame's block fits in the limit.
pub fn read_header(edit input: io.Reader, limit: Limit, span: Span?) -> Header {
  if input.fill(frame.header_size) < frame.header_size { fail Refusal.truncated }
  header = Header.read(input.buffered()) else fail Refusal.damaged(input.position())
  input.skip(frame.header_size)

  bytes = needed(header.shape, span)
  if bytes > limit { fail Refusal.needs_memory(bytes) }
  header
}

// Returns the block's text, or none if it's damaged.
pub fn read_payload(
  edit input: io.Reader,
  header: Header,
  earlier_crc: u32,
  window: Sheet?,
) -> List<u8>? {
  if input.fill(header.payload_size) < header.payload_size { fail Refusal.truncated }
  text = header.unwrap(input.buffered()[..header.payload_size], earlier_crc, window)
  input.skip(header.payload_size)
  text
}

pub fn read_end(edit input: io.Reader) {
  if input.fill(1) > 0 { fail Refusal.damaged(input.position()) }
}
