// Writes and reads an archive, a block at a time. It's the signature and then one or more frames.
// One that needs a base also has the records that reference.stet describes.
import crc { crc32, crc32_of }
import io
import system
import ./base { Base, BaseRefusal }
import ./block { Shape }
import ./frame { Header }
import ./layout { Layout, bytes_to_detect, max_row_bytes }
import ./matching { Place, Window }
import ./memory { Limit }
import ./reading { Refusal }
import ./reference { Reference, Span }
import ./report { Report }
import ./sheet { Sheet }
import ./signature

// How much of the list has been passed on, either in frames or as it is.
type Progress { crc: u32 = 0, list: ProofOnly<List<u8>> = proof_only([]) }
  claim @crc == crc32_of(0, @list)

// Passes `add` the bytes that stand for one block's text. Every block has to leave through here,
// since the claims below can't see `add` itself.
fn Progress.pass_on(edit self, text: [u8], bytes: [u8], add: fn([u8]) fails io.Error) {
  claim if succeeds { @list == old @list + text }

  add(bytes)
  @crc = crc32(@crc, text)
  @list = proof_only(@list + text)
}

// Passes `add` the archive's bytes. Whether the first row is a header only matters to the report.
pub fn compress(
  edit input: io.Reader,
  edit base: Base?,
  limit: Limit,
  has_header: Bool,
  top: report.TopCount,
  add: fn([u8]) fails io.Error,
) -> Report {
  proved require input.position() == 0 and input.end == system.no_limit

  // No block is encoded that would need more memory than the limit.
  claim before block.encode(sheet, window) {
    reading.needed(Shape.of(sheet), window.map(found => span_of(found))) <= limit
  }

  // If the list doesn't change while it's read, each block is the next part of it, and a frame is
  // marked last just when it ends the list.
  claim never uses files except [files.read, add]
  claim before Progress.pass_on(done, text, bytes, _) {
    every list: List<u8> {
      if io.holds(old input.name, list) {
        (done.list + text).is_prefix_of(list)
          and Header.read(bytes) is some(header)
          and header.is_last == (done.list + text == list)
      }
    }
  }

  // Each frame restores its block, given the blocks before it and the rows that it was coded
  // against.
  claim before Progress.pass_on(done, text, bytes, _) {
    last block.encode(_, window) returned _ and frame.restores(bytes, done.crc, text, window?.sheet)
  }

  // The archive ends with a frame that's marked last, and has no other.
  claim before Progress.pass_on(_, _, _, _) { not has_passed_last_frame() }
  claim if succeeds { has_passed_last_frame() }

  // Each block goes into the report once.
  claim before Report.add(_, sheet, coded, _) {
    last block.encode(encoded, _) returned made
      and identical(encoded, sheet)
      and identical(made, coded)
      and Report.add.calls.size == block.encode.calls.size - 1
  }

  claim if succeeds { Report.add.calls.size == Progress.pass_on.calls.size }

  _ = input.fill(bytes_to_detect)
  layout = Layout.detect(input.buffered())
  names = layout.field_names(if has_header { input.buffered() } else { [] })
  start = start_for(base, layout)
  room = if base is none { limit } else { memory.room_beside_base(limit) }
  var summary = Report.new(names, has_header, top, start.size, base?.name), progress = Progress {}
  var place = Place {}
  add(start)
  loop {
    invariant input.name == old input.name and input.end == system.no_limit
    invariant Report.add.calls.size == Progress.pass_on.calls.size
    invariant Report.add.calls.size == block.encode.calls.size
    invariant not has_passed_last_frame()
    invariant (base is none) == (old base is none)
    invariant progress.list.size == input.position()
    invariant every list: List<u8> {
      if io.holds(input.name, list) { progress.list.is_prefix_of(list) }
    }

    if edit base is some(found) {
      found.move_to(place.start, memory.max_block_size(limit), limit)
    }

    window = if base is some(found) { some(found.window_at(place, layout, limit)) } else { none }

    // With a row's bytes to spare, a block can take all that's buffered only at the list's end.
    buffered = input.fill(memory.max_block_size(room) + max_row_bytes)
    sheet = Sheet.read(input.buffered(), layout, room)
    size = sheet.text.size
    prove every list: List<u8> {
      if io.holds(input.name, list) { (progress.list + input.buffered()).is_prefix_of(list) }
    }

    prove every list: List<u8> {
      if io.holds(input.name, list) {
        (progress.list + sheet.text).is_prefix_of(list)
          and (size == buffered) == (progress.list + sheet.text == list)
      }
    }

    coded = block.encode(sheet, window)
    wrapped = frame.wrap(
      sheet.text,
      coded.bytes,
      Shape.of(sheet),
      progress.crc,
      size == buffered,
      window?.sheet,
    )
    var added = wrapped.size
    if window is some(found) {
      record = span_of(found).record()
      add(record)
      added += record.size
      place = found.next(coded.matches)
    }

    progress.pass_on(sheet.text, wrapped, add)
    summary.add(sheet, coded, added)
    if size == buffered { return summary }
    input.skip(size)
  }
}

// Returns all that comes before the first block.
fn start_for(base: Base?, layout: Layout) -> List<u8> {
  some(found) = base else return signature.of(:alone)
  concat([
    signature.of(:with_base),
    Reference { digest: found.digest, layout, name: found.name }.record(),
  ])
}

fn span_of(window: Window) -> Span {
  shape = Shape.of(window.sheet)
  Span { start: window.place.start, size: shape.size, row_count: shape.row_count }
}

spec fn has_passed_last_frame() -> Bool {
  any Progress.pass_on(_, _, bytes, _) returned _ {
    Header.read(bytes) is some(header) and header.is_last
  }
}

// Passes `add` the list's bytes, each block only once it has been checked.
pub fn decompress(
  edit input: io.Reader,
  edit base: Base?,
  limit: Limit,
  add: fn([u8]) fails io.Error,
) {
  // No block is decoded that would need more memory than the limit.
  claim before Header.unwrap(header, _, _, _) {
    memory.needed(header.shape.size, header.shape.row_count, header.shape.field_count) <= limit
  }

  // Nor is one read in, whatever its header says.
  claim before io.Reader.fill(_, wanted) { wanted <= limit / 10 }

  // Text is passed on only if the whole list so far has the checksum that its frame recorded.
  claim before Progress.pass_on(done, text, bytes, _) {
    bytes == text
      and last restore_block returned (header, _)
      and header.list_crc == crc32_of(0, done.list + text)
  }

  // None is passed on unless the archive stands alone, or has the base that it names.
  claim before Progress.pass_on(_, _, _, _) { read_start_for returned _ }

  // It succeeds only once every frame has been passed on, up to one that's marked last, and only if
  // nothing follows that.
  claim if succeeds { Progress.pass_on.calls.size == restore_block.calls.size }
  claim if succeeds { last restore_block returned (header, _) and header.is_last }
  claim if succeeds { last io.Reader.fill(_, 1) returned 0 }

  wanted = read_start_for(edit input, base)
  var progress = Progress {}
  loop {
    invariant Progress.pass_on.calls.size == restore_block.calls.size

    (header, text) = restore_block(edit input, edit base, wanted, limit, progress.crc)
    progress.pass_on(text, text, add)
    if header.is_last { break }
  }

  reading.read_end(edit input)
}

// Fails unless the archive stands alone, or this is its base.
fn read_start_for(edit input: io.Reader, base: Base?) -> Reference? {
  claim if succeeds {
    last reading.read_start returned found
      and (found is not some(wanted) or (base is some(given) and given.digest == wanted.digest))
  }

  wanted = try reading.read_start(edit input)
  some(given) = base else fail BaseRefusal.missing(wanted.name)
  if given.digest != wanted.digest { fail BaseRefusal.wrong(wanted.name) }
  wanted
}

// Returns the next frame's header, and its text.
fn restore_block(
  edit input: io.Reader,
  edit base: Base?,
  wanted: Reference?,
  limit: Limit,
  earlier_crc: u32,
) -> (Header, List<u8>) {
  claim if succeeds { crc32(earlier_crc, result.1) == result.0.list_crc }
  claim if succeeds {
    any Header.read returned found { found == result.0 }
  }

  some(reference) = wanted else return reading.read_frame(edit input, earlier_crc, limit)
  edit given = base else panic("an archive that needs a base has none")
  restore_against(edit input, edit given, reference.layout, limit, earlier_crc)
}

// The same, for a frame that follows a span. The base only moves once that's known to fit the
// limit.
fn restore_against(
  edit input: io.Reader,
  edit base: Base,
  layout: Layout,
  limit: Limit,
  earlier_crc: u32,
) -> (Header, List<u8>) {
  offset = input.position()
  span = reading.read_span(edit input)
  header = reading.read_header(edit input, limit, span)
  if span.start < base.start { fail Refusal.damaged(offset) }
  base.move_to(span.start, span.size, limit)
  window = base.rows(span.size, layout, limit)
  text =
    reading.read_payload(edit input, header, earlier_crc, window) else fail Refusal.damaged(offset)
  (header, text)
}
