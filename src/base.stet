// Reads the list in a base archive. That's done twice, a block at a time: first to check it and to
// learn which list it is, and then as the other list goes by. Places are offsets in the list, so it
// makes no difference how the base was cut into blocks.
import io
import sha256 { Sha256 }
import system
import ./access { Access }
import ./frame { Header }
import ./layout { Layout, max_row_bytes }
import ./matching { Place, Window }
import ./memory { Limit }
import ./reading { Refusal }
import ./reference { Digest }
import ./sheet { Sheet }

pub type BaseRefusal = missing(Text) | wrong(Text) | not_alone | faulty(Refusal)

BaseRefusal is Shown {
  fn text(self) -> LogLine {
    match self {
      :missing(name) => "the archive needs its base, which was named {system.unquoted_line(name)}"
      :wrong(name) => "this isn't the archive's base, which was named {system.unquoted_line(name)}"
      :not_alone => "a base has to stand alone"
      :faulty(:not_an_archive) => "the base isn't a mailpack archive"
      :faulty(refusal) => refusal.about("the base")
    }
  }
}

// One reading of the base, from its first frame to its last.
type Pass { offset: Size = 0, crc: u32 = 0, hash: Sha256, is_done: Bool = false }

fn Pass.new() -> Pass { Pass { hash: Sha256.new() } }

// Returns the next block's text. Its reader isn't kept, since that holds on to the frame's bytes.
fn Pass.next(edit self, file: io.File, limit: Limit) -> List<u8> {
  // A base's blocks are held to the limit as any others are.
  claim before Header.unwrap(header, _, _, _) {
    memory.needed(header.shape.size, header.shape.row_count, header.shape.field_count) <= limit
  }

  var input = file.reader(@offset)
  if @offset == 0 and reading.read_start(edit input) is not none { fail BaseRefusal.not_alone }
  (header, text) = reading.read_frame(edit input, @crc, limit)
  if header.is_last { reading.read_end(edit input) }
  @hash.add(text)
  @offset = input.position()
  @crc = header.list_crc
  @is_done = header.is_last
  text
}

// Reads the rest, and returns the digest of the whole list.
fn Pass.finish(edit self, file: io.File, limit: Limit) -> Digest {
  while not @is_done { _ = @next(file, limit) }
  @hash.digest()
}

pub type Base {
  pub readonly name: Text,  // without its folders
  pub readonly digest: Digest,
  pub readonly access: Access,
  file: io.File,
  path: Path,
  at_start: io.Stat,
  pass: Pass,
  pub readonly start: Size = 0,  // where `text` begins in the list
  text: List<u8> = [],
}

// Checks the whole of a regular file, which was opened by `path`.
pub fn Base.new(take file: io.File, take path: Path, limit: Limit) -> Base {
  at_start = file.stat()
  access = Access.of(file)
  var pass = Pass.new()
  digest = pass.finish(file, limit) catch Refusal(refusal) {
    fail_if_changed(file, path, at_start)
    fail BaseRefusal.faulty(refusal)
  }

  fail_if_changed(file, path, at_start)
  (whole, last) = path.display().cut_last('/')
  Base { name: last else whole, digest, access, file, path, at_start, pass: Pass.new() }
}

// A base that's replaced has changed too, although the open file hasn't.
fn fail_if_changed(file: io.File, path: Path, at_start: io.Stat) {
  if file.stat() != at_start or io.stat(path) != at_start { fail file.error(:changed) }
}

// Returns as many rows as a window has room for, once it has moved to the place's start.
pub fn Base.window_at(self, place: Place, layout: Layout, limit: Limit) -> Window {
  claim memory.fits(
    limit,
    u32(result.sheet.text.size),
    u32(result.sheet.row_count),
    u8(result.sheet.field_count),
  )
  claim result.sheet.field_count == layout.field_count()

  sheet = @rows(memory.max_block_size(limit), layout, limit)
  Window { is_last: sheet.text.size == @text.size, sheet, place }
}

// Returns at least the rows in the next `size` bytes, if those fit in the limit.
pub fn Base.rows(self, size: u32, layout: Layout, limit: Limit) -> Sheet {
  Sheet.read(@text.first_items(Int(size) + max_row_bytes), layout, limit)
}

// Reads on, until it has the `size` bytes at `start` and a row's more, or the list ends. How a row
// is cut can depend on what follows it.
pub fn Base.move_to(edit self, start: Size, size: u32, limit: Limit) {
  require start >= @start

  loop {
    passed = min(start - @start, @text.size)
    @text.remove_range(0, passed)
    @start += passed
    if @pass.is_done or (@start == start and @text.size >= Int(size) + max_row_bytes) { return }
    @text.extend(as_before(@file, () => @pass.next(@file, limit)))
  }
}

// Fails unless the list that was drawn on is the one that was checked, and is still there.
pub fn Base.finish(edit self, limit: Limit) {
  @text = []
  digest = as_before(@file, () => @pass.finish(@file, limit))
  if digest != @digest { fail @file.error(:changed) }
  fail_if_changed(@file, @path, @at_start)
}

// The first pass found no fault, so any that the second finds is a change.
fn as_before<T: Owned>(file: io.File, step: fn() -> T fails Refusal | BaseRefusal | io.Error) -> T {
  step() catch e {
    match e {
      io.Error(failure) => fail failure
      else => fail file.error(:changed)
    }
  }
}
