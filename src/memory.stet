// Turns the memory limit into the size of a block. Nothing else grows with the list.
import ./frame
import ./lanes
import ./layout { max_row_bytes }

pub const mebibyte = 1 << 20
pub const min_limit = 32 * mebibyte

pub type Limit = Int where it >= min_limit

// These allow for the worst case, in which no two cells are alike, with room for lists that are
// growing and for the input's buffer. test/memory.sh measures them.
const fixed_bytes = 16 * mebibyte  // the program, its threads and the smallest tables
const bytes_per_text_byte = 12  // the input, dictionaries, spelling tables, output and its check
const bytes_per_cell = 48  // cuts, ids and costs
const bytes_per_row = 96 * lanes.count  // the tallies of each trial that's under way

// What one sheet has to fit in, which is the limit or a part of it.
pub type Room = Int where it >= fixed_bytes + mebibyte

// Returns the memory that it takes to compress a block, which is also enough to restore it.
pub fn needed(size: u32, row_count: u32, field_count: u8) -> Int {
  per_row = bytes_per_row + bytes_per_cell * Int(field_count)
  fixed_bytes + bytes_per_text_byte * Int(size) + per_row * Int(row_count)
}

// No block that fits has more text than this.
pub fn max_block_size(limit: Room) -> u32 {
  u32(min((limit - fixed_bytes) / bytes_per_text_byte, frame.max_size))
}

pub fn fits(limit: Room, size: u32, row_count: u32, field_count: u8) -> Bool {
  claim if result { needed(size, row_count, field_count) <= limit }

  // There's always room for one row, so no list is too large for any limit.
  claim if size <= max_row_bytes and row_count <= 1 { result }

  size <= max_block_size(limit) and needed(size, row_count, field_count) <= limit
}

// With a base, a block is cut to a third of the usual size. The rest of the limit is for a second
// copy of its fields, and for a window of the base that's as large as a usual block, but is only
// cut into cells and searched. The base's own blocks are decoded in between, in less than it took
// to compress them.
pub const blocks_per_window = 3

pub fn room_beside_base(limit: Limit) -> Room {
  fixed_bytes + (limit - fixed_bytes) / blocks_per_window
}

// `block` and `window` are what each would need by itself.
pub fn needed_with_base(block: Int, window: Int) -> Int {
  // So a limit that packed against a base is enough to restore with it.
  claim every limit: Limit {
    (result <= limit) == (block <= room_beside_base(limit) and window <= limit)
  }

  max(fixed_bytes + blocks_per_window * (block - fixed_bytes), window)
}
