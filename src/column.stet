// One field of a list, kept as its distinct values and a number for each row.
import sha256 { Sha256 }
import siphash { siphash13 }

// Distinct values, which are numbered from 0 in the order that they were added.
pub type Dictionary { pub readonly bytes: List<u8> = [], bounds: List<u32> = [0] }
  claim @bounds.size > 0 and @bounds[@bounds.size - 1] == @bytes.size and @bounds.is_sorted()

pub fn Dictionary.new() -> Dictionary { Dictionary {} }

pub fn Dictionary.count(self) -> Int { @bounds.size - 1 }

pub inline fn Dictionary.value(self, id: Int) -> [u8] { @bytes[@bounds[id]..@bounds[id + 1]] }

pub fn Dictionary.push(edit self, value: [u8]) {
  claim @count() == (old self).count() + 1 and @value(@count() - 1) == value
  claim every id in 0..@count() - 1 { @value(id) == (old self).value(id) }

  @bytes.extend(value)
  @bounds.push(u32(@bytes.size))
}

// The values are numbered in the order of their first rows, so a new one needn't be named.
pub data Column { values: Dictionary, ids: List<u32> }

pub fn Column.cell(self, row: Int) -> [u8] { @values.value(@ids[row]) }

// The bytes in all of its cells.
pub fn Column.size(self) -> Int { @ids.sum(id => @values.value(id).size) }

// Whether it has this many rows, each with a value that exists.
pub spec fn Column.has_rows(self, count: Int) -> Bool {
  @ids.size == count and every id in @ids { id < @values.count() }
}

// Keeps anyone from choosing cells that crowd a hash table. It has no effect on an archive's bytes.
pub type HashKey { bytes: [u8; 16] }

// These have to be all that the cells come from, so that changing any of them changes the key.
pub fn HashKey.of(source: [u8], base: [u8] = []) -> HashKey {
  var hash = Sha256.new()
  hash.add(source)
  digest = hash.digest_with(base)
  var bytes = [u8(0); 16]
  bytes.copy_from(digest[..16])
  HashKey { bytes }
}

// Builds a Column a row at a time. Unlike a Map, it takes a known and small amount of memory.
pub type Builder {
  pub readonly column: Column,
  slots: List<u32>,  // A hash table of each id plus one, which is at most half full.
  key: HashKey,
}
  claim every id in @column.ids { id < @column.values.count() }
  claim every slot in @slots { slot <= @column.values.count() }

pub fn Builder.new(row_count: Size, key: HashKey) -> Builder {
  claim result.column.ids.is_empty()

  var ids = List<u32>()
  ids.reserve_exact(row_count)
  Builder { column: Column { values: Dictionary.new(), ids }, slots: List.filled(16, u32(0)), key }
}

pub fn Builder.add(edit self, cell: [u8]) {
  // The new row has exactly these bytes, whatever their hash, and no other row changes.
  claim @column.ids.size == old @column.ids.size + 1
  claim @column.cell(old @column.ids.size) == cell
  claim every row in 0..old @column.ids.size { @column.cell(row) == (old @column).cell(row) }

  slot = @slot_for(cell)
  if @slots[slot] == 0 {
    @column.values.push(cell)
    @slots[slot] = u32(@column.values.count())
  }

  @column.ids.push(@slots[slot] - 1)
  if 2 * @column.values.count() > @slots.size { @grow() }
}

pub fn Builder.value_count(self) -> Int { @column.values.count() }

// Returns the slot that has the cell, or else the empty one where it belongs.
fn Builder.slot_for(self, cell: [u8]) -> Int {
  claim 0 <= result < @slots.size
  claim @slots[result] == 0 or @column.values.value(@slots[result] - 1) == cell

  mask = @slots.size - 1
  var slot = Int(siphash13(@key.bytes, 0, cell) >> 1) & mask
  while @slots[slot] != 0 and @column.values.value(@slots[slot] - 1) != cell {
    slot = (slot + 1) & mask
  }

  slot
}

fn Builder.grow(edit self) {
  claim identical(@column, old @column)

  @slots = List.filled(2 * @slots.size, u32(0))
  for id in 0..@column.values.count() {
    slot = @slot_for(@column.values.value(id))
    @slots[slot] = u32(id + 1)
  }
}

pub fn Builder.finish(take self) -> Column { @column }
