// Some whole rows of a list, cut into cells.
import ./column { Builder, Column, HashKey }
import ./layout { Layout }
import ./memory

// `cuts` has a 0, and then where each cell ends, row by row.
pub type Sheet {
  pub readonly text: [u8],
  pub readonly row_count: Int,
  pub readonly field_count: Int,
  pub readonly line_end: u8,
  cuts: List<u32>,
}
  claim 0 <= @row_count <= @text.size and 1 <= @field_count <= 255

  // Each byte of the text is in just one cell.
  claim @cuts.size == 1 + @row_count * @field_count
  claim @cuts[0] == 0 and @cuts[@cuts.size - 1] == @text.size and @cuts.is_sorted()

// Takes rows from the start of the text, for as long as they fit in the memory limit.
pub fn Sheet.read(text: [u8], layout: Layout, limit: memory.Room) -> Sheet {
  claim memory.fits(limit, u32(result.text.size), u32(result.row_count), u8(result.field_count))

  // It's the start of the text, and takes at least a row of it, so that a run comes to an end.
  claim result.text.is_prefix_of(text)
  claim (result.row_count == 0) == text.is_empty()
  claim result.field_count == layout.field_count() and result.line_end == layout.line_end
  claim never panics
  claim terminates

  field_count = layout.field_count()
  var cuts: List<u32> = [0], size = 0, row_count = 0
  while size < text.size {
    invariant 0 <= row_count <= size <= text.size

    layout.cut_row(text, size, edit cuts)
    end = Int(cuts[cuts.size - 1])
    if not memory.fits(limit, u32(end), u32(row_count + 1), u8(field_count)) { break }
    size = end
    row_count += 1
  }

  cuts.truncate(1 + row_count * field_count)
  Sheet { text: text[..size], row_count, field_count, line_end: layout.line_end, cuts }
}

pub fn Sheet.row(self, row: Int) -> [u8] {
  require 0 <= row < @row_count

  // A row is its cells, joined.
  claim result == range_list(0, @field_count).flat_map(field => @cell(row, field))

  prove every count in 0..=@field_count {
    range_list(0, count).flat_map(field => @cell(row, field))
      == @text[@cuts[row * @field_count]..@cuts[row * @field_count + count]]
  }

  @text[@cuts[row * @field_count]..@cuts[(row + 1) * @field_count]]
}

// Returns the size of the rows before this one.
pub fn Sheet.start_of(self, row: Int) -> Size { @cuts[row * @field_count] }

pub inline fn Sheet.cell(self, row: Int, field: Int) -> [u8] {
  index = row * @field_count + field
  @text[@cuts[index]..@cuts[index + 1]]
}

pub fn Sheet.column(self, field: Int, key: HashKey) -> Column {
  require 0 <= field < @field_count
  claim @has_column(field, result)

  var builder = Builder.new(@row_count, key)
  for row in 0..@row_count {
    invariant builder.column.ids.size == row
    invariant every done in 0..row { builder.column.cell(done) == @cell(done, field) }

    builder.add(@cell(row, field))
  }

  builder.finish()
}

// Whether a column has just the cells of this field, each in its own row.
pub spec fn Sheet.has_column(self, field: Int, column: Column) -> Bool {
  0 <= field < @field_count
    and column.has_rows(@row_count)
    and every row in 0..@row_count { column.cell(row) == @cell(row, field) }
}

// The text before a cell, where the cells are numbered row by row.
pub spec fn Sheet.text_before(self, index: Int) -> [u8] {
  if 0 <= index < @cuts.size { @text[..@cuts[index]] } else { [] }
}
