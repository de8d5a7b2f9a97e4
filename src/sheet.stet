// Some whole rows of a list, cut into cells.
import ./column { Builder, Column }
import ./layout { Layout }
import ./memory

// `cuts` has a 0, and then where each cell ends, row by row.
pub type Sheet {
  pub readonly text: [u8],
  pub readonly row_count: Int,
  pub readonly field_count: Int,
  cuts: List<u32>,
}

// Takes rows from the start of the text, for as long as they fit in the memory limit.
pub fn Sheet.read(text: [u8], layout: Layout, limit: memory.Limit) -> Sheet {
  claim memory.fits(limit, u32(result.text.size), u32(result.row_count), u8(result.field_count))

  field_count = layout.field_count()
  var cuts: List<u32> = [0], size = 0, row_count = 0
  while size < text.size {
    layout.cut_row(text, size, edit cuts)
    end = Int(cuts[cuts.size - 1])
    if not memory.fits(limit, u32(end), u32(row_count + 1), u8(field_count)) { break }
    size = end
    row_count += 1
  }

  cuts.truncate(1 + row_count * field_count)
  Sheet { text: text[..size], row_count, field_count, cuts }
}

pub fn Sheet.row(self, row: Int) -> [u8] {
  @text[@cuts[row * @field_count]..@cuts[(row + 1) * @field_count]]
}

pub inline fn Sheet.cell(self, row: Int, field: Int) -> [u8] {
  index = row * @field_count + field
  @text[@cuts[index]..@cuts[index + 1]]
}

pub fn Sheet.column(self, field: Int) -> Column {
  var builder = Builder.new(@row_count)
  for row in 0..@row_count { builder.add(@cell(row, field)) }
  builder.finish()
}
