import ./column { Builder, Column }
import ./sample

pub fn column_of(cells: [Text]) -> Column {
  var builder = Builder.new(cells.size)
  for cell in cells { builder.add(cell) }
  builder.finish()
}

pub fn sample_list(count: Size, order: sample.Order) -> List<u8> {
  var list = List<u8>()
  sample.write(count, order, 1, row => list.extend(row))
  list
}
