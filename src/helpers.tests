import ./column { Builder, Column }

pub fn column_of(cells: [Text]) -> Column {
  var builder = Builder.new(cells.size)
  for cell in cells { builder.add(cell) }
  builder.finish()
}
