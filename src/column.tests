import ./helpers { column_of }

test "values are numbered by their first rows, and told apart by any byte" {
  column = column_of(["York", "", "york", "York", "York ", ""])
  expect column.ids == [0, 1, 2, 0, 3, 1]
  expect column.values.count() == 4
}

test "a column agrees with a plain list" (cells: List<Text>) {
  twice = cells + cells
  column = column_of(twice)
  distinct = Set.of(twice).keys()
  expect column.values.count() == distinct.size
  for row, cell in twice {
    expect column.cell(row) == cell.bytes
    expect distinct[column.ids[row]] == cell
  }
}

test "values are still found after the table has grown" {
  column = column_of(List.filled_by(3000, row => "a long value {row % 1000}"))
  expect column.ids == List.filled_by(3000, row => u32(row % 1000))
}
