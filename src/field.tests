import ./helpers { any_key, column_of }

test "a field is decoded just when all of its cells fit in what's left of the block" (
  houses: List<(u8, u8)>,
) {
  cells = ["1", "3"] + houses.map(((number, size)) => "{number % 20}{"x".repeat(size % 4)}")
  field = Field.new(column_of(cells), any_key())
  one_group = List.filled(cells.size, u32(0))
  method = each(Method.all)
  coded = field.encode(method, Groups.new(one_group))

  size = cells.join("").size
  room = each(size / 2, size - 1, size)
  var input = cursor.new(coded.bytes)
  words = spelling.decode(input.length_prefixed(), cells.size, size) else panic("no spelling")
  column =
    decode_rows(input.length_prefixed(), method, words, Groups.new(one_group), room, any_key())
  expect if room == size { column == field.column } else { column is none }
}
