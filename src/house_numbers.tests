import ./helpers { Piece, any_key, column_of, text_of }
import ./range_coder { Decoder, Encoder }

fn parts(cell: Str) -> (Text, u32) {
  var form = List<u8>()
  number = take_apart(cell, edit form)
  (form.into_text_lossy(), number)
}

test parts {
  "12a,"          => ("0a,", 12)
  "Flat 3, 21"    => ("Flat 0, 21", 3)
  "007"           => ("000", 7)
  "00"            => ("00", 0)
  "The Lodge"     => ("The Lodge", 0)
  ""              => ("", 0)
  "9876000054321" => ("987600000", 54321)
}

test "a form and its number make the cell again" (pieces: List<Piece>, run: u64) {
  for cell in [text_of(pieces), "{run}{text_of(pieces)}"] {
    (form, number) = parts(cell)
    var joined = List<u8>()
    put_together(form, number, edit joined)
    expect joined == cell.bytes
  }
}

test "a column of house numbers comes apart and back together, and one of names is left alone" {
  column = column_of(["1", "3", "3a", "", "5", "7", "1", "9"])
  numbered = Numbered.of(column, any_key()) else panic("house numbers weren't recognized")
  expect numbered.numbers == [1, 3, 3, 0, 5, 7, 1, 9]
  expect numbered.column(8, any_key()) == column and numbered.column(7, any_key()) is none
  expect Numbered.of(column_of(["Ann", "Bo", "Cy 2"]), any_key()) is none
}

test "a column of free text is left alone, even if two of its cells are numbers" {
  notes = ["1", "2", "Leave it with a neighbor. ".repeat(4)]
  expect Numbered.of(column_of(notes), any_key()) is none
  expect Numbered.of(column_of(notes + ["3"]), any_key()) is not none
}

// Returns the coded size in bytes, once it has checked the round trip.
fn checked_size(numbers: [u32], streets: [u32]) -> Int {
  forms = column_of(List.filled(numbers.size, "0"))
  groups = Groups.new(streets)
  var encoder = Encoder.new(), decoded = List<u32>()
  expect code(edit encoder, forms, groups, row => numbers[row], (_, _) => {})
  bytes = encoder.finish().bytes
  var decoder = Decoder.new(bytes)
  expect code(edit decoder, forms, groups, _ => 0, (_, number) => decoded.push(number))
  expect decoded == numbers
  bytes.size
}

type Number = u32 where it < number_limit

test "decoding undoes encoding" (rows: List<(Number, Bool)>) {
  _ = checked_size(rows.map(row => u32(row.0)), rows.map(row => u32(row.1)))
}

test "every step and short jump comes back" {
  _ = checked_size(List.filled_by(200, i => u32(if i % 2 == 0 { 50 } else { i / 2 })), [0; 200])
}

test "a street that goes in ones or twos, up or down, costs almost nothing" {
  step = each(1, 2, -1, -2)
  expect checked_size(List.filled_by(1000, i => u32(3000 + i * step)), [0; 1000]) <= 6
}

test "each street keeps its own place and stride when their rows are mixed" {
  numbers = List.filled_by(1000, i => u32(if i % 2 == 0 { i + 1 } else { 900 - i / 2 }))
  expect checked_size(numbers, List.filled_by(1000, i => u32(i % 2))) <= 12
  expect checked_size(numbers, [0; 1000]) > 500
}

test "any bytes decode to possible numbers, or are refused" (bytes: List<u8>) {
  var decoder = Decoder.new(bytes), decoded = List<u32>()
  forms = column_of(List.filled(20, "0"))
  streets = [u32(0); 20]
  is_whole = code(edit decoder, forms, Groups.new(streets), _ => 0, (_, n) => decoded.push(n))
  expect is_whole == (decoded.size == 20) and decoded.all(number => number < number_limit)
}
