import ./column { Builder, Column }
import ./layout { Layout }
import ./sample
import ./sheet { Sheet }

pub fn column_of(cells: [Text]) -> Column {
  var builder = Builder.new(cells.size)
  for cell in cells { builder.add(cell) }
  builder.finish()
}

pub fn sample_list(count: Size, order: sample.Order) -> List<u8> {
  var list = List<u8>()
  sample.write(count, order, 1, row => list.extend(row))
  list
}

pub fn sheet_of(text: [u8]) -> Sheet { Sheet.read(text, Layout.detect(text), 1 << 30) }

// Generated lists of these reach far more of the code than random bytes do.
pub table Piece | text: Str {
  comma         | ","
  tab           | "\t"
  quote         | "\""
  line_feed     | "\n"
  line_break    | "\r\n"
  space         | " "
  zero          | "0"
  one           | "1"
  nine          | "9"
  letter        | "a"
  street        | "Mill Lane"
  address       | "12 Mill Lane,Zürich,8001\n"
}

pub fn text_of(pieces: [Piece]) -> Text { pieces.map(piece => piece.text).join("") }
