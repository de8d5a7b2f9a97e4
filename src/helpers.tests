import random { Rng }
import ./column { Builder, Column, HashKey }
import ./layout { Layout }
import ./sample
import ./sheet { Sheet }

pub fn any_key() -> HashKey { HashKey.of("") }

pub fn column_of(cells: [Text]) -> Column {
  var builder = Builder.new(cells.size, any_key())
  for cell in cells { builder.add(cell) }
  builder.finish()
}

pub fn sample_list(count: Size, order: sample.Order) -> List<u8> {
  var list = List<u8>()
  sample.write(count, order, 1, row => list.extend(row))
  list
}

pub fn sheet_of(text: [u8]) -> Sheet { Sheet.read(text, Layout.detect(text), 1 << 30) }

// Generated lists of these reach far more of the code than random bytes do.
pub table Piece | text: Str {
  comma         | ","
  tab           | "\t"
  quote         | "\""
  line_feed     | "\n"
  lone_return   | "\r"
  line_break    | "\r\n"
  space         | " "
  zero          | "0"
  one           | "1"
  nine          | "9"
  letter        | "a"
  street        | "Mill Lane"
  address       | "12 Mill Lane,Zürich,8001\n"
}

pub fn text_of(pieces: [Piece]) -> Text { pieces.map(piece => piece.text).join("") }

type Kind = unrelated | follower | house | street_line

// Draws a list's rows. Each column after the first is unrelated to it, or follows it with a few
// slips, or has house numbers along it. Some rows are duplicates, and some take two lines.
pub fn drawn_rows(edit rng: Rng, row_count: Size, column_count: Size) -> List<Text> {
  kinds = List.filled_by(column_count - 1, _ => Kind.all[rng.below(Kind.all.size)])
  street_count = rng.between(1, 12)
  var rows = List<Text>(), houses = List.filled(street_count, 0)
  for _ in 0..row_count {
    street = rng.below(street_count)
    houses[street] += if rng.chance(0.05) { rng.below(100) } else { 1 + street % 2 }
    cells = kinds.map(kind => drawn_cell(edit rng, kind, street, houses[street]))
    row = ([word(street)] + cells).join(",") + "\n"
    rows.push(if rng.chance(0.1) { rows.last() else row } else { row })
  }

  rows
}

fn drawn_cell(edit rng: Rng, kind: Kind, street: Int, house: Int) -> Text {
  if rng.chance(0.02) {
    return ["", "\"Flat 1,\nrear\"", word(rng.below(999))][rng.below(3)]
  }

  match kind {
    :unrelated => word(rng.below(5))
    :follower => word(street / 2)
    :house => "{house}"
    :street_line => "{house} {word(street)} Lane"
  }
}

fn word(id: Int) -> Text { "{Char(u8(65 + id % 26))}{"a".repeat(id / 26)}" }

// Returns made-up addresses, without a header or line feeds.
pub fn addresses(count: Size, order: sample.Order = :walk) -> List<Text> {
  sample_list(count, order).utf8_lossy().lines()[1..].map(line => "{line}")
}

// Gives each address a running number, and a barcode of the job, that number and the postcode.
pub fn job_list(job: Int, rows: [Text]) -> Text {
  var list = ""
  for index, row in rows {
    number = (index + 1).zero_pad(7)
    postcode = (row.cut_last(',').1 else "").replace(" ", "")
    list.add("{number},{row},J{job}{number}{postcode}\n")
  }

  list
}

pub fn with_surname(address: Str, surname: Str) -> Text {
  var cells = address.split(',').list()
  cells[2] = surname
  cells.join(",")
}

// Returns two copies for each of the first `count` offsets: one that's cut short there, and one
// with a bit flipped there.
pub fn damaged_copies(bytes: [u8], count: Size? = none) -> List<List<u8>> {
  var copies = List<List<u8>>()
  for at in 0..(count else bytes.size) {
    var flipped = copy bytes
    flipped[at] ^= u8(1) << (at % 8)
    copies.push(copy bytes[..at])
    copies.push(flipped)
  }

  copies
}
