import random
import splitmix
import ./helpers { Piece, any_key, sheet_of, text_of }
import ./layout { max_row_bytes }

// Shows each row's cells with slashes between them.
fn rows_of(text: Str) -> List<Text> {
  sheet = sheet_of(text)
  List.filled_by(sheet.row_count, row => {
    List.filled_by(sheet.field_count, field => sheet.cell(row, field).utf8_lossy()).join("/")
  })
}

test "the cells, in order, are the text" (pieces: List<Piece>) {
  text = text_of(pieces)
  expect rows_of(text).join("").replace("/", "") == text
}

test "cells keep their delimiters and line breaks" {
  expect rows_of("") == []
  expect rows_of("a,b\r\n,\nc,d") == ["a,/b\r\n", ",/\n", "c,/d"]
  expect rows_of("a,b,c\n\nd,e\nf,") == ["a,/b,/c\n", "\n//", "d,/e\n/", "f,//"]
}

test "the delimiter is the one that a typical row has most of" {
  expect rows_of("a;b;c\nd,e;f;g\nh;i;j\n") == ["a;/b;/c\n", "d,e;/f;/g\n", "h;/i;/j\n"]
  expect rows_of("a\tb\n") == ["a\t/b\n"] and rows_of("a|b\n") == ["a|/b\n"]
  expect rows_of("a,b;c\n") == ["a,/b;c\n"]
}

test "a quoted cell may hold delimiters, quotes and line breaks" {
  expect rows_of("\"a,\"\"b\"\"\nc\",d\ne,\"f\"\n") == ["\"a,\"\"b\"\"\nc\",/d\n", "e,/\"f\"\n"]
}

test "commas inside quotes don't make a comma the delimiter" {
  expect rows_of(`"Lee, Ann";"Flat 2, Mill Lane";"York"`)
    == [`"Lee, Ann";/"Flat 2, Mill Lane";/"York"`]
}

test "a byte order mark doesn't hide the first cell's quotes" {
  expect rows_of("\u{feff}\"post\ntown\",code\nYork,YO1\n")
    == ["\u{feff}\"post\ntown\",/code\n", "York,/YO1\n"]
}

fn written_cell(edit rng: random.Rng) -> Text {
  if rng.chance(0.4) { return "a".repeat(rng.below(3)) }
  pieces = ["a", " ", ",", ";", "\t", "|", "\n", "\"\""]
  "\"{List.filled_by(rng.below(8), _ => pieces[rng.below(pieces.size)]).join("")}\""
}

test "a properly quoted list is cut into the cells that it was written from" (seed: Int) {
  var rng = random.new(seed)
  delimiter = each(",", ";", "\t", "|")
  line_break = each("\n", "\r\n")
  column_count = rng.between(2, 5)
  var rows = List.filled_by(rng.between(1, 6), _ => {
    List.filled_by(column_count, _ => written_cell(edit rng)).join("{delimiter}/") + line_break
  })

  rows[0].insert(0, each("", "\u{feff}"))
  expect rows_of(rows.join("").replace("/", "")) == rows
}

test "a list is cut at its first row's delimiter, whatever other ones its addresses have" (
  seed: Int,
) {
  var rng = random.new(seed)
  delimiters = [",", ";", "\t", "|"]
  delimiter = each(delimiters)
  others = delimiters.filter(other => other != delimiter)
  line_break = each("\n", "\r\n")
  column_count = rng.between(2, 5)
  var rows = List.filled_by(rng.between(1, 9), row => {
    cells = List.filled_by(column_count, _ => {
      if row == 0 or rng.chance(0.2) {
        written_cell(edit rng)
      } else {
        "a{others[rng.below(others.size)]}".repeat(rng.below(6))
      }
    })

    cells.join("{delimiter}/") + line_break
  })

  // Fewer than half of the rows may be notes, which have one cell.
  note = "a{others[0]}".repeat(5)
  for _ in 0..rng.below(rows.size) {
    rows.insert(1 + rng.below(rows.size), note + line_break + "/".repeat(column_count - 1))
  }

  rows[0].insert(0, each("", "\u{feff}"))
  expect rows_of(rows.join("").replace("/", "")) == rows
}

test "the first row decides only with one delimiter, and most of the first 200 rows behind it" {
  (agrees, differs) = ("a;b,c,d,e\n", "a;b;c,d,e,f\n")
  expect rows_of("a;b\n" + agrees.repeat(100) + differs.repeat(999))[1] == "a;/b,c,d,e\n/"
  expect rows_of("a;b\n" + agrees.repeat(99) + differs.repeat(100) + agrees.repeat(999))[1]
    == "a;b,/c,/d,/e\n"
  expect rows_of("{each("a;b|c", "a")}\n" + agrees.repeat(9))[1] == "a;b,/c,/d,/e\n"
}

test "each of the first row's cells is a column, up to 48, however few rows fill it" (seed: Int) {
  var rng = random.new(seed)
  delimiter = each(",", ";", "\t", "|")
  first = rng.between(2, 60)
  usual = rng.between(2, 60)

  // Fewer than one row in ten has another number of cells than the usual.
  widths = List.filled_by(rng.between(30, 300), row => {
    if row == 0 { first } else if row % 20 == 19 { rng.between(1, 60) } else { usual }
  })

  rows = widths.map(width => List.filled(width, "a").join(delimiter) + "\n")
  sheet = sheet_of(rows.join(""))
  expect sheet.field_count == min(max(first, usual), 48)
  for column in 0..min(first, 48) - 1 { expect sheet.cell(0, column) == "a{delimiter}".bytes }
}

fn has_more_lone_returns(text: Str) -> Bool {
  text.replace("\r\n", "").count("\r") > text.count("\n")
}

test "rows end at whichever is commoner, lone carriage returns or line feeds" (
  pieces: List<Piece>,
) {
  text = text_of(pieces).replace("\"", "")
  line_end = if has_more_lone_returns(text) { "\r" } else { "\n" }
  rows = text.replace(line_end, "{line_end}/").split('/').filter(row => not row.is_empty())
  expect rows_of(text).map(row => row.replace("/", "")) == rows.map(row => "{row}")
}

test "carriage returns then do all that line feeds would, and those nothing" (pieces: List<Piece>) {
  drawn = text_of(pieces)
  text = "\r".repeat(2 + drawn.count("\n")) + drawn  // The last of those may not be lone.
  with_line_feeds = rows_of(text.replace("\n", "~").replace("\r", "\n"))
  expect rows_of(text) == with_line_feeds.map(row => row.replace("\n", "\r").replace("~", "\n"))
}

test "a line feed after a quote doesn't close the cell, if carriage returns end the rows" {
  expect rows_of("\"a,b\"\nc\rd,e\r") == ["\"a,/b\"\nc\r", "d,/e\r"]
}

test "a stray quote spoils no other row" {
  expect rows_of("\"a,b\nc,\"d\"\ne,\"f\n") == ["\"a,/b\n", "c,/\"d\"\n", "e,/\"f\n"]
}

test "a street line is cut beside its number" {
  expect rows_of("x,12a Mill Lane\nx,\"3 Low Road\"\nx,The Old Forge\n")
    == ["x,/12a /Mill Lane\n", "x,/\"3 /Low Road\"\n", "x,//The Old Forge\n"]
  expect rows_of("Am Mühlweg 12a;x\nRing 3;x\nAlter Hof;x\n")
    == ["Am Mühlweg/ 12a;/x\n", "Ring/ 3;/x\n", "Alter Hof;//x\n"]
}

test "extra cells stay in the last field" {
  expect rows_of("a,b\n".repeat(20) + "c,d,e\n").last() == "c,/d,e\n"
  expect sheet_of(",".repeat(100)).field_count == 48
}

test "a very long row goes on as another" {
  expect rows_of("x".repeat(max_row_bytes + 1) + "\n") == ["x".repeat(max_row_bytes), "x\n"]
}

test "a sheet stops at the last row that fits" {
  text = "a,b\n".repeat(40_001)
  layout = Layout.detect(text)
  exact = memory.needed(160_000, 40_000, 2)
  expect Sheet.read(text, layout, exact).text == text[..160_000].bytes
  expect Sheet.read(text, layout, exact - 1).row_count == 39_999
}

test "cells that were made to have one hash are still numbered quickly" {
  var rng = random.new(1), text = List<u8>()
  while text.size < 17 * 300_000 {
    // The second word undoes the first, in a hash that mixes in a word at a time.
    word = u64(rng.below(1 << 62))
    undoing = splitmix.mix((17 *% splitmix.increment) ^ word)
    cell = concat([word.le_bytes(), undoing.le_bytes()])
    if not cell.has('\n') and not cell.has('"') { text.extend(cell + ['\n']) }
  }

  sheet = Sheet.read(text, Layout.detect(""), 1 << 30)
  expect sheet.column(0, any_key()).values.count() == 300_000
}
