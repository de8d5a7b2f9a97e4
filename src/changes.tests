import cursor
import ./field { decode_rows }
import ./helpers { any_key, sheet_of }
import ./spelling

fn decoded(coded: Coded, row_count: Size, window_rows: Int) -> List<u32?>? {
  var input = cursor.new(coded.bytes)
  decode_matches(input.length_prefixed() catch _ { panic("no stream") }, row_count, window_rows)
}

test "any matches come back, if the window has their rows" (drawn: List<u32?>) {
  matches = drawn.map(found => found.map(other => other >> 2))
  needed = matches.filter_map(found => found).max().map(last => Int(last) + 1) else 0
  coded = encode_matches(matches)
  expect decoded(coded, matches.size, needed) == matches
  if needed > 0 { expect decoded(coded, matches.size, needed - 1) is none }
}

test "rows that follow the base are nearly free, and one that doesn't pays for it" {
  coded = encode_matches(List.filled_by(9000, row => some(u32(row + 5000 * Int(row >= 7000)))))
  expect coded.bytes.size <= 10 and coded.costs.find_max_by(cost => cost) == 7000
}

test "a field comes back whichever rows are matched, just when its cells fit" (
  cells: List<(u8, u8?)>,
) {
  list = "0\n" + cells.map(((cell, _)) => "{cell % 6}\n").join("")
  matches = [some(u32(0))] + cells.map(((_, found)) => found.map(other => u32(other % 4)))
  (sheet, window) = (sheet_of(list), sheet_of("0\n1\n2\nnone\n"))
  changes = Changes.of(sheet, 0, window, matches, any_key()) else panic("no cell is the same")
  parents = List.filled_by(matches.size, row => u32(row % 3))
  trial = changes.measure(parents)
  coded = changes.encode(trial.method, parents)
  expect coded.bytes.size == trial.size and coded.costs.size == matches.size

  var input = cursor.new(coded.bytes)
  rows = decode_flags(input.length_prefixed(), matches)
  words = spelling.decode(input.length_prefixed(), rows.size, list.size) else panic("no spelling")
  ids = rows.map(row => parents[row])
  rest = decode_rows(
    input.length_prefixed(),
    trial.method,
    words,
    Groups.new(ids),
    list.size,
    any_key(),
  ) else panic("no rows")
  expect merge(rest, rows, 0, window, matches, list.size, any_key()) == sheet.column(0, any_key())
  expect merge(rest, rows, 0, window, matches, list.size - 1, any_key()) is none
}
