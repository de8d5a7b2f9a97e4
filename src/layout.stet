// Works out how a list is laid out, and where the fields of a row end.
//
// A cell keeps its quotes, and the delimiter or line break that ends it, so a row is just its cells
// joined. A wrong guess here makes an archive larger, but can't lose anything. But a base's rows
// are cut again when restoring, so what `Layout.cut_row` does is part of version 2 of the format.
import cursor
import ./street_line { Style }

// These two bound what one row needs, for the memory limit. Neither refuses a list: the rest of a
// longer row counts as another row, and any further columns stay in the last one.
pub const max_row_bytes = 1 << 16
const max_columns = 48

// `Layout.detect` needs one byte more than it examines, to see what follows a carriage return.
pub const bytes_to_detect = max_row_bytes + 1

const delimiters: [u8; 4] = [',', '\t', ';', '|']
const rows_to_examine = 200
const byte_order_mark: [u8; 3] = [0xef, 0xbb, 0xbf]
const max_name_bytes = 32

// `styles` has an item for each column. One that holds a street line makes two fields.
pub type Layout { pub readonly line_end: u8, delimiter: u8, styles: List<Style?> }
  where 1 <= styles.size <= max_columns

// Rows may leave off blanks at their ends, so there are as many columns as the longer rows have,
// and at least as many as the first has.
pub fn Layout.detect(text: [u8]) -> Layout {
  line_end = commonest_line_end(text)
  cut_at_any = first_rows(text, line_end, byte => delimiters.has(byte))
  delimiter = delimiter_of_first_row(cut_at_any) else commonest_delimiter(cut_at_any)
  rows = first_rows(text, line_end, byte => byte == delimiter)
  widths = rows.map(cells => cells.size)
  column_count = max(percentile(widths, 90) else 1, widths.first() else 1)
  styles = List.filled_by(min(column_count, max_columns), column => {
    street_line.detect(rows.filter_map(cells => cells.get(column)))
  })

  Layout { line_end, delimiter, styles }
}

// Returns a line feed, unless there are more carriage returns that no line feed follows.
fn commonest_line_end(text: [u8]) -> u8 {
  var line_feeds = 0, lone_returns = 0
  for at, byte in text.first_items(max_row_bytes) {
    if byte == '\n' { line_feeds += 1 }
    if byte == '\r' and text.get(at + 1) != '\n' { lone_returns += 1 }
  }

  if lone_returns > line_feeds { '\r' } else { '\n' }
}

// Returns the only one that the first row has, if most rows have just as many of it.
fn delimiter_of_first_row(rows: [List<[u8]>]) -> u8? {
  first = try rows.first()
  [only] = delimiters.filter(delimiter => count_in(first, delimiter) > 0) else return none
  agreeing = rows.count(cells => count_in(cells, only) == count_in(first, only))
  if 2 * agreeing > rows.size { only } else { none }
}

// Returns the one that a typical row has most of.
fn commonest_delimiter(rows: [List<[u8]>]) -> u8 {
  commonest = delimiters.max_by(delimiter => {
    percentile(rows.map(cells => count_in(cells, delimiter)), 50) else 0
  })

  commonest else panic("there are no delimiters")
}

// Counts a delimiter outside of quotes, in a row that has been cut at all four.
fn count_in(cells: [[u8]], delimiter: u8) -> Int { cells.count(cell => cell.last() == delimiter) }

// Returns the cells of each row at the start of the text.
fn first_rows(text: [u8], line_end: u8, is_delimiter: fn(u8) -> Bool) -> List<List<[u8]>> {
  var rows = List<List<[u8]>>(), rest = text.first_items(max_row_bytes)
  while not rest.is_empty() and rows.size < rows_to_examine {
    var cells = List<[u8]>()
    size = each_cell(rest, line_end, is_delimiter, (start, end) => cells.push(rest[start..end]))
    rows.push(cells)
    rest = rest[size..]
  }

  rows
}

fn percentile(counts: [Int], percent: Int) -> Int? {
  counts.sorted().get(counts.size * percent / 100)
}

pub fn Layout.field_count(self) -> Int {
  claim 1 <= result <= 2 * max_columns

  @styles.size + @styles.count(style => style is not none)
}

// Writes its line end, its delimiter, its number of columns, and then a byte for each column's
// style.
pub fn Layout.put(self, edit bytes: List<u8>) {
  bytes.extend([@line_end, @delimiter, u8(@styles.size)])
  for style in @styles { bytes.push(u8(style.map(found => Int(found) + 1) else 0)) }
}

pub fn Layout.read(edit input: cursor.Cursor) -> Layout? {
  line_end = input.u8()
  delimiter = input.u8()
  count = input.u8()
  if not (1 <= count <= max_columns) { return none }
  var styles = List<Style?>()
  for code in input.bytes(count) {
    styles.push(if code == 0 { none } else { some(try Style.all.get(code - 1)) })
  }

  Layout { line_end, delimiter, styles }
}

// Names each field for a report, by its column's title in `header` or else by the column's number.
pub fn Layout.field_names(self, header: [u8]) -> List<Text> {
  unmarked = header.strip_prefix(byte_order_mark) else header
  titles = first_rows(unmarked, @line_end, byte => byte == @delimiter).first() else []
  var names = List<Text>()
  for column, style in @styles {
    cell = titles.get(column) else []
    title = (cell.strip_suffix([@delimiter]) else cell).trim().trim_chars("\"")
    name = if title.is_empty() {
      "column {column + 1}"
    } else {
      title.first_items(max_name_bytes).trim_partial_char().utf8_lossy()
    }

    match style {
      none => names.push(name)
      some(:number_first) => names.append(["{name} (number)", "{name} (street)"])
      some(:number_last) => names.append(["{name} (street)", "{name} (number)"])
    }
  }

  names
}

// Cuts off the row that begins at `start`, and adds where each of its fields ends to `cuts`.
pub fn Layout.cut_row(self, text: [u8], start: Int, edit cuts: List<u32>) {
  proved require start < text.size and start + max_row_bytes <= u32.max_value()
  proved require cuts.size > 0 and cuts[cuts.size - 1] == start and cuts.is_sorted()
  claim cuts.size == old cuts.size + @field_count()
  claim (old cuts).is_prefix_of(cuts) and cuts.is_sorted()
  claim start < cuts[cuts.size - 1] <= min(text.size, start + max_row_bytes)

  row = text[start..].first_items(max_row_bytes)
  full_size = cuts.size + @field_count()
  var column = 0
  size = each_cell(
    row,
    @line_end,
    byte => byte == @delimiter,
    (from, to) => {
      invariant column >= 0
        and cuts.size
          == old cuts.size
            + min(column, @styles.size - 1)
            + @styles[..min(column, @styles.size)].count(style => style is not none)
      invariant cuts[cuts.size - 1] <= start + from

      if @styles.get(column) is some(some(style)) {
        cuts.push(u32(start + from + style.cut(row[from..to])))
      }

      if column < @styles.size - 1 { cuts.push(u32(start + to)) }
      column += 1
    },
  )

  // The last field takes all that's left, and any that the row doesn't reach are empty.
  cuts.grow_to(full_size, u32(start + size))
}

// Passes `visit` the start and end of each cell in the first row, and returns the row's size.
inline fn each_cell(
  text: [u8],
  line_end: u8,
  is_delimiter: fn(u8) -> Bool,
  visit: fn(Int, Int),
) -> Int {
  var start = 0, at = if text.starts_with(byte_order_mark) { byte_order_mark.size } else { 0 }
  loop {
    at += quoted_size(text[at..], line_end, is_delimiter)
    while at < text.size and not is_delimiter(text[at]) and text[at] != line_end { at += 1 }
    end = min(at + 1, text.size)
    visit(start, end)
    if end == text.size or text[at] == line_end { return end }
    start = end
    at = end
  }
}

// Returns the size of a cell that's properly quoted, or else 0, so that a stray quote doesn't
// swallow the rows after it.
inline fn quoted_size(text: [u8], line_end: u8, is_delimiter: fn(u8) -> Bool) -> Int {
  if text.first() != '"' { return 0 }
  var at = 1
  while text[at..].find('"') is some(offset) {
    at += offset + 1
    next = text.get(at) else return at
    if is_delimiter(next) or next == '\r' or next == line_end { return at }
    if next != '"' { return 0 }
    at += 1
  }

  0
}
