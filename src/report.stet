// Adds up what a list's blocks cost, and says so in a few tables.
import unicode { Align, format_table }
import ./block { Block }
import ./costliest { Address, Costliest }
import ./field { Method }
import ./sheet { Sheet }

// The addresses that are listed have to fit in the memory that's set aside for the program.
pub type TopCount = Int where 0 <= it <= 1000
const max_shown_bytes = 120

// Each block has its own tree, so a field may be coded in several ways.
type Link { field: Int, parent: Int?, method: Method }
type LinkTotal { rows: Int = 0, bytes_alone: Int = 0, bytes: Int = 0 }

pub type Report {
  names: List<Text>,
  has_header: Bool,
  block_count: Int = 0,
  row_count: Int = 0,
  list_size: Int = 0,
  archive_size: Int,
  next_line: Int = 1,
  sizes: List<List<Int>>,  // each field's bytes with each parent, laid out as a `tree.Costs` is
  links: Map<Link, LinkTotal> = Map(),
  costliest: Costliest,
}

// `start` is how many of the archive's bytes come before its first frame.
pub fn Report.new(take names: List<Text>, has_header: Bool, top: TopCount, start: Int) -> Report {
  sizes = List.filled(names.size, List.filled(names.size, 0))
  Report { names, sizes, has_header, archive_size: start, costliest: Costliest.new(top) }
}

pub fn Report.add(edit self, sheet: Sheet, block: Block, frame_size: Int) {
  for field, parent in block.tree.parents {
    trial = block.trials[field][parent else field]
    edit total = @links.get_or_insert(Link { field, parent, method: trial.method }, LinkTotal {})
    total.rows += sheet.row_count
    total.bytes_alone += block.trials[field][field].size
    total.bytes += trial.size
    for other, tried in block.trials[field] { @sizes[field][other] += tried.size }
  }

  for row in 0..sheet.row_count {
    text = sheet.row(row)
    cost = block.cell_costs.sum(costs => Int(costs[row]))
    is_header = @has_header and @row_count == 0
    if not is_header and @costliest.has_room_for(cost) {
      costliest_field = block.cell_costs.find_max_by(costs => costs[row]) else panic("no fields")
      @costliest.offer(Address { cost, line: @next_line, costliest_field, text: excerpt(text) })
    }

    @next_line += text.count(byte => byte == '\n')
    @row_count += 1
  }

  @block_count += 1
  @list_size += sheet.text.size
  @archive_size += frame_size
}

fn excerpt(row: [u8]) -> Text {
  line = row.trim_end_chars(ascii_set("\r\n"))
  if line.size <= max_shown_bytes { return line.utf8_lossy() }
  "{line[..max_shown_bytes].trim_partial_char().utf8_lossy()}…"
}

pub fn Report.text(self) -> Text {
  rows = @row_count.with_noun("row", "rows")
  blocks = @block_count.with_noun("block", "blocks")
  bytes = @list_size.with_noun("byte", "bytes")
  var text = "{rows} in {blocks}: {bytes} to {@archive_size.with_commas()}"
  if @list_size == 0 { return "{text}\n" }

  text.add(" ({percent(@archive_size, @list_size)})\n\n{@tree_table()}")
  if not @costliest.addresses.is_empty() { text.add("\nCostliest addresses\n{@costliest_table()}") }
  text
}

// Says how well each field predicts the others.
pub fn Report.prediction_text(self) -> Text {
  if @row_count == 0 { return "" }
  numbers = List.filled_by(@names.size, field => "{field + 1}")
  var rows: List<List<Text>> = [["", "field", "bits a row"] + numbers]
  for field, sizes in @sizes {
    bits = (8.0 * F64(sizes[field]) / F64(@row_count)).to_fixed(2)
    savings = sizes.map(size => saving(sizes[field], size))
    rows.push([numbers[field], @names[field], bits] + savings)
  }

  table_text = format_table(rows, [Align.right, :left] + List.filled(@names.size + 1, Align.right))
  "What each field costs alone, and how much of that each parent saves\n{table_text}\n"
}

fn saving(alone: Int, with_parent: Int) -> Text {
  if with_parent >= alone { return "." }
  whole_percent = 100 * (alone - with_parent) / alone
  if whole_percent == 0 { "<1%" } else { "{whole_percent}%" }
}

fn percent(part: Int, whole: Int) -> Text { "{(100.0 * F64(part) / F64(whole)).to_fixed(1)}%" }

fn Report.tree_table(self) -> Text {
  var rows: List<List<Text>> = [["field", "parent", "by", "rows", "bytes alone", "bytes"]]
  for entry in @links.entry_list().sorted_by(entry => (entry.key.field, -entry.value.rows)) {
    (link, total) = (entry.key, entry.value)
    rows.push([
      @names[link.field],
      link.parent.map(parent => @names[parent]) else "-",
      link.method.name,
      total.rows.with_commas(),
      total.bytes_alone.with_commas(),
      total.bytes.with_commas(),
    ])
  }

  format_table(rows, [Align.left, :left, :left, :right, :right, :right])
}

fn Report.costliest_table(self) -> Text {
  var rows: List<List<Text>> = [["bits", "line", "mostly", "address"]]
  for address in @costliest.addresses {
    bits = (F64(address.cost) / 100.0).to_fixed(1)
    rows.push([bits, "{address.line}", @names[address.costliest_field], address.text])
  }

  format_table(rows, [Align.right, :right])
}
