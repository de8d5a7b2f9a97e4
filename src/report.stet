// Adds up what a list's blocks cost, and says so in a few tables.
import printf
import unicode { Align, format_table }
import ./block { Block }
import ./costliest { Address, Charge, Costliest }
import ./field { Method }
import ./sheet { Sheet }

// The addresses that are listed have to fit in the memory that's set aside for the program.
pub type TopCount = Int where 0 <= it <= 1000
const max_shown_bytes = 120

// Each block has its own tree, so a field may be coded in several ways.
type Link { field: Int, parent: Int?, method: Method, draws_on_base: Bool }
type LinkTotal { rows: Int = 0, bytes_alone: Int = 0, bytes: Int = 0 }

pub type Report {
  names: List<Text>,
  has_header: Bool,
  base_name: Text?,
  matched_rows: Int = 0,
  matches: LinkTotal = LinkTotal {},  // of the blocks that say which rows were matched
  block_count: Int = 0,
  row_count: Size = 0,
  pub readonly list_size: Int = 0,
  archive_size: Int,
  next_line: Int = 1,
  sizes: List<List<Int>>,  // each field's bytes with each parent and no base, as in `tree.Costs`
  links: Map<Link, LinkTotal> = Map(),
  costliest: Costliest,
  seen: ProofOnly<List<Seen>> = proof_only([]),  // every address so far, in all of the blocks
}
  // The list is as long as it can be, and has only real addresses, with their lines and costs.
  claim @costliest.addresses.size == min(@seen.size, @costliest.capacity)
  claim every kept in @costliest.addresses { @seen.has(Seen { line: kept.line, cost: kept.cost }) }

  // No address that's left out costs more than one that's listed.
  claim every address in @seen {
    is_listed(address, @costliest) or @costliest.shuts_out(address.cost)
  }

spec data Seen { line: Int, cost: Int }

spec fn is_listed(address: Seen, costliest: Costliest) -> Bool {
  any kept in costliest.addresses { kept.line == address.line and kept.cost == address.cost }
}

// `start` is how many of the archive's bytes come before its first frame.
pub fn Report.new(
  take names: List<Text>,
  has_header: Bool,
  top: TopCount,
  start: Int,
  take base_name: Text? = none,
) -> Report {
  sizes = List.filled(names.size, List.filled(names.size, 0))
  Report { names, sizes, has_header, base_name, archive_size: start, costliest: Costliest.new(top) }
}

pub fn Report.add(edit self, sheet: Sheet, block: Block, frame_size: Int) {
  // Every row but the header is an address, which costs what its cells and its match do.
  claim @seen == old @seen + addresses_in(old self, sheet, block, sheet.row_count)
  claim @next_line == old @next_line + line_ends(sheet.text, sheet.line_end)
  claim @row_count == old @row_count + sheet.row_count

  for field, parent in block.plan.tree.parents {
    trial = block.plan.chosen[field]
    link = Link { field, parent, method: trial.method, draws_on_base: trial.draws_on_base }
    edit total = @links.get_or_insert(link, LinkTotal {})
    total.rows += sheet.row_count
    total.bytes_alone += block.unaided[field][field].size
    total.bytes += trial.size
    for other, tried in block.unaided[field] { @sizes[field][other] += tried.size }
  }

  @matched_rows += block.matches.count(found => found is not none)
  if block.match_costs is some(costs) {
    @matches.rows += sheet.row_count
    @matches.bytes += costs.size
  }

  for row in 0..sheet.row_count {
    invariant @seen == old @seen + addresses_in(old self, sheet, block, row)
    invariant @next_line == old @next_line + lines_before(sheet, row)
    invariant @row_count == old @row_count + row

    prove sheet.text_before((row + 1) * sheet.field_count)
      == sheet.text_before(row * sheet.field_count) + sheet.row(row)
    @add_row(sheet.row(row), sheet.line_end, block, row)
  }

  @block_count += 1
  @list_size += sheet.text.size
  @archive_size += frame_size
}

fn Report.add_row(edit self, text: [u8], line_end: u8, block: Block, row: Int) {
  claim @seen
    == if @has_header and old @row_count == 0 {
      old @seen
    } else {
      old @seen + [Seen { line: old @next_line, cost: row_cost(block, row) }]
    }

  claim @next_line == old @next_line + line_ends(text, line_end)
    and @row_count == old @row_count + 1

  cost = block.cell_costs.sum(costs => Int(costs[row])) + match_cost(block, row)
  is_header = @has_header and @row_count == 0
  if not is_header {
    @seen = proof_only(@seen + [Seen { line: @next_line, cost }])
    if @costliest.has_room_for(cost) {
      largest_charge = largest_charge_of(block, row)
      shown = excerpt(text, line_end)
      @costliest.offer(Address { cost, line: @next_line, largest_charge, text: shown })
    }
  }

  @next_line += text.count(byte => byte == line_end)
  @row_count += 1
}

fn match_cost(block: Block, row: Int) -> Int {
  if block.match_costs is some(costs) { Int(costs.by_row[row]) } else { 0 }
}

// A tie goes to the first field.
fn largest_charge_of(block: Block, row: Int) -> Charge {
  field = block.cell_costs.find_max_by(costs => costs[row]) else panic("no fields")
  if match_cost(block, row) > block.cell_costs[field][row] { :matching } else { :field(field) }
}

// The addresses in the first `count` rows of the block that follows those in `report`.
spec fn addresses_in(report: Report, sheet: Sheet, block: Block, count: Int) -> [Seen] {
  first = if report.has_header and report.row_count == 0 { 1 } else { 0 }
  range_list(first, count).map(row => Seen {
    line: report.next_line + lines_before(sheet, row),
    cost: row_cost(block, row),
  })
}

spec fn row_cost(block: Block, row: Int) -> Int {
  block.cell_costs.sum(costs => Int(costs.get(row) else 0))
    + Int(block.match_costs?.by_row.get(row) else 0)
}

spec fn line_ends(text: [u8], line_end: u8) -> Int { text.count(byte => byte == line_end) }

spec fn lines_before(sheet: Sheet, row: Int) -> Int {
  line_ends(sheet.text_before(row * sheet.field_count), sheet.line_end)
}

fn excerpt(row: [u8], line_end: u8) -> Text {
  line = row.trim_end_chars(if line_end == '\n' { ascii_set("\r\n") } else { ascii_set("\r") })
  if line.size <= max_shown_bytes { return line.utf8_lossy() }
  "{line[..max_shown_bytes].trim_partial_char().utf8_lossy()}…"
}

pub fn Report.text(self) -> Text {
  rows = @row_count.with_noun("row", "rows")
  blocks = @block_count.with_noun("block", "blocks")
  bytes = @list_size.with_noun("byte", "bytes")
  var text = "{rows} in {blocks}: {bytes} to {@archive_size.with_commas()}"
  if @list_size > 0 { text.add(" ({percent(@archive_size, @list_size)})") }
  text.add("\n")
  if @base_name is some(name) {
    matched = @matched_rows.with_noun("row", "rows")
    text.add("{matched} matched in {printf.replace_control_chars(name)}\n")
  }

  if @list_size > 0 { text.add("\n{@tree_table()}") }
  if not @costliest.addresses.is_empty() { text.add("\nCostliest addresses\n{@costliest_table()}") }
  text
}

// Says how well each field predicts the others.
pub fn Report.prediction_text(self) -> Text {
  if @row_count == 0 { return "" }
  numbers = List.filled_by(@names.size, field => "{field + 1}")
  var rows: List<List<Text>> = [["", "field", "bits a row"] + numbers]
  for field, sizes in @sizes {
    bits = (8.0 * F64(sizes[field]) / F64(@row_count)).to_fixed(2)
    savings = sizes.map(size => saving(sizes[field], size))
    rows.push([numbers[field], @names[field], bits] + savings)
  }

  table_text = format_table(rows, [Align.right, :left] + List.filled(@names.size + 1, Align.right))
  "What each field costs alone, and how much of that each parent saves\n{table_text}\n"
}

fn saving(alone: Int, with_parent: Int) -> Text {
  if with_parent >= alone { return "." }
  whole_percent = 100 * (alone - with_parent) / alone
  if whole_percent == 0 { "<1%" } else { "{whole_percent}%" }
}

fn percent(part: Int, whole: Int) -> Text { "{(100.0 * F64(part) / F64(whole)).to_fixed(1)}%" }

fn Report.tree_table(self) -> Text {
  header = @coding_cells("field", "parent", "base", "by")
  var rows: List<List<Text>> = [header + ["rows", "bytes alone", "bytes"]]
  for entry in @links.entry_list().sorted_by(entry => (entry.key.field, -entry.value.rows)) {
    (link, total) = (entry.key, entry.value)
    parent = link.parent.map(field => @names[field]) else "-"
    base = if link.draws_on_base { "yes" } else { "-" }
    counts = [total.rows, total.bytes_alone, total.bytes].map(count => count.with_commas())
    rows.push(@coding_cells(@names[link.field], parent, base, link.method.name) + counts)
  }

  if @matches.rows > 0 {
    counts: List<Text> = [@matches.rows.with_commas(), "-", @matches.bytes.with_commas()]
    rows.push(@coding_cells(@name_of(:matching), "-", "-", "-") + counts)
  }

  format_table(rows, header.map(_ => Align.left) + [:right, :right, :right])
}

// Returns the cells that say how a field is coded. Only a run with a base has a column for that.
fn Report.coding_cells(self, field: Str, parent: Str, base: Str, method: Str) -> List<Text> {
  if @base_name is none { [field, parent, method] } else { [field, parent, base, method] }
}

fn Report.name_of(self, charge: Charge) -> Text {
  match charge {
    :field(field) => @names[field]
    :matching => "(match)"
  }
}

fn Report.costliest_table(self) -> Text {
  var rows: List<List<Text>> = [["bits", "line", "mostly", "address"]]
  for address in @costliest.addresses {
    bits = (F64(address.cost) / 100.0).to_fixed(1)
    shown = address.text.replace("\t", "→")  // The table replaces other control characters.
    rows.push([bits, "{address.line}", @name_of(address.largest_charge), shown])
  }

  format_table(rows, [Align.right, :right])
}
