import random
import server/scenarios { read_file_bytes, run_command, write_file }
import ./commands { bytes_of, with_tool }
import ./frame
import ./helpers { drawn_rows, sheet_of }
import ./layout { Layout }

// Each of the texts is one block.
fn report_on(texts: [Text], top: TopCount = 3) -> Report {
  names = Layout.detect(texts[0]).field_names(texts[0])
  var report = Report.new(names, true, top, 0)
  for text in texts {
    sheet = sheet_of(text)
    report.add(sheet, block.encode(sheet), 1)
  }

  report
}

const usual = "YO1,York\nHU1,Hull\nYO1,York\nLS1,Leeds\nHU1,Hull\n".repeat(20)

test "an unusual town is the costliest address, and its line is counted across blocks" {
  first = "postcode,\"post\ntown\"\n{usual}"
  report = report_on([first, "{usual}YO1,Eboracum upon Ouse\n{usual}"])
  top = report.costliest.addresses[0]
  expect top.line == 203
    and top.text == "YO1,Eboracum upon Ouse"
    and top.largest_charge == :field(1)
  expect report.text().starts_with("302 rows in 2 blocks: ")
}

test "a misspelled town outranks the first address of a common one" {
  report = report_on(["postcode,town\n{usual}YO1,Yrok\n{usual}"])
  expect report.costliest.addresses[0].text == "YO1,Yrok"
}

test saving {
  200, 50  => "75%"
  200, 199 => "<1%"
  200, 200 => "."
  200, 300 => "."
}

test "each field has a line of predictions, which add up over the blocks" {
  once = report_on(["postcode,town\n{usual}"])
  twice = report_on(["postcode,town\n{usual}", "postcode,town\n{usual}"])
  expect twice.sizes == once.sizes.map(sizes => sizes.map(size => 2 * size))
  expect once.prediction_text() == twice.prediction_text()
}

test "the header isn't an address" {
  report = report_on(["a very long and costly title,b\n1,2\n"])
  expect report.costliest.addresses.map(address => address.line) == [2]
}

test "fields are named by the header, or else by their columns" {
  text = "\u{feff}\"name\";; address \r\nAnn;1;12 Mill Lane\r\nBo;2;14 Mill Lane\r\n"
  expect Layout.detect(text).field_names(text)
    == ["name", "column 2", "address (number)", "address (street)"]

  german = "Straße\nMühlweg 12\nRing 3\n"
  expect Layout.detect(german).field_names(german) == ["Straße (street)", "Straße (number)"]
}

test "a line feed is shown as part of an address, if carriage returns end the rows" {
  expect report_on(["a,b\r1,2\n\r"]).costliest.addresses[0].text == "1,2\n"
}

test "a list can't send control codes to the terminal, or flood it" {
  text = report_on(["a\u{1b}[2J,b\n\u{1b}[2J,{"é".repeat(500)}\n"]).text()
  expect not text.contains("\u{1b}") and text.contains("é…") and text.size < 500
}

test "an address's first 120 bytes are each shown, and just its tabs as arrows" (seed: Int) {
  var rng = random.new(seed), address = "", shown = ""
  glyphs = [("a", "a"), (",", ","), ("\t", "→"), ("\u{b}", "\u{fffd}"), ("\u{1b}", "\u{fffd}")]
  for at in 0..rng.between(1, 130) {
    (byte, glyph) = glyphs[rng.below(glyphs.size)]
    address.add(byte)
    if at < 120 { shown.add(glyph) }
  }

  if address.size > 120 { shown.add("…") }
  expect report_on(["title\n{address}\n"]).text().ends_with("  {shown}\n")
}

// A plain model, which ranks every address. `block_rows` says how many rows each block has.
fn ranking(rows: [Text], block_rows: [Int], has_header: Bool) -> List<Address> {
  layout = Layout.detect(rows.join(""))
  var addresses = List<Address>(), line = 1
  for count in block_rows {
    texts = rows[addresses.size..][..count]
    cell_costs = block.encode(Sheet.read(texts.join(""), layout, 1 << 30)).cell_costs
    for row, text in texts {
      costs = cell_costs.map(by_row => Int(by_row[row]))
      field = costs.find_where(cost => cost == costs.max()) else panic("no fields")
      addresses.push(Address {
        cost: costs.sum(),
        line,
        largest_charge: :field(field),
        text: text.trim_end(),
      })

      line += text.lines().size
    }
  }

  expect addresses.size == rows.size
  addresses[Int(has_header)..].sorted_by(address => (-address.cost, address.line))
}

test "the list is the top of a ranking of every address" (seed: Int, top: u8, has_header: Bool) {
  var rng = random.new(seed), blocks = List<List<Text>>()
  column_count = rng.between(1, 4)
  for _ in 0..rng.between(2, 5) {
    // A block that's repeated makes ties.
    drawn = drawn_rows(edit rng, rng.between(1, 40), column_count)
    blocks.push(if rng.chance(0.3) { blocks.last() else drawn } else { drawn })
  }

  rows = blocks.flat_map(each => each)
  layout = Layout.detect(rows.join(""))
  var report = Report.new(layout.field_names([]), has_header, top, 0)
  for text in blocks.map(each => each.join("")) {
    sheet = Sheet.read(text, layout, 1 << 30)
    report.add(sheet, block.encode(sheet), 1)
  }

  expect report.costliest.addresses
    == ranking(rows, blocks.map(each => each.size), has_header).first_items(top)
}

fn rows_in_frames(archive: [u8]) -> List<Int> {
  var counts = List<Int>(), rest = archive[5..]
  while frame.Header.read(rest) is some(header) {
    counts.push(header.shape.row_count)
    rest = rest[frame.header_size + header.payload_size..]
  }

  counts
}

test "compress prints that ranking, for a list of three blocks" with scenarios {
  set_time_limit(120s)
  has_header = each(true, false)
  var rng = random.new(Int(has_header))
  rows = drawn_rows(edit rng, 55_000, 3)
  list = rows.join("")
  names = Layout.detect(list).field_names(if has_header { list[..] } else { "" })
  with_tool(() => {
    write_file("in", list)
    flag = if has_header { "" } else { "--no-header" }
    printed = run_command("compress in -o out -m 32M --top 1000 {flag}").stdout
    block_rows = rows_in_frames(bytes_of("out"))
    expect block_rows.size == 3

    ranked = ranking(rows, block_rows, has_header)
    for rank, line in printed.lines().last_items(1000) {
      address = ranked[rank]
      :field(field) = address.largest_charge else panic("there is no base")
      bits = (F64(address.cost) / 100.0).to_fixed(1)
      expect line.words()
        .list()
        .join(" ")
        .starts_with("{bits} {address.line} {names[field]} {address.text.cut('\n').0}")
    }
  })
}
