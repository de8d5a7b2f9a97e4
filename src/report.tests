import ./helpers { sheet_of }
import ./layout { Layout }

// Each of the texts is one block.
fn report_on(texts: [Text], top: TopCount = 3) -> Report {
  names = Layout.detect(texts[0]).field_names(texts[0])
  var report = Report.new(names, true, top, 0)
  for text in texts {
    sheet = sheet_of(text)
    report.add(sheet, block.encode(sheet), 1)
  }

  report
}

const usual = "YO1,York\nHU1,Hull\nYO1,York\nLS1,Leeds\nHU1,Hull\n".repeat(20)

test "an unusual town is the costliest address, and its line is counted across blocks" {
  first = "postcode,\"post\ntown\"\n{usual}"
  report = report_on([first, "{usual}YO1,Eboracum upon Ouse\n{usual}"])
  top = report.costliest.addresses[0]
  expect top.line == 203 and top.text == "YO1,Eboracum upon Ouse" and top.costliest_field == 1
  expect report.text().starts_with("302 rows in 2 blocks: ")
}

test "a misspelled town outranks the first address of a common one" {
  report = report_on(["postcode,town\n{usual}YO1,Yrok\n{usual}"])
  expect report.costliest.addresses[0].text == "YO1,Yrok"
}

test saving {
  200, 50  => "75%"
  200, 199 => "<1%"
  200, 200 => "."
  200, 300 => "."
}

test "each field has a line of predictions, which add up over the blocks" {
  once = report_on(["postcode,town\n{usual}"])
  twice = report_on(["postcode,town\n{usual}", "postcode,town\n{usual}"])
  expect twice.sizes == once.sizes.map(sizes => sizes.map(size => 2 * size))
  expect once.prediction_text() == twice.prediction_text()
}

test "the header isn't an address" {
  report = report_on(["a very long and costly title,b\n1,2\n"])
  expect report.costliest.addresses.map(address => address.line) == [2]
}

test "fields are named by the header, or else by their columns" {
  text = "\u{feff}\"name\";; address \r\nAnn;1;12 Mill Lane\r\nBo;2;14 Mill Lane\r\n"
  expect Layout.detect(text).field_names(text)
    == ["name", "column 2", "address (number)", "address (street)"]

  german = "Straße\nMühlweg 12\nRing 3\n"
  expect Layout.detect(german).field_names(german) == ["Straße (street)", "Straße (number)"]
}

test "a list can't send control codes to the terminal, or flood it" {
  text = report_on(["a\u{1b}[2J,b\n\u{1b}[2J,{"é".repeat(500)}\n"]).text()
  expect not text.contains("\u{1b}") and text.contains("é…") and text.size < 500
}
