// The whole command, on lists as other programs export them.
import random
import server/scenarios { CommandResult, read_file_bytes, run_command, write_file }
import ./commands { with_tool }
import ./helpers { drawn_rows }

const mac_report = """
  3 rows in 1 block: 29 bytes to 60 (206.9%)

  field  parent  by      rows  bytes alone  bytes
  name   -       values     3           20     20
  town   -       values     3           23     23

  Costliest addresses
  bits  line  mostly  address
  89.4     2  town    Ann,Leeds
  79.5     3  town    Bob,York

  """

test "carriage returns may end the rows" with scenarios {
  with_tool(() => {
    list = "name,town\rAnn,Leeds\rBob,York\r"
    write_file("mac.csv", list)
    expect run_command("compress mac.csv -o mac.mpk") == CommandResult { stdout: mac_report }
  })
}

const quoted_mac_report = """
  5 rows in 1 block: 98 bytes to 129 (131.6%)

  field  parent  by      rows  bytes alone  bytes
  name   -       values     5           23     23
  house  -       values     5           57     57
  town   -       values     5           25     25

  Costliest addresses
   bits  line  mostly  address
  262.5     2  house   Ann,"The Barn\u{fffd}High Farm",Leeds
  233.0     3  house   Bob,"Rose Cottage\u{fffd}Back Lane",York
   40.8     5  town    Cy,,York
   38.0     6  town    Cy,,York

  """

test "they count as lines inside quotes, and a line feed is then an ordinary byte" with scenarios {
  with_tool(() => {
    list = "name,house,town\rAnn,\"The Barn\nHigh Farm\",Leeds\r"
      + "Bob,\"Rose Cottage\rBack Lane\",York\rCy,,York\rCy,,York"
    write_file("mac.csv", list)
    expect run_command("compress mac.csv -o mac.mpk") == CommandResult { stdout: quoted_mac_report }
    expect run_command("decompress mac.mpk") == CommandResult { stdout: list }
  })
}

const tie_report = """
  3 rows in 1 block: 30 bytes to 61 (203.3%)

  field  parent  by      rows  bytes alone  bytes
  name   -       values     3           20     20
  town   -       values     3           26     26

  Costliest addresses
   bits  line  mostly  address
  104.9     2  town    Ann,Le\u{fffd}eds
   84.8     3  town    Bob,Yo\u{fffd}rk

  """

test "line feeds end the rows if there are as many of them" with scenarios {
  with_tool(() => {
    list = "name,town\nAnn,Le\reds\nBob,Yo\rrk"
    write_file("tie.csv", list)
    expect run_command("compress tie.csv -o tie.mpk") == CommandResult { stdout: tie_report }
  })
}

const dos_report = """
  3 rows in 1 block: 33 bytes to 64 (193.9%)

  field  parent  by      rows  bytes alone  bytes
  name   -       values     3           20     20
  town   -       values     3           26     26

  Costliest addresses
   bits  line  mostly  address
  104.0     2  town    Ann,Le\u{fffd}eds
   83.4     3  town    Bob,York

  """

test "a carriage return before a line feed isn't counted" with scenarios {
  with_tool(() => {
    list = "name,town\r\nAnn,Le\reds\r\nBob,York\r\n"
    write_file("dos.csv", list)
    expect run_command("compress dos.csv -o dos.mpk") == CommandResult { stdout: dos_report }
  })
}

test "each address is listed at its line, whatever ends the lines" (seed: Int) with scenarios {
  var rng = random.new(seed), lines = List<Int>(), line = 1
  rows = drawn_rows(edit rng, rng.between(1, 30), 3)
  for row in rows {
    lines.push(line)
    line += row.count("\n")
  }

  list = rows.join("").replace("\n", each("\n", "\r\n", "\r"))
  with_tool(() => {
    write_file("in", list)
    printed = run_command("analyze in --no-header --top 30").stdout.lines().last_items(rows.size)
    expect printed.filter_map(address => address.words().get(1)?.to_int()).sorted() == lines
  })
}

// The list is `padding` bytes of a row, and then `rest`.
fn rows_found(padding: Int, rest: Str) -> Int? {
  write_file("in", "x".repeat(padding) + rest)
  run_command("analyze in").stdout.cut_text("\n\n").1?.words().first()?.to_int()
}

test "only the first 64 KiB decide, and the choice then holds throughout" with scenarios {
  set_time_limit(120s)
  with_tool(() => {
    expect rows_found(65_535, "\ra\rb\nc\nd\ne") == 3  // The first return is the last to count.
    expect rows_found(65_536, "\ra\rb\rc\rd") == 2     // Here none does, and a long row goes on.
    expect rows_found(65_535, "\r\na\rb\rc\r") == 3    // Its line feed is just outside.
    expect rows_found(65_534, "\n\ra\rb\rc") == 2      // It's a tie.
  })
}

const tabs_report = """
  What each field costs alone, and how much of that each parent saves
     field  bits a row  1  2  3
  1  name        53.33  .  .  .
  2  flat        45.33  .  .  .
  3  town        64.00  .  .  .

  3 rows in 1 block: 39 bytes to 70 (179.5%)

  field  parent  by      rows  bytes alone  bytes
  name   -       values     3           20     20
  flat   -       values     3           17     17
  town   -       values     3           24     24

  Costliest addresses
   bits  line  mostly  address
  117.8     3  town    B\u{fffd}b→Top→York
  105.0     2  town    Ann→→Leeds

  """

test "a tab in a listed address is shown as an arrow" with scenarios {
  with_tool(() => {
    list = "name\tflat\ttown\nAnn\t\tLeeds\nB\u{1b}b\tTop\tYork\n"
    write_file("tabs.txt", list)
    expect run_command("analyze tabs.txt") == CommandResult { stdout: tabs_report }
  })
}

const mac_tabs_report = """
  2 rows in 1 block: 19 bytes to 50 (263.2%)

  field     parent  by      rows  bytes alone  bytes
  column 1  -       values     2           15     15
  column 2  -       values     2           18     18

  Costliest addresses
  bits  line  mostly    address
  96.4     1  column 2  Ann→Leeds
  81.5     2  column 2  Bob→York

  """

test "a list may have both tabs and carriage returns" with scenarios {
  with_tool(() => {
    list = "Ann\tLeeds\rBob\tYork\r"
    write_file("both.txt", list)
    expect run_command("compress both.txt -o both.mpk --no-header")
      == CommandResult { stdout: mac_tabs_report }
  })
}

const semicolons_report = """
  What each field costs alone, and how much of that each parent saves
     field  bits a row  1  2
  1  Name        53.33  .  .
  2  Ort         88.00  .  .

  3 rows in 1 block: 39 bytes to 70 (179.5%)

  field  parent  by      rows  bytes alone  bytes
  Name   -       values     3           20     20
  Ort    -       values     3           33     33

  Costliest addresses
   bits  line  mostly  address
  134.8     2  Ort     Ann;Bonn, Beuel
  115.3     3  Ort     Bob;Kiel, Wik

  """

test "a comma in each address doesn't outvote the first row's semicolon" with scenarios {
  with_tool(() => {
    list = "Name;Ort\nAnn;Bonn, Beuel\nBob;Kiel, Wik\n"
    write_file("de.csv", list)
    expect run_command("analyze de.csv") == CommandResult { stdout: semicolons_report }
  })
}

const bars_report = """
  3 rows in 1 block: 47 bytes to 78 (166.0%)

  field     parent  by      rows  bytes alone  bytes
  column 1  -       values     3           35     35
  column 2  -       values     3           24     24

  """

test "nor do commas outvote bars, with no header" with scenarios {
  with_tool(() => {
    list = "Ann|Leeds\nHart, Bob, Dr|York\nDunn, Cy, Mr|Hull\n"
    write_file("bars.txt", list)
    expect run_command("compress bars.txt -o bars.mpk --no-header --top 0")
      == CommandResult { stdout: bars_report }
  })
}

const quoted_title_report = """
  4 rows in 1 block: 184 bytes to 215 (116.8%)

  field        parent  by      rows  bytes alone  bytes
  name, title  -       values     4           46     46
  address      -       values     4           98     98
  postcode     -       values     4           42     42

  """

test "nor tabs, although the first row has a comma in quotes" with scenarios {
  with_tool(() => {
    list = "\"name, title\"\taddress\tpostcode\r\n"
      + "Ann Lee\tThe Barn, High Farm, Otley, Leeds\tLS21 3AB\r\n"
      + "Hart, Bob\tRose Cottage, Back Lane, York\tYO1 7HH\r\n"
      + "Cy Dunn\tThe Mill, Quay Side, Old Town, Hull\tHU1 1UU"
    write_file("tabs.txt", list)
    expect run_command("compress tabs.txt -o job.mpk --top 0")
      == CommandResult { stdout: quoted_title_report }
    expect run_command("decompress job.mpk") == CommandResult { stdout: list }
  })
}

const title_line_report = """
  4 rows in 1 block: 61 bytes to 92 (150.8%)

  field             parent  by      rows  bytes alone  bytes
  Job 4502, spring  -       values     4           40     40
  column 2          -       values     4           24     24
  column 3          -       values     4           18     18

  """

test "a first row that only half of the rows agree with doesn't decide" with scenarios {
  with_tool(() => {
    list = "Job 4502, spring\nLee, Ann\tLeeds\tLS1\nBob\tYork\tYO1\nCy\tHull\tHU1\n"
    write_file("half.txt", list)
    expect run_command("compress half.txt -o half.mpk --top 0")
      == CommandResult { stdout: title_line_report }
  })
}

const firms_report = """
  21 rows in 1 block: 232 bytes to 196 (84.5%)

  field    parent  by      rows  bytes alone  bytes
  name     -       values    21           75     75
  town     -       values    21           29     29
  company  town    values    21           29     28
  phone    town    values    21           26     25

  Costliest addresses
   bits  line  mostly   address
  230.2    12  company  Una,Leeds,Acme Print,0113 496000

  """

test "last columns that one row fills are reported" with scenarios {
  with_tool(() => {
    list = "name,town,company,phone\nAnn,Leeds\nBob,Leeds\nCy,Leeds\nDi,Leeds\nEd,Leeds\n"
      + "Flo,Leeds\nGil,Leeds\nHal,Leeds\nIvy,Leeds\nJo,Leeds\n"
      + "Una,Leeds,Acme Print,0113 496000\nKit,York\nLee,York\nMo,York\nNed,York\nOz,York\n"
      + "Pam,York\nRaj,York\nSue,York\nTom,York\n"
    write_file("firms.csv", list)
    expect run_command("compress firms.csv -o firms.mpk --top 1")
      == CommandResult { stdout: firms_report }
  })
}

const german_report = """
  What each field costs alone, and how much of that each parent saves
     field                                    bits a row    1  2    3    4
  1  Straße und Hausnummer des Empf (street)       11.28    .  .  17%  17%
  2  Straße und Hausnummer des Empf (number)        8.92  72%  .  72%  72%
  3  Ort (number)                                   4.85  45%  .    .  45%
  4  Ort (street)                                   5.90  33%  .  33%    .

  61 rows in 1 block: 1,484 bytes to 194 (13.1%)

  field                                    parent                                   by      rows  bytes alone  bytes
  Straße und Hausnummer des Empf (street)  Ort (street)                             values    61           86     71
  Straße und Hausnummer des Empf (number)  Ort (street)                             steps     61           68     19
  Ort (number)                             Straße und Hausnummer des Empf (street)  steps     61           37     20
  Ort (street)                             -                                        values    61           45     45

  Costliest addresses
  bits  line  mostly        address
  45.1     3  Ort (number)  Lindenallee 43;99423 Weimar

  """

// Three streets, each walked in twos, and mixed in the order of these initials.
fn german_list() -> Text {
  streets = [("Mühlweg", "53225 Bonn"), ("Lindenallee", "99423 Weimar"), ("Am Ring", "24106 Kiel")]
  var list = "Straße und Hausnummer des Empfängers;Ort\n", numbers = [3, 43, 22]
  for initial in "MLMAMAAALAMMAMAALMLAALMLMAMMMLLMALMALMLMAALMAMLMAAMALLMMLLAM".bytes {
    at = "MLA".find(initial) else panic("no such street")
    list.add("{streets[at].0} {numbers[at]};{streets[at].1}\n")
    numbers[at] += 2
  }

  list
}

test "a number may come after its street or before its town, under a long title" with scenarios {
  with_tool(() => {
    write_file("de.csv", german_list())
    expect run_command("analyze de.csv --top 1") == CommandResult { stdout: german_report }
  })
}

const utf16_warning = "mailpack: this list looks like UTF-16; as UTF-8 it would give a readable "
  + "report and a smaller archive\n"

const utf16_report = """
  2 rows in 1 block: 12 bytes to 43 (358.3%)

  field  parent  by      rows  bytes alone  bytes
  ??a?   -       values     2           13     13
  ?b???  -       values     2           13     13

  Costliest addresses
  bits  line  mostly  address
  21.6     2  ??a?    ?

  """.replace("?", "\u{fffd}")

test "a UTF-16 list's garbled report comes with the reason" with scenarios {
  with_tool(() => {
    write_file("in", [0xff, 0xfe, 'a', 0, ',', 0, 'b', 0, '\r', 0, '\n', 0])
    expect run_command("compress in -o out")
      == CommandResult { stdout: utf16_report, stderr: utf16_warning }
  })
}

test "just a list that begins with a UTF-16 mark is warned of, and it comes back" with scenarios {
  set_time_limit(120s)
  with_tool(() => {
    bytes: [u8; 3] = [0xff, 0xfe, 'a']
    list = concat([[each(bytes), each(bytes), each(bytes)]])[..each(0..=3)]
    is_marked = list.be16(0) is some(0xfffe | 0xfeff)
    write_file("in", list)
    outcome = run_command(each("analyze in", "compress in -o out"))
    expect outcome.exit_code == 0 and outcome.stderr == if is_marked { utf16_warning } else { "" }
    if read_file_bytes("out") is not none {
      expect run_command("decompress out -o back") == CommandResult {}
      expect read_file_bytes("back") == list
    }
  })
}
