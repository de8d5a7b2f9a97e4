// The whole command, on lists as other programs export them.
import server/scenarios { CommandResult, run_command, write_file }
import ./main

fn with_tool(scene: fn()) { scenarios.run(main.main, autostart: false, scene) }

const mac_report = """
  3 rows in 1 block: 29 bytes to 60 (206.9%)

  field  parent  by      rows  bytes alone  bytes
  name   -       values     3           20     20
  town   -       values     3           23     23

  Costliest addresses
  bits  line  mostly  address
  89.4     2  town    Ann,Leeds
  79.5     3  town    Bob,York

  """

test "carriage returns may end the rows" with scenarios {
  with_tool(() => {
    list = "name,town\rAnn,Leeds\rBob,York\r"
    write_file("mac.csv", list)
    expect run_command("compress mac.csv -o mac.mpk") == CommandResult { stdout: mac_report }
  })
}

const quoted_mac_report = """
  5 rows in 1 block: 98 bytes to 129 (131.6%)

  field  parent  by      rows  bytes alone  bytes
  name   -       values     5           23     23
  house  -       values     5           57     57
  town   -       values     5           25     25

  Costliest addresses
   bits  line  mostly  address
  262.5     2  house   Ann,"The Barn\u{fffd}High Farm",Leeds
  233.0     3  house   Bob,"Rose Cottage\u{fffd}Back Lane",York
   40.8     5  town    Cy,,York
   38.0     6  town    Cy,,York

  """

test "they count as lines inside quotes, and a line feed is then an ordinary byte" with scenarios {
  with_tool(() => {
    list = "name,house,town\rAnn,\"The Barn\nHigh Farm\",Leeds\r"
      + "Bob,\"Rose Cottage\rBack Lane\",York\rCy,,York\rCy,,York"
    write_file("mac.csv", list)
    expect run_command("compress mac.csv -o mac.mpk") == CommandResult { stdout: quoted_mac_report }
    expect run_command("decompress mac.mpk") == CommandResult { stdout: list }
  })
}

const tie_report = """
  3 rows in 1 block: 30 bytes to 61 (203.3%)

  field  parent  by      rows  bytes alone  bytes
  name   -       values     3           20     20
  town   -       values     3           26     26

  Costliest addresses
   bits  line  mostly  address
  104.9     2  town    Ann,Le\u{fffd}eds
   84.8     3  town    Bob,Yo\u{fffd}rk

  """

test "line feeds end the rows if there are as many of them" with scenarios {
  with_tool(() => {
    list = "name,town\nAnn,Le\reds\nBob,Yo\rrk"
    write_file("tie.csv", list)
    expect run_command("compress tie.csv -o tie.mpk") == CommandResult { stdout: tie_report }
  })
}

const dos_report = """
  3 rows in 1 block: 33 bytes to 64 (193.9%)

  field  parent  by      rows  bytes alone  bytes
  name   -       values     3           20     20
  town   -       values     3           26     26

  Costliest addresses
   bits  line  mostly  address
  104.0     2  town    Ann,Le\u{fffd}eds
   83.4     3  town    Bob,York

  """

test "a carriage return before a line feed isn't counted" with scenarios {
  with_tool(() => {
    list = "name,town\r\nAnn,Le\reds\r\nBob,York\r\n"
    write_file("dos.csv", list)
    expect run_command("compress dos.csv -o dos.mpk") == CommandResult { stdout: dos_report }
  })
}
