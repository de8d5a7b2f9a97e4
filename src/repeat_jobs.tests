// The whole command, on lists that are packed against a base.
import crc
import sim
import server/scenarios { check_all_or_nothing, main_host }
import server/scenarios { CommandResult, read_file, read_file_bytes, run_command, write_file }
import ./commands { bytes_of, file_operations_of, refusal, run_quietly, with_tool }
import ./helpers { addresses, damaged_copies, job_list, with_surname }

const jan = "seq,name,address,town,postcode\r\n"
  + "001,Ann Lee,2 Mill Lane,Leeds,LS1 4AB\r\n"
  + "002,Bob Hart,4 Mill Lane,Leeds,LS1 4AB\r\n"
  + "003,Cy Dunn,6 Mill Lane,Leeds,LS1 4AB\r\n"
  + "004,Di Shaw,8 Mill Lane,Leeds,LS1 4AB\r\n"
  + "005,Ed Cole,1 Bar Walk,York,YO1 7HH\r\n"
  + "006,Flo Nash,3 Bar Walk,York,YO1 7HH\r\n"

const feb = "seq,name,address,town,postcode\r\n"
  + "001,Ann Lee,2 Mill Lane,Leeds,LS1 4AB\r\n"
  + "002,Cy Dunn ,6 Mill Lane,LEEDS,LS1 4AB\r\n"
  + "003,Di Shaw,8 Mill Lane,Leeds,LS1 4AB\r\n"
  + "004,Di Shaw,8 Mill Lane,Leeds,LS1 4AB\r\n"
  + "005,\"Roe, Gus\",10 Mill Lane,,LS1 4AB\r\n"
  + "006,Flo Nash,3 Bar Walk,York,YO1 7HH\r\n"
  + "007,Ed Cole,1 Bar Walk,York,YO1 7HH"

// February has been packed against January.
fn with_jobs(scene: fn()) {
  with_tool([("jan.csv", jan), ("feb.csv", feb)], () => {
    run_quietly("compress jan.csv -o jan.mpk --quiet")
    run_quietly("compress feb.csv -o feb.mpk --base jan.mpk --quiet")
    scene()
  })
}

const commands_with_base: List<Text> = ["compress feb.csv", "analyze feb.csv", "decompress feb.mpk"]

test "a list comes back with its base" with scenarios {
  with_jobs(() => {
    expect run_command("decompress feb.mpk --base jan.mpk") == CommandResult { stdout: feb }
    run_quietly("decompress feb.mpk --base jan.mpk -o back")
    expect read_file("back") == feb
  })
}

test "either list may be empty, or have nothing in common with the other" with scenarios {
  with_jobs(() => {
    list = each("", "\n", feb, "a;b\rc;d\r")
    write_file("list", list)
    write_file("base", each("", jan, "x\ty\n"))
    run_quietly("compress base -o base.mpk --quiet")
    run_quietly("compress list -o list.mpk --base base.mpk --quiet")
    expect run_command("decompress list.mpk --base base.mpk") == CommandResult { stdout: list }
  })
}

test "a base that's missing or holds another list is refused, by the name that it had"
    with scenarios {
  with_jobs(() => {
    write_file("old/last job.mpk", bytes_of("jan.mpk"))
    run_quietly("compress feb.csv -o other.mpk --base './old/last job.mpk' --quiet")
    expect refusal("decompress other.mpk")
      == "the archive needs its base, which was named last job.mpk"
    expect refusal("decompress feb.mpk") == "the archive needs its base, which was named jan.mpk"

    write_file("near.csv", each(jan.replace("Hart", "Hurt"), jan + "\n", jan.trim_end(), ""))
    run_quietly("compress near.csv -o near.mpk --quiet")
    expect refusal("decompress feb.mpk --base near.mpk")
      == "this isn't the archive's base, which was named jan.mpk"
  })
}

test "a list with the same size and CRC-32 isn't taken for the base" with scenarios {
  with_jobs(() => {
    // Adding the CRC's own polynomial leaves it as it was.
    var twin = copy jan.bytes
    for at, byte in [u8(0x41), 0x06, 0x71, 0xdb, 0x01] { twin[75 + at] ^= byte }
    expect crc.crc32(0, twin) == crc.crc32(0, jan)
    write_file("twin.csv", twin)
    run_quietly("compress twin.csv -o twin.mpk --quiet")
    expect refusal("decompress feb.mpk --base twin.mpk")
      .starts_with("this isn't the archive's base")
  })
}

test "a base has to be a whole archive that stands alone, in a regular file" with scenarios {
  with_jobs(() => {
    command = each(commands_with_base)
    good = bytes_of("jan.mpk")
    write_file("cut", good[..good.size - 1])
    write_file("long", good + [0])
    write_file("later", concat(["MLDC9", good[5..]]))
    write_file("folder/jan.mpk/file", "")  // So decompress finds a folder in it too.
    expect refusal("{command} --base feb.mpk") == "a base has to stand alone"
    expect refusal("{command} --base jan.csv") == "the base isn't a mailpack archive"
    expect refusal("{command} --base cut") == "the base is incomplete"
    expect refusal("{command} --base long") == "the base is damaged, at or after byte {good.size}"
    expect refusal("{command} --base later") == "the base is in another version's format"
    expect refusal("{command} --base gone", 3) == "\"gone\": no such file or folder"
    expect refusal("{command} --base folder", 2) == "--base has to be a regular file (see --help)"
  })
}

test "the base isn't read for an archive that stands alone" with scenarios {
  with_jobs(() => {
    base = each("gone", "feb.csv", "feb.mpk", ".")
    expect run_command("decompress jan.mpk --base {base}") == CommandResult { stdout: jan }
  })
}

test "-o can't be the base, even one that isn't read" with scenarios {
  with_jobs(() => {
    write_file("alone.mpk", bytes_of("jan.mpk"))
    command = each("compress feb.csv", "decompress feb.mpk", "decompress alone.mpk")
    outcome = run_command("{command} -o jan.mpk --base ./jan.mpk")
    expect outcome.exit_code == 2 and outcome.stderr.contains("--out is the same file as the base")
    expect bytes_of("jan.mpk") == bytes_of("alone.mpk")
  })
}

test "an archive that's damaged or cut short anywhere is refused, with its base" with scenarios {
  set_time_limit(120s)
  with_jobs(() => {
    for damaged in damaged_copies(bytes_of("feb.mpk")) {
      write_file("bad", damaged)
      outcome = run_command("decompress bad --base jan.mpk")
      expect outcome.exit_code == 1 and outcome.stdout == "" and not outcome.stderr.contains("base")
    }
  })
}

const feb_report = """
  8 rows in 1 block: 300 bytes to 236 (78.7%)
  7 rows matched in jan.mpk

  field             parent  base  by      rows  bytes alone  bytes
  seq               -       yes   steps      8           17     14
  name              -       yes   values     8           64     29
  address (number)  -       yes   steps      8           14     11
  address (street)  -       yes   values     8           35     17
  town              -       yes   values     8           32     16
  postcode          -       yes   values     8           38     25
  (match)           -       -     -          8            -      6

  Costliest addresses
   bits  line  mostly    address
  315.4     6  name      005,"Roe, Gus",10 Mill Lane,,LS1 4AB
  166.2     3  name      002,Cy Dunn ,6 Mill Lane,LEEDS,LS1 4AB
   95.3     8  postcode  007,Ed Cole,1 Bar Walk,York,YO1 7HH

  """

test "the report counts the matched rows, and shows which fields draw on the base" with scenarios {
  with_jobs(() => {
    expect run_command("compress feb.csv -o out --base ./jan.mpk --top 3")
      == CommandResult { stdout: feb_report }
    expect feb_report.contains(" to {bytes_of("out").size} ")
    expect run_command("analyze feb.csv --base jan.mpk --top 3").stdout
      == run_command("analyze feb.csv").stdout.cut_text("\n\n").0 + "\n\n" + feb_report

    write_file("empty", "")
    expect run_command("analyze empty --base jan.mpk").stdout.lines()[1..]
      == ["0 rows matched in jan.mpk"]
  })
}

test "addresses are ranked by what they cost against the base" with scenarios {
  with_jobs(() => {
    var base = addresses(600)
    base[50] = with_surname(base[50], "Featherstonehaugh-Cholmondeley")
    rows = base[..100] + [with_surname(base[100], "Quixote")] + base[101..200] + base[400..]
    write_file("base.csv", job_list(4501, base))
    write_file("list.csv", job_list(4502, rows))
    run_quietly("compress base.csv -o base.mpk --quiet")
    expect run_command("analyze list.csv --top 1").stdout.contains("Featherstonehaugh")

    report = run_command("analyze list.csv --base base.mpk --no-header --top 400").stdout
    ranked = report.lines().last_items(400).map(line => line.words().list()[1..].join(" "))
    expect report.contains("\n400 rows matched in base.mpk\n")
    expect ranked[0].starts_with("101 column 4 ")
    expect ranked[..10].any(address => address.starts_with("201 (match) "))
    expect not ranked[..10].any(address => address.starts_with("51 "))
  })
}

test "a base's name can't send control codes to the terminal" with scenarios {
  with_jobs(() => {
    write_file("a\u{1b}[2J\nb", bytes_of("jan.mpk"))
    report = run_command("compress feb.csv -o odd.mpk --base 'a\u{1b}[2J\nb'").stdout
    expect report.lines()[1].ends_with(" matched in a\u{fffd}[2J\u{fffd}b")
    expect refusal("decompress odd.mpk").ends_with(`named a\x1b[2J\x0ab`)
  })
}

type Change = rewritten | cut_short | removed | replaced

fn change_base(change: Change, other: [u8]) {
  main_host().edit_disk(disk => {
    if change is :removed | :replaced { _ = disk.files.swap_remove("jan.mpk") }
    if change is :cut_short { disk.files["jan.mpk"].truncate(40) }
    if change is :rewritten { disk.files["jan.mpk"] = other }
  })

  if change is :replaced { write_file("jan.mpk", other) }
}

test "from when a base is opened until the output is whole, any change gives 3" with scenarios {
  set_time_limit(120s)
  with_jobs(() => {
    (command, whole) = each(
      ("compress feb.csv --base jan.mpk", bytes_of("feb.mpk")),
      ("decompress feb.mpk --base jan.mpk", copy feb.bytes),
      ("decompress feb.mpk --base .", copy feb.bytes),
    )
    change = each(Change.all)
    write_file("near.csv", jan.replace("Hart", "Hurtle"))
    run_quietly("compress near.csv -o near.mpk --quiet")
    (original, other) = (bytes_of("jan.mpk"), bytes_of("near.mpk"))
    write_file("out", "as it was")
    var outcomes = ""
    for operation in 1..=file_operations_of("{command} -o out") + 1 {
      write_file("jan.mpk", original)
      write_file("out", "as it was")
      (outcome, made) = sim.pause_at_file_operation(
        operation,
        1m,
        () => run_command("{command} -o out"),
        _ => change_base(change, other),
      )

      if outcome.exit_code != 0 { expect read_file("out") == "as it was" }
      outcomes.add(
        if made is none {
          "."
        } else if bytes_of("out") == whole {
          "w"
        } else {
          "{outcome.exit_code}"
        }
      )
    }

    // Before it's opened, it's just another base. At the end, the output only has to be put in
    // place.
    unopened = match change {
      :removed => if command.ends_with("--base .") { "1" } else { "" }
      :cut_short => "1"
      else => if command.starts_with("compress") { "0" } else { "1" }
    }

    var stages = copy outcomes.bytes
    stages.dedup()
    expect stages == "{unopened}3w.".bytes and outcomes.count("w") < 10
  })
}

test "whatever fails, the output is old or new, and the base is as it was" with scenarios {
  set_time_limit(120s)
  with_jobs(() => {
    command = each(
      "compress feb.csv --base jan.mpk",
      "decompress feb.mpk --base jan.mpk",
      "decompress feb.mpk --base .",
    )
    check_all_or_nothing("{command} -o jan.csv")
  })
}
