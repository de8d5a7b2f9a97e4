// The whole command, on archives whose base is looked for in a folder.
import server/scenarios { CommandResult, main_host, read_file, read_file_bytes }
import server/scenarios { run_command, write_file }
import ./commands { bytes_of, refusal, run_quietly, with_tool }
import ./helpers { damaged_copies }
import ./reference { Reference }

const jan = """
  seq,name,address,town,postcode
  01,Gil Ames,1 Kiln Row,Bath,BA1 2QP
  02,Hal Boyd,3 Kiln Row,Bath,BA1 2QP
  03,Ivy Carr,5 Kiln Row,Bath,BA1 2QP
  04,Jo Dale,2 Quay Side,Hull,HU1 1UU

  """

const feb = """
  seq,name,address,town,postcode
  01,Gil Ames,1 Kiln Row,Bath,BA1 2QP
  02,Ivy Carr-Fox,5 Kiln Row,BATH,BA1 2QP
  03,Jo Dale,2 Quay Side,Hull,HU1 1UU
  04,Kit Eyre,4 Quay Side,,HU1 1UU
  """

const needs_jan = "the archive needs its base, which was named jan.mpk"

// February has been packed against store/jan.mpk. other/jan.mpk has a list that's nearly the same.
fn with_store(scene: fn()) {
  with_tool(() => {
    write_file("store/jan.csv", jan)
    write_file("other/jan.csv", jan.replace("Boyd", "Bond"))
    write_file("feb.csv", feb)
    run_quietly("compress store/jan.csv -o store/jan.mpk --quiet")
    run_quietly("compress other/jan.csv -o other/jan.mpk --quiet")
    run_quietly("compress feb.csv -o feb.mpk --base store/jan.mpk --quiet")
    scene()
  })
}

test "a base is found in a folder, however that's written" with scenarios {
  with_store(() => {
    write_file("store/feb.mpk", bytes_of("feb.mpk"))
    arguments = "{each("feb.mpk", "store/feb.mpk")} --base {each("store", "store/", "./store/.")}"
    expect run_command("decompress {arguments}") == CommandResult { stdout: feb }
    run_quietly("decompress {arguments} -o store/feb.csv")
    expect read_file("store/feb.csv") == feb
  })
}

test "a base is found in . by whatever name it had" with scenarios {
  with_store(() => {
    name = each("jan.mpk", " last job ", "..jan", "-", "Zürich*", `a\b`, "a\nb", "x".repeat(255))
    write_file(name, bytes_of("store/jan.mpk"))
    run_quietly("compress feb.csv -o odd.mpk --base './{name}' --quiet")
    expect run_command("decompress odd.mpk --base .") == CommandResult { stdout: feb }
  })
}

test "no other name or subfolder is tried, and nothing at all without --base" with scenarios {
  with_store(() => {
    for name in ["old/renamed.mpk", "old/jan.mpk.bak", "old/deeper/jan.mpk"] {
      write_file(name, bytes_of("store/jan.mpk"))
    }

    expect refusal("decompress feb.mpk --base .") == needs_jan
    write_file("jan.mpk", bytes_of("store/jan.mpk"))
    expect refusal("decompress feb.mpk --base old") == needs_jan
    expect refusal("decompress feb.mpk") == needs_jan

    // The output isn't even begun.
    expect run_command("decompress feb.mpk --base old -o {each("gone/out", "old/jan.mpk")}")
      == CommandResult { exit_code: 1, stderr: "mailpack: {needs_jan}\n" }
    expect read_file("old/jan.mpk") is none
  })
}

// Returns feb.mpk as it would be if it had recorded `name`.
fn forged(name: Str) -> List<u8> {
  good = bytes_of("feb.mpk")
  end = 5 + reference.record_size(good[5..])
  recorded = Reference.read(good[5..end]) else panic("feb.mpk has no reference")
  concat([good[..5], Reference { ..recorded, name }.record(), good[end..]])
}

test "a forged name can't lead anywhere but to a file that's directly in the folder"
    with scenarios {
  with_store(() => {
    write_file("other/deeper/jan.mpk", bytes_of("store/jan.mpk"))
    name = each(
      "../store/jan.mpk",
      "deeper/jan.mpk",
      "/jan.mpk",
      "./jan.mpk",
      "",
      ".",
      "..",
      "jan.mpk\0",
      "x".repeat(60_000),
    )
    write_file("forged", forged(name))
    expect refusal("decompress forged --base other") == refusal("decompress forged")
    expect run_command("decompress forged --base store/jan.mpk") == CommandResult { stdout: feb }
  })
}

test "a file that isn't the base is refused as it is when it's named" with scenarios {
  with_store(() => {
    expect refusal("decompress feb.mpk --base other/")
      == "this isn't the archive's base, which was named jan.mpk"

    good = bytes_of("store/jan.mpk")
    (bytes, message) = each(
      (good + [0], "the base is damaged, at or after byte {good.size}"),
      (copy good[..40], "the base is incomplete"),
      (copy jan.bytes, "the base isn't a mailpack archive"),
      (bytes_of("feb.mpk"), "a base has to stand alone"),
    )
    write_file("store/jan.mpk", bytes)
    expect refusal("decompress feb.mpk --base {each("store", "store/jan.mpk")}") == message
  })
}

test "a file that can't be read gives 3, and one that isn't regular gives 2" with scenarios {
  with_store(() => {
    write_file("nested/jan.mpk/jan.mpk", bytes_of("store/jan.mpk"))
    expect refusal("decompress feb.mpk --base nested", 2)
      .starts_with("--base has to be a regular file")
    main_host().edit_disk(disk => { disk.denied = ["store/jan.mpk"] })
    expect refusal("decompress feb.mpk --base store/", 3) == `"store/jan.mpk": access is denied`
  })
}

test "an archive that's damaged or cut short is refused as it is with its base named"
    with scenarios {
  set_time_limit(120s)
  with_store(() => {
    good = bytes_of("feb.mpk")
    for damaged in damaged_copies(good, 5 + reference.record_size(good[5..]) + 1) {
      write_file("bad", damaged)
      expect refusal("decompress bad --base store")
        == refusal("decompress bad --base store/jan.mpk")
    }
  })
}

test "an archive that stands alone is restored whatever the folder holds" with scenarios {
  with_store(() => {
    expect run_command("decompress store/jan.mpk --base {each("other", "store", ".")}")
      == CommandResult { stdout: jan }
    run_quietly("decompress store/jan.mpk --base other -o other/jan.mpk")
    expect read_file("other/jan.mpk") == jan
  })
}

test "-o can't be the base that's found" with scenarios {
  with_store(() => {
    good = bytes_of("store/jan.mpk")
    outcome = run_command("decompress feb.mpk --base store -o ./store/jan.mpk")
    expect outcome.exit_code == 2 and outcome.stderr.contains("--out is the same file as the base")
    expect bytes_of("store/jan.mpk") == good
  })
}

test "only decompress takes a folder, and its help says so" with scenarios {
  with_store(() => {
    outcome = run_command("{each("compress feb.csv -o mar.mpk", "analyze feb.csv")} --base store")
    expect outcome.exit_code == 2 and outcome.stdout == "" and read_file("mar.mpk") is none
    expect outcome.stderr.contains("--base has to be a regular file")
    expect run_command("decompress --help").stdout.contains("--base ARCHIVE|FOLDER")
    expect not run_command("compress --help").stdout.contains("FOLDER")
  })
}

const ripon_jan = """
  name,address,town
  Kay Orme,2 Tan Yard,Ripon
  Len Pace,4 Tan Yard,Ripon
  May Quill,6 Tan Yard,Ripon
  Nat Rudd,1 Fen Drove,Ely
  Ola Shah,3 Fen Drove,Ely


  """

const ripon_feb = """
  name,address,town
  Kay Orme,2 Tan Yard,Ripon
  May Quill,6 Tan Yard,Ripon
  Nat Rudd,1 Fen Drove,Ely
  Ola Shah-Tait,3 Fen Drove,Ely
  Pip Usher,5 Fen Drove,Ely

  """

const ripon_jan_report = """
  7 rows in 1 block: 148 bytes to 167 (112.8%)

  field             parent            by      rows  bytes alone  bytes
  name              -                 values     7           57     57
  address (number)  address (street)  steps      7           13     12
  address (street)  -                 values     7           35     35
  town              -                 values     7           24     24

  Costliest addresses
   bits  line  mostly  address
  146.4     5  name    Nat Rudd,1 Fen Drove,Ely
  130.8     4  name    May Quill,6 Tan Yard,Ripon
  129.5     6  name    Ola Shah,3 Fen Drove,Ely
  125.6     3  name    Len Pace,4 Tan Yard,Ripon
  124.4     2  name    Kay Orme,2 Tan Yard,Ripon
   38.0     7  name

  """

const ripon_feb_report = """
  6 rows in 1 block: 152 bytes to 168 (110.5%)
  6 rows matched in jan.mpk

  field             parent  base  by      rows  bytes alone  bytes
  name              -       yes   values     6           60     33
  address (number)  -       yes   values     6           13      9
  address (street)  -       yes   values     6           34      5
  town              -       yes   values     6           23      5
  (match)           -       -     -          6            -      4

  Costliest addresses
   bits  line  mostly  address
  123.0     5  name    Ola Shah-Tait,3 Fen Drove,Ely
  120.1     6  name    Pip Usher,5 Fen Drove,Ely

  """

test "two jobs are reported, and no slip in restoring them harms a file" with scenarios {
  with_tool([("jan.csv", ripon_jan), ("feb.csv", ripon_feb), ("store/empty.csv", "")], () => {
    expect run_command("compress jan.csv -o store/jan.mpk --top 6")
      == CommandResult { stdout: ripon_jan_report }
    expect run_command("compress feb.csv -o feb.mpk --base store/jan.mpk --top 2")
      == CommandResult { stdout: ripon_feb_report }

    base = bytes_of("store/jan.mpk")
    over_base = run_command("decompress feb.mpk --base store -o store/jan.mpk")
    expect over_base == CommandResult { exit_code: 2, stderr: over_base.stderr }
    expect over_base.stderr.contains("same") and bytes_of("store/jan.mpk") == base

    // The limit is reported, and not that the folder has no base.
    expect refusal("decompress feb.mpk --base . -m 31M", 2).contains("32M")

    expect run_command("compress store/empty.csv -o empty.mpk --base store/jan.mpk")
      == CommandResult { stdout: "0 rows in 1 block: 0 bytes to 102\n0 rows matched in jan.mpk\n" }
    emptied = run_command("decompress empty.mpk --base store -o feb.csv")
    expect emptied == CommandResult { exit_code: 2, stderr: emptied.stderr }
    expect emptied.stderr.contains("empty") and read_file("feb.csv") == ripon_feb
  })
}
