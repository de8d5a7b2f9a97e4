// The whole command, on lists that are packed against a base.
import crc
import server/scenarios { CommandResult, read_file, read_file_bytes, run_command, write_file }
import ./main

const jan = "seq,name,address,town,postcode\r\n"
  + "001,Ann Lee,2 Mill Lane,Leeds,LS1 4AB\r\n"
  + "002,Bob Hart,4 Mill Lane,Leeds,LS1 4AB\r\n"
  + "003,Cy Dunn,6 Mill Lane,Leeds,LS1 4AB\r\n"
  + "004,Di Shaw,8 Mill Lane,Leeds,LS1 4AB\r\n"
  + "005,Ed Cole,1 Bar Walk,York,YO1 7HH\r\n"
  + "006,Flo Nash,3 Bar Walk,York,YO1 7HH\r\n"

const feb = "seq,name,address,town,postcode\r\n"
  + "001,Ann Lee,2 Mill Lane,Leeds,LS1 4AB\r\n"
  + "002,Cy Dunn ,6 Mill Lane,LEEDS,LS1 4AB\r\n"
  + "003,Di Shaw,8 Mill Lane,Leeds,LS1 4AB\r\n"
  + "004,Di Shaw,8 Mill Lane,Leeds,LS1 4AB\r\n"
  + "005,\"Roe, Gus\",10 Mill Lane,,LS1 4AB\r\n"
  + "006,Flo Nash,3 Bar Walk,York,YO1 7HH\r\n"
  + "007,Ed Cole,1 Bar Walk,York,YO1 7HH"

fn run_quietly(command: Str) { expect run_command(command) == CommandResult {} }

fn bytes_of(name: Str) -> List<u8> { read_file_bytes(name) else panic("there's no {name}") }

// February has been packed against January.
fn with_jobs(scene: fn()) {
  scenarios.run(main.main, autostart: false, files: [("jan.csv", jan), ("feb.csv", feb)], () => {
    run_quietly("compress jan.csv -o jan.mpk --quiet")
    run_quietly("compress feb.csv -o feb.mpk --base jan.mpk --quiet")
    scene()
  })
}

// Returns the message, once it has checked that nothing was printed or saved.
fn refusal(command: Str, exit_code: Int = 1) -> Text {
  out = if command.starts_with("analyze") { "" } else { "-o out" }
  outcome = run_command("{command} {out}")
  expect outcome == CommandResult { exit_code, stderr: outcome.stderr } and read_file("out") is none
  if command.starts_with("decompress") { expect run_command(command) == outcome }
  outcome.stderr.lines()[0].trim_prefix("mailpack: ")
}

const commands: List<Text> = ["compress feb.csv", "analyze feb.csv", "decompress feb.mpk"]

test "a list comes back with its base" with scenarios {
  with_jobs(() => {
    expect run_command("decompress feb.mpk --base jan.mpk") == CommandResult { stdout: feb }
    run_quietly("decompress feb.mpk --base jan.mpk -o back")
    expect read_file("back") == feb
  })
}

test "either list may be empty, or have nothing in common with the other" with scenarios {
  with_jobs(() => {
    list = each("", "\n", feb, "a;b\rc;d\r")
    write_file("list", list)
    write_file("base", each("", jan, "x\ty\n"))
    run_quietly("compress base -o base.mpk --quiet")
    run_quietly("compress list -o list.mpk --base base.mpk --quiet")
    expect run_command("decompress list.mpk --base base.mpk") == CommandResult { stdout: list }
  })
}

test "a base that's missing or holds another list is refused, by the name that it had"
    with scenarios {
  with_jobs(() => {
    write_file("old/last job.mpk", bytes_of("jan.mpk"))
    run_quietly("compress feb.csv -o other.mpk --base './old/last job.mpk' --quiet")
    expect refusal("decompress other.mpk")
      == "the archive needs its base, which was named last job.mpk"
    expect refusal("decompress feb.mpk") == "the archive needs its base, which was named jan.mpk"

    write_file("near.csv", each(jan.replace("Hart", "Hurt"), jan + "\n", jan.trim_end(), ""))
    run_quietly("compress near.csv -o near.mpk --quiet")
    expect refusal("decompress feb.mpk --base near.mpk")
      == "this isn't the archive's base, which was named jan.mpk"
  })
}

test "a list with the same size and CRC-32 isn't taken for the base" with scenarios {
  with_jobs(() => {
    // Adding the CRC's own polynomial leaves it as it was.
    var twin = copy jan.bytes
    for at, byte in [u8(0x41), 0x06, 0x71, 0xdb, 0x01] { twin[75 + at] ^= byte }
    expect crc.crc32(0, twin) == crc.crc32(0, jan)
    write_file("twin.csv", twin)
    run_quietly("compress twin.csv -o twin.mpk --quiet")
    expect refusal("decompress feb.mpk --base twin.mpk")
      .starts_with("this isn't the archive's base")
  })
}

test "a base has to be a whole archive that stands alone, in a regular file" with scenarios {
  with_jobs(() => {
    command = each(commands)
    good = bytes_of("jan.mpk")
    write_file("cut", good[..good.size - 1])
    write_file("long", good + [0])
    write_file("later", concat(["MLDC9", good[5..]]))
    write_file("folder/file", "")
    expect refusal("{command} --base feb.mpk") == "a base has to stand alone"
    expect refusal("{command} --base jan.csv") == "the base isn't a mailpack archive"
    expect refusal("{command} --base cut") == "the base is incomplete"
    expect refusal("{command} --base long") == "the base is damaged, at or after byte {good.size}"
    expect refusal("{command} --base later") == "the base is in another version's format"
    expect refusal("{command} --base gone", 3) == "\"gone\": no such file or folder"
    expect refusal("{command} --base folder", 2) == "--base has to be a regular file (see --help)"
  })
}

test "the base isn't read for an archive that stands alone" with scenarios {
  with_jobs(() => {
    base = each("gone", "feb.csv", "feb.mpk", ".")
    expect run_command("decompress jan.mpk --base {base}") == CommandResult { stdout: jan }
  })
}

test "-o can't be the base, even one that isn't read" with scenarios {
  with_jobs(() => {
    write_file("alone.mpk", bytes_of("jan.mpk"))
    command = each("compress feb.csv", "decompress feb.mpk", "decompress alone.mpk")
    outcome = run_command("{command} -o jan.mpk --base ./jan.mpk")
    expect outcome.exit_code == 2 and outcome.stderr.contains("--out is the same file as the base")
    expect bytes_of("jan.mpk") == bytes_of("alone.mpk")
  })
}

test "an archive that's damaged or cut short anywhere is refused, with its base" with scenarios {
  set_time_limit(120s)
  with_jobs(() => {
    good = bytes_of("feb.mpk")
    is_cut = each(true, false)
    for at in 0..good.size {
      var damaged = copy good
      damaged[at] ^= u8(1) << (at % 8)
      write_file("bad", if is_cut { good[..at] } else { damaged[..] })
      outcome = run_command("decompress bad --base jan.mpk")
      expect outcome.exit_code == 1 and outcome.stdout == "" and not outcome.stderr.contains("base")
    }
  })
}
