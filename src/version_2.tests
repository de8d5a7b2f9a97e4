// Pins version 2 of the format, which is for an archive that needs a base. If a test here fails,
// people's archives can't be read any more. So don't remake an archive or a fingerprint, or change
// how an input is made up: raise the version in signature.stet, and keep a reader for this one.
import crc { crc64 }
import cursor
import random { Rng }
import server/scenarios { read_file_bytes, run_command, write_file }
import ./changes
import ./main

const tidy_list: [u8] = embed "../test/golden/list.csv"
const tidy_base: [u8] = embed "../test/golden/version-1.mpk"
const tidy_archive: [u8] = embed "../test/golden/version-2.mpk"
const odd_archive: [u8] = embed "../test/golden/version-2-odd-rows.mpk"

// Each archive fits in the least memory, and has to go on doing so.
fn expect_to_restore(archive: [u8], list: [u8]) {
  write_file("old", archive)
  expect run_command("decompress old -o back --base base --memory 32M").stderr == ""
  expect read_file_bytes("back") == list
}

fn tidy_repeat() -> List<u8> {
  concat([tidy_list[..3000], tidy_list[9000..], tidy_list[4000..8000].replace("Mary", "Marie")])
}

test "a tidy repeat job can still be read" with scenarios {
  scenarios.run(main.main, autostart: false, () => {
    write_file("base", tidy_base)
    expect_to_restore(tidy_archive, tidy_repeat())
  })
}

// It has street lines of both styles, and now and then each thing that affects where a row is cut.
fn odd_row(edit rng: Rng, row: Int) -> Text {
  street = "{["Elm", "Oak", "Ash"][row / 50 % 3]} Way"
  name = match rng.below(200) {
    0 => "\"Roe; \"\"Gus\"\"\nrear\""
    1 => "\"stray"
    2 => "a;b;c"
    3 => "\n"
    4 => "\u{feff}\"a;b\""
    else => "Name {rng.below(3000)}"
  }

  first = ["{row % 50} {street}", "\"{row % 50}a {street}\"", street][rng.below(40) / 19]
  "{name};{first};{street} {row % 7}{";".repeat(16)}\r\n"
}

// Returns a base's list, with a row that's too long to be one, and a list of several blocks.
fn odd_lists() -> (Text, Text) {
  var rng = random.new(1), list = ""
  var rows = List.filled_by(12_000, row => odd_row(edit rng, row))
  rows[6000] = "{"x".repeat(70_000)}\n"
  for at, row in rows {
    match rng.below(100) {
      0 => {}
      1 => list.add(odd_row(edit rng, at))
      2 => list.add(rows[max(at - rng.below(900), 0)] + row)
      else => list.add(row)
    }
  }

  (rows.join(""), list)
}

test "a repeat job of odd rows, in several blocks, can still be read" with scenarios {
  set_time_limit(120s)
  (base, list) = odd_lists()
  scenarios.run(main.main, autostart: false, () => {
    write_file("base.csv", base)
    expect run_command("compress base.csv -o base --memory 32M").exit_code == 0
    expect_to_restore(odd_archive, list)
  })
}

test "matches are coded as they were, however far they jump" {
  var rng = random.new(2), other = 0
  matches = List.filled_by(200_000, _ => {
    other = if rng.below(30) == 0 { rng.below(1 << rng.below(30)) } else { other + 1 }
    if rng.below(20) == 0 { none } else { some(u32(other)) }
  })

  bytes = changes.encode_matches(matches).bytes
  expect "{bytes.size} bytes, {crc64(0, bytes).hex(16)}" == "34887 bytes, ec1a93356d3600d0"
  var input = cursor.new(bytes)
  expect changes.decode_matches(input.length_prefixed(), matches.size, 1 << 30) == matches
}
