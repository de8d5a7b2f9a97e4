// Pins version 1 of the format. If a test here fails, people's archives can't be read any more. So
// don't remake an archive, or change how a list is made up: raise the version in archive.stet, and
// keep a reader for this one.
import random { Rng }
import server/scenarios { read_file_bytes, run_command, write_file }
import ./main

const tidy_list: [u8] = embed "../test/golden/list.csv"
const tidy_archive: [u8] = embed "../test/golden/version-1.mpk"
const odd_archive: [u8] = embed "../test/golden/version-1-odd-numbers.mpk"
const wide_archive: [u8] = embed "../test/golden/version-1-three-blocks.mpk"

// Each archive fits in the least memory, and has to go on doing so.
fn expect_to_restore(archive: [u8], list: [u8]) {
  scenarios.run(main.main, autostart: false, () => {
    write_file("old", archive)
    expect run_command("decompress old -o back --memory 32M").stderr == ""
    expect read_file_bytes("back") == list
  })
}

test "an archive of a tidy list can still be read" with scenarios {
  expect_to_restore(tidy_archive, tidy_list)
}

test "an archive of odd house numbers can still be read" with scenarios {
  expect_to_restore(odd_archive, odd_list())
}

test "an archive of three blocks, with the most fields, can still be read" with scenarios {
  set_time_limit(120s)
  expect_to_restore(wide_archive, wide_list())
}

// Returns the next house: mostly one nearby, but also at and past the longest step, or anywhere.
fn next_house(edit rng: Rng, last: Int) -> Int {
  next = match rng.below(8) {
    0 => rng.below(1 << rng.below(31))
    1 | 2 => last + rng.between(-35, 35)
    else => last + rng.between(-2, 2)
  }

  next.clamp(0, 999_999_999)
}

fn odd_number(edit rng: Rng, number: Int) -> Text {
  match rng.below(24) {
    0 => ""
    1 => "The Lodge"
    2 => "{number}a"
    3 => "00{number}"
    4 => "Flat {number}/21"
    5 => "\"{number}½, rear\n\""
    6 => "98{number.zero_pad(9)}"
    7 => "-{number}"
    else => "{number}"
  }
}

// Its numbers are coded by steps, with the street as their parent.
fn odd_list() -> Text {
  streets = ["Mill Lane", "Low Road", "Mühlweg", ""]
  var rng = random.new(1), houses = [0; 4], street = 0, list = "number,street\r\n"
  for _ in 0..2500 {
    if rng.below(2) == 0 { street = rng.below(4) }
    houses[street] = next_house(edit rng, houses[street])
    list.add("{odd_number(edit rng, houses[street])},{streets[street]}\r\n")
  }

  list
}

// Its 48 street lines make 96 fields. Its last block is one row, which is stored as it is.
fn wide_list() -> Text {
  var rng = random.new(2), list = ""
  for row in 0..3297 {
    street = ["Elm", "Oak", "Ash"][rng.below(3)]
    number = 1000 + row
    list.add(List.filled(24, "{number} {street};{street} {number}").join(";") + "\n")
  }

  list
}
