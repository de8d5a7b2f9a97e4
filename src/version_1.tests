// Pins version 1 of the format. If a test here fails, people's archives can't be read any more. So
// don't remake an archive or a fingerprint, or change how an input is made up: raise the version in
// signature.stet, and keep a reader for this one.
import crc { crc64 }
import random { Rng }
import server/scenarios { read_file_bytes, run_command, write_file }
import ./column { Dictionary }
import ./helpers { column_of }
import ./house_numbers
import ./main
import ./range_coder { Decoder, Encoder }
import ./spelling
import ./values { Groups }

const tidy_list: [u8] = embed "../test/golden/list.csv"
const tidy_archive: [u8] = embed "../test/golden/version-1.mpk"
const odd_archive: [u8] = embed "../test/golden/version-1-odd-numbers.mpk"
const wide_archive: [u8] = embed "../test/golden/version-1-three-blocks.mpk"

// Each archive fits in the least memory, and has to go on doing so.
fn expect_to_restore(archive: [u8], list: [u8]) {
  scenarios.run(main.main, autostart: false, () => {
    write_file("old", archive)
    expect run_command("decompress old -o back --memory 32M").stderr == ""
    expect read_file_bytes("back") == list
  })
}

test "an archive of a tidy list can still be read" with scenarios {
  expect_to_restore(tidy_archive, tidy_list)
}

test "an archive of odd house numbers can still be read" with scenarios {
  expect_to_restore(odd_archive, odd_list())
}

test "an archive of three blocks, with the most fields, can still be read" with scenarios {
  set_time_limit(120s)
  expect_to_restore(wide_archive, wide_list())
}

// Returns the next house: mostly one nearby, but also at and past the longest step, or anywhere.
fn next_house(edit rng: Rng, last: Int) -> Int {
  next = match rng.below(8) {
    0 => rng.below(1 << rng.below(31))
    1 | 2 => last + rng.between(-35, 35)
    else => last + rng.between(-2, 2)
  }

  next.clamp(0, 999_999_999)
}

fn odd_number(edit rng: Rng, number: Int) -> Text {
  match rng.below(24) {
    0 => ""
    1 => "The Lodge"
    2 => "{number}a"
    3 => "00{number}"
    4 => "Flat {number}/21"
    5 => "\"{number}½, rear\n\""
    6 => "98{number.zero_pad(9)}"
    7 => "-{number}"
    else => "{number}"
  }
}

// Its numbers are coded by steps, with the street as their parent.
fn odd_list() -> Text {
  streets = ["Mill Lane", "Low Road", "Mühlweg", ""]
  var rng = random.new(1), houses = [0; 4], street = 0, list = "number,street\r\n"
  for _ in 0..2500 {
    if rng.below(2) == 0 { street = rng.below(4) }
    houses[street] = next_house(edit rng, houses[street])
    list.add("{odd_number(edit rng, houses[street])},{streets[street]}\r\n")
  }

  list
}

// Its 48 street lines make 96 fields. Its last block is one row, which is stored as it is.
fn wide_list() -> Text {
  var rng = random.new(2), list = ""
  for row in 0..3297 {
    street = ["Elm", "Oak", "Ash"][rng.below(3)]
    number = 1000 + row
    list.add(List.filled(24, "{number} {street};{street} {number}").join(";") + "\n")
  }

  list
}

// An archive that reached the models' large counts and tables would be too large to keep here. So
// each test below codes a large input, expects the very bytes that version 1 wrote, and reads them.
fn fingerprint(bytes: [u8]) -> Text { "{bytes.size} bytes, {crc64(0, bytes).hex(16)}" }

// Returns a number that's as likely to have one width as another, up to `bits`.
fn skewed(edit rng: Rng, bits: Int) -> Int { rng.below(1 << rng.between(0, bits)) }

// Values that share their starts and their words, and a few that are long, or aren't text.
fn spellings(size: Int) -> Dictionary {
  words = ["Mill Lane", "Mühlweg", "Kingston upon Hull", " ", ",", "\r\n", "\n"]
  var rng = random.new(3), dictionary = Dictionary.new(), value = List<u8>()
  while dictionary.bytes.size < size {
    value.truncate(skewed(edit rng, 10))
    for _ in 0..skewed(edit rng, 4) {
      match rng.below(40) {
        0 => value.extend(rng.bytes(skewed(edit rng, 9)))
        1..=9 => value.extend("{skewed(edit rng, 20)}")
        else => value.extend(words[rng.below(words.size)])
      }
    }

    dictionary.push(value)
  }

  dictionary
}

fn spelled(dictionary: Dictionary) -> Text {
  bytes = spelling.encode(dictionary).bytes
  expect spelling.decode(bytes, dictionary.count(), dictionary.bytes.size) == dictionary
  fingerprint(bytes)
}

// The tables' size has one rule up to 2 KiB of values, another up to 256 KiB, and then a third.
test "values are spelled as they were, with tables of every size" {
  set_time_limit(120s)
  expect spelled(spellings(1500)) == "429 bytes, d655ca4b6094566a"
  expect spelled(spellings(30_000)) == "7449 bytes, 9a009fb5fe7d966e"
  expect spelled(spellings(600_000)) == "150784 bytes, 30dcbc3475ac35cd"
}

// Only the value above predicts these, and it's never wrong, so its weight keeps growing.
test "values are spelled as they were once a weight has reached its limit" {
  set_time_limit(120s)
  var rng = random.new(6), dictionary = Dictionary.new()
  for count in [4000, 10] {
    value = List.filled_by(250, _ => u8(rng.between(48, 49)))
    for _ in 0..count { dictionary.push(value) }
  }

  expect spelled(dictionary) == "1279 bytes, 1d8e0846e154fa33"
}

table Rows    | count: Size | value_bits: Int | group_bits: Int | run_bits: Int | pinned: Str {
  many_values | 400_000     | 30              | 0               | 0             | "309554 bytes, 7caa5dd568f08982"
  few_values  | 400_000     | 3               | 1               | 0             | "113079 bytes, b35063208a4a3b0a"
  many_groups | 150_000     | 8               | 17              | 2             | "85512 bytes, 4e9eaf7fbf35e22f"
  long_runs   | 1_500_000   | 5               | 2               | 18            | "1130 bytes, 6e7e27966c10c356"
}

test "values are coded as they were, however large their counts" {
  set_time_limit(120s)
  rows = each(Rows.all)
  var rng = random.new(4), known = Map<Int, u32>(), ids = List<u32>(), parents = List<u32>()
  while ids.size < rows.count {
    // Now and then a value is new, as a misspelling would be, however late it comes.
    value = if rng.below(20_000) == 0 { -ids.size } else { skewed(edit rng, rows.value_bits) }
    id = known.get(value) else u32(known.size)
    known[value] = id
    run = 1 + skewed(edit rng, rng.between(0, rows.run_bits))
    ids.grow_by(run, id)
    parents.grow_by(run, u32(skewed(edit rng, rows.group_bits)))
  }

  var encoder = Encoder.new()
  values.encode(edit encoder, ids, known.size, Groups.new(parents))
  bytes = encoder.finish().bytes
  expect fingerprint(bytes) == rows.pinned

  var decoder = Decoder.new(bytes)
  expect values.decode(edit decoder, known.size, Groups.new(parents)) == ids
}

test "house numbers are coded as they were, along many streets and long ones" {
  set_time_limit(120s)
  var rng = random.new(5), houses = Map<u32, Int>(), street = u32(0)
  var numbers = List<u32>(), streets = List<u32>()
  for _ in 0..150_000 {
    if rng.below(3) == 0 { street = u32(skewed(edit rng, 17)) }
    house = next_house(edit rng, houses.get(street) else 1)
    houses[street] = house
    numbers.push(u32(house))
    streets.push(street)
  }

  forms = column_of(List.filled(numbers.size, "0"))
  groups = Groups.new(streets)
  var encoder = Encoder.new(), decoded = List<u32>()
  expect house_numbers.code(edit encoder, forms, groups, row => numbers[row], (_, _) => {})
  bytes = encoder.finish().bytes
  expect fingerprint(bytes) == "119927 bytes, 8c758b10e05370d3"

  var decoder = Decoder.new(bytes)
  expect house_numbers.code(edit decoder, forms, groups, _ => 0, (_, n) => decoded.push(n))
  expect decoded == numbers
}
