import random
import ./helpers { column_of }

type Few = u32 where it < 6

// Numbers the values by their first rows.
fn ids_of(values: [u32]) -> List<u32> { column_of(values.map(value => "{value}")).ids }

// Returns the coded size in bytes, once it has checked the round trip.
fn checked_size(values: [u32], parents: [u32]) -> Int {
  ids = ids_of(values)
  count = Set.of(ids).size
  groups = Groups.new(parents)
  var encoder = Encoder.new()
  encode(edit encoder, ids, count, groups)
  bytes = encoder.finish().bytes
  var decoder = Decoder.new(bytes)
  expect decode(edit decoder, count, groups) == ids
  bytes.size
}

fn drawn(count: Size, below: Int, seed: Int) -> List<u32> {
  var rng = random.new(seed)
  List.filled_by(count, _ => u32(rng.below(below)))
}

test "decoding undoes encoding" (rows: List<(Few, Few)>) {
  _ = checked_size(rows.map(row => row.0), rows.map(row => row.1))
}

test "decoding undoes encoding in large groups" (seed: Int, values: u8, parents: Few) {
  _ = checked_size(drawn(500, Int(values) + 1, seed), drawn(500, Int(parents) + 1, ~seed))
}

test "a value that its parent decides is nearly free, and one that it doesn't costs its entropy" {
  postcodes = drawn(8000, 64, 1)
  towns = postcodes.map(postcode => postcode % 16)

  // Sixteen equally likely towns take 4 bits each.
  expect checked_size(towns, List.filled(8000, u32(0))) is 4000..=4080
  expect checked_size(towns, postcodes) <= 64

  // A town has four postcodes, which leaves 2 bits.
  expect checked_size(postcodes, towns) is 2000..=2180
}

test "a parent that's different in every row saves nothing" (values: List<Few>) {
  towns = values.map(value => u32(value))
  expect checked_size(towns, List.filled_by(towns.size, row => u32(row)))
    == checked_size(towns, List.filled(towns.size, u32(0)))
}

test "a sorted field is cheap without a parent" {
  sorted = List.filled_by(8000, row => u32(row / 100))
  expect checked_size(sorted, List.filled(8000, u32(0))) <= 100
}

test "an unusual value beside its parent's is kept, for a few bytes" {
  postcodes = drawn(2000, 64, 1)
  var towns = postcodes.map(postcode => postcode % 16)
  usual = checked_size(towns, postcodes)
  towns[1500] = (towns[1500] + 1) % 16
  expect checked_size(towns, postcodes) - usual is 1..=6
}

test "any bytes decode to values that exist, or are refused" (
  bytes: List<u8>,
  parents: List<Few>,
  count: Few,
) {
  var decoder = Decoder.new(bytes)
  ids = decode(edit decoder, count, Groups.new(parents.map(parent => u32(parent)))) else return
  expect ids.size == parents.size and ids.all(id => id < count)
}
