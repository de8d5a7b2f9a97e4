import ./helpers { column_of, sample_list }

fn dictionary_of(values: [List<u8>]) -> Dictionary {
  var dictionary = Dictionary.new()
  for value in values { dictionary.push(value) }
  dictionary
}

fn round_trips(values: Dictionary) -> Bool {
  decoded = decode(encode(values).bytes, values.count(), values.bytes.size) else return false
  decoded.count() == values.count()
    and every id in 0..values.count() { decoded.value(id) == values.value(id) }
}

test "decoding undoes encoding" (values: List<List<u8>>) {
  expect round_trips(dictionary_of(values))
}

test "a value may be empty, or have the terminator anywhere" {
  expect round_trips(column_of(["", "\n", "a\n", "\na", "a\n\nb", "a"]).values)
}

test "names take less than three bits a letter" {
  lines = sample_list(600, :walk).utf8_lossy().lines().map(line => "{line}")
  names = column_of(lines.map(line => line.split(',').list()[1..3].join(" "))).values
  expect 8 * encode(names).bytes.size < 3 * names.bytes.size
}

test "more values or bytes than the caller allows are refused" {
  bytes = encode(column_of(["Leeds", "York"]).values).bytes
  expect decode(bytes, 2, 9) is not none
  expect decode(bytes, 1, 9) is none and decode(bytes, 2, 8) is none
}

test "any bytes decode within the limits, or are refused" (bytes: List<u8>, flipped: u8) {
  var damaged = encode(column_of(["Leeds", "York", "Hull"]).values).bytes + bytes
  damaged[Int(flipped) / 8 % damaged.size] ^= u8(1) << (flipped % 8)
  for input in [bytes, damaged] {
    if decode(input, 20, 100) is some(values) {
      expect values.count() <= 20 and values.bytes.size <= 100
    }
  }
}
