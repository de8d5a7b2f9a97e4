type Step = flag(Chance, Bool) | learned(Bool) | uniform(Total, u32)

// Returns what each step gave.
fn play<C: Coder>(edit coder: C, steps: [Step]) -> List<Int> {
  var odds = Odds.new()
  steps.map(step => match step {
    :flag(chance, wanted) => Int(coder.flag(chance, wanted))
    :learned(wanted) => Int(odds.code(edit coder, wanted))
    :uniform(count, wanted) => code_uniform(edit coder, count, Int(wanted) % count)
  })
}

fn encoded(steps: [Step]) -> List<u8> {
  var encoder = Encoder.new()
  _ = play(edit encoder, steps)
  encoder.finish().bytes
}

fn round_trips(steps: [Step]) -> Bool {
  var encoder = Encoder.new()
  wanted = play(edit encoder, steps)
  bytes = encoder.finish().bytes
  var decoder = Decoder.new(bytes)
  play(edit decoder, steps) == wanted
}

test "the format, worked by hand" {
  expect encoded([]) == []
  expect encoded([:uniform(256, 7), :uniform(256, 200)]) == [7, 200]

  // A false flag takes the upper part of the range.
  expect encoded([:flag(certain / 2, false), :flag(certain / 2, false)]) == [0b1100_0000]
}

test "decoding undoes encoding" (steps: List<Step>) { expect round_trips(steps) }

test "a carry passes through a run of 255s" {
  // Choosing the middle third keeps one half inside the range, so its first byte stays in doubt.
  var steps = List.filled(100, Step.uniform(3, 1))
  expect encoded(steps + [:uniform(3, 0)]).starts_with([127, 255, 255, 255])
  for last in 0..3 { expect round_trips(steps + [:uniform(3, u32(last))]) }

  for length in 1..30 {
    steps = List.filled(length, Step.uniform(3, 1)) + [:uniform(3, 2)]
    expect round_trips(steps)
  }

  expect encoded(List.filled(20, Step.uniform(3, 1)) + [:uniform(3, 2)]).starts_with([128, 0, 0])
}

test "choices cost what their probabilities say" {
  // 1,000 times log2(10) bits is 415.2 bytes.
  expect encoded(List.filled_by(1000, i => Step.uniform(10, u32(i * 7)))).size is 415..=416

  // One flag in ten has 0.469 bits of information, which makes 586 bytes.
  expect encoded(List.filled_by(10_000, i => Step.learned(i % 10 == 0))).size is 586..=595
  expect encoded(List.filled(10_000, Step.learned(false))).size <= 2
}

test "the meter charges each item for its own choices" {
  var encoder = Encoder.new()
  _ = code_uniform(edit encoder, 1000, 5)
  encoder.start_meter([0, 0, 7])
  for (item, count) in [(0, 2), (2, 1024), (0, 8)] {
    _ = code_uniform(edit encoder, count, 1)
    encoder.charge(item)
  }

  expect encoder.finish().costs == [400, 0, 1007]
}

test "any bytes decode to choices that were possible" (bytes: List<u8>, counts: List<Total>) {
  var decoder = Decoder.new(bytes)
  for count in counts { expect 0 <= code_uniform(edit decoder, count, 0) < count }
}
