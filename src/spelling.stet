// Codes the spelling of each distinct value, once. Several contexts each predict the next bit, and
// a small network learns how far to trust each of them. All of the arithmetic is on integers, so
// that every machine makes the same predictions.
import ./column { Dictionary }
import ./range_coder { Coded, Coder, Decoder, Encoder, Odds, certain, code_uniform }

// Each value ends with this byte. It can also be inside a value, so a flag follows it.
const terminator = u8('\n')

// The result has a cost for each value.
pub fn encode(values: Dictionary) -> Coded {
  var encoder = Encoder.new(), speller = Speller.new(values.bytes.size)
  code_size(edit encoder, values.count())
  code_size(edit encoder, values.bytes.size)
  encoder.start_meter(List.filled(values.count(), u32(0)))
  var previous: [u8] = []
  for id in 0..values.count() {
    value = values.value(id)
    for at in 0..=value.size {
      _ = speller.code_next(edit encoder, value[..at], previous, value.get(at))
    }

    encoder.charge(id)
    previous = value
  }

  encoder.finish()
}

// Returns none if there would be too many values or bytes, or if the bytes make no sense.
pub fn decode(bytes: [u8], max_values: Int, max_bytes: Int) -> Dictionary? {
  var decoder = Decoder.new(bytes)
  count = code_size(edit decoder, 0)
  size = code_size(edit decoder, 0)
  if count > max_values or size > max_bytes { return none }

  var speller = Speller.new(size), values = Dictionary.new()
  var value = List<u8>(), previous = List<u8>()
  for _ in 0..count {
    while speller.code_next(edit decoder, value, previous, none) is some(byte) {
      if values.bytes.size + value.size == size { return none }
      value.push(byte)
    }

    values.push(value)
    swap(edit value, edit previous)
    value.clear()
  }

  if values.bytes.size == size { values } else { none }
}

// Returns how many bytes the values would take, without decoding them.
pub fn decoded_size(bytes: [u8]) -> Int {
  var decoder = Decoder.new(bytes)
  code_size(edit decoder, 0)
  code_size(edit decoder, 0)
}

// Codes a number below 2^31, as its width and then its lower bits.
fn code_size<C: Coder>(edit coder: C, wanted: Int) -> ignorable Int {
  width = code_uniform(edit coder, 32, wanted.bit_width())
  if width == 0 { return 0 }
  top = 1 << (width - 1)
  top + code_uniform(edit coder, top, wanted - top)
}

const context_count = 5

// A counter has 12 bits of probability, and then 4 bits that count how often it has been used.
const unused_counter = u16(1 << 15)

// One context's counters for half a byte, as a binary tree whose root is at 1. At 0 is a part of
// the context's hash, which shows when another context has taken the bucket.
type Bucket = [u16; 16]

const min_table_bytes = 1 << 19
const bucket_bytes = 32

// The weights are fractions of 65,536. Which set is used depends on which contexts are new.
type Weights = [i32; context_count]

// The byte that last followed some five, and how many times running it did so before. Once that's
// `min_streak`, one flag says whether it does again, which is far quicker than mixing eight bits.
type Guess { byte: u8 = 0, streak: u8 = 0 }

const min_streak = 6
const max_streak = 31

type Speller {
  guesses: List<Guess>,
  guess_odds: List<Odds>,
  recent: u64 = 0,  // the value's last few bytes
  buckets: List<Bucket>,
  weight_sets: List<Weights>,
  word_hash: u64 = 0,             // of the letters since the last byte that wasn't one
  is_like_previous: Bool = true,  // whether the value so far begins the one before it
  end_odds: Odds,
}

// The buckets take at most twice the values' size, or `min_table_bytes` if that's more, and the
// guesses a quarter as much.
fn Speller.new(size: Int) -> Speller {
  table_bytes = max(2 * size, min(256 * (size + 1), min_table_bytes))
  Speller {
    guesses: List.filled(table_bytes / 8, Guess {}),
    guess_odds: List.filled(max_streak + 1, Odds.new()),
    buckets: List.filled(table_bytes / bucket_bytes, [u16(0); 16]),
    weight_sets: List.filled(2 << context_count, [i32(22_000); context_count]),
    end_odds: Odds.new(),
  }
}

// Codes the byte that follows `start` in a value, or none where the value ends.
fn Speller.code_next<C: Coder>(
  edit self,
  edit coder: C,
  start: [u8],
  previous: [u8],
  wanted: u8?,
) -> u8? {
  above = previous.get(start.size) else terminator
  wanted_byte = wanted else terminator
  hash = (@recent & 0xff_ffff_ffff) *% multiplier
  place = Int(hash.mul_high(u64(@guesses.size)))
  guess = @guesses[place]
  is_guessed = guess.streak >= min_streak
    and @guess_odds[guess.streak].code(edit coder, wanted_byte == guess.byte)
  byte = if is_guessed {
    guess.byte
  } else {
    @code_byte(edit coder, start.size, above, wanted_byte)
  }

  streak = if byte == guess.byte { min(guess.streak + 1, max_streak) } else { 0 }
  @guesses[place] = Guess { byte, streak }

  is_end = byte == terminator and @end_odds.code(edit coder, wanted is none)
  @recent = if is_end { 0 } else { (@recent <<% 8) | byte }
  @word_hash = if byte.is_letter() or byte >= 128 { (@word_hash +% byte) *% multiplier } else { 0 }
  @is_like_previous = is_end or (@is_like_previous and byte == above)
  if is_end { none } else { byte }
}

// `above` is the byte that the value before had at this position.
fn Speller.code_byte<C: Coder>(
  edit self,
  edit coder: C,
  position: Int,
  above: u8,
  wanted: u8,
) -> u8 {
  contexts: [u64; context_count] = [
    @recent & 0xff,
    @recent & 0xffff,
    @recent & 0xff_ffff,
    @word_hash,
    u64(above) | (u64(min(position, 255)) << 8) | (u64(@is_like_previous) << 16),
  ]

  high = @code_nibble(edit coder, contexts, 16, wanted >> 4)
  u8((high << 4) | @code_nibble(edit coder, contexts, high, wanted & 15))
}

const multiplier: u64 = 0x9e37_79b9_7f4a_7c15

// `high` is the byte's first half if that's known, or else 16.
inline fn Speller.code_nibble<C: Coder>(
  edit self,
  edit coder: C,
  contexts: [u64; context_count],
  high: Int,
  wanted: Int,
) -> Int {
  var places = [0; context_count], set = Int(@is_like_previous)
  for i in 0..context_count {
    hash = ((contexts[i] <<% 8) | u64(32 * i + high)) *% multiplier
    places[i] = Int(hash.mul_high(u64(@buckets.size)))
    check = u16.wrap(hash >> 24) | 1
    edit bucket = @buckets[places[i]]
    set = 2 * set + Int(bucket[0] == check)
    if bucket[0] != check {
      bucket = [unused_counter; 16]
      bucket[0] = check
    }
  }

  var weights = @weight_sets[set], node = 1
  for shift in reverse 0..4 {
    var inputs = [0; context_count], sum = 0
    for i in 0..context_count {
      inputs[i] = log_odds[@buckets[places[i]][node] >> 4]
      sum += inputs[i] * weights[i]
    }

    chance = Int(chances[(sum >> 16).clamp(-max_log_odds, max_log_odds) + max_log_odds])
    is_set = coder.flag(chance, (wanted >> shift) & 1 == 1)
    error = (if is_set { certain } else { 0 }) - chance
    for i in 0..context_count {
      weights[i] = i32((weights[i] + ((inputs[i] * error) >> 14)).clamp(-max_weight, max_weight))
      edit counter = @buckets[places[i]][node]
      counter = updated(counter, is_set)
    }

    node = 2 * node + Int(is_set)
  }

  @weight_sets[set] = weights
  node - 16
}

// Weights stop here, so that no input can make them overflow.
const max_weight = 1 << 20

// How far a counter moves, as a fraction of 256, after each count of uses.
const rates: [u8; 16] = [150, 96, 70, 55, 45, 38, 32, 27, 23, 20, 17, 14, 12, 10, 8, 6]

inline fn updated(counter: u16, is_set: Bool) -> u16 {
  probability = Int(counter >> 4)
  count = Int(counter & 15)
  goal = if is_set { 4095 } else { 0 }
  u16(((probability + (((goal - probability) * rates[count]) >> 8)) << 4) | min(count + 1, 15))
}

// Predictions are mixed as ln(p / (1 - p)), in units of 1/256.
const max_log_odds = 2047

// The chance for each log-odds, from the lowest. A library's exp could round otherwise some day.
const chances: List<u16> = List.filled_by(2 * max_log_odds + 1, index => {
  var against = 1.0
  for _ in 0..(index - max_log_odds).abs() / 64 { against *= 0.778_800_783 }  // e^(-64/256)
  for _ in 0..(index - max_log_odds).abs() % 64 { against *= 0.996_101_369 }  // e^(-1/256)
  likely = (F64(certain) / (1.0 + against)).to_int_clamped(1, certain - 1)
  u16(if index < max_log_odds { certain - likely } else { likely })
})

// The log-odds for each 12-bit probability.
const log_odds: List<i16> = List.filled_by(4096, probability => {
  i16(chances.partition_point(chance => chance < 16 * probability) - max_log_odds)
})
