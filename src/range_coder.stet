// A range coder, which turns a series of choices into bytes. A choice that had the probability p
// takes very nearly -log2(p) bits.
//
// The bytes are the digits of a fraction. Each choice narrows the range that the fraction lies in,
// and a byte is written whenever the range has become 256 times as narrow.

const window_bits = 48
const full_range = 1 << window_bits
const min_range = full_range >> 8

pub const chance_bits = 16
pub const certain = 1 << chance_bits

// The probability that a flag is true, as a fraction of `certain`.
pub type Chance = Int where 0 < it < certain

// The sum of the weights of all that could be chosen.
pub type Total = Int where 0 < it <= 1 << 32

// A model is written once against this trait, so that encoding and decoding can't drift apart. It
// passes in what it wants to encode, which a decoder ignores, and goes on with what it gets back.
pub trait Coder {
  flag(edit self, chance: Chance, wanted: Bool) -> Bool

  // A decoder returns a point that's inside the next choice's share of the total.
  point(self, total: Total) -> Int?

  // Makes the choice whose share of the total is `start..start + weight`.
  choose(edit self, start: Int, weight: Int, total: Total)

  // Has an encoder's meter, if it's running, charge an item for the choices since the last charge.
  charge(edit self, item: Int)
}

// Codes one of `count` equally likely numbers.
pub fn code_uniform<C: Coder>(edit coder: C, count: Total, wanted: Int) -> Int {
  number = coder.point(count) else wanted
  coder.choose(number, 1, count)
  number
}

// Returns the start and the size of a choice's part of a range. The last choice gets what rounding
// leaves over, so that any bytes at all can be decoded.
inline fn part_of(range: Int, start: Int, weight: Int, total: Total) -> (Int, Int) {
  require min_range <= range <= full_range, 0 <= start, 0 < weight <= total - start

  // Every choice keeps some of the range, however unlikely it was, and none reaches outside it.
  claim 0 <= result.0 and 0 < result.1 and result.0 + result.1 <= range

  unit = range / total
  (unit * start, if start + weight == total { range - unit * start } else { unit * weight })
}

pub type Encoder {
  bytes: List<u8> = [],
  low: Int = 0,
  range: Int = full_range,
  costs: List<u32> = [],
  charged: Int = 0,
}

// `costs` has what the meter charged each item, in hundredths of a bit.
pub data Coded { bytes: List<u8> = [], costs: List<u32> = [] }

pub fn Encoder.new() -> Encoder { Encoder {} }

// Each item's charges are added to what it has in `costs`.
pub fn Encoder.start_meter(edit self, take costs: List<u32>) {
  @costs = costs
  @charged = @centibits()
}

// Returns how much has been coded so far, in hundredths of a bit.
fn Encoder.centibits(self) -> Int {
  narrowing = 100.0 * F64(full_range).log2() - 100.0 * F64(@range).log2()
  800 * @bytes.size + (narrowing.round().to_int() else panic("the range is empty"))
}

pub Encoder is Coder {
  inline fn flag(edit self, chance: Chance, wanted: Bool) -> Bool {
    bound = (@range >> chance_bits) * chance
    @low += if wanted { 0 } else { bound }
    @range = if wanted { bound } else { @range - bound }
    while @range < min_range { @write_byte() }
    wanted
  }

  fn point(self, _total: Total) -> Int? { none }

  inline fn choose(edit self, start: Int, weight: Int, total: Total) {
    (offset, size) = part_of(@range, start, weight, total)
    @low += offset
    @range = size
    while @range < min_range { @write_byte() }
  }

  inline fn charge(edit self, item: Int) {
    if @costs.is_empty() { return }
    now = @centibits()
    @costs[item] += u32(now - @charged)
    @charged = now
  }
}

fn Encoder.write_byte(edit self) {
  if @low >= full_range {
    @low -= full_range
    for edit byte in reverse @bytes {
      byte = byte +% 1
      if byte != 0 { break }
    }
  }

  @bytes.push(u8(@low / min_range))
  @low = (@low % min_range) << 8
  @range <<= 8
}

// A decoder reads zeros past the end, so one more byte is enough to land inside the range.
pub fn Encoder.finish(take self) -> Coded {
  @low = @low.round_up(min_range)
  @write_byte()
  if @bytes.last() == 0 { @bytes.pop() }
  Coded { bytes: take @bytes, costs: take @costs }
}

// `offset` is how far the fraction is above the start of the range.
pub type Decoder { bytes: [u8], position: Int = 0, offset: Int = 0, range: Int = 1 }

pub fn Decoder.new(bytes: [u8]) -> Decoder {
  var decoder = Decoder { bytes }
  while decoder.range < full_range { decoder.read_byte() }
  decoder
}

pub Decoder is Coder {
  inline fn flag(edit self, chance: Chance, _wanted: Bool) -> Bool {
    bound = (@range >> chance_bits) * chance
    is_set = @offset < bound
    @offset -= if is_set { 0 } else { bound }
    @range = if is_set { bound } else { @range - bound }
    while @range < min_range { @read_byte() }
    is_set
  }

  fn point(self, total: Total) -> Int? { min(@offset / (@range / total), total - 1) }

  inline fn choose(edit self, start: Int, weight: Int, total: Total) {
    (offset, size) = part_of(@range, start, weight, total)
    @offset -= offset
    @range = size
    while @range < min_range { @read_byte() }
  }

  fn charge(edit self, _item: Int) {}
}

inline fn Decoder.read_byte(edit self) {
  @offset = (@offset << 8) + (@bytes.get(@position) else 0)
  @position += 1
  @range <<= 8
}

// Learns how often a flag is true. It starts as the average of all that it has seen, and then
// favors the last few hundred, so that it can follow a change.
pub type Odds { state: u32 = 1 << 31 }  // 22 bits of probability, and then a count in 10 bits

const max_count = 400

// The weight that the next flag gets, as a fraction of 65,536, after each count of them.
const rates: List<u16> = List.filled_by(1024, count => u16(131_072 / (2 * count + 3)))

pub fn Odds.new() -> Odds { Odds {} }

pub inline fn Odds.code<C: Coder>(edit self, edit coder: C, wanted: Bool) -> Bool {
  probability = Int(@state >> 10)
  count = Int(@state & 1023)
  is_set = coder.flag(max(probability >> 6, 1), wanted)
  goal = if is_set { (1 << 22) - 1 } else { 0 }
  moved = probability + (((goal - probability) * rates[count]) >> 16)
  @state = u32((moved << 10) + min(count + 1, max_count))
  is_set
}
