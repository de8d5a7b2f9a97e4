// Codes a number that may be of any size. That's a house number that isn't a step from the last, or
// how far a match jumps in the base, so a change here changes both versions of the format.
import ./range_coder { Coder, Odds, code_uniform }

const width_bits = 5
const learned_bits = 4

// A jump is coded as its width in bits, and then as the bits below its highest.
pub type JumpOdds { width: [Odds; 1 << width_bits], top_bits: [[Odds; 1 << learned_bits]; 32] }

pub fn JumpOdds.new() -> JumpOdds {
  even = Odds.new()
  JumpOdds { width: [even; 1 << width_bits], top_bits: [[even; 1 << learned_bits]; 32] }
}

pub fn JumpOdds.code<C: Coder>(edit self, edit coder: C, wanted: Int) -> Int {
  width = code_bits(edit coder, edit @width, width_bits, wanted.bit_width())
  if width == 0 { return 0 }
  top_count = min(width - 1, learned_bits)
  rest_count = width - 1 - top_count
  top = code_bits(edit coder, edit @top_bits[width], top_count, wanted >> rest_count)
  rest = code_uniform(edit coder, 1 << rest_count, wanted % (1 << rest_count))
  (((1 << top_count) + top) << rest_count) + rest
}

// Codes the lowest `count` bits of a number, each by the odds for the bits above it.
fn code_bits<C: Coder>(edit coder: C, edit odds: [Odds], count: Int, wanted: Int) -> Int {
  var node = 1
  for shift in reverse 0..count {
    node = 2 * node + Int(odds[node].code(edit coder, (wanted >> shift) & 1 == 1))
  }

  node - (1 << count)
}
