// Rounds many depths at once, with no branches, so that each loop becomes vector instructions.
import ./depth { Encoding, int16_top, int24_top }

pub const width = 32

pub type Floats = [F32; width]
pub type Words = [u32; width]

// From 2²³ to 2²⁴ the F32s are the whole numbers. So adding 2²³ rounds a number to a whole one,
// which can then be read from the sum's low bits. A fused multiply-add only rounds that once.
const two_to_23: F32 = 8_388_608.0
const two_to_23_bits: u32 = 0x4b00_0000

inline fn small_step(depth: F32, top: F32) -> u32 {
  depth.mul_add(top, two_to_23).bits() -% two_to_23_bits
}

// A product of 2²³ or more has already been rounded to a whole number.
inline fn int24_step(depth: F32) -> u32 {
  product = depth * F32(int24_top)
  large = (product.bits() -% two_to_23_bits) +% (1 << 23)
  small = small_step(depth, F32(int24_top))
  if product >= two_to_23 { large } else { small }
}

const smallest_normal_half: F32 = 0.00006103515625
const half_exponent_shift: u32 = (127 - 15) << 23

inline fn half_float(depth: F32) -> u32 {
  // A subnormal half counts in steps of 2⁻²⁴, as the F32s above 0.5 do.
  subnormal = (depth + 0.5).bits() -% F32(0.5).bits()

  // A normal one drops 13 bits, with a tie going to the even neighbor.
  bits = depth.bits()
  normal = ((bits -% half_exponent_shift) +% 0xfff +% ((bits >> 13) & 1)) >> 13
  if depth < smallest_normal_half { subnormal } else { normal }
}

pub inline fn clamp(depth: F32) -> F32 {
  positive: F32 = if depth > 0.0 { depth } else { 0.0 }
  if positive < 1.0 { positive } else { 1.0 }
}

// Each depth has to be clamped already.
pub inline fn store(encoding: Encoding, depths: Floats) -> Words {
  var stored = [u32(0); width]
  match encoding {
    :int16 => for k in 0..width { stored[k] = small_step(depths[k], F32(int16_top)) }
    :int24 => for k in 0..width { stored[k] = int24_step(depths[k]) }
    :float16 => for k in 0..width { stored[k] = half_float(depths[k]) }
    :float32 => for k in 0..width { stored[k] = depths[k].bits() }
  }

  stored
}
