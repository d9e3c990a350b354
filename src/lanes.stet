// Vectors of 16 numbers, and the rounding of 16 depths at once. There are no branches, so that each
// loop becomes vector instructions.
import masks
import ./depth { Bias, Encoding, Format, int16_top, int24_top }

pub const width = 16

pub type Floats = [F32; width]
pub type Doubles = [F64; width]
pub type Words = [u32; width]

// Bit k of a mask is about lane k.
pub type Mask = u16

pub inline fn floats(lane: fn(masks.Lane16) -> F32) -> Floats {
  claim every k in 0..width { identical(result[k], lane(k)) }

  var all = [F32(0); width]
  for k in 0..width { all[k] = lane(k) }
  all
}

pub inline fn doubles(lane: fn(masks.Lane16) -> F64) -> Doubles {
  claim every k in 0..width { identical(result[k], lane(k)) }

  var all = [0.0; width]
  for k in 0..width { all[k] = lane(k) }
  all
}

pub inline fn mask_where(holds: fn(masks.Lane16) -> Bool) -> Mask { masks.bitmask_x16(holds) }

// Returns the lanes whose samples exist, given how many samples are left.
pub inline fn live(left: Int) -> Mask {
  require left > 0
  claim result.count_ones() == min(left, width)
  claim every k in 0..width { has_bit(result, k) == (k < left) }

  if left >= width { u16.max_value() } else { (u16(1) << left) - 1 }
}

// The samples are in the middles of their cells.
pub const middles: Doubles = doubles(k => F64(k) + 0.5)

pub inline fn lesser(a: F32, b: F32) -> F32 {
  if a < b { a } else { b }
}

pub inline fn least(all: Floats) -> F32 {
  claim if every k in 0..width { not all[k].is_nan() } {
    every k in 0..width { result <= all[k] }
  }

  var half = [F32(0); width / 2], least = F32.infinity()
  for k in 0..width / 2 { half[k] = lesser(all[k], all[k + width / 2]) }
  for value in half { least = lesser(value, least) }
  least
}

// Returns `z / w` to the last bit, given `1 / w`, so that two quotients can share one division.
// This is algorithm 1 of Brisebarre, Muller and Raina's "Accelerating correctly rounded
// floating-point division when the divisor is known in advance". It needs numbers that are far from
// underflow.
pub inline fn quotient(z: F32, w: F32, per_w: F32) -> F32 {
  rough = z * per_w
  (-rough).mul_add(w, z).mul_add(per_w, rough)
}

// Returns the greatest power of two that isn't above a number's F32, or else the least normal F32.
// The F32s around the number are no more than 2⁻²³ of that apart.
pub inline fn power_below(number: F64) -> F64 {
  F32.from_bits(max(F32(number).bits() & 0x7f80_0000, 0x0080_0000))
}

pub inline fn clamp(depth: F32) -> F32 {
  positive: F32 = if depth > 0.0 { depth } else { 0.0 }
  if positive < 1.0 { positive } else { 1.0 }
}

// From 2²³ to 2²⁴ the F32s are the whole numbers. So adding 2²³ rounds a number to a whole one,
// and a fused multiply-add only rounds once.
pub const two_to_23: F32 = 8_388_608.0

inline fn small_step(depth: F32, top: F32) -> F32 { depth.mul_add(top, two_to_23) - two_to_23 }

// A product of 2²³ or more has already been rounded to a whole number.
inline fn int24_step(depth: F32) -> F32 {
  (product, small) = (depth * F32(int24_top), small_step(depth, F32(int24_top)))
  if product >= two_to_23 { product } else { small }
}

pub const smallest_normal_half: F32 = 0.00006103515625

inline fn nearest_half(depth: F32) -> F32 {
  // A subnormal half counts in steps of 2⁻²⁴, as the F32s above 0.5 do.
  subnormal = (depth + 0.5) - 0.5

  // A normal one has 13 bits fewer than an F32, which Veltkamp's splitting rounds away.
  spread = depth * 8193.0
  normal = spread - (spread - depth)
  if depth < smallest_normal_half { subnormal } else { normal }
}

// Rounds a clamped depth to a count of steps, or to the float that's stored. A depth test can
// compare these as they are, which is quicker than making their bits.
pub inline fn round(encoding: Encoding, depth: F32) -> F32 {
  match encoding {
    :int16 => small_step(depth, F32(int16_top))
    :int24 => int24_step(depth)
    :float16 => nearest_half(depth)
    :float32 => depth
  }
}

inline fn whole_bits(steps: F32) -> u32 {
  (small, large) = ((steps + two_to_23).bits(), steps.bits() +% (1 << 23))
  (if steps < two_to_23 { small } else { large }) -% two_to_23.bits()
}

const half_exponent_shift: u32 = (127 - 15) << 23

inline fn half_bits(half: F32) -> u32 {
  subnormal = (half + 0.5).bits() -% F32(0.5).bits()
  normal = (half.bits() -% half_exponent_shift) >> 13
  if half < smallest_normal_half { subnormal } else { normal }
}

pub inline fn stored_bits(encoding: Encoding, depth: F32) -> u32 {
  match encoding {
    :int16 | :int24 => whole_bits(round(encoding, depth))
    :float16 => half_bits(round(encoding, depth))
    :float32 => depth.bits()
  }
}

// The prover can't follow these tricks with a float's bits, so claims that need them suppose this.
// test/every_depth.stet checks it, on every F32 from 0 to 1.
pub spec fn stores_plainly() -> Bool {
  every encoding: Encoding, depth: F32 {
    stored_bits(encoding, clamp(depth)) == encoding.store(clamp(depth))
  }
}

// It also checks that no depth is stored above the bits for 1.
pub spec fn stores_in_range() -> Bool {
  stores_plainly()
    and every encoding: Encoding, depth: F32 { encoding.store(clamp(depth)) <= encoding.top() }
}

// The same script checks this: `round` ties just the depths that a buffer does, and a buffer never
// swaps two.
pub spec fn compares_plainly() -> Bool {
  every encoding: Encoding, first: F32, second: F32 {
    compares_alike(encoding, clamp(first), clamp(second))
  }
}

pub spec fn compares_alike(encoding: Encoding, a: F32, b: F32) -> Bool {
  (round(encoding, a) == round(encoding, b)) == (encoding.store(a) == encoding.store(b))
    and (a > b or encoding.store(a) <= encoding.store(b))
    and (a < b or encoding.store(a) >= encoding.store(b))
}

// What the depth tests suppose. With a bias they compare the stored bits themselves.
pub spec fn tests_plainly(bias: Bias) -> Bool {
  if bias == 0 { compares_plainly() } else { stores_plainly() }
}

// Returns the bits that a buffer holds for clamped depths.
pub inline fn store(encoding: Encoding, depths: Floats) -> Words {
  claim every k in 0..width { result[k] == stored_bits(encoding, depths[k]) }

  var stored = [u32(0); width]
  match encoding {
    :int16 => for k in 0..width { stored[k] = stored_bits(:int16, depths[k]) }
    :int24 => for k in 0..width { stored[k] = stored_bits(:int24, depths[k]) }
    :float16 => for k in 0..width { stored[k] = stored_bits(:float16, depths[k]) }
    :float32 => for k in 0..width { stored[k] = stored_bits(:float32, depths[k]) }
  }

  stored
}

// Moves 16 stored depths by a bias. Each goes no farther than it has room to, so 32 bits will do.
pub inline fn biased(format: Format, stored: Words, bias: Bias) -> Words {
  claim every k in 0..width { result[k] == format.biased(stored[k], bias) }

  if bias == 0 { return stored }
  (top, steps) = (format.encoding.top(), u32(bias.abs()))
  (down, up) = if (bias > 0) == (format.direction is :standard) {
    (steps, u32(0))
  } else {
    (u32(0), steps)
  }

  var moved = [u32(0); width]
  for k in 0..width {
    moved[k] = min(min(max(stored[k], down) - down, top) + up, top)
  }

  moved
}
