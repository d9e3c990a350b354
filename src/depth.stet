// The formats of a depth buffer, and how a depth from 0 to 1 is rounded into each.

// A standard buffer has 0 at the near limit and 1 at the far one. Reverse Z swaps them.
pub type Direction = standard | reverse_z

pub type Encoding = int16 | int24 | float16 | float32

pub table Format | label: Str     | encoding: Encoding | direction: Direction {
  int16          | "int16"        | :int16             | :standard
  int24          | "int24"        | :int24             | :standard
  float16        | "float16"      | :float16           | :standard
  float32        | "float32"      | :float32           | :standard
  int16_revz     | "int16-revz"   | :int16             | :reverse_z
  int24_revz     | "int24-revz"   | :int24             | :reverse_z
  float16_revz   | "float16-revz" | :float16           | :reverse_z
  float32_revz   | "float32-revz" | :float32           | :reverse_z
}

// These two write their cases out, so that the SIMD code is compiled for each in turn.
pub inline fn each_direction(action: fn(Direction)) {
  action(:standard)
  action(:reverse_z)
}

pub inline fn Direction.each_format(self, action: fn(Format)) {
  if self is :standard {
    action(:int16)
    action(:int24)
    action(:float16)
    action(:float32)
  } else {
    action(:int16_revz)
    action(:int24_revz)
    action(:float16_revz)
    action(:float32_revz)
  }
}

pub inline fn each_format(action: fn(Format)) {
  each_direction(direction => direction.each_format(action))
}

pub const format_count = 8
pub const int16_top = 65_535.0
pub const int24_top = 16_777_215.0

// Returns the bits that the buffer holds for a depth. In every encoding, a greater depth never
// gets a smaller number, so a depth test can compare them as integers.
pub inline fn Encoding.store(self, depth: F32) -> u32 {
  claim never panics

  // Rounding can push a depth just outside 0 to 1, and a GPU clamps it too. -0 becomes 0.
  positive: F32 = if depth > 0.0 { depth } else { 0.0 }
  clamped: F32 = if positive < 1.0 { positive } else { 1.0 }
  match self {
    :int16 => nearest_step(clamped, int16_top)
    :int24 => nearest_step(clamped, int24_top)
    :float16 => clamped.half_bits()
    :float32 => clamped.bits()
  }
}

// The product is exact in an F64. In an F32 it would be rounded twice.
inline fn nearest_step(depth: F32, top: F64) -> u32 {
  step = (F64(depth) * top).round_half_even()
  u32(step.to_int(0, u32.max_value()) else panic("a clamped depth has a step"))
}

// Returns the depth that stored bits stand for.
pub fn Encoding.value(self, stored: u32) -> F64 {
  match self {
    :int16 => F64(stored) / int16_top
    :int24 => F64(stored) / int24_top
    :float16 => F32.from_half_bits(u16(stored))
    :float32 => F32.from_bits(stored)
  }
}

// Returns the bits for a depth of 1. Each number from 0 up to these stands for one stored value.
pub inline fn Encoding.top(self) -> u32 {
  match self {
    :int16 => 0xffff
    :int24 => 0xff_ffff
    :float16 => 0x3c00
    :float32 => 0x3f80_0000
  }
}

// How many stored values a depth is moved toward the camera.
pub const max_bias = 2_000_000_000
pub type Bias = Int where -max_bias <= it <= max_bias

// Moves stored bits by a bias, and stops at the depths 0 and 1.
pub inline fn Format.biased(self, stored: u32, bias: Bias) -> u32 {
  if bias == 0 { return stored }
  moved = if @direction is :standard { Int(stored) - bias } else { Int(stored) + bias }
  u32(moved.clamp(0, @encoding.top()))
}
