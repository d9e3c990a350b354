// Arithmetic on ranges of finite numbers. The ends aren't rounded outward, so a caller has to leave
// room for an F64's rounding.

pub data Interval { low: F64, high: F64 }

inline fn lesser(a: F64, b: F64) -> F64 {
  if a < b { a } else { b }
}

inline fn greater(a: F64, b: F64) -> F64 {
  if a > b { a } else { b }
}

pub inline fn Interval.at(value: F64) -> Interval { Interval { low: value, high: value } }

pub inline fn Interval.widen(self, by: F64) -> Interval {
  Interval { low: @low - by, high: @high + by }
}

pub inline fn Interval.shift(self, by: F64) -> Interval {
  Interval { low: @low + by, high: @high + by }
}

pub inline fn Interval.negate(self) -> Interval { Interval { low: -@high, high: -@low } }

pub inline fn Interval.plus(self, other: Interval) -> Interval {
  Interval { low: @low + other.low, high: @high + other.high }
}

pub inline fn Interval.times(self, other: Interval) -> Interval {
  (a, b) = (@low * other.low, @low * other.high)
  (c, d) = (@high * other.low, @high * other.high)
  Interval { low: lesser(lesser(a, b), lesser(c, d)), high: greater(greater(a, b), greater(c, d)) }
}

// The interval mustn't hold 0.
pub inline fn Interval.reciprocal(self) -> Interval {
  Interval { low: 1.0 / @high, high: 1.0 / @low }
}

pub inline fn Interval.join(self, other: Interval) -> Interval {
  Interval { low: lesser(@low, other.low), high: greater(@high, other.high) }
}

pub inline fn Interval.width(self) -> F64 { @high - @low }

// The greatest absolute value that it holds.
pub inline fn Interval.size(self) -> F64 { greater(-@low, @high) }

// How far it stays from 0, which is negative if it goes to both sides.
pub inline fn Interval.clearance(self) -> F64 { greater(@low, -@high) }

pub inline fn Interval.holds(self, value: F64) -> Bool { @low <= value <= @high }

test "a result holds that of any two numbers in the operands" (a: i8, b: i8, c: i8, d: i8) {
  left = Interval.at(F64(a)).join(Interval.at(F64(b)))
  right = Interval.at(F64(c)).join(Interval.at(F64(d)))
  (x, y) = (F64(each(a, b)), F64(each(c, d)))
  expect left.times(right).holds(x * y)
  expect left.plus(right.negate()).holds(x - y)
  expect left.clearance() <= x.abs() <= left.size()
  if left.clearance() > 0.0 { expect left.reciprocal().holds(1.0 / x) }
}
