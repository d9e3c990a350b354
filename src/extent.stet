// Bounds on floats that need no room for rounding. Each operation is done on the ends in the same
// precision as on the numbers between them, and rounding never swaps two results.

// An end that's NaN is no bound at all.
pub data Extent<T: Float + Ordered> { low: T, high: T }

const unknown = Extent { low: -F64.infinity(), high: F64.infinity() }

// A NaN is within every extent.
pub spec fn Extent.holds(self, value: T) -> Bool { not (value < @low or value > @high) }

pub inline fn Extent.shift(self, by: T) -> Extent<T> {
  claim every a: T {
    if @holds(a) { result.holds(a + by) }
  }

  Extent { low: @low + by, high: @high + by }
}

pub inline fn Extent.minus(self, amount: T) -> Extent<T> {
  claim every a: T {
    if @holds(a) { result.holds(a - amount) }
  }

  Extent { low: @low - amount, high: @high - amount }
}

pub inline fn Extent.plus(self, other: Extent<T>) -> Extent<T> {
  claim every a: T, b: T {
    if @holds(a) and other.holds(b) { result.holds(a + b) }
  } by {
    prove @shift(b).holds(a + b) and other.shift(a).holds(b + a)
    prove other.shift(@low).holds(b + @low) and other.shift(@high).holds(b + @high)
    prove @shift(other.low).holds(a + other.low) and @shift(other.high).holds(a + other.high)
  }

  Extent { low: @low + other.low, high: @high + other.high }
}

pub inline fn Extent.scale(self, factor: T) -> Extent<T> {
  claim every a: T {
    if @holds(a) { result.holds(a * factor) }
  }

  (low, high) = (@low * factor, @high * factor)
  if factor >= 0.0 { Extent { low, high } } else { Extent { low: high, high: low } }
}

pub inline fn negate(extent: Extent<F64>) -> Extent<F64> {
  claim every a: F64 {
    if extent.holds(a) { result.holds(-a) }
  }

  Extent { low: -extent.high, high: -extent.low }
}

pub inline fn to_f32(extent: Extent<F64>) -> Extent<F32> {
  claim every a: F64 {
    if extent.holds(a) { result.holds(F32(a)) }
  }

  Extent { low: F32(extent.low), high: F32(extent.high) }
}

inline fn is_finite(extent: Extent<F64>) -> Bool {
  extent.low.is_finite() and extent.high.is_finite()
}

inline fn between(a: F64, b: F64) -> Extent<F64> {
  if a < b { Extent { low: a, high: b } } else { Extent { low: b, high: a } }
}

inline fn join(a: Extent<F64>, b: Extent<F64>) -> Extent<F64> {
  Extent { low: between(a.low, b.low).low, high: between(a.high, b.high).high }
}

pub inline fn product(left: Extent<F64>, right: Extent<F64>) -> Extent<F64> {
  claim every a: F64, b: F64 {
    if left.holds(a) and right.holds(b) { result.holds(a * b) }
  } by {
    product_is_between(left, a, b)
    product_is_between(right, b, left.low)
    product_is_between(right, b, left.high)
  }

  if not (is_finite(left) and is_finite(right)) { return unknown }
  join(
    between(left.low * right.low, left.low * right.high),
    between(left.high * right.low, left.high * right.high),
  )
}

pub inline fn quotient(top: Extent<F64>, bottom: Extent<F64>) -> Extent<F64> {
  claim every a: F64, b: F64 {
    if top.holds(a) and bottom.holds(b) { result.holds(a / b) }
  } by {
    quotient_is_between(top, a, b)
    inverse_is_between(bottom, b, top.low)
    inverse_is_between(bottom, b, top.high)
  }

  if not (is_finite(top) and is_finite(bottom) and (bottom.low > 0.0 or bottom.high < 0.0)) {
    return unknown
  }

  join(
    between(top.low / bottom.low, top.low / bottom.high),
    between(top.high / bottom.low, top.high / bottom.high),
  )
}

spec fn is_between(value: F64, a: F64, b: F64) -> Bool { a <= value <= b or b <= value <= a }

proof fn product_is_between(ends: Extent<F64>, a: F64, factor: F64) {
  claim if is_finite(ends) and ends.low <= a <= ends.high and factor.is_finite() {
    is_between(a * factor, ends.low * factor, ends.high * factor)
  }
}

proof fn quotient_is_between(ends: Extent<F64>, a: F64, bottom: F64) {
  claim if is_finite(ends) and ends.low <= a <= ends.high and bottom.is_finite() and bottom != 0.0 {
    is_between(a / bottom, ends.low / bottom, ends.high / bottom)
  }
}

proof fn inverse_is_between(ends: Extent<F64>, b: F64, top: F64) {
  claim if is_finite(ends)
      and ends.low <= b <= ends.high
      and (ends.low > 0.0 or ends.high < 0.0)
      and top.is_finite() {
    is_between(top / b, top / ends.low, top / ends.high)
  }
}
