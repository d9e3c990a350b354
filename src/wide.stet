// Numbers with about 32 digits, each kept as the sum of two F64s. This is known as double-double
// arithmetic.

// `rounded` is the nearest F64, so it has the number's sign, and `rest` is what that leaves out.
pub type Wide { pub readonly rounded: F64, rest: F64 }

pub fn Wide.new(value: F64) -> Wide { Wide { rounded: value, rest: 0.0 } }

// Returns a + b exactly.
fn sum(a: F64, b: F64) -> Wide {
  rounded = a + b
  from_b = rounded - a
  Wide { rounded, rest: (a - (rounded - from_b)) + (b - from_b) }
}

pub fn Wide.negate(self) -> Wide { Wide { rounded: -@rounded, rest: -@rest } }

pub fn Wide.plus(self, other: Wide) -> Wide {
  (high, low) = (sum(@rounded, other.rounded), sum(@rest, other.rest))
  most = sum(high.rounded, high.rest + low.rounded)
  sum(most.rounded, most.rest + low.rest)
}

pub fn Wide.minus(self, other: Wide) -> Wide { @plus(other.negate()) }

pub fn Wide.times(self, other: Wide) -> Wide {
  product = @rounded * other.rounded
  error = @rounded.mul_add(other.rounded, -product)
  sum(product, error + (@rounded * other.rest + @rest * other.rounded))
}

pub fn Wide.over(self, other: Wide) -> Wide {
  quotient = @rounded / other.rounded
  remainder = @minus(other.times(Wide(quotient)))
  sum(quotient, remainder.rounded / other.rounded)
}
