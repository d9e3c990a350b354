// The biases that make a set of pairs correct. A pair only limits them from one side, so they're
// always a range.
import ./depth { Bias, Format, max_bias }
import ./journey { depth_test }

// Each bias from `low` to `high` cures the pairs in one format. `nearest` and `farthest` are the
// least and greatest ranks of their first points. The defaults are for no pairs.
pub data Cure {
  low: Int = -max_bias,
  high: Int = max_bias,
  nearest: Int = Int.max_value(),
  farthest: Int = 0,
}

// Returns how many stored values from the near limit's these bits are. It's its own inverse.
pub inline fn rank(format: Format, stored: Int) -> Int {
  if format.direction is :standard { stored } else { Int(format.encoding.top()) - stored }
}

// Takes the stored depths of one pair in view, before any bias.
pub inline fn Cure.of(format: Format, first: u32, second: u32, is_first_in_front: Bool) -> Cure {
  claim every bias: Bias {
    spec outcome =
      depth_test(format.biased(first, bias), second, format.direction, is_first_in_front)
    if max(first, second) <= format.encoding.top() { result.has(bias) == (outcome is :correct) }
  }

  // A depth stops at a limit, so no bias takes it past a second point that's already there.
  (own, other) = (rank(format, first), rank(format, second))
  low = if other == 0 { max_bias + 1 } else { own - other + 1 }
  high = if other == format.encoding.top() { -max_bias - 1 } else { own - other - 1 }
  any_bias = Cure { nearest: own, farthest: own }
  if is_first_in_front { Cure { ..any_bias, low } } else { Cure { ..any_bias, high } }
}

pub spec fn Cure.has(self, bias: Int) -> Bool { @low <= bias <= @high }

// Returns the cure for both sets of pairs together.
pub inline fn Cure.plus(self, other: Cure) -> Cure {
  Cure {
    low: max(@low, other.low),
    high: min(@high, other.high),
    nearest: min(@nearest, other.nearest),
    farthest: max(@farthest, other.farthest),
  }
}

// Returns the bias that's nearest to 0.
pub fn Cure.least(self) -> Bias? {
  claim if result is some(least) { @has(least) }
  claim every bias: Bias {
    if @has(bias) {
      result is some(least) and (least == bias or least.abs() < bias.abs())
    }
  }

  if @low > @high { return none }
  Bias.of(Int(0).clamp(@low, @high))
}
