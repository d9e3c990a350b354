// What the bounds on a tile's depths say about one format.
import ./bounds { Reading }
import ./depth { Direction, Encoding, Format, int16_top, int24_top }
import ./interval { Interval }
import ./journey { Outcome }
import ./lanes { power_below }
import ./verdicts { Rounding }

// Returns the distance between the stored values around a depth. It's no greater for lower depths.
inline fn step_at(encoding: Encoding, depth: F64) -> F64 {
  match encoding {
    :int16 => 1.0 / int16_top
    :int24 => 1.0 / int24_top
    :float16 => power_below(
      if depth > lanes.smallest_normal_half { depth } else { lanes.smallest_normal_half }
    ) / 1024.0
    :float32 => power_below(depth) / 8_388_608.0
  }
}

// Whether the encoding gives each F32 in the range a value of its own.
pub inline fn keeps_every_bit(encoding: Encoding, depths: Interval) -> Bool {
  encoding is :float32 or (encoding is :int24 and F32(depths.low) > 0.5)
}

// Returns the outcome of two different stored depths, given the second less the first.
inline fn outcome_apart(change: F64, direction: Direction, is_first_in_front: Bool) -> Outcome {
  is_first_drawn = (change > 0.0) == (direction is :standard)
  if is_first_drawn == is_first_in_front { :correct } else { :reversed }
}

// Whether each pair is either correct or tied, in every format that has this direction.
pub inline fn is_in_order(depths: Reading, direction: Direction, is_first_in_front: Bool) -> Bool {
  depths.change.clearance() > 0.0
    and outcome_apart(depths.change.low, direction, is_first_in_front) is :correct
}

// Returns the one value that all these depths are rounded to, if there is one.
inline fn only_value(encoding: Encoding, depths: Interval) -> F32? {
  low = lanes.round(encoding, lanes.clamp(F32(depths.low)))
  if low == lanes.round(encoding, lanes.clamp(F32(depths.high))) { low } else { none }
}

// Returns the outcome that every pair has, if the bounds leave only one.
pub inline fn shared_outcome(format: Format, depths: Reading, is_first_in_front: Bool) -> Outcome? {
  (encoding, both) = (format.encoding, depths.both())
  step = step_at(encoding, both.high)

  // Two numbers that are more than a step apart aren't rounded to the same value. Most encodings
  // round twice, first to an F32.
  needed = step_at(:float32, both.high) + if keeps_every_bit(encoding, both) { 0.0 } else { step }
  if 0.0 < both.low and both.high < 1.0 and depths.change.clearance() > needed * 1.001 {
    return outcome_apart(depths.change.low, format.direction, is_first_in_front)
  }

  if depths.first.width() > step { return none }
  (first, second) =
    (try only_value(encoding, depths.first), try only_value(encoding, depths.second))
  if first == second { return :tied }
  outcome_apart(F64(second) - F64(first), format.direction, is_first_in_front)
}

// Returns a quick way to round these depths, which have to be from 0 to 1, if they have one.
pub inline fn rounding(encoding: Encoding, depths: Interval) -> Rounding? {
  if keeps_every_bit(encoding, depths) { return Rounding { scale: 1.0, offset: 0.0 } }
  match encoding {
    :int16 => Rounding { scale: F32(int16_top), offset: lanes.two_to_23 }
    :int24 if depths.high <= 0.5 => Rounding { scale: F32(int24_top), offset: lanes.two_to_23 }

    // A sum with 2²³ steps is rounded to whole steps.
    :float16 if step_at(encoding, depths.low) == step_at(encoding, depths.high) => {
      Rounding { scale: 1.0, offset: F32(step_at(encoding, depths.low)) * lanes.two_to_23 }
    }
    else => none
  }
}
