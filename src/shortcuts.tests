import ./journey

// Returns the F32 that's `offset` places from halfway between two stored values.
fn near_halfway(encoding: Encoding, position: u32, offset: Int) -> F32 {
  stored = position % encoding.store(1.0)
  halfway = F32((encoding.value(stored) + encoding.value(stored + 1)) / 2.0)
  lanes.clamp(F32.from_bits(u32(max(Int(halfway.bits()) + offset, 0))))
}

fn expect_same_ties(encoding: Encoding, low: F32, high: F32) {
  quick = rounding(encoding, Interval { low, high }) else return
  expect (low.mul_add(quick.scale, quick.offset) == high.mul_add(quick.scale, quick.offset))
    == (encoding.store(low) == encoding.store(high))
}

test "a quick rounding ties just the depths that its format does" (
  encoding: Encoding,
  position: u32,
) {
  for offset in -2..2 {
    expect_same_ties(
      encoding,
      near_halfway(encoding, position, offset),
      near_halfway(encoding, position, offset + 1),
    )
  }
}

test "quick roundings, where the formats change their step" {
  edge: F32 = each(lanes.smallest_normal_half, 2.0 * lanes.smallest_normal_half, 0.25, 0.5)
  low = edge.bits() - each(u32(0), 1, 2, 0x1000, 0x1001)
  expect_same_ties(
    each(Encoding.all),
    F32.from_bits(low),
    F32.from_bits(edge.bits() + each(u32(0), 1, 2)),
  )
}

test "a shared outcome is that of the depth test" (
  format: Format,
  position: u32,
  apart: i8,
  is_first_in_front: Bool,
) {
  first = near_halfway(format.encoding, position, 0)
  second = near_halfway(format.encoding, position +% u32.wrap(apart / 32), apart % 3)
  depths = Reading {
    first: Interval.at(first),
    second: Interval.at(second),
    change: Interval.at(F64(second) - F64(first)),
  }

  (stored_first, stored_second) = (format.encoding.store(first), format.encoding.store(second))
  expect shared_outcome(format, depths, is_first_in_front)
    == journey.depth_test(stored_first, stored_second, format.direction, is_first_in_front)
}

// Returns a quotient that's rounded to `depth`, `part` / 128 of the way to the edge of those that
// are.
fn quotient_near(depth: F32, part: i8) -> F64 {
  neighbor = depth.nextafter(if part < 0 { -1.0 } else { 2.0 })
  F64(depth) + (F64(neighbor) - F64(depth)) * F64(part).abs() / 256.01
}

test "a shared outcome is right for any two quotients within the bounds" (
  format: Format,
  position: u32,
  apart: i8,
  parts: [i8; 2],
  slacks: [u8; 3],
  is_first_in_front: Bool,
) {
  encoding = format.encoding
  first = quotient_near(near_halfway(encoding, position, apart % 2), parts[0])
  second =
    quotient_near(near_halfway(encoding, position +% u32.wrap(apart / 32), apart % 3), parts[1])
  rooms = slacks.map(slack => first * [0.0, 1e-9, 1e-7, 1e-5, 1e-3, 0.6][slack % 6])
  depths = Reading {
    first: Interval.at(first).widen(rooms[0].abs()),
    second: Interval.at(second).widen(rooms[1].abs()),
    change: Interval.at(second - first).widen(rooms[2].abs()),
  }

  (stored_first, stored_second) = (encoding.store(F32(first)), encoding.store(F32(second)))
  outcome = journey.depth_test(stored_first, stored_second, format.direction, is_first_in_front)
  expect (shared_outcome(format, depths, is_first_in_front) else outcome) == outcome
  expect not (outcome is :reversed and is_in_order(depths, format.direction, is_first_in_front))
}

test "rounding twice can tie two quotients that are more than a step apart" {
  // Most of int16's values near 1 take 256 F32s, but this one takes 257.
  (low, high) = (F32.from_bits(0x3f7e_ff7f), F32.from_bits(0x3f7f_007f))
  (first, second) = (quotient_near(low, -127), quotient_near(high, 127))
  expect Encoding.int16.store(F32(first)) == Encoding.int16.store(F32(second))
  expect second - first > 1.003 / int16_top

  depths = Reading {
    first: Interval.at(first),
    second: Interval.at(second),
    change: Interval.at(second - first),
  }

  expect shared_outcome(:int16, depths, true) == :tied
}
