import ./journey

// Returns the F32 that's `offset` places from halfway between two stored values.
fn near_halfway(encoding: Encoding, position: u32, offset: Int) -> F32 {
  stored = position % encoding.store(1.0)
  halfway = F32((encoding.value(stored) + encoding.value(stored + 1)) / 2.0)
  lanes.clamp(F32.from_bits(u32(max(Int(halfway.bits()) + offset, 0))))
}

fn expect_same_ties(encoding: Encoding, low: F32, high: F32) {
  quick = rounding(encoding, Interval { low, high }) else return
  expect (low.mul_add(quick.scale, quick.offset) == high.mul_add(quick.scale, quick.offset))
    == (encoding.store(low) == encoding.store(high))
}

test "a quick rounding ties just the depths that its format does" (
  encoding: Encoding,
  position: u32,
) {
  for offset in -2..2 {
    expect_same_ties(
      encoding,
      near_halfway(encoding, position, offset),
      near_halfway(encoding, position, offset + 1),
    )
  }
}

test "quick roundings, where the formats change their step" {
  edge: F32 = each(lanes.smallest_normal_half, 2.0 * lanes.smallest_normal_half, 0.25, 0.5)
  low = edge.bits() - each(u32(0), 1, 2, 0x1000, 0x1001)
  expect_same_ties(
    each(Encoding.all),
    F32.from_bits(low),
    F32.from_bits(edge.bits() + each(u32(0), 1, 2)),
  )
}

test "a shared outcome is that of the depth test" (
  format: Format,
  position: u32,
  apart: i8,
  is_first_in_front: Bool,
) {
  first = near_halfway(format.encoding, position, 0)
  second = near_halfway(format.encoding, position +% u32.wrap(apart / 32), apart % 3)
  depths = Reading {
    first: Interval.at(first),
    second: Interval.at(second),
    change: Interval.at(F64(second) - F64(first)),
  }

  (stored_first, stored_second) = (format.encoding.store(first), format.encoding.store(second))
  expect shared_outcome(format, depths, is_first_in_front)
    == journey.depth_test(stored_first, stored_second, format.direction, is_first_in_front)
}
