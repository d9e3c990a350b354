test "the least bias puts the first point one value to its own side of the second" {
  (first, is_first_in_front, least) =
    each((102, true, 3), (100, true, 1), (99, true, 0), (98, false, -3), (500, false, 0))
  expect Cure.of(:int16, u32(first), 100, is_first_in_front).least() == least
  expect Cure.of(:int16_revz, u32(1000 - first), 900, is_first_in_front).least() == least
}

test "nothing cures two ties that are seen from opposite sides" {
  expect Cure.of(:int24, 7, 7, true).plus(Cure.of(:int24, 9, 9, false)).least() is none
}

test "two pairs can leave just one bias" {
  expect Cure.of(:int24, 7, 7, true).plus(Cure.of(:int24, 11, 9, false))
    == Cure { low: 1, high: 1, nearest: 7, farthest: 11 }
}

test "nothing gets past a second point at a limit" {
  format = each(Format.all)
  top = format.encoding.top()
  (near, far) = if format.direction is :standard { (u32(0), top) } else { (top, u32(0)) }
  expect Cure.of(format, near, near, true).least() is none
  expect Cure.of(format, far, far, false).least() is none
  expect Cure.of(format, near, near, false).least() == -1
  expect Cure.of(format, far, far, true).least() == 1
}
