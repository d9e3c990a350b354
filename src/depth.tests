expect Format.all.size == format_count

const one_bits: u32 = 0x3f80_0000

test "known depths" {
  expect Encoding.all.map(encoding => encoding.store(1.0)) == [0xffff, 0xff_ffff, 0x3c00, one_bits]
  expect Encoding.all.map(encoding => encoding.store(0.5))
    == [0x8000, 0x80_0000, 0x3800, 0x3f00_0000]
}

test "a depth outside 0 to 1 is clamped" {
  encoding = each(Encoding.all)
  expect encoding.store(each(F32(0.0), F32.from_bits(0x8000_0000), F32(-1e-7))) == 0
  expect encoding.store(1.0000001) == encoding.store(1.0)
}

test "a depth is stored as the nearest value of its format" (encoding: Encoding, bits: u32) {
  // One depth from any of the exponents, and one from an even spread.
  for depth in [F32.from_bits(bits % (one_bits + 1)), F32(F64(bits) / F64(u32.max_value()))] {
    stored = encoding.store(depth)
    error = (encoding.value(stored) - depth).abs()
    expect error <= (encoding.value(stored + 1) - depth).abs()
    if stored > 0 { expect error <= (encoding.value(stored - 1) - depth).abs() }
  }
}

test "rounding never swaps two depths" (encoding: Encoding, a: F32, b: F32) {
  if a <= b { expect encoding.store(a) <= encoding.store(b) }
}

test "the top is what a depth of 1 is stored as" {
  encoding = each(Encoding.all)
  expect encoding.top() == encoding.store(1.0)
}

test "a bias moves a depth toward the camera, and a negative one away" {
  expect (Format.int16.biased(100, 3), Format.int16.biased(100, -3)) == (97, 103)
  expect (Format.int16_revz.biased(100, 3), Format.int16_revz.biased(100, -3)) == (103, 97)
}

test "a bias stops at the near and far limits" {
  format = each(Format.all)
  (encoding, near) = (format.encoding, if format.direction is :standard { 0.0 } else { 1.0 })
  stored = encoding.store(each(F32(0.0), F32(0.3), F32(1.0)))
  expect encoding.value(format.biased(stored, max_bias)) == near
  expect encoding.value(format.biased(stored, -max_bias)) == 1.0 - near
}

test "a bias counts subnormal values" {
  (half, single) = (Encoding.float16, Encoding.float32)
  expect half.value(Format.float16.biased(half.store(F32(2).powi(-14)), 1023)) == F64(2).powi(-24)
  expect single.value(Format.float32_revz.biased(0, 1)) == F64(2).powi(-149)
}
