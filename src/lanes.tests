// Tries the F32s on both sides of a depth.
fn expect_agreement_around(encoding: Encoding, bits: u32) {
  for start in [bits -% width, bits] {
    depths = floats(k => F32.from_bits(start +% u32(k)))
    clamped = floats(k => clamp(depths[k]))
    expect store(encoding, clamped)[..] == depths.map(depth => encoding.store(depth))
  }
}

test "the ends of each range, and what lies beyond them" {
  edge: F32 = each(0.0, smallest_normal_half, 0.5, 1.0, -1.0, F32.infinity())
  expect_agreement_around(each(Encoding.all), edge.bits())
}

test "halfway between two stored values" (encoding: Encoding, position: u32) {
  stored = position % encoding.store(1.0)
  halfway = (encoding.value(stored) + encoding.value(stored + 1)) / 2.0
  expect_agreement_around(encoding, F32(halfway).bits())
}

test "what the proofs suppose of rounding, just as they word it" (
  encoding: Encoding,
  bits: u32,
  apart: u16,
) {
  low = bits % F32(1.0).bits()
  (a, b) = (F32.from_bits(low), clamp(F32.from_bits(low + apart)))
  claim compares_alike(encoding, a, b) and compares_alike(encoding, b, a)
}

test "a bias moves each lane as it does a single depth" (
  format: Format,
  stored: Words,
  bias: Bias,
) {
  expect biased(format, stored, bias)[..] == stored.map(bits => format.biased(bits, bias))
}
