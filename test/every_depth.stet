// Rounds every F32 from 0 to 1 into every encoding, both by vector instructions and plainly.
import parallel
import /src/depth { Encoding }
import /src/lanes { width }

const batch = 1 << 16

// The depth tests compare rounded floats, so each has to stand for just the bits that are stored.
inline fn rounded_form(encoding: Encoding, stored: u32) -> F32 {
  if encoding is :int16 | :int24 { F32(stored) } else { F32(encoding.value(stored)) }
}

simd fn differences(encoding: Encoding, start: Int) -> Int {
  // If each depth is stored no lower than the F32 before it, no two are ever swapped.
  var previous = encoding.store(F32.from_bits(u32(max(start - 1, 0))))
  var found = 0, depths = [F32(0); width], clamped = [F32(0); width]
  for at in start..start + batch by width {
    for k in 0..width { depths[k] = F32.from_bits(u32.wrap(at) +% u32(k)) }
    for k in 0..width { clamped[k] = lanes.clamp(depths[k]) }
    rounded = lanes.floats(k => lanes.round(encoding, clamped[k]))
    stored = lanes.store(encoding, clamped)
    for k in 0..width {
      expected = encoding.store(depths[k])
      found += Int(stored[k] != expected or rounded[k] != rounded_form(encoding, expected))
      found += Int(expected < previous or expected > encoding.top())
      previous = expected
    }
  }

  found
}

fn main() -> u8 {
  batches = Int(F32(1.0).bits()) / batch + 1
  for encoding in Encoding.all {
    wrong = parallel.filled_by(batches, index => differences(encoding, index * batch)).sum()
    Console.print("{encoding.name}: {wrong} depths differ")
    if wrong > 0 { return 1 }
  }

  0
}
