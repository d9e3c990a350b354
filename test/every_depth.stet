// Rounds every F32 from 0 to 1 into every encoding, both by vector instructions and plainly.
import parallel
import /src/depth { Encoding }
import /src/lanes { width }

const batch = 1 << 16

simd fn differences(encoding: Encoding, start: Int) -> Int {
  var found = 0, depths = [F32(0); width], clamped = [F32(0); width]
  for at in start..start + batch by width {
    for k in 0..width { depths[k] = F32.from_bits(u32.wrap(at) +% u32(k)) }
    for k in 0..width { clamped[k] = lanes.clamp(depths[k]) }
    stored = lanes.store(encoding, clamped)
    for k in 0..width { found += Int(stored[k] != encoding.store(depths[k])) }
  }

  found
}

fn main() -> u8 {
  batches = Int(F32(1.0).bits()) / batch + 1
  for encoding in Encoding.all {
    wrong = parallel.filled_by(batches, index => differences(encoding, index * batch)).sum()
    Console.print("{encoding.name}: {wrong} depths differ")
    if wrong > 0 { return 1 }
  }

  0
}
