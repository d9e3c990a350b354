// Checks `lanes.quotient` against a real division, on every pair of significands that could fail.
//
// Before its last rounding, its result is within 3 / 2²⁴ of a step of the true quotient. So it can
// only round the wrong way if that's as close to halfway between two F32s. For 24-bit significands
// z and w, that means `halfway * w = z * 2^shift + miss`, where `halfway` is an odd number of 25
// bits, `shift` is 24 or 25, and `miss` is no more than 6 either way. Exponents change nothing.
import parallel
import /src/lanes

const batch = 1 << 12

// Each round of Newton's method doubles the number of bits that are right.
fn inverse(odd: u32) -> u32 {
  var guess = odd
  for _ in 0..4 { guess = guess *% (2 -% odd *% guess) }
  guess
}

data Results { tried: Int = 0, wrong: Int = 0 }

simd fn try_batch(start: Int) -> Results {
  var results = Results {}
  for halfway in start + 1..start + batch by 2 {
    undo = Int(inverse(u32(halfway)))
    for shift in 24..=25 {
      for miss in -8..=8 {
        w = (miss * undo) & ((1 << shift) - 1)
        z = (halfway * w - miss) >> shift
        if not (1 << 23 <= w < 1 << 24 and z < 1 << 24) { continue }
        results.tried += 1
        results.wrong += Int(lanes.quotient(F32(z), F32(w), 1.0 / F32(w)) != F32(z) / F32(w))
      }
    }
  }

  results
}

fn main() -> u8 {
  all = parallel.filled_by((1 << 24) / batch, index => try_batch((1 << 24) + index * batch))
  (tried, wrong) = (all.sum(results => results.tried), all.sum(results => results.wrong))
  Console.print("{wrong} of {tried} hard quotients differ")
  if wrong == 0 and tried > 1 << 24 { 0 } else { 1 }
}
