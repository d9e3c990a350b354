// Checks that `shortcuts.shared_outcome` never parts two depths that are stored alike. The hardest
// two are the least and the greatest quotient that get one value, after rounding first to an F32
// and then to the format. This tries those for every stored value, or for float32 every 101st.
import parallel
import /src/bounds { Reading }
import /src/depth { Encoding, Format }
import /src/interval { Interval }
import /src/shortcuts

const jobs = 64

// Returns the least F64 that's stored as `stored` or more.
fn least_quotient(encoding: Encoding, stored: u32) -> F64 {
  var depth = F32((encoding.value(stored - 1) + encoding.value(stored)) / 2.0)
  while encoding.store(depth) >= stored { depth = depth.nextafter(-1.0) }
  while encoding.store(depth) < stored { depth = depth.nextafter(2.0) }
  halfway = (F64(depth.nextafter(-1.0)) + F64(depth)) / 2.0
  if F32(halfway) == depth { halfway } else { halfway.nextafter(2.0) }
}

// Tries a tied pair in tiles whose other depths reach a little or a long way to either side.
fn is_parted(format: Format, first: F64, second: F64) -> Bool {
  [first, first * 0.999, first * 1.001, first * 0.01, 0.99].any(other => {
    depths = Reading {
      first: Interval.at(first).join(Interval.at(other)),
      second: Interval.at(second).join(Interval.at(other + (second - first))),
      change: Interval.at(second - first),
    }

    (shortcuts.shared_outcome(format, depths, true) else :tied) is not :tied
  })
}

fn count_parted(format: Format, job: Int) -> Int {
  (encoding, stride) = (format.encoding, if format.encoding is :float32 { 101 } else { 1 })
  top = Int(encoding.store(1.0))
  var parted = 0
  for stored in job * stride..top + 1 by jobs * stride {
    // Depths beyond 0 and 1 are clamped.
    low = if stored == 0 { -0.5 } else { least_quotient(encoding, u32(stored)) }
    high = if stored == top {
      1.5
    } else {
      least_quotient(encoding, u32(stored + 1)).nextafter(0.0)
    }

    parted += Int(is_parted(format, low, high) or is_parted(format, high, low))
  }

  parted
}

fn main() -> u8 {
  for format in Format.all.filter(format => format.direction is :standard) {
    parted = parallel.filled_by(jobs, job => count_parted(format, job)).sum()
    Console.print("{format.label}: {parted} ties are missed")
    if parted > 0 { return 1 }
  }

  0
}
