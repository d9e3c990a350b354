// A quick way to the second points of a strip, for a surface at any angle.
//
// Along a row the reach would be constant if nothing were rounded, so the second points nearly lie
// on a straight line. This follows that line in pairs of F32s, a little below it and a little
// above. Where both round to the same F32, so does the plain pipeline's point.
import ./bounds { Stray }
import ./camera { Vector }
import ./edge_on
import ./journey { Shot }
import ./lanes { Doubles, Floats, Mask, doubles, floats, mask_where }
import ./vector { Positions, Spots }

// How far a line may be followed. The room for rounding below depends on this.
pub const max_steps = 32

// One coordinate of 16 rows. Its coarse part is in such large units that it's never rounded.
data Track { coarse: Floats, coarse_step: Floats, fine: Floats, fine_step: Floats, spread: F32 }

// The coordinate is never larger than `size`, or further than `stray` from the line.
inline fn Track.new(start: Doubles, step: Doubles, size: F64, stray: F64) -> Track {
  // A step is at most twice the size, and 2²⁴ units are more than that.
  unit = lanes.power_below((size + stray) * 2.01) / 8_388_608.0
  rounder = unit * 6_755_399_441_055_744.0  // 1.5 × 2⁵²
  (coarse, coarse_step) =
    (doubles(k => start[k] + rounder - rounder), doubles(k => step[k] + rounder - rounder))

  // The fine part stays within 16 units, and rounding moves it by up to 2⁻²⁴ of that three times.
  room = stray * 1.01 + unit * 50.0 / 16_777_216.0
  Track {
    coarse: floats(k => F32(coarse[k])),
    coarse_step: floats(k => F32(coarse_step[k])),
    fine: floats(k => F32(start[k] - coarse[k] - room)),
    fine_step: floats(k => F32(step[k] - coarse_step[k])),
    spread: F32(2.0 * room),
  }
}

// Returns what a number below the coordinate rounds to, and what one above it does.
inline fn Track.after(self, steps: F32) -> (Floats, Floats) {
  coarse = floats(k => @coarse_step[k].mul_add(steps, @coarse[k]))
  fine = floats(k => @fine_step[k].mul_add(steps, @fine[k]))
  (floats(k => coarse[k] + fine[k]), floats(k => coarse[k] + (fine[k] + @spread)))
}

pub type Partners { x: Track, y: Track, z: Track }

// Starts from the spots of 16 rows in one column. `step` leads to the next column.
pub inline fn Partners.new(shot: Shot, spots: Spots, step: Vector, stray: Stray) -> Partners {
  (second, reach) = vector.follow_sight(shot, spots, edge_on.no_slack)

  // Lines of sight that fan out from the eye stretch the step.
  fan = if shot.lens.projection is :perspective(_) { 1.0 } else { 0.0 }
  stretch = doubles(k => 1.0 + fan * reach[k])
  Partners {
    x: Track(second.0, doubles(k => step.x * stretch[k]), stray.sizes.x, stray.limits.x),
    y: Track(second.1, doubles(k => step.y * stretch[k]), stray.sizes.y, stray.limits.y),
    z: Track(second.2, doubles(k => step.z * stretch[k]), stray.sizes.z, stray.limits.z),
  }
}

// Returns the second points some columns on, and clears the lanes of `sure` that may be wrong.
pub inline fn Partners.after(self, steps: F32, edit sure: Mask) -> Positions {
  (x, y, z) = (@x.after(steps), @y.after(steps), @z.after(steps))
  sure &= mask_where(k => (x.0[k] == x.1[k]) & (y.0[k] == y.1[k]) & (z.0[k] == z.1[k]))
  Positions { x: x.0, y: y.0, z: z.0 }
}
