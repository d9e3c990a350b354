# Notes

## Open questions
SPEC.md is a short brief. These are the readings that were chosen.

- **Which two points make a pair?** A sample on the first surface, and the point of the second surface that's on the same line of sight, since those two compete for a pixel. The second surface has no edges, like the wall behind a poster.
- **Is a pair in view if only one of its points is?** No, since nothing competes. But that point still counts as visible when a near limit is suggested.
- **What does a suggested near limit protect?** The samples, in the frames that were sampled. It leaves a margin, but knows nothing of what lies between them. With 4 columns, rows and frames, street.scene is told 3.1, though a finer grid sees a point at 3.01. The alternative is to protect whole surfaces along the whole path, which would give lower limits.
- **Do surfaces that touch compete when they're seen exactly edge on?** No: they cover no pixel, so the pair is out of view. The alternative is tied, as it is from the slightest angle.
- **Does every pair have to be carried through the pipeline?** Only `compare` does that. The other commands skip a tile's samples where bounds on the rounding leave only one outcome, and print the same counts.

## Rules that must always hold
1. Each sampled pair is counted exactly once, as correct, tied, reversed or out of view.
2. A suggested near limit never hides a sample that I could see before.
3. The SIMD and plain versions store the same depths.
4. A pair is only called correct if the depth test would draw the surface that's really in front.
5. A depth is stored as the nearest value that its format has.
6. A map never shows a place as clean if a sample there is tied or reversed.

## Other rules
- A point is in view if its distance ahead is from near to far and it's inside the picture, edges included. That's judged on the distance and not on clip z, so it's the same in every format. A depth that rounding pushes outside 0 to 1 is clamped.
- A depth that's halfway between two stored values goes to the even one. `float16` keeps its subnormal values.
- Surfaces that touch exactly are tied, unless they're seen exactly edge on. A surface is seen from both sides, and no pair of surfaces hides another.
- A pair is out of view if its line of sight never meets the second surface.
- A camera that looks straight up or down has +x to its right. A scene is refused if the eye is on its target at a stop or in a frame. Between stops, a difference along an axis counts as none if it's within 2e-15 of the stops' coordinates, since rounding can leave that much. With one frame, the camera is at the first stop.
- The suggested near limit is 90% of the distance to the nearest visible point, rounded down to two digits. It's never lower than the present limit, and is only suggested if it lowers the flicker of all the formats added together. One format may get a little worse, which the table shows.
- A map's worst frame is the earliest with the most ties and reversals, and among those the most pairs in view.
- A map's options for tracing repeat any `--near` that it was given.
- A trace's "distance to the next value" is between the distances that two neighboring stored values stand for: the point's, and the one above it, or at 1 the one below.
- A scene's numbers can't be beyond ±1e15, and a lens's must be at least 1e-15, so that their products fit in a 32-bit float. Columns, rows and frames stop at a million each, so that their product fits in 64 bits. That product times the number of pairs stops at 2⁵², so that every count fits.
