# Notes

## Open questions
SPEC.md is a short brief. These are the readings that were chosen.

- **Which two points make a pair?** A sample on the first surface, and the point of the second surface that's on the same line of sight, since those two compete for a pixel. The second surface has no edges, like the wall behind a poster.
- **Is a pair in view if only one of its points is?** No, since nothing competes. But that point still counts as visible when a near limit is suggested.
- **What does a suggested near limit protect?** The samples, in the frames that were sampled. It leaves a margin, but knows nothing of what lies between them.

## Rules that must always hold
1. Each sampled pair is counted exactly once, as correct, tied, reversed or out of view.
2. A suggested near limit never hides a sample that I could see before.
3. The SIMD and plain versions store the same depths.
4. A pair is only called correct if the depth test would draw the surface that's really in front.
5. A depth is stored as the nearest value that its format has.
6. A map never shows a place as clean if a sample there is tied or reversed.
