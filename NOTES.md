# Notes

## Rules that must always hold
1. Each sampled pair is counted exactly once, as correct, tied, reversed or out of view, with any bias, edge on or not.
2. A near limit that `near` prints, suggested or not, takes nothing that I could see from any pair, even with `--pair`. It hides no sampled point of either surface. And however few columns, rows and frames I ask for, it cuts away no part of a first surface, in any frame or at any of the camera's stops.
3. What's out of view never lowers the suggested near limit.
4. The SIMD and plain versions store the same depths, with any bias.
5. A pair is only called correct if the depth test would draw the surface that's really in front.
6. A depth is rounded to the nearest value that its format has, and only a bias moves it from there.
7. A bias never changes what's in view.
8. If I write a printed least bias on its pair's line, `report` shows no tie or reversal for that pair in that format, and no bias nearer to 0 does that. "none" means that no bias does.
9. A map never shows a place as clean if a sample there is tied or reversed.

In every rule, a sampled point is "in view" as the 32-bit pipeline judges it.

## Other rules

### Scenes
- A scene's numbers are read to the nearest 64-bit float, so `1e3` and `2.0` are whole. They can't be beyond ±1e15, and a lens's must be at least 1e-15, so that their products fit in a 32-bit float.
- The limits are used and printed as 32-bit floats. A scene's are rounded from their 64-bit floats, and `--near` straight from its text.
- A camera that looks straight up or down has +x to its right. With one frame, the camera is at the first stop.
- A scene is refused if the eye is on its target at a stop or in a frame. Between stops, a difference along an axis counts as none if it's within 2e-15 of the stops' coordinates, since rounding can leave that much.

### Views and depths
- A point is in view if its distance ahead is from near to far and it's inside the picture, edges included. That's judged on the distance and not on clip z, so it's the same in every format.
- A pair with only one point in view is out of view, but `near` still counts and protects that point. That includes the first point of a pair that's seen edge on.
- A surface is seen from both sides, and no pair of surfaces hides another.
- Surfaces touch wherever the gap is 0 in 64-bit floats, even in one row of a changing gap, and from either side. That's just where a trace says "The surfaces touch here".
- A depth that rounding pushes outside 0 to 1 is clamped, and one that's halfway between two stored values goes to the even one. The float formats keep their subnormal values, and a bias counts them.

### near
- For the nearest visible point, a first surface counts with its edges, even if it's seen edge on or none of its own samples is in view. Its distance comes from the true geometry, and is then rounded to the nearest 32-bit float. A surface that only grazes the border of the view, to within rounding, may count or not.
- `near` says to keep the present limit if the one that it works out is no higher, as when the present limit cuts a first surface inside the picture.
- `near` counts only sampled points as "visible points", and suggests nothing if there's none, even if part of a surface is in view.
- If the pair alone has no visible sample or no room, `near --pair` answers as if it were alone.

### bias, map and trace
- A bias is printed without commas, and only shows in a heading or a trace if it isn't 0.
- A shift stops where the biased depth does, at the near or the far limit.
- A map's worst frame is the earliest with the most ties and reversals, and among those the most pairs in view.
- A map's options for tracing repeat any `--near` that it was given, as a 32-bit float.
- A trace's "depth with no rounding" is the one place that uses the limits as they were written, to the nearest 64-bit float. It's worked out in 64-bit floats.
- A trace's "distance to the next value" is between the distances that two neighboring stored values stand for: the point's, and the one above it, or at 1 the one below.
