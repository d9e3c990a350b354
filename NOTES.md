# Notes

## Open questions
None.

## Rules that must always hold
1. Each sampled pair is counted exactly once, as correct, tied, reversed or out of view, with any bias, edge on or not.
2. A near limit that `near` prints, suggested or not, never hides a sampled point that I could see before, on either surface of any pair, even with `--pair`.
3. The SIMD and plain versions store the same depths, with any bias.
4. A pair is only called correct if the depth test would draw the surface that's really in front.
5. A depth is rounded to the nearest value that its format has, and only a bias moves it from there.
6. A map never shows a place as clean if a sample there is tied or reversed.
7. A near limit that `near` prints, suggested or not, never cuts away a part of any pair's first surface that I could see in one of the scene's frames or at one of the camera's stops, however few columns, rows and frames I ask for, and whichever pair I ask about.
8. What's out of view never lowers the suggested near limit.
9. If I write a printed least bias on its pair's line, `report` shows no tie or reversal for that pair in that format, and no bias nearer to 0 does that. "none" means that no bias does.
10. A bias never changes what's in view.

In every rule, a sampled point is "in view" as the 32-bit pipeline judges it.

## Other rules
- A pair is a sample on the first surface, and the second surface's point on the same line of sight. The second surface has no edges.
- A pair with only one point in view is out of view, though a suggested near limit still protects that point.
- Only `compare` has to carry every pair through the pipeline. The other commands may skip samples whose outcome is certain, and print the same counts.
- A point is in view if its distance ahead is from near to far and it's inside the picture, edges included. That's judged on the distance and not on clip z, so it's the same in every format. A depth that rounding pushes outside 0 to 1 is clamped.
- A depth that's halfway between two stored values goes to the even one. `float16` keeps its subnormal values.
- A bias moves the first surface's rounded depth by that many stored values toward the camera, or away if it's negative, and stops at 0 and at 1. Subnormal values count. The second surface never moves.
- A bias is read as the scene's other numbers are, to the nearest 64-bit float, so `1e3` and `2.0` are whole. It's printed without commas, and only shows in a heading or a trace if it isn't 0.
- Where surfaces touch exactly, the first counts as in front from either side, so with no bias they're tied. That includes a row where a changing gap is 0. It's judged in 64-bit floats, so it's just where a trace says "The surfaces touch here". They're out of view if they're seen edge on, at any angle to the axes.
- A shift stops where the biased depth does, at the near or the far limit.
- A surface is seen from both sides, and no pair of surfaces hides another.
- A pair is out of view if its line of sight never meets the second surface, with either lens and however distant the far limit is. That includes a line that only 64-bit rounding keeps from being parallel, by README.md's limit. The first point may still be visible, and `near` then counts and protects it.
- A camera that looks straight up or down has +x to its right. A scene is refused if the eye is on its target at a stop or in a frame. Between stops, a difference along an axis counts as none if it's within 2e-15 of the stops' coordinates, since rounding can leave that much. With one frame, the camera is at the first stop.
- The nearest visible point is the nearer of the nearest visible sampled point, on either surface, and the nearest point in view on any first surface in any frame or at any stop, even with `frames 1`. A stop adds no samples. For that, the whole parallelogram counts, with its edges, even if it's seen edge on or none of its own samples is in view. Its distance comes from the true geometry, and is then rounded to the nearest 32-bit float. A surface that only grazes the border of the view, to within rounding, may count or not.
- Where the present near limit cuts a first surface inside the picture, the nearest visible point is at that limit, and `near` says to keep it.
- `near` counts only sampled points as "visible points", and suggests nothing if there's none, even if part of a surface is in view.
- The suggested near limit is 90% of the distance to the nearest visible point, rounded down to two digits. It's never lower than the present limit, and is only suggested if it lowers the flicker of all the formats added together. One format may get much worse, even from 0% flicker to 100%, which only the table shows.
- With `--pair`, the nearest visible point, the count of visible points, the table and the flicker that decides are that pair's alone. The limit that's tried is the whole scene's, whether or not it helps. The "held back" line appears just when that's lower than the pair would get alone.
- If the pair alone has no visible sample or no room, `near --pair` answers as if it were alone. If it has room and the scene has none, `near` says only to keep the present limit, and that another pair holds it back, with that pair's distance.
- A map's worst frame is the earliest with the most ties and reversals, and among those the most pairs in view.
- A map's options for tracing repeat any `--near` that it was given, as a 32-bit float.
- A trace's "depth with no rounding" uses the limits as they were written, in the scene or in `--near`, to the nearest 64-bit float, and is worked out in 64-bit floats. Everything else uses and prints the limits as 32-bit floats.
- A trace's "distance to the next value" is between the distances that two neighboring stored values stand for: the point's, and the one above it, or at 1 the one below.
- A scene's numbers can't be beyond ±1e15, and a lens's must be at least 1e-15, so that their products fit in a 32-bit float. Columns, rows and frames stop at a million each, so that their product fits in 64 bits. That product times the number of pairs stops at 2⁵², so that every count fits.
