# Depth Flicker Laboratory

When two surfaces get the same stored depth, a renderer can't tell which is in front, and the picture flickers. `flicker` shows where that will happen. It carries millions of paired points through a camera's transform, the perspective division and the rounding into eight depth formats, with SIMD and on all cores.

    stet build -o tmp/flicker

    tmp/flicker report scenes/street.scene
    tmp/flicker map scenes/street.scene --pair paint --format int16
    tmp/flicker trace scenes/street.scene --frame 63 --column 1 --row 0
    tmp/flicker near scenes/street.scene
    tmp/flicker report scenes/street.scene --near 2.7
    tmp/flicker compare scenes/far-from-origin.scene

| Command | What it prints |
|-|-|
| `report` | How many pairs are correct, tied, reversed and out of view, in each format. "Flicker" is the share of those in view that are tied or reversed. |
| `map` | Where the ties and reversals are, along the camera's path and over each surface in its worst frame, and the options that trace one of each |
| `trace` | One sample's journey, step by step |
| `near` | A better near limit, with the flicker before and after |
| `compare` | The SIMD and plain versions' times, and whether every stored depth agrees |

`--near` tries another near limit with any command, and `flicker map --help` and the like list the other options. The exit code is 1 if `compare` finds a difference, 2 for a mistake in the scene or the options, and 3 if output was lost.

The formats are `int16`, `int24`, `float16` and `float32`, where the near limit is 0 and the far limit 1. Each also comes with reverse Z, as in `float32-revz`, which swaps the two. A *reversed pair* is something else: one whose stored depths put the wrong surface in front.

On four cores with AVX-512, `report` gets through about nine billion of scenes/high-street.scene's pairs a second in all eight formats, in 2.5 MB. That's about a hundred times as many as the plain version. `bench/load.sh tmp/flicker` times the commands on your machine.

Much of that speed comes from doing less. Each surface is cut into tiles, and bounds that allow for every rounding often show that a whole tile is out of view, or is all tied or all apart in some format. SIMD carries the pairs of the other tiles, for just the formats that are in doubt. The counts are the same as if every pair had been carried. Surfaces with an edge along x, y or z are the quickest, and one that's seen exactly edge on is the slowest, at about a billion pairs a second.

## A scene

    # A comment runs to the end of its line.
    lens fov 60 aspect 1.78 near 0.01 far 1000
    samples columns 256 rows 256 frames 64
    camera eye 1 1.7 4 target 0 2 0
    camera eye 9 3 160 target 0 2 0
    pair poster corner -3 0.5 0 across 6 0 0 along 0 4 0 gap 0.02

- **lens:** `fov` is the vertical angle in degrees. For an orthographic camera, give the picture's `height` in its place. `aspect` is 16:9 if it's left out.
- **samples:** each pair of surfaces gets this grid of samples in each frame. Each count can be up to a million.
- **camera:** one line for each stop on the path. The camera goes straight from each to the next, and each leg takes the same time. Up is +y.
- **pair:** one line for each pair of surfaces. The first is a parallelogram, whose edges `across` (columns) and `along` (rows) start at `corner`. The second is a plane that's `gap` behind it, as you see it with `across` to the right and `along` up. With two numbers, as in `gap 0.004 0`, the gap changes from one end of `along` to the other. A negative gap is in front.

Each sample is paired with the point of the second surface that's on the same line of sight. Which is really in front is worked out in 64-bit floats. Both points then go through one 32-bit view-projection matrix, as vertices do. A real GPU also interpolates across triangles and may fuse multiplies with adds, so its last bits can differ.

## What's proved, and what's only tested

Proved:
- In every format that a command asks for, the four counts add up to the number of sampled pairs, however the surfaces are cut into tiles and shared between cores. So do the plain version's for any one tile. The SIMD version takes a tile's correct and out-of-view pairs to be what's left of it, so that each sample is visited, and lands under the right heading, is only tested.
- A visible point stays visible under any near limit that isn't beyond it, however the floats round. Finding the nearest visible point is only tested.
- Given two stored depths and which surface is really in front, the plain depth test says "tied" just when they're equal, and "correct" just when the front one would be drawn.
- A map's cell gets a mark just when its count of ties, or of reversals, isn't 0. Which samples go in which cell is only tested.

Checked each time `near` runs: the new limit isn't beyond the nearest point that was found, and a second pass with it finds as many visible points as the first.

Only tested:
- The SIMD and plain versions store the same depths and give the same counts. Their rounding is compared on every 32-bit float from 0 to 1, their division on every hard case, and the whole pipelines on generated scenes and on those in scenes/. `compare` does it for yours. It checks every stored depth of the general SIMD pipeline. The quicker ones for tiles that are wholly in view keep no depths, so it checks those by their counts.
- A tile's bounds hold for each of its samples.
- A depth is stored as its format's nearest value.
- The geometry, the reading of scenes, and what's printed.
