# Depth Flicker Laboratory

When two surfaces get the same stored depth, a renderer can't tell which is in front, and the picture flickers. `flicker` shows where that will happen. It carries millions of paired points through a camera's transform, the perspective division and the rounding into eight depth formats, with SIMD and on all cores.

    stet build -o tmp/flicker

    tmp/flicker report scenes/street.scene
    tmp/flicker map scenes/street.scene --pair paint --format int16
    tmp/flicker trace scenes/street.scene --frame 63 --column 1 --row 0
    tmp/flicker near scenes/street.scene
    tmp/flicker near scenes/street.scene --pair paint
    tmp/flicker report scenes/street.scene --near 2.7
    tmp/flicker bias scenes/street.scene
    tmp/flicker compare scenes/far-from-origin.scene

| Command | What it prints |
|-|-|
| `report` | How many pairs are correct, tied, reversed and out of view, in each format. "Flicker" is the share of those in view that are tied or reversed. |
| `map` | Where the ties and reversals are, along the camera's path and over each surface in its worst frame, and the options that trace one of each |
| `trace` | One sample's journey, step by step |
| `near` | A better near limit, with the flicker before and after, for the whole scene or for one `--pair` |
| `bias` | The least depth bias that cures each pair in each format, and what it costs |
| `compare` | The SIMD and plain versions' times, and whether every stored depth agrees |

`--near` tries another near limit with any command, and `flicker map --help` and the like list the other options. The exit code is 1 if `compare` finds a difference, 2 for a mistake in the scene or the options, and 3 if a command's output was lost.

`near` suggests about 90% of the distance to the nearest visible point. That protects all that's in view of each first surface, in every frame and at every stop, however few columns, rows and frames you ask for, and every visible sampled point of the second. **Two things stay unprotected: the camera's other places between frames, and the second surface between its samples.** Stops add no samples, so a second surface is only protected in the frames.

A limit is suggested if it lowers the flicker of all the formats added together. **It can still take one format from 0% flicker to 100%,** so check your own format's row in the table.

The formats are `int16`, `int24`, `float16` and `float32`, where the near limit is 0 and the far limit 1. Each also comes with reverse Z, as in `float32-revz`, which swaps the two. A *reversed pair* is something else: one whose stored depths put the wrong surface in front.

On four cores with AVX-512, `report` gets through about nine billion of scenes/high-street.scene's pairs a second in all eight formats, in 2.5 MB. That's about a hundred times as many as the plain version. `bench/load.sh tmp/flicker` times the commands on your machine.

Much of that speed comes from doing less. Each surface is cut into tiles, and bounds that allow for every rounding often show that a whole tile is out of view, or is all tied or all apart in some format. SIMD carries the pairs of the other tiles, for just the formats that are in doubt. The counts are the same as if every pair had been carried. Surfaces with an edge along x, y or z are the quickest, and one that's seen exactly edge on is the slowest, at about a billion pairs a second.

With a bias, only tiles that are out of view are skipped. If each of the high street's pairs has one, `report` takes about 25 ms, and `bias` about 70 ms.

## A scene

    # A comment runs to the end of its line.
    lens fov 60 aspect 1.78 near 0.01 far 1000
    samples columns 256 rows 256 frames 64
    camera eye 1 1.7 4 target 0 2 0
    camera eye 9 3 160 target 0 2 0
    pair poster corner -3 0.5 0 across 6 0 0 along 0 4 0 gap 0.02

- **lens:** `fov` is the vertical angle in degrees. For an orthographic camera, give the picture's `height` in its place. `aspect` is 16:9 if it's left out.
- **samples:** each pair of surfaces gets this grid of samples in each frame. Each count can be up to a million, and the whole scene can have up to 2⁵² samples.
- **camera:** one line for each stop on the path. The camera goes straight from each to the next, and each leg takes the same time. Up is +y.
- **pair:** one line for each pair of surfaces. The first is a parallelogram, whose edges `across` (columns) and `along` (rows) start at `corner`. The second is a plane that's `gap` behind it, as you see it with `across` to the right and `along` up. With two numbers, as in `gap 0.004 0`, the gap changes from one end of `along` to the other. A negative gap is in front. The line may also have a `bias`, as below.

Each sample is paired with the point of the second surface that's on the same line of sight. Which is really in front is worked out in 64-bit floats. Both points then go through one 32-bit view-projection matrix, as vertices do. A real GPU also interpolates across triangles and may fuse multiplies with adds, so its last bits can differ.

A pair is out of view if its line of sight is parallel to the second surface, as when a wall is seen edge on. **It counts as parallel if it's off by less than 4e-15 of the numbers that it's worked out from,** since 64-bit rounding can leave that much. What's measured is the line's product with the surface's normal, and those numbers are the terms of that product at their largest, from the pair's line and the camera's stops. For a wall a few units from the origin, that's a miss of about 1e-13. One that misses the eye by a millionth stays in view, unless the coordinates are in the tens of millions or the wall is a very thin sliver.

## A near limit for one pair

`near` adds all of a scene's pairs together, so one that no limit cures can drown out the rest. To see whether a new limit helps the pair that you're working on, name it:

    tmp/flicker near scenes/high-street.scene --pair sign

    The nearest visible point is 3.2799828 ahead of the camera.
    With near 2.6, all 12,811,761 visible points stay visible.
    The limit is held back by another pair, which is only 2.9584801 ahead.

    tied or reversed  near 0.05          near 2.6
    int16             6,015,529  93.9%  2,620,256  40.9%
    int24             1,055,679  16.5%     21,751   0.3%
    ...

The nearest point, the visible points and the table are that pair's, and the limit is suggested only if it lowers that pair's flicker.

A scene has just one near limit, so **the limit that's tried is always the whole scene's,** whether or not it helps. The third line appears when that's lower than the pair would get alone. The sign would get 2.9, but the paint on the road comes nearer. If the pair has room and the scene has none, `near` only says to keep the present limit, and gives the other pair's distance.

## Curing a pair with a depth bias

The high street's `flat-poster` touches its wall, so no near limit can part the two. The suggested one only takes int24's flicker from 26.6% to 23.3%. The usual cure is a depth bias, or polygon offset. Ask how much is enough:

    tmp/flicker bias scenes/high-street.scene --pair flat-poster

    flat-poster: 7,864,320 sampled, near 0.05, far 1000
    format        flicker  least bias       shift
    int16            100%           1        4.25
    int24            100%           1      0.0172
    ...

Then write that on the pair's line:

    pair flat-poster corner 4 1 0 across 2 0 0 along 0 3 0 gap 0 bias 1

The poster is now clean in every format. The whole street's flicker in int24 is 3.4%, and under 0.1% with the suggested near limit.

A bias is a whole number from -2000000000 to 2000000000, and 0 if it's left out. After the first surface's depth is rounded, it moves that many of the format's stored values toward the camera, or away if the bias is negative. It stops at 0 and at 1. The second surface never moves, and a bias changes neither what's in view nor which surface is really in front, so it can cause reversals. Where the surfaces touch exactly, the first counts as in front. Every command uses the biased depths. **A bias that grows with a surface's slope, as a GPU's can, isn't modeled.**

- **flicker** is `report`'s, with the scene's present bias.
- **least bias** is the one nearest to 0 that makes every sampled pair in view correct, in every frame. It would replace the present one. It's "none" if no bias does that, as can happen when a pair is seen from both sides, and "-" if no pair is in view. **It cures only the samples, and a denser grid may need more.** The high street's `sign` gets 9 in int24, but needs 11 with 1,024 columns and rows and 480 frames.
- **shift** is the cost: how far that bias moves the first surface's nearest or its farthest stored value, among the pairs in view, whichever moves more. **One in between may move more still.** In int16, the poster would show through things 4.25 in front of it.

## What's proved, and what's only tested

The proofs take the plain version's word for where a sample is, whether it's in view, which surface is really in front, and what depth is stored. **All of that is only tested,** including the rounding to a format's nearest value and the move that a bias makes. So are the reading of scenes and the printing of answers. A mistake that both versions share passes `compare` too. The rule for parallel lines of sight is tried on 2,000 walls that are exactly edge on, and on the same walls moved by a millionth.

The SIMD version has three ways to count a tile of samples, and less is proved of the last two:
- The *general pipeline* can carry any sample.
- The *quicker pipelines* carry tiles that are wholly in view.
- A *shortcut* counts a whole tile from its bounds, and carries no samples.

### Each pair is counted once
Proved, with any bias: in every format, the four counts add up to the number of sampled pairs, however the work is cut up and shared between cores. Each sample that SIMD carries adds to just one count. In the quicker pipelines, it's only tested that it's judged by its own depths, and not by another sample's.

That each pair is counted under the *right* outcome is proved for the plain version, on any one tile. For the SIMD version it's proved for a whole scene, but **only by supposing that the shortcuts and the quicker pipelines are right**, and they usually do most of the work. In all, the proof supposes three things, which src/premises.stet states and which are only tested:
1. SIMD rounds a depth as the plain version does. That's tried on every 32-bit float from 0 to 1.
2. What a shortcut says of a tile is true of each of its samples. Its margins for rounding are worked out by hand. They're tried on 20 million awkward samples, and on the widest tie of every stored value, or in `float32` every 101st.
3. The quicker pipelines give each sample the plain version's outcome. That's tried on 25,000 generated views of a pair, 5,000 of them with a bias, and on the scenes in scenes/.

### SIMD and plain store the same depths
Proved: the general pipeline stores the same depths as the plain version, with any bias, if the two round alike (1 above).

For the quicker pipelines that's only tested, depth by depth, on those same views and scenes. Their division is also tried on every hard case.

`compare` checks both for your scene. Its "stored depths" are every pair's, in every format, by the general pipeline. Its "report's depths" are the ones that `report` works out for pairs in view. A shortcut works out none, so it's checked by the counts.

It's proved that `compare` exits with 1 if it finds a difference and else with 0, unless its output is lost. That it does find a difference is only tested: slow/planted_bugs.sh tries it on builds with a bug in each pipeline.

### A near limit that's tried hides no sample, and cuts no first surface
Proved, whether or not the limit is suggested, for every pair, even with `--pair`, and without supposing any of the three things above:
- Every sampled point that's visible, on either surface and in any frame, is still visible with that limit, however the floats round.
- The limit is less than the distance that's found for each whole first surface, in each frame and at each stop. **Finding that distance is only tested.**

One step is checked on every run instead: that rounding 90% of the distance down gives less than the distance.

Only tested:
- A first surface's distance, which comes from cutting it down to the part in view. That matches exact arithmetic on 20,000 awkward views, which also tests that what's out of view never lowers the limit. The last printed digits can be off if a surface is over about 10²² times as large as its distance.
- That the limit is a good one: it's suggested just when it lowers the flicker of all the formats together, and it's the greatest with two digits within 90% of the nearest visible point's distance.
- That this point is where `near` says, and that the printed limit reads back as the same number.
- The count of visible points, and with it "No sample is visible". Each run also checks that the count is the same with the new limit.
- With `--pair`, that the numbers are that pair's, that the limit is just the one that the whole scene gets, and when it's said to be held back. test/near_pairs.sh checks the table against `report`, for each pair in scenes/.

### A least bias cures its pair, and none nearer to 0 does
Proved, for each pair and format:
- With the least bias that's found, the plain version ties or reverses no sampled pair, in any frame. With any bias nearer to 0, it does.
- If none is found, every bias leaves a tie or a reversal.

That supposes that the two versions round alike (1 above), and never to more than 1, which is tried in the same way.

The shift and the rows of "-" are only tested. test/cures.sh writes each bias that's printed for scenes/ on its pair's line, and checks that `report` agrees.

### The rest
Proved:
- In the plain version, a bias changes neither what's in view nor which surface is really in front.
- The plain version calls a pair in view "tied" just when its two stored depths are equal, and "correct" just when the surface in front would be drawn.
- A map's cell gets a mark just when its count of ties, or of reversals, isn't 0. Which samples and frames go in which cell is only tested.
