# Depth Flicker Laboratory

When two surfaces get the same stored depth, a renderer can't tell which is in front, and the picture flickers. `flicker` shows graphics students where that will happen, and how to cure it. You describe some nearly touching surfaces and a camera's path. It carries millions of points on them through the camera's transform, the perspective division and the rounding into eight depth formats, and counts the places where the depth test goes wrong. It does that with SIMD on all cores, and also has a plain version, which takes one point at a time and is there to check the other.

## A first run

Build the program:

    stet build -o tmp/flicker

### The scene

A scene is a text file with a lens, the stops on the camera's path, and pairs of surfaces that nearly touch. In scenes/street.scene, a camera backs away from a poster that hangs 2 cm in front of its wall, along a road whose painted line is 1 mm above it. Without its comments, the file says:

    lens fov 60 aspect 1.78 near 0.01 far 1000
    samples columns 256 rows 256 frames 64
    camera eye 1 1.7 4 target 0 2 0
    camera eye 6 1.7 40 target 0 2 0
    camera eye 9 3 160 target 0 2 0
    pair poster corner -3 0.5 0 across 6 0 0 along 0 4 0 gap 0.02
    pair paint corner -0.5 0 120 across 1 0 0 along 0 0 -120 gap 0.001

The poster and its wall are one pair, and the paint and its road are another. Each gets 256 by 256 samples in each of 64 frames. A sample, or sampled pair, is two points that compete for a pixel, one on each surface.

### The report

    tmp/flicker report scenes/street.scene

This prints a table for each pair. Here is the poster's:

    poster: 4,194,304 sampled, near 0.01, far 1000
    format          correct       tied  reversed  out of view  flicker
    int16           202,141  3,989,350       777        2,036    95.2%
    int24         2,984,441  1,058,667   149,160        2,036    28.8%
    float16           5,687  4,186,581         0        2,036    99.9%
    float32       2,984,441  1,058,667   149,160        2,036    28.8%
    int16-revz      201,631  3,990,637         0        2,036    95.2%
    int24-revz    3,050,043  1,142,225         0        2,036    27.2%
    float16-revz  2,705,643  1,486,625         0        2,036    35.5%
    float32-revz  4,192,268          0         0        2,036       0%

Each row is a depth format, and counts every sample once:

- A sample is **correct** if the depth test draws the surface that's really in front.
- It's **tied** if both points get the same stored depth, so the test can't tell them apart.
- It's **reversed** if the stored depths put the wrong surface in front.
- It's **out of view** if either point is outside the picture or the near and far limits.

The **flicker** is the share of the samples in view that are tied or reversed. So with a common 24-bit buffer, `int24`, 28.8% of the poster flickers.

The formats are `int16`, `int24`, `float16` and `float32`, where the near limit is 0 and the far limit 1. Each also comes with reverse Z, as in `float32-revz`, which swaps the two. Reverse Z has nothing to do with a reversed sample.

### The cure

A near limit of 0.01 spends most of the buffer's values on the empty space just in front of the camera. Ask for a better one:

    tmp/flicker near scenes/street.scene

    The nearest visible point is 3.004671 ahead of the camera.
    With near 2.7, all 12,174,986 visible points stay visible.

    tied or reversed  near 0.01          near 2.7
    int16             5,860,637  96.3%  1,303,939  21.4%
    int24             1,604,680  26.4%          0     0%
    float16           6,081,001  99.9%  5,006,050  82.2%
    float32           1,604,680  26.4%          0     0%
    int16-revz        5,861,775  96.3%  1,303,670  21.4%
    int24-revz        1,356,118  22.3%          0     0%
    float16-revz      2,105,599  34.6%  2,046,552  33.6%
    float32-revz              0     0%          0     0%

    Suggested near limit: 2.7

The table adds both pairs together, with the present limit and with the new one. Try the new one, before you write it on the scene's `lens` line:

    tmp/flicker report scenes/street.scene --near 2.7

    poster: 4,194,304 sampled, near 2.7, far 1000
    format          correct       tied  reversed  out of view  flicker
    int16         3,078,497  1,113,771         0        2,036    26.6%
    int24         4,192,268          0         0        2,036       0%
    ...

The poster is now clean in `int24`, and so is the paint. Where a near limit isn't enough, as in `int16` here, try [a depth bias](#curing-a-pair-with-a-depth-bias).

## The commands

| Command | What it prints |
|-|-|
| `report` | How many samples are correct, tied, reversed and out of view, in each format |
| `map` | Where the ties and reversals are, along the camera's path and over each surface in its worst frame, and the options that trace one of each |
| `trace` | One sample's journey, step by step |
| `near` | A better near limit, with the flicker before and after, for the whole scene or for one `--pair` |
| `bias` | The least depth bias that cures each pair in each format, and what it costs |
| `compare` | The SIMD and plain versions' times, and whether every stored depth agrees |

For example:

    tmp/flicker map scenes/street.scene --pair paint --format int16
    tmp/flicker trace scenes/street.scene --frame 63 --column 1 --row 0
    tmp/flicker bias scenes/street.scene
    tmp/flicker compare scenes/far-from-origin.scene

`--near` tries another near limit with any command, and `flicker map --help` and the like list the other options. The exit code is 1 if `compare` finds a difference, 2 for a mistake in the scene or the options, and 3 if a command's output was lost.

## Writing a scene

A scene has the four kinds of line that are shown above, and `#` starts a comment that runs to the end of its line.

- **lens:** `fov` is the vertical angle in degrees. For an orthographic camera, give the picture's `height` in its place. `aspect` is 16:9 if it's left out.
- **samples:** each pair of surfaces gets this grid of samples in each frame. Each count can be up to a million, and the whole scene can have up to 2⁵² samples.
- **camera:** write one line for each stop on the path. The camera goes straight from each to the next, and each leg takes the same time. Up is +y.
- **pair:** write one line for each pair of surfaces. The first is a parallelogram, whose edges `across` (columns) and `along` (rows) start at `corner`. The second is a plane without edges that's `gap` behind it, as you see it with `across` to the right and `along` up. With two numbers, as in `gap 0.004 0`, the gap changes from one end of `along` to the other. A negative gap is in front. The line may also have a `bias`, as below.

Each sample's point on the first surface is paired with the point of the second surface that's on the same line of sight. Which is really in front is worked out in 64-bit floats. Both points then go through one 32-bit view-projection matrix, as vertices do. A real GPU also interpolates across triangles and may fuse multiplies with adds, so its last bits can differ.

A sample is out of view if its line of sight is parallel to the second surface, as when a wall is seen edge on, with either lens and any far limit. **It counts as parallel if it's off by less than 4e-15 of the numbers that it's worked out from,** since 64-bit rounding can leave that much. What's measured is the line's product with the surface's normal, and those numbers are the terms of that product at their largest, from the pair's line and the camera's stops. For a wall a few units from the origin, that's a miss of about 1e-13. One that misses the eye by a millionth stays in view, unless the coordinates are in the tens of millions or the wall is a very thin sliver.

## Choosing a near limit

`near` tries 90% of the distance to the nearest visible point, rounded down to two digits. In finding that point, it protects all that's in view of each first surface, in every frame and at every stop, however few columns, rows and frames you ask for. It also protects every visible sampled point of the second surface. **Two things stay unprotected: the camera's other places between frames, and the second surface between its samples.** Stops add no samples, so a second surface is only protected in the frames.

A limit is only suggested if it lowers the flicker of all the formats added together. **It can still take one format from 0% flicker to 100%,** so check your own format's row in the table.

### A near limit for one pair

`near` adds all of a scene's pairs together, so one that no limit cures can drown out the rest. To see whether a new limit helps the pair that you're working on, name it:

    tmp/flicker near scenes/high-street.scene --pair sign

    The nearest visible point is 3.2799828 ahead of the camera.
    With near 2.6, all 12,811,761 visible points stay visible.
    The limit is held back by another pair, which is only 2.9584801 ahead.

    tied or reversed  near 0.05          near 2.6
    int16             6,015,529  93.9%  2,620,256  40.9%
    int24             1,055,679  16.5%     21,751   0.3%
    ...

The nearest point, the visible points and the table are that pair's, and the limit is suggested only if it lowers that pair's flicker.

A scene has just one near limit, so **the limit that's tried is always the whole scene's,** whether or not it helps. The third line appears when that's lower than the pair would get alone. The sign would get 2.9, but the paint on the road comes nearer. If the pair has room and the scene has none, `near` only says to keep the present limit, and gives the other pair's distance.

## Curing a pair with a depth bias

In scenes/high-street.scene, `flat-poster` touches its wall, so no near limit can part the two. The suggested one only takes int24's flicker from 26.6% to 23.3%. The usual cure is a depth bias, or polygon offset. Ask how much is enough:

    tmp/flicker bias scenes/high-street.scene --pair flat-poster

    flat-poster: 7,864,320 sampled, near 0.05, far 1000
    format        flicker  least bias       shift
    int16            100%           1        4.25
    int24            100%           1      0.0172
    ...

Then write that on the pair's line:

    pair flat-poster corner 4 1 0 across 2 0 0 along 0 3 0 gap 0 bias 1

The poster is now clean in every format. The whole street's flicker in int24 is 3.4%, and under 0.1% with the suggested near limit.

A bias is a whole number from -2000000000 to 2000000000, and 0 if it's left out. After the first surface's depth is rounded, it moves that many of the format's stored values toward the camera, or away if the bias is negative. It stops at 0 and at 1. The second surface never moves, and a bias changes neither what's in view nor which surface is really in front, so it can cause reversals. Where the surfaces touch exactly, the first counts as in front. Every command uses the biased depths. **A bias that grows with a surface's slope, as a GPU's can, isn't modeled.**

- **flicker** is `report`'s, with the scene's present bias.
- **least bias** is the one nearest to 0 that makes every sampled pair in view correct, in every frame. It would replace the present one. It's "none" if no bias does that, as can happen when a pair is seen from both sides, and "-" if no pair is in view. **It cures only the samples, and a denser grid may need more.** The high street's `sign` gets 9 in int24, but needs 11 with 1,024 columns and rows and 480 frames.
- **shift** is the cost: how far that bias moves the first surface's nearest or its farthest stored value, among the pairs in view, whichever moves more. **One in between may move more still.** In int16, the poster would show through things 4.25 in front of it.

## Speed

On four cores with AVX-512, `report` gets through about nine billion of scenes/high-street.scene's pairs a second in all eight formats, in 2.5 MB. That's about a hundred times as many as the plain version. `bench/load.sh tmp/flicker` times the commands on your machine.

Much of that speed comes from doing less. Each surface is cut into tiles, and bounds that allow for every rounding often show that a whole tile is out of view, or is all tied or all apart in some format. SIMD carries the pairs of the other tiles, for just the formats that are in doubt. The counts are the same as if every pair had been carried. Surfaces with an edge along x, y or z are the quickest, and one that's seen exactly edge on is the slowest, at about a billion pairs a second.

With a bias, only tiles that are out of view are skipped. If each of the high street's pairs has one, `report` takes about 25 ms, and `bias` about 70 ms.

With hundreds of thousands of both columns and rows, `near` and `bias` can take minutes, even where `report` takes less than a second.

## What's proved, and what's only tested

In short, these are proved:

- In every format, a report's four counts add up to the number of samples.
- A near limit that `near` prints hides no sampled point that was visible.
- A least bias cures its pair's samples, and none nearer to 0 does. The proof supposes that SIMD rounds a depth as the plain version does, and never to more than 1.

These are only tested:

- The plain version models a camera and a depth buffer correctly. Every proof takes its word for that.
- `report` puts each sample under the right outcome, and SIMD stores the same depths as the plain version. Only parts of that are proved, and `compare` checks it for your scene.
- A near limit cuts away no part of a first surface between its samples. It's proved to be short of the distance that's found for each surface, but finding that distance is only tested.
- Scenes are read, and answers are printed, correctly.

The rest of this page has the details.

### What the proofs start from
The proofs take the plain version's word for where a sample is, whether it's in view, which surface is really in front, and what depth is stored. **All of that is only tested,** including the rounding to a format's nearest value and the move that a bias makes. So are the reading of scenes and the printing of answers. A mistake that both versions share passes `compare` too. The rule for parallel lines of sight is tried on 2,000 walls that are exactly edge on, and on the same walls moved by a millionth.

The SIMD version cuts each surface into tiles of samples. It has three ways to count a tile, and less is proved of the last two:
- The *general pipeline* can carry any sample.
- The *quicker pipelines* carry tiles that are wholly in view.
- A *shortcut* counts a whole tile from its bounds, and carries no samples.

### Each pair is counted once
It's proved that in every format and with any bias, the four counts add up to the number of sampled pairs, however the work is cut up and shared between cores. Each sample that SIMD carries adds to just one count. In the quicker pipelines, it's only tested that it's judged by its own depths, and not by another sample's.

That each pair is counted under the *right* outcome is proved for the plain version, on any one tile. For the SIMD version it's proved for a whole scene, but **only by supposing that the shortcuts and the quicker pipelines are right**, and they usually do most of the work. In all, the proof supposes three things, which src/premises.stet states and which are only tested:
1. SIMD rounds a depth as the plain version does. That's tried on every 32-bit float from 0 to 1.
2. What a shortcut says of a tile is true of each of its samples. Its margins for rounding are worked out by hand. They're tried on 20 million awkward samples, and on the widest tie of every stored value, or in `float32` every 101st.
3. The quicker pipelines give each sample the plain version's outcome. That's tried on 25,000 generated views of a pair, 5,000 of them with a bias, and on the scenes in scenes/.

### SIMD and plain store the same depths
It's proved that the general pipeline stores the same depths as the plain version, with any bias, if the two round alike (1 above).

For the quicker pipelines that's only tested, depth by depth, on those same views and scenes. Their division is also tried on every hard case.

`compare` checks both for your scene. Its "stored depths" are every pair's, in every format, by the general pipeline. Its "report's depths" are the ones that `report` works out for pairs in view. A shortcut works out none, so it's checked by the counts.

It's proved that `compare` exits with 1 if it finds a difference and else with 0, unless its output is lost. That it does find a difference is only tested: slow/planted_bugs.sh tries it on builds with a bug in each pipeline.

### A near limit that's tried hides no sample, and cuts no first surface
These are proved, whether or not the limit is suggested, for every pair, even with `--pair`, and without supposing any of the three things above:
- Every sampled point that's visible, on either surface and in any frame, is still visible with that limit, however the floats round.
- The limit is less than the distance that's found for each whole first surface, in each frame and at each stop. **Finding that distance is only tested.**

One step is checked on every run instead: that rounding 90% of the distance down gives less than the distance.

These are only tested:
- A first surface's distance comes from cutting it down to the part in view. That matches exact arithmetic on 20,000 awkward views, which also tests that what's out of view never lowers the limit. The last printed digits can be off if a surface is over about 10²² times as large as its distance.
- The limit is a good one: it's suggested just when it lowers the flicker of all the formats together, and it's the greatest with two digits within 90% of the nearest visible point's distance.
- That point is where `near` says, and the printed limit reads back as the same number.
- The count of visible points is right, and so is "No sample is visible". Each run also checks that the count is the same with the new limit.
- With `--pair`, the numbers are that pair's, the limit is just the one that the whole scene gets, and it's said to be held back just when it is. test/near_pairs.sh checks the table against `report`, for each pair in scenes/.

### A least bias cures its pair, and none nearer to 0 does
These are proved for each pair and format:
- With the least bias that's found, the plain version ties or reverses no sampled pair, in any frame. With any bias nearer to 0, it does.
- If none is found, every bias leaves a tie or a reversal.

That supposes that the two versions round alike (1 above), and never to more than 1, which is tried in the same way.

The shift and the rows of "-" are only tested. test/cures.sh writes each bias that's printed for scenes/ on its pair's line, and checks that `report` agrees.

### The rest
These are proved too:
- In the plain version, a bias changes neither what's in view nor which surface is really in front.
- The plain version calls a pair in view "tied" just when its two stored depths are equal, and "correct" just when the surface in front would be drawn.
- A map's cell gets a mark just when its count of ties, or of reversals, isn't 0. Which samples and frames go in which cell is only tested.
