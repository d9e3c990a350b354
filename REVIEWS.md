# Reviews
Each review describes the program as it then was. Since these two, bugs 1, 3 and 4 have been fixed, and so have questions 2, 4 and 7. README.md warns of questions 1 and 8. The owner asked for no change for the rest.

## 2027-01-08, at 8a06b76

### What was tried
- About 9,600 random scenes against a separate model, with exact clipping: `report`'s counts, `map`'s marks, worst frame and trace options, `bias` and its shift, and `near` with and without `--pair`. The 22 that differed each had touching surfaces seen exactly edge on (bug 1), or a surface that grazes the picture's border, which NOTES.md allows.
- About 21,000 more, up to 600 by 600 and at scales from 1e-12 to 1e9, through `compare`, `near`, `bias`, `map` and `trace`. None panicked, and SIMD always agreed with plain.
- Odd numbers in a scene and in `--near`, CRLF, tabs, a byte order mark, a scene cut at each byte, given twice, linked or piped, `report`'s output as a scene, and a full disk.
- 50,000 pairs, 200,000 stops, a million frames, and a million columns by a million rows.

No sample was lost or counted twice, and no suggested limit hid one.

### Bugs
**1. Touching surfaces that are seen exactly edge on are reported as 100% flicker, if they're at an angle to the axes.**

    lens fov 60 near 0.1 far 100
    samples columns 64 rows 64 frames 1
    camera eye 0 0 0 target 0 0 -1
    pair wall corner 1 -1 -3 across 3 0 -9 along 0 2 0 gap 0

- Right answer: all 4,096 pairs are out of view, and `bias` prints "-". The wall and the eye are both in the plane z = -3x, and every position is exact in floats. NOTES.md says of touching surfaces, "They're out of view if they're seen exactly edge on." The program does answer that for `corner 0 -1 -3 across 0 0 -9`, and for `corner 3 -1 -3 across 3 0 -3`.
- What it did: `report` counts 1,600 tied and 2,496 out of view, with 100% flicker in every format. `map` draws irregular stripes, and `bias` prescribes 1. `trace` says that column 0 is "seen edge on" and out of view, but that column 1 is tied. `compare` finds no difference.
- With `gap 0.02`, `trace --column 0` rightly says "The line of sight never meets the second surface", but `--column 1` says "The first surface is really 305000000000000 nearer".

**2. `near` takes minutes where seconds would do, when the camera faces a surface squarely.** The answer is right, and it takes a very large grid to matter.

    lens fov 60 near 0.1 far 1000
    samples columns 1000000 rows 1000000 frames 1
    camera eye 0 0 10 target 0 0 0
    pair poster corner -3 -2 0 across 6 0 0 along 0 4 0 gap 0.02

- Right answer: a few seconds. On four cores `report` takes 0.2 s, and `near` takes 6.4 s with the eye moved to `1 0 10`.
- What it did: `near` took 5 minutes 58 seconds.

### For the owner to decide
README.md or NOTES.md names each of these gaps. The examples change bug 2's scene, with 64 columns and rows unless they say otherwise.

1. **Should `near` warn when its suggestion ruins a format?** NOTES.md says that one "may get a little worse". With `gap 0.002`, `near` suggests 9, which takes `float16-revz` from 0% flicker to 100%. Only the table shows that.
2. **Should a stop that falls between frames be protected?** With the eye's stops at z = 50, 2 and 60, and `frames 2`, `near` suggests 45 with no warning. That hides the whole poster at the student's own middle stop, and for most of the path. With `frames 64` it suggests 2.4, which still hides it at that stop.
3. **Should a second surface be protected where it's in front?** With one column and row, the eye at `0 0 20`, `near 0.001` and `gap -5 5.1`, `near` suggests 18. With 1,000 rows, it finds that the second surface is visible from 16.01.
4. **Should `near --pair` always say when another pair is in the way?** On the high street, `--pair flat-poster` prints "With near 6.6, all 15,728,640 visible points stay visible". That limit isn't suggested, but nothing says that it would hide 207,806 of the paint's pairs. And where another pair leaves no room, "A visible point is only 0.11 ahead" doesn't say whose that is, though the pair that was asked about is 50 ahead. See also the open question in NOTES.md.
5. **Should a changing gap's 0 be found exactly?** With 4 columns, 5 rows and `gap 0.007 -0.063`, the surfaces touch in row 0, so the first should count as in front. In 64-bit floats the second is "8.83e-19 nearer". So `bias` prescribes -1, which draws the second surface there, and `trace` calls that correct.

## 2027-01-08, a second look, at 032d72e
The code hasn't changed since the review above, so its bugs and questions are still open. The numbers here go on from those.

### What was tried
- `trace`'s own numbers, on 40,000 scenes of round numbers, against a separate model with 70 digits. About 22,400 had the sample in view, and about 6,600 were rightly refused. Those that differed had a surface seen edge on (bugs 1 and 3) or the eye in the second surface (question 6), but for three whose "depth with no rounding" was off. The two of those that I read were seen almost edge on. The model took near and far as 32-bit floats, and bug 4 was worked by hand.
- 30,000 scenes that mix ordinary numbers with ones from 5e-324 to 1e15, with the widest and narrowest lenses, and limits one float apart. About 24,600 were accepted, and went through `compare`, `near`, `bias`, `map` and `trace`.
- About 4,400 large scenes through `compare` and `near`: thin grids up to a million long, grids up to 2,000 by 2,000, or thousands of frames, up to 6,400,000 from the origin.
- Four scenes on one core, and under valgrind, which has no AVX-512. The answers were the same to the byte.
- Repeated, misplaced and odd options, odd file names, and scenes in Latin-1 or UTF-16, or with no-break spaces or bare CRs. Those scenes are refused.
- The times of `report`, `map`, `near` and `bias`, on nine kinds of view in four shapes of grid.

Nothing panicked, and SIMD always agreed with plain. None of the bugs below breaks one of SPEC.md's three rules.

### Bugs
**3. With a very distant far limit, a pair is counted correct though its line of sight never meets the second surface.** This is bug 1's wall with a gap, so a cure for touching surfaces alone would miss it. A student might write this far limit to stand for an infinite one.

    lens fov 60 near 0.1 far 1e15
    samples columns 64 rows 64 frames 1
    camera eye 0 0 0 target 0 0 -1
    pair wall corner 1 -1 -3 across 3 0 -9 along 0 2 0 gap 0.02

- Right answer: all 4,096 pairs are out of view, since each line of sight is parallel to the second surface. NOTES.md says, "A pair is out of view if its line of sight never meets the second surface."
- What it did: `report` counts 1,600 correct, with 0% flicker in every format. `trace --column 1` ends with "Result: correct". It happens with an orthographic lens too.

**4. A trace's "depth with no rounding" has rounding in it.** No count changes, but this is the row that a student measures the pipeline's error against.

    lens fov 60 near 9.9 far 10.9
    samples columns 1 rows 1 frames 1
    camera eye 0 0 10 target 0 0 0
    pair poster corner -3 -2 0 across 6 0 0 along 0 4 0 gap 0.5

- Right answer: 0.109000000000 for the first surface, which is 10.9 × (10 - 9.9) / (10 × (10.9 - 9.9)). The trace itself says "near 9.9 and far 10.9", and NOTES.md says that a scene's numbers are read to the nearest 64-bit float.
- What it did: `trace` prints 0.109000411987, which is about seven int24 steps off. Beside "depth = z / w" of 0.109000407159, it makes the error look like a twelfth of a step, the other way.
- With `near 0.3 far 1000` and the eye at `0 0 0.3`, the point is on the near limit, so the answer is 0. It prints -0.00000003974835439.

**5. `bias` takes minutes to answer 0 for a pair that `report` shows at once to be clean.** As with bug 2, the answer is right, and it takes a very large grid to matter.

    lens fov 60 near 0.1 far 1000
    samples columns 300000 rows 300000 frames 1
    camera eye 1 1.7 10 target 0 0 0
    pair poster corner -3 -2 0 across 6 0 0 along 0 4 0 gap 1

- Right answer: about as long as `report`, which takes 0.04 s on four cores. It finds no flicker with no bias, so each least bias and shift is 0.
- What it did: `bias` took 3 minutes 1 second.

### For the owner to decide
6. **Should a point count as visible when only 32-bit rounding puts it in view?** Below, the eye is in the second surface, so each second point is the eye itself, 0 ahead. Rounding makes that 0.0009765625, and so in view. `report` shows 100% flicker in four formats, `near` suggests 0.00087 though the poster is 22 ahead, and `trace` gives a "depth with no rounding" of -182820.447. With the eye's x at 9006, every pair is out of view, and `near` tries 21. Rule 8 in NOTES.md doesn't say which "out of view" it means.

       lens fov 60 near 0.0001 far 1000
       samples columns 64 rows 64 frames 1
       camera eye 9008 2 6999.98 target 9030 3 7000
       pair poster corner 9030 0 7000 across 6 0 0 along 0 4 0 gap 0.02

7. **Should a shift be the greatest move, and not the farthest point's?** It follows its ticket, but with an orthographic lens and a reverse Z float format, the nearest point moves most. Below, `bias` gives `float16-revz` a cost of 0.00381. `trace --row 0 --format float16-revz` shows that the same bias moves the near end by 0.488, which is 128 times as far.

       lens height 20 near 0.1 far 1000
       samples columns 64 rows 64 frames 1
       camera eye 0 10 0 target 0 0 -1000
       pair road corner -1 0 0 across 2 0 0 along 0 0 -1000 gap 0 bias 1

8. **Should `bias` say that its cure covers only the samples?** Unlike `near`, it leaves no margin. The high street's `sign` gets 9 in `int24`. With 1,024 columns and rows and 480 frames, 9 leaves nine ties and a reversal, and it needs 11.
