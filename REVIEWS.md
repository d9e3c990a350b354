# Reviews

## 2027-01-08, at 8a06b76

### What was tried
- About 9,600 random scenes against a separate model, with exact clipping: `report`'s counts, `map`'s marks, worst frame and trace options, `bias` and its shift, and `near` with and without `--pair`. The 22 that differed each had touching surfaces seen exactly edge on (bug 1), or a surface that grazes the picture's border, which NOTES.md allows.
- About 21,000 more, up to 600 by 600 and at scales from 1e-12 to 1e9, through `compare`, `near`, `bias`, `map` and `trace`. None panicked, and SIMD always agreed with plain.
- Odd numbers in a scene and in `--near`, CRLF, tabs, a byte order mark, a scene cut at each byte, given twice, linked or piped, `report`'s output as a scene, and a full disk.
- 50,000 pairs, 200,000 stops, a million frames, and a million columns by a million rows.

No sample was lost or counted twice, and no suggested limit hid one.

### Bugs
**1. Touching surfaces that are seen exactly edge on are reported as 100% flicker, if they're at an angle to the axes.**

    lens fov 60 near 0.1 far 100
    samples columns 64 rows 64 frames 1
    camera eye 0 0 0 target 0 0 -1
    pair wall corner 1 -1 -3 across 3 0 -9 along 0 2 0 gap 0

- Right answer: all 4,096 pairs are out of view, and `bias` prints "-". The wall and the eye are both in the plane z = -3x, and every position is exact in floats. NOTES.md says of touching surfaces, "They're out of view if they're seen exactly edge on." The program does answer that for `corner 0 -1 -3 across 0 0 -9`, and for `corner 3 -1 -3 across 3 0 -3`.
- What it did: `report` counts 1,600 tied and 2,496 out of view, with 100% flicker in every format. `map` draws irregular stripes, and `bias` prescribes 1. `trace` says that column 0 is "seen edge on" and out of view, but that column 1 is tied. `compare` finds no difference.
- With `gap 0.02`, `trace --column 0` rightly says "The line of sight never meets the second surface", but `--column 1` says "The first surface is really 305000000000000 nearer".

**2. `near` takes minutes where seconds would do, when the camera faces a surface squarely.** The answer is right, and it takes a very large grid to matter.

    lens fov 60 near 0.1 far 1000
    samples columns 1000000 rows 1000000 frames 1
    camera eye 0 0 10 target 0 0 0
    pair poster corner -3 -2 0 across 6 0 0 along 0 4 0 gap 0.02

- Right answer: a few seconds. On four cores `report` takes 0.2 s, and `near` takes 6.4 s with the eye moved to `1 0 10`.
- What it did: `near` took 5 minutes 58 seconds.

### For the owner to decide
README.md or NOTES.md names each of these gaps. The examples change bug 2's scene, with 64 columns and rows unless they say otherwise.

1. **Should `near` warn when its suggestion ruins a format?** NOTES.md says that one "may get a little worse". With `gap 0.002`, `near` suggests 9, which takes `float16-revz` from 0% flicker to 100%. Only the table shows that.
2. **Should a stop that falls between frames be protected?** With the eye's stops at z = 50, 2 and 60, and `frames 2`, `near` suggests 45 with no warning. That hides the whole poster at the student's own middle stop, and for most of the path. With `frames 64` it suggests 2.4, which still hides it at that stop.
3. **Should a second surface be protected where it's in front?** With one column and row, the eye at `0 0 20`, `near 0.001` and `gap -5 5.1`, `near` suggests 18. With 1,000 rows, it finds that the second surface is visible from 16.01.
4. **Should `near --pair` always say when another pair is in the way?** On the high street, `--pair flat-poster` prints "With near 6.6, all 15,728,640 visible points stay visible". That limit isn't suggested, but nothing says that it would hide 207,806 of the paint's pairs. And where another pair leaves no room, "A visible point is only 0.11 ahead" doesn't say whose that is, though the pair that was asked about is 50 ahead. See also the open question in NOTES.md.
5. **Should a changing gap's 0 be found exactly?** With 4 columns, 5 rows and `gap 0.007 -0.063`, the surfaces touch in row 0, so the first should count as in front. In 64-bit floats the second is "8.83e-19 nearer". So `bias` prescribes -1, which draws the second surface there, and `trace` calls that correct.
