# A sign that's 11 km from the origin, where a 32-bit coordinate moves in steps of about 1 mm.
# It leans into its wall, so the gap shrinks from 4 mm at the bottom to nothing at the top.
lens fov 70 near 0.5 far 2000
samples columns 512 rows 256 frames 32

camera eye 9004 2 7012 target 9006 3 7002
camera eye 9012 2 7016 target 9004 3 7002

pair sign corner 9000 0 7000 across 9 0 4 along 0 6 1 gap 0.004 0
