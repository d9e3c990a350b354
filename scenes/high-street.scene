# A camera comes down a street, passes a shop, turns to a wall of posters and backs away again.
lens fov 60 aspect 1.78 near 0.05 far 1000
samples columns 256 rows 256 frames 120

camera eye 2 1.7 120 target 0 2 0
camera eye 1 1.7 40 target -4 2 20
camera eye -1 1.7 6 target 1 2.2 0
camera eye 3 4 70 target 7 2 30

pair poster corner -3 0.5 0 across 6 0 0 along 0 4 0 gap 0.02
pair side-poster corner 8 1 24 across 0 0 3 along 0 2 0 gap 0.005
pair flat-poster corner 4 1 0 across 2 0 0 along 0 3 0 gap 0
pair window corner -7 1 34 across 0 0 -5 along 0 2.5 0 gap 0.05

# A sign that leans into its board, so the gap shrinks from 1 cm at the bottom to nothing.
pair sign corner 3 2 14 across 2.5 0 0.8 along 0 1.5 -0.3 gap 0.01 0
pair paint corner -0.5 0 110 across 1 0 0 along 0 0 -110 gap 0.001
