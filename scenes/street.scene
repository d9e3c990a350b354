# A camera backs away from a poster, along a road with a painted line. The unit is a metre.
lens fov 60 aspect 1.78 near 0.01 far 1000
samples columns 256 rows 256 frames 64

camera eye 1 1.7 4 target 0 2 0
camera eye 6 1.7 40 target 0 2 0
camera eye 9 3 160 target 0 2 0

# A poster that hangs 2 cm in front of its wall.
pair poster corner -3 0.5 0 across 6 0 0 along 0 4 0 gap 0.02

# Paint that's 1 mm above the road.
pair paint corner -0.5 0 120 across 1 0 0 along 0 0 -120 gap 0.001
