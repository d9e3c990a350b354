#!/bin/sh
# Compares the two pipelines on this processor's real vector instructions.
set -eu

scenes=$(dirname "$0")/../scenes
sed 's/fov 60/height 5/; s/columns 256/columns 101/' "$scenes/street.scene" > orthographic.scene
sed 's/^samples.*/samples columns 8 rows 3001 frames 60/' "$scenes/high-street.scene" > thin.scene
sed 's/^samples.*/samples columns 3001 rows 7 frames 60/; s/near 0.05/near 2.5/' \
  "$scenes/high-street.scene" > wide.scene
sed 's/^samples.*/samples columns 101 rows 67 frames 60/; /^pair/s/$/ bias 2/' \
  "$scenes/high-street.scene" > nearer.scene
sed 's/bias 2/bias -20000/' nearer.scene > farther.scene

for scene in "$scenes"/*.scene *.scene; do
  "$PROGRAM" compare "$scene" > out || { echo "$scene:"; cat out; exit 1; }
  grep -q '^stored depths that differ  *0$' out
  grep -q "^report's depths that differ  *0$" out
  grep -q "^report's depths that agree  *[1-9]" out
done
