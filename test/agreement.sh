#!/bin/sh
# Compares the two pipelines on this processor's real vector instructions.
set -eu

scenes=$(dirname "$0")/../scenes
sed 's/fov 60/height 5/; s/columns 256/columns 101/' "$scenes/street.scene" > orthographic.scene

for scene in "$scenes"/*.scene orthographic.scene; do
  "$PROGRAM" compare "$scene" > out || { echo "$scene:"; cat out; exit 1; }
  grep -q '^stored depths that differ  *0$' out
done
