#!/bin/sh
# Runs each command on the most columns, rows and frames that a scene may have, and checks that the
# printed counts add up.
set -eu

scenes=$(dirname "$0")/../scenes

try_size() {
  sed "s/^samples.*/samples columns $1 rows $2 frames $3/" "$scenes/street.scene" > large.scene
  "$PROGRAM" report large.scene | tr -d , | awk -v samples=$(($1 * $2 * $3)) '
    /^(int|float)/ { lines += 1; if ($2 + $3 + $4 + $5 != samples) { print; wrong = 1 } }
    END { exit wrong || lines != 16 }'

  "$PROGRAM" map large.scene > out
  "$PROGRAM" near large.scene > out
  "$PROGRAM" near large.scene --pair poster > out
  "$PROGRAM" bias large.scene > out
  "$PROGRAM" trace large.scene --column $(($1 - 1)) --row $(($2 - 1)) --frame $(($3 - 1)) > out
  "$PROGRAM" compare large.scene > out
}

try_size 1000000 2 2
try_size 1 1000000 1
try_size 1 1 1000000
