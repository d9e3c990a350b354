#!/bin/sh
# Plants a bug in each SIMD pipeline of a copy of the program, and sees that `compare` finds it. It
# builds the program once for each, so it's run by hand: slow/planted_bugs.sh
set -eu

project=$(cd "$(dirname "$0")/.." && pwd)
copy=$(mktemp -d)
trap 'rm -rf "$copy"' EXIT
cd "$copy"

# With few columns, the road's lanes run along z, where upright has to add in another order.
sed 's/^samples.*/samples columns 8 rows 3001 frames 60/' "$project/scenes/high-street.scene" > thin

# Takes a module, an edit for sed, and a pattern for the line that has to report it.
plant() {
  cp -R "$project/src" "$project/package.stet" .
  sed "$2" "$project/src/$1.stet" > "src/$1.stet"
  if cmp -s "$project/src/$1.stet" "src/$1.stet"; then
    echo "$1: the edit no longer applies"
    exit 1
  fi

  stet build -o flicker > built 2>&1 || { cat built; exit 1; }
  code=0
  ./flicker compare thin > out || code=$?
  if [ "$code" != 1 ] || ! grep -q "$3" out; then
    echo "$1: expected exit code 1 and '$3', but got $code:"
    cat out
    exit 1
  fi

  echo "$1: found"
}

report_depths="^report's depths that differ  *[1-9]"
plant vector 's|clip_z\[k\] / @clip_w\[k\]|clip_z[k] * (1.0 / @clip_w[k])|' \
  '^stored depths that differ  *[1-9]'
plant upright 's/is_straight_z: axis == 2/is_straight_z: false/' "$report_depths"
plant interior 's/if sure == 0xffff/if sure != 0/' "$report_depths"
plant strips 's/lanes.quotient(first_z\[k\], first_w\[k\], \(per_first\[k\]\))/first_z[k] * \1/' \
  "$report_depths"
plant shortcuts 's/needed \* 1.001/needed * 0.5/' '^counts  *differ'
