#!/bin/sh
# Asks `near` about each pair of the example scenes, with and without a bias. Its table has to have
# `report`'s numbers for that pair, and the limit that it shows has to leave every pair in view.
set -eu

# Prints the pair's ties and reversals, and their share, in each format with this near limit.
reported() {
  "$PROGRAM" report "$scene" --near "$1" | tr -d , | awk -v pair="$pair:" '
    /sampled/ { is_chosen = $1 == pair }
    is_chosen && /^(int|float)/ { print $1, $3 + $4, $6 }'
}

# Prints how many samples of each pair are out of view with this near limit.
out_of_view() {
  "$PROGRAM" report "$scene" --near "$1" | awk '$1 == "int16" { print $5 }'
}

scenes=$(dirname "$0")/../scenes
sed '/^pair .*poster /s/$/ bias 1/; /^pair sign /s/$/ bias -2/' "$scenes/high-street.scene" \
  > biased.scene

tried=0
for scene in "$scenes"/*.scene biased.scene; do
  for pair in $(awk '$1 == "pair" { print $2 }' "$scene"); do
    echo "$pair in $scene"
    "$PROGRAM" near "$scene" --pair "$pair" | tr -d , > answer
    present=$(awk '/^tied or reversed/ { print $5 }' answer)
    raised=$(awk '/^tied or reversed/ { print $7 }' answer)
    [ "$(reported "$present" | wc -l)" -eq 8 ]
    [ "$(awk '/^(int|float)/ { print $1, $2, $3 }' answer)" = "$(reported "$present")" ]
    [ "$(awk '/^(int|float)/ { print $1, $4, $5 }' answer)" = "$(reported "$raised")" ]
    [ "$(out_of_view "$raised")" = "$(out_of_view "$present")" ]
    tried=$((tried + 1))
  done
done

[ "$tried" -ge 15 ]
