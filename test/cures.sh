#!/bin/sh
# Writes each least bias that's printed for the example scenes on its pair's line. `report` has to be
# clean with it, and not with the next one toward 0.
set -eu

# Prints the pair's flicker in the format, with this bias.
flicker_with() {
  { grep -v '^pair' "$scene"; sed -n "/^pair $pair /s/\$/ bias $1/p" "$scene"; } > tried.scene
  "$PROGRAM" report tried.scene | awk -v format="$format" '$1 == format { print $6 }'
}

tried=0
for scene in "$(dirname "$0")"/../scenes/*.scene; do
  "$PROGRAM" bias "$scene" | tr -d : |
    awk '/sampled/ { pair = $1 } /^(int|float)/ { print pair, $1, $3 }' > answers
  while read -r pair format least; do
    echo "$pair in $format, with bias $least"
    [ "$(flicker_with "$least")" = 0% ]
    if [ "$least" != 0 ]; then
      flicker_with $((least > 0 ? least - 1 : least + 1)) | grep -q '[1-9]'
    fi

    tried=$((tried + 1))
  done < answers
done

[ "$tried" -ge 72 ]
