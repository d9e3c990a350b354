#!/bin/bash
# Times a build on the load that it's tuned for. Usage: bench/load.sh tmp/flicker
set -eu

program=$1
street=$(dirname "$0")/../scenes/high-street.scene
sized=$(mktemp)
trap 'rm -f "$sized"' EXIT

time_size() {
  sed "s/^samples.*/samples columns $1 rows $2 frames $3/; /^pair/s/\$/${5-}/" "$street" > "$sized"
  for command in $4; do
    TIMEFORMAT="$command, $1 by $2 over $3 frames${5:+,$5}: %R s"
    time "$program" "$command" "$sized" > /dev/null
  done
}

time_size 1024 1024 300 "report map near"
time_size 8 8192 1200 "report map near"
time_size 256 256 120 compare
time_size 256 256 120 "report bias" " bias 2"
