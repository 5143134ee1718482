#!/bin/sh
# At the usual `fill`, a mix of fine chips is overfull. Each chip may take at most 60 times as long as
# one of a loose mix, and they still have to pack well.
set -eu

. "$(dirname "$0")/timing.sh"

# Takes a size and a shape, and then the rest of the recipe.
seconds_per_chip() {
  kind=$1
  shift
  total=$(seconds "chips marble $kind 1" 'pixels 10' 'depths 0' "$@") || exit
  tr -d , < report | awk -v total="$total" '$1 == "marble" { print total / $5 }'
}

# Takes a size and a shape, a tile's side, and the least percent of the slab that has to be filled.
check() {
  crowded=$(seconds_per_chip "$1" "tile $2")
  ratio=$(awk "BEGIN { print $crowded / $loose }")
  filled=$(sed -n 's/.*would have filled \(.*\)% of.*/\1/p' report | awk '{ print 50 - $1 }')
  echo "$1: $ratio times as long as a loose mix, and fills $filled%"
  awk "BEGIN { exit !($ratio <= 60 && $filled >= $3) }" || status=1
}

status=0
loose=$(seconds_per_chip '1-2 chunk' 'fill 20' 'tile 600')
check '1-2 chunk' 80 44
check '0.5-1 chunk' 30 44
check '2 block' 80 34
check '2-3 flake' 80 39.5
check '1-2 shard' 80 42
check '1-2 pebble' 80 48
exit $status
