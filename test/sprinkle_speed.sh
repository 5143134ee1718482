#!/bin/sh
# A sprinkle and a mix together take at most three times as long as they do apart.
set -eu

. "$(dirname "$0")/timing.sh"

# Takes a `sprinkle` line, and then the rest of the recipe.
check() {
  sprinkle_alone=$(seconds "$@" 'fill 0')
  mix_alone=$(shift && seconds "$@")
  together=$(seconds "$@")
  echo "$*: $together s together, and $sprinkle_alone + $mix_alone s apart"
  awk "BEGIN { exit !($together <= 3 * ($sprinkle_alone + $mix_alone)) }" || status=1
}

status=0
check 'sprinkle brass 0.5-1 chunk 0.5' 'chips marble 60-100 flake 1' 'thickness 25' 'tile 600'
check 'sprinkle brass 1-2 chunk 1' 'chips marble 60-100 flake 1' 'thickness 25' 'tile 300'
check 'sprinkle brass 0.5 flake 0.05' 'chips marble 30-50 flake 1' 'thickness 12.5'
check 'sprinkle brass 0.5-1 shard 0.5' 'chips marble 30-50 shard 1' 'thickness 35'
check 'sprinkle brass 0.5-1 block 0.5' 'chips marble 60-100 block 1' 'thickness 90'
check 'sprinkle brass 0.5-1 pebble 0.5' 'chips marble 16-25 pebble 1' 'thickness 19'
check 'sprinkle brass 0.5-1 chunk 0.5' 'chips marble 5-100 chunk 1' 'tile 50'
check 'sprinkle brass 20-30 flake 3' 'chips marble 3-5 chunk 1' 'thickness 10' 'tile 50'
exit $status
