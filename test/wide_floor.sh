#!/bin/sh
# Averaged over seeds, the usual tile shows a wide floor's shares, as nearly as README.md says.
set -eu

# Takes a number of seeds and the lines of a recipe, and prints each seed's report.
reports() {
  seeds=$1
  shift
  for seed in $(seq "$seeds"); do
    printf '%s\n' 'cement white' 'color rosso red' 'color nero black' "seed $seed" "$@" > floor
    "$PROGRAM" floor --out tiles --best-only
    rm -r tiles
  done
}

# Takes the most points by which any share may differ, and the lines of a recipe.
check() {
  limit=$1
  shift
  reports 100 "$@" 'depths 2 4 6' 'pixels 100' > usual
  reports 2 "$@" 'depths 2 4 6' 'pixels 500' 'tile 2000' > wide

  # A row of shares is the depth, "mm", and three percentages.
  awk -v limit="$limit" -v recipe="$*" '
    $2 == "mm" && $3 ~ /%$/ { for (i = 3; i <= 5; i++) difference[$1, i] += weight * $i }
    END {
      for (share in difference) if (difference[share] ^ 2 > worst ^ 2) worst = difference[share]
      print recipe ": the worst share is off by " worst
      exit !(share != "" && worst ^ 2 <= limit ^ 2)
    }' weight=0.01 usual weight=-0.5 wide || status=1
}

status=0
check 1.5 'chips rosso 16-25 chunk 5' 'chips nero 5-9 chunk 3' 'fill 40' 'thickness 19'
check 1.5 'sprinkle rosso 16-25 chunk 10' 'chips nero 5-9 chunk 1' 'fill 0' 'thickness 19'
[ "$(cat usual wide | grep -c 'Every chip was placed')" -eq 102 ]

check 1.5 'chips rosso 20-30 block 1' 'chips nero 15 block 1' 'fill 20' 'thickness 30'
check 1.5 'chips rosso 30-40 flake 1' 'fill 20' 'thickness 15'
check 1.5 'chips rosso 10-20 shard 1' 'fill 20' 'thickness 19'
check 1.5 'sprinkle rosso 60-100 flake 8' 'chips nero 20-30 chunk 1' 'fill 10' 'thickness 30'
check 1.5 'sprinkle rosso 40-60 pebble 20' 'chips nero 5-9 chunk 1' 'fill 0' 'thickness 50'

# These two are crowded.
check 3 'chips rosso 16-25 chunk 1' 'thickness 19'
check 3 'sprinkle rosso 16-25 chunk 16' 'chips nero 5-9 chunk 1' 'fill 0' 'thickness 19'
exit $status
