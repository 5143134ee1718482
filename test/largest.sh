#!/bin/sh
# Runs the widest and thickest slab, with the largest chips, at the finest resolution.
set -eu

cat > floor <<'END'
cement ivory
color rust #b5482f
color coal #222
chips rust 100 shard 1
chips coal 100 chunk 1
fill 60
tile 2000
thickness 500
pixels 10000
depths 50
END

"$PROGRAM" floor --out tiles > report
[ "$(wc -c < tiles/tile-50mm.ppm)" -eq 300000019 ]
rm -r tiles

# The row of pixel counts is the depth, "mm", three counts and their total.
tr -d , < report | awk '
  $1 == 50 && $6 == 100000000 && $4 > 0 && $5 > 0 && $3 + $4 + $5 == $6 { found = 1 }
  END { exit !found }'
