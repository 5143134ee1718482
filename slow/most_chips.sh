#!/bin/sh
# Packs nearly as many chips as the program allows, which takes minutes. Set PROGRAM to the built
# program's full path.
set -eu

folder=$(mktemp -d)
trap 'rm -r "$folder"' EXIT
cd "$folder"

printf 'cement ivory\ncolor rust red\nchips rust 1-2 chunk 1\nfill 19\ntile 2000\ndepths 2\n' > floor
"$PROGRAM" floor --out tiles > report
cat report
grep -q 'chunk  4,[0-9]*,' report
grep -q 'Every chip was placed.' report

# As many again, all at the surface of the thickest slab.
printf 'cement ivory\ncolor rust red\nchips rust 1 chunk 1\nfill 0\ntile 2000\ndepths 2\n' > floor
printf 'sprinkle rust 0.5 chunk 0.18\nthickness 500\n' >> floor
"$PROGRAM" floor --out tiles > report
cat report
grep -q 'Every chip was placed.' report
grep -q 'Ground away at 2 mm: \(4,[0-9]*,[0-9]*\) of \1 ' report
