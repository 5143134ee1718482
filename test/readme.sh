#!/bin/sh
# The first floor in README.md runs as it's shown there.
set -eu

project=$(dirname "$0")/..
"$PROGRAM" "$project/examples/lobby.txt" --out lobby > report

# That section's indented lines are the recipe, two commands, and the report less its pixel counts.
sed -n '/^## A first floor/,/^## Writing a recipe/s/^    //p' "$project/README.md" > shown
{
  cat "$project/examples/lobby.txt"
  echo 'stet build -o tmp/terrazzo'
  echo 'tmp/terrazzo examples/lobby.txt --out tmp/lobby'
  sed '/^Pixels in a tile/,/^$/d' report
} | grep . | diff - shown
