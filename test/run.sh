#!/bin/sh
# Tests the output and exit codes of the built program, $PROGRAM. It runs in an empty folder.
set -eu

# Runs a command, saves what it prints in the files out and err, and checks its exit code.
expect_exit() {
  expected_code=$1
  shift
  code=0
  "$@" > out 2> err || code=$?
  if [ "$code" != "$expected_code" ]; then
    echo "$*: expected exit code $expected_code, but got $code: $(cat err)"
    exit 1
  fi
}

expect_text() {
  grep -qF -- "$2" "$1" || { echo "expected '$2' in $1, but got: $(cat "$1")"; exit 1; }
}

printf 'cement ivory\ncolor rust #b5482f\nchips rust 6-9 chunk 1\nfill 30\n' > floor
expect_exit 0 "$PROGRAM" floor --out tiles
expect_text out 'Every chip was placed.'
expect_text out 'Recommended depth: '
expect_text tiles/sheet.svg '<polygon '
[ "$(wc -c < tiles/tile-3mm.ppm)" -eq 3000017 ]

# The same recipe gives the same report and pictures.
mv out first_report
expect_exit 0 "$PROGRAM" floor --out again
diff first_report out
diff -r tiles again

# With --best-only, they're still the same, but only the tile that the report names is saved.
best=$(sed -n 's/^Recommended depth: .*, in //p' first_report)
expect_exit 0 "$PROGRAM" floor --out client --best-only
diff first_report out
[ "$(echo client/*)" = "client/sheet.svg client/$best" ]
cmp tiles/sheet.svg client/sheet.svg
cmp "tiles/$best" "client/$best"

# A picture isn't saved through a link, but the folder may be one.
mkdir -p linked/v1
echo kept > linked/v1/sheet.svg
for target in v1/sheet.svg nowhere; do
  ln -sf "$target" linked/sheet.svg
  expect_exit 3 "$PROGRAM" floor --out linked --best-only
  expect_text err '"linked/sheet.svg": access is denied'
  [ ! -s out ]
done

[ "$(cat linked/v1/sheet.svg)" = kept ]
[ ! -e linked/nowhere ]
ln -s linked/v1 latest
expect_exit 0 "$PROGRAM" floor --out latest --best-only
cmp tiles/sheet.svg linked/v1/sheet.svg

# A report that can't be written is a failure.
if [ -c /dev/full ]; then
  expect_exit 3 sh -c '"$0" floor --out again > /dev/full' "$PROGRAM"
  expect_text err 'the disk is full'
fi

# Other runs' tiles are all named, however many there are and whatever else is in the folder.
seq -f 'tile-%g.25mm.ppm' 0 499 > others
(cd again && touch $(cat ../others) "$(printf 'tile-\377mm.ppm')" && ln -s nowhere tile-499.99mm.ppm)
echo "terrazzo: not from this run: $(sed 's/$/, /' others | tr -d '\n')tile-499.99mm.ppm" > warning
expect_exit 0 "$PROGRAM" floor --out again
diff first_report out
diff warning err

# A run doesn't succeed if it couldn't tell of them.
if [ -c /dev/full ]; then
  expect_exit 3 sh -c '"$0" floor --out again 2> /dev/full' "$PROGRAM"
fi

# Each example leaves out chips that would have filled at most this percent of its slab.
for example in midnight:1 sprinkled:4.3 venetian:1; do
  expect_exit 0 "$PROGRAM" "$(dirname "$0")/../examples/${example%:*}.txt" --out example --best-only
  lost=$(sed -n 's/.*would have filled \(.*\)% of.*/\1/p' out)
  awk "BEGIN { exit !(${lost:-0} <= ${example#*:}) }"
done

# The smallest slab, overfilled.
printf 'cement ivory\ncolor rust red\nchips rust 0.5 flake 1\nfill 100\n' > least
printf 'tile 1\nthickness 1\npixels 1\ndepths 0 0.99\n' >> least
expect_exit 0 "$PROGRAM" least --out least_tiles
expect_text out "couldn't be placed"

# This would take billions of chips.
printf 'cement ivory\ncolor rust #b5482f\nchips rust 0.5 chunk 1\ntile 2000\n' > dust
expect_exit 1 "$PROGRAM" dust --out tiles
expect_text err 'over 5,000,000 chips'

expect_exit 2 "$PROGRAM" missing --out tiles
expect_text err 'no such file or folder'

expect_exit 0 "$PROGRAM" --help
expect_text out usage
