# Reviews

The two bugs below have been fixed, and the owner has settled all eight questions. README.md and NOTES.md
say what holds today.

## 2027-01-07, of 54b8b4a

Two bugs, both of speed. I found no wrong count, wrong recommendation or panic. Times are for the built
program on four cores, at times beside other runs.

### Bugs

**1. A fine sprinkle over large chips takes minutes.**

    cement white
    color marble tan
    color brass gold
    chips marble 60-100 flake 1
    sprinkle brass 0.5-1 chunk 0.5
    thickness 25
    tile 600

It should take seconds. The sprinkle alone, with `fill 0`, takes 5 s, and the mix alone takes 0.3 s. The
mix is only 135 chips, and it moves no sprinkled chip. But together they took **248 s**. With
`sprinkle brass 1-2 chunk 1`, it's 55 s, against 2 s for that sprinkle alone.

**2. A fine mix takes minutes at the usual settings.**

    cement white
    color sand tan
    chips sand 0.5-1 chunk 1

It should take well under a minute, as it does with `fill 30`, which places 647,278 chips in 17 s. The
two slabs of nearly 5,000,000 chips in slow/most_chips.sh take 84 s together. But this took
**16 minutes**, with nothing printed, to place 938,293 of 1,078,788. README.md gives no warning of it.
With `1-2` as the size, it takes 92 s, against 11 s at `fill 40` and 2.5 s at `fill 30`. This one is less
clear-cut than the first, since the slow run does pack more: 46% of the slab.

### For the owner to decide

- **A chip can be "ground away" and still show.** With `chips shell 4 chunk 1`, `fill 0`,
  `sprinkle shell 8 flake 0.15`, `tile 20` and `depths 1.6`, the report gives shell 11.1% of the tile, and
  ends "Ground away at 1.6 mm: 1 of 1". That's as NOTES.md says, for a chip that ends just at that depth.
  Should the tile show it?
- **A folder can hold two slabs with no warning.** Two runs at once, with different seeds, both exited
  with 0 and said nothing, and left some tiles of each. Ctrl-C during a second run leaves its first tiles
  beside the earlier run's sheet and other tiles. README.md names the first gap, and rule 7 in NOTES.md
  leaves out the second. Is that acceptable?
- **A small tile overstates a sprinkle.** Over 12 seeds, `sprinkle rosso 16-25 chunk 10` averages 32% at
  2 mm with `tile 800`, 36% with the usual 200, and 42% with 50. README.md tells of this, but the report
  and the client's sheet don't. Should they?
- **A `sheet.svg` that's a link is saved through,** if it leads to a file inside the folder. With
  `sheet.svg -> v1/sheet.svg`, a run replaced the kept sheet in v1/ and exited with 0. A tile that's a link
  is refused, with 3. Should the sheet be too?

### What I tried

- 457 generated recipes, with every shape, sizes from 0.5 to 100 mm, thin slabs, and empty and overfull
  mixes. A separate script counted the saved tiles, and worked out the recommendation. It also checked that
  `--best-only` saves just two files, with the same bytes and report, and that `fill` moves no sprinkled
  pixel. All agreed.
- Odd recipes: CRLF, a byte order mark, other encodings, comments, repeated lines, numbers at and past their
  limits, and names with markup, emoji, Hebrew or 3,000 letters. Each was refused with a message, or gave a
  well-formed sheet. I looked at one such sheet in Chromium.
- Files: a recipe from a pipe, links to the recipe, a linked folder, a pipe or a loop of links under a
  tile's name, a name that isn't UTF-8, the program's own pictures as the recipe, and full or closed outputs.
- The largest inputs: nearly 5,000,000 chips, 10,000 pixels a side, 3,000 depths, and 100 mm shards in the
  largest slab.

## 2027-01-08, of 1aa25b7

I found no new bug. I looked mostly at whether the floor is true to its recipe, which the last review
hardly did. The code hasn't changed since then, so its two bugs and four questions still stand.

### For the owner to decide

Each recipe here also needs its `cement` and `color` lines.

- **The usual tile overstates large mixed chips too, and that can change the recommendation.** Take
  `chips rosso 16-25 chunk 5`, `chips nero 5-9 chunk 3`, `fill 40` and `thickness 19`, with seeds 1 to 30.
  On the usual tile, rosso averages 27.5% at 4 mm, and 23 seeds recommend 3 mm. With `tile 2000`, it
  averages 24.4%, and all 30 recommend 4 mm. README.md tells of this only under Sprinkling. Should the
  usual tile give a wide floor's shares?
- **A kind that gets no chips can change the recommendation.** `chips rosso 3-6 chunk 100` with `fill 35`
  shows 37.4% at 2 mm, which is recommended. Add `chips shell 30 flake 0.01`, which gets no chips, and
  rosso shows 26.5% there, and 3 mm is recommended. The usual thickness has gone from 12 to 60 mm, as
  README.md says it will, and with `thickness 12` it's 36.9% and 2 mm again. Nothing says that thickness
  matters so much. Should a recipe with no `thickness` be warned?
- **A 20 mm shard can get into an 8 mm slab.** An earlier ticket says that they're too thick for it, and
  its case 7 places none: `chips rosso 20 shard 1`, `fill 20`, `thickness 8`. But with `seed 2`, and 7 more
  of the first 100 seeds, one goes in, at no more than 57% of its usual 14 mm. Sprinkled, none goes in
  with any of those seeds. Rule 9 in NOTES.md says that each shape keeps its proportions, but a later
  line lets mixed chips be "somewhat thinner". Should they keep two thirds, as sprinkled ones do?
- **The sheet doesn't name a kind that's wholly unplaced.** With `chips rosso 8-14 chunk 3`,
  `chips nero 2-4 chunk 1`, `chips verde 25 block 1`, `fill 40` and `thickness 12`, no verde goes in. The
  report's table shows that. The sheet gives verde 0.0%, and says that "6 chips couldn't be placed", but not
  which. It does name a kind whose share is less than one chip. Does rule 8 cover this too?

### What I tried

- 300 generated recipes with sprinkles, each run twice with different parts, some with negative and 64-bit
  seeds. No sprinkled outline moved. On the second run's sheet, no two outlines overlapped beyond their
  rounding, every warning of the report was there, and no kind showed more chips than "Ground away" left it.
- Shapes: I measured sprinkled chips from the sheet, and poured each shape into slabs from too thin to
  roomy. Mean lengths agree with README.md, and mean widths are within 10% of SIZE. Blocks that lie flat
  favor a few angles, though sprinkled ones still looked random in Chromium.
- Fairness: like kinds get like shares, even when the slab is overfull or a line is given twice. Over 40
  seeds, two of the examples always recommend the same depth, and midnight.txt does for 32.
- Speed: large chips with up to 2,200,000 fine ones in the mix, overfull flakes and sprinkles, and pebbles
  too thick for the slab. The slowest took 23 s.
- About 40 command lines, with odd folder names and options, and a recipe cut short at every byte. Each ran
  or was refused, with no panic.
- Files: the recipe replaced or removed during a run, the folder moved or replaced, a hard-linked copy of
  the folder, and saves that fail. The only harm was that a failed save, with exit code 3, leaves tiles of
  two slabs, as the last review found of Ctrl-C.
- One, two and four cores gave the same bytes for sprinkled.txt.
