# Reviews

## 2027-01-07, of 54b8b4a

Two bugs, both of speed. I found no wrong count, wrong recommendation or panic. Times are for the built
program on four cores, at times beside other runs.

### Bugs

**1. A fine sprinkle over large chips takes minutes.**

    cement white
    color marble tan
    color brass gold
    chips marble 60-100 flake 1
    sprinkle brass 0.5-1 chunk 0.5
    thickness 25
    tile 600

It should take seconds. The sprinkle alone, with `fill 0`, takes 5 s, and the mix alone takes 0.3 s. The
mix is only 135 chips, and it moves no sprinkled chip. But together they took **248 s**. With
`sprinkle brass 1-2 chunk 1`, it's 55 s, against 2 s for that sprinkle alone.

**2. A fine mix takes minutes at the usual settings.**

    cement white
    color sand tan
    chips sand 0.5-1 chunk 1

It should take well under a minute, as it does with `fill 30`, which places 647,278 chips in 17 s. The
two slabs of nearly 5,000,000 chips in slow/most_chips.sh take 84 s together. But this took
**16 minutes**, with nothing printed, to place 938,293 of 1,078,788. README.md gives no warning of it.
With `1-2` as the size, it takes 92 s, against 11 s at `fill 40` and 2.5 s at `fill 30`. This one is less
clear-cut than the first, since the slow run does pack more: 46% of the slab.

### For the owner to decide

- **A chip can be "ground away" and still show.** With `chips shell 4 chunk 1`, `fill 0`,
  `sprinkle shell 8 flake 0.15`, `tile 20` and `depths 1.6`, the report gives shell 11.1% of the tile, and
  ends "Ground away at 1.6 mm: 1 of 1". That's as NOTES.md says, for a chip that ends just at that depth.
  Should the tile show it?
- **A folder can hold two slabs with no warning.** Two runs at once, with different seeds, both exited
  with 0 and said nothing, and left some tiles of each. Ctrl-C during a second run leaves its first tiles
  beside the earlier run's sheet and other tiles. README.md names the first gap, and rule 7 in NOTES.md
  leaves out the second. Is that acceptable?
- **A small tile overstates a sprinkle.** Over 12 seeds, `sprinkle rosso 16-25 chunk 10` averages 32% at
  2 mm with `tile 800`, 36% with the usual 200, and 42% with 50. README.md tells of this, but the report
  and the client's sheet don't. Should they?
- **A `sheet.svg` that's a link is saved through,** if it leads to a file inside the folder. With
  `sheet.svg -> v1/sheet.svg`, a run replaced the kept sheet in v1/ and exited with 0. A tile that's a link
  is refused, with 3. Should the sheet be too?

### What I tried

- 457 generated recipes, with every shape, sizes from 0.5 to 100 mm, thin slabs, and empty and overfull
  mixes. A separate script counted the saved tiles, and worked out the recommendation. It also checked that
  `--best-only` saves just two files, with the same bytes and report, and that `fill` moves no sprinkled
  pixel. All agreed.
- Odd recipes: CRLF, a byte order mark, other encodings, comments, repeated lines, numbers at and past their
  limits, and names with markup, emoji, Hebrew or 3,000 letters. Each was refused with a message, or gave a
  well-formed sheet. I looked at one such sheet in Chromium.
- Files: a recipe from a pipe, links to the recipe, a linked folder, a pipe or a loop of links under a
  tile's name, a name that isn't UTF-8, the program's own pictures as the recipe, and full or closed outputs.
- The largest inputs: nearly 5,000,000 chips, 10,000 pixels a side, 3,000 depths, and 100 mm shards in the
  largest slab.
