# Terrazzo Before the Pour

Shows the floor that a terrazzo mix would produce. It packs angular chips into a virtual slab, grinds
that slab to several depths, and recommends the depth that's nearest the look you ask for.

    stet build -o tmp/terrazzo
    tmp/terrazzo examples/venetian.txt --out tmp/venetian

The folder gets a tile for each depth, such as `tile-3mm.ppm`, and `sheet.svg`, which shows them side
by side in a browser. The printed report has the chips that couldn't be placed, by kind, each color's
pixels and visible share at each depth, and the recommendation. examples/midnight.txt has every shape.

It exits with 1 for a mistake in the recipe, 2 for a wrong option or a recipe that can't be read, and
3 if something couldn't be written.

## A recipe

    cement #e9e2d4
    color rosso #b4533a
    color nero  black

    chips rosso 8-14 chunk 3   # three parts of large red chips
    chips nero  2-4  shard 1
    fill 45%

    look cement 60%
    look rosso  25%

Lengths are in millimeters, with up to two decimal places. Only `cement`, `color` and `chips` are needed.

| Line | Meaning | If it's left out |
|-|-|-|
| `cement COLOR` | The cement's tint, in hex or as a CSS name | |
| `color NAME COLOR` | Names a color of stone, for the lines below it | |
| `chips NAME SIZE SHAPE PARTS` | One kind of chip. SIZE is its width, or a range of widths, from 0.5 to 100. PARTS is its proportion by volume | |
| `fill PERCENT` | How much of the mix's volume is chips | 50 |
| `look NAME PERCENT` | The share of the floor that a color, or `cement`, should have. Give as many as matter | Each one's share of the mix |
| `depths MM...` | How far to grind | 0.5 1 2 3 4 6 |
| `thickness MM` | The slab's thickness, from 1 to 500 | Twice the largest size, and at least 10 |
| `tile MM` | A tile's side, from 1 to 2000 | 200 |
| `pixels COUNT` | Pixels along that side, up to 10000 | 1000 |
| `seed NUMBER` | Another number gives another pour of the same mix | 1 |

The shapes are `chunk` (crushed stone), `block` (nearly cubes), `flake` (thin plates, such as shell),
`shard` (long splinters) and `pebble` (tumbled).

A depth's *points off* is the sum of the differences between its shares and the look's, in percentage
points. The depth with the fewest is recommended, and a tie goes to the shallowest.

Chips of one size fill about 40% of a slab, and a mix of large and fine ones about 60%. If many are
unplaced, add finer chips or lower `fill`. A real pour may pack more tightly than this.

## What's proved, and what's tested

Proved, for every slab:
- No point is in two chips, and no chip sticks out of the slab. Points are 0.01 mm apart.
- Each chip that's measured out is counted as either placed or unplaced, under its own kind.
- A run pours at most one slab, and every depth's counts come from cutting one slab.
- A pixel is counted for a chip's color only if that chip is at the pixel's point, and for cement
  only if no chip is. The counts add up to the whole tile.
- By those counts, no depth is nearer the look than the recommended one.

Only tested:
- Reading the recipe, and measuring out chips of its sizes, shapes and proportions.
- That the search finds room for chips. It may leave out one that could have fitted somewhere.
- Which point each pixel stands for, and the look that's used when none is requested.
- That the report and the PPM tiles show those counts, and that the SVG's outlines match the chips.
- That the same recipe gives the same files.
