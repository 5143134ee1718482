# Terrazzo Before the Pour

Terrazzo is concrete full of colored chips, which is ground flat to reveal them. It's hard to imagine the
floor from its recipe, so this program lets a contractor show it to a client before anything is poured. It
packs the recipe's chips into a virtual slab, grinds that slab to several depths, and saves a picture of
each. It then recommends the depth that's nearest the look that the client wants.

## A first floor

A recipe is a text file. This one is examples/lobby.txt. It mixes red chunks and fine black shards into a
pale cement, for a client who wants a floor that shows 60% cement and 25% red.

    cement #e9e2d4
    color rosso #b4533a
    color nero  black

    chips rosso 8-14 chunk 3   # three parts of large red chips
    chips nero  2-4  shard 1
    fill 45%
    thickness 19

    look cement 60%
    look rosso  25%

From the top of this project, build the program and run it on that recipe.

    stet build -o tmp/terrazzo
    tmp/terrazzo examples/lobby.txt --out tmp/lobby

It prints a report, which starts with how many chips of each kind found room. Nearly all of these did. If
many are unplaced, add finer chips or lower `fill`.

    Slab: 238 x 238 x 19 mm, seed 1

    Chips  Size     Shape  Mixed  Placed  Unplaced
    rosso  8-14 mm  chunk    610     608         2
    nero   2-4 mm   shard  5,339   5,339         0

    2 chips couldn't be placed, which would have filled 0.1% of the slab.

After a table of pixel counts, the report says how much of each color shows, and how far to grind.

    Visible share
     Depth  cement  rosso   nero  Points off
    0.5 mm   91.4%   1.5%   7.1%       54.84
      1 mm   79.2%   4.7%  16.1%       39.58
      2 mm   64.0%  13.1%  22.9%       15.81
      3 mm   59.4%  22.9%  17.7%        2.70
      4 mm   54.2%  32.4%  13.4%       13.18
      6 mm   44.6%  47.9%   7.5%       38.37

    Requested look: cement 60%, rosso 25%
    Recommended depth: 3 mm, in tile-3mm.ppm

So this floor should be ground to 3 mm. A depth's *points off* is the sum of the differences between its
shares and the look's, in percentage points. The depth with the fewest is recommended, and a tie goes to
the shallowest.

To show the client, open tmp/lobby/sheet.svg in a browser. That *sheet* has every depth side by side. The
folder also has a *tile* for each depth, such as `tile-3mm.ppm`, which is a picture of a square of the floor.

If a kind's share is less than one chip, if none of its chips could be placed, or if sprinkled chips would
be ground away, the report and the sheet both say so, and name the kind.

## Writing a recipe

A recipe has one setting on each line, and only `cement`, `color` and `chips` are needed. Lengths are in
millimeters, with up to two decimal places. For fuller recipes, see examples/venetian.txt, which has six
colors, and examples/midnight.txt, which has every shape.

| Line | Meaning | If it's left out |
|-|-|-|
| `cement COLOR` | The cement's tint, in hex or as a CSS name | |
| `color NAME COLOR` | Names a color of stone, for the lines below it | |
| `chips NAME SIZE SHAPE PARTS` | One kind of chip. SIZE is its width, or a range of widths, from 0.5 to 100. PARTS is its proportion by volume | |
| `sprinkle NAME SIZE SHAPE RATE` | One kind of chip that's sprinkled on the wet surface. RATE is kilograms per square meter, from 0.01 to 100 | |
| `fill PERCENT` | How much of the mix's volume is chips. The mix is the slab less the volume that the rates ask for | 50 |
| `look NAME PERCENT` | The share of the floor that a color, or `cement`, should have. Give as many as matter. A color needs a `chips` or `sprinkle` line to be given more than 0% | Each one's share of the mix, or cement 0% if anything is sprinkled |
| `depths MM...` | How far to grind | 0.5 1 2 3 4 6 |
| `thickness MM` | The slab's thickness, from 1 to 500 | Twice the largest size, and at least 10 |
| `tile MM` | A tile's side, from 1 to 2000 | 200 |
| `pixels COUNT` | Pixels along that side, up to 10000 | 1000 |
| `seed NUMBER` | Another number gives another pour of the same mix | 1 |

Each shape has a usual length and thickness, given here as multiples of its width. A chip starts as a
box within 20% of those, and then its sides lean and its corners break off. The last two columns are
what finished chips measure on average, from tip to tip and where they're thinnest.

| Shape | What it's like | Length | Thickness | Longest | Thinnest |
|-|-|-|-|-|-|
| `chunk` | Crushed stone | 1.3 | 0.85 | 1.5 | 0.72 |
| `block` | Nearly cubes | 1.1 | 0.95 | 1.6 | 0.83 |
| `flake` | Thin plates, such as shell | 1.3 | 0.25 | 1.4 | 0.24 |
| `shard` | Long splinters | 3 | 0.7 | 2.4 | 0.63 |
| `pebble` | Tumbled stone | 1.3 | 0.8 | 1.3 | 0.78 |

## Sprinkling

Large chips stay buried in the mix, so installers sprinkle their best stone on top and roll it flush.

    sprinkle rosso 16-25 chunk 10

In the 19 mm floor of examples/sprinkled.txt, that line places all its chips, and they show 30% at
2 mm. Other seeds give about 28% to 33%.

Sprinkled chips go in first, largest first, at random over the whole slab. Each lies flat, with a broad
face level with the surface, and the mix fills in around and under them. One that finds no room at the
surface, or is too thick for the slab, is unplaced. The report counts them in a table of their own.
Changing only `fill` or the mix's parts moves none of them, so you can compare mixes under one sprinkle.

All stone weighs 2.7 kg a liter, so a rate of 2.7 is as much stone as a layer of 1 mm. Rates that together
would fill the slab are refused.

A sprinkled chip is ground away if no part of it is deeper than the recommended depth. That doesn't change
the recommendation, but the report ends with a line for each kind that loses any:

    Ground away at 4 mm: 12 of 40 sprinkled shell 6-10 mm.

## What's proved, and what's tested

The compiler proves that chips never overlap, that every chip is either placed or counted as unplaced, and
that every depth cuts the same slab. It also proves that the pixel counts add up to the whole tile, and
that by those counts no depth is nearer the look than the recommended one. Reading the recipe, making its
chips, packing them tightly, wording the report and drawing the sheet are only tested, except as noted below.

The proofs start from the recipe as it was read, and the chips as they were measured out. They treat the
slab as a grid of points, 0.01 mm apart. They cover how the counts, the shares and the recommended depth
are worked out. What the report and the warnings say, and all that the sheet shows, is only tested.

| Proved | Where that stops |
|-|-|
| No point is in two chips, and no chip sticks out of the slab. | That the search finds room is only tested. It may leave out a chip that could have fitted. |
| Each stone that's measured out is either in the slab, whole, or unplaced. It's counted once, under its own kind. | |
| A sprinkled chip is never sunk: if it's in the slab, the top of the box around it is at the surface. | That it lies flat, with a face at the top of that box, is only tested. So is that `fill` and the mix's parts don't move it. |
| A chip is never taken to be ground away at a depth if any of it is deeper. | Finding and counting all that are ground away at the recommended depth is only tested. |
| A run pours at most one slab, of the recipe's thickness. Every tile is the same square from its middle, of the recipe's size. | How much wider the slab is than the tile is only tested. |
| A pixel is counted for a chip's color only if that chip is at the pixel's middle, at that depth, and for cement only if no chip is. The counts add up to the whole tile. | |
| The shares add up to 100%, and each is within 0.1 of a point of its count's exact share. Points off are right to the nearest 0.01. | |
| A saved PPM has the pixels that were counted for its depth, in order. Each one's red, green and blue are within 15, out of 255, of the color that it's counted as. | The text of its header and the spelling of its name are only tested. |
| By the pixel counts, no depth is nearer the look than the recommended one, and every shallower one is further. With no `look`, the aim is cement 0% if anything is sprinkled, and otherwise each color's share of the mix, to within 0.01 of a point. | |
| With `--best-only`, the recommended depth's tile is saved before the report is printed, and no other tile is ever written. | That the tile, the sheet and the report have the same bytes as without the option is only tested, and so is reading the option. |
| The code that draws the sheet is given the same slab, chips and counts as the report. | Tests compare its floors with the tiles pixel for pixel, and its warnings with the report's. They also measure its bars and ticks. |
| Once it has read a recipe, a run exits with 0 only if it got as far as the report, and no save had failed by then. | The proof just counts the saves. That they include the sheet, and without `--best-only` every depth's tile, is only tested. So is each failure's exit code. |
| A run that succeeds gives a warning if it can't list the folder, or finds a tile there of a depth that it didn't cut. With `--best-only`, it warns of any tile but the recommended one. | Telling a tile's name from any other is only tested. A run goes by names, so it can't tell if another run replaces its tiles while it's running. |
| A picture is saved only after a check that its name doesn't lead to the recipe. | Another program could move a file between the check and the save. |
| A run uses no clock, and no random numbers from outside. | That the same recipe gives the same files is only tested, on one machine. |

Reading the recipe is only tested, apart from two things that are proved of one that's accepted: its
depths are in order and inside the slab, and each color that its look asks for has a `chips` or
`sprinkle` line. Measuring out chips of its sizes, shapes, proportions and rates is only tested. So are
how near a tile is to a wide floor, how long a pour takes, and that no picture is saved through a link.

It isn't proved that a run finishes. Indexes, overflow and the ranges of lengths are checked at run
time wherever the compiler can't prove them, and a check that fails stops the program.

## The output folder

With `--best-only`, before or after the other arguments, the folder gets just `sheet.svg` and the
recommended depth's tile. Those two and the report are the same as without it, so every depth is still
counted, listed and shown on the sheet.

    tmp/terrazzo examples/lobby.txt --out tmp/client --best-only

A run deletes nothing. If the folder has stale tiles, which it didn't write, it names them on standard error:

    terrazzo: not from this run: tile-2mm.ppm, tile-10mm.ppm

With `--best-only`, that includes an earlier run's tiles of the recipe's other depths. Runs that fail, are
interrupted or overlap may leave pictures of two slabs in the folder, with no warning.

## Exit codes

The program exits with 0 if it succeeds, even if it warns of stale tiles. It exits with 1 for a mistake in
the recipe, 2 for a wrong option or a recipe that can't be read, and 3 if something couldn't be written.
That includes a picture whose name is taken by a symbolic link, even one that leads nowhere. The folder
itself may be a link.

## Limits

Chips of one size fill about 30% to 40% of a slab, and a mix of large and fine ones about 60%. A real
pour may pack more tightly than this.

A fine mix is slow if it asks for about as many chips as will fit, or more. At the usual settings, 1-2 mm
chunks take about 20 seconds, and 0.5-1 mm ones about three minutes, with nothing printed until the end. A
lower `fill` is quicker: the finer of those takes about 40 seconds with `fill 40`, and 10 with `fill 30`.

The usual depths stop at 6 mm, since floors are seldom ground deeper. Large chips show less than their
share at those depths: 30 mm chunks show only about half of theirs at 6 mm.

Thickness changes the shares considerably, so give your floor's own. With `fill 35`, 3-6 mm chunks show 37%
at 2 mm in a 12 mm slab, and 25% in a 60 mm one. The usual thickness goes by the largest size in the recipe,
even if that kind gets no chips.

The sheet has no size limit. It takes about 100 bytes for each chip that shows at each depth, which is
about 1 MB for the examples. With nearly 5,000,000 chips, the most that a slab may have, and six
depths, it's 500 MB, and the run takes 1.8 GB of memory. More depths make it larger still.

## How near a tile is to a wide floor

The tile is sawn from a slab that's only a little wider, and chips lie differently at that slab's sides.
So some difference remains. These are measured for the usual tile against `tile 2000`, averaged over seeds.

| Floor | Each share is within about |
|-|-|
| Most floors, at the usual depths | 1.5 points, and usually under 1. The tile tends to show more stone |
| One that's crowded, with many chips unplaced or a sprinkle that covers over 40% | 3 points. If many chips are unplaced, the tile tends to show less stone |
| Large chips that are ground deeper than 6 mm | 3 points |
| A heavy sprinkle of chips of 40 mm or more | 5 points, either way |

Smaller tiles have more of a difference. For 16-25 mm chunks, it's about 0.5 of a point with the usual tile,
1 with `tile 100`, 2 with `tile 50` and 5 with `tile 20`. One seed's tile also differs from the average, by a
few points for those chips, and by more for larger ones. A larger `tile` comes nearer in both ways.
