// A run names each kind that has a share but no chip in the slab.
import server/scenarios { CommandResult, run_command }
import ../main { check_report, saved_sheet, small_floor, with_recipe }
import ../pictures { read_tags }

test "a kind that rounds to no chips is pointed out" with scenarios {
  with_recipe("{small_floor}\nchips verde 6 block 0.01", () => {
    expect run_command("floor -o out").stdout
      .contains("\nIn a slab this small, the share of verde 6 mm is less than one chip.\n")
  })
}

test "the saved sheet tells of each missing kind that the report does" with scenarios {
  report = """
    Slab: 124 x 124 x 50 mm, seed 1

    Chips  Size      Shape  Mixed  Placed  Unplaced
    rosso  40 mm     chunk      0       0         0
    verde  30-40 mm  block      0       0         0

    Every chip was placed.
    In a slab this small, the share of rosso 40 mm is less than one chip.
    In a slab this small, the share of verde 30-40 mm is less than one chip.

    Pixels in a tile of 20 x 20 mm
    Depth  cement  rosso  verde  Total
     3 mm     100      0      0    100

    Visible share
    Depth  cement  rosso  verde  Points off
     3 mm  100.0%   0.0%   0.0%        0.20

    No look was requested, so aiming for the mix itself: cement 99.9%, rosso 0.05%, verde 0.05%
    Recommended depth: 3 mm, in tile-3mm.ppm

    """

  kinds = "chips rosso 40 chunk 1\nchips verde 30-40 block 1"
  with_recipe("{kinds}\nfill 0.1\nthickness 50\ntile 20\npixels 10\ndepths 3", () => {
    expect run_command("floor --out out") == CommandResult { stdout: report }

    tags = read_tags(saved_sheet())
    expect tags.filter(tag => tag.name == "text").map(tag => tag.text)[2..6] == [
      "Every chip was placed.",
      "In a slab this small, the share of rosso 40 mm is less than one chip.",
      "In a slab this small, the share of verde 30-40 mm is less than one chip.",
      "3 mm",
    ]
  })
}

test "a sprinkled kind that gets no chips is pointed out, even with no fill" with scenarios {
  lines = """
    look verde 20%
    chips rosso 4 chunk 1
    sprinkle verde 40 shard 0.01
    fill 0
    tile 20
    pixels 10
    depths 1 3
    """

  report = """
    Slab: 260 x 260 x 80 mm, seed 1

    Chips  Size  Shape  Mixed  Placed  Unplaced
    rosso  4 mm  chunk      0       0         0

    Sprinkled  Size   Shape  Thrown  Placed  Unplaced
    verde      40 mm  shard       0       0         0

    Every chip was placed.
    In a slab this small, the share of sprinkled verde 40 mm is less than one chip.

    Pixels in a tile of 20 x 20 mm
    Depth  cement  rosso  verde  Total
     1 mm     100      0      0    100
     3 mm     100      0      0    100

    Visible share
    Depth  cement  rosso  verde  Points off
     1 mm  100.0%   0.0%   0.0%       20.00
     3 mm  100.0%   0.0%   0.0%       20.00

    Requested look: verde 20%
    Recommended depth: 1 mm, in tile-1mm.ppm

    """

  check_report(lines, report)
}

test "a kind that places none of its chips is named" with scenarios {
  lines = """
    chips verde 25 block 1
    fill 8
    thickness 12
    pixels 10
    depths 3
    """

  report = """
    Slab: 256 x 256 x 12 mm, seed 1

    Chips  Size   Shape  Mixed  Placed  Unplaced
    verde  25 mm  block      5       0         5

    5 chips couldn't be placed, which would have filled 7.7% of the slab.
    No verde 25 mm block could be placed.

    Pixels in a tile of 200 x 200 mm
    Depth  cement  rosso  verde  Total
     3 mm     100      0      0    100

    Visible share
    Depth  cement  rosso  verde  Points off
     3 mm  100.0%   0.0%   0.0%       16.00

    No look was requested, so aiming for the mix itself: cement 92%, rosso 0%, verde 8%
    Recommended depth: 3 mm, in tile-3mm.ppm

    """

  check_report(lines, report)
}

test "20 mm shards are too thick for an 8 mm slab" with scenarios {
  report = """
    Slab: 320 x 320 x 8 mm, seed 1

    Chips  Size   Shape  Mixed  Placed  Unplaced
    rosso  20 mm  shard     26       0        26

    26 chips couldn't be placed, which would have filled 20.2% of the slab.
    No rosso 20 mm shard could be placed.

    Pixels in a tile of 200 x 200 mm
    Depth  cement  rosso  verde  Total
     4 mm     100      0      0    100

    Visible share
    Depth  cement  rosso  verde  Points off
     4 mm  100.0%   0.0%   0.0%       40.00

    No look was requested, so aiming for the mix itself: cement 80%, rosso 20%, verde 0%
    Recommended depth: 4 mm, in tile-4mm.ppm

    """

  lines = "chips rosso 20 shard 1\nfill 20\nthickness 8\ntile 200\npixels 10\ndepths 4"
  check_report(lines, report)
}

test "a sprinkled chip that's too thick is unplaced, and the aim is the most stone" with scenarios {
  lines = """
    chips rosso 4 chunk 1
    sprinkle verde 20 block 0.01
    fill 0
    thickness 5
    tile 1156
    pixels 10
    depths 2
    """

  report = """
    Slab: 1200 x 1200 x 5 mm, seed 1

    Chips  Size  Shape  Mixed  Placed  Unplaced
    rosso  4 mm  chunk      0       0         0

    Sprinkled  Size   Shape  Thrown  Placed  Unplaced
    verde      20 mm  block       1       0         1

    1 chip couldn't be placed, which would have filled 0.1% of the slab.
    No sprinkled verde 20 mm block could be placed.

    Pixels in a tile of 1156 x 1156 mm
    Depth  cement  rosso  verde  Total
     2 mm     100      0      0    100

    Visible share
    Depth  cement  rosso  verde  Points off
     2 mm  100.0%   0.0%   0.0%      100.00

    No look was requested, so aiming for the most stone: cement 0%
    Recommended depth: 2 mm, in tile-2mm.ppm

    """

  check_report(lines, report)
}

test "a kind that places some of its chips isn't said to place none" with scenarios {
  lines = """
    chips rosso 4 chunk 1
    sprinkle verde 5-40 block 1
    fill 0
    thickness 18
    tile 512
    pixels 10
    depths 17.99
    """

  report = """
    Slab: 600 x 600 x 18 mm, seed 1

    Chips  Size  Shape  Mixed  Placed  Unplaced
    rosso  4 mm  chunk      0       0         0

    Sprinkled  Size     Shape  Thrown  Placed  Unplaced
    verde      5-40 mm  block       8       5         3

    3 chips couldn't be placed, which would have filled 1.7% of the slab.

    Pixels in a tile of 512 x 512 mm
       Depth  cement  rosso  verde  Total
    17.99 mm     100      0      0    100

    Visible share
       Depth  cement  rosso  verde  Points off
    17.99 mm  100.0%   0.0%   0.0%      100.00

    No look was requested, so aiming for the most stone: cement 0%
    Recommended depth: 17.99 mm, in tile-17.99mm.ppm
    Ground away at 17.99 mm: 5 of 5 sprinkled verde 5-40 mm.

    """

  check_report(lines, report)
}

test "an unplaced kind is named even if another kind has its color" with scenarios {
  lines = """
    chips rosso 50 block 1
    sprinkle rosso 10 block 0.05
    fill 25
    thickness 20
    tile 90
    pixels 10
    depths 19
    """

  report = """
    Slab: 200 x 200 x 20 mm, seed 1

    Chips  Size   Shape  Mixed  Placed  Unplaced
    rosso  50 mm  block      2       0         2

    Sprinkled  Size   Shape  Thrown  Placed  Unplaced
    rosso      10 mm  block       1       1         0

    2 chips couldn't be placed, which would have filled 26.6% of the slab.
    No rosso 50 mm block could be placed.

    Pixels in a tile of 90 x 90 mm
    Depth  cement  rosso  verde  Total
    19 mm     100      0      0    100

    Visible share
    Depth  cement  rosso  verde  Points off
    19 mm  100.0%   0.0%   0.0%      100.00

    No look was requested, so aiming for the most stone: cement 0%
    Recommended depth: 19 mm, in tile-19mm.ppm
    Ground away at 19 mm: 1 of 1 sprinkled rosso 10 mm.

    """

  check_report(lines, report)
}

test "each unplaced line has its own sentence, even if it's given twice" with scenarios {
  lines = """
    chips verde 20 pebble 1
    chips verde 20 block 1
    chips verde 20 block 1
    fill 30
    thickness 5
    tile 100
    pixels 10
    depths 1 2
    """

  report = """
    Slab: 152 x 152 x 5 mm, seed 1

    Chips  Size   Shape   Mixed  Placed  Unplaced
    verde  20 mm  pebble      3       0         3
    verde  20 mm  block       2       0         2
    verde  20 mm  block       2       0         2

    7 chips couldn't be placed, which would have filled 30.4% of the slab.
    No verde 20 mm pebble could be placed.
    No verde 20 mm block could be placed.
    No verde 20 mm block could be placed.

    Pixels in a tile of 100 x 100 mm
    Depth  cement  rosso  verde  Total
     1 mm     100      0      0    100
     2 mm     100      0      0    100

    Visible share
    Depth  cement  rosso  verde  Points off
     1 mm  100.0%   0.0%   0.0%       60.00
     2 mm  100.0%   0.0%   0.0%       60.00

    No look was requested, so aiming for the mix itself: cement 70%, rosso 0%, verde 30%
    Recommended depth: 1 mm, in tile-1mm.ppm

    """

  check_report(lines, report, "--best-only")
}

test "unplaced kinds follow those that get no chips, with the mixed ones first" with scenarios {
  lines = """
    sprinkle verde 20 block 2
    sprinkle rosso 40 block 0.01
    chips verde 25-30 block 100
    chips rosso 40 chunk 0.01
    chips rosso 20 pebble 100
    fill 20
    thickness 4
    pixels 10
    depths 2
    look cement 70%
    """

  report = """
    Slab: 304 x 304 x 4 mm, seed 1

    Chips  Size      Shape   Mixed  Placed  Unplaced
    verde  25-30 mm  block       2       0         2
    rosso  40 mm     chunk       0       0         0
    rosso  20 mm     pebble      7       0         7

    Sprinkled  Size   Shape  Thrown  Placed  Unplaced
    verde      20 mm  block      13       0        13
    rosso      40 mm  block       0       0         0

    22 chips couldn't be placed, which would have filled 34.7% of the slab.
    In a slab this small, the share of rosso 40 mm is less than one chip.
    In a slab this small, the share of sprinkled rosso 40 mm is less than one chip.
    No verde 25-30 mm block could be placed.
    No rosso 20 mm pebble could be placed.
    No sprinkled verde 20 mm block could be placed.

    Pixels in a tile of 200 x 200 mm
    Depth  cement  rosso  verde  Total
     2 mm     100      0      0    100

    Visible share
    Depth  cement  rosso  verde  Points off
     2 mm  100.0%   0.0%   0.0%       30.00

    Requested look: cement 70%
    Recommended depth: 2 mm, in tile-2mm.ppm

    """

  check_report(lines, report)
}
