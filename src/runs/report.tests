// What a run's report says. Kinds that have no chip in the slab are in missing_kinds.tests.
import server/scenarios { CommandResult, run_command, write_file }
import ../main { check_report, small_floor, with_recipe }

test "the report has unplaced chips, pixels, shares and a recommended depth" with scenarios {
  report = """
    Slab: 40 x 40 x 7 mm, seed 1

    Chips  Size    Shape  Mixed  Placed  Unplaced
    rosso  4-6 mm  chunk     36      36         0
    verde  2 mm    flake    420     420         0
    rosso  9 mm    block      3       0         3

    3 chips couldn't be placed, which would have filled 13.1% of the slab.
    No rosso 9 mm block could be placed.

    Pixels in a tile of 20 x 20 mm
    Depth  cement  rosso  verde  Total
     0 mm   1,600      0      0  1,600
     1 mm   1,387    142     71  1,600
     3 mm     996    527     77  1,600

    Visible share
    Depth  cement  rosso  verde  Points off
     0 mm  100.0%   0.0%   0.0%       25.00
     1 mm   86.7%   8.9%   4.4%        7.25
     3 mm   62.3%  32.9%   4.8%       17.94

    Requested look: cement 80%, verde 5%
    Recommended depth: 1 mm, in tile-1mm.ppm

    """

  check_report(small_floor, report)
}

test "a thin slab's report has just the usual depths that are inside it" with scenarios {
  lines = """
    chips rosso 2 flake 1
    fill 0
    thickness 3
    """

  report = """
    Slab: 206 x 206 x 3 mm, seed 1

    Chips  Size  Shape  Mixed  Placed  Unplaced
    rosso  2 mm  flake      0       0         0

    Every chip was placed.

    Pixels in a tile of 200 x 200 mm
     Depth     cement  rosso  verde      Total
    0.5 mm  1,000,000      0      0  1,000,000
      1 mm  1,000,000      0      0  1,000,000
      2 mm  1,000,000      0      0  1,000,000

    Visible share
     Depth  cement  rosso  verde  Points off
    0.5 mm  100.0%   0.0%   0.0%        0.00
      1 mm  100.0%   0.0%   0.0%        0.00
      2 mm  100.0%   0.0%   0.0%        0.00

    No look was requested, so aiming for the mix itself: cement 100%, rosso 0%, verde 0%
    Recommended depth: 0.5 mm, in tile-0.5mm.ppm

    """

  check_report(lines, report)
}

test "comments, units, CR LF and repeated depths leave no trace in the report" with scenarios {
  text = """
    #A lobby
    cement ivory # warm

    color nero #222
    chips nero 6-9.5mm chunk 0.5
    fill 0%
    tile 20.5mm
    pixels 10
    depths 2.50 0 2.5mm
    look cement 87.25
    seed -7

    """

  report = """
    Slab: 46.5 x 46.5 x 19 mm, seed -7

    Chips  Size      Shape  Mixed  Placed  Unplaced
    nero   6-9.5 mm  chunk      0       0         0

    Every chip was placed.

    Pixels in a tile of 20.5 x 20.5 mm
     Depth  cement  nero  Total
      0 mm     100     0    100
    2.5 mm     100     0    100

    Visible share
     Depth  cement  nero  Points off
      0 mm  100.0%  0.0%       12.75
    2.5 mm  100.0%  0.0%       12.75

    Requested look: cement 87.25%
    Recommended depth: 0 mm, in tile-0mm.ppm

    """

  with_recipe("", () => {
    write_file("lobby", text.replace("\n", "\r\n"))
    expect run_command("lobby --out out") == CommandResult { stdout: report }
  })
}

test "a look may give 0% to a color with no chips, and more to one that gets none" with scenarios {
  report = """
    Slab: 46 x 46 x 20 mm, seed 1

    Chips  Size   Shape  Mixed  Placed  Unplaced
    rosso  10 mm  chunk      0       0         0

    Every chip was placed.

    Pixels in a tile of 20 x 20 mm
    Depth  cement  rosso  verde  Total
     1 mm     100      0      0    100
     3 mm     100      0      0    100

    Visible share
    Depth  cement  rosso  verde  Points off
     1 mm  100.0%   0.0%   0.0%       25.00
     3 mm  100.0%   0.0%   0.0%       25.00

    Requested look: rosso 25%, verde 0%
    Recommended depth: 1 mm, in tile-1mm.ppm

    """

  lines =
    "look rosso 25%\nlook verde 0%\nchips rosso 10 chunk 1\nfill 0\ntile 20\npixels 10\ndepths 1 3"
  check_report(lines, report)
}

test "the report ends with the sprinkled chips that are ground away" with scenarios {
  lines = """
    chips rosso 4 chunk 1
    sprinkle verde 20 block 1.5
    fill 0
    thickness 200
    tile 56
    pixels 10
    depths 35 100
    """

  report = """
    Slab: 100 x 100 x 200 mm, seed 1

    Chips  Size  Shape  Mixed  Placed  Unplaced
    rosso  4 mm  chunk      0       0         0

    Sprinkled  Size   Shape  Thrown  Placed  Unplaced
    verde      20 mm  block       1       1         0

    Every chip was placed.

    Pixels in a tile of 56 x 56 mm
     Depth  cement  rosso  verde  Total
     35 mm     100      0      0    100
    100 mm     100      0      0    100

    Visible share
     Depth  cement  rosso  verde  Points off
     35 mm  100.0%   0.0%   0.0%      100.00
    100 mm  100.0%   0.0%   0.0%      100.00

    No look was requested, so aiming for the most stone: cement 0%
    Recommended depth: 35 mm, in tile-35mm.ppm
    Ground away at 35 mm: 1 of 1 sprinkled verde 20 mm.

    """

  check_report(lines, report)
}

test "each sprinkle line is a kind of its own" with scenarios {
  lines = """
    sprinkle rosso 10 block 0.19
    sprinkle rosso 12-15 pebble 0.01
    sprinkle verde 20 block 1.5
    chips verde 18 block 1
    fill 0.01
    thickness 60
    tile 56
    pixels 10
    depths 40
    look cement 90%
    """

  report = """
    Slab: 100 x 100 x 60 mm, seed 1

    Chips  Size   Shape  Mixed  Placed  Unplaced
    verde  18 mm  block      0       0         0

    Sprinkled  Size      Shape   Thrown  Placed  Unplaced
    rosso      10 mm     block        1       1         0
    rosso      12-15 mm  pebble       0       0         0
    verde      20 mm     block        1       1         0

    Every chip was placed.
    In a slab this small, the share of verde 18 mm is less than one chip.
    In a slab this small, the share of sprinkled rosso 12-15 mm is less than one chip.

    Pixels in a tile of 56 x 56 mm
    Depth  cement  rosso  verde  Total
    40 mm     100      0      0    100

    Visible share
    Depth  cement  rosso  verde  Points off
    40 mm  100.0%   0.0%   0.0%       10.00

    Requested look: cement 90%
    Recommended depth: 40 mm, in tile-40mm.ppm
    Ground away at 40 mm: 1 of 1 sprinkled rosso 10 mm.
    Ground away at 40 mm: 1 of 1 sprinkled verde 20 mm.

    """

  check_report(lines, report)
}
