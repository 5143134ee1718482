// A client may have approved a floor, so its recipe has to give that very floor again. If one of
// these fails, mend the code, and don't record the new floor.
import codec
import sha256 { sha256 }
import server/scenarios { CommandResult, run_command }
import ../main { names_in, saved, with_recipe }

// `digest` is the SHA-256 of all the pictures, as `cat out/* | sha256sum` prints it.
fn check_floor(lines: Str, report: Str, digest: Str) {
  with_recipe(lines, () => {
    expect run_command("floor --out out") == CommandResult { stdout: report }
    pictures = names_in("out").flat_map(name => saved("out/{name}"))
    expect codec.hex(sha256(pictures)) == digest
  })
}

test "a crowded slab's chips land where they always have" with scenarios {
  lines = """
    chips rosso 8-12 chunk 3
    chips rosso 3-5 shard 1
    sprinkle verde 6-10 pebble 12
    fill 60
    thickness 14
    tile 50
    pixels 100
    depths 0 2 5 8
    look verde 25%
    seed 3
    """

  report = """
    Slab: 82 x 82 x 14 mm, seed 3

    Chips  Size     Shape  Mixed  Placed  Unplaced
    rosso  8-12 mm  chunk     69      41        28
    rosso  3-5 mm   shard    179     179         0

    Sprinkled  Size     Shape   Thrown  Placed  Unplaced
    verde      6-10 mm  pebble      96      61        35

    63 chips couldn't be placed, which would have filled 25.1% of the slab.

    Pixels in a tile of 50 x 50 mm
    Depth  cement  rosso  verde   Total
     0 mm   7,953      0  2,047  10,000
     2 mm   3,431    502  6,067  10,000
     5 mm   3,807    713  5,480  10,000
     8 mm   5,169  4,830      1  10,000

    Visible share
    Depth  cement  rosso  verde  Points off
     0 mm   79.5%   0.0%  20.5%        4.53
     2 mm   34.3%   5.0%  60.7%       35.67
     5 mm   38.1%   7.1%  54.8%       29.80
     8 mm   51.7%  48.3%   0.0%       24.99

    Requested look: verde 25%
    Recommended depth: 0 mm, in tile-0mm.ppm

    """

  check_floor(lines, report, "a118721e74c5dce81723aa8414db7d6ae6b7273ac8e035c49d38dba34fbbc660")
}

test "large chips under a fine sprinkle land where they always have" with scenarios {
  lines = """
    chips rosso 20-30 flake 1
    sprinkle verde 0.5-1 chunk 0.4
    thickness 9
    tile 60
    pixels 120
    depths 0.3 0.6 3
    look cement 90%
    """

  report = """
    Slab: 138 x 138 x 9 mm, seed 1

    Chips  Size      Shape  Mixed  Placed  Unplaced
    rosso  20-30 mm  flake     44      23        21

    Sprinkled  Size      Shape  Thrown  Placed  Unplaced
    verde      0.5-1 mm  chunk  14,875  14,875         0

    21 chips couldn't be placed, which would have filled 17.8% of the slab.

    Pixels in a tile of 60 x 60 mm
     Depth  cement  rosso  verde   Total
    0.3 mm  10,307      0  4,093  14,400
    0.6 mm  13,602      0    798  14,400
      3 mm   6,906  7,494      0  14,400

    Visible share
     Depth  cement  rosso  verde  Points off
    0.3 mm   71.6%   0.0%  28.4%       18.42
    0.6 mm   94.5%   0.0%   5.5%        4.46
      3 mm   48.0%  52.0%   0.0%       42.04

    Requested look: cement 90%
    Recommended depth: 0.6 mm, in tile-0.6mm.ppm
    Ground away at 0.6 mm: 9,702 of 14,875 sprinkled verde 0.5-1 mm.

    """

  check_floor(lines, report, "6b10996e5504b847f6f105dafc6977e8e99541494c11c2106f157f16eb1588a0")
}
