// With --best-only, a run saves just the sheet and the recommended tile.
import server/scenarios { CommandResult, read_file, run_command, write_file }
import ../main {
  check_pictures_match, names_in, recipe_text, small_floor, with_recipe, write_recipe,
}

test "--best-only reports every depth, and saves the sheet and the recommended tile"
    with scenarios {
  lines = """
    chips rosso 4-6 chunk 2
    chips verde 2-3 pebble 1
    fill 25
    tile 40
    pixels 40
    depths 0.25 1.5 4
    look cement 80%
    """

  report = """
    Slab: 56 x 56 x 12 mm, seed 1

    Chips  Size    Shape   Mixed  Placed  Unplaced
    rosso  4-6 mm  chunk     122     122         0
    verde  2-3 mm  pebble    361     361         0

    Every chip was placed.

    Pixels in a tile of 40 x 40 mm
      Depth  cement  rosso  verde  Total
    0.25 mm   1,575     16      9  1,600
     1.5 mm   1,305    163    132  1,600
       4 mm   1,011    429    160  1,600

    Visible share
      Depth  cement  rosso  verde  Points off
    0.25 mm   98.4%   1.0%   0.6%       18.44
     1.5 mm   81.6%  10.2%   8.2%        1.56
       4 mm   63.2%  26.8%  10.0%       16.81

    Requested look: cement 80%
    Recommended depth: 1.5 mm, in tile-1.5mm.ppm

    """

  with_recipe(lines, () => {
    expect run_command("floor --out out --best-only") == CommandResult { stdout: report }
    expect names_in("out") == ["sheet.svg", "tile-1.5mm.ppm"]
  })
}

test "--best-only saves no deeper tile of a floor that has no chips" with scenarios {
  lines = """
    chips rosso 4-6 chunk 2
    chips verde 2-3 pebble 1
    fill 0
    tile 40
    pixels 40
    depths 1.5 4
    look cement 80%
    """

  report = """
    Slab: 56 x 56 x 12 mm, seed 1

    Chips  Size    Shape   Mixed  Placed  Unplaced
    rosso  4-6 mm  chunk       0       0         0
    verde  2-3 mm  pebble      0       0         0

    Every chip was placed.

    Pixels in a tile of 40 x 40 mm
     Depth  cement  rosso  verde  Total
    1.5 mm   1,600      0      0  1,600
      4 mm   1,600      0      0  1,600

    Visible share
     Depth  cement  rosso  verde  Points off
    1.5 mm  100.0%   0.0%   0.0%       20.00
      4 mm  100.0%   0.0%   0.0%       20.00

    Requested look: cement 80%
    Recommended depth: 1.5 mm, in tile-1.5mm.ppm

    """

  with_recipe(lines, () => {
    expect run_command("floor --out out --best-only") == CommandResult { stdout: report }
    expect names_in("out") == ["sheet.svg", "tile-1.5mm.ppm"]
  })
}

test "--best-only saves the shallowest of tied depths, wherever the option stands" with scenarios {
  command =
    each("--best-only floor --out out", "floor --best-only -o out", "floor -o out --best-only")
  report = """
    Slab: 32 x 32 x 10 mm, seed 1

    Chips  Size  Shape  Mixed  Placed  Unplaced
    rosso  4 mm  chunk      0       0         0

    Every chip was placed.

    Pixels in a tile of 20 x 20 mm
    Depth  cement  rosso  verde  Total
     1 mm     100      0      0    100
     2 mm     100      0      0    100
     3 mm     100      0      0    100

    Visible share
    Depth  cement  rosso  verde  Points off
     1 mm  100.0%   0.0%   0.0%       10.00
     2 mm  100.0%   0.0%   0.0%       10.00
     3 mm  100.0%   0.0%   0.0%       10.00

    Requested look: cement 90%
    Recommended depth: 1 mm, in tile-1mm.ppm

    """

  lines = "chips rosso 4 chunk 1\nfill 0\ntile 20\npixels 10\ndepths 3 1 2\nlook cement 90%"
  with_recipe(lines, () => {
    expect run_command(command) == CommandResult { stdout: report }
    expect names_in("out") == ["sheet.svg", "tile-1mm.ppm"]
  })
}

test "--best-only changes nothing for a recipe of one depth" with scenarios {
  lines = """
    chips rosso 4 chunk 1
    sprinkle verde 20 block 1.5
    fill 0
    thickness 200
    tile 56
    pixels 10
    depths 35
    """

  report = """
    Slab: 100 x 100 x 200 mm, seed 1

    Chips  Size  Shape  Mixed  Placed  Unplaced
    rosso  4 mm  chunk      0       0         0

    Sprinkled  Size   Shape  Thrown  Placed  Unplaced
    verde      20 mm  block       1       1         0

    Every chip was placed.

    Pixels in a tile of 56 x 56 mm
    Depth  cement  rosso  verde  Total
    35 mm     100      0      0    100

    Visible share
    Depth  cement  rosso  verde  Points off
    35 mm  100.0%   0.0%   0.0%      100.00

    No look was requested, so aiming for the most stone: cement 0%
    Recommended depth: 35 mm, in tile-35mm.ppm
    Ground away at 35 mm: 1 of 1 sprinkled verde 20 mm.

    """

  with_recipe(lines, () => {
    expect run_command("floor --out out") == CommandResult { stdout: report }
    expect run_command("floor --best-only -o best") == CommandResult { stdout: report }
    expect names_in("best") == names_in("out")
    check_pictures_match("best", "out", names_in("best"))
  })
}

test "--best-only names an earlier slab's tiles of its other depths, and leaves them alone"
    with scenarios {
  with_recipe(small_floor, () => {
    write_recipe("other", "{small_floor}\nseed 2")
    for folder in ["out", "earlier"] { expect run_command("other -o {folder}").exit_code == 0 }

    expect run_command("floor -o out --best-only") == CommandResult {
      stdout: run_command("floor -o fresh").stdout,
      stderr: "terrazzo: not from this run: tile-0mm.ppm, tile-3mm.ppm\n",
    }

    check_pictures_match("out", "fresh", ["sheet.svg", "tile-1mm.ppm"])
    check_pictures_match("out", "earlier", ["tile-0mm.ppm", "tile-3mm.ppm"])
  })
}

test "--best-only isn't stopped by a recipe or a folder with another depth's name" with scenarios {
  with_recipe(small_floor, () => {
    write_recipe("out/tile-0mm.ppm", small_floor)
    write_file("out/tile-3mm.ppm/in_the_way", "")
    expect run_command("out/tile-0mm.ppm -o out --best-only") == CommandResult {
      stdout: run_command("floor -o fresh").stdout,
      stderr: "terrazzo: not from this run: tile-0mm.ppm, tile-3mm.ppm\n",
    }

    expect read_file("out/tile-0mm.ppm") == recipe_text(small_floor)
  })
}

test "--best-only is in the help, and takes no value" with scenarios {
  with_recipe(small_floor, () => {
    expect run_command("--help").stdout.contains("--best-only")
    expect run_command("floor -o out --best-only=true").exit_code == 2
    expect run_command("floor -o out --best-only true").exit_code == 2
  })
}
