// What a run does with the things that are already in its folder: other runs' tiles, the recipe and
// links.
import file_details
import server/scenarios { CommandResult, read_file, run_command, write_file }
import ../main {
  check_pictures_match, names_in, recipe_text, saved, small_floor, with_recipe, write_recipe,
}

test "a second run replaces its own pictures, and leaves other files alone" with scenarios {
  with_recipe(small_floor, () => {
    write_recipe("other", small_floor.replace("depths 0 1 3", "depths 3 0.05 0.5\nseed 2"))
    expect run_command("floor -o out").exit_code == 0
    earlier = saved("out/tile-1mm.ppm")

    first_run = run_command("other -o fresh")
    expect first_run.stderr == ""
    expect run_command("other -o out") == CommandResult {
      ..first_run,
      stderr: "terrazzo: not from this run: tile-0mm.ppm, tile-1mm.ppm\n",
    }

    expect saved("out/tile-1mm.ppm") == earlier
    check_pictures_match("out", "fresh", [
      "sheet.svg", "tile-0.05mm.ppm", "tile-0.5mm.ppm", "tile-3mm.ppm",
    ])
  })
}

test "a run names the tiles that an earlier mix left in its folder" with scenarios {
  first_report = """
    Slab: 46 x 46 x 20 mm, seed 1

    Chips  Size   Shape  Mixed  Placed  Unplaced
    rosso  10 mm  chunk      0       0         0

    Every chip was placed.

    Pixels in a tile of 20 x 20 mm
    Depth  cement  rosso  verde  Total
     2 mm     100      0      0    100
     3 mm     100      0      0    100
    10 mm     100      0      0    100

    Visible share
    Depth  cement  rosso  verde  Points off
     2 mm  100.0%   0.0%   0.0%        0.00
     3 mm  100.0%   0.0%   0.0%        0.00
    10 mm  100.0%   0.0%   0.0%        0.00

    No look was requested, so aiming for the mix itself: cement 100%, rosso 0%, verde 0%
    Recommended depth: 2 mm, in tile-2mm.ppm

    """

  second_report = """
    Slab: 42 x 42 x 20 mm, seed 1

    Chips  Size   Shape  Mixed  Placed  Unplaced
    verde  10 mm  block      0       0         0

    Every chip was placed.

    Pixels in a tile of 20 x 20 mm
    Depth  cement  rosso  verde  Total
     3 mm     100      0      0    100
     4 mm     100      0      0    100

    Visible share
    Depth  cement  rosso  verde  Points off
     3 mm  100.0%   0.0%   0.0%        0.00
     4 mm  100.0%   0.0%   0.0%        0.00

    No look was requested, so aiming for the mix itself: cement 100%, rosso 0%, verde 0%
    Recommended depth: 3 mm, in tile-3mm.ppm

    """

  with_recipe("chips rosso 10 chunk 1\nfill 0\ntile 20\npixels 10\ndepths 10 2 3", () => {
    expect run_command("floor --out out") == CommandResult { stdout: first_report }

    write_recipe("floor", "chips verde 10 block 1\nfill 0\ntile 20\npixels 10\ndepths 3 4")
    expect run_command("floor --out out") == CommandResult {
      stdout: second_report,
      stderr: "terrazzo: not from this run: tile-2mm.ppm, tile-10mm.ppm\n",
    }
  })
}

test "a tile is whatever lies directly in the folder under a tile's name" with scenarios {
  with_recipe(small_floor, () => {
    for name in ["tile-02mm.ppm", "notes.txt", "old/tile-2mm.ppm"] { write_file("out/{name}", "") }
    quiet = run_command("floor -o out")
    expect quiet.exit_code == 0 and quiet.stderr == ""

    write_file("out/tile-40mm.ppm/notes.txt", "")
    expect run_command("floor -o out")
      == CommandResult { ..quiet, stderr: "terrazzo: not from this run: tile-40mm.ppm\n" }
  })
}

test "a run says so if its folder can be written but not listed" with scenarios {
  with_recipe(small_floor, () => {
    usual = run_command("floor -o out")
    scenarios.main_host().run_function(() => file_details.chmod("out", 0o300))
    expect run_command("floor -o out") == CommandResult {
      stdout: usual.stdout,
      stderr: "terrazzo: can't list the folder, so it may have tiles that aren't from this run: \"out\": access is denied\n",
    }
  })
}

test "a run that fails doesn't list other tiles" with scenarios {
  with_recipe(small_floor, () => {
    for name in ["tile-5mm.ppm", "sheet.svg/in_the_way"] { write_file("out/{name}", "") }
    expect run_command("floor -o out")
      == CommandResult { exit_code: 3, stderr: "terrazzo: \"out/sheet.svg\": it's a folder\n" }
  })
}

test "a picture is never saved over the recipe" with scenarios {
  name = each("tile-1mm.ppm", "sheet.svg")
  option = each("", "--best-only")
  with_recipe(small_floor, () => {
    write_recipe("out/{name}", small_floor)
    result = run_command("./out/{name} -o out {option}")
    expect read_file("out/{name}") == recipe_text(small_floor)
    expect result == CommandResult {
      exit_code: 3,
      stderr: "terrazzo: a picture would replace the recipe. Give --out another folder\n",
    }
  })
}

fn make_link(name: Path, target: Path) {
  scenarios.main_host().run_function(() => file_details.make_symlink(target, name))
}

test "a sheet that's a link to a kept one is refused" with scenarios {
  with_recipe(small_floor, () => {
    write_file("out/v1/sheet.svg", "kept")
    make_link("out/sheet.svg", "v1/sheet.svg")
    result = run_command("floor -o out")
    expect result.exit_code == 3 and result.stdout == ""
    expect result.stderr.ends_with("terrazzo: \"out/sheet.svg\": access is denied\n")
    expect read_file("out/v1/sheet.svg") == "kept"
  })
}

test "no picture is saved through a link that has its name, wherever it leads" with scenarios {
  option = each("", "--best-only")
  target: Path = each("v1/kept", "nowhere", "v2/nowhere", "v1", "../kept", "latest")
  with_recipe(small_floor, () => {
    write_file("kept", "kept")
    expect run_command("floor -o plain {option}").exit_code == 0
    for index, name in names_in("plain") {
      folder = "out{index}"
      write_file("{folder}/v1/kept", "kept")
      make_link("./{folder}/latest", "v1/kept")
      make_link("./{folder}/{name}", target)

      result = run_command("floor -o {folder} {option}")
      expect result.exit_code == 3 and result.stdout == ""
      expect result.stderr.ends_with("terrazzo: \"{folder}/{name}\": access is denied\n")
      expect read_file("{folder}/v1/kept") == "kept" and read_file("kept") == "kept"
      expect not names_in(folder).has("nowhere")
    }
  })
}

test "pictures are saved in a folder that's a link" with scenarios {
  with_recipe(small_floor, () => {
    write_file("v1/sheet.svg", "earlier")
    make_link("out", "v1")
    expect run_command("floor -o out") == run_command("floor -o plain")
    check_pictures_match("plain", "v1", names_in("plain"))
  })
}
