// These tests run the real main on a simulated machine.
import file_details
import io
import server/scenarios {
  CommandResult, read_file, read_file_bytes, run_command, start_command, write_file,
}

// Returns a whole recipe, which has these lines and the colors rosso and verde.
pub fn recipe_text(lines: Str) -> Text {
  "cement #e0e0e0\ncolor rosso #e02020\ncolor verde #20e020\n{lines}"
}

// The lines for a test that just needs some floor. Of its depths, 1 mm is recommended.
pub const small_floor: Str = """
  chips rosso 4-6 chunk 3
  chips verde 2 flake 1
  chips rosso 9 block 3
  fill 35
  thickness 7
  tile 20
  pixels 40
  depths 0 1 3
  look cement 80
  look verde 5
  """

// Runs `scene` on a machine where the file "floor" is the recipe with these lines.
pub fn with_recipe(lines: Str, scene: fn()) {
  scenarios.run(main, autostart: false, files: [("floor", recipe_text(lines))], scene)
}

pub fn write_recipe(path: Str, lines: Str) { write_file(path, recipe_text(lines)) }

// Checks that the recipe with these lines gives just this report, and no warning.
pub fn check_report(lines: Str, report: Str, option: Str = "") {
  with_recipe(lines, () => {
    expect run_command("floor --out out {option}") == CommandResult { stdout: report }
  })
}

fn make_link(name: Path, target: Path) {
  scenarios.main_host().run_function(() => file_details.make_symlink(target, name))
}

pub fn names_in(folder: Str) -> List<Text> {
  scenarios.main_host().run_function(() => io.list_names("./{folder}"))
}

pub fn saved(path: Str) -> List<u8> { read_file_bytes(path) else panic("it wasn't saved") }

pub fn saved_sheet() -> Text {
  saved("out/sheet.svg").into_text() else panic("it isn't UTF-8")
}

// Checks that both folders have each of these pictures, with the same bytes.
pub fn check_pictures_match(folder: Str, other: Str, names: [Text]) {
  for name in names { expect saved("{folder}/{name}") == saved("{other}/{name}") }
}

test "a second run replaces its own pictures, and leaves other files alone" with scenarios {
  with_recipe(small_floor, () => {
    write_recipe("other", small_floor.replace("depths 0 1 3", "depths 3 0.05 0.5\nseed 2"))
    expect run_command("floor -o out").exit_code == 0
    earlier = saved("out/tile-1mm.ppm")

    first_run = run_command("other -o fresh")
    expect first_run.stderr == ""
    expect run_command("other -o out") == CommandResult {
      ..first_run,
      stderr: "terrazzo: not from this run: tile-0mm.ppm, tile-1mm.ppm\n",
    }

    expect saved("out/tile-1mm.ppm") == earlier
    check_pictures_match("out", "fresh", [
      "sheet.svg", "tile-0.05mm.ppm", "tile-0.5mm.ppm", "tile-3mm.ppm",
    ])
  })
}

test "no depth is recommended if a picture can't be saved" with scenarios {
  name = each("tile-1mm.ppm", "sheet.svg")
  option = each("", "--best-only")
  with_recipe(small_floor, () => {
    write_file("out/{name}/in_the_way", "")
    expect run_command("floor -o out {option}")
      == CommandResult { exit_code: 3, stderr: "terrazzo: \"out/{name}\": it's a folder\n" }
  })
}

test "a full disk leaves the earlier pictures whole, and prints no report" with scenarios {
  with_recipe(small_floor, () => {
    write_recipe("other", "{small_floor}\nseed 2")
    expect run_command("floor -o out").exit_code == 0
    earlier = saved("out/tile-0mm.ppm")

    scenarios.main_host().edit_disk(disk => { disk.free_bytes = 100 })
    expect run_command("other -o out") == CommandResult {
      exit_code: 3,
      stderr: "terrazzo: \"out/tile-0mm.ppm\": the disk is full\n",
    }

    expect saved("out/tile-0mm.ppm") == earlier
  })
}

test "a picture is never saved over the recipe" with scenarios {
  name = each("tile-1mm.ppm", "sheet.svg")
  option = each("", "--best-only")
  with_recipe(small_floor, () => {
    write_recipe("out/{name}", small_floor)
    result = run_command("./out/{name} -o out {option}")
    expect read_file("out/{name}") == recipe_text(small_floor)
    expect result == CommandResult {
      exit_code: 3,
      stderr: "terrazzo: a picture would replace the recipe. Give --out another folder\n",
    }
  })
}

test "a sheet that's a link to a kept one is refused" with scenarios {
  with_recipe(small_floor, () => {
    write_file("out/v1/sheet.svg", "kept")
    make_link("out/sheet.svg", "v1/sheet.svg")
    result = run_command("floor -o out")
    expect result.exit_code == 3 and result.stdout == ""
    expect result.stderr.ends_with("terrazzo: \"out/sheet.svg\": access is denied\n")
    expect read_file("out/v1/sheet.svg") == "kept"
  })
}

test "no picture is saved through a link that has its name, wherever it leads" with scenarios {
  option = each("", "--best-only")
  target: Path = each("v1/kept", "nowhere", "v2/nowhere", "v1", "../kept", "latest")
  with_recipe(small_floor, () => {
    write_file("kept", "kept")
    expect run_command("floor -o plain {option}").exit_code == 0
    for index, name in names_in("plain") {
      folder = "out{index}"
      write_file("{folder}/v1/kept", "kept")
      make_link("./{folder}/latest", "v1/kept")
      make_link("./{folder}/{name}", target)

      result = run_command("floor -o {folder} {option}")
      expect result.exit_code == 3 and result.stdout == ""
      expect result.stderr.ends_with("terrazzo: \"{folder}/{name}\": access is denied\n")
      expect read_file("{folder}/v1/kept") == "kept" and read_file("kept") == "kept"
      expect not names_in(folder).has("nowhere")
    }
  })
}

test "pictures are saved in a folder that's a link" with scenarios {
  with_recipe(small_floor, () => {
    write_file("v1/sheet.svg", "earlier")
    make_link("out", "v1")
    expect run_command("floor -o out") == run_command("floor -o plain")
    check_pictures_match("plain", "v1", names_in("plain"))
  })
}

test "a look that asks for a color with no chips is refused, and nothing is saved" with scenarios {
  (lines, name) = each(
    ("look verde 20%", "verde"),
    ("color nero #202020\nlook cement 60%\nlook verde 0%\nlook nero 0.01%\nlook rosso 30%", "nero"),
  )

  with_recipe("chips rosso 4-8 chunk 1\nfill 30\ntile 20\npixels 10\n{lines}", () => {
    expect run_command("floor --out out") == CommandResult {
      exit_code: 1,
      stderr: "terrazzo: floor: the look asks for `{name}`, but no `chips` line uses that color\n",
    }

    scenarios.main_host().edit_disk(disk => { expect not disk.is_folder("out") })
  })
}

test "a run names the tiles that an earlier mix left in its folder" with scenarios {
  first_report = """
    Slab: 46 x 46 x 20 mm, seed 1

    Chips  Size   Shape  Mixed  Placed  Unplaced
    rosso  10 mm  chunk      0       0         0

    Every chip was placed.

    Pixels in a tile of 20 x 20 mm
    Depth  cement  rosso  verde  Total
     2 mm     100      0      0    100
     3 mm     100      0      0    100
    10 mm     100      0      0    100

    Visible share
    Depth  cement  rosso  verde  Points off
     2 mm  100.0%   0.0%   0.0%        0.00
     3 mm  100.0%   0.0%   0.0%        0.00
    10 mm  100.0%   0.0%   0.0%        0.00

    No look was requested, so aiming for the mix itself: cement 100%, rosso 0%, verde 0%
    Recommended depth: 2 mm, in tile-2mm.ppm

    """

  second_report = """
    Slab: 42 x 42 x 20 mm, seed 1

    Chips  Size   Shape  Mixed  Placed  Unplaced
    verde  10 mm  block      0       0         0

    Every chip was placed.

    Pixels in a tile of 20 x 20 mm
    Depth  cement  rosso  verde  Total
     3 mm     100      0      0    100
     4 mm     100      0      0    100

    Visible share
    Depth  cement  rosso  verde  Points off
     3 mm  100.0%   0.0%   0.0%        0.00
     4 mm  100.0%   0.0%   0.0%        0.00

    No look was requested, so aiming for the mix itself: cement 100%, rosso 0%, verde 0%
    Recommended depth: 3 mm, in tile-3mm.ppm

    """

  with_recipe("chips rosso 10 chunk 1\nfill 0\ntile 20\npixels 10\ndepths 10 2 3", () => {
    expect run_command("floor --out out") == CommandResult { stdout: first_report }

    write_recipe("floor", "chips verde 10 block 1\nfill 0\ntile 20\npixels 10\ndepths 3 4")
    expect run_command("floor --out out") == CommandResult {
      stdout: second_report,
      stderr: "terrazzo: not from this run: tile-2mm.ppm, tile-10mm.ppm\n",
    }
  })
}

test "a tile is whatever lies directly in the folder under a tile's name" with scenarios {
  with_recipe(small_floor, () => {
    for name in ["tile-02mm.ppm", "notes.txt", "old/tile-2mm.ppm"] { write_file("out/{name}", "") }
    quiet = run_command("floor -o out")
    expect quiet.exit_code == 0 and quiet.stderr == ""

    write_file("out/tile-40mm.ppm/notes.txt", "")
    expect run_command("floor -o out")
      == CommandResult { ..quiet, stderr: "terrazzo: not from this run: tile-40mm.ppm\n" }
  })
}

test "a run says so if its folder can be written but not listed" with scenarios {
  with_recipe(small_floor, () => {
    usual = run_command("floor -o out")
    scenarios.main_host().run_function(() => file_details.chmod("out", 0o300))
    expect run_command("floor -o out") == CommandResult {
      stdout: usual.stdout,
      stderr: "terrazzo: can't list the folder, so it may have tiles that aren't from this run: \"out\": access is denied\n",
    }
  })
}

test "a run that fails doesn't list other tiles" with scenarios {
  with_recipe(small_floor, () => {
    for name in ["tile-5mm.ppm", "sheet.svg/in_the_way"] { write_file("out/{name}", "") }
    expect run_command("floor -o out")
      == CommandResult { exit_code: 3, stderr: "terrazzo: \"out/sheet.svg\": it's a folder\n" }
  })
}

test "a bad sprinkle is a mistake in the recipe" with scenarios {
  (lines, message) = each(
    (
      "sprinkle verde 5 chunk 13.5\nsprinkle rosso 3 chunk 13.5",
      "floor: the `sprinkle` rates would fill the whole slab of 10 mm",
    ),
    (
      "sprinkle verde 20 block 100.01\nthickness 100",
      "floor:5: `100.01` has to be from 0.01 to 100 kg per square meter, in hundredths",
    ),
    (
      "color nero #202020\nsprinkle verde 8 flake 1\nlook verde 10%\nlook nero 5%",
      "floor: the look asks for `nero`, but no `chips` line uses that color",
    ),
  )

  with_recipe("chips rosso 4 chunk 1\n{lines}\ntile 20\npixels 10", () => {
    expect run_command("floor --out out")
      == CommandResult { exit_code: 1, stderr: "terrazzo: {message}\n" }
  })
}

test "--best-only reports every depth, and saves the sheet and the recommended tile"
    with scenarios {
  lines = """
    chips rosso 4-6 chunk 2
    chips verde 2-3 pebble 1
    fill 25
    tile 40
    pixels 40
    depths 0.25 1.5 4
    look cement 80%
    """

  report = """
    Slab: 56 x 56 x 12 mm, seed 1

    Chips  Size    Shape   Mixed  Placed  Unplaced
    rosso  4-6 mm  chunk     122     122         0
    verde  2-3 mm  pebble    361     361         0

    Every chip was placed.

    Pixels in a tile of 40 x 40 mm
      Depth  cement  rosso  verde  Total
    0.25 mm   1,575     16      9  1,600
     1.5 mm   1,305    163    132  1,600
       4 mm   1,011    429    160  1,600

    Visible share
      Depth  cement  rosso  verde  Points off
    0.25 mm   98.4%   1.0%   0.6%       18.44
     1.5 mm   81.6%  10.2%   8.2%        1.56
       4 mm   63.2%  26.8%  10.0%       16.81

    Requested look: cement 80%
    Recommended depth: 1.5 mm, in tile-1.5mm.ppm

    """

  with_recipe(lines, () => {
    expect run_command("floor --out out --best-only") == CommandResult { stdout: report }
    expect names_in("out") == ["sheet.svg", "tile-1.5mm.ppm"]
  })
}

test "--best-only saves no deeper tile of a floor that has no chips" with scenarios {
  lines = """
    chips rosso 4-6 chunk 2
    chips verde 2-3 pebble 1
    fill 0
    tile 40
    pixels 40
    depths 1.5 4
    look cement 80%
    """

  report = """
    Slab: 56 x 56 x 12 mm, seed 1

    Chips  Size    Shape   Mixed  Placed  Unplaced
    rosso  4-6 mm  chunk       0       0         0
    verde  2-3 mm  pebble      0       0         0

    Every chip was placed.

    Pixels in a tile of 40 x 40 mm
     Depth  cement  rosso  verde  Total
    1.5 mm   1,600      0      0  1,600
      4 mm   1,600      0      0  1,600

    Visible share
     Depth  cement  rosso  verde  Points off
    1.5 mm  100.0%   0.0%   0.0%       20.00
      4 mm  100.0%   0.0%   0.0%       20.00

    Requested look: cement 80%
    Recommended depth: 1.5 mm, in tile-1.5mm.ppm

    """

  with_recipe(lines, () => {
    expect run_command("floor --out out --best-only") == CommandResult { stdout: report }
    expect names_in("out") == ["sheet.svg", "tile-1.5mm.ppm"]
  })
}

test "--best-only saves the shallowest of tied depths, wherever the option stands" with scenarios {
  command =
    each("--best-only floor --out out", "floor --best-only -o out", "floor -o out --best-only")
  report = """
    Slab: 32 x 32 x 10 mm, seed 1

    Chips  Size  Shape  Mixed  Placed  Unplaced
    rosso  4 mm  chunk      0       0         0

    Every chip was placed.

    Pixels in a tile of 20 x 20 mm
    Depth  cement  rosso  verde  Total
     1 mm     100      0      0    100
     2 mm     100      0      0    100
     3 mm     100      0      0    100

    Visible share
    Depth  cement  rosso  verde  Points off
     1 mm  100.0%   0.0%   0.0%       10.00
     2 mm  100.0%   0.0%   0.0%       10.00
     3 mm  100.0%   0.0%   0.0%       10.00

    Requested look: cement 90%
    Recommended depth: 1 mm, in tile-1mm.ppm

    """

  lines = "chips rosso 4 chunk 1\nfill 0\ntile 20\npixels 10\ndepths 3 1 2\nlook cement 90%"
  with_recipe(lines, () => {
    expect run_command(command) == CommandResult { stdout: report }
    expect names_in("out") == ["sheet.svg", "tile-1mm.ppm"]
  })
}

test "--best-only changes nothing for a recipe of one depth" with scenarios {
  lines = """
    chips rosso 4 chunk 1
    sprinkle verde 20 block 1.5
    fill 0
    thickness 200
    tile 56
    pixels 10
    depths 35
    """

  report = """
    Slab: 100 x 100 x 200 mm, seed 1

    Chips  Size  Shape  Mixed  Placed  Unplaced
    rosso  4 mm  chunk      0       0         0

    Sprinkled  Size   Shape  Thrown  Placed  Unplaced
    verde      20 mm  block       1       1         0

    Every chip was placed.

    Pixels in a tile of 56 x 56 mm
    Depth  cement  rosso  verde  Total
    35 mm     100      0      0    100

    Visible share
    Depth  cement  rosso  verde  Points off
    35 mm  100.0%   0.0%   0.0%      100.00

    No look was requested, so aiming for the most stone: cement 0%
    Recommended depth: 35 mm, in tile-35mm.ppm
    Ground away at 35 mm: 1 of 1 sprinkled verde 20 mm.

    """

  with_recipe(lines, () => {
    expect run_command("floor --out out") == CommandResult { stdout: report }
    expect run_command("floor --best-only -o best") == CommandResult { stdout: report }
    expect names_in("best") == names_in("out")
    check_pictures_match("best", "out", names_in("best"))
  })
}

test "--best-only names an earlier slab's tiles of its other depths, and leaves them alone"
    with scenarios {
  with_recipe(small_floor, () => {
    write_recipe("other", "{small_floor}\nseed 2")
    for folder in ["out", "earlier"] { expect run_command("other -o {folder}").exit_code == 0 }

    expect run_command("floor -o out --best-only") == CommandResult {
      stdout: run_command("floor -o fresh").stdout,
      stderr: "terrazzo: not from this run: tile-0mm.ppm, tile-3mm.ppm\n",
    }

    check_pictures_match("out", "fresh", ["sheet.svg", "tile-1mm.ppm"])
    check_pictures_match("out", "earlier", ["tile-0mm.ppm", "tile-3mm.ppm"])
  })
}

test "--best-only isn't stopped by a recipe or a folder with another depth's name" with scenarios {
  with_recipe(small_floor, () => {
    write_recipe("out/tile-0mm.ppm", small_floor)
    write_file("out/tile-3mm.ppm/in_the_way", "")
    expect run_command("out/tile-0mm.ppm -o out --best-only") == CommandResult {
      stdout: run_command("floor -o fresh").stdout,
      stderr: "terrazzo: not from this run: tile-0mm.ppm, tile-3mm.ppm\n",
    }

    expect read_file("out/tile-0mm.ppm") == recipe_text(small_floor)
  })
}

test "failures keep their exit codes with --best-only" with scenarios {
  with_recipe(small_floor, () => {
    write_recipe("bad", "chips nero 4 chunk 1")
    mistaken = run_command("bad --out out --best-only")
    expect mistaken.exit_code == 1 and mistaken.stdout == "" and mistaken.stderr.contains("nero")
    expect run_command("x -o out --best-only").exit_code == 2
    expect run_command("floor -o floor/out --best-only").exit_code == 3
  })
}

test "--best-only is in the help, and takes no value" with scenarios {
  with_recipe(small_floor, () => {
    expect run_command("--help").stdout.contains("--best-only")
    expect run_command("floor -o out --best-only=true").exit_code == 2
    expect run_command("floor -o out --best-only true").exit_code == 2
  })
}

test "each failure has its message and exit code" with scenarios {
  with_recipe(small_floor, () => {
    expect run_command("x -o out")
      == CommandResult { exit_code: 2, stderr: "terrazzo: \"x\": no such file or folder\n" }

    write_file("bad", "cement white\ntile wide")
    expect run_command("bad -o out") == CommandResult {
      exit_code: 1,
      stderr: "terrazzo: bad:2: `wide` has to be a number of millimeters, with at most two decimal places\n",
    }

    write_file("empty", "")
    expect run_command("empty -o out") == CommandResult {
      exit_code: 1,
      stderr: "terrazzo: empty: the recipe needs a line `cement COLOR`\n",
    }

    expect run_command("floor -o floor/out")
      == CommandResult { exit_code: 3, stderr: "terrazzo: \"floor/out\": it isn't a folder\n" }

    expect run_command("floor").exit_code == 2
    expect run_command("--help").stdout.contains("usage")
  })
}

test "a tile that's given as the recipe is refused" with scenarios {
  with_recipe(small_floor, () => {
    write_file("tile-1mm.ppm", "P6\n1 1\n255\n@@@")
    result = run_command("tile-1mm.ppm -o out")
    expect result.exit_code == 1 and result.stdout == "" and result.stderr.contains("P6")
  })
}

test "a reader that goes away ends the tool with 141" with scenarios {
  with_recipe(small_floor, () => {
    process = start_command("floor -o out")
    process.close_output()
    expect process.wait_for_exit(1m) == 141
  })
}
