// A run's report, tiles and sheet all show the same floor.
import server/scenarios { CommandResult, run_command }
import ../helpers { rows_of }
import ../main {
  check_pictures_match, names_in, saved, saved_sheet, small_floor, with_recipe, write_recipe,
}
import ../pictures { read_panels, read_ppm }
import ../shapes { Shape }

test "the report's counts are those of the saved tiles" with scenarios {
  with_recipe(small_floor, () => {
    check_counts(run_command("floor -o out").stdout, ["0", "1", "3"], side: 40)
  })
}

test "each panel of the saved sheet looks like the saved tile that its caption names"
    with scenarios {
  with_recipe(small_floor, () => {
    expect run_command("floor -o out").exit_code == 0
    check_panels(["0", "1", "3"], side: 40)
  })
}

test "a depth's tile is the same whichever other depths are cut" with scenarios {
  with_recipe(small_floor, () => {
    write_recipe("other", small_floor.replace("depths 0 1 3", "depths 3 5"))
    expect run_command("floor -o a").exit_code == 0 and run_command("other -o b").exit_code == 0
    check_pictures_match("a", "b", ["tile-3mm.ppm"])
  })
}

// A recipe that's small enough to pour quickly. It may be empty or overfull, and its chips may be
// larger than its tile or its thickness.
type Length = Int where 1 <= it <= 12
type Width = Int where 3 <= it <= 8
type WholePercent = Int where 0 <= it <= 100
type Tenth = Int where 0 <= it <= 9

data Trial {
  rosso: (Width, Shape),
  verde: (Width, Shape),
  fill: WholePercent,
  thickness: Length,
  tile: Length,
  pixels: Length,
  depths: [Tenth; 3],  // In tenths of the thickness, in any order, and maybe repeated.
  cement_look: WholePercent,
  seed: Int,
}

// The thickness is in millimeters, so these are in tenths of one.
fn Trial.depths_in_tenths(self) -> List<Int> { @depths.map(tenth => tenth * @thickness) }
fn Trial.verde_look(self) -> Int { (100 - @cement_look) / 2 }

fn from_tenths(tenths: Int) -> Text { "{F64(tenths) / 10.0}" }

fn Trial.lines(self, sprinkle: Str) -> Text {
  """
    chips verde {@verde.0} {@verde.1.name} 1
    chips rosso {@rosso.0}-8 {@rosso.1.name} 3
    {sprinkle}
    fill {@fill}
    thickness {@thickness}
    tile {@tile}
    pixels {@pixels}
    depths {@depths_in_tenths().map(tenths => from_tenths(tenths)).join(" ")}
    look cement {@cement_look}
    look verde {@verde_look()}
    seed {@seed}
    """
}

test "the report and the sheet follow from the saved tiles" (trial: Trial) with scenarios {
  check_outputs_agree(trial)
}

test "they do where a chip's edge passes within a unit of a pixel's middle" with scenarios {
  check_outputs_agree(Trial {
    rosso: (8, :chunk),
    verde: (3, :block),
    fill: 65,
    thickness: 11,
    tile: 8,
    pixels: 11,
    depths: [0, 0, 3],
    cement_look: 0,
    seed: 12,
  })
}

test "they do with sprinkled chips too" (trial: Trial, width: Width, shape: Shape, tenths: Tenth)
    with scenarios {
  // That's up to about 40% of the slab, which is often more than its surface can hold.
  rate = from_tenths((tenths + 1) * trial.thickness)
  check_outputs_agree(trial, "sprinkle verde {width} {shape.name} {rate}")
}

fn check_outputs_agree(trial: Trial, sprinkle: Str = "") {
  depths = Set.of(trial.depths_in_tenths()).keys().sorted().map(tenths => from_tenths(tenths))
  with_recipe(trial.lines(sprinkle), () => {
    result = run_command("floor -o out")
    expect result.exit_code == 0 and result.stderr == ""
    check_counts(result.stdout, depths, trial.pixels)
    check_panels(depths, trial.pixels)
    expect saved_sheet().contains("the same {trial.tile} × {trial.tile} mm of one slab")

    best = nearest_depth(trial, depths)
    expect rows_of(result.stdout).has("Recommended depth: {best} mm, in tile-{best}mm.ppm")
    expect saved_sheet().contains("Grind this mix to {best} mm")
    check_best_only(result, best)
  })
}

// Checks that the report has the counts of each depth's saved tile, which has `side` pixels a side.
fn check_counts(report: Str, depths: [Text], side: Int) {
  for depth in depths {
    counts = count_colors(depth, side)
    expect counts.sum() == side * side
    numbers = (counts + [side * side]).map(count => count.with_commas())
    expect rows_of(report).has("{depth} mm {numbers.join(" ")}")
  }
}

// Checks that the sheet has a panel for each depth, in order, that looks like its saved tile.
fn check_panels(depths: [Text], side: Int) {
  panels = read_panels(saved_sheet())
  expect panels.size == depths.size
  for index, depth in depths {
    expect panels[index].caption.any(tag => tag.text == "{depth} mm")
    expect panels[index].looks_like(saved_tile(depth), side)
  }
}

// Checks that --best-only leaves out the other tiles, and changes nothing else.
fn check_best_only(usual: CommandResult, best: Str) {
  expect run_command("floor -o best --best-only") == usual
  expect names_in("best") == ["sheet.svg", "tile-{best}mm.ppm"]
  check_pictures_match("best", "out", names_in("best"))
}

// Works out the recommendation from the saved tiles, with none of the program's code.
fn nearest_depth(trial: Trial, depths: [Text]) -> Text {
  var best = "", least_miss = Int.max_value()
  for depth in depths {
    (counts, total) = (count_colors(depth, trial.pixels), trial.pixels * trial.pixels)
    miss = (100 * counts[0] - trial.cement_look * total).abs()
      + (100 * counts[2] - trial.verde_look() * total).abs()
    if miss < least_miss { (best, least_miss) = (depth, miss) }
  }

  best
}

// Counts a saved tile's cement, rosso and verde pixels, as a person would tell them apart.
fn count_colors(depth: Str, side: Int) -> List<Int> {
  var counts: List<Int> = [0, 0, 0]
  for pixel in read_ppm(saved_tile(depth), side) {
    counts[if pixel.blue() > 200 { 0 } else if pixel.red() > 120 { 1 } else { 2 }] += 1
  }

  counts
}

fn saved_tile(depth: Str) -> List<u8> { saved("out/tile-{depth}mm.ppm") }
