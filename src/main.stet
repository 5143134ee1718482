// terrazzo RECIPE --out FOLDER [--best-only]
//
// Reads a recipe, pours a slab from it, saves a tile for each depth, or just for the recommended
// one, and a sheet of them all, and prints a report.
import cli
import io
import system
import unix { Stderr }
import ./mix { LooseChip }
import ./outcome { Outcome }
import ./paint
import ./picture_files { sheet_path, stale_tiles, tile_name, tile_path }
import ./pour
import ./recipe { Depth, Recipe }
import ./recipe_file
import ./report
import ./sheet
import ./slab { Slab }
import ./survey { Survey }
import ./tile { Tile }

// Shows the terrazzo floor that a recipe would produce.
data Options {
  recipe: cli.File,
  out: cli.File,    // the folder for the pictures, which is made if it's missing
  best_only: Bool,  // save only the sheet and the recommended depth's tile
}

Options is cli.Cli { recipe as "RECIPE", out as "-o --out FOLDER" }

table Trouble  | exit_code: u8 {
  bad_recipe   | 1
  read_failed  | 2
  write_failed | 3
}

data Failure { trouble: Trouble, message: Text }

// The other modules' claims are about whatever they're given. These say what a run gives them.

// It pours just once, with all of the recipe's chips, into a slab of the recipe's size.
claim before pour.pour(given, far_corner, seed) {
  not pour.pour called and any mix.measure(recipe, _) returned measured {
    is_read(recipe)
      and identical(given, measured)
      and far_corner == mix.far_corner(recipe)
      and seed == recipe.seed
  }
}

// Everything is cut from that slab, and drawn from it.
claim before survey.survey(recipe, slab, _) { is_read(recipe) and is_poured(slab) }
claim before sheet.draw_floor(_, slab, _) { is_poured(slab) }

claim before tile.cut(slab, window, _) {
  is_poured(slab) and last recipe_file.parse returned recipe and window == survey.window_of(recipe)
}

claim before paint.ppm(painted, slab, recipe) {
  is_read(recipe) and is_poured(slab) and last tile.cut returned latest and latest == painted
}

// The sheet and the report get the measured chips, the pour and the counts just as they came out.
claim before sheet.svg(outcome) { is_of_this_run(outcome) }
claim before report.describe(outcome) { is_of_this_run(outcome) }

// No chip of a `sprinkle` line is in the slab unless it starts at the surface.
claim before report.describe(outcome) {
  every chip in outcome.pour.slab.chips {
    outcome.recipe.kinds.get(chip.kind) is some(kind)
      and (kind.dose is :mixed(_) or chip.bounds.low.z == 0)
  }
}

// Nothing is saved over the file that the recipe came from, by whatever name.
claim before io.save(path, _, _) {
  last io.read_text(source) returned _ and io.is_same_file(source, path) returned false
}

// The recipe's seed is the only source of chance, and nothing is read or saved in another way.
claim never uses Clock
claim never uses Random

claim never uses files except [
  io.read_text,
  io.is_same_file,
  io.list_names,
  io.make_folders,
  io.save,
]

spec fn is_read(recipe: Recipe) -> Bool {
  last recipe_file.parse returned parsed and identical(recipe, parsed)
}

spec fn is_poured(slab: Slab) -> Bool {
  last pour.pour returned poured and identical(slab, poured.slab)
}

spec fn is_of_this_run(outcome: Outcome) -> Bool {
  is_read(outcome.recipe)
    and last pour.pour returned poured
    and identical(outcome.pour, poured)
    and last survey.survey returned found
    and identical(outcome.survey, found)
    and any mix.measure(_, _) returned measured { identical(outcome.measured, measured) }
}

fn read_recipe(file: cli.File) -> Recipe {
  text = io.read_text(file.path()) catch e {
    fail Failure { trouble: :read_failed, message: "{e}" }
  }

  recipe_file.parse(text) catch e {
    place = if e.line is some(line) { "{file.text()}:{line}" } else { "{file.text()}" }
    fail Failure { trouble: :bad_recipe, message: "{place}: {e.message}" }
  }
}

fn measure_chips(recipe: Recipe) -> List<LooseChip> {
  mix.measure(recipe) catch _ {
    message = "the slab would need over {mix.max_chips.with_commas()} chips. Use a smaller tile or a thinner slab"
    fail Failure { trouble: :bad_recipe, message }
  }
}

fn run(options: Options) {
  // It can't succeed without getting as far as the report, or if the output was lost.
  claim if succeeds { report.describe called and io.with_stdout returned _ }

  // It only succeeds without a warning if it listed the folder, and found no other run's tile.
  // With --best-only, even a tile of one of the recipe's other depths is another run's.
  claim if succeeds {
    is_clean = last recipe_file.parse returned parsed
      and last survey.survey returned found
      and any io.list_names(folder) returned names {
        own: List<Depth> = if options.best_only { [found.best_depth()] } else { parsed.depths }
        folder == options.out.path() and stale_tiles(names, own).is_empty()
      }

    is_clean or Stderr.write returned :done
  }

  // There's only one slab to cut.
  claim pour.pour.calls.size <= 1

  // A picture is saved just as it was drawn, and a tile under the name of its own depth.
  claim before io.save(path, bytes, _) {
    folder = options.out.path()
    is_tile = any paint.ppm(painted, _, _) returned picture {
      path == tile_path(folder, painted.depth) and bytes == picture
    }

    is_tile or any sheet.svg returned text { path == sheet_path(folder) and bytes == text.bytes }
  }

  // With --best-only, nothing is saved until a depth is recommended, and then only its tile and the
  // sheet.
  claim before io.save(path, _, _) {
    folder = options.out.path()
    if options.best_only {
      last survey.survey returned found
        and (path == tile_path(folder, found.best_depth()) or path == sheet_path(folder))
    }
  }

  // Nobody is sent to a tile that wasn't saved, or that shows another depth.
  claim before report.describe(outcome) {
    depth = outcome.survey.exposures[outcome.survey.recommended].depth
    if options.best_only {
      any paint.ppm(painted, _, _) returned picture {
        painted.depth == depth and io.save(tile_path(options.out.path(), depth), picture) returned _
      }
    }
  }

  // The report comes only once the tiles and the sheet have been saved.
  claim before report.describe(outcome) {
    tile_count = if options.best_only { 1 } else { outcome.recipe.depths.size }
    io.save.calls.size == tile_count + 1 and io.save never failed
  }

  recipe = read_recipe(options.recipe)
  measured = measure_chips(recipe)

  folder = options.out.path()
  io.make_folders(folder)  // This comes first, so that a bad name doesn't waste a long pour.
  poured = pour.pour(measured, mix.far_corner(recipe), recipe.seed)
  (found, saved_depths) = survey_and_save_tiles(recipe, poured.slab, options)

  outcome = Outcome(recipe, measured, poured, found)
  save_picture(sheet_path(folder), sheet.svg(outcome), options.recipe)
  io.with_stdout(print => print(report.describe(outcome)))
  warn_of_stale_tiles(folder, saved_depths)
}

// Returns the survey, and the depths whose tiles were saved.
fn survey_and_save_tiles(recipe: Recipe, slab: Slab, options: Options) -> (Survey, List<Depth>) {
  proved require recipe.has_ordered_depths()

  if not options.best_only {
    found = survey.survey(recipe, slab, tile => save_tile(tile, slab, recipe, options))
    return (found, recipe.depths)
  }

  // Tiles can be large, so the best is cut again and not kept while the others are counted.
  found = survey.survey(recipe, slab, _ => {})
  best = found.best_depth()
  save_tile(tile.cut(slab, survey.window_of(recipe), best), slab, recipe, options)
  (found, [best])
}

fn save_tile(tile: Tile, slab: Slab, recipe: Recipe, options: Options) {
  path = tile_path(options.out.path(), tile.depth)
  save_picture(path, paint.ppm(tile, slab, recipe), options.recipe)
}

fn save_picture(path: Path, picture: [u8], source: cli.File) {
  if io.is_same_file(source.path(), path) {
    message = "a picture would replace the recipe. Give --out another folder"
    fail Failure { trouble: :write_failed, message }
  }

  io.save(path, picture)
}

fn warn_of_stale_tiles(folder: Path, own: [Depth]) {
  names = io.list_names(folder) catch e {
    warn("can't list the folder, so it may have tiles that aren't from this run: {e}")
    return
  }

  stale = stale_tiles(names, own)
  if not stale.is_empty() {
    warn("not from this run: {stale.map(depth => tile_name(depth)).join(", ")}")
  }
}

// A log would hide a failed write, and the run would then succeed without having told anyone.
fn warn(message: Str) {
  if Stderr.write("terrazzo: {message}\n") is not :done {
    fail Failure { trouble: :write_failed, message }
  }
}

fn main() -> u8 {
  claim if result == 0 { run never failed }

  options = cli.read<Options>("terrazzo") catch e { return cli.report(e) }
  run(options) catch e {
    // Reading the recipe and listing the folder catch their own errors, so the rest are writes.
    failure = match e {
      Failure(known) => known
      io.Error(error) => Failure { trouble: :write_failed, message: "{error}" }
    }

    return io.report(failure.trouble.exit_code, "terrazzo: {system.unquoted_line(failure.message)}")
  }

  0
}
