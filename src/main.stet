// terrazzo RECIPE --out FOLDER
//
// Reads a recipe, pours a slab from it, saves a tile for each depth and prints a report.
import cli
import io
import system
import ./mix { LooseChip }
import ./paint
import ./pour
import ./recipe { Recipe, mm }
import ./recipe_file
import ./report
import ./tile { Exposure, Window }

// Shows the terrazzo floor that a recipe would produce.
data Options {
  recipe: cli.File,
  out: cli.File,  // the folder for the pictures, which is made if it's missing
}

Options is cli.Cli { recipe as "RECIPE", out as "-o --out FOLDER" }

table Trouble  | exit_code: u8 {
  bad_recipe   | 1
  read_failed  | 2
  write_failed | 3
}

data Failure { trouble: Trouble, message: Text }

fn read_recipe(file: cli.File) -> Recipe {
  text = io.read_text(file.path()) catch e {
    fail Failure { trouble: :read_failed, message: "{e}" }
  }

  recipe_file.parse(text) catch e {
    place = if e.line is some(line) { "{file.text()}:{line}" } else { "{file.text()}" }
    fail Failure { trouble: :bad_recipe, message: "{place}: {e.message}" }
  }
}

fn run(options: Options) {
  recipe = read_recipe(options.recipe)
  chips = mix.measure(recipe) catch _ {
    message = "the slab would need over {mix.max_chips.with_commas()} chips. Use a smaller tile or a thinner slab"
    fail Failure { trouble: :bad_recipe, message }
  }

  publish(recipe, chips, options.out.path()) catch e {
    fail Failure { trouble: :write_failed, message: "{e}" }
  }
}

fn publish(recipe: Recipe, chips: [LooseChip], folder: Path) {
  io.make_folders(folder)  // This comes first, so that a bad name doesn't waste a long pour.
  poured = pour.pour(chips, mix.far_corner(recipe), recipe.seed)
  window = Window { margin: mix.margin(recipe), side: recipe.tile, pixels: recipe.pixels }

  var exposures = List<Exposure>()
  for depth in recipe.depths {
    ground = tile.cut(poured.slab, window, depth)
    io.save("{folder}/tile-{mm(depth)}mm.ppm", paint.ppm(ground, poured.slab, recipe))
    exposures.push(ground.exposure(poured.slab, recipe))
  }

  parts = [report.describe_pour(recipe, poured), report.describe_exposures(recipe, exposures)]
  io.with_stdout(print => print(parts.join("\n")))
}

fn main() -> u8 {
  options = cli.read<Options>("terrazzo") catch e { return cli.report(e) }
  run(options) catch failure {
    return io.report(failure.trouble.exit_code, "terrazzo: {system.unquoted_line(failure.message)}")
  }

  0
}
