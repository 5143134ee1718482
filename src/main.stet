// terrazzo RECIPE
//
// Reads a recipe, pours a slab from it and prints a report.
import cli
import io
import system
import ./mix
import ./pour
import ./recipe { Recipe }
import ./recipe_file
import ./report

// Shows the terrazzo floor that a recipe would produce.
data Options { recipe: cli.File }

Options is cli.Cli { recipe as "RECIPE" }

table Trouble  | exit_code: u8 {
  bad_recipe   | 1
  read_failed  | 2
  write_failed | 3
}

data Failure { trouble: Trouble, message: Text }

fn read_recipe(file: cli.File) -> Recipe {
  text = io.read_text(file.path()) catch e {
    fail Failure { trouble: :read_failed, message: "{e}" }
  }

  recipe_file.parse(text) catch e {
    place = if e.line is some(line) { "{file.text()}:{line}" } else { "{file.text()}" }
    fail Failure { trouble: :bad_recipe, message: "{place}: {e.message}" }
  }
}

fn run(options: Options) {
  recipe = read_recipe(options.recipe)
  chips = mix.measure(recipe) catch _ {
    message = "the slab would need over {mix.max_chips.with_commas()} chips. Use a smaller tile or a thinner slab"
    fail Failure { trouble: :bad_recipe, message }
  }

  poured = pour.pour(chips, mix.far_corner(recipe), recipe.seed)
  io.with_stdout(print => print(report.describe_pour(recipe, poured))) catch e {
    fail Failure { trouble: :write_failed, message: "the report is incomplete: {e}" }
  }
}

fn main() -> u8 {
  options = cli.read<Options>("terrazzo") catch e { return cli.report(e) }
  run(options) catch failure {
    return io.report(failure.trouble.exit_code, "terrazzo: {system.unquoted_line(failure.message)}")
  }

  0
}
