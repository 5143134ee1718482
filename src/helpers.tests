// Solids, recipes, slabs and other things that several modules' tests use.
import colors { Color }
import vectors { vec3 }
import ./chip { Chip, Stone }
import ./geometry { Point }
import ./mix { LooseChip }
import ./outcome { Outcome }
import ./pour { Pour }
import ./recipe { Recipe }
import ./recipe_file
import ./survey { survey }

pub fn at(x: Int, y: Int, z: Int) -> Point { Point { x, y, z } }

// An octahedron, whose six corners are `radius` from its center.
pub fn diamond(center: Point, radius: Int, kind: Size = 0) -> Chip {
  r = F64(radius)
  corners = [vec3(r, 0.0, 0.0), vec3(0.0, r, 0.0), vec3(0.0, 0.0, r)]
  Chip(kind, Frozen.of(Stone.around(corners.flat_map(corner => [corner, -corner]))), center)
}

// A recipe with these lines, for a small tile in white cement, with the colors rust and coal.
pub fn small_recipe(lines: Str) -> Recipe {
  recipe_file.parse(
    "cement white\ncolor rust #b5482f\ncolor coal #222\ntile 20\npixels 40\n{lines}"
  )
}

pub fn poured(recipe: Recipe) -> Pour {
  pour.pour(mix.measure(recipe), mix.far_corner(recipe), recipe.seed)
}

pub fn outcome_of(recipe: Recipe) -> Outcome {
  surveyed(recipe, mix.measure(recipe), poured(recipe))
}

// The outcome of a pour that a test has made or changed itself.
pub fn surveyed(recipe: Recipe, measured: [LooseChip], made: Pour) -> Outcome {
  Outcome(recipe, measured, made, survey(recipe, made.slab, _ => {}))
}

pub fn read_color(name: Str) -> Color { colors.parse(name) else panic("that isn't a color") }

// Whether red, green and blue are each within `most` of the base's.
pub fn is_shade_of(shade: Color, base: Color, most: Int) -> Bool {
  [(shade.red(), base.red()), (shade.green(), base.green()), (shade.blue(), base.blue())].all(
    ((found, wanted)) => (Int(found) - Int(wanted)).abs() <= most
  )
}

// Returns the lines of a report, without the padding that lines up its columns.
pub fn rows_of(report: Str) -> List<Text> {
  report.lines().map(line => line.words().list().join(" "))
}
