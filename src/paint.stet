// Colors a tile's pixels, and writes them as a PPM picture.
import colors { Color }
import random
import ./recipe { Recipe, cement }
import ./slab { Slab }
import ./tile { Tile, material_of }

// Stone varies from chip to chip, and sand speckles the cement. These are the most by which either
// makes a color lighter or darker, out of 255. They change no count.
const chip_variation = 13
const chip_grain = 2
const cement_grain = 5

// A chip has the same shade at every depth, and in every picture.
pub fn chip_color(recipe: Recipe, slab: Slab, index: Size) -> Color {
  var rng = random.new(index)
  base = recipe.materials[material_of(index, slab, recipe)].color
  lightened(base, rng.between(-chip_variation, chip_variation))
}

fn lightened(color: Color, amount: Int) -> Color {
  colors.rgb(
    u8((amount + color.red()).clamp(0, 255)),
    u8((amount + color.green()).clamp(0, 255)),
    u8((amount + color.blue()).clamp(0, 255)),
  )
}

pub fn ppm(tile: Tile, slab: Slab, recipe: Recipe) -> List<u8> {
  var bytes = concat(["P6\n{tile.window.pixels} {tile.window.pixels}\n255\n"])
  var rng = random.new(tile.depth.units)
  for shown in tile.shown {
    color = if shown is some(index) {
      lightened(chip_color(recipe, slab, index), rng.between(-chip_grain, chip_grain))
    } else {
      lightened(recipe.materials[cement].color, rng.between(-cement_grain, cement_grain))
    }

    bytes.extend([color.red(), color.green(), color.blue()])
  }

  bytes
}
