// Colors a tile's pixels, and writes them as a PPM picture.
import colors { Color }
import random
import ./recipe { Recipe, Resolution, cement }
import ./slab { Slab }
import ./tile { Tile, material_of }

// Stone varies from chip to chip, and sand speckles the cement. These are the most by which either
// makes a color lighter or darker, out of 255. They change no count.
const chip_variation = 13
const chip_grain = 2
const cement_grain = 5

// A chip has the same shade at every depth, and in every picture.
pub fn chip_color(recipe: Recipe, slab: Slab, index: Size) -> Color {
  claim is_shade(channels(result), true_color(index, slab, recipe), 13)

  var rng = random.new(index)
  base = recipe.materials[material_of(index, slab, recipe)].color
  lightened(base, rng.between(-chip_variation, chip_variation))
}

fn lightened(color: Color, amount: Int) -> Color {
  claim is_shade(channels(result), color, max(amount, -amount))

  colors.rgb(
    u8((amount + color.red()).clamp(0, 255)),
    u8((amount + color.green()).clamp(0, 255)),
    u8((amount + color.blue()).clamp(0, 255)),
  )
}

pub fn ppm(tile: Tile, slab: Slab, recipe: Recipe) -> List<u8> {
  // After the header come the tile's pixels, in order, each in a shade of what it's counted as.
  spec start = header(tile.window.pixels).size
  claim result.size == start + 3 * tile.shown.size
  claim result[..start] == header(tile.window.pixels).bytes
  claim every pixel, shown in tile.shown {
    is_shade(result[start + 3 * pixel..start + 3 * pixel + 3], true_color(shown, slab, recipe), 15)
  }

  var bytes = header(tile.window.pixels).into_bytes()
  var rng = random.new(tile.depth.units)
  for shown in tile.shown {
    color = if shown is some(index) {
      lightened(chip_color(recipe, slab, index), rng.between(-chip_grain, chip_grain))
    } else {
      lightened(recipe.materials[cement].color, rng.between(-cement_grain, cement_grain))
    }

    bytes.extend([color.red(), color.green(), color.blue()])
  }

  bytes
}

fn header(pixels: Resolution) -> Text { "P6\n{pixels} {pixels}\n255\n" }

// The recipe's color for a chip of the slab, or for the cement.
spec fn true_color(shown: Size?, slab: Slab, recipe: Recipe) -> Color? {
  material = if shown is some(index) {
    chip = try slab.chips.get(index)
    (try recipe.kinds.get(chip.kind)).material
  } else {
    cement
  }

  recipe.materials.get(material)?.color
}

spec fn channels(color: Color) -> [u8] { [color.red(), color.green(), color.blue()] }

// Whether these are a red, a green and a blue that are each within `most` of the color's.
spec fn is_shade(shade: [u8], color: Color?, most: Int) -> Bool {
  base = color else return false
  shade.size == 3
    and -most <= shade[0] - base.red() <= most
    and -most <= shade[1] - base.green() <= most
    and -most <= shade[2] - base.blue() <= most
}
