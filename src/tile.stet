// Grinds the slab to a depth, and counts what shows.
import parallel
import ./geometry { Coordinate, Point }
import ./recipe { Depth, Recipe, Resolution, TileSize, cement }
import ./slab { Slab }

// The square of floor that a tile shows, and how finely.
pub data Window { margin: Coordinate, side: TileSize, pixels: Resolution }

pub fn Window.pixel_count(self) -> Size { @pixels * @pixels }

// Returns the middle of a pixel. They're numbered a row at a time.
pub fn Window.point(self, pixel: Int, depth: Depth) -> Point {
  claim result.z == depth.units
  claim if 0 <= pixel < @pixels * @pixels {
    @is_middle(result.x, pixel % @pixels) and @is_middle(result.y, pixel / @pixels)
  }

  // Nothing is counted from outside the tile.
  claim if 0 <= pixel < @pixels * @pixels {
    @margin <= result.x < @margin + @side.units and @margin <= result.y < @margin + @side.units
  }

  Point { x: @middle(pixel % @pixels), y: @middle(pixel / @pixels), z: depth.units }
}

fn Window.middle(self, step: Int) -> Int { @margin + (2 * step + 1) * @side.units / (2 * @pixels) }

// Whether the middle of this row or column falls in the unit that starts at `coordinate`.
spec fn Window.is_middle(self, coordinate: Int, step: Int) -> Bool {
  offset = coordinate - @margin
  2 * @pixels * offset <= (2 * step + 1) * @side.units < 2 * @pixels * (offset + 1)
}

// For each pixel, `shown` has the position of its chip in the slab, or none for cement.
pub type Tile {
  pub readonly window: Window,
  pub readonly depth: Depth,
  pub readonly shown: List<Size?>,
}
  claim @shown.size == @window.pixel_count()

pub fn cut(slab: Slab, window: Window, depth: Depth) -> Tile {
  claim result.window == window and result.depth == depth

  // A pixel shows the chip that's there in the slab, and shows cement only if there's none.
  claim every pixel, shown in result.shown {
    match shown {
      some(index) => index < slab.chips.size and slab.chips[index].holds(window.point(pixel, depth))
      none => every chip in slab.chips { not chip.holds(window.point(pixel, depth)) }
    }
  }

  shown =
    parallel.filled_by(window.pixel_count(), pixel => slab.chip_at(window.point(pixel, depth)))
  Tile { window, depth, shown }
}

// How many of a tile's pixels show each of the recipe's materials.
pub type Exposure {
  pub readonly depth: Depth,
  pub readonly counts: List<Size>,
  pub readonly total: Size,
}
  claim @counts.sum() == @total

pub fn Tile.exposure(self, slab: Slab, recipe: Recipe) -> Exposure {
  claim result.depth == @depth and result.total == @window.pixels * @window.pixels
  claim result.counts.size == recipe.materials.size
  claim every material, count in result.counts {
    count == @shown.count(shown => is_of(material, shown, slab, recipe))
  }

  var counts = List.filled(recipe.materials.size, Size(0))
  for shown in @shown { counts[material_of(shown, slab, recipe)] += 1 }
  Exposure { depth: @depth, counts, total: @shown.size }
}

pub fn material_of(shown: Size?, slab: Slab, recipe: Recipe) -> Size {
  if shown is some(index) { recipe.kinds[slab.chips[index].kind].material } else { cement }
}

spec fn is_of(material: Int, shown: Size?, slab: Slab, recipe: Recipe) -> Bool {
  index = shown else return material == cement
  chip = slab.chips.get(index) else return false
  recipe.kinds.get(chip.kind) is some(kind) and kind.material == material
}
