// The slab and the chips in it. A chip can only get in through `place`, so the code that looks for
// room needs no proof.
import ./chip { Chip }
import ./geometry { Bounds, Point, origin }
import ./grid { Grid }

pub type Slab {
  pub readonly bounds: Bounds,
  pub readonly chips: List<Chip>,
  grid: Grid,
  cells: List<List<Size>>,  // For each cell, the chips whose boxes reach into it, in order.
}
  // No point is part of two chips.
  claim every i, first in @chips {
    every j, second in @chips {
      every point: Point {
        if first.holds(point) and second.holds(point) { i == j }
      }
    }
  }

  // No chip sticks out of the slab.
  claim every chip in @chips { @bounds.encloses(chip.bounds) }

  // The same of each of its points, in words that don't rely on `encloses`, which `place` uses.
  claim every chip in @chips {
    every point: Point {
      if chip.holds(point) { is_between(@bounds.low, point, @bounds.high) }
    }
  }

  // A point's cell lists any chip that may hold that point.
  claim @cells.size == @grid.cell_count()
  claim every index, chip in @chips {
    every point: Point {
      if chip.bounds.contains(point) { @cells[@grid.cell_at(point)].has(index) }
    }
  }

spec fn is_between(low: Point, point: Point, high: Point) -> Bool {
  low.x <= point.x <= high.x and low.y <= point.y <= high.y and low.z <= point.z <= high.z
}

// Returns a slab of plain cement. It's quickest with a `cell_size` near a chip's size. That never
// changes whether a chip fits, but it sets the order of `chips_near`, and so decides where the
// search leaves a mixed chip.
pub fn Slab.new(far_corner: Point, cell_size: Int) -> Slab {
  claim result.chips.is_empty() and result.bounds == Bounds { low: origin, high: far_corner }

  grid = Grid(far_corner, cell_size)
  cells = List.filled(grid.cell_count(), List<Size>())
  Slab { bounds: Bounds { low: origin, high: far_corner }, chips: [], grid, cells }
}

// Adds the chip if there's room for it, and returns whether there was.
pub fn Slab.place(edit self, chip: Chip) -> Bool {
  claim @chips == if result { old @chips + [chip] } else { old @chips }
  claim @bounds == old @bounds

  // A chip that's inside the slab and clear of all the others is never turned away.
  claim if @bounds.encloses(chip.bounds) and every other in old @chips { chip.is_clear_of(other) } {
    result
  }

  if not @bounds.encloses(chip.bounds) { return false }
  reached = @grid.cells_in(chip.bounds)
  if not reached.all(cell => @cells[cell].all(index => chip.is_clear_of(@chips[index]))) {
    return false
  }

  enter(edit @cells, reached, @chips.size)
  @chips.push(chip)
  true
}

fn enter(edit cells: [List<Size>], reached: [Size], index: Size) {
  claim every cell in reached { cell < cells.size and cells[cell].has(index) }
  claim every cell, listed in old cells {
    every other in listed { cells[cell].has(other) }
  }

  for cell in reached { cells[cell].push(index) }
}

// Returns the position in `chips` of the one that's at this point, or none if it's cement.
pub fn Slab.chip_at(self, point: Point) -> Size? {
  claim if result is some(index) { index < @chips.size and @chips[index].holds(point) }
  claim if result is none {
    every chip in @chips { not chip.holds(point) }
  }

  for index in @cells[@grid.cell_at(point)] {
    if @chips[index].contains(point) { return index }
  }

  none
}

// Returns the position in `chips`, from `first` on, of each one whose box meets this one. Their
// order depends on the size of the cells.
pub fn Slab.chips_near(self, bounds: Bounds, first: Size) -> List<Size> {
  var near = List<Size>()
  for cell in @grid.cells_in(bounds) {
    for index in reverse @cells[cell] {
      if index < first { break }
      other = @chips[index].bounds
      if not other.meets(bounds) { continue }

      // A chip may be in many of the cells, but just one has this corner of the boxes' overlap.
      corner = bounds.nearest(other.low.x, other.low.y, other.low.z)
      if @grid.cell_at(corner) == cell { near.push(index) }
    }
  }

  near
}
