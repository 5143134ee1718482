// Cuts the slab into cubic cells, so that a chip only has to be compared with those near it.
import ./geometry { Bounds, Point }

type CellCount = Int where 1 <= it <= 262_145

pub type Grid { cell_size: Int, columns: CellCount, rows: CellCount, layers: CellCount }
  where cell_size >= 1

// The cells cover everything from the origin to `far_corner`.
pub fn Grid.new(far_corner: Point, cell_size: Int) -> Grid {
  require cell_size >= 1, far_corner.x >= 0, far_corner.y >= 0, far_corner.z >= 0

  Grid {
    cell_size,
    columns: far_corner.x / cell_size + 1,
    rows: far_corner.y / cell_size + 1,
    layers: far_corner.z / cell_size + 1,
  }
}

pub fn Grid.cell_count(self) -> Size { @columns * @rows * @layers }

// The outermost cells go on forever, so every point has a cell.
fn Grid.step(self, coordinate: Int, count: CellCount) -> Int {
  (coordinate / @cell_size).clamp(0, count - 1)
}

fn Grid.cell(self, column: Int, row: Int, layer: Int) -> Size {
  require 0 <= column < @columns, 0 <= row < @rows, 0 <= layer < @layers
  claim result < @cell_count()

  (row * @columns + column) * @layers + layer
}

pub fn Grid.cell_at(self, point: Point) -> Size {
  claim result < @cell_count()

  @cell(@step(point.x, @columns), @step(point.y, @rows), @step(point.z, @layers))
}

pub fn Grid.cells_in(self, bounds: Bounds) -> List<Size> {
  claim every point: Point {
    if bounds.contains(point) { result.has(@cell_at(point)) }
  }

  columns = Span { start: @step(bounds.low.x, @columns), end: @step(bounds.high.x, @columns) + 1 }
  rows = Span { start: @step(bounds.low.y, @rows), end: @step(bounds.high.y, @rows) + 1 }
  layers = Span { start: @step(bounds.low.z, @layers), end: @step(bounds.high.z, @layers) + 1 }

  var cells = List<Size>()
  for row in rows.start..rows.end {
    invariant @lists(cells, rows.before(row), columns, layers)

    for column in columns.start..columns.end {
      invariant @lists(cells, rows.before(row), columns, layers)
      invariant @lists(cells, only(row), columns.before(column), layers)

      for layer in layers.start..layers.end {
        invariant @lists(cells, only(row), columns.before(column), layers)
        invariant @lists(cells, only(row), only(column), layers.before(layer))

        cells.push(@cell(column, row, layer))
      }
    }
  }

  cells
}

// A run of rows, columns or layers, which stops short of `end`.
data Span { start: Int, end: Int }

spec fn Span.before(self, end: Int) -> Span { Span { start: @start, end } }
spec fn only(step: Int) -> Span { Span { start: step, end: step + 1 } }

// Whether `cells` has the cell of each point in these rows, columns and layers.
spec fn Grid.lists(self, cells: [Size], rows: Span, columns: Span, layers: Span) -> Bool {
  every point: Point {
    if rows.start <= @step(point.y, @rows) < rows.end
        and columns.start <= @step(point.x, @columns) < columns.end
        and layers.start <= @step(point.z, @layers) < layers.end {
      cells.has(@cell_at(point))
    }
  }
}
