import ./chip { Chip }
import ./geometry { origin }
import ./helpers { at }
import ./outline { outline }

test "a stone's volume is that of the points that it holds" {
  var rng = random.new(each(1, 2, 3))
  broken = each(Shape.all).break_stone(1000.0, edit rng, each(Lie.all))
  chip = Chip(0, Frozen.of(broken.stone), origin)
  (low, high) = (chip.bounds.low, chip.bounds.high)

  // The layers are thin, since a level face gains or loses a whole one.
  var inside = 0
  for x in low.x..=high.x by 40 {
    for y in low.y..=high.y by 40 {
      for z in low.z..=high.z by 3 { inside += Int(chip.contains(at(x, y, z))) }
    }
  }

  expect 0.98 < F64(inside * 40 * 40 * 3) / broken.volume < 1.02
}

test "a stone holds its center, and is about as large as was asked" (
  shape: Shape,
  lie: Lie,
  seed: u16,
) {
  var rng = random.new(seed)
  broken = shape.break_stone(1000.0, edit rng, lie)
  bounds = broken.stone.bounds
  expect Chip(0, Frozen.of(broken.stone), origin).contains(origin)
  expect [bounds.high.x, bounds.high.y, bounds.high.z].all(reach => reach <= 2000)
  expect [bounds.low.x, bounds.low.y, bounds.low.z].all(reach => reach >= -2000)
  expect 0.02e9 < broken.volume < 4e9

  // Its width lies between its narrowest and widest measures, as nearly as the axes can tell.
  measures = measures_of(broken.stone)
  expect measures.any(measure => measure < 1150.0) and measures.any(measure => measure > 980.0)
}

// What calipers would read along each axis, and from top to bottom.
fn measures_of(stone: Stone) -> List<F64> {
  along_axes = List.filled_by(axis_count, axis => {
    F64(stone.high[axis] - stone.low[axis]) / axis_vector(axis).length()
  })

  along_axes + [F64(stone.bounds.high.z - stone.bounds.low.z)]
}

// README.md's figures: the usual length and thickness, and then the longest and thinnest measures.
table documented(shape: Shape) -> (F64, F64, F64, F64) {
  :chunk  => (1.3, 0.85, 1.5, 0.72)
  :block  => (1.1, 0.95, 1.6, 0.83)
  :flake  => (1.3, 0.25, 1.4, 0.24)
  :shard  => (3.0, 0.7, 2.4, 0.63)
  :pebble => (1.3, 0.8, 1.3, 0.78)
}

test "each shape has the usual length and thickness that README.md gives" {
  shape = each(Shape.all)
  (length, thickness, _, _) = documented(shape)
  expect shape.length == length and shape.thickness == thickness
}

test "finished stones measure what README.md says, however they lie" {
  (shape, lie) = (each(Shape.all), each(Lie.all))
  var rng = random.new(1), mean_longest = 0.0, mean_thinnest = 0.0
  for _ in 0..200 {
    measures = measures_of(shape.break_stone(1000.0, edit rng, lie).stone).sorted_by(size => size)
    mean_longest += measures[measures.size - 1] / 1000.0 / 200.0
    mean_thinnest += measures[0] / 1000.0 / 200.0
  }

  (_, _, longest, thinnest) = documented(shape)
  expect 0.95 < mean_longest / longest < 1.05
  expect 0.95 < mean_thinnest / thinnest < 1.05
}

// The average of a stone's height over its longer side, as its box measures them.
fn steepness(shape: Shape) -> F64 {
  var rng = random.new(1), total = 0.0
  for _ in 0..50 {
    bounds = shape.break_stone(1000.0, edit rng).stone.bounds
    level = max(bounds.high.x - bounds.low.x, bounds.high.y - bounds.low.y)
    total += F64(bounds.high.z - bounds.low.z) / F64(level)
  }

  total / 50.0
}

test "flakes and shards lie down, and chunks lie any way" {
  expect steepness(:flake) < 0.5 and steepness(:shard) < 0.5 and steepness(:chunk) > 0.75
}

// The mean volume of a shape's stones, as a fraction of a cube of their width.
fn bulk(shape: Shape, lie: Lie) -> F64 {
  var rng = random.new(1), total = 0.0
  for _ in 0..200 { total += shape.break_stone(1000.0, edit rng, lie).volume }
  total / 200.0e9
}

test "laying stones flat doesn't make them smaller" {
  shape = each(Shape.all)
  expect 0.9 < bulk(shape, each(Lie.flat, Lie.flush)) / bulk(shape, :any) < 1.1
}

test "stones that are rolled flush stand about as tall as they're thin, and point every way" {
  shape = each(Shape.all)
  var rng = random.new(1), mean_height = 0.0, lengthwise = 0
  for _ in 0..200 {
    bounds = shape.break_stone(1000.0, edit rng, :flush).stone.bounds
    size = bounds.high.minus(bounds.low)
    mean_height += F64(size.z) / 1000.0 / 200.0
    lengthwise += Int(size.x > size.y)
  }

  (_, _, _, thinnest) = documented(shape)
  expect 0.95 < mean_height / thinnest < 1.08
  expect 75 < lengthwise < 125
}

test "a stone that's rolled flush has a face at the very top of its box" (shape: Shape, seed: u16) {
  var rng = random.new(seed)
  for width in [50.0, 1000.0, 10_000.0] {
    chip = Chip(0, Frozen.of(shape.break_stone(width, edit rng, :flush).stone), origin)
    top = chip.bounds.low.z
    face = outline(chip, top)
    expect face.size >= 3
    (x, y) = (face.sum(corner => corner.0) / face.size, face.sum(corner => corner.1) / face.size)
    expect chip.contains(at(x, y, top))
  }
}
