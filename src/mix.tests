import ./recipe_file
import ./shapes { Shape }

fn sample(lines: Str) -> Recipe {
  recipe_file.parse("cement white\ncolor rust red\ntile 40\nthickness 10\n{lines}")
}

test "the slab is wider than the tile by its longest chips" {
  expect far_corner(sample("chips rust 4 shard 1\nchips rust 5 chunk 1"))
    == Point { x: 6400, y: 6400, z: 1000 }
}

test "the largest slab is within a Coordinate's range" {
  text = "cement white\ncolor a red\ntile 2000\nchips a 100 {each(Shape.all).name} 1"
  expect far_corner(recipe_file.parse(text)).x > 200_000
}

test "each kind has its share of the volume, to the nearest chip" {
  recipe = sample("fill 40\nchips rust 3-5 chunk 3\nchips rust 1.5-2 flake 1")
  chips = measure(recipe)
  for kind, share in [0.3, 0.1] {
    volumes = chips.filter(chip => chip.kind == kind).map(chip => chip.volume)
    expect (volumes.sum() - share * 5400.0 * 5400.0 * 1000.0).abs() <= volumes[0] / 2.0
  }

  expect chips.count(chip => chip.kind == 1) > stones_per_kind
  expect every index in 1..chips.size { chips[index - 1].volume >= chips[index].volume }
}

test "a share is rounded up about as often as down" {
  var rounded_up = 0
  for seed in 0..60 {
    recipe = sample("fill 10\nchips rust 5 block 1\nseed {seed}")
    if measure(recipe).sum(chip => chip.volume) > 0.1 * slab_volume(recipe) { rounded_up += 1 }
  }

  expect 20 <= rounded_up <= 40
}

// How a kind's chips compare, by their mean volume, with stones of this shape whose widths are
// spread evenly from `smallest` to `largest` units.
fn bulk_ratio(chips: [LooseChip], kind: Size, shape: Shape, smallest: F64, largest: F64) -> F64 {
  var rng = random.new(99), expected = 0.0
  for step in 0..200 {
    width = smallest + (largest - smallest) * (F64(step) + 0.5) / 200.0
    expected += shape.break_stone(width, edit rng).volume / 200.0
  }

  volumes = chips.filter(chip => chip.kind == kind).map(chip => chip.volume)
  volumes.sum() / F64(volumes.size) / expected
}

test "each kind's chips have its own shape and range of sizes" {
  shape = each(Shape.all)
  chips = measure(sample("chips rust 2 block 1\nchips rust 1-3 {shape.name} 1"))
  expect 0.9 < bulk_ratio(chips, 0, :block, 200.0, 200.0) < 1.1
  expect 0.9 < bulk_ratio(chips, 1, shape, 100.0, 300.0) < 1.1
}

test "chips that are too tall for the slab aren't made smaller or flatter to fit" {
  chips = measure(Recipe { ..sample("chips rust 3 block 1"), thickness: 2 })
  expect 0.9 < bulk_ratio(chips, 0, :block, 300.0, 300.0) < 1.1
}

test "the seed decides how the stones break" {
  expect volumes_for(5) == volumes_for(5) and volumes_for(5) != volumes_for(6)
}

fn volumes_for(seed: Int) -> List<F64> {
  measure(sample("chips rust 6 chunk 1\nfill 5\nseed {seed}")).map(chip => chip.volume)
}

test "a kind whose share would make ninety of its smallest chips isn't left out" {
  base = sample("chips rust 5-40 chunk 1\nchips rust 10 chunk 99\nfill 30\nseed 7")
  expect measure(Recipe { ..base, thickness: 40, tile: 100 }).count(chip => chip.kind == 0) > 0
}

type Largest = Int where 10 <= it <= 60

test "a kind gets chips whenever its share would make one of its smallest" (
  shape: Shape,
  largest: Largest,
  seed: Int,
) {
  // The share is over 115 cubic millimeters, and a stone of 3 mm has less than 108.
  recipe = sample("chips rust 3-{largest} {shape.name} 1\nfill 0.3\nseed {seed}")
  expect not measure(recipe).is_empty()
}

test "a mix may have no chips" {
  expect measure(sample("fill 0\nchips rust 3 chunk 1")).is_empty()
}

test "a mix with too many chips is refused" {
  recipe = sample("chips rust 8 chunk 1")
  count = measure(recipe).size
  expect measure(recipe, count).size == count
  expect measure(recipe, count - 1) fails TooManyChips {}
}

test "chips lie flat enough for a slab that's thicker than their size" {
  recipe = Recipe { ..sample("chips rust 6-9 chunk 1"), thickness: 14, tile: 100 }
  expect measure(recipe).all(chip => chip.stone.bounds.high.z - chip.stone.bounds.low.z <= 1400)
}

test "chips of any shape and size lie flat enough for a slab a little thicker than they are" {
  (shape, width) = (each(Shape.all), each(4, 10, 60))
  recipe = recipe_file.parse("""
    cement white
    color rust red
    chips rust {width} {shape.name} 1
    thickness {(F64(width) * (shape.thickness + 0.15)).to_fixed(2)}
    tile {6 * width}
    seed {width}
    """)

  heights = measure(recipe).map(chip => chip.stone.bounds.high.z - chip.stone.bounds.low.z)
  expect heights.size > 30 and heights.count(height => height > recipe.thickness.units) == 0
}

test "sprinkled chips widen the slab too" {
  expect margin(sample("chips rust 5 chunk 1\nsprinkle rust 4 shard 1")) == 1200
}

test "each sprinkled kind has its rate, and the mix fills its share of what's left" {
  // These rates are layers of 1 and 2 mm, which leave 7 mm for the mix.
  chips = measure(sample("""
    sprinkle rust 3-5 chunk 2.7
    chips rust 4 block 3
    sprinkle rust 5 flake 5.4
    chips rust 3 chunk 1
    fill 40
    """))

  for kind, layer in [100.0, 210.0, 200.0, 70.0] {
    volumes = chips.filter(chip => chip.kind == kind).map(chip => chip.volume)
    expect (volumes.sum() - layer * 5400.0 * 5400.0).abs() <= volumes[0] / 2.0
  }
}

test "sprinkled chips count toward the limit" {
  recipe = sample("chips rust 8 chunk 1\nsprinkle rust 8 chunk 3")
  expect measure(recipe, measure(recipe).size - 1) fails TooManyChips {}
}

test "sprinkled chips come before the mix, from the largest to the smallest" {
  chips =
    measure(sample("sprinkle rust 2-4 chunk 1\nchips rust 8 chunk 1\nsprinkle rust 3-5 flake 1"))
  thrown = chips[..chips.count(chip => chip.kind != 1)]
  expect thrown.size > 50 and thrown.all(chip => chip.kind != 1)
  expect every index in 1..thrown.size { thrown[index - 1].volume >= thrown[index].volume }
}

test "sprinkled chips keep their bulk, even if they're too thick for the slab" {
  shape = each(Shape.chunk, Shape.block, Shape.shard)
  recipe = sample("sprinkle rust 3 {shape.name} 2.5\nchips rust 3 chunk 1\nfill 0")
  chips = measure(Recipe { ..recipe, thickness: each(1, 10) })
  expect 0.9 < bulk_ratio(chips, 0, shape, 300.0, 300.0) < 1.1
}
