import ./recipe_file
import ./shapes { Shape }

fn sample(lines: Str) -> Recipe {
  recipe_file.parse("cement white\ncolor rust red\ntile 40\nthickness 10\n{lines}")
}

test "the slab is wider than the tile by its longest chips" {
  expect far_corner(sample("chips rust 4 shard 1\nchips rust 5 chunk 1"))
    == Point { x: 6400, y: 6400, z: 1000 }
}

test "the largest slab is within a Coordinate's range" {
  text = "cement white\ncolor a red\ntile 2000\nchips a 100 {each(Shape.all).name} 1"
  expect far_corner(recipe_file.parse(text)).x > 200_000
}

test "each kind has its share of the volume, to the nearest chip" {
  recipe = sample("fill 40\nchips rust 3-5 chunk 3\nchips rust 1.5-2 flake 1")
  chips = measure(recipe)
  for kind, share in [0.3, 0.1] {
    volumes = chips.filter(chip => chip.kind == kind).map(chip => chip.volume)
    expect (volumes.sum() - share * 5400.0 * 5400.0 * 1000.0).abs() < volumes[0]
  }

  expect chips.count(chip => chip.kind == 1) > stones_per_kind
  expect every index in 1..chips.size { chips[index - 1].volume >= chips[index].volume }
}

test "a mix may have no chips" {
  expect measure(sample("fill 0\nchips rust 3 chunk 1")).is_empty()
}

test "a mix with too many chips is refused" {
  recipe = sample("chips rust 8 chunk 1")
  count = measure(recipe).size
  expect measure(recipe, count).size == count
  expect measure(recipe, count - 1) fails TooManyChips {}
}

test "chips lie flat enough for a slab that's thicker than their size" {
  recipe = Recipe { ..sample("chips rust 6-9 chunk 1"), thickness: 14, tile: 100 }
  expect measure(recipe).all(chip => chip.stone.bounds.high.z - chip.stone.bounds.low.z <= 1400)
}
