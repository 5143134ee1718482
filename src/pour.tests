import random
import ./helpers { at, poured, small_recipe }
import ./outline { outline }
import ./recipe { Recipe }
import ./shapes { Shape }

test "a loose mix is placed in full" {
  recipe = small_recipe("fill 20\nchips rust 3-5 {each(Shape.all).name} 1")
  result = poured(recipe)
  expect result.unplaced.is_empty() and result.placed_of(0) == mix.measure(recipe).size
}

test "a graded mix packs to over half of the slab" {
  recipe = small_recipe("fill 55\nchips rust 5-8 chunk 2\nchips coal 1.5-3 chunk 1")
  lost = poured(recipe).unplaced.sum(chip => chip.volume)
  expect 0.55 - lost / mix.slab_volume(recipe) > 0.5
}

test "an overfull mix leaves chips of each kind over, and no point is in two of the rest" {
  result = poured(small_recipe("fill 100\nchips rust 5-7 chunk 1\nchips coal 4-6 flake 1"))
  expect every kind in 0..2 { result.placed_of(kind) > 0 and result.unplaced_of(kind) > 0 }

  var rng = random.new(1)
  corner = result.slab.bounds.high
  for _ in 0..20_000 {
    point = at(rng.below(corner.x), rng.below(corner.y), rng.below(corner.z))
    expect result.slab.chips.count(chip => chip.contains(point)) <= 1
  }
}

test "chips that are too thick for the slab are left over, and the others still go in" {
  result = poured(small_recipe("thickness 4\nfill 30\nchips rust 8 block 1\nchips coal 2 chunk 1"))
  expect result.placed_of(0) == 0 and result.unplaced_of(0) > 0
  expect result.placed_of(1) > 0 and result.unplaced_of(1) == 0
}

test "chips that fit when they lie flat all go into a nearly empty slab" {
  lines = each("chips rust 9 block 1\nthickness 10", "chips rust 20 flake 1\nthickness 8")
  expect poured(Recipe { ..small_recipe("{lines}\nfill 10"), tile: 200 }).unplaced.size == 0
}

test "the seed decides where the chips go" {
  lines = "fill 30\nchips rust 5 chunk 1\n"
  expect centers(lines + "seed 5") == centers(lines + "seed 5")
  expect centers(lines + "seed 5") != centers(lines + "seed 6")
}

test "another seed puts the same stones in other places" {
  recipe = small_recipe("fill 10\nchips rust 5 chunk 1")
  (chips, corner) = (mix.measure(recipe), mix.far_corner(recipe))
  expect pour(chips, corner, 5).slab.chips[0].center != pour(chips, corner, 6).slab.chips[0].center
}

fn centers(lines: Str) -> List<Point> {
  poured(small_recipe(lines)).slab.chips.map(chip => chip.center)
}

test "sprinkled chips all show at the surface, and the mix goes around and under them" {
  recipe = small_recipe("sprinkle rust 4-6 {each(Shape.all).name} 1\nchips coal 2 chunk 1\nfill 25")
  result = poured(recipe)
  thrown = result.slab.chips.filter(chip => chip.kind == 0)
  expect result.unplaced.is_empty() and thrown.size > 3
  expect thrown.all(chip => not outline(chip, 0).is_empty())

  mixed = result.slab.chips.filter(chip => chip.kind == 1)
  expect mixed.any(chip => chip.center.z < thrown[0].bounds.high.z)
  expect mixed.any(chip => thrown[0].contains(Point { ..chip.center, z: thrown[0].center.z }))
}

test "sprinkled chips that find no room at the surface aren't sunk, and don't overlap" {
  result = poured(
    small_recipe(
      "sprinkle rust 5 {each(Shape.all).name} 15\nchips coal 4 chunk 1\nfill 20\nthickness 20"
    )
  )
  expect result.placed_of(0) > 10 and result.unplaced_of(0) > 10 and result.unplaced_of(1) == 0
  for index, chip in result.slab.chips {
    expect chip.kind == 1 or not outline(chip, 0).is_empty()
    expect result.slab.chips[..index].all(other => chip.is_clear_of(other))
  }
}

test "sprinkled chips that are too thick for the slab are left over" {
  lines =
    "sprinkle rust 8 block 4\nsprinkle coal 8 flake 1\nchips coal 2 chunk 1\nfill 0\nthickness 4"
  result = poured(small_recipe(lines))
  expect result.placed_of(0) == 0 and result.unplaced_of(0) > 0
  expect result.placed_of(1) > 0 and result.unplaced_of(1) == 0
}

test "20 mm shards aren't flattened to be sprinkled on an 8 mm slab" {
  recipe = small_recipe("sprinkle rust 20 shard 2\nchips coal 2 chunk 1\nfill 0\nthickness 8")
  result = poured(Recipe { ..recipe, tile: 500 })
  expect result.placed_of(0) == 0 and result.unplaced_of(0) > 30
}

test "sprinkled chips are spread over the whole slab, and not just the tile" {
  // The slab is 60 mm wide, and the tile is the middle one of its nine squares.
  spots = centers("sprinkle rust 1 chunk 0.3\nchips coal 15 chunk 1\nfill 0")
  var counts = [0; 9]
  for spot in spots { counts[spot.y / 2000 * 3 + spot.x / 2000] += 1 }
  expect counts.all(count => spots.size / 12 < count < spots.size / 7)
}

type Fill = Int where 1 <= it <= 60
type WholeRate = Int where 1 <= it <= 8

test "changing the fill or the parts moves no sprinkled chip, however crowded they are" (
  shape: Shape,
  rate: WholeRate,
  fill: Fill,
  parts: u8,
  seed: Int,
) {
  lines = "chips coal 4 chunk 9\nsprinkle rust 4-7 {shape.name} {rate}\nsprinkle coal 5 block 1\nseed {seed}"
  bare = poured(small_recipe("{lines}\nchips rust 8 block 1\nfill 0"))
  full = poured(small_recipe("{lines}\nchips rust 8 block {parts}.5\nfill {fill}"))
  expect bare.slab.chips.size > 0
  expect full.slab.chips.filter(chip => chip.kind is 1 | 2) == bare.slab.chips
}
