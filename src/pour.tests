import ./helpers { at, poured, small_recipe }
import ./recipe { Recipe }
import ./shapes { Shape }

test "a loose mix is placed in full" {
  recipe = small_recipe("fill 20\nchips rust 3-5 {each(Shape.all).name} 1")
  result = poured(recipe)
  expect result.unplaced.is_empty() and result.placed_of(0) == mix.measure(recipe).size
}

test "a graded mix packs to over half of the slab" {
  recipe = small_recipe("fill 55\nchips rust 5-8 chunk 2\nchips coal 1.5-3 chunk 1")
  lost = poured(recipe).unplaced.sum(chip => chip.volume)
  expect 0.55 - lost / mix.slab_volume(recipe) > 0.5
}

test "an overfull mix leaves chips of each kind over, and no point is in two of the rest" {
  result = poured(small_recipe("fill 100\nchips rust 5-7 chunk 1\nchips coal 4-6 flake 1"))
  expect every kind in 0..2 { result.placed_of(kind) > 0 and result.unplaced_of(kind) > 0 }

  var rng = random.new(1)
  corner = result.slab.bounds.high
  for _ in 0..20_000 {
    point = at(rng.below(corner.x), rng.below(corner.y), rng.below(corner.z))
    expect result.slab.chips.count(chip => chip.contains(point)) <= 1
  }
}

test "chips that are too thick for the slab are left over, and the others still go in" {
  result = poured(small_recipe("thickness 4\nfill 30\nchips rust 8 block 1\nchips coal 2 chunk 1"))
  expect result.placed_of(0) == 0 and result.unplaced_of(0) > 0
  expect result.placed_of(1) > 0 and result.unplaced_of(1) == 0
}

test "chips that fit when they lie flat all go into a nearly empty slab" {
  lines = each("chips rust 9 block 1\nthickness 10", "chips rust 20 flake 1\nthickness 8")
  expect poured(Recipe { ..small_recipe("{lines}\nfill 10"), tile: 200 }).unplaced.size == 0
}

test "the seed decides where the chips go" {
  lines = "fill 30\nchips rust 5 chunk 1\n"
  expect centers(lines + "seed 5") == centers(lines + "seed 5")
  expect centers(lines + "seed 5") != centers(lines + "seed 6")
}

test "another seed puts the same stones in other places" {
  recipe = small_recipe("fill 10\nchips rust 5 chunk 1")
  (chips, corner) = (mix.measure(recipe), mix.far_corner(recipe))
  expect pour(chips, corner, 5).slab.chips[0].center != pour(chips, corner, 6).slab.chips[0].center
}

fn centers(lines: Str) -> List<Point> {
  poured(small_recipe(lines)).slab.chips.map(chip => chip.center)
}
