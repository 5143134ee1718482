import ./helpers { at, diamond, outcome_of, poured, rows_of, small_recipe, surveyed }

test "a chip that went missing in the pour would still show as mixed" {
  recipe = small_recipe("chips rust 4 chunk 1\nchips coal 9 block 1\nfill 20\nthickness 7")
  all = mix.measure(recipe)
  (large, small) = (all[0], all[all.size - 1])
  result = pour.pour([large, small, small], mix.far_corner(recipe), 1)

  rows = rows_of(describe_pour(surveyed(recipe, [large, small, small, small], result)))
  expect rows.has("rust 4 mm chunk 3 2 0") and rows.has("coal 9 mm block 1 0 1")
  expect rows.any(row => row.starts_with("1 chip couldn't be placed"))
}

test "the report says what it aims for when no look was requested" {
  expect describe_look(small_recipe("chips rust 4 chunk 2\nchips coal 2 flake 1"))
    == "No look was requested, so aiming for the mix itself: cement 50%, rust 33.33%, coal 16.67%"
}

test "each table has its own kinds in the recipe's order, however their lines are mingled" {
  recipe = small_recipe("""
    sprinkle coal 9 block 3
    sprinkle coal 8 pebble 0.01
    chips rust 4 chunk 100
    sprinkle rust 5 flake 0.5
    chips coal 7 block 0.01
    fill 10
    thickness 6
    """)

  expect describe_pour(outcome_of(recipe)) == """
    Slab: 42 x 42 x 6 mm, seed 1

    Chips  Size  Shape  Mixed  Placed  Unplaced
    rust   4 mm  chunk     36      36         0
    coal   7 mm  block      0       0         0

    Sprinkled  Size  Shape   Thrown  Placed  Unplaced
    coal       9 mm  block        4       0         4
    coal       8 mm  pebble       0       0         0
    rust       5 mm  flake       16      16         0

    4 chips couldn't be placed, which would have filled 16.5% of the slab.
    In a slab this small, the share of coal 7 mm is less than one chip.
    In a slab this small, the share of sprinkled coal 8 mm is less than one chip.
    No sprinkled coal 9 mm block could be placed.

    """
}

test "a sprinkled chip is ground away once none of it is deeper than the cut" {
  recipe = small_recipe(
    "chips rust 4 chunk 1\nsprinkle coal 9 block 0.01\nsprinkle rust 8-9 block 0.01\nfill 0"
  )
  var result = poured(recipe)
  for index, (kind, radius) in [(0, 50), (1, 200), (2, 100), (2, 200)] {
    expect result.slab.place(diamond(at(500 + 500 * index, 500, radius), radius, kind))
  }

  expect describe_ground_away(recipe, result, 1.99).is_empty()
  depth: Depth = each(2, 3.99)
  expect describe_ground_away(recipe, result, depth)
    == ["Ground away at {mm(depth)} mm: 1 of 2 sprinkled rust 8-9 mm."]

  expect describe_ground_away(recipe, result, 4) == [
    "Ground away at 4 mm: 1 of 1 sprinkled coal 9 mm.",
    "Ground away at 4 mm: 2 of 2 sprinkled rust 8-9 mm.",
  ]
}

test "only chips that were placed can be ground away" {
  recipe = small_recipe("chips rust 9 chunk 1\nsprinkle coal 0.8 chunk 1\nfill 0")
  result = poured(recipe)
  placed = result.slab.chips.size.with_commas()
  expect result.unplaced.size > 0 and result.slab.chips.size > 1000
  expect describe_ground_away(recipe, result, 3)
    == ["Ground away at 3 mm: {placed} of {placed} sprinkled coal 0.8 mm."]
}
