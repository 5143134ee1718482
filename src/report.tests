import ./helpers { poured, rows_of, small_recipe }

test "a chip that went missing in the pour would still show as mixed" {
  recipe = small_recipe("chips rust 4 chunk 1\nchips coal 9 block 1\nfill 20\nthickness 7")
  all = mix.measure(recipe)
  (large, small) = (all[0], all[all.size - 1])
  result = pour.pour([large, small, small], mix.far_corner(recipe), 1)

  rows = rows_of(describe_pour(recipe, [large, small, small, small], result))
  expect rows.has("rust 4 mm chunk 3 2 0") and rows.has("coal 9 mm block 1 0 1")
  expect rows.any(row => row.starts_with("1 chip couldn't be placed"))
}

test "the report says what it aims for when no look was requested" {
  expect describe_look(small_recipe("chips rust 4 chunk 2\nchips coal 2 flake 1"))
    == "No look was requested, so aiming for the mix itself: cement 50%, rust 33.33%, coal 16.67%"
}

test "each table has its own kinds in the recipe's order, however their lines are mingled" {
  recipe = small_recipe("""
    sprinkle coal 9 block 3
    sprinkle coal 8 pebble 0.01
    chips rust 4 chunk 100
    sprinkle rust 5 flake 0.5
    chips coal 7 block 0.01
    fill 10
    thickness 6
    """)

  expect describe_pour(recipe, mix.measure(recipe), poured(recipe)) == """
    Slab: 42 x 42 x 6 mm, seed 1

    Chips  Size  Shape  Mixed  Placed  Unplaced
    rust   4 mm  chunk     36      36         0
    coal   7 mm  block      0       0         0

    Sprinkled  Size  Shape   Thrown  Placed  Unplaced
    coal       9 mm  block        4       0         4
    coal       8 mm  pebble       0       0         0
    rust       5 mm  flake       16      16         0

    4 chips couldn't be placed, which would have filled 16.5% of the slab.
    In a slab this small, the share of coal 7 mm is less than one chip.
    In a slab this small, the share of sprinkled coal 8 mm is less than one chip.

    """
}
