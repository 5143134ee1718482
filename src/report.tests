import ./helpers { rows_of, small_recipe }

test "a chip that went missing in the pour would still show as mixed" {
  recipe = small_recipe("chips rust 4 chunk 1\nchips coal 9 block 1\nfill 20\nthickness 7")
  all = mix.measure(recipe)
  (large, small) = (all[0], all[all.size - 1])
  result = pour.pour([large, small, small], mix.far_corner(recipe), 1)

  rows = rows_of(describe_pour(recipe, [large, small, small, small], result))
  expect rows.has("rust 4 mm chunk 3 2 0") and rows.has("coal 9 mm block 1 0 1")
  expect rows.any(row => row.starts_with("1 chip couldn't be placed"))
}

test "the report says what it aims for when no look was requested" {
  expect describe_look(small_recipe("chips rust 4 chunk 2\nchips coal 2 flake 1"))
    == "No look was requested, so aiming for the mix itself: cement 50%, rust 33.33%, coal 16.67%"
}
