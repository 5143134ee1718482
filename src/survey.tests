import ./helpers { at, diamond, poured, small_recipe }
import ./recipe { Target }

// At depths of 1 to 6 mm, rust has 1, 5, 13, 25, 13 and 5 of the 400 pixels, and coal 1, 5, 1 and
// then none.
fn recommended_depth(lines: Str) -> Text {
  base = small_recipe("chips coal 4 block 1\nchips rust 4 block 3\ndepths 6 5 4 3 2 1\n{lines}")
  recipe = Recipe { ..base, pixels: 20 }
  var slab = Slab(mix.far_corner(recipe), 300)
  expect slab.place(diamond(at(1050, 1050, 400), 300, kind: 1))
  expect slab.place(diamond(at(1850, 1850, 200), 100, kind: 0))
  found = survey(recipe, slab, _ => {})
  exposure = found.exposures[found.recommended]
  "{exposure.depth} off by {look.points_off(exposure, wanted(recipe))}"
}

test "the nearest depth wins, whether it shows too much or too little" {
  expect recommended_depth("look rust 6.25") == "4.00 off by 0.00"
  expect recommended_depth("look rust 90") == "4.00 off by 83.75"
  expect recommended_depth("look rust 0") == "1.00 off by 0.25"
  expect recommended_depth("look cement 97.5") == "2.00 off by 0.00"
}

test "a tie goes to the least grinding" {
  expect recommended_depth("look rust 3.25") == "3.00 off by 0.00"
  expect recommended_depth("look rust 4.75") == "3.00 off by 1.50"
  expect recommended_depth("look rust 4.76") == "4.00 off by 1.49"
}

test "every color of the look counts" {
  expect recommended_depth("look rust 3.25\nlook coal 0") == "5.00 off by 0.00"
  expect recommended_depth("look rust 1.25\nlook coal 0.5") == "6.00 off by 0.50"
}

test "with no look, the floor should show what was mixed" {
  expect wanted(
    small_recipe("fill 40\nchips coal 4 block 1\nchips rust 4 block 2\nchips coal 2 flake 1")
  )
    == [
      Target { material: 0, share: 60 },
      Target { material: 1, share: 20 },
      Target { material: 2, share: 20 },
    ]
  expect recommended_depth("fill 3") == "2.00 off by 2.00"
}

test "a sprinkled floor should show the most stone, unless it has a look" {
  expect recommended_depth("fill 3\nsprinkle coal 4 flake 0.01") == "4.00 off by 93.75"
  expect recommended_depth("look rust 0\nsprinkle coal 4 flake 0.01") == "1.00 off by 0.25"
}

test "the tiles that are kept are those that are counted, and no others" {
  recipe = small_recipe("chips rust 4-6 chunk 2\nchips coal 3 flake 1\nfill 25\ndepths 4 1 2.5 1")
  slab = poured(recipe).slab
  var kept = List<Tile>()
  found = survey(recipe, slab, tile => kept.push(tile))
  expect kept.map(tile => "{tile.depth}") == ["1.00", "2.50", "4.00"]
  expect kept.map(tile => tile.exposure(slab, recipe)) == found.exposures
}

test "10 kg of large chunks all fit on a 19 mm floor, and show at least 25% at 2 mm" (seed: Int) {
  lines = "chips rust 16-25 chunk 1\nsprinkle rust 16-25 chunk 10\nfill 0\nthickness 19\ndepths 2"
  recipe = Recipe { ..small_recipe(lines), tile: 200, pixels: 100, seed }
  result = poured(recipe)
  expect result.unplaced.is_empty()
  expect survey(recipe, result.slab, _ => {}).exposures[0].counts[1] >= 2500
}
