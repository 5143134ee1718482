import ./helpers { at, diamond, poured, small_recipe }
import ./mix

// Its 20 pixels each way are 1 mm wide, and start 5 mm in from the slab's edges.
const twenty = Window { margin: 500, side: 20, pixels: 20 }

test "a pixel stands for the point in its middle" {
  expect twenty.point(0, 1.5) == at(550, 550, 150)
  expect twenty.point(21, 0) == at(650, 650, 0)
  expect twenty.point(19, 0) == at(2450, 550, 0) and twenty.point(399, 0) == at(2450, 2450, 0)
}

test "a chip appears, grows and shrinks as the grinding goes through it" {
  recipe = small_recipe("chips coal 5 chunk 1\nchips rust 5 chunk 1\nchips coal 2 flake 1")
  var slab = Slab(at(3000, 3000, 1000), 300)
  expect slab.place(diamond(at(1050, 1050, 400), 300, kind: 1))
  expect slab.place(diamond(at(1850, 1850, 200), 100, kind: 0))
  expect slab.place(diamond(at(1850, 850, 200), 100, kind: 2))

  // A diamond's section has 1, 5, 13 or 25 pixels. Both kinds of coal count as one color.
  for (depth, rust, coal) in [(0, 0, 0), (1, 1, 2), (2, 5, 10), (3, 13, 2), (4, 25, 0), (6, 5, 0)] {
    exposure = cut(slab, twenty, Depth(depth)).exposure(slab, recipe)
    expect exposure.counts == [400 - rust - coal, rust, coal] and exposure.total == 400
  }
}

test "a tile matches a search of every chip" {
  recipe = small_recipe("chips rust 4-7 shard 1\nchips coal 2-3 chunk 1\nfill 40")
  slab = poured(recipe).slab
  window = Window { margin: mix.margin(recipe), side: 20, pixels: 23 }
  for depth in recipe.depths {
    for pixel, shown in cut(slab, window, depth).shown {
      expect shown == slab.chips.find_where(chip => chip.contains(window.point(pixel, depth)))
    }
  }
}

test "the surface is cement, and the middle of the slab shows about what was mixed" {
  text = "chips rust 2-3 chunk 3\nchips coal 2-3 pebble 1\nfill 32"
  recipe = Recipe { ..small_recipe(text), tile: 80 }
  slab = poured(recipe).slab
  window = Window { margin: mix.margin(recipe), side: 80, pixels: 100 }
  expect cut(slab, window, 0).exposure(slab, recipe).counts[cement] > 9_990

  counts = cut(slab, window, 5).exposure(slab, recipe).counts
  expect 2_100 < counts[1] < 3_000 and 600 < counts[2] < 1_100
}
