import ./helpers { at, diamond, is_shade_of, poured, read_color, small_recipe }
import ./pictures { read_ppm }
import ./survey { window_of }
import ./tile { Window, cut }

test "a picture has each chip where it lies, and isn't turned or mirrored" {
  recipe = small_recipe("color jade #30a070\nchips jade 2 chunk 1\nchips rust 4 chunk 1")
  var slab = Slab(at(1800, 1800, 1000), 300)
  expect slab.place(diamond(at(1050, 650, 300), 200, kind: 1))
  expect slab.place(diamond(at(650, 1050, 400), 200, kind: 0))

  picture = ppm(cut(slab, Window { margin: 500, side: 8, pixels: 8 }, 3), slab, recipe)
  legend = [("#ffffff", "."), ("#b5482f", "R"), ("#30a070", "J")]
  letters: List<Text> = read_ppm(picture, 8).map(color => {
    match legend.first_where(((hex, _)) => is_shade_of(color, read_color(hex), 15)) {
      some((_, letter)) => "{letter}"
      none => "?"
    }
  })

  expect letters.chunks(8).map(row => row.join("")).join("\n") == """
    ....RRR.
    ...RRRRR
    ....RRR.
    .....R..
    .J......
    JJJ.....
    .J......
    ........
    """
}

test "each pixel has its chip's own shade or the cement's, at every depth" {
  var recipe =
    small_recipe("color jade #00ff70\nchips jade 2-3 chunk 1\nchips rust 4 flake 1\nfill 30")
  recipe.materials[cement].color = read_color(each("#2060c0", "black", "white"))
  slab = poured(recipe).slab
  for depth in recipe.depths {
    tile = cut(slab, window_of(recipe), depth)
    for pixel, color in read_ppm(ppm(tile, slab, recipe), 40) {
      expect match tile.shown[pixel] {
        some(index) => is_shade_of(color, chip_color(recipe, slab, index), 2)
        none => is_shade_of(color, recipe.materials[cement].color, 5)
      }
    }
  }
}
