import ./helpers { poured, small_recipe }
import ./pictures { read_panels }
import ./shapes { Shape }
import ./survey { survey }
import ./tile { cut }

fn sheet_for(recipe: Recipe) -> Text {
  pour = poured(recipe)
  svg(recipe, pour, survey(recipe, pour.slab, _ => {}))
}

test "each depth has a panel, and only the recommended one is marked" {
  sheet = sheet_for(small_recipe("chips rust 3-5 chunk 1\nfill 25\ndepths 0 4 9.99\nlook rust 30"))
  panels = sheet.split_text("<g ").list()[1..].map(panel => "{panel}")
  expect panels.map(panel => panel.contains("Recommended")) == [false, true, false]
  expect panels[0].contains(">0 mm<") and panels[0].contains(">100.0%<")
  expect panels[1].contains(">4 mm<") and panels[1].count("<polygon") > 5
  expect sheet.contains("Grind this mix to 4 mm") and sheet.contains("Every chip was placed.")
}

test "each panel shows what its depth's tile does, pixel for pixel" {
  lines = "chips rust 4-6 {each(Shape.all).name} 2\nchips coal 3 chunk 1\nfill 25\ndepths 0.75 2 5"
  var recipe = small_recipe(lines)
  recipe.materials[cement].color = colors.rgb(0x20, 0x60, 0xc0)
  slab = poured(recipe).slab
  panels = read_panels(sheet_for(recipe))
  expect panels.size == 3

  for index, panel in panels {
    tile = cut(slab, window_of(recipe), recipe.depths[index])
    seen = panel.sample(recipe.pixels)
    for pixel, shown in tile.shown {
      expect seen[pixel].has(match shown {
        some(chip) => paint.chip_color(recipe, slab, chip)
        none => recipe.materials[cement].color
      })
    }

    // Few pixels get the benefit of the doubt.
    expect seen.count(choices => choices.size > 1) < seen.size / 50
  }
}

test "the sheet owns up to chips that are missing from it" {
  expect sheet_for(small_recipe("chips rust 9 block 1\nthickness 4")).contains("be placed, which")
}

test "a name can't add markup" {
  expect sheet_for(small_recipe("color <b>&c red\nchips rust 5 chunk 1"))
    .contains(">&lt;b&gt;&amp;c<")
}

expect hex(colors.rgb(0, 0x0a, 0xff)) == "#000aff"
