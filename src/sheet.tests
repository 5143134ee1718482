import ./helpers { poured, small_recipe }
import ./survey { survey }

fn sheet_for(recipe: Recipe) -> Text {
  pour = poured(recipe)
  svg(recipe, pour, survey(recipe, pour.slab, _ => {}))
}

test "each depth has a panel, and only the recommended one is marked" {
  sheet = sheet_for(small_recipe("chips rust 3-5 chunk 1\nfill 25\ndepths 0 4 9.99\nlook rust 30"))
  panels = sheet.split_text("<g ").list()[1..].map(panel => "{panel}")
  expect panels.map(panel => panel.contains("Recommended")) == [false, true, false]
  expect panels[0].contains(">0 mm<") and panels[0].contains(">100.0%<")
  expect panels[1].contains(">4 mm<") and panels[1].count("<polygon") > 5
  expect sheet.contains("Grind this mix to 4 mm") and sheet.contains("Every chip was placed.")
}

test "the sheet owns up to chips that are missing from it" {
  expect sheet_for(small_recipe("chips rust 9 block 1\nthickness 4")).contains("be placed, which")
}

test "a name can't add markup" {
  expect sheet_for(small_recipe("color <b>&c red\nchips rust 5 chunk 1"))
    .contains(">&lt;b&gt;&amp;c<")
}

expect hex(colors.rgb(0, 0x0a, 0xff)) == "#000aff"
