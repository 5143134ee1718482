import ./geometry { rounded }
import ./helpers { at, diamond, outcome_of, poured, small_recipe, surveyed }
import ./mix
import ./pictures { Panel, numbers, read_panels, read_tags }
import ./shapes { Shape }
import ./tile { cut }

fn sheet_for(recipe: Recipe) -> Text { svg(outcome_of(recipe)) }

test "each depth has a panel, and only the recommended one is marked" {
  sheet = sheet_for(small_recipe("chips rust 3-5 chunk 1\nfill 25\ndepths 0 4 9.99\nlook rust 30"))
  panels = sheet.split_text("<g ").list()[1..].map(panel => "{panel}")
  expect panels.map(panel => panel.contains("Recommended")) == [false, true, false]
  expect panels[0].contains(">0 mm<") and panels[0].contains(">100.0%<")
  expect panels[1].contains(">4 mm<") and panels[1].count("<polygon") > 5
  expect sheet.contains("Grind this mix to 4 mm") and sheet.contains("Every chip was placed.")
}

test "each panel shows what its depth's tile does, pixel for pixel" {
  lines = "chips rust 4-6 {each(Shape.all).name} 2\nchips coal 3 chunk 1\nfill 25\ndepths 0.75 2 5"
  var recipe = small_recipe(lines)
  recipe.materials[cement].color = colors.rgb(0x20, 0x60, 0xc0)
  slab = poured(recipe).slab
  panels = read_panels(sheet_for(recipe))
  expect panels.size == 3

  for index, panel in panels {
    tile = cut(slab, window_of(recipe), recipe.depths[index])
    seen = panel.sample(recipe.pixels)
    for pixel, shown in tile.shown {
      expect seen[pixel].has(match shown {
        some(chip) => paint.chip_color(recipe, slab, chip)
        none => recipe.materials[cement].color
      })
    }

    // Few pixels get the benefit of the doubt.
    expect seen.count(choices => choices.size > 1) < seen.size / 50
  }
}

// Reads the line of a caption that starts with this name. Its bar and tick are measured on a scale
// that runs from 0 at the start of the bar to 100 at the floor's right edge.
fn Panel.line_for(self, name: Str) -> Text {
  label = @caption.first_where(tag => tag.text == name) else panic("it has no line")
  y = label.number("y")
  var parts =
    @caption.filter(tag => tag.name == "text" and tag.number("y") == y).map(tag => tag.text)
  marks =
    @caption.filter(tag => tag.name == "rect" and 0.0 < y - tag.number("y") < tag.number("height"))

  start = marks[0].number("x")
  scale = 100.0 / (@floor.number("width") - start)
  parts.push("{marks[0].get("fill")} to {(marks[0].number("width") * scale).to_fixed(1)}")
  for tick in marks[1..] {
    middle = tick.number("x") + tick.number("width") / 2.0
    parts.push("tick at {((middle - start) * scale).to_fixed(1)}")
  }

  parts.join(", ")
}

// At 2 and 4 mm, rust has 5 and 25 of the 100 pixels, and coal has 13 and 1.
fn panels_of_two_chips(lines: Str) -> List<Panel> {
  base = small_recipe("chips coal 4 block 1\nchips rust 4 block 3\ndepths 2 4\n{lines}")
  recipe = Recipe { ..base, tile: 10, pixels: 10 }
  var pour = poured(Recipe { ..recipe, fill: 0 })
  expect pour.slab.place(diamond(at(850, 850, 400), 300, kind: 1))
  expect pour.slab.place(diamond(at(1250, 1250, 200), 200, kind: 0))
  read_panels(svg(surveyed(recipe, mix.measure(recipe), pour)))
}

test "a caption has its own depth's shares as numbers and bars, and the look as ticks" {
  panels = panels_of_two_chips("look coal 10\nlook cement 70")
  expect ["cement", "rust", "coal"].map(name => panels[0].line_for(name)) == [
    "cement, 82.0%, #ffffff to 82.0, tick at 70.0",
    "rust, 5.0%, #b5482f to 5.0",
    "coal, 13.0%, #222222 to 13.0, tick at 10.0",
  ]

  expect ["cement", "rust", "coal"].map(name => panels[1].line_for(name)) == [
    "cement, 74.0%, #ffffff to 74.0, tick at 70.0",
    "rust, 25.0%, #b5482f to 25.0",
    "coal, 1.0%, #222222 to 1.0, tick at 10.0",
  ]

  expect panels[0].caption.any(tag => tag.text == "15.00 points off")
  expect panels[1].caption.any(tag => tag.text == "13.00 points off")
}

test "with no look, the ticks are at each material's share of the mix" {
  panel = panels_of_two_chips("fill 40")[1]
  for (name, share) in [("cement", 60), ("rust", 30), ("coal", 10)] {
    expect panel.line_for(name).ends_with("tick at {share}.0")
  }
}

test "no panel hides another or runs off the sheet, however many depths and colors there are" {
  depths = List.filled_by(each(1, 2, 4, 5, 7), depth => "{depth}")
  more_colors = List.filled_by(each(0, 9), number => "color stone{number} red")
  sheet = sheet_for(
    small_recipe(
      "chips rust 4 block 1\nfill 0\ndepths {depths.join(" ")}\n{more_colors.join("\n")}"
    )
  )

  page = numbers(read_tags(sheet)[0].get("viewBox"))
  areas = read_panels(sheet).map(panel => panel.area())
  expect areas.size == depths.size
  for index, area in areas {
    expect flat_area(page[0], page[1], page[2], page[3]).encloses(area)
    expect not areas[..index].any(earlier => earlier.meets(area))
  }
}

// The part of the sheet that a panel covers, down to the last line of its caption.
fn Panel.area(self) -> Bounds {
  corner = numbers(@group.get("transform").trim_prefix("translate(").trim_suffix(")"))
  var height = @floor.number("height")
  for tag in @caption { height = max(height, tag.number("y") + tag.number("height")) }
  flat_area(corner[0], corner[1], @floor.number("width"), height)
}

fn flat_area(x: F64, y: F64, width: F64, height: F64) -> Bounds {
  Bounds {
    low: at(rounded(x), rounded(y), 0),
    high: at(rounded(x + width), rounded(y + height), 0),
  }
}

// Expects that this name, its share and its bar keep clear of each other, and inside their panel.
fn check_line_is_legible(name: Str) {
  recipe = small_recipe("color {name} red\nchips rust 4 block 1\nfill 0\ndepths 1")
  panel = read_panels(sheet_for(recipe))[0]
  start = panel.caption.find_where(tag => tag.text == name) else panic("it has no line")
  [label, _, share, _, bar, ..] = panel.caption[start..] else panic("its line is cut short")

  // No letter is wider than the font's size, and "100.0%" takes 48 pixels.
  is_fitted = label.attributes.has("textLength")
  width = if is_fitted { label.number("textLength") } else { 14.0 * F64(name.char_count()) }
  expect label.number("x") + width < share.number("x") - 48.0
  expect share.number("x") < bar.number("x") <= panel.floor.number("width") - 100.0
  expect panel.line_for("cement") == "cement, 100.0%, #ffffff to 100.0, tick at 100.0"
}

test "a long name isn't printed over its share" { check_line_is_legible("bianco-carrara-venato") }

test "no name hides its share, whatever its length or script" {
  check_line_is_legible(each("i", "W", "é", "石").repeat(each(1..=60)))
}

test "the sheet owns up to chips that are missing from it" {
  expect sheet_for(small_recipe("chips rust 9 block 1\nthickness 4")).contains("be placed, which")
}

// Returns the lines under the one on unplaced chips. Expects that they and the panels keep clear
// of each other, and inside the sheet.
fn read_warnings(sheet: Str) -> List<Text> {
  tags = read_tags(sheet)
  view = numbers(tags[0].get("viewBox"))
  page = flat_area(view[0], view[1], view[2], view[3])
  heading_end = tags.find_where(tag => tag.name == "g") else panic("it has no panels")
  heading = tags[..heading_end].filter(tag => tag.name == "text")
  expect heading[2].text.contains("placed")

  // Letters reach at most 14 pixels above their baseline, and 4 below it.
  var bottom = heading[2].number("y") + 4.0
  for line in heading[3..] {
    (top, width) = (line.number("y") - 14.0, line.number("textLength"))
    expect top > bottom and page.encloses(flat_area(line.number("x"), top, width, 18.0))
    expect width >= 6.0 * F64(unicode.grapheme_count(line.text))  // It's wide enough to read.
    bottom = top + 18.0
  }

  // The recommended panel's frame stands 9 pixels outside it.
  for panel in read_panels(sheet) {
    expect F64(panel.area().low.y - 9) > bottom and page.encloses(panel.area())
  }

  heading[3..].map(line => line.text)
}

test "the sheet has the report's sentences on missing kinds, in order, however many there are" {
  count = each(0, 1, 2, 60)
  width = each(8, 20)
  traces = List.filled_by(count, index => "chips coal {90 - index} block 0.01")
  recipe = small_recipe("""
    chips rust {width} block 100
    {traces.join("\n")}
    fill 20
    thickness 12
    depths {each("1", "1 2 3 4 5")}
    """)

  outcome = outcome_of(recipe)
  printed = report.describe(outcome)
  too_few = printed.lines().filter(line => line.ends_with("less than one chip."))
  unplaced = printed.lines().filter(line => line.ends_with("could be placed."))
  expect too_few.size == count and unplaced.size == Int(width == 20)
  expect read_warnings(svg(outcome)).join("\n") == (too_few + unplaced).join("\n")
}

test "no sentence is cut off or hides anything, whatever its name's length or script" {
  name = each("W", "e\u{301}", "石", "\u{1100}").repeat(each(1, 37, 80, 81, 140, 141, 1500))
  kinds = "color {name} red\nchips {name} 40 chunk 1\nchips rust 30 block 1\nfill 0.01"
  lines = read_warnings(sheet_for(small_recipe("{kinds}\ndepths {each("1", "1 2 3 4 5")}")))
  sentences = "In a slab this small, the share of {name} 40 mm is less than one chip."
    + "In a slab this small, the share of rust 30 mm is less than one chip."
  expect lines.join("").replace(" ", "") == sentences.replace(" ", "")
  expect not lines.any(line => line.starts_with("\u{301}"))
}

test "sentences on chips that are ground away follow those on missing kinds, as legibly" {
  name = each("jade", "W".repeat(300), "石".repeat(90))
  count = each(1, 30)
  recipe = small_recipe("""
    color {name} green
    {"sprinkle {name} 2-3 flake 0.02\n".repeat(count)}
    sprinkle coal 12 block 0.01
    chips rust 12 block 1
    fill 0.01
    depths 0 3 5
    look cement 100
    """)

  outcome = outcome_of(recipe)
  printed = report.describe(outcome)
  missing = printed.lines().filter(line => line.ends_with("less than one chip."))
  lost = printed.lines().filter(line => line.starts_with("Ground away at 3 mm"))
  expect missing.size == 2 and lost.size == count

  lines = read_warnings(svg(outcome))
  expect lines.join("").replace(" ", "") == (missing + lost).join("").replace(" ", "")
}

test "the sheet names blocks that are all too thick for the slab" {
  recipe = small_recipe("chips rust 25 block 1\nfill 8\nthickness 12\ndepths 3")
  expect read_warnings(sheet_for(Recipe { ..recipe, tile: 200 }))
    == ["No rust 25 mm block could be placed."]
}

// A kind that may be too thick for its slab, or have less than one chip's share.
type Width = Int where 4 <= it <= 12
data TrialKind { width: Width, shape: Shape, is_sprinkled: Bool, is_trace: Bool }

test "the report and the sheet name just the kinds that have a share but no chip in the slab" (
  kinds: [TrialKind; 5],
  seed: Int,
) {
  var lines = "chips rust 5 chunk 1\nthickness 6\nfill {each(0, 30)}\ndepths 3\nseed {seed}\n"
  for index, kind in kinds {
    // The later names are too long for one line.
    name = "stone{index}".repeat(1 + 10 * index)
    word = if kind.is_sprinkled { "sprinkle" } else { "chips" }
    amount = if kind.is_trace { "0.01" } else { "2" }
    lines.add("color {name} red\n{word} {name} {kind.width} {kind.shape.name} {amount}\n")
  }

  recipe = small_recipe(lines)
  outcome = outcome_of(recipe)
  pour = outcome.pour
  var too_few = List<Text>(), unplaced = List<Text>()
  for (is_sprinkled, prefix) in [(false, ""), (true, "sprinkled ")] {
    if recipe.fill == 0 and not is_sprinkled { continue }
    for index, kind in recipe.kinds {
      if kind.is_sprinkled() != is_sprinkled or pour.placed_of(index) > 0 { continue }
      name = "{prefix}{recipe.materials[kind.material].name} {mm(kind.largest)} mm"
      if pour.unplaced_of(index) == 0 {
        too_few.push("In a slab this small, the share of {name} is less than one chip.")
      } else {
        unplaced.push("No {name} {kind.shape.name} could be placed.")
      }
    }
  }

  printed = report.describe(outcome)
  paragraph = [report.describe_unplaced(recipe, pour)] + too_few + unplaced
  expect printed.contains("\n\n{paragraph.join("\n")}\n\n")

  sentences = too_few + unplaced + report.describe_ground_away(recipe, pour, 3)
  expect read_warnings(svg(outcome)).join("").replace(" ", "")
    == sentences.join("").replace(" ", "")
}

test "no kind is missing from a mix that's meant to have no chips" {
  expect read_warnings(sheet_for(small_recipe("chips rust 4 block 1\nfill 0"))).is_empty()
}

test "a name can't add markup" {
  expect sheet_for(small_recipe("color <b>&c red\nchips <b>&c 40 chunk 1\nfill 0.01"))
    .contains("the share of &lt;b&gt;&amp;c 40 mm")
  expect sheet_for(small_recipe("color <b>&c red\nchips rust 5 chunk 1"))
    .contains(">&lt;b&gt;&amp;c<")
}

expect hex(colors.rgb(0, 0x0a, 0xff)) == "#000aff"
