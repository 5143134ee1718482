// Draws every depth side by side, as one SVG picture to show a client.
import colors { Color }
import markup
import unicode
import unicode/wrapping
import ./geometry { Bounds, Point }
import ./look
import ./outcome { Outcome }
import ./outline { outline }
import ./paint
import ./recipe { Depth, Recipe, cement, mm }
import ./report
import ./slab { Slab }
import ./survey { window_of }
import ./tile { Exposure }

// The layout, in the picture's own pixels.
const tile_side = 400
const gap = 40
const heading_height = 130
const caption_height = 76
const line_height = 21
const font_size = 14
const least_name_width = 105
const most_name_width = 235
const share_width = 65
const unplaced_baseline = 102
const warning_letter_width = 6

pub fn svg(outcome: Outcome) -> Text {
  Outcome { recipe, pour, survey, .. } = outcome
  count = survey.exposures.size
  columns = if count <= 4 { 2 } else { 3 }
  panel_height = tile_side + caption_height + line_height * recipe.materials.size + gap / 2
  width = gap + columns * (tile_side + gap)
  best = survey.best_depth()
  sentences = report.describe_missing(outcome) + report.describe_ground_away(recipe, pour, best)
  warnings = draw_warnings(sentences, width - 2 * gap)
  panels_top = heading_height + warnings.size * line_height
  height = panels_top + count.ceil_div(columns) * panel_height + gap / 2

  var panels = List<Html>()
  for index, exposure in survey.exposures {
    x = gap + index % columns * (tile_side + gap)
    y = panels_top + index / columns * panel_height
    floor = draw_floor(recipe, pour.slab, exposure.depth)
    caption = draw_caption(recipe, exposure, index == survey.recommended)
    panels.push("<g transform=\"translate({x} {y})\">\n{floor}{caption}</g>\n")
  }

  side = mm(recipe.tile)
  picture: Html = """
    <svg xmlns="http://www.w3.org/2000/svg" width="{width}" height="{height}" viewBox="0 0 {width} {height}" font-family="Helvetica, Arial, sans-serif" font-size="{font_size}" fill="#2e2b28">
    <rect width="{width}" height="{height}" fill="#ffffff"/>
    <text x="{gap}" y="56" font-size="28">Grind this mix to {mm(best)} mm</text>
    <text x="{gap}" y="82" fill="#6b655e">Each tile is the same {side} × {side} mm of one slab, ground to a different depth. Green ticks mark the shares to aim for.</text>
    <text x="{gap}" y="{unplaced_baseline}" fill="#6b655e">{report.describe_unplaced(recipe, pour)}</text>
    {warnings}{panels}</svg>

    """

  picture.text()
}

// Returns each line of the sentences, which go under the one on unplaced chips. A line is told how
// wide to be, so that it stays within `room` in any font.
fn draw_warnings(sentences: [Text], room: Int) -> List<Html> {
  var lines = List<Html>()
  for index, line in sentences.flat_map(sentence => wrap(sentence, room)) {
    y = unplaced_baseline + (index + 1) * line_height
    width = min(warning_width(line), room)
    lines.push(
      "<text x=\"{gap}\" y=\"{y}\" textLength=\"{width}\" lengthAdjust=\"spacingAndGlyphs\" fill=\"#6b655e\">{line}</text>\n"
    )
  }

  lines
}

// Breaks a sentence at its spaces, and inside a name that's longer than a line. Only a single
// character can be left wider than `room`.
fn wrap(sentence: Str, room: Int) -> List<Text> {
  var lines = List<Text>()
  for words in wrapping.at_spaces(sentence, F64(room), text => F64(warning_width(text))) {
    var line = "", used = 0
    for letter in unicode.graphemes(words) {
      if used > 0 and used + warning_width(letter) > room {
        lines.push(line)
        (line, used) = ("", 0)
      }

      line.add(letter)
      used += warning_width(letter)
    }

    lines.push(line)
  }

  lines
}

fn warning_width(text: Str) -> Int { unicode.display_width(text) * warning_letter_width }

// The inner picture uses the slab's own coordinates, and hides what's outside the tile.
fn draw_floor(recipe: Recipe, slab: Slab, depth: Depth) -> Html {
  (start, side, z) = (window_of(recipe).margin, recipe.tile.units, depth.units)
  seen = Bounds {
    low: Point { x: start, y: start, z },
    high: Point { x: start + side, y: start + side, z },
  }

  var chips = List<Html>()
  for index, chip in slab.chips {
    if not chip.bounds.meets(seen) { continue }
    corners = outline(chip, z)
    if corners.is_empty() { continue }
    points = corners.map(((x, y)) => "{x},{y}").join(" ")
    chips.push(
      "<polygon points=\"{points}\" fill=\"{hex(paint.chip_color(recipe, slab, index))}\"/>\n"
    )
  }

  """
    <svg width="{tile_side}" height="{tile_side}" viewBox="{start} {start} {side} {side}">
    <rect x="{start}" y="{start}" width="{side}" height="{side}" fill="{hex(recipe.materials[cement].color)}"/>
    {chips}</svg>
    <rect width="{tile_side}" height="{tile_side}" fill="none" stroke="#cfcac2"/>

    """
}

fn draw_caption(recipe: Recipe, exposure: Exposure, is_recommended: Bool) -> Html {
  off = look.points_off(exposure, look.wanted(recipe))
  mark: Html = if is_recommended {
    """
      <rect x="-7" y="-7" width="{tile_side + 14}" height="{tile_side + 14}" fill="none" stroke="#1f6f54" stroke-width="4"/>
      <text x="{tile_side / 2}" y="{tile_side + 33}" text-anchor="middle" font-weight="bold" fill="#1f6f54">Recommended</text>
      """
  } else {
    ""
  }

  """
    <text y="{tile_side + 33}" font-size="20" font-weight="bold">{mm(exposure.depth)} mm</text>
    <text x="{tile_side}" y="{tile_side + 33}" text-anchor="end" fill="#6b655e">{off.text()} points off</text>
    {mark}{draw_shares(recipe, exposure)}
    """
}

// Each material has a bar as long as its share, and a tick where the look wants that bar to end.
fn draw_shares(recipe: Recipe, exposure: Exposure) -> List<Html> {
  widest = recipe.materials.filter_map(material => fitted_width(material.name)).max() else 0
  bar_start = max(widest, least_name_width) + share_width
  bar_length = F64(tile_side - bar_start)

  var rows = List<Html>()
  for index, share in report.percentages(exposure) {
    material = recipe.materials[index]
    y = tile_side + caption_height - 14 + index * line_height
    length = bar_length * F64(exposure.counts[index]) / F64(exposure.total)
    rows.push("""
      {draw_name(material.name, y)}
      <text x="{bar_start - 10}" y="{y}" text-anchor="end">{share.text()}%</text>
      <rect x="{bar_start}" y="{y - 12}" width="{length.to_fixed(1)}" height="14" fill="{hex(material.color)}" stroke="#a9a39a" stroke-width="0.5"/>

      """)

    target = look.wanted(recipe).first_where(each => each.material == index) else continue
    tick = F64(bar_start) + bar_length * F64(target.share.units) / 10_000.0
    rows.push(
      "<rect x=\"{(tick - 1.0).to_fixed(1)}\" y=\"{y - 15}\" width=\"2\" height=\"20\" fill=\"#1f6f54\"/>\n"
    )
  }

  rows
}

fn draw_name(name: Str, y: Int) -> Html {
  width = fitted_width(name) else return "<text y=\"{y}\">{name}</text>"
  "<text y=\"{y}\" textLength=\"{width}\" lengthAdjust=\"spacingAndGlyphs\">{name}</text>"
}

// The viewer's font isn't known, so a name is told how wide to be. This returns none if it's short
// enough to fit in any font.
fn fitted_width(name: Str) -> Int? {
  letters = unicode.display_width(name)
  if letters * font_size <= least_name_width { return none }
  min(letters * font_size / 2, most_name_width)
}

fn hex(color: Color) -> Text { "#{Int(color.rgba >> 8).hex(6)}" }
