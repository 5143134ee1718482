// The report that the command prints.
import unicode { Align }
import ./look
import ./mix
import ./outcome { Outcome }
import ./picture_files { tile_name }
import ./pour { Pour }
import ./recipe { Depth, Kind, Millimeters, Recipe, mm }
import ./tile { Exposure }

pub fn describe(outcome: Outcome) -> Text {
  Outcome { recipe, pour, survey, .. } = outcome
  best = survey.best_depth()
  "{describe_pour(outcome)}\n{describe_exposures(recipe, survey.exposures)}\n"
    + "{describe_look(recipe)}\nRecommended depth: {mm(best)} mm, in {tile_name(best)}\n"
    + lines_of(describe_ground_away(recipe, pour, best))
}

fn describe_pour(outcome: Outcome) -> Text {
  Outcome { recipe, pour, tallies, .. } = outcome
  side = mm(Millimeters.units(pour.slab.bounds.high.x))
  var mixed: List<List<Text>> = [["Chips", "Size", "Shape", "Mixed", "Placed", "Unplaced"]]
  var sprinkled: List<List<Text>> = [["Sprinkled", "Size", "Shape", "Thrown", "Placed", "Unplaced"]]
  for index, kind in recipe.kinds {
    name = recipe.materials[kind.material].name
    tally = tallies[index]
    edit rows = if kind.is_sprinkled() { sprinkled } else { mixed }
    rows.push(
      [name, describe_size(kind), kind.shape.name]
        + [tally.measured, tally.placed, tally.unplaced].map(count => count.with_commas())
    )
  }

  var tables = table_of(mixed, labels: 3)
  if recipe.has_sprinkle() { tables.add("\n{table_of(sprinkled, labels: 3)}") }
  warnings = lines_of(describe_missing(outcome))
  "Slab: {side} x {side} x {mm(recipe.thickness)} mm, seed {recipe.seed}\n\n"
    + "{tables}\n{describe_unplaced(recipe, pour)}\n{warnings}"
}

// Returns a sentence for each kind that has a share but no chip in the slab.
pub fn describe_missing(outcome: Outcome) -> List<Text> {
  recipe = outcome.recipe
  too_few = mixed_first(outcome.missing_kinds(:none_measured)).map(kind => {
    "In a slab this small, the share of {describe_kind(recipe, kind)} is less than one chip."
  })

  unplaced = mixed_first(outcome.missing_kinds(:none_placed)).map(kind => {
    "No {describe_kind(recipe, kind)} {kind.shape.name} could be placed."
  })

  too_few + unplaced
}

fn mixed_first(kinds: [Kind]) -> List<Kind> {
  kinds.filter(kind => not kind.is_sprinkled()) + kinds.filter(kind => kind.is_sprinkled())
}

// Returns a sentence for each sprinkled kind that loses any chips at this depth.
pub fn describe_ground_away(recipe: Recipe, pour: Pour, depth: Depth) -> List<Text> {
  var sentences = List<Text>()
  for index, kind in recipe.kinds {
    if not kind.is_sprinkled() { continue }
    lost = pour.slab.chips.count(chip => chip.kind == index and chip.is_ground_away(depth.units))
    if lost == 0 { continue }
    counts = "{lost.with_commas()} of {pour.placed_of(index).with_commas()}"
    sentences.push("Ground away at {mm(depth)} mm: {counts} {describe_kind(recipe, kind)}.")
  }

  sentences
}

fn describe_kind(recipe: Recipe, kind: Kind) -> Text {
  prefix = if kind.is_sprinkled() { "sprinkled " } else { "" }
  "{prefix}{recipe.materials[kind.material].name} {describe_size(kind)}"
}

fn describe_size(kind: Kind) -> Text {
  if kind.smallest == kind.largest { return "{mm(kind.smallest)} mm" }
  "{mm(kind.smallest)}-{mm(kind.largest)} mm"
}

pub fn describe_unplaced(recipe: Recipe, pour: Pour) -> Text {
  if pour.unplaced.is_empty() { return "Every chip was placed." }
  count = pour.unplaced.size.with_commas()
  noun = if pour.unplaced.size == 1 { "chip" } else { "chips" }
  lost = 100.0 * pour.unplaced.sum(chip => chip.volume) / mix.slab_volume(recipe)
  "{count} {noun} couldn't be placed, which would have filled {lost.to_fixed(1)}% of the slab."
}

fn describe_exposures(recipe: Recipe, exposures: [Exposure]) -> Text {
  heading = ["Depth"] + recipe.materials.map(material => material.name)
  var shares: List<List<Text>> = [heading + ["Points off"]]
  var counts: List<List<Text>> = [heading + ["Total"]]
  for exposure in exposures {
    depth = "{mm(exposure.depth)} mm"
    off = look.points_off(exposure, look.wanted(recipe))
    shares.push([depth] + percentages(exposure).map(share => "{share}%") + ["{off}"])
    counts.push([depth] + (exposure.counts + [exposure.total]).map(count => count.with_commas()))
  }

  "Pixels in a tile of {mm(recipe.tile)} x {mm(recipe.tile)} mm\n{table_of(counts, labels: 0)}\n"
    + "Visible share\n{table_of(shares, labels: 0)}"
}

pub fn describe_look(recipe: Recipe) -> Text {
  shares = look.wanted(recipe).map(target => {
    "{recipe.materials[target.material].name} {target.share.text().without_trailing_zeros()}%"
  })

  source = if not recipe.look.is_empty() {
    "Requested look"
  } else if recipe.has_sprinkle() {
    "No look was requested, so aiming for the most stone"
  } else {
    "No look was requested, so aiming for the mix itself"
  }

  "{source}: {shares.join(", ")}"
}

pub type Tenths = Decimal(1)

// These are rounded so that they still add up to 100.
pub fn percentages(exposure: Exposure) -> List<Tenths> {
  claim result.size == exposure.counts.size and result.sum(share => share.units) == 1000

  // Each is less than a tenth of a point from its count's exact share.
  claim every material, count in exposure.counts {
    -exposure.total < result[material].units * exposure.total - 1000 * count < exposure.total
  }

  Tenths(100).split_by_weights(exposure.counts.map(count => Int(count)))
    else panic("a tile has pixels")
}

fn lines_of(sentences: [Text]) -> Text { sentences.map(sentence => "{sentence}\n").join("") }

// The first `labels` columns are words, and the rest are numbers.
fn table_of(rows: [List<Text>], labels: Size) -> Text {
  alignments =
    List.filled_by(rows[0].size, column => if column < labels { Align.left } else { Align.right })
  unicode.format_table(rows, alignments)
}
