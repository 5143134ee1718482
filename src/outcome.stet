// What a run came to. The report and the sheet are both made from this.
import ./mix { LooseChip }
import ./pour { Pour }
import ./recipe { Kind, Recipe }
import ./survey { Survey }

pub type Outcome {
  pub readonly recipe: Recipe,
  pub readonly measured: List<LooseChip>,  // All that went to the pour, mixed or sprinkled.
  pub readonly pour: Pour,
  pub readonly survey: Survey,
  pub readonly tallies: List<Tally>,
}
  // Each of the recipe's kinds has its own tally, of these very chips.
  claim @tallies.size == @recipe.kinds.size
  claim every kind, tally in @tallies { tally == tally_of(kind, @measured, @pour) }

pub fn Outcome.new(
  take recipe: Recipe,
  take measured: List<LooseChip>,
  take pour: Pour,
  take survey: Survey,
) -> Outcome {
  tallies = List.filled_by(recipe.kinds.size, kind => tally_of(kind, measured, pour))
  Outcome { recipe, measured, pour, survey, tallies }
}

// What became of one kind's chips.
pub data Tally { measured: Size, placed: Size, unplaced: Size }

// What was measured out is counted apart from the pour, so that a chip which went missing would
// show.
fn tally_of(kind: Size, measured: [LooseChip], pour: Pour) -> Tally {
  claim result.measured == measured.count(chip => chip.kind == kind)
  claim result.placed == pour.slab.chips.count(chip => chip.kind == kind)
  claim result.unplaced == pour.unplaced.count(chip => chip.kind == kind)

  Tally {
    measured: measured.count(chip => chip.kind == kind),
    placed: pour.placed_of(kind),
    unplaced: pour.unplaced_of(kind),
  }
}

// Why a kind has no chip in the slab.
pub type Absence = none_measured | none_placed

fn Tally.absence(self) -> Absence? {
  if @placed > 0 { none } else if @measured == 0 { :none_measured } else { :none_placed }
}

// Returns the kinds that have a share, but are absent for this reason, in the recipe's order.
pub fn Outcome.missing_kinds(self, reason: Absence) -> List<Kind> {
  var missing = List<Kind>()
  for index, kind in @recipe.kinds {
    has_share = kind.is_sprinkled() or @recipe.fill > 0
    if has_share and @tallies[index].absence() == reason { missing.push(kind) }
  }

  missing
}
