// How long the pour looks for room for one chip before it gives that chip up. Effort is counted in
// drops, and each chip's allowance depends on how the one before it fared.
import ./geometry { rounded, units_per_mm }

const most_drops = 800
const fewest_drops = 25

// A chip that fits brings the allowance back to this many drops for each millimeter of its size.
// Fine chips get fewer, since there are so many of them, and each fills so little.
const drops_per_mm = 130

pub type Effort {
  allowance: Int,
  pub readonly drops_made: Int = 0,
  crowd_cost: Int = 0,  // The drops that were charged for slow nudges, on top of those made.
}

pub fn Effort.full() -> Effort { Effort { allowance: most_drops } }

// Returns the next chip's effort, once a chip of this volume has fitted. Each fit adds at least one
// drop, so they're all won back if chips keep fitting.
pub fn Effort.after_fit(self, volume: F64) -> Effort {
  size = max(rounded(volume.cbrt()), units_per_mm)
  Effort { allowance: min(max(@allowance + 1, drops_per_mm * size / units_per_mm), most_drops) }
}

// The next chip gets half as many drops, so that an overfull mix doesn't take all day.
pub fn Effort.after_giving_up(self) -> Effort {
  Effort { allowance: max(@allowance / 2, fewest_drops) }
}

pub fn Effort.count_drop(edit self) { @drops_made += 1 }

// A large chip can be near thousands of sprinkled ones, which makes a nudge slow. So a hundred
// neighbors are a crowd, and cost one drop. Ten thousand cost ten.
pub fn Effort.count_nudge(edit self, neighbor_count: Size) {
  @crowd_cost += neighbor_count.isqrt() / 10
}

pub fn Effort.has_met_crowd(self) -> Bool { @crowd_cost > 0 }
pub fn Effort.is_spent(self) -> Bool { @drops_made + @crowd_cost >= @allowance }
