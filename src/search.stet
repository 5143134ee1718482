// Looks for room in the slab. A chip is dropped at a random spot and nudged out of its neighbors,
// and dropped again if it gets wedged. This only proposes a place, which `Slab.place` then checks.
import random { Rng }
import ./chip { Chip }
import ./effort { Effort }
import ./geometry { Bounds, Point, rounded }
import ./mix { LooseChip }
import ./slab { Slab }

const most_nudges = 24

// A chip's strain is the sum of the squares of its overlaps. A nudge that leaves more than this
// fraction of it is mostly pushing the chip back and forth, so the chip is taken to be wedged.
const wedged_strain_ratio = 0.95

// Going a little too far finds more room than stopping at the neighbors' faces.
const overshoot = 1.3

// A ring is a square around the slab's middle, given as the fraction of the slab that it encloses.
// Each chip is first dropped on the ring that's this far on from the last one's. The golden ratio
// spreads them evenly, so that the tile gets nearly its share of the chips with any seed.
const ring_step = 0.6180339887

// What the search carries from one chip to the next.
pub type Search {
  rng: Rng,
  ring: F64,  // The latest chip's own ring.

  // The position in the slab's chips where the sprinkle ends, once the mix is going in under one.
  sprinkle_end: Size?,
}

pub fn Search.new(seed: Int) -> Search {
  var rng = random.stream(seed, 0)
  ring = rng.float()
  Search { rng, ring, sprinkle_end: none }
}

// Tells the search that the chips so far, if any were placed, are the whole sprinkle.
pub fn Search.start_mix(edit self, slab: Slab) {
  @sprinkle_end = if slab.chips.is_empty() { none } else { slab.chips.size }
}

// Returns a place for the chip's center, or none if it's too large or its effort runs out.
pub fn Search.find_room(edit self, slab: Slab, loose: LooseChip, edit effort: Effort) -> Point? {
  claim if loose.is_sprinkled and result is some(center) {
    center.z + loose.stone.bounds.low.z == slab.bounds.low.z
  }

  @ring += ring_step
  if @ring >= 1.0 { @ring -= 1.0 }

  var allowed = try slab.bounds.room_for(loose.stone.bounds)
  if loose.is_sprinkled { allowed.high.z = allowed.low.z }
  Bounds { low, high } = loose.stone.bounds
  half_width = (high.x - low.x + high.y - low.y) / 4

  while not effort.is_spent() {
    // A chip finds room less often against a side, so later drops reach out to where it would just
    // touch the slab. It leaves its own ring after the second drop, or the first if that met a
    // crowd.
    (x, y) = match effort.drops_made {
      0 => spot_on(@ring, slab, 0, edit @rng)
      1 if not effort.has_met_crowd() => spot_on(@ring, slab, half_width, edit @rng)
      else => spot_on(@rng.float(), slab, half_width, edit @rng)
    }

    effort.count_drop()

    // A chip that would cross a side is slid in against it. If the sides turned chips away, they'd
    // crowd into the tile, which would then show more of them than a wide floor does.
    var start = allowed.nearest(x, y, @rng.between(allowed.low.z, allowed.high.z))
    if slab.chip_at(start) is not none { continue }

    // Most drops get wedged in the mix, and it's quicker to find that out without the sprinkle.
    if @sprinkle_end is some(first_mixed) {
      start = nudge(slab, loose, start, allowed, first_mixed, edit effort) else continue
    }

    if nudge(slab, loose, start, allowed, 0, edit effort) is some(center) { return center }
  }

  none
}

// Returns the x and y of a random spot on a ring, as if the slab were `beyond` wider on each side.
fn spot_on(ring: F64, slab: Slab, beyond: Int, edit rng: Rng) -> (Int, Int) {
  edge = if rng.chance(0.5) { ring.sqrt() } else { -ring.sqrt() }
  along = edge * (2.0 * rng.float() - 1.0)
  (across, down) = if rng.chance(0.5) { (edge, along) } else { (along, edge) }
  (x, y) = (slab.bounds.high.x / 2, slab.bounds.high.y / 2)
  (x + rounded(across * F64(x + beyond)), y + rounded(down * F64(y + beyond)))
}

// Lets the neighbors push the chip until it's clear of them all. Returns none if it gets wedged.
// The slab's chips before `first` are ignored.
fn nudge(
  slab: Slab,
  loose: LooseChip,
  start: Point,
  allowed: Bounds,
  first: Size,
  edit effort: Effort,
) -> Point? {
  claim if allowed.contains(start) and result is some(center) { allowed.contains(center) }

  var chip = Chip(loose.kind, loose.stone, start), last_strain = F64.infinity()
  for _ in 0..most_nudges {
    // The order of the pushes decides where the chip ends up. It follows the slab's cells, whose
    // size depends on the mix, and the mix mustn't move a sprinkled chip.
    var neighbors = slab.chips_near(chip.bounds, first)
    if loose.is_sprinkled { neighbors.sort() }
    effort.count_nudge(neighbors.size)

    // Moving at each push finds room in far fewer drops than moving once by their sum.
    var strain = 0.0
    for index in neighbors {
      escape = chip.escape_from(slab.chips[index]) else continue
      strain += escape.length_squared()
      if strain > wedged_strain_ratio * last_strain { return none }

      push = escape * overshoot
      center = allowed.nearest(
        chip.center.x + rounded(push.x),
        chip.center.y + rounded(push.y),
        chip.center.z + rounded(push.z),
      )

      chip = Chip(loose.kind, loose.stone, center)
    }

    if strain == 0.0 { return chip.center }
    last_strain = strain
  }

  none
}
