// Packs a mix's chips into a slab. Each is dropped at a random spot and nudged out of its
// neighbors. Sprinkled chips stay at the surface, and should come first. So should large ones, so
// that the small ones fill the gaps.
import random { Rng }
import ./chip { Chip }
import ./effort { Effort }
import ./geometry { Bounds, Point, origin, rounded }
import ./mix { LooseChip }
import ./slab { Slab }

const most_nudges = 24

// Going a little too far finds more room than stopping at the neighbors' faces.
const overshoot = 1.3

// A ring is a square around the slab's middle, given as the fraction of the slab that it encloses.
// Each chip is first dropped on the ring that's this far on from the last one's. The golden ratio
// spreads them evenly, so that the tile gets nearly its share of the chips with any seed.
const ring_step = 0.6180339887

pub data Pour { slab: Slab, unplaced: List<LooseChip> }

pub fn pour(chips: [LooseChip], far_corner: Point, seed: Int) -> Pour {
  // Each chip is either in the slab or left over, and keeps its kind.
  claim every kind: Size {
    result.placed_of(kind) + result.unplaced_of(kind) == chips.count(chip => chip.kind == kind)
  }

  // They're the very stones that were measured out. None is swapped for one that fits more easily.
  claim is_permutation(
    result.slab.chips.map(chip => (chip.kind, chip.stone))
      + result.unplaced.map(chip => (chip.kind, chip.stone)),
    chips.map(chip => (chip.kind, chip.stone)),
  )

  claim result.slab.bounds == Bounds { low: origin, high: far_corner }

  // Only a kind that's mixed has chips that start below the surface.
  claim every chip in result.slab.chips {
    chip.bounds.low.z == 0
      or any loose in chips { loose.kind == chip.kind and not loose.is_sprinkled }
  }

  var slab = Slab(far_corner, cell_size(far_corner, chips.size)), unplaced = List<LooseChip>()
  var rng = random.stream(seed, 0), effort = Effort.full(), first_mixed: Size = 0
  var ring = rng.float()
  for index, loose in chips {
    // A crowded surface says nothing about the room under it.
    if index > 0 and chips[index - 1].is_sprinkled and not loose.is_sprinkled {
      effort = Effort.full()
      first_mixed = slab.chips.size
    }

    ring += ring_step
    if ring >= 1.0 { ring -= 1.0 }
    if find_room(slab, loose, ring, first_mixed, edit effort, edit rng) is some(center) {
      if slab.place(Chip(loose.kind, loose.stone, center)) {
        effort = effort.after_fit(loose.volume)
        continue
      }
    }

    unplaced.push(loose)
    effort = effort.after_giving_up()
  }

  Pour { slab, unplaced }
}

pub fn Pour.placed_of(self, kind: Size) -> Size { @slab.chips.count(chip => chip.kind == kind) }
pub fn Pour.unplaced_of(self, kind: Size) -> Size { @unplaced.count(chip => chip.kind == kind) }

// This gives the slab about one cell for every four chips.
fn cell_size(far_corner: Point, chip_count: Size) -> Int {
  volume_each = F64(far_corner.x * far_corner.y * far_corner.z) / F64(chip_count + 1)
  rounded((4.0 * volume_each).cbrt()) + 1
}

// `first_mixed` is where the mix starts in the slab's chips, or 0 if it hasn't started.
fn find_room(
  slab: Slab,
  loose: LooseChip,
  ring: F64,
  first_mixed: Size,
  edit effort: Effort,
  edit rng: Rng,
) -> Point? {
  claim if loose.is_sprinkled and result is some(center) {
    center.z + loose.stone.bounds.low.z == slab.bounds.low.z
  }

  var allowed = try slab.bounds.room_for(loose.stone.bounds)
  if loose.is_sprinkled { allowed.high.z = allowed.low.z }
  Bounds { low, high } = loose.stone.bounds
  half_width = (high.x - low.x + high.y - low.y) / 4

  while not effort.is_spent() {
    // A chip finds room less often against a side, so later drops reach out to where it would just
    // touch the slab. It leaves its own ring after the second drop, or the first if that met a
    // crowd.
    (x, y) = match effort.drops_made {
      0 => spot_on(ring, slab, 0, edit rng)
      1 if not effort.has_met_crowd() => spot_on(ring, slab, half_width, edit rng)
      else => spot_on(rng.float(), slab, half_width, edit rng)
    }

    effort.count_drop()

    // A chip that would cross a side is slid in against it. If the sides turned chips away, they'd
    // crowd into the tile, which would then show more of them than a wide floor does.
    var start = allowed.nearest(x, y, rng.between(allowed.low.z, allowed.high.z))
    if slab.chip_at(start) is not none { continue }

    // Most drops get wedged in the mix, and it's quicker to find that out without the sprinkle.
    if first_mixed > 0 {
      start = nudge(slab, loose, start, allowed, first_mixed, edit effort) else continue
    }

    if nudge(slab, loose, start, allowed, 0, edit effort) is some(center) { return center }
  }

  none
}

// Returns the x and y of a random spot on a ring, as if the slab were `beyond` wider on each side.
fn spot_on(ring: F64, slab: Slab, beyond: Int, edit rng: Rng) -> (Int, Int) {
  edge = if rng.chance(0.5) { ring.sqrt() } else { -ring.sqrt() }
  along = edge * (2.0 * rng.float() - 1.0)
  (across, down) = if rng.chance(0.5) { (edge, along) } else { (along, edge) }
  (x, y) = (slab.bounds.high.x / 2, slab.bounds.high.y / 2)
  (x + rounded(across * F64(x + beyond)), y + rounded(down * F64(y + beyond)))
}

// Lets the neighbors push the chip until it's clear of them all. Returns none if it gets wedged.
// The slab's chips before `first` are ignored.
fn nudge(
  slab: Slab,
  loose: LooseChip,
  start: Point,
  allowed: Bounds,
  first: Size,
  edit effort: Effort,
) -> Point? {
  claim if allowed.contains(start) and result is some(center) { allowed.contains(center) }

  var chip = Chip(loose.kind, loose.stone, start), last_strain = F64.infinity()
  for _ in 0..most_nudges {
    // The order of the pushes decides where the chip ends up. It follows the slab's cells, whose
    // size depends on the mix, and the mix mustn't move a sprinkled chip.
    var neighbors = slab.chips_near(chip.bounds, first)
    if loose.is_sprinkled { neighbors.sort() }
    effort.count_nudge(neighbors.size)

    // Moving at each push finds room in far fewer drops than moving once by their sum.
    var strain = 0.0
    for index in neighbors {
      escape = chip.escape_from(slab.chips[index]) else continue
      strain += escape.length_squared()
      if strain > 0.95 * last_strain { return none }

      push = escape * overshoot
      center = allowed.nearest(
        chip.center.x + rounded(push.x),
        chip.center.y + rounded(push.y),
        chip.center.z + rounded(push.z),
      )

      chip = Chip(loose.kind, loose.stone, center)
    }

    if strain == 0.0 { return chip.center }
    last_strain = strain
  }

  none
}
