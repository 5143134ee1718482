// Measures out the chips for a slab, before any of them is placed.
import random
import ./chip { Stone }
import ./geometry { Coordinate, Point, rounded, units_per_mm }
import ./recipe { Kind, Millimeters, Recipe, sprinkled_volume }
import ./shapes { BrokenStone, Lie }

type Margin = Coordinate where it >= 0

// Chips lie differently against the sides of a form. So the slab is wider than the tile by this
// much on each side, which is about the longest chip, and the tile is sawn from its middle.
pub fn margin(recipe: Recipe) -> Margin {
  var longest = 0.0
  for kind in recipe.kinds {
    longest = max(longest, F64(kind.largest.units) * kind.shape.length)
  }

  rounded(longest).round_up(units_per_mm)
}

// The slab runs from the origin to this point.
pub fn far_corner(recipe: Recipe) -> Point {
  claim result.x == result.y >= recipe.tile.units and result.z == recipe.thickness.units

  side = recipe.tile.units + 2 * margin(recipe)
  Point { x: side, y: side, z: recipe.thickness.units }
}

pub fn slab_volume(recipe: Recipe) -> F64 {
  corner = far_corner(recipe)
  F64(corner.x * corner.y * corner.z)
}

// A chip that has no place yet. `kind` is a position in the recipe's `kinds`.
pub data LooseChip { kind: Size, stone: Frozen<Stone>, volume: F64, is_sprinkled: Bool }

// A slab with this many takes minutes and a gigabyte, and a recipe can ask for a million times
// more.
pub const max_chips = 5_000_000

pub data TooManyChips {}

// After this many, a kind's stones are used again. Mixed repeats don't show, since each is cut at a
// different height. Sprinkled ones have the same outline, but are lost among the others.
const stones_per_kind = 400

// Returns the sprinkled chips and then the mixed ones, each from the largest to the smallest. Each
// kind has its share of the mix, or its rate, to the nearest chip.
pub fn measure(recipe: Recipe, limit: Size = max_chips) -> List<LooseChip> {
  claim if succeeds {
    every chip in result {
      recipe.kinds.get(chip.kind) is some(kind)
        and chip.is_sprinkled == (kind.dose is :sprinkled(_))
    }
  }

  all_parts = F64(recipe.kinds.sum(kind => kind.parts().units))
  corner = far_corner(recipe)
  area = corner.x * corner.y
  mix_volume = slab_volume(recipe) - sprinkled_volume(recipe.total_rate(), area)
  chip_volume = mix_volume * F64(recipe.fill.units) / 10_000.0

  // Mixed and sprinkled kinds count their streams apart, so that neither changes the other's
  // stones.
  var chips = List<LooseChip>(), mixed_stream = 0, sprinkled_stream = 0
  for index, kind in recipe.kinds {
    (stream, volume) = match kind.dose {
      :mixed(parts) => {
        mixed_stream += 1
        (mixed_stream, chip_volume * F64(parts.units) / all_parts)
      }
      :sprinkled(rate) => {
        sprinkled_stream -= 1
        (sprinkled_stream, sprinkled_volume(rate, area))
      }
    }

    var rng = random.stream(recipe.seed, stream)
    var volume_left = volume
    var largest = kind.largest
    first = chips.size
    loop {
      next = if chips.size - first < stones_per_kind {
        broken = break_stone(Kind { ..kind, largest }, recipe.thickness.units, edit rng)
        LooseChip {
          kind: index,
          stone: Frozen.of(broken.stone),
          volume: broken.volume,
          is_sprinkled: kind.is_sprinkled(),
        }
      } else {
        chips[chips.size - stones_per_kind]
      }

      if volume_left < next.volume / 2.0 {
        if chips.size > first or largest == kind.smallest { break }

        // A kind isn't left out until its smaller sizes have been tried.
        largest = Millimeters.units((kind.smallest.units + largest.units) / 2)
        continue
      }

      if chips.size == limit { fail TooManyChips {} }
      volume_left -= next.volume
      chips.push(next)
    }
  }

  chips.sort_by(chip => (not chip.is_sprinkled, -chip.volume))
  chips
}

// A chip that would stand taller than the slab is broken again at the same width: first lying as
// its shape usually does, and then flat. A sprinkled one is always rolled flush. If it's still too
// tall, it's kept, to be reported as unplaced.
const tilted_chances = 12
const flat_chances = 24

fn break_stone(kind: Kind, max_height: Int, edit rng: random.Rng) -> BrokenStone {
  width = F64(rng.between(kind.smallest.units, kind.largest.units))
  (usual, lowest) = if kind.is_sprinkled() { (Lie.flush, Lie.flush) } else { (Lie.any, Lie.flat) }
  var broken = kind.shape.break_stone(width, edit rng, usual)
  for chance in 0..tilted_chances + flat_chances {
    if broken.stone.bounds.high.z - broken.stone.bounds.low.z <= max_height { break }
    lie = if chance < tilted_chances { usual } else { lowest }
    broken = kind.shape.break_stone(width, edit rng, lie)
  }

  broken
}
