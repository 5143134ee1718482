// Measures out the chips for a slab, before any of them is placed.
import random { Rng }
import ./chip { Stone }
import ./geometry { Coordinate, Point, rounded, units_per_mm }
import ./recipe { Kind, Millimeters, Recipe, sprinkled_volume }
import ./shapes { BrokenStone, Lie }

type Margin = Coordinate where it >= 0

// Chips lie differently against the sides of a form. So the slab is wider than the tile by this
// much on each side, which is about the longest chip, and the tile is sawn from its middle.
pub fn margin(recipe: Recipe) -> Margin {
  var longest = 0.0
  for kind in recipe.kinds {
    longest = max(longest, F64(kind.largest.units) * kind.shape.length)
  }

  rounded(longest).round_up(units_per_mm)
}

// The slab runs from the origin to this point.
pub fn far_corner(recipe: Recipe) -> Point {
  claim result.x == result.y >= recipe.tile.units and result.z == recipe.thickness.units

  side = recipe.tile.units + 2 * margin(recipe)
  Point { x: side, y: side, z: recipe.thickness.units }
}

pub fn slab_volume(recipe: Recipe) -> F64 {
  corner = far_corner(recipe)
  F64(corner.x * corner.y * corner.z)
}

// A chip that has no place yet. `kind` is a position in the recipe's `kinds`.
pub data LooseChip { kind: Size, stone: Frozen<Stone>, volume: F64, is_sprinkled: Bool }

// Whether its kind is one of the recipe's, and it's sprinkled just if that kind is.
spec fn LooseChip.is_from(self, recipe: Recipe) -> Bool {
  recipe.kinds.get(@kind) is some(kind) and @is_sprinkled == (kind.dose is :sprinkled(_))
}

// A slab with this many takes minutes and a gigabyte, and a recipe can ask for a million times
// more.
pub const max_chips = 5_000_000

pub data TooManyChips {}

// Returns the sprinkled chips and then the mixed ones, each from the largest to the smallest. Each
// kind has its share of the mix, or its rate, to the nearest chip.
pub fn measure(recipe: Recipe, limit: Size = max_chips) -> List<LooseChip> {
  claim if succeeds {
    every chip in result { chip.is_from(recipe) }
  }

  var chips = List<LooseChip>()
  for portion in portions(recipe) { measure_portion(edit chips, portion, recipe, limit) }
  chips.sort_by(chip => (not chip.is_sprinkled, -chip.volume))
  chips
}

// The volume that one kind should have, and the random stream that breaks its stones.
data Portion { kind: Size, volume: F64, stream: Int }

fn portions(recipe: Recipe) -> List<Portion> {
  all_parts = F64(recipe.kinds.sum(kind => kind.parts().units))
  corner = far_corner(recipe)
  area = corner.x * corner.y
  mix_volume = slab_volume(recipe) - sprinkled_volume(recipe.total_rate(), area)
  chip_volume = mix_volume * F64(recipe.fill.units) / 10_000.0

  streams = number_streams(recipe.kinds)
  List.filled_by(recipe.kinds.size, kind => {
    volume = match recipe.kinds[kind].dose {
      :mixed(parts) => chip_volume * F64(parts.units) / all_parts
      :sprinkled(rate) => sprinkled_volume(rate, area)
    }

    Portion { kind, volume, stream: streams[kind] }
  })
}

// Mixed kinds count up from 1 and sprinkled ones down from -1, so that adding a line of one sort
// changes no stone of the other. Stream 0 is the search's.
fn number_streams(kinds: [Kind]) -> List<Int> {
  var streams = List<Int>(), mixed = 0, sprinkled = 0
  for kind in kinds {
    if kind.is_sprinkled() {
      sprinkled += 1
      streams.push(-sprinkled)
    } else {
      mixed += 1
      streams.push(mixed)
    }
  }

  streams
}

// After this many, a kind's stones are used again. Mixed repeats don't show, since each is cut at a
// different height. Sprinkled ones have the same outline, but are lost among the others.
const stones_per_kind = 400

// Adds chips until they make up the portion, to the nearest chip.
fn measure_portion(edit chips: List<LooseChip>, portion: Portion, recipe: Recipe, limit: Size) {
  claim if every chip in old chips { chip.is_from(recipe) } {
    every chip in chips { chip.is_from(recipe) }
  }

  var breaker = Breaker(recipe, portion)
  var next = breaker.first_chip(portion.volume) else return
  var volume_left = portion.volume
  first = chips.size
  while is_enough_for(next, volume_left) {
    if chips.size == limit { fail TooManyChips {} }
    volume_left -= next.volume
    chips.push(next)
    next = if chips.size - first < stones_per_kind {
      breaker.next_chip()
    } else {
      chips[chips.size - stones_per_kind]
    }
  }
}

// Half of a chip is rounded up to a whole one.
fn is_enough_for(chip: LooseChip, volume: F64) -> Bool { volume >= chip.volume / 2.0 }

// Breaks one kind's stones. `index` is the kind's position in the recipe.
type Breaker { index: Size, kind: Kind, max_height: Int, rng: Rng }

fn Breaker.new(recipe: Recipe, portion: Portion) -> Breaker {
  Breaker {
    index: portion.kind,
    kind: recipe.kinds[portion.kind],
    max_height: recipe.thickness.units,
    rng: random.stream(recipe.seed, portion.stream),
  }
}

// A kind isn't left out until its smaller sizes have been tried. So this halves the range of sizes
// until `volume` is enough for a chip, and the later chips keep to that range.
fn Breaker.first_chip(edit self, volume: F64) -> LooseChip? {
  loop {
    chip = @next_chip()
    if is_enough_for(chip, volume) { return chip }
    if @kind.largest == @kind.smallest { return none }
    @kind.largest = Millimeters.units((@kind.smallest.units + @kind.largest.units) / 2)
  }
}

fn Breaker.next_chip(edit self) -> LooseChip {
  broken = break_to_fit(@kind, @max_height, edit @rng)
  LooseChip {
    kind: @index,
    stone: Frozen.of(broken.stone),
    volume: broken.volume,
    is_sprinkled: @kind.is_sprinkled(),
  }
}

// A chip that would stand taller than the slab is broken again at the same width: first lying as
// its shape usually does, and then flat. A sprinkled one is always rolled flush. If it's still too
// tall, it's kept, to be reported as unplaced.
const tilted_chances = 12
const flat_chances = 24

fn break_to_fit(kind: Kind, max_height: Int, edit rng: Rng) -> BrokenStone {
  width = F64(rng.between(kind.smallest.units, kind.largest.units))
  (usual, lowest) = if kind.is_sprinkled() { (Lie.flush, Lie.flush) } else { (Lie.any, Lie.flat) }
  var broken = kind.shape.break_stone(width, edit rng, usual)
  for chance in 0..tilted_chances + flat_chances {
    if broken.stone.bounds.high.z - broken.stone.bounds.low.z <= max_height { break }
    lie = if chance < tilted_chances { usual } else { lowest }
    broken = kind.shape.break_stone(width, edit rng, lie)
  }

  broken
}
