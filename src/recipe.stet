// What the contractor asks for. src/recipe_file.stet reads it.
import colors { Color }
import ./shapes { Shape }

// Its `units` are those of a Coordinate.
pub type Millimeters = Decimal(2)

pub const max_thickness: Millimeters = 500

// These keep the slab within a Coordinate's range, and a chip many units wide.
pub type ChipSize = Millimeters where 0.5 <= it <= 100
pub type TileSize = Millimeters where 1 <= it <= 2000
pub type Thickness = Millimeters where 1 <= it <= max_thickness
pub type Depth = Millimeters where 0 <= it <= max_thickness
pub type Resolution = Int where 1 <= it <= 10_000

pub type Percent = Decimal(2)
pub type Share = Percent where 0 <= it <= 100
pub type Amount = Decimal(2)
pub type Parts = Amount where 0 < it <= 1_000_000
pub type Rate = Amount where 0 < it <= 100  // Kilograms per square meter.

// What all stone weighs. A liter covers a square meter to a depth of 1 mm.
const grams_per_liter = 2700

// The cubic units of stone that a rate puts on this many square units.
pub fn sprinkled_volume(rate: Amount, area: Int) -> F64 {
  F64(area) * F64(1000 * rate.units) / F64(grams_per_liter)
}

// How many units thick a rate's stone would be as a solid layer.
pub fn layer_thickness(rate: Amount) -> F64 { sprinkled_volume(rate, area: 1) }

// The cement, or one color of chip.
pub data Material { name: Text, color: Color }

// The cement's position in a recipe's `materials`.
pub const cement = 0

// How a kind gets into the slab, and how much of it there is.
pub type Dose = mixed(Parts) | sprinkled(Rate)

// One kind of chip. Several kinds may be of the same material.
pub data Kind { material: Size, smallest: ChipSize, largest: ChipSize, shape: Shape, dose: Dose }
  where smallest <= largest

pub fn Kind.is_sprinkled(self) -> Bool { @dose is :sprinkled(_) }

pub fn Kind.parts(self) -> Amount {
  if @dose is :mixed(parts) { parts } else { 0 }
}

pub fn Kind.rate(self) -> Amount {
  if @dose is :sprinkled(rate) { rate } else { 0 }
}

// The share of the floor that the client wants a material to have.
pub data Target { material: Size, share: Share }

pub data Recipe {
  materials: List<Material>,
  kinds: List<Kind>,  // Both mixed and sprinkled, in the order of their lines.
  fill: Share,        // How much of the mix's volume is chips.
  thickness: Thickness,
  tile: TileSize,
  pixels: Resolution,   // Along each side of a tile.
  depths: List<Depth>,  // From the shallowest, with no repeats.
  look: List<Target>,   // Empty if none was requested.
  seed: Int,
}

pub spec fn Recipe.has_ordered_depths(self) -> Bool {
  every index, depth in @depths {
    every earlier in @depths[..index] { earlier < depth }
  }
}

pub fn Recipe.has_sprinkle(self) -> Bool { @kinds.any(kind => kind.is_sprinkled()) }
pub fn Recipe.total_rate(self) -> Amount { @kinds.sum(kind => kind.rate()) }

pub fn mm(length: Millimeters) -> Text { length.text().without_trailing_zeros() }
