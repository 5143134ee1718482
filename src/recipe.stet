// What the contractor asks for. src/recipe_file.stet reads it.
import colors { Color }
import ./shapes { Shape }

// Its `units` are those of a Coordinate.
pub type Millimeters = Decimal(2)

pub const max_thickness: Millimeters = 500

// These keep the slab within a Coordinate's range, and a chip many units wide.
pub type ChipSize = Millimeters where 0.5 <= it <= 100
pub type TileSize = Millimeters where 1 <= it <= 2000
pub type Thickness = Millimeters where 1 <= it <= max_thickness
pub type Depth = Millimeters where 0 <= it <= max_thickness
pub type Resolution = Int where 1 <= it <= 10_000

pub type Percent = Decimal(2)
pub type Share = Percent where 0 <= it <= 100
pub type Amount = Decimal(2)
pub type Parts = Amount where 0 < it <= 1_000_000

// The cement, or one color of chip.
pub data Material { name: Text, color: Color }

// The cement's position in a recipe's `materials`.
pub const cement = 0

// One kind of chip. Several kinds may be of the same material.
pub data Kind { material: Size, smallest: ChipSize, largest: ChipSize, shape: Shape, parts: Parts }
  where smallest <= largest

// The share of the floor that the client wants a material to have.
pub data Target { material: Size, share: Share }

pub data Recipe {
  materials: List<Material>,
  kinds: List<Kind>,
  fill: Share,  // How much of the mix's volume is chips.
  thickness: Thickness,
  tile: TileSize,
  pixels: Resolution,   // Along each side of a tile.
  depths: List<Depth>,  // From the shallowest, with no repeats.
  look: List<Target>,   // Empty if none was requested.
  seed: Int,
}

pub spec fn Recipe.has_ordered_depths(self) -> Bool {
  every index, depth in @depths {
    every earlier in @depths[..index] { earlier < depth }
  }
}

pub fn mm(length: Millimeters) -> Text { length.text().without_trailing_zeros() }
