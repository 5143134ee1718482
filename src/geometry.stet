// Points and boxes in the slab. They're whole numbers, so whether two things touch has one exact
// answer. x and y run across the floor, and z runs down from its surface.

// A coordinate counts hundredths of a millimeter.
pub const units_per_mm = 100

// This is a little over 2.6 meters each way, which keeps the sums in src/chip.stet within 32 bits.
pub type Coordinate = Int where -262_144 <= it <= 262_144

// Returns the nearest whole number of units.
pub fn rounded(length: F64) -> Int { length.round().to_int() else panic("a length is finite") }

pub data Point { x: Coordinate, y: Coordinate, z: Coordinate }

pub const origin = Point { x: 0, y: 0, z: 0 }

pub fn Point.plus(self, offset: Point) -> Point {
  Point { x: @x + offset.x, y: @y + offset.y, z: @z + offset.z }
}

pub fn Point.minus(self, offset: Point) -> Point {
  Point { x: @x - offset.x, y: @y - offset.y, z: @z - offset.z }
}

// An upright box, which includes both of its corners.
pub data Bounds { low: Point, high: Point }

pub fn Bounds.contains(self, point: Point) -> Bool {
  @low.x <= point.x <= @high.x and @low.y <= point.y <= @high.y and @low.z <= point.z <= @high.z
}

pub fn Bounds.encloses(self, inner: Bounds) -> Bool {
  @contains(inner.low) and @contains(inner.high)
}

pub fn Bounds.meets(self, other: Bounds) -> Bool {
  @low.x <= other.high.x
    and other.low.x <= @high.x
    and @low.y <= other.high.y
    and other.low.y <= @high.y
    and @low.z <= other.high.z
    and other.low.z <= @high.z
}

pub fn Bounds.moved(self, offset: Point) -> Bounds {
  Bounds { low: @low.plus(offset), high: @high.plus(offset) }
}

// Returns the point of the box that's nearest to these coordinates.
pub fn Bounds.nearest(self, x: Int, y: Int, z: Int) -> Point {
  Point { x: x.clamp(@low.x, @high.x), y: y.clamp(@low.y, @high.y), z: z.clamp(@low.z, @high.z) }
}

// Returns the moves that leave `inner` inside this box, or none if it's too large.
pub fn Bounds.room_for(self, inner: Bounds) -> Bounds? {
  (low, high) = (@low.minus(inner.low), @high.minus(inner.high))
  if low.x > high.x or low.y > high.y or low.z > high.z { none } else { Bounds { low, high } }
}
