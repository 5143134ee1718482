// Angular solids, and whether two of them touch.
//
// Every face of every stone is level or square to one of a fixed set of axes, so a stone is
// described by its box and by how far it reaches along each of them. Two chips are apart if there's
// a gap between them along any axis, and the axis along which they overlap least is the shortest
// way to pull them apart.
import math { pi }
import vectors { Vec3, vec3 }
import ./geometry { Bounds, Point, rounded }

// More axes let chips lie closer together, and take longer to compare.
pub const axis_count = 128

// Each axis is a vector of whole numbers, of about this length.
const axis_length = 1024

type AxisPart = i32 where -axis_length <= it <= axis_length

// Spreads the axes evenly over half of a sphere, along a Fibonacci spiral.
fn spiral(axis: Int) -> Vec3<F64> {
  z = (F64(axis) + 0.5) / F64(axis_count)
  turn = F64(axis) * pi * (3.0 - F64(5).sqrt())
  radius = (1.0 - z * z).sqrt()
  vec3(radius * turn.cos(), radius * turn.sin(), z)
}

fn axis_parts(direction: Vec3<F64>) -> [AxisPart; axis_count] {
  var parts: [AxisPart; axis_count] = [0; axis_count]
  for axis, edit part in parts {
    part = i32(rounded(spiral(axis).dot(direction) * F64(axis_length)))
  }

  parts
}

// Each part has its own array, so that loops over the axes use vector instructions.
const axis_x: [AxisPart; axis_count] = axis_parts(vec3(1.0, 0.0, 0.0))
const axis_y: [AxisPart; axis_count] = axis_parts(vec3(0.0, 1.0, 0.0))
const axis_z: [AxisPart; axis_count] = axis_parts(vec3(0.0, 0.0, 1.0))

pub type Axis = Int where 0 <= it < axis_count

pub fn axis_vector(axis: Axis) -> Vec3<F64> {
  vec3(F64(axis_x[axis]), F64(axis_y[axis]), F64(axis_z[axis]))
}

// How far `to` is beyond `from` along an axis, times the axis's length.
inline fn along(axis: Axis, from: Point, to: Point) -> i32 {
  axis_x[axis] * i32(to.x - from.x)
    + axis_y[axis] * i32(to.y - from.y)
    + axis_z[axis] * i32(to.z - from.z)
}

// A distance from a stone's center along an axis, times the axis's length.
pub type Reach = i32 where -(1 << 27) <= it <= 1 << 27

// A solid around the origin: the points in `bounds` that are from `low` to `high` along every axis.
pub data Stone { bounds: Bounds, low: [Reach; axis_count], high: [Reach; axis_count] }

// Returns the smallest stone that holds all of these corners, to the next whole unit.
pub fn Stone.around(corners: [Vec3<F64>]) -> Stone {
  require corners.size > 0

  x = extent(corners, vec3(1.0, 0.0, 0.0))
  y = extent(corners, vec3(0.0, 1.0, 0.0))
  z = extent(corners, vec3(0.0, 0.0, 1.0))
  bounds = Bounds { low: Point { x: x.0, y: y.0, z: z.0 }, high: Point { x: x.1, y: y.1, z: z.1 } }

  var stone = Stone { bounds, low: [0; axis_count], high: [0; axis_count] }
  for axis in 0..axis_count {
    (low, high) = extent(corners, axis_vector(axis))
    stone.low[axis] = i32(low)
    stone.high[axis] = i32(high)
  }

  stone
}

fn extent(corners: [Vec3<F64>], direction: Vec3<F64>) -> (Int, Int) {
  var low = F64.infinity(), high = -F64.infinity()
  for corner in corners {
    low = min(low, corner.dot(direction))
    high = max(high, corner.dot(direction))
  }

  (
    low.floor().to_int() else panic("corners are finite"),
    high.ceil().to_int() else panic("corners are finite"),
  )
}

// A stone at its place in the slab. `kind` is the position of its kind in the recipe.
pub type Chip {
  pub readonly kind: Size,
  pub readonly stone: Frozen<Stone>,
  pub readonly center: Point,
  pub readonly bounds: Bounds,
}
  // A chip is the whole of its stone, since its box is the stone's own.
  claim is_offset(@bounds.low, @center, @stone.bounds.low)
  claim is_offset(@bounds.high, @center, @stone.bounds.high)

spec fn is_offset(point: Point, from: Point, offset: Point) -> Bool {
  point.x - from.x == offset.x and point.y - from.y == offset.y and point.z - from.z == offset.z
}

pub fn Chip.new(kind: Size, take stone: Frozen<Stone>, center: Point) -> Chip {
  bounds = stone.bounds.moved(center)
  Chip { kind, stone, center, bounds }
}

// What it means for a point to be part of a chip. The claims about the slab and its tiles use this.
pub spec fn Chip.holds(self, point: Point) -> Bool {
  @bounds.contains(point) and every axis in 0..axis_count {
    @stone.low[axis] <= along(axis, @center, point) <= @stone.high[axis]
  }
}

pub fn Chip.contains(self, point: Point) -> Bool {
  claim result == @holds(point)

  @bounds.contains(point) and is_between_faces(@stone.value, @center, point)
}

simd fn is_between_faces(stone: Stone, center: Point, point: Point) -> Bool {
  for axis in 0..axis_count {
    distance = along(axis, center, point)
    if distance < stone.low[axis] or distance > stone.high[axis] { return false }
  }

  true
}

// Whether grinding to `z` leaves nothing of the chip.
pub fn Chip.is_ground_away(self, z: Int) -> Bool {
  claim if result {
    every point: Point {
      if @holds(point) { point.z <= z }
    }
  }

  @bounds.high.z <= z
}

// This may be false for two chips that only come close, edge to edge.
pub fn Chip.is_clear_of(self, other: Chip) -> Bool {
  claim if result {
    every point: Point { not (@holds(point) and other.holds(point)) }
  }

  not @bounds.meets(other.bounds) or has_gap(self, other)
}

simd fn has_gap(a: Chip, b: Chip) -> Bool {
  for axis in 0..axis_count {
    shift = along(axis, a.center, b.center)
    if a.stone.high[axis] < b.stone.low[axis] + shift { return true }
    if b.stone.high[axis] + shift < a.stone.low[axis] { return true }
  }

  false
}

// The shortest move that would take this chip clear of `other`, or none if it's clear already.
// It's only advice for the search for room.
pub fn Chip.escape_from(self, other: Chip) -> Vec3<F64>? {
  if not @bounds.meets(other.bounds) { return none }
  (overlap, way) = least_overlap(self, other)
  if overlap < 0 { return none }

  // The extra unit allows for rounding the move.
  distance = F64(overlap) / F64(axis_length) + 1.0
  forward = axis_vector(way / 2) * (distance / F64(axis_length))
  if way % 2 == 0 { forward } else { -forward }
}

// Returns how deep the chips overlap where that's least, which is negative if they have a gap, and
// the way for `a` to move: twice the axis, plus 1 if it's backward.
simd fn least_overlap(a: Chip, b: Chip) -> (Int, Int) {
  // The way replaces each overlap's lowest bits, so that one minimum finds both.
  way_bits: i32 = 2 * axis_count - 1
  var least = i32.max_value()
  for axis in 0..axis_count {
    shift = along(axis, a.center, b.center)
    forward = b.stone.high[axis] + shift - a.stone.low[axis]
    backward = a.stone.high[axis] - shift - b.stone.low[axis]
    least = min(least, (forward & ~way_bits) | i32(2 * axis))
    least = min(least, (backward & ~way_bits) | i32(2 * axis + 1))
  }

  (least, least & way_bits)
}
