// Breaks random stones of each shape.
import math { tau }
import random { Rng }
import vectors { Vec3, vec3 }
import ./chip { Stone, axis_count, axis_vector }
import ./polyhedron { Plane, Polyhedron, area, face_of }

// A stone starts as a box, whose length and thickness are given as multiples of its width. Each
// side leans by up to `skew`, and then `cuts` more faces take off corners and edges. Troweling lays
// flat and long chips down, so they tilt by at most `tilt` degrees.
pub table Shape | length: F64 | thickness: F64 | skew: F64 | cuts: Int | tilt: F64 {
  chunk         | 1.3         | 0.85           | 0.45      | 3         | 90.0
  block         | 1.1         | 0.95           | 0.05      | 0         | 90.0
  flake         | 1.3         | 0.25           | 0.5       | 4         | 25.0
  shard         | 3.0         | 0.7            | 0.45      | 2         | 20.0
  pebble        | 1.3         | 0.8            | 0.2       | 40        | 90.0
}

// No corner is further from a stone's center than this many times its width.
const max_radius = 2.0

// Faces that haven't met this far out never make a stone. Until it's scaled, one is about 2 wide.
const max_reach = 4.0 * max_radius

// A stone that's rolled flush is at least this fraction of its shape's usual thickness. A few break
// much thinner, and a thin slab would otherwise be sprinkled with nothing but those.
const least_flush_height = 2.0 / 3.0

// `volume` is in cubic units.
pub data BrokenStone { stone: Stone, volume: F64 }

// A stone that's laid flat has its shape's usual proportions, or trying again and again would pick
// out the thinnest ones. So does one that's rolled flush, which also has a level face on top.
pub type Lie = any | flat | flush

// Returns a stone that's `width` units wide, and is turned the way that it will lie in the slab.
pub fn Shape.break_stone(self, width: F64, edit rng: Rng, lie: Lie = :any) -> BrokenStone {
  loop {
    rough = match lie {
      :any => @tumble(@tilt, 0.2, edit rng)
      :flat => @tumble(0.0, 0.0, edit rng)
      :flush => @tumble(0.0, 0.0, edit rng).rolled(edit rng) else continue
    }

    // Leaning sides sometimes meet in a long spike, which a real stone would lose.
    solid = Polyhedron.between(rough.faces, max_reach) else continue
    scale = width / width_of(solid.corners, rough.across)
    var corners = solid.corners.map(corner => corner * scale)
    if lie is :flush {
      height = width_of(corners, vec3(0.0, 0.0, 1.0))
      if height < least_flush_height * @thickness * width { continue }
      lower_to_whole_unit(edit corners)
    }

    if corners.any(corner => corner.length() > max_radius * width) { continue }

    return BrokenStone { stone: Stone.around(corners), volume: solid.volume * scale.powi(3) }
  }
}

// A stone before it's scaled, and the direction of its width.
data RoughStone { faces: List<Plane>, across: Vec3<F64> }

fn Shape.tumble(self, max_tilt: F64, variety: F64, edit rng: Rng) -> RoughStone {
  up = nearest_axis(random_direction(max_tilt.to_radians().cos(), edit rng))
  frame = random_frame(up, edit rng)
  RoughStone { faces: @random_faces(frame, variety, edit rng), across: frame.across }
}

// Turning a stone skews it a little, since its faces have to fit the axes again. Taking the best of
// a few spins keeps a block square, and more would leave them all pointing the same way.
const spins_tried = 4

// Turns the stone so that the face that's broadest for its height is level, and on top. Returns
// none if the stone has a spike.
fn RoughStone.rolled(self, edit rng: Rng) -> RoughStone? {
  corners = (try Polyhedron.between(@faces, max_reach)).corners
  flatness = List.filled_by(@faces.size, index => {
    area(face_of(@faces, index, max_reach)) / width_of(corners, @faces[index].normal).powi(2)
  })

  top = flatness.find_max_by(each => each) else panic("a stone has faces")

  // These are ways for the slab to lie around the stone. Its z runs down from the top face.
  frames = List.filled_by(spins_tried, _ => random_frame(-@faces[top].normal, edit rng))
  slab = frames.max_by(frame => @fit(frame)) else panic("a spin was tried")
  RoughStone {
    faces: @faces.map(face => Plane { ..face, normal: level_or_axis(slab.local(face.normal)) }),
    across: slab.local(@across),
  }
}

// This is larger the less that the faces have to turn to meet the frame's axes.
fn RoughStone.fit(self, frame: Frame) -> F64 {
  @faces.map(face => frame.local(face.normal)).sum(normal => level_or_axis(normal).dot(normal))
}

// A stone's box is rounded outward, which would leave a film of cement over its top. So this puts
// the top a hair below a whole unit.
fn lower_to_whole_unit(edit corners: [Vec3<F64>]) {
  top = corners.min_by(corner => corner.z)?.z else panic("a stone has corners")
  for edit corner in corners { corner.z += top.ceil() - top + 1e-6 }
}

fn width_of(corners: [Vec3<F64>], direction: Vec3<F64>) -> F64 {
  var ahead = 0.0, behind = 0.0
  for corner in corners {
    ahead = max(ahead, corner.dot(direction))
    behind = max(behind, -corner.dot(direction))
  }

  ahead + behind
}

// The directions of a stone's length, width and thickness.
data Frame { along: Vec3<F64>, across: Vec3<F64>, up: Vec3<F64> }

fn Frame.local(self, direction: Vec3<F64>) -> Vec3<F64> {
  vec3(direction.dot(@along), direction.dot(@across), direction.dot(@up))
}

fn random_frame(up: Vec3<F64>, edit rng: Rng) -> Frame {
  level = up.unit_perpendicular() else panic("an axis isn't zero")
  spin = tau * rng.float()
  along = level * spin.cos() + up.cross(level) * spin.sin()
  Frame { along, across: up.cross(along), up }
}

// Every direction whose z is at least `min_z` is equally likely.
fn random_direction(min_z: F64, edit rng: Rng) -> Vec3<F64> {
  z = min_z + (1.0 - min_z) * rng.float()
  turn = tau * rng.float()
  radius = (1.0 - z * z).sqrt()
  vec3(radius * turn.cos(), radius * turn.sin(), z)
}

const unit_axes: List<Vec3<F64>> = List.filled_by(axis_count, axis => {
  axis_vector(axis).normalize() else panic("an axis isn't zero")
})

// A Stone can only have faces that are square to an axis, so each face is turned to the nearest.
fn nearest_axis(direction: Vec3<F64>) -> Vec3<F64> {
  axis = unit_axes.max_by(each => each.dot(direction).abs()) else panic("there are axes")
  if axis.dot(direction) < 0.0 { -axis } else { axis }
}

// A face may also be level, since a Stone ends at the top and bottom of its box.
fn level_or_axis(direction: Vec3<F64>) -> Vec3<F64> {
  axis = nearest_axis(direction)
  vertical = vec3(0.0, 0.0, if direction.z < 0.0 { -1.0 } else { 1.0 })
  if vertical.dot(direction) > axis.dot(direction) { vertical } else { axis }
}

// The stone's length and thickness differ from its shape's by up to the fraction `variety`.
fn Shape.random_faces(self, frame: Frame, variety: F64, edit rng: Rng) -> List<Plane> {
  radii = vec3(@length * vary(variety, edit rng), 1.0, @thickness * vary(variety, edit rng))
  var directions = List<Vec3<F64>>()
  for side in [vec3(1.0, 0.0, 0.0), vec3(0.0, 1.0, 0.0), vec3(0.0, 0.0, 1.0)] {
    // A broad side leans less, or a thin stone would end up as a wedge.
    freedom = radii.map(radius => min(1.0, side.dot(radii) / radius))
    for sign in [1.0, -1.0] {
      lean = vec3(spread(@skew, edit rng), spread(@skew, edit rng), spread(@skew, edit rng))
      directions.push(side * sign + lean * freedom * side.map(part => 1.0 - part))
    }
  }

  for _ in 0..@cuts { directions.push(random_direction(-1.0, edit rng)) }

  // Each face lies close to the ellipsoid that has these radii.
  directions.map(direction => {
    normal =
      nearest_axis(frame.along * direction.x + frame.across * direction.y + frame.up * direction.z)
    local = frame.local(normal)
    Plane { normal, distance: (local * radii).length() * vary(0.04 + @skew / 5.0, edit rng) }
  })
}

// Returns a number from `-amount` to `amount`.
fn spread(amount: F64, edit rng: Rng) -> F64 { amount * (2.0 * rng.float() - 1.0) }

// Returns a factor that's within `amount` of 1.
fn vary(amount: F64, edit rng: Rng) -> F64 { 1.0 + spread(amount, edit rng) }
