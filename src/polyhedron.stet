// Convex solids and their faces, in floating point. These make and draw stones. They never decide
// whether two chips overlap.
import vectors { Vec3 }

// A cut through space. It keeps the points whose `dot(normal)` is at most `distance`.
pub data Plane { normal: Vec3<F64>, distance: F64 }

// The corners of a flat, convex shape, in order around it. It's empty if nothing is left.
pub type Polygon = List<Vec3<F64>>

pub fn Plane.cuts(self, polygon: [Vec3<F64>]) -> Bool {
  polygon.any(corner => corner.dot(@normal) > @distance)
}

pub fn Plane.clip(self, polygon: [Vec3<F64>]) -> Polygon {
  var kept = Polygon()
  for index, from in polygon {
    to = polygon[(index + 1) % polygon.size]
    (from_height, to_height) = (from.dot(@normal) - @distance, to.dot(@normal) - @distance)
    if from_height <= 0.0 { kept.push(from) }
    if (from_height <= 0.0) != (to_height <= 0.0) {
      kept.push(from.mix(to, from_height / (from_height - to_height)))
    }
  }

  kept
}

pub fn area(polygon: [Vec3<F64>]) -> F64 {
  var total = 0.0
  for index in 2..polygon.size {
    total += (polygon[index - 1] - polygon[0]).cross(polygon[index] - polygon[0]).length() / 2.0
  }

  total
}

// A square that lies in the plane, and is `2 * radius` wide. The normal has to be a unit vector.
fn Plane.square(self, radius: F64) -> Polygon {
  across = (@normal.unit_perpendicular() else panic("a normal isn't zero")) * radius
  up = @normal.cross(across)
  center = @normal * @distance
  [center + across + up, center - across + up, center - across - up, center + across - up]
}

// Returns what the other planes leave of the one at `index`. It may be cut short beyond `radius`.
pub fn face_of(planes: [Plane], index: Size, radius: F64) -> Polygon {
  var face = planes[index].square(2.0 * radius)
  for other_index, other in planes {
    if other_index != index { face = other.clip(face) }
  }

  face
}

pub data Polyhedron { corners: List<Vec3<F64>>, volume: F64 }

// Returns what the planes leave around the origin, or none if that reaches as far as `radius`.
// Their normals have to be unit vectors. A corner is listed once for each face that it's on.
pub fn Polyhedron.between(planes: [Plane], radius: F64) -> Polyhedron? {
  var corners = List<Vec3<F64>>(), volume = 0.0
  for index, plane in planes {
    face = face_of(planes, index, radius)

    // Each face is the base of a pyramid whose tip is at the origin.
    volume += area(face) * plane.distance / 3.0
    corners.append(face)
  }

  if corners.is_empty() or corners.any(corner => corner.length() >= radius) { return none }
  Polyhedron { corners, volume }
}
