// The shape that grinding leaves of a chip.
import vectors { vec3 }
import ./chip { Chip, axis_count, axis_vector }
import ./geometry { rounded }
import ./polyhedron { Plane, Polygon }

// Returns the corners of the chip's section at `z`, in order, as x and y in the slab. It's empty if
// the chip doesn't show there.
pub fn outline(chip: Chip, z: Int) -> List<(Int, Int)> {
  if not (chip.bounds.low.z <= z <= chip.bounds.high.z) { return [] }

  (low, high) = (chip.stone.bounds.low, chip.stone.bounds.high)
  box = [(low.x, low.y), (high.x, low.y), (high.x, high.y), (low.x, high.y)]
  var section: Polygon = box.map(((x, y)) => vec3(F64(x), F64(y), F64(z - chip.center.z)))
  for axis in 0..axis_count {
    front = Plane { normal: axis_vector(axis), distance: F64(chip.stone.high[axis]) }
    back = Plane { normal: -axis_vector(axis), distance: -F64(chip.stone.low[axis]) }
    for plane in [front, back] {
      if plane.cuts(section) { section = plane.clip(section) }
    }
  }

  var corners =
    section.map(corner => (chip.center.x + rounded(corner.x), chip.center.y + rounded(corner.y)))
  corners.dedup()
  if corners.size < 3 { [] } else { corners }
}
