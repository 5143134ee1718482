// Simple solids for tests, whose sizes are known without the code that makes real stones.
import vectors { vec3 }
import ./chip { Chip, Stone }
import ./geometry { Point }

pub fn at(x: Int, y: Int, z: Int) -> Point { Point { x, y, z } }

// An octahedron, whose six corners are `radius` from its center.
pub fn diamond(center: Point, radius: Int, kind: Size = 0) -> Chip {
  r = F64(radius)
  corners = [vec3(r, 0.0, 0.0), vec3(0.0, r, 0.0), vec3(0.0, 0.0, r)]
  Chip(kind, Frozen.of(Stone.around(corners.flat_map(corner => [corner, -corner]))), center)
}
