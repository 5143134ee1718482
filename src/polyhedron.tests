import vectors { vec3 }

fn cube_planes() -> List<Plane> {
  [vec3(1.0, 0.0, 0.0), vec3(0.0, 1.0, 0.0), vec3(0.0, 0.0, 1.0)].flat_map(normal => {
    [Plane { normal, distance: 1.0 }, Plane { normal: -normal, distance: 1.0 }]
  })
}

test "a cube has its volume, and loses a sixth of a unit with a corner" {
  cube = Polyhedron.between(cube_planes(), 5.0) else panic("a cube is closed")
  expect (cube.volume - 8.0).abs() < 1e-9

  root = F64(3).sqrt()
  cut = Plane { normal: vec3(1.0, 1.0, 1.0) / root, distance: 2.0 / root }
  chipped = Polyhedron.between(cube_planes() + [cut], 5.0) else panic("it's still closed")
  expect (chipped.volume - (8.0 - 1.0 / 6.0)).abs() < 1e-9
}

test "a solid that's open, or too large, is refused" {
  expect Polyhedron.between(cube_planes()[1..], 5.0) is none
  expect Polyhedron.between(cube_planes(), 1.7) is none
}
