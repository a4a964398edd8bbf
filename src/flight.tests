import vectors { Vec3, vec3 }

const somewhere = Point { ct: 10.0, x: 1.0, y: 2.0, z: -3.0 }

test "a flight, worked by hand" {
  expect somewhere.after(3.0, Motion(2.0, vec3(2.0, -4.0, 5.0)))
    == Point { ct: 20.5, x: 4.0, y: -4.0, z: 4.5 }
}

test "a particle at rest only gets older" {
  expect somewhere.after(0.5, Motion(0.3, Vec3.zero())) == Point { ..somewhere, ct: 10.5 }
}

test "a flight is still right where the speed rounds to light's" {
  (mass, gamma) = each((1e17, 1e8), (1.0, 1e25), (1e-60, 1e85))
  end = starting_point.after(1e25, Motion(mass, vec3(mass, 0.0, -1e25)))
  expect end.x == 1e25 and end.y == 0.0
  expect (end.z / gamma).is_near(-1e25, 1e10) and (end.ct / gamma).is_near(1e25, 1e10)
}
