import vectors { vec3 }

test "a boost to 3/5 of light speed, worked by hand" {
  parent = Motion(4.0, vec3(0.0, 0.0, 3.0))
  expect parent.energy == 5.0
  expect Motion(8.0, Vec3.zero()).boosted(parent).momentum == vec3(0.0, 0.0, 6.0)

  // Light is shifted by a factor of two, up if it goes forward and down if it goes backward.
  expect Motion(0.0, vec3(0.0, 0.0, 1.0)).boosted(parent).energy.is_near(2.0, 1e-15)
  expect Motion(0.0, vec3(0.0, 0.0, -1.0)).boosted(parent).energy.is_near(0.5, 1e-15)
  expect Motion(0.0, vec3(1.0, 0.0, 0.0)).boosted(parent).momentum == vec3(1.0, 0.0, 0.75)
}

type Small = Int where -9 <= it <= 9

fn vector(parts: [Small; 3]) -> Vec3<F64> { vec3(F64(parts[0]), F64(parts[1]), F64(parts[2])) }

test "a boost matches the textbook's, at speeds where that is accurate" (
  own: [Small; 3],
  parents: [Small; 3],
  mass: Small,
) {
  particle = Motion(F64(mass.abs()), vector(own))
  parent = Motion(2.0, vector(parents))
  velocity = parent.momentum * (1.0 / parent.energy)
  gamma = 1.0 / (1.0 - velocity.length_squared()).sqrt()
  direction = velocity.normalize_or_zero()
  expected = particle.momentum
    + direction * ((gamma - 1.0) * direction.dot(particle.momentum))
    + velocity * (gamma * particle.energy)

  boosted = particle.boosted(parent)
  expect (boosted.momentum - expected).length() < 1e-10
  expect (boosted.energy - gamma * (particle.energy + velocity.dot(particle.momentum))).abs()
    < 1e-10
}

test "a boost is still right where the speed rounds to light's" {
  gamma = each(1e8, 1e16, 1e24)
  boosted = Motion(4.0, vec3(3.0, 0.0, 0.0)).boosted(Motion(1.0, vec3(0.0, 0.0, gamma)))
  expect boosted.mass == 4.0 and boosted.momentum.x == 3.0
  expect (boosted.momentum.z / gamma - 5.0).abs() < 1e-14
}

test "an imbalance in any of the four components is noticed" {
  parent = Motion(10.0, Vec3.zero())
  first = Motion(3.0, vec3(4.0, 0.0, 0.0))
  expect is_balanced(parent, [first, Motion(3.0, vec3(-4.0, 0.0, 0.0))])
  expect not is_balanced(parent, [first, Motion(3.0 + 1e-10, vec3(-4.0, 0.0, 0.0))])

  nudge = each(vec3(1e-10, 0.0, 0.0), vec3(0.0, -1e-10, 0.0), vec3(0.0, 0.0, 1e-10))
  expect not is_balanced(parent, [Motion(10.0, nudge)])
}

test "the sum's own rounding doesn't unbalance a decay into very many daughters" {
  daughters = List.filled(1_000_000, Motion(0.1, Vec3.zero()))
  expect is_balanced(Motion(100_000.0, Vec3.zero()), daughters)
}
