import ./helpers { expect_share }

test "the momenta that the Particle Data Group lists, in MeV" {
  muon_and_neutrino = Pair { first: 105.6583755, second: 0.0 }
  expect muon_and_neutrino.momentum(139.57039 - 105.6583755).to_fixed(2) == "29.79"

  proton_and_pion = Pair { first: 938.272088, second: 139.57039 }
  expect proton_and_pion.momentum(1115.683 - proton_and_pion.total()).to_fixed(0) == "101"
}

test "just above the threshold, the kinetic energy is Newton's" {
  momentum = Pair { first: 1.0, second: 3.0 }.momentum(1e-30)
  kinetic = momentum * momentum / 2.0 + momentum * momentum / 6.0
  expect (kinetic / 1e-30 - 1.0).abs() < 1e-14
}

test "the daughters balance the parent" (seed: Int, first: u16, second: u16, release: u16) {
  pair = Pair { first: F64(first), second: F64(second) }
  energy = F64(release) + 0.001
  var rng = random.new(seed)
  (a, b) = pair.split(energy, edit rng)
  expect motion.is_balanced(Motion(pair.total() + energy, Vec3.zero()), [a, b])
}

// A sphere's area is spread evenly along any axis.
test "no direction is favored" {
  axis = each(vec3(1.0, 0.0, 0.0), vec3(0.0, 1.0, 0.0), vec3(0.0, 0.0, 1.0), vec3(0.6, 0.8, 0.0))
  var rng = random.new(1), counts = [0; 10]
  for _ in 0..20_000 {
    counts[Int(5.0 + 5.0 * random_direction(edit rng).dot(axis))] += 1
  }

  for count in counts { expect_share(count, 20_000, 0.1) }
}
