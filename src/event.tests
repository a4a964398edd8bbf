import vectors { vec3 }
import ./helpers { plan_for }

const cascade = """
  particle A 5; particle B 1; particle c 0.000511; particle g 0
  decay A 1 B B c; decay A 1 B g; decay A 9 A c; decay B 1 c c g g; decay B 1 g g
  """

test "a chain goes on until only stable particles are left" {
  plan = plan_for("particle A 5; particle B 1; particle g 0; decay A 1 B g B; decay B 1 g g")
  particles = generate(plan, Vec3.zero(), 1, 1).particles
  expect plan.catalog.names(particles.map(each => each.species)) == "A B g B g g g g"
  expect particles.map(each => each.parent) == [none, 0, 0, 0, 1, 1, 3, 3]
  expect particles[3].decay == Decay { channel: 0, start: 6, end: 8 }
}

test "a stable particle is an event by itself" {
  [photon] = generate(plan_for("particle g 0"), vec3(3.0, 0.0, 4.0), 1, 1).particles else {
    panic("expected one particle")
  }

  expect photon.motion.energy == 5.0 and photon.decay is none
}

test "the stable particles add up to the starting one, at any speed" (seed: Int) {
  size = each(0.0, 1.0, 1e4, 1e9, 1e25)
  particles = generate(plan_for(cascade), vec3(0.6, -1.0, 0.1) * size, seed, 1).particles
  stable = particles.filter(each => each.decay is none).map(each => each.motion)
  expect motion.imbalance(particles[0].motion, stable) <= 1e-14 * particles[0].motion.energy
}

// Along z, E - pz is (m² + pt²) / (E + pz), which doesn't cancel. So the mass can be rebuilt.
test "near light speed, the stable particles still make up the starting mass" (seed: Int) {
  size = each(1e4, 1e9, 1e17, 1e25)
  var plus = 0.0, minus = 0.0
  for particle in generate(plan_for(cascade), vec3(0.0, 0.0, size), seed, 1).particles {
    if particle.decay is not none { continue }
    Motion { mass, momentum, energy } = particle.motion
    plus += energy + momentum.z
    minus += (mass * mass + momentum.xy().length_squared()) / (energy + momentum.z)
  }

  expect (plus * minus).sqrt().is_near(5.0, 1e-7)
}

test "an event depends on its seed and its number" (seed: i32) {
  plan = plan_for(cascade)
  first = generate(plan, Vec3.zero(), seed, 1).particles
  expect generate(plan, Vec3.zero(), seed, 1).particles == first
  expect generate(plan, Vec3.zero(), seed, 2).particles != first
  expect generate(plan, Vec3.zero(), Int(seed) + 1, 1).particles != first
}

// The library has 2^62 streams for a seed, which would take a million years to use up.
test "a long run doesn't come round to its first event" {
  plan = plan_for(cascade)
  first = generate(plan, Vec3.zero(), 1, 1).particles
  for power in 0..62 {
    expect generate(plan, Vec3.zero(), 1, 1 + (1 << power)).particles != first
  }
}

fn timed_cascade(lifetimes: Str, seed: Int) -> List<Particle> {
  generate(plan_for("{cascade}; {lifetimes}"), vec3(3.0, -4.0, 12.0), seed, 1).particles
}

test "daughters begin where their parent decayed, on its line of flight" (seed: Int) {
  particles = timed_cascade("lifetime A 0.5; lifetime B 20", seed)
  expect particles[0].origin == Point { ct: 0.0, x: 0.0, y: 0.0, z: 0.0 }
  for parent in particles {
    done = parent.decay else continue
    (from, to) = (parent.origin, particles[done.start].origin)
    expect particles[done.start..done.end].all(daughter => daughter.origin == to)

    elapsed = to.ct - from.ct
    path = vec3(to.x - from.x, to.y - from.y, to.z - from.z)
    Motion { mass, momentum, energy } = parent.motion
    expect elapsed > 0.0 and elapsed.is_near(done.lived * energy / mass, 1e-14 * to.ct)
    expect (path - momentum * (elapsed / energy)).length() <= 1e-14 * to.ct
  }
}

test "lifetimes change no channel, energy or momentum" (seed: Int) {
  lifetimes = each("lifetime A 0", "lifetime g 1", "lifetime A 1e-60; lifetime B 1e25")
  expect timed_cascade(lifetimes, seed).map(it => (it.species, it.motion, it.decay?.channel))
    == timed_cascade("", seed).map(it => (it.species, it.motion, it.decay?.channel))
}

test "one particle's lifetime doesn't change how long another lives" (seed: Int) {
  without = timed_cascade("lifetime B 2", seed).map(each => each.decay?.lived)
  both = timed_cascade("lifetime B 2; lifetime A 3", seed).map(each => each.decay?.lived)
  expect without[0] == 0.0 and both[0] != 0.0
  expect without[1..] == both[1..]
}

data GaveUp {}

test "a checkpoint can abandon an event at any step, but can't change it" (seed: Int) {
  plan = plan_for(cascade)
  var steps = 0
  whole = generate(plan, Vec3.zero(), seed, 1, () => { steps += 1 })
  expect whole == generate(plan, Vec3.zero(), seed, 1) and steps > whole.particles.size

  for last_step in [1, steps / 2, steps] {
    var left = last_step
    expect generate(plan, Vec3.zero(), seed, 1, () => {
      left -= 1
      if left == 0 { fail GaveUp {} }
    }) fails GaveUp {}
  }
}
