// An event: the starting particle and all that it decays into, as seen in the laboratory.
import random { Rng }
import vectors { Vec3 }
import ./catalog { Catalog }
import ./channels { Menu }
import ./checkpoints { never_stop }
import ./flight { Point, draw_proper_time, starting_point }
import ./motion { Motion }
import ./plan { Plan }

// Room for this many particles saves most events from moving their list as it grows.
const usual_size = 16

// The starting particle comes first, and each generation follows the one before it.
pub data Event { number: Int, particles: List<Particle> }

pub data Particle {
  species: Size,  // a position in the catalog
  parent: Size?,  // a position in the event
  motion: Motion,
  origin: Point = starting_point,
  decay: Decay? = none,
  has_escaped: Bool = false,  // it's unstable, but left a detector before it could decay
}

// The daughters are the event's particles from `start` up to `end`.
pub data Decay {
  channel: Size,  // a position in the species' channels
  start: Size,
  end: Size,
  lived: F64 = 0.0,  // c times the parent's proper time
}

pub fn Particle.decay_point(self) -> Point {
  done = @decay else panic("only a particle that decayed has a decay point")
  @origin.after(done.lived, @motion)
}

// Each event has its own stream of random numbers, so it doesn't depend on the others in a run.
// An event can take minutes, so `checkpoint` is called at each step, and may fail to abandon it.
pub fn generate<E>(
  plan: Plan,
  momentum: Vec3<F64>,
  seed: Int,
  number: Int,
  checkpoint: fn() fails E = never_stop,
) -> Event uses nothing {
  // The event is a tree, which grows from the particle and the momentum that were asked for. The
  // claims after these three are in the order of the rules in NOTES.md.
  claim if succeeds {
    result.particles.size > 0 and result.particles[0].species == plan.start
  }

  claim if succeeds { result.particles[0].motion.momentum == momentum }
  claim if succeeds { is_tree(result.particles) }

  // Energy and momentum balance, because `decay` checks each one and panics if it's off.
  claim if succeeds {
    every particle in result.particles { is_conserved(result.particles, particle) }
  }

  // Every particle keeps its mass.
  claim if succeeds {
    every particle in result.particles { has_its_mass(plan.catalog, particle) }
  }

  // No closed channel is chosen, and every chain goes on until only stable particles are left.
  claim if succeeds {
    every particle in result.particles { is_finished(plan.catalog, result.particles, particle) }
  }

  // Channels keep their odds. Each decay is drawn once, so none is thrown away and tried again.
  claim if succeeds {
    decay.calls.size == result.particles.count(particle => particle.decay is not none)
  }

  // A seed repeats its events. The stream is started once, from this seed and this number.
  claim random.stream.calls.size == 1
  claim before random.stream(its_seed, index) { its_seed == seed and index == number }

  // The first particle begins at the origin, and daughters begin where their parent decayed.
  claim if succeeds {
    result.particles[0].origin == Point { ct: 0.0, x: 0.0, y: 0.0, z: 0.0 }
  }

  claim if succeeds and plan.catalog.has_lifetimes {
    every particle in result.particles { begins_at_its_vertex(result.particles, particle) }
  }

  // Only a detector lets a particle escape.
  claim if succeeds {
    every particle in result.particles { not particle.has_escaped }
  }

  // Lifetimes change no channel or momentum. Those are settled before any proper time is drawn.
  claim before decay(_, _, _, _, _) { draw_proper_time never called }

  // A forced particle never decays by any other channel.
  claim if succeeds {
    every particle in result.particles { obeys_forcing(plan.catalog, particle) }
  }

  var rng = random.stream(seed, number)
  mass = plan.catalog.species[plan.start].rounded_mass
  var particles = List<Particle>()
  particles.reserve(usual_size)
  particles.push(Particle { species: plan.start, parent: none, motion: Motion(mass, momentum) })

  var at = 0
  while at < particles.size {
    // The particles before `at` are finished and the rest are waiting, in what's already a tree.
    // The prover can find this by itself, but only by a long search.
    invariant at <= particles.size
      and (every i in 0..at { is_finished(plan.catalog, particles, particles[i]) })
      and (every i in at..particles.size { particles[i].decay is none })
      and is_tree(particles)

    // Later decays only add particles at the end, so an earlier one stays balanced.
    invariant every i in 0..at { is_conserved(particles, particles[i]) }

    // The particles that are waiting haven't had their draw.
    invariant decay.calls.size == particles.count(particle => particle.decay is not none)

    checkpoint()
    if not plan.catalog.species[particles[at].species].is_stable() {
      (channel, daughters) = decay(plan, particles[at], at, edit rng, checkpoint)
      start = particles.size
      particles.extend(daughters)
      particles[at].decay = Decay { channel, start, end: particles.size }
    }

    at += 1
  }

  // The times are drawn last, so that lifetimes can't change a seed's channels or momenta.
  if plan.catalog.has_lifetimes { add_flights(plan.catalog, edit particles, edit rng) }
  Event { number, particles }
}

// Gives each particle its origin, and each decay its proper time.
fn add_flights(catalog: Catalog, edit particles: List<Particle>, edit rng: Rng) {
  proved require every at, particle in particles {
    if particle.parent is some(parent) { parent < at }
  }

  claim particles.size == (old particles).size
  claim every at, particle in particles { differs_only_in_flight((old particles)[at], particle) }
  claim every particle in particles { begins_at_its_vertex(particles, particle) }

  for at in 0..particles.size {
    // A parent comes before its daughters, so its flight is settled by the time that they need it.
    invariant every i in 0..at { begins_at_its_vertex(particles, particles[i]) }

    if particles[at].parent is some(parent) {
      particles[at].origin = particles[parent].decay_point()
    }

    lifetime = catalog.species[particles[at].species].lifetime
    if edit particles[at].decay is some(done) { done.lived = draw_proper_time(lifetime, edit rng) }
  }
}

// A daughter begins exactly where its parent's flight ends, and not before that flight began.
spec fn begins_at_its_vertex(particles: [Particle], particle: Particle) -> Bool {
  at = particle.parent else return true
  parent = particles.get(at) else return false
  done = parent.decay else return false
  identical(particle.origin, flight.end_of_flight(parent.origin, done.lived, parent.motion))
    and not particle.origin.ct < parent.origin.ct
}

spec fn differs_only_in_flight(before: Particle, after: Particle) -> Bool {
  after.species == before.species
    and after.parent == before.parent
    and identical(after.motion, before.motion)
    and after.has_escaped == before.has_escaped
    and (after.parent is not none or identical(after.origin, before.origin))
    and after.decay?.channel == before.decay?.channel
    and after.decay?.start == before.decay?.start
    and after.decay?.end == before.decay?.end
}

spec fn has_its_mass(catalog: Catalog, particle: Particle) -> Bool {
  particle.species < catalog.species.size
    and particle.motion.mass == catalog.species[particle.species].rounded_mass
}

// A particle is either stable, or has decayed into the daughters of a channel that can happen.
spec fn is_finished(catalog: Catalog, particles: [Particle], particle: Particle) -> Bool {
  species = catalog.species.get(particle.species) else return false
  done = particle.decay else return species.channels.is_empty()
  channels.can_happen(catalog, species, done.channel)
    and done.end <= particles.size
    and done.end - done.start == species.channels[done.channel].daughters.size
    and every i, id in species.channels[done.channel].daughters {
      particles[done.start + i].species == id
    }
}

// A forced particle decays, and by no other channel.
spec fn obeys_forcing(catalog: Catalog, particle: Particle) -> Bool {
  species = catalog.species.get(particle.species) else return false
  species.forced is none or particle.decay?.channel == species.forced
}

// Every particle but the first comes from one earlier decay, and the two name each other. So no
// particle appears from nowhere, and no two decays share a daughter.
pub spec fn is_tree(particles: [Particle]) -> Bool {
  (every at in 0..particles.size { has_its_parent(particles, at) })
    and (every at in 0..particles.size { has_its_daughters(particles, at) })
}

spec fn has_its_parent(particles: [Particle], at: Size) -> Bool {
  particle = particles.get(at) else return false
  parent = particle.parent else return at == 0
  parent < at and particles[parent].decay is some(done) and done.start <= at < done.end
}

spec fn has_its_daughters(particles: [Particle], at: Size) -> Bool {
  particle = particles.get(at) else return false
  done = particle.decay else return true
  done.end <= particles.size and every i in done.start..done.end { particles[i].parent == at }
}

spec fn is_conserved(particles: [Particle], particle: Particle) -> Bool {
  done = particle.decay else return true
  done.start <= done.end <= particles.size
    and motion.balances(particle.motion, particles[done.start..done.end].map(each => each.motion))
}

// Returns the channel and the daughters for the event's particle at `position`.
fn decay<E>(
  plan: Plan,
  parent: Particle,
  position: Size,
  edit rng: Rng,
  checkpoint: fn() fails E,
) -> (Size, List<Particle>) {
  claim if succeeds {
    channels.can_happen(plan.catalog, plan.catalog.species[parent.species], result.0)
  }

  claim if succeeds {
    result.1.map(daughter => daughter.species)
      == plan.catalog.species[parent.species].channels[result.0].daughters
  }

  claim if succeeds {
    every daughter in result.1 {
      has_its_mass(plan.catalog, daughter)
        and daughter.decay is none
        and not daughter.has_escaped
        and daughter.parent == position
    }
  }

  claim if succeeds {
    motion.balances(parent.motion, result.1.map(daughter => daughter.motion))
  }

  // The channel is the outcome of a single pick, from all of the parent's channels that can happen.
  claim Menu.pick.calls.size == 1
  claim if succeeds {
    any Menu.pick(menu, _) returned picked {
      menu.is_for(plan.catalog, plan.catalog.species[parent.species])
        and menu.channels.get(picked) == result.0
    }
  }

  entry = plan.entries[parent.species]
  choice = entry.menu.pick(edit rng)
  motions = entry.spaces[choice].sample(edit rng, checkpoint)
    .map(daughter => daughter.boosted(parent.motion))
  if not motion.is_balanced(parent.motion, motions) { panic("a decay's four-momentum is off") }

  channel = entry.menu.channels[choice]
  ids = plan.catalog.species[parent.species].channels[channel].daughters
  daughters = List.filled_by(ids.size, at => {
    Particle { species: ids[at], parent: position, motion: motions[at] }
  })

  (channel, daughters)
}
