// A cylinder around the z axis, and what it sees of an event.
//
// It's given the event whole, and draws nothing, so every detector sees the same events.
import ./event { Decay, Event, Particle }
import ./flight { Point }

pub data Detector { radius: F64, half_length: F64 }

fn Detector.contains(self, point: Point) -> Bool {
  point.x * point.x + point.y * point.y <= @radius * @radius and point.z.abs() <= @half_length
}

// Returns the event less the descendants of each particle that would decay outside, even those that
// would come back in.
pub fn Detector.observe(self, whole: Event) -> Event uses nothing {
  proved require whole.particles.size > 0 and whole.particles[0].parent is none

  claim result.number == whole.number
  claim every particle in result.particles { not @misses_decay_of(particle) }
  claim event.is_tree(result.particles)
  claim any sources: [Size] { @is_view(whole.particles, result.particles, sources) }

  var seen: List<Particle> = [whole.particles[0]], at = 0
  spec var sources: [Size] = [0]
  while at < seen.size {
    invariant at <= seen.size and sources.size == seen.size and sources.first() == 0
    invariant every i in 0..at { @shows(whole.particles, seen, sources, i) }
    invariant every particle in seen {
      if particle.parent is some(parent) { parent < at }
    }

    // From `at` on, a decay still gives its daughters' positions in the whole event.
    invariant every i in at..seen.size {
      sources[i] < whole.particles.size
        and identical(seen[i], Particle { ..whole.particles[sources[i]], parent: seen[i].parent })
    }

    if seen[at].decay is some(decay) {
      if @contains(seen[at].decay_point()) {
        start = seen.size
        seen.extend(whole.particles[decay.start..decay.end].map(daughter => Particle {
          ..daughter,
          parent: at,
        }))

        spec sources += range_list(decay.start, decay.end).map(source => Size(source))
        seen[at].decay = Decay { ..decay, start, end: seen.size }
      } else {
        seen[at].decay = none
        seen[at].has_escaped = true
      }
    }

    at += 1
  }

  Event { number: whole.number, particles: seen }
}

// The particle decays outside the cylinder. This is README.md's rule, so it doesn't use `contains`.
spec fn Detector.misses_decay_of(self, particle: Particle) -> Bool {
  done = particle.decay else return false
  Point { x, y, z, .. } = flight.end_of_flight(particle.origin, done.lived, particle.motion)
  not (x * x + y * y <= @radius * @radius and z.abs() <= @half_length)
}

// `sources` gives each seen particle's position in the whole event.
spec fn Detector.is_view(self, whole: [Particle], seen: [Particle], sources: [Size]) -> Bool {
  sources.size == seen.size
    and sources.first() == 0
    and every at in 0..seen.size { @shows(whole, seen, sources, at) }
}

// The particle is as it was. If it would decay outside it has escaped, and otherwise it has the
// same decay, into all of the same daughters.
spec fn Detector.shows(
  self,
  whole: [Particle],
  seen: [Particle],
  sources: [Size],
  at: Size,
) -> Bool {
  particle = seen.get(at) else return false
  source = sources.get(at) else return false
  original = whole.get(source) else return false
  is_same = particle.species == original.species
    and identical(particle.motion, original.motion)
    and identical(particle.origin, original.origin)

  if not is_same { return false }
  if @misses_decay_of(original) { return particle.has_escaped and particle.decay is none }
  if particle.has_escaped != original.has_escaped { return false }

  done = original.decay else return particle.decay is none
  kept = particle.decay else return false
  kept.channel == done.channel
    and identical(kept.lived, done.lived)
    and kept.end - kept.start == done.end - done.start
    and kept.end <= min(seen.size, sources.size)
    and every i in kept.start..kept.end {
      seen[i].parent == at and sources[i] == done.start + i - kept.start
    }
}
