import vectors { vec3 }
import ./event as events
import ./helpers { plan_for }

test "the detector is a cylinder, and its surface is inside" {
  detector = Detector { radius: 5.0, half_length: 2.0 }
  sign = each(1.0, -1.0)
  rim = Point { ct: 1e100, x: 3.0 * sign, y: 4.0, z: 2.0 * sign }
  expect detector.contains(rim)
  expect not detector.contains(Point { ..rim, x: 3.000000000000002 * sign })
  expect not detector.contains(Point { ..rim, y: 4.000000000000002 * sign })
  expect not detector.contains(Point { ..rim, z: 2.0000000000000004 * sign })
}

const cascade = """
  particle A 20; particle B 6; particle C 2; particle D 0.5; particle g 0
  decay A 1 B g B; decay A 1 C B; decay B 1 C C; decay B 1 g D C; decay C 1 D g; decay D 1 g g
  lifetime A 1; lifetime B 1; lifetime C 1; lifetime g 1e25
  """

fn cascade_event(seed: Int) -> Event {
  events.generate(plan_for(cascade), vec3(3.0, -4.0, 12.0), seed, 7)
}

// A plain model, from README.md's rule. It finds a decay's place from its daughters' origin.
fn would_escape(detector: Detector, whole: Event, at: Size) -> Bool {
  whole.particles.any(other => {
    Point { x, y, z, .. } = other.origin
    other.parent == at and (x.hypot(y) > detector.radius or z.abs() > detector.half_length)
  })
}

fn is_lost(detector: Detector, whole: Event, at: Size) -> Bool {
  parent = whole.particles[at].parent else return false
  would_escape(detector, whole, parent) or is_lost(detector, whole, parent)
}

fn modeled(detector: Detector, whole: Event) -> Event {
  kept = List
    .filled_by(whole.particles.size, at => Size(at))
    .filter(at => not is_lost(detector, whole, at))
  particles = kept.map(at => {
    var particle = whole.particles[at]
    if particle.parent is some(parent) { particle.parent = kept.find(parent) }
    particle.has_escaped = would_escape(detector, whole, at)
    if particle.has_escaped { particle.decay = none }
    if edit particle.decay is some(decay) {
      decay.start = kept.count(other => other < decay.start)
      decay.end = kept.count(other => other < decay.end)
    }

    particle
  })

  Event { number: whole.number, particles }
}

test "a detector sees what a plain model does" (seed: Int) {
  detector = Detector { radius: each(1e-60, 0.5, 3.0, 1e25), half_length: each(1.0, 4.0, 1e25) }
  whole = cascade_event(seed)
  expect detector.observe(whole) == modeled(detector, whole)
}

test "an escaped particle's descendants are lost, even if they'd decay back inside" {
  detector = Detector { radius: 1.0, half_length: 2.0 }
  var returns = 0
  for seed in 0..4000 {
    whole = cascade_event(seed)
    expect detector.observe(whole) == modeled(detector, whole)
    for at, particle in whole.particles {
      is_inside = particle.decay is not none and not would_escape(detector, whole, at)
      if is_inside and is_lost(detector, whole, at) { returns += 1 }
    }
  }

  expect returns > 10
}
