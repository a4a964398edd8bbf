// A cylinder around the z axis, and what it sees of an event.
//
// It's given the event whole, and draws nothing, so every detector sees the same events.
import ./event { Decay, Event, Particle }
import ./flight { Point }

pub data Detector { radius: F64, half_length: F64 }

fn Detector.contains(self, point: Point) -> Bool {
  point.x * point.x + point.y * point.y <= @radius * @radius and point.z.abs() <= @half_length
}

// Returns the event less the descendants of each particle that would decay outside, even those that
// would come back in.
pub fn Detector.observe(self, whole: Event) -> Event uses nothing {
  var seen: List<Particle> = [whole.particles[0]], at = 0
  while at < seen.size {
    // From `at` on, a decay still gives its daughters' positions in the whole event.
    if seen[at].decay is some(decay) {
      if @contains(seen[at].decay_point()) {
        start = seen.size
        seen.extend(whole.particles[decay.start..decay.end].map(daughter => Particle {
          ..daughter,
          parent: at,
        }))

        seen[at].decay = Decay { ..decay, start, end: seen.size }
      } else {
        seen[at].decay = none
        seen[at].has_escaped = true
      }
    }

    at += 1
  }

  Event { number: whole.number, particles: seen }
}
