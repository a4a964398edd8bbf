// Writes events out. Each number has all the digits that it takes to read back the same float.
import json { Json }
import ./catalog { Catalog }
import ./event { Event, Particle }

pub type Format = tree | jsonl

// A deep tree's margins can be far larger than its event, so it goes out in pieces of this size.
const piece_bytes = 65_536

// The text is built in `buffer`. A run passes the same one every time, to save allocating it.
pub fn write<E>(
  format: Format,
  catalog: Catalog,
  event: Event,
  has_detector: Bool,
  edit buffer: Text,
  add: fn([u8]) fails E,
) {
  buffer.clear()
  match format {
    :tree => draw_tree(catalog, event, edit buffer, add)
    :jsonl => json.encode_to(record_of(catalog, event, has_detector), edit buffer)
  }

  buffer.push('\n')
  add(buffer)
}

// A particle that's waiting to be drawn, and how much of the margin is its own.
data Branch { at: Size, margin_size: Size, is_last: Bool }

// Draws each particle on a line of its own, below its parent. The last piece stays in `buffer`.
fn draw_tree<E>(catalog: Catalog, event: Event, edit buffer: Text, add: fn([u8]) fails E) {
  buffer.add("event {event.number}\n")
  var margin = "", waiting: List<Branch> = [Branch { at: 0, margin_size: 0, is_last: true }]
  while waiting.pop() is some(branch) {
    particle = event.particles[branch.at]
    margin.truncate(branch.margin_size)
    if particle.parent is not none {
      buffer.add(margin)
      buffer.add(if branch.is_last { "└─ " } else { "├─ " })
      margin.add(if branch.is_last { "   " } else { "│  " })
    }

    describe(catalog, particle, edit buffer)
    if buffer.size >= piece_bytes {
      add(buffer)
      buffer.clear()
    }

    decay = particle.decay else continue
    for at in reverse decay.start..decay.end {
      waiting.push(Branch { at, margin_size: margin.size, is_last: at == decay.end - 1 })
    }
  }
}

fn describe(catalog: Catalog, particle: Particle, edit buffer: Text) {
  name = catalog.species[particle.species].name
  motion = particle.motion
  p = motion.momentum
  buffer.add("{name}  m={motion.mass}  E={motion.energy}  p=({p.x}, {p.y}, {p.z})")
  if catalog.has_lifetimes {
    origin = particle.origin
    buffer.add("  origin=({origin.ct}, {origin.x}, {origin.y}, {origin.z})")
    if particle.decay is some(decay) { buffer.add("  lived={decay.lived}") }
  }

  if particle.has_escaped { buffer.add("  escaped") }
  buffer.push('\n')
}

data EventRecord { event: Int, particles: List<ParticleRecord> }

// An id is a position in the event's list. A none is left out, and a some(none) is written as null.
data ParticleRecord {
  id: Int,
  name: Str,
  parent: Int??,
  daughters: List<Int>,
  mass: F64,
  energy: F64,
  momentum: [F64; 3],
  origin: [F64; 4]?,
  lived: F64??,
  escaped: Bool?,
}

EventRecord is Json
ParticleRecord is Json

fn record_of(catalog: Catalog, event: Event, has_detector: Bool) -> EventRecord {
  particles = List.filled_by(event.particles.size, id => {
    Particle { species, parent, motion, origin, decay, has_escaped } = event.particles[id]
    ParticleRecord {
      id,
      name: catalog.species[species].name,
      parent: some(parent),
      daughters: if decay is some(d) {
        List.filled_by(d.end - d.start, i => d.start + i)
      } else {
        []
      },
      mass: motion.mass,
      energy: motion.energy,
      momentum: [motion.momentum.x, motion.momentum.y, motion.momentum.z],
      origin: if catalog.has_lifetimes { [origin.ct, origin.x, origin.y, origin.z] } else { none },
      lived: if catalog.has_lifetimes { some(decay?.lived) } else { none },
      escaped: if has_detector { has_escaped } else { none },
    }
  })

  EventRecord { event: event.number, particles }
}
