// Writes events out. Each number has all the digits that it takes to read back the same float.
import ./catalog { Catalog }
import ./event { Event, Particle }

// A particle that's waiting to be drawn, and how much of the margin is its own.
data Branch { at: Size, margin_size: Size, is_last: Bool }

// Draws each particle on a line of its own, below its parent.
pub fn write_tree<E>(catalog: Catalog, event: Event, add: fn([u8]) fails E) {
  add("event {event.number}\n")
  var margin = "", waiting: List<Branch> = [Branch { at: 0, margin_size: 0, is_last: true }]
  while waiting.pop() is some(branch) {
    particle = event.particles[branch.at]
    margin.truncate(branch.margin_size)
    if particle.parent is not none {
      add(margin)
      add(if branch.is_last { "└─ " } else { "├─ " })
      margin.add(if branch.is_last { "   " } else { "│  " })
    }

    add(describe(catalog, particle))
    decay = particle.decay else continue
    for at in reverse decay.start..decay.end {
      waiting.push(Branch { at, margin_size: margin.size, is_last: at == decay.end - 1 })
    }
  }

  add("\n")
}

fn describe(catalog: Catalog, particle: Particle) -> Text {
  name = catalog.species[particle.species].name
  motion = particle.motion
  p = motion.momentum
  "{name}  m={motion.mass}  E={motion.energy}  p=({p.x}, {p.y}, {p.z})\n"
}
