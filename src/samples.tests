// The statistics of whole events, as a physicist would measure them from a run. The other modules'
// tests show that each random draw is fair, and these show that an event is fairly built from them.
import math { tau }
import vectors { Vec3, Vec4, vec3 }
import ./catalog as catalogs
import ./event as events { Event }
import ./helpers { expect_share, expect_uniform, plan_for }
import ./plan { Plan }

const mesons: [u8] = embed "../examples/mesons.txt"

// Every starting particle moves along all three axes, so that no boost is left out.
fn sample(plan: Plan, count: Size, seed: Int = 1) -> List<Event> {
  List.filled_by(count, at => events.generate(plan, vec3(3.0, -4.0, 12.0), seed, at + 1))
}

// Checks how often the particles with this name took each of their channels, in the table's order.
fn expect_odds(plan: Plan, run: [Event], name: Str, odds: [F64]) {
  id = plan.catalog.find(name) else panic("the table has no such particle")
  var counts = plan.catalog.species[id].channels.map(_ => 0)
  for event in run {
    for particle in event.particles {
      if particle.species == id and particle.decay is some(decay) { counts[decay.channel] += 1 }
    }
  }

  expect counts.size == odds.size
  var total = 0.0
  for each in odds { total += each }
  for at, count in counts { expect_share(count, counts.sum(), odds[at] / total) }
}

test "the channels that remain keep their odds in every generation" {
  plan = plan_for("""
    particle A 10; particle B 4; particle C 1; particle g 0
    decay A 50 B B B; decay A 2 B B; decay A 0 g g; decay A 5 B C g; decay A 3 C C
    decay B 1e-60 C g; decay B 1 A g; decay B 3e-60 C C C
    decay C 1e25 g g; decay C 2.5e24 g g g; decay C 1e25 g g
    """)
  run = sample(plan, 10_000)
  expect_odds(plan, run, "A", [0.0, 2.0, 0.0, 5.0, 3.0])
  expect_odds(plan, run, "B", [1.0, 0.0, 3.0])
  expect_odds(plan, run, "C", [4.0, 1.0, 4.0])  // A channel that's listed twice counts as two.
}

// B comes in two generations, and C in three: beside B, and below each B.
test "a forced particle takes its channel in every generation, and the others keep their odds" {
  table = """
    particle A 20; particle X 9; particle B 4; particle C 1; particle g 0
    decay A 2 B C; decay A 5 X B; decay A 3 C C; decay X 1 B B; decay X 3 C g
    decay B 1 g g; decay B 0 C C; decay B 3 C g; decay C 4 g g; decay C 1 g g g
    """
  plan = plan_for(table, forced: ("B", 1))
  run = sample(plan, 10_000)
  expect_odds(plan, run, "B", [0.0, 1.0, 0.0])
  expect_odds(plan, run, "A", [2.0, 5.0, 3.0])
  expect_odds(plan, run, "X", [1.0, 3.0])
  expect_odds(plan, run, "C", [4.0, 1.0])
}

test "a rare channel is taken at its own rate" {
  plan = plan_for("particle A 1; particle g 0; decay A 0.001 g g; decay A 0.999 g g")
  expect_odds(plan, sample(plan, 100_000), "A", [1.0, 999.0])
}

test "the sample table's particles decay at its odds" {
  (name, odds): (Str, List<F64>) = each(
    ("B0", [0.049, 0.0176, 4.5e-4, 2.9e-4]),
    ("psi(2S)", [0.347, 0.182, 0.0]),
    ("D*-", [0.677, 0.307, 0.016]),
    ("K0S", [0.692, 0.307]),
  )
  catalog = catalogs.parse(mesons.utf8_lossy())
  plan = Plan(catalog, catalog.find(name) else panic("the table has no such particle"))
  expect_odds(plan, sample(plan, 5000), name, odds)
}

// Each particle has one channel, so a position is the same particle in every event. There are
// decays into two, three and five, at the start of the chain and further down.
const one_shape = """
  particle A 12; particle B 5; particle C 2; particle d 0.5; particle e 0.1; particle g 0
  decay A 1 C B C; decay B 1 g e C d g; decay C 1 d e
  """

fn four_momentum(event: Event, at: Size) -> Vec4<F64> {
  motion = event.particles[at].motion
  Vec4.of(motion.momentum, motion.energy)
}

// Returns the direction of `moving` in the rest frame of `frame`. This is the textbook's boost, and
// not the program's.
fn direction_in(frame: Vec4<F64>, moving: Vec4<F64>) -> Vec3<F64> {
  velocity = frame.xyz() * (1.0 / frame.w)
  gamma = 1.0 / (1.0 - velocity.length_squared()).sqrt()
  axis = velocity.normalize_or_zero()
  along = axis * ((gamma - 1.0) * axis.dot(moving.xyz()))
  (moving.xyz() + along - velocity * (gamma * moving.w)).normalize_or_zero()
}

// Returns a particle's direction as seen from its parent at rest.
fn direction(event: Event, at: Size) -> Vec3<F64> {
  parent = event.particles[at].parent else panic("the starting particle has no parent")
  direction_in(four_momentum(event, parent), four_momentum(event, at))
}

// Between unit vectors that favor no angle, the cosine is spread evenly from -1 to 1.
fn expect_any_angle(cosines: [F64]) { expect_uniform(cosines.map(cosine => (cosine + 1.0) / 2.0)) }

// The slanted axes catch a link between two components, which x, y and z alone would miss.
fn expect_isotropic(directions: [Vec3<F64>]) {
  axes = [
    vec3(1.0, 0.0, 0.0),
    vec3(0.0, 1.0, 0.0),
    vec3(0.0, 0.0, 1.0),
    vec3(0.6, 0.8, 0.0),
    vec3(0.0, 0.6, 0.8),
    vec3(0.8, 0.0, 0.6),
  ]
  for axis in axes { expect_any_angle(directions.map(each => each.dot(axis))) }
  expect_uniform(directions.map(each => each.y.atan2(each.x) / tau + 0.5))
}

test "no daughter favors a direction in its parent's frame" {
  table = each(one_shape, "particle A 1; particle b 0.3; particle g 0; decay A 1 b g")
  run = sample(plan_for(table), 4000)
  for at, particle in run[0].particles {
    parent = particle.parent else continue
    expect_isotropic(run.map(event => direction(event, at)))

    // Spin is ignored, so the parent's own line of flight is no different.
    expect_any_angle(run.map(event => {
      direction(event, at).dot(four_momentum(event, parent).xyz().normalize_or_zero())
    }))
  }
}

// Returns the positions of each three daughters of one decay, in every order.
fn sibling_triples(event: Event) -> List<(Size, Size, Size)> {
  var triples = List<(Size, Size, Size)>()
  for particle in event.particles {
    decay = particle.decay else continue
    for a in decay.start..decay.end {
      for b in decay.start..decay.end {
        for c in decay.start..decay.end {
          if a != b and b != c and a != c { triples.push((a, b, c)) }
        }
      }
    }
  }

  triples
}

test "daughters favor no plane, and neither handedness" {
  run = sample(plan_for(one_shape), 4000)
  for (a, b, c) in sibling_triples(run[0]) {
    if not a < b < c { continue }
    normals = run.map(event => direction(event, a).cross(direction(event, b)).normalize_or_zero())
    expect_isotropic(normals)

    // The daughters of a decay into three lie in one plane, so they have no handedness.
    if run[0].particles[a].parent == 0 { continue }
    is_right_handed = List.filled_by(run.size, at => normals[at].dot(direction(run[at], c)) > 0.0)
    expect_share(is_right_handed.count(each => each), run.size, 0.5)
  }
}

// For three daughters, this says that each slice of the Dalitz plot is flat.
test "in the rest frame of any two daughters, they favor no angle to a third" {
  run = sample(plan_for(one_shape), 4000)
  for (a, b, c) in sibling_triples(run[0]) {
    if a > b { continue }
    expect_any_angle(run.map(event => {
      pair = four_momentum(event, a) + four_momentum(event, b)
      direction_in(pair, four_momentum(event, a)).dot(direction_in(pair, four_momentum(event, c)))
    }))
  }
}

test "proper times are exponential, with the table's means" {
  run = sample(plan_for("{one_shape}; lifetime A 0.455; lifetime B 1e25; lifetime C 1e-60"), 10_000)
  for at, mean in [0.455, 1e-60, 1e25, 1e-60] {
    times = run.filter_map(event => event.particles[at].decay?.lived)
    expect_uniform(times.map(lived => (-lived / mean).exp()))
    expect_share(times.count(lived => lived > 5.0 * mean), run.size, (-5.0).exp())
  }
}

test "two particles of one kind take the same channel half of the time" {
  plan = plan_for(
    "particle A 5; particle B 1; particle g 0; decay A 1 B B; " + "decay B 1 g g; decay B 1 g g g"
  )
  run = sample(plan, 10_000)
  same = run.count(event => event.particles[1].decay?.channel == event.particles[2].decay?.channel)
  expect_share(same, run.size, 0.5)
}

// Each decay has two equally likely channels, with the same daughters so that events keep one
// shape. Half of all proper times are below 1, since each lifetime is 1 / ln 2.
const coin_tosses = """
  particle A 10; particle B 4; particle C 1; particle g 0
  decay A 1 B B; decay A 1 B B; decay B 1 C g; decay B 1 C g; decay C 1 g g g; decay C 1 g g g
  lifetime A 1.442695; lifetime B 1.442695; lifetime C 1.442695
  """

// Reads each decay as five tosses of a fair coin: its channel, its time, and the signs of its
// direction.
fn tosses(event: Event) -> List<Bool> {
  var outcomes = List<Bool>()
  for particle in event.particles {
    decay = particle.decay else continue
    Vec3 { x, y, z } = direction(event, decay.end - 1)
    outcomes.extend([decay.channel == 0, decay.lived < 1.0, x > 0.0, y > 0.0, z > 0.0])
  }

  outcomes
}

// Checks that any two columns agree in half of the rows.
fn expect_independent(rows: [List<Bool>]) {
  for second in 0..rows[0].size {
    for first in 0..second {
      expect_share(rows.count(row => row[first] == row[second]), rows.size, 0.5)
    }
  }
}

test "no channel, time or direction in an event depends on another" {
  set_time_limit(120s)
  rows = sample(plan_for(coin_tosses), 100_000).map(tosses)
  expect rows[0].size == 25
  expect_independent(rows)
}

test "nothing in an event depends on the event before it" {
  rows = sample(plan_for(coin_tosses), 10_000).map(tosses)
  expect_independent(List.filled_by(rows.size / 2, at => rows[2 * at] + rows[2 * at + 1]))
}

test "nothing in an event depends on the next seed's event of that number" {
  plan = plan_for(coin_tosses)
  first = sample(plan, 5000, seed: 1).map(tosses)
  second = sample(plan, 5000, seed: 2).map(tosses)
  expect_independent(List.filled_by(first.size, at => first[at] + second[at]))
}

// A stream that was used twice would give some particle the same direction twice.
test "no decay is repeated, in a run or in another seed's" {
  plan = plan_for(coin_tosses)
  var directions = Set<Int>(), count = 0
  for seed in -3..=3 {
    for event in sample(plan, 100, seed) {
      for particle in event.particles {
        decay = particle.decay else continue

        // Rounding hides the last digits, which differ after different boosts.
        directions.add(Int((direction(event, decay.start).z * 1e10).round()))
        count += 1
      }
    }
  }

  expect directions.size == count and count == 3500
}

test "no proper time is repeated, in a run or in another seed's" {
  plan = plan_for(coin_tosses)
  var times = Set<u64>()
  for seed in -3..=3 {
    for event in sample(plan, 100, seed) {
      for particle in event.particles {
        if particle.decay is some(decay) { times.add(decay.lived.bits()) }
      }
    }
  }

  expect times.size == 3500
}
