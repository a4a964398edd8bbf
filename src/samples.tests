// The statistics of whole events, as a physicist would measure them from a run. The other modules'
// tests show that each random draw is fair, and these show that an event is fairly built from them.
import vectors { vec3 }
import ./catalog as catalogs
import ./event as events { Event }
import ./helpers { expect_share, plan_for }
import ./plan { Plan }

const mesons: [u8] = embed "../examples/mesons.txt"

// Every starting particle moves along all three axes, so that no boost is left out.
fn sample(plan: Plan, count: Size, seed: Int = 1) -> List<Event> {
  List.filled_by(count, at => events.generate(plan, vec3(3.0, -4.0, 12.0), seed, at + 1))
}

// Checks how often the particles with this name took each of their channels, in the table's order.
fn expect_odds(plan: Plan, run: [Event], name: Str, odds: [F64]) {
  id = plan.catalog.find(name) else panic("the table has no such particle")
  var counts = plan.catalog.species[id].channels.map(_ => 0)
  for event in run {
    for particle in event.particles {
      if particle.species == id and particle.decay is some(decay) { counts[decay.channel] += 1 }
    }
  }

  expect counts.size == odds.size
  var total = 0.0
  for each in odds { total += each }
  for at, count in counts { expect_share(count, counts.sum(), odds[at] / total) }
}

test "the channels that remain keep their odds in every generation" {
  plan = plan_for("""
    particle A 10; particle B 4; particle C 1; particle g 0
    decay A 50 B B B; decay A 2 B B; decay A 0 g g; decay A 5 B C g; decay A 3 C C
    decay B 1e-60 C g; decay B 1 A g; decay B 3e-60 C C C
    decay C 1e25 g g; decay C 2.5e24 g g g; decay C 1e25 g g
    """)
  run = sample(plan, 10_000)
  expect_odds(plan, run, "A", [0.0, 2.0, 0.0, 5.0, 3.0])
  expect_odds(plan, run, "B", [1.0, 0.0, 3.0])
  expect_odds(plan, run, "C", [4.0, 1.0, 4.0])  // A channel that's listed twice counts as two.
}

test "a rare channel is taken at its own rate" {
  plan = plan_for("particle A 1; particle g 0; decay A 0.001 g g; decay A 0.999 g g")
  expect_odds(plan, sample(plan, 100_000), "A", [1.0, 999.0])
}

test "the sample table's particles decay at its odds" {
  (name, odds): (Str, List<F64>) = each(
    ("B0", [0.049, 0.0176, 4.5e-4, 2.9e-4]),
    ("psi(2S)", [0.347, 0.182, 0.0]),
    ("D*-", [0.677, 0.307, 0.016]),
    ("K0S", [0.692, 0.307]),
  )
  catalog = catalogs.parse(mesons.utf8_lossy())
  plan = Plan(catalog, catalog.find(name) else panic("the table has no such particle"))
  expect_odds(plan, sample(plan, 5000), name, odds)
}
