// Counts the particles and decays in a run's events.
import printf
import unicode
import ./channels
import ./event { Event }
import ./motion
import ./plan { Plan }

pub type Summary {
  events: Int = 0,
  particles: List<Int>,        // for each species
  escapes: List<Int>,          // for each species
  decays: List<List<Int>>,     // for each channel of each species
  worst_imbalance: F64 = 0.0,  // as a share of the parent's energy
}

pub fn Summary.new(plan: Plan) -> Summary {
  Summary {
    particles: plan.catalog.species.map(_ => 0),
    escapes: plan.catalog.species.map(_ => 0),
    decays: plan.catalog.species.map(species => species.channels.map(_ => 0)),
  }
}

pub fn Summary.add(edit self, event: Event) {
  @events += 1
  for particle in event.particles {
    @particles[particle.species] += 1
    if particle.has_escaped { @escapes[particle.species] += 1 }
    decay = particle.decay else continue
    @decays[particle.species][decay.channel] += 1

    daughters = event.particles[decay.start..decay.end].map(daughter => daughter.motion)
    imbalance = motion.imbalance(particle.motion, daughters) / particle.motion.energy
    @worst_imbalance = max(@worst_imbalance, imbalance)
  }
}

// Leaves out the species that no event had.
pub fn Summary.report(self, plan: Plan, seed: Int) -> Text {
  var particles: List<List<Text>> = [["particle", "count", "per event"]]
  var decays: List<List<Text>> = [["channel", "fraction", "expected", "observed", "count"]]
  for id, species in plan.catalog.species {
    count = @particles[id]
    if count == 0 { continue }
    var fate: Text = if species.is_stable() { "stable" } else { "decays" }
    if @escapes[id] > 0 { fate.add(", {@escapes[id]} escaped") }
    particles.push([species.name, "{count}", per_event(count, @events), fate])
    decays.append(@channel_rows(plan, id))
  }

  name = plan.catalog.species[plan.start].name
  var sections: List<Text> = ["{@events.with_noun("event", "events")} of {name}, seed {seed}\n"]
  if particles.size > 1 {
    sections.push(unicode.format_table(particles, [:left, :right, :right]))
  }

  if decays.size > 1 {
    sections.push(unicode.format_table(decays, [:left, :right, :right, :right, :right]))
    worst = printf.format_double(@worst_imbalance, 'g', 2)
    sections.push("worst four-momentum imbalance: {worst} of the parent's energy\n")
  }

  sections.join("\n")
}

fn Summary.channel_rows(self, plan: Plan, id: Size) -> List<List<Text>> {
  species = plan.catalog.species[id]
  expected = channels.unforced_odds(plan.catalog, species)
  repeats = species.repeats_of_forced()
  decayed = @decays[id].sum()
  var rows = List<List<Text>>()
  for at, channel in species.channels {
    is_closed = channels.is_closed(plan.catalog, species, channel)
    count = @decays[id][at]
    var row: List<Text> = [
      "{species.name} -> {plan.catalog.names(channel.daughters)}",
      "{channel.rounded_fraction}",
      if is_closed { "closed" } else { percent(expected[at]) },
      if decayed == 0 { "-" } else { percent(F64(count) / F64(decayed)) },
      "{count}",
    ]
    if species.forced == at { row.push("forced") }
    if repeats.has(at) { row.push("same daughters") }
    rows.push(row)
  }

  rows
}

// It has four decimals from 0.01 up, and one more for each power of ten below that. They're counted
// in integers, since a float could round a rate up to the next power.
fn per_event(count: Int, events: Int) -> Text {
  require count > 0

  var places = 4, scaled = i128(count) * 100
  while scaled < events {
    places += 1
    scaled *= 10
  }

  (F64(count) / F64(events)).to_fixed(places)
}

// It keeps significant digits, so that a rare channel doesn't look like an impossible one.
fn percent(share: F64) -> Text { "{printf.format_double(100.0 * share, 'g', 5)}%" }
