import vectors { vec3 }
import ./helpers { expect_uniform }

// A mass or an energy anywhere in the range that a table allows.
type Power = Int where -60 <= it <= 22
data Amount { digits: u8, power: Power }

fn Amount.value(self) -> F64 { F64.from_decimal(Int(@digits), @power) }

type Amounts = List<Amount> where 2 <= it.size <= 6

test "daughters of any masses balance a parent at any speed" (
  seed: Int,
  amounts: Amounts,
  release: Amount,
  speed: Amount,
) {
  masses = amounts.map(amount => amount.value())
  var mass = release.value()
  for each in masses { mass += each }
  if mass == 0.0 { return }  // A massless particle has no rest frame, and its decays are refused.

  var rng = random.new(seed)
  parent = Motion(mass, vec3(0.3, -0.5, 0.8) * speed.value())
  daughters = PhaseSpace(masses, release.value()).sample(edit rng)
  expect daughters.map(daughter => daughter.mass) == masses
  expect motion.imbalance(parent, daughters.map(daughter => daughter.boosted(parent)))
    <= 1e-14 * parent.energy
}

test "at the threshold, the daughters are at rest" {
  var rng = random.new(1)
  expect PhaseSpace([1.0, 0.0, 2.0], 0.0).sample(edit rng).map(each => each.energy)
    == [1.0, 0.0, 2.0]
}

test "the odds of keeping a draw are never above 1" (first: Amount, second: Amount, left: u8) {
  pair = Pair { first: first.value(), second: second.value() }
  energy = (F64(left) + 1.0) / 32.0
  expect acceptance(pair, energy, energy, 1.0) <= 1.0
}

// Among n massless daughters, each one's 2E/M has the beta distribution with shapes 2 and n - 2.
test "massless daughters have the known energy spectrum" {
  count = each(3, 4, 8)
  space = PhaseSpace(List.filled(count, 0.0), 2.0)
  var rng = random.new(count)
  samples = List.filled_by(4000, _ => space.sample(edit rng))
  for at in 0..count {
    expect_uniform(samples.map(daughters => {
      x = daughters[at].energy
      (1.0 - x).powi(count - 2) * (1.0 + F64(count - 2) * x)
    }))
  }
}

// There, a daughter's kinetic energy over its greatest has the density √(x(1 - x)).
test "three daughters just above the threshold have the known energy spectrum" {
  space = PhaseSpace([1.0, 5.0, 2.0], 1e-20)
  var rng = random.new(1)
  samples = List.filled_by(4000, _ => space.sample(edit rng))
  for at, mass in space.masses {
    expect_uniform(samples.map(daughters => {
      x = daughters[at].momentum.length_squared() / (2.0 * mass) / (1e-20 * (1.0 - mass / 8.0))
      angle = 4.0 * x.sqrt().asin()
      (angle - angle.sin()) / tau
    }))
  }
}

// Raubold and Lynch's method, as in CERN's GENBOD, for the last daughter alone. It returns that
// daughter's energy, and the event's weight.
fn reference_draw(masses: [F64], release: F64, edit rng: Rng) -> (F64, F64) {
  cuts = List.filled_by(masses.size - 2, _ => rng.float()).sorted_by(cut => cut) + [1.0]
  var rest = masses[0], inner = masses[0], weight = 1.0, energy = 0.0
  for at, mass in masses[1..] {
    rest += mass
    outer = rest + cuts[at] * release
    energy = (outer * outer + mass * mass - inner * inner) / (2.0 * outer)
    weight *= (energy * energy - mass * mass).sqrt()
    inner = outer
  }

  (energy, weight)
}

test "daughters of mixed masses have the same spectra as by another method" {
  masses: List<F64> = each([0.1, 0.0, 0.5], [0.14, 0.94, 0.0, 0.14], [0.3, 0.01, 2.0, 0.0, 0.5])
  space = PhaseSpace(masses, 1.0)
  var rng = random.new(1)
  samples = List.filled_by(4000, _ => space.sample(edit rng))
  for at in 0..masses.size {
    var reordered = copy masses
    reordered.swap(at, masses.size - 1)
    draws = List
      .filled_by(40_000, _ => reference_draw(reordered, 1.0, edit rng))
      .sorted_by(draw => draw.0)

    var below: List<F64> = [0.0]
    for (_, weight) in draws { below.push(below[below.size - 1] + weight) }
    expect_uniform(samples.map(daughters => {
      below[draws.partition_point(draw => draw.0 < daughters[at].energy)] / below[draws.size]
    }))
  }
}
