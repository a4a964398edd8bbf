// A decay into any number of daughters, as seen from the parent at rest. The daughters are spread
// evenly over Lorentz-invariant phase space, so every event has the same weight.
//
// All but the two heaviest are drawn independently, as if from a gas, with density
// d³p/E · exp(-kinetic/temperature). The two heaviest then share the four-momentum that's left. The
// draw is kept with odds in proportion to that pair's phase space, times exp(-left/temperature) for
// the kinetic energy that was left to it. That factor cancels the gas's exponentials, so the result
// is exact at any temperature, which only sets how many draws it takes. Those grow as the square of
// the number of daughters, where the usual method of Raubold and Lynch grows exponentially.
import math { pi, tau }
import random { Rng }
import vectors { Vec3 }
import ./checkpoints { never_stop }
import ./exponential
import ./motion { Motion }
import ./two_body { Pair, random_direction }

pub type PhaseSpace {
  pub readonly masses: List<F64>,
  release: F64,            // the parent's mass less the daughters'
  heaviest: (Size, Size),  // positions in `masses`
  temperature: F64,
}

pub fn PhaseSpace.new(take masses: List<F64>, release: F64) -> PhaseSpace {
  require masses.size >= 2, release >= 0.0

  claim identical(result.masses, old masses)

  order = List.filled_by(masses.size, at => Size(at)).sorted_by(at => -masses[at])
  temperature = best_temperature(order[2..].map(at => masses[at]), release)
  PhaseSpace { masses, release, heaviest: (order[0], order[1]), temperature }
}

// Finds roughly the temperature at which the gas leaves a little of the release for the pair.
fn best_temperature(gas: [F64], release: F64) -> F64 {
  if release == 0.0 { return 0.0 }

  var temperature = release
  for _ in 0..5 {
    // A particle's mean kinetic energy is from 1.5 temperatures if it's heavy to 2 if it's light.
    var shares = 0.5
    for mass in gas {
      shares += 1.5 + 0.5 * temperature / (temperature + 1.5 * mass)
    }

    temperature = release / shares
  }

  temperature
}

// Returns the daughters, in the order that their masses were given. It calls `checkpoint` before
// each draw, and gives up if that fails.
pub fn PhaseSpace.sample<E>(
  self,
  edit rng: Rng,
  checkpoint: fn() fails E = never_stop,
) -> List<Motion> {
  claim if succeeds { @has_masses(result) }

  var daughters = @masses.map(mass => Motion(mass, Vec3.zero()))
  if @release == 0.0 { return daughters }

  loop {
    checkpoint()
    remainder = @draw_gas(edit daughters, edit rng) else continue
    (first, second) = @pair().split(remainder.release, edit rng)
    frame = Motion(@pair().total() + remainder.release, remainder.momentum)
    daughters[@heaviest.0] = first.boosted(frame)
    daughters[@heaviest.1] = second.boosted(frame)
    return daughters
  }
}

pub spec fn PhaseSpace.has_masses(self, daughters: [Motion]) -> Bool {
  daughters.size == @masses.size
    and every at, daughter in daughters { daughter.mass == @masses[at] }
}

fn PhaseSpace.pair(self) -> Pair {
  Pair { first: @masses[@heaviest.0], second: @masses[@heaviest.1] }
}

// What the gas leaves for the pair: their total momentum, and the release in their own rest frame.
data Remainder { momentum: Vec3<F64>, release: F64 }

// Draws every daughter but the pair. Returns none if the draw is rejected.
fn PhaseSpace.draw_gas(self, edit daughters: List<Motion>, edit rng: Rng) -> Remainder? {
  claim if @has_masses(old daughters) { @has_masses(daughters) }

  var left = @release, momentum = Vec3<F64>.zero()
  if @masses.size == 2 { return Remainder { momentum, release: left } }

  for at, mass in @masses {
    if at == @heaviest.0 or at == @heaviest.1 { continue }
    kinetic = draw_kinetic_energy(mass, @temperature, edit rng)
    left -= kinetic
    if left <= 0.0 { return none }
    size = (kinetic * (kinetic + 2.0 * mass)).sqrt()
    daughters[at] = Motion(mass, random_direction(edit rng) * size)
    momentum -= daughters[at].momentum
  }

  // This is the pair's invariant mass squared, less its value at the threshold.
  threshold = @pair().total()
  excess = left * (left + 2.0 * threshold) - momentum.length_squared()
  if excess <= 0.0 { return none }

  release = excess / ((threshold * threshold + excess).sqrt() + threshold)
  if not rng.chance(acceptance(@pair(), release, left, @temperature)) { return none }
  Remainder { momentum, release }
}

// This is never above 1, because `release` is at most `left`, and a pair's volume rises with the
// release but no faster than in proportion to it.
fn acceptance(pair: Pair, release: F64, left: F64, temperature: F64) -> F64 {
  volume(pair, release) / volume(pair, temperature) * (-left / temperature).exp()
}

// Returns the size of a pair's phase space, apart from a constant factor.
fn volume(pair: Pair, release: F64) -> F64 { pair.momentum(release) / (pair.total() + release) }

// Draws t with density √(t² + 2mt) · exp(-t/temperature). It proposes from t + √(2mt) in place of
// the root, which is a mix of two gamma distributions, of shapes 2 and 3/2.
fn draw_kinetic_energy(mass: F64, temperature: F64, edit rng: Rng) -> F64 {
  odds_of_shape_two = temperature / (temperature + (0.5 * pi * mass * temperature).sqrt())
  loop {
    share = if rng.chance(odds_of_shape_two) { 1.0 } else { (tau * rng.float()).cos().powi(2) }
    kinetic = temperature * (exponential.draw(edit rng) + share * exponential.draw(edit rng))
    envelope = kinetic + (2.0 * mass * kinetic).sqrt()
    if rng.float() * envelope < (kinetic * (kinetic + 2.0 * mass)).sqrt() { return kinetic }
  }
}
