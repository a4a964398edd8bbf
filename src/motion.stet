// Four-momenta and boosts, with c = 1.
//
// Near light speed, E and |p| agree in all of a float's digits, so neither E² - p² nor 1 - v² can
// be worked out from them. So a particle carries its mass, its energy is derived from that, and
// nothing here uses a velocity.
import vectors { Vec3, Vec4 }

// The most that a decay's energy, or a component of its momentum, may be out of balance, as a share
// of the parent's energy.
pub const tolerance = 1e-12

pub type Motion {
  pub readonly mass: F64,
  pub readonly momentum: Vec3<F64>,
  pub readonly energy: F64,
}
  // The energy is the one that goes with the mass and the momentum, within rounding.
  claim @energy >= 0.0
  claim (@energy * @energy - @momentum.length_squared() - @mass * @mass).abs()
    <= 2e-15 * (@energy * @energy) + 1e-50

// No number of the user's is above 1e25, so no particle's energy is above 2e25.
pub fn Motion.new(mass: F64, momentum: Vec3<F64>) -> Motion {
  require 0.0 <= mass <= 1e26
  require momentum.x.abs() <= 1e26, momentum.y.abs() <= 1e26, momentum.z.abs() <= 1e26

  claim result.mass == mass and result.momentum == momentum

  Motion { mass, momentum, energy: (mass * mass + momentum.length_squared()).sqrt() }
}

// Takes a motion in the rest frame of `parent`, and returns it in the frame where `parent` is
// given.
pub fn Motion.boosted(self, parent: Motion) -> Motion {
  require parent.mass > 0.0

  claim result.mass == @mass

  along = parent.momentum.dot(@momentum) / (parent.energy + parent.mass)
  Motion.new(@mass, @momentum + parent.momentum * ((along + @energy) / parent.mass))
}

// Returns the largest of the four differences between a parent and the sum of its daughters.
pub fn imbalance(parent: Motion, daughters: [Motion]) -> F64 {
  (total([parent]) - total(daughters)).max_abs_component()
}

// Adds up four-momenta by halves, since a running sum's rounding would grow with their number.
fn total(motions: [Motion]) -> Vec4<F64> {
  match motions {
    [] => Vec4.zero()
    [only] => Vec4.of(only.momentum, only.energy)
    else => total(motions[..motions.size / 2]) + total(motions[motions.size / 2..])
  }
}

// This is README.md's promise, so it has its own copy of the tolerance.
pub spec fn balances(parent: Motion, daughters: [Motion]) -> Bool {
  daughters.size <= 1 << 48 and imbalance(parent, daughters) <= 1e-12 * parent.energy
}

pub fn is_balanced(parent: Motion, daughters: [Motion]) -> Bool {
  claim result == balances(parent, daughters)

  imbalance(parent, daughters) <= tolerance * parent.energy
}
