// A decay into two daughters, as seen from the parent at rest.
//
// Its formulas take the `release`, which is the parent's mass less the daughters'. Subtracting
// those as floats would lose most of the answer's digits near a threshold.
import math { tau }
import random { Rng }
import vectors { Vec3, vec3 }
import ./motion { Motion }

// The masses of the two daughters.
pub data Pair { first: F64, second: F64 }

pub fn Pair.total(self) -> F64 { @first + @second }

// Returns the size of each daughter's momentum.
pub fn Pair.momentum(self, release: F64) -> F64 {
  require release > 0.0

  outer = release * (release + 2.0 * @total())
  inner = (release + 2.0 * @first) * (release + 2.0 * @second)
  outer.sqrt() * inner.sqrt() / (2.0 * (@total() + release))
}

// Sends the daughters off back to back, in a random direction.
pub fn Pair.split(self, release: F64, edit rng: Rng) -> (Motion, Motion) {
  claim result.0.mass == @first and result.1.mass == @second

  momentum = random_direction(edit rng) * @momentum(release)
  (Motion(@first, momentum), Motion(@second, -momentum))
}

// Returns a unit vector, with every direction equally likely.
pub fn random_direction(edit rng: Rng) -> Vec3<F64> {
  cosine = 2.0 * rng.float() - 1.0
  sine = ((1.0 - cosine) * (1.0 + cosine)).sqrt()
  azimuth = tau * rng.float()
  vec3(sine * azimuth.cos(), sine * azimuth.sin(), cosine)
}
