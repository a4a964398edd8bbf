// The exponential distribution, which both proper times and phase space are drawn from.
import random { Rng }

// Its mean is 1, and it takes one random number.
pub fn draw(edit rng: Rng) -> F64 {
  (1.0 - rng.float()).ln().abs()  // A minus sign would turn ln 1 into -0.
}
