// How long a particle lives, and how far it gets in that time.
import random { Rng }
import ./exponential
import ./motion { Motion }

// A time and a place in the laboratory, in the lifetimes' unit of length.
pub data Point { ct: F64, x: F64, y: F64, z: F64 }

pub const starting_point = Point { ct: 0.0, x: 0.0, y: 0.0, z: 0.0 }

// It takes one random number even if the mean is 0, so that one particle's lifetime has no effect
// on another's proper time.
pub fn draw_proper_time(mean: F64, edit rng: Rng) -> F64 { mean * exponential.draw(edit rng) }

// This is README.md's formula, so it's kept apart from the code's.
pub spec fn end_of_flight(origin: Point, lived: F64, motion: Motion) -> Point {
  Point {
    ct: origin.ct + lived * (motion.energy / motion.mass),
    x: origin.x + lived * (motion.momentum.x / motion.mass),
    y: origin.y + lived * (motion.momentum.y / motion.mass),
    z: origin.z + lived * (motion.momentum.z / motion.mass),
  }
}

// Returns where a particle that leaves this point is, once it has lived for this proper time.
pub fn Point.after(self, lived: F64, motion: Motion) -> Point {
  require lived >= 0.0, motion.mass > 0.0

  claim identical(result, end_of_flight(self, lived, motion))
  claim not result.ct < @ct

  Point {
    ct: @ct + lived * (motion.energy / motion.mass),
    x: @x + lived * (motion.momentum.x / motion.mass),
    y: @y + lived * (motion.momentum.y / motion.mass),
    z: @z + lived * (motion.momentum.z / motion.mass),
  }
}
