// The tables that the command's tests share.

// Every decay of A is at its threshold, so its events can be worked out by hand.
pub const toy = """
  particle A 4
  particle B 2
  particle c 1
  particle heavy 3
  particle stuck 1.5
  particle V 7
  decay A 0.1 B B
  decay A 0.9 heavy B
  decay B 1 c c
  decay stuck 1 c c
  decay V 0.6 A c
  decay V 0.2 c c c
  """

// Most of the other tables add their decays to one of these sets of particles.
pub const three_particles = "particle A 5\nparticle a 1\nparticle b 2"
pub const five_particles = "particle A 10\nparticle K 3\nparticle R 4\nparticle a 1\nparticle b 0.5"
pub const equal_daughters = "particle A 5\nparticle a 1\nparticle b 1"
pub const with_photon = "particle A 5\nparticle b 1\nparticle g 0"

pub const two_channels = "{three_particles}\ndecay A 3 a a\ndecay A 1 a b"
pub const one_closed = "particle A 5\nparticle a 1\nparticle b 3\ndecay A 1 a a\ndecay A 1 b b"
pub const two_branches = "{five_particles}\ndecay A 1 K R\ndecay K 1 b b\ndecay R 1 a a"
pub const one_percent = "{equal_daughters}\ndecay A 0.99 a a\ndecay A 0.01 a b"
pub const repeated_line = "{with_photon}\ndecay A 0.3 b g\ndecay A 0.2 b g\ndecay A 0.5 g g"

// A -> K R is rare enough to need forcing, and R -> K K is closed.
pub const rare_chain = """
  {five_particles}
  decay A 0.9 R a
  decay A 0.0998 a a b
  decay A 2e-4 K R
  decay K 3 b b
  decay K 1 a b
  decay R 0.6 K b
  decay R 0.4 a a
  decay R 0.1 K K
  """
