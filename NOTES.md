# Notes

## Open questions
- **When should the command say that no channel remains?** It says so before it writes any event,
  whenever a chain from the starting particle could reach such a particle, however rarely. So a run
  never fails on one seed and passes on another, and no sample is biased by dropped events.
- **Is a channel open when its daughters weigh exactly as much as the parent?** They don't outweigh
  it, so it is. The daughters are then at rest in the parent's frame.
- **What of a particle that can decay back to itself,** as in `A -> A gamma`? Its chain might never
  end, so the table is refused. So is an open channel of a massless particle, which has no rest frame.

## Rules that must always hold
1. Energy and momentum balance at every decay, within rounding error.
2. Every particle keeps the mass that my table gives it, even near light speed.
3. A channel whose daughters outweigh the parent is never chosen, and no other is ruled out for mass.
4. The channels that remain keep their relative odds. If none remains, I'm told.
5. Every chain goes on until only stable particles are left.
6. The same seed always gives me the same events.
7. Daughters favor no direction in the parent's frame, and fill their phase space evenly.
