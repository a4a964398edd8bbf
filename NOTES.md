# Notes

## Open questions
- **When should the command say that no channel remains?** It says so before it writes any event,
  whenever a chain from the starting particle could reach such a particle, however rarely. So a run
  never fails on one seed and passes on another, and no sample is biased by dropped events.
- **Is a channel open when its daughters weigh exactly as much as the parent?** They don't outweigh
  it, so it is. The daughters are then at rest in the parent's frame.
- **What of a particle that can decay back to itself,** as in `A -> A gamma`? Its chain might never
  end, so a run that could reach it is refused. So is one that could reach a massless particle with
  an open channel, since that has no rest frame.
- **Must every two seeds give separate samples?** A rare pair of far-apart seeds doesn't: event 1 of
  seed 8709371129873690709 is event 2 of seed 1. Adding the difference of those two to any seed,
  modulo 2^64, shifts its run by one event, and README.md's safe range is worked out from that.
  Mending it would change users' samples, against rule 6, so it's left.
- **Is it enough that the mass has its own field near light speed?** A 1e6 GeV electron is written
  with its right mass, but its E² − p² comes to 0, since 64-bit floats can't tell E from p there. An
  analysis that rebuilds masses from four-momenta would need more digits, computed and written.
- **Are decays into many daughters fast enough?** A million decays take about 10 minutes with 10
  daughters, and over an hour with 20. A faster method would change users' samples, against rule 6.
- **Should Ctrl-C clean up after `--out`?** The old file is kept whole, but the events so far stay
  beside it in a hidden `.NAME.….saving~`, at some 100 MB for each second of the run, until the next
  run with that `--out`. The command could catch the signal and remove that file.

## Rules that must always hold
1. Energy and momentum balance at every decay, within rounding error.
2. Every particle keeps the mass that my table gives it, even near light speed.
3. A channel whose daughters outweigh the parent is never chosen, and no other is ruled out for mass.
4. The channels that remain keep their relative odds. If none remains, I'm told.
5. Every chain goes on until only stable particles are left.
6. The same seed always gives me the same events, in later versions too.
7. Daughters favor no direction in the parent's frame, and fill their phase space evenly.
8. Every decay is independent of the others, in its event and in my run. Different seeds give me
   separate samples, within the range that README.md gives.
9. If the command succeeds, my events and my summary were both written, each to its own stream.

## Other rules
- If all of a particle's open channels have a fraction of 0, no channel remains.
- An event depends on the seed and its own number, so a longer run begins with a shorter one's events.
- Names are case-sensitive. An antiparticle needs its own lines.
- A particle that's declared twice is an error. A channel that's listed twice counts as two.
- The summary lists only the particles that appeared, with all of their channels.
- `--out` replaces its file all at once, and may not name the table.
