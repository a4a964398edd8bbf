# Notes

## Rules that must always hold
1. Energy and momentum balance at every decay, within rounding error.
2. Every particle keeps the mass that my table gives it, even near light speed.
3. A channel whose daughters outweigh the parent is never chosen, even if I force it, and no other is
   ruled out for mass.
4. For a particle that I didn't force, the channels that remain keep their relative odds, in every
   generation. If none remains for a particle, forced or not, I'm told.
5. Every chain goes on until only stable particles are left, apart from any that escape my detector.
6. The same table and seed always give me the same events, to the last digit. Later versions do too,
   and as fast.
7. Daughters favor no direction in the parent's frame, and fill their phase space evenly.
8. Every channel, direction and proper time is independent of the others, in its event and in my run.
   Different seeds give me separate samples, within the range that README.md gives.
9. If the command succeeds, my events and my summary were both written, each to its own stream, and
   I can read both, unless I threw them away. With the events on standard output,
   `> run.txt 2> run.txt` counts as throwing them away.
10. A run that I stop leaves nothing of its own behind. After Ctrl-C, SIGTERM, SIGHUP, SIGXCPU, SIGUSR1
    or SIGUSR2, my output file is as it was or complete, with nothing beside it, and a signal that the
    run was started to ignore stays ignored. If it's killed instead, any later run that completes the
    same `--out FILE` removes its hidden file, or carries on if it can't. Cleaning up never harms
    another run, or a file of mine.
11. A particle that appeared never shows as zero per event.
12. Daughters begin exactly where their parent decayed, on its line of flight, and never before it
    was made.
13. With a detector, every decay that's written is inside it, and a particle escapes only if its
    decay would be outside. A detector only removes decays, and changes no energy, momentum or origin
    of what's left.
14. For a given seed, adding or changing lifetimes changes no channel, energy or momentum, to the
    last digit.
15. A forced particle never decays by any other channel. Wherever deleting its other decay lines gives
    events, `--force` gives the same ones for the same seed, to the last digit, whatever the forced
    line's fraction. The summary keeps the unforced "fraction" and "expected", so a forced row and its
    "same daughters" rows add up to the unforced odds of that final state.

## Other rules
- A chain that can't be finished is refused before any event, however rarely it would reach the
  particle at fault, and even if that one would always escape. This goes by the chain as it's forced,
  so `--force` can avoid a dead end or a cycle, such as `A -> A gamma`, or lead to one.
- A channel exactly at its threshold is open, even if that gives a photon no energy.
- If all of a particle's open channels have a fraction of 0, no channel remains, unless I force one.
- A longer run begins with a shorter one's events.
- For a given seed, changing one particle's lifetime changes no other's proper time.
- A bad `--detector` or `--force` exits with 2, even if the chain couldn't be finished either. A
  `--force` is bad even if its parent never appears, and giving the same one twice is bad.
- Names are case-sensitive. An antiparticle needs its own lines.
- A particle that's declared twice is an error. A channel that's listed twice counts as two.
- "same daughters" goes by a line's own daughters, and not by what they decay to.
- The summary lists only the particles that appeared, with all of their channels.
- A run removes killed runs' hidden files before its first event, so they go even if it's then stopped.
