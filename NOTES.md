# Notes

## Open questions
- Should `> run.txt 2> run.txt` be refused when the events go to standard output too, with no `--out`
  or with `-o /dev/stdout`? The shell then has the summary overwrite the first events, and the run
  exits with 0. Rule 9 speaks against that, but a run whose summary arrives is to stay as it is. So
  it counts as throwing those events away, and README.md warns of it.

## Rules that must always hold
1. Energy and momentum balance at every decay, within rounding error.
2. Every particle keeps the mass that my table gives it, even near light speed.
3. A channel whose daughters outweigh the parent is never chosen, even if I force it, and no other is
   ruled out for mass.
4. For a particle that I didn't force, the channels that remain keep their relative odds, in every
   generation. If none remains for a particle, forced or not, I'm told.
5. Every chain goes on until only stable particles are left, apart from any that escape my detector.
6. The same table and seed always give me the same events, to the last digit. Later versions do too,
   and as fast.
7. Daughters favor no direction in the parent's frame, and fill their phase space evenly.
8. Every channel, direction and proper time is independent of the others, in its event and in my run.
   Different seeds give me separate samples, within the range that README.md gives.
9. If the command succeeds, my events and my summary were both written, each to its own stream, and
   I can read both, unless I threw them away.
10. If I stop a run by Ctrl-C, SIGTERM, SIGHUP, SIGXCPU, SIGUSR1 or SIGUSR2, my output file is as it
    was or complete, and nothing else is left beside it. One that it was started to ignore stays
    ignored.
11. A particle that appeared never shows as zero per event.
12. Daughters begin exactly where their parent decayed, on its line of flight, and never before it
    was made.
13. With a detector, every decay that's written is inside it, and a particle escapes only if its
    decay would be outside.
14. For a given seed, adding or changing lifetimes changes no channel, energy or momentum, to the
    last digit. A detector only removes decays, and changes no energy, momentum or origin of what's
    left.
15. A forced particle never decays by any other channel.
16. Wherever deleting a parent's other decay lines gives events, `--force` gives the same ones for the
    same seed, to the last digit. The forced line's fraction makes no difference to them.
17. Forcing changes no "fraction" or "expected" in the summary.
18. A forced row and its "same daughters" rows add up to the unforced odds of that final state.
19. Cleaning up never harms another run, or a file of mine.
20. A run that completes `--out FILE` leaves no hidden file of a run for that FILE that was killed
    before it began, unless it can't remove it. That doesn't fail the run.

## Other rules
- A run is refused before any event if its chain could reach a particle with no channel left, however
  rarely.
- So is a run that could reach a cycle, such as `A -> A gamma`, or a massless particle with an open
  channel.
- A detector lifts neither refusal, even if the particle at fault would always escape.
- Both refusals go by the chain as it's forced. So `--force` can avoid a dead end or a cycle, or lead
  to one. A forced channel that's closed leaves its parent with none, which only matters if the chain
  could reach that parent.
- A channel exactly at its threshold is open, even if that gives a photon no energy.
- If all of a particle's open channels have a fraction of 0, no channel remains, unless I force one.
- An event depends on the seed and its own number, so a longer run begins with a shorter one's events.
- For a given seed, changing one particle's lifetime changes no other's proper time.
- `--detector` with no lifetime line exits with 2, even if the chain couldn't be finished either.
- So does a bad `--force`, even for a parent that never appears. Giving the same one twice is bad.
- Names are case-sensitive. An antiparticle needs its own lines.
- A particle that's declared twice is an error. A channel that's listed twice counts as two.
- "same daughters" goes by a line's own daughters, and not by what they decay to.
- The summary lists only the particles that appeared, with all of their channels.
- `--out` replaces its file all at once, and may not name the table.
- `--out` replaces only that one name of its file, so the summary may go to another hard link of it.
- An `--out` that's a symbolic link to the file that has standard output or error is a stream.
- A stop may take as long as the disk needs to free the hidden file.
- A run removes killed runs' hidden files before its first event, so they go even if it's then stopped.
- A hidden file is known by its exact name, so a file of mine that I give that name is taken for one.
