# Reviews

## 2027-01-06, at 59b819d

One small bug, in where the summary goes. None in the physics, the detector or `--force`.

### Bug: the summary is lost, with exit code 0, if both standard streams go to the `--out` file

    tmp/main examples/mesons.txt B0 -n 3 -o run.txt > run.txt 2>&1

- Right answer: the summary can be read afterwards, or the command fails. Rule 9 of NOTES.md says
  that if it succeeds, the events and the summary were both written, each to its own stream.
- What it did: it exited with 0 and no message. run.txt has the three events, and the summary is
  nowhere. `>> run.txt 2>&1` does the same. The summary does arrive without `2>&1`, or with
  `-o /dev/stdout`.

### For the owner to decide

README.md or NOTES.md allows each of these. I tried them, and each could hurt a user.

1. Should `--force` warn if several lines match? With `decay A 0.3 b g`, `decay A 0.2 b g` and
   `decay A 0.5 g g`, forcing `A -> b g` marks the row that's expected 30%, as the ticket asks. But
   50% of unforced events end that way, so README.md's way to normalize comes out too low for them.
2. Should a run warn when its floats can't hold an invariant mass? For `A -> g g`, with masses of 1
   and 0, the two photons' mass squared is within 0.0002 of 1 at `-p 0,0,1e6`. At `-p 0,0,1e8`, the
   first five events give 0.75, 0, 1.49, 0 and 0.75. Every `mass` field is right.
3. Should seeds outside the safe range be refused? Events 1 to 1,000 of seed 8709371129873690709 are
   events 2 to 1,001 of seed 1, with no warning. Hitting such a pair by chance is very unlikely.
4. Should a table with no final line break get a warning? The sample table, cut off after
   `decay B0      0.0176  D*- pi+`, runs with exit code 0. It gives a channel `B0 -> D*- pi+` that
   its author never wrote, and a stable D*-. The summary does show both.

### What I tried

- 42,000 random tables against a separate model in 200-digit decimals. They had odd names, numbers
  from 1e-60 to 1e25, exact thresholds, zero fractions, cycles, `--force`, lifetimes and a detector.
  The refusals, channels, masses, origins, escapes, counts and "expected" all agreed, and forced runs
  matched cut-down tables to the last digit. The worst imbalance was 1.1e-15.
- The spectra of five decays into three to five daughters, against another method. Proper times.
  Shared events among 607 seeds, and correlations between neighboring seeds and events.
- README.md's samples of a detector and a forced chain, and its weights for a forced pi0.
- Bad numbers, encodings and `--force` texts. A table that's empty, doubled, cut short, piped in or
  replaced during a run, and the program's own output as its table.
- `--out` as a link, a pipe, a standard stream, a full device, the table and another run's `--out`.
  Slow readers, closed streams, each signal sent twice, and a new run after SIGKILL.
- A chain of 30,000 forced decays, 100,000 channels, and 100 daughters. None took over 6 seconds.
