# Reviews

## 2027-01-06, at 59b819d

One small bug, in where the summary goes. None in the physics, the detector or `--force`.

### Bug: the summary is lost, with exit code 0, if both standard streams go to the `--out` file

    tmp/main examples/mesons.txt B0 -n 3 -o run.txt > run.txt 2>&1

- Right answer: the summary can be read afterwards, or the command fails. Rule 9 of NOTES.md says
  that if it succeeds, the events and the summary were both written, each to its own stream.
- What it did: it exited with 0 and no message. run.txt has the three events, and the summary is
  nowhere. `>> run.txt 2>&1` does the same. The summary does arrive without `2>&1`, or with
  `-o /dev/stdout`.

### For the owner to decide

README.md or NOTES.md allows each of these. I tried them, and each could hurt a user.

1. Should `--force` warn if several lines match? With `decay A 0.3 b g`, `decay A 0.2 b g` and
   `decay A 0.5 g g`, forcing `A -> b g` marks the row that's expected 30%, as the ticket asks. But
   50% of unforced events end that way, so README.md's way to normalize comes out too low for them.
2. Should a run warn when its floats can't hold an invariant mass? For `A -> g g`, with masses of 1
   and 0, the two photons' mass squared is within 0.0002 of 1 at `-p 0,0,1e6`. At `-p 0,0,1e8`, the
   first five events give 0.75, 0, 1.49, 0 and 0.75. Every `mass` field is right.
3. Should seeds outside the safe range be refused? Events 1 to 1,000 of seed 8709371129873690709 are
   events 2 to 1,001 of seed 1, with no warning. Hitting such a pair by chance is very unlikely.
4. Should a table with no final line break get a warning? The sample table, cut off after
   `decay B0      0.0176  D*- pi+`, runs with exit code 0. It gives a channel `B0 -> D*- pi+` that
   its author never wrote, and a stable D*-. The summary does show both.

### What I tried

- 42,000 random tables against a separate model in 200-digit decimals. They had odd names, numbers
  from 1e-60 to 1e25, exact thresholds, zero fractions, cycles, `--force`, lifetimes and a detector.
  The refusals, channels, masses, origins, escapes, counts and "expected" all agreed, and forced runs
  matched cut-down tables to the last digit. The worst imbalance was 1.1e-15.
- The spectra of five decays into three to five daughters, against another method. Proper times.
  Shared events among 607 seeds, and correlations between neighboring seeds and events.
- README.md's samples of a detector and a forced chain, and its weights for a forced pi0.
- Bad numbers, encodings and `--force` texts. A table that's empty, doubled, cut short, piped in or
  replaced during a run, and the program's own output as its table.
- `--out` as a link, a pipe, a standard stream, a full device, the table and another run's `--out`.
  Slow readers, closed streams, each signal sent twice, and a new run after SIGKILL.
- A chain of 30,000 forced decays, 100,000 channels, and 100 daughters. None took over 6 seconds.

## 2027-01-07, at b3554ac

One more small bug, in what a killed run leaves. None in the events or the summary's figures. The code
is as it was for the review above, so its bug and questions still stand.

### Bug: running again doesn't remove a killed run's hidden file, if that run overlapped another

This is a job that's submitted twice, and whose second copy is killed after the first has finished.

    tmp/main examples/mesons.txt B0 -n 200000 -o tmp/ev.txt & first=$!
    sleep 0.5
    tmp/main examples/mesons.txt B0 -n 100000000 -o tmp/ev.txt & second=$!
    wait $first; kill -9 $second; wait $second
    tmp/main examples/mesons.txt B0 -n 3 -o tmp/ev.txt
    ls -lA tmp

- Right answer: no hidden file is left. README.md says of the one that SIGKILL leaves, "Remove that
  file yourself, or run again with the same `--out`."
- What it did: the last run exited with 0 and no message, and `.ev.txt.…-2.saving~` was still there,
  at over 100 MB. More runs left it too, even once it was dated 40 days back. After six runs were
  killed at once, a new one removed one of their six files. ev.txt itself is right. With no overlap,
  the hidden file does go.

### For the owner to decide

1. Should SIGXCPU, SIGUSR1 and Ctrl-\ clean up as SIGTERM does? README.md says that other signals
   don't, but batch systems send the first two as well. Under `ulimit -St 2`, the sample table with
   `B0 -n 100000000 -o ev.txt` left a hidden file of 387 MB. Each of the other two left one as well.
2. Is a file that the shell opened an "output file" under rule 10 of NOTES.md? With
   `-o /dev/fd/3 3> ev.txt`, SIGTERM left 94 MB of an unfinished run in ev.txt, with no mark that it's
   unfinished. I took it for a stream, like `> ev.txt`, and so not for a bug.

### What I tried

- The first version, built from be24fd7, against today's. Three seeds, including both extremes, gave
  the same 100,000 events in both formats, and the speed is the same. Memory stays at 2.5 MB.
- Energy spectra against exact formulas, for 3 to 50 massless daughters and for 3 to 16 slow ones, with
  up to a million events. Identical daughters against each other. I saw no bias.
- The time for 6, 20 and 100 daughters, with 35 sets of masses each. The worst was 0.95 s a decay.
- README.md's safe range of seeds, worked out again. Within a billion events, the closest seeds that
  share a stream are 1.2e10 apart.
- README.md's weights for a forced particle that can also escape, against an unforced run.
- The sample table in units from 1e-40 to 1e22 times its own, and with its particle and lifetime lines
  moved about, tabs, CR LF and a byte-order mark. Names such as `-511`, `->` and `B̄⁰`. Some 40 odd
  forms of the options.
- Every mix of ignored and of blocked signals, a stop while suspended, and a stop as an 8 GB file is
  being completed. The output's folder moved or removed in mid-run, a limit on file size, and runs at
  the same time whose `--out` names begin alike.
- Events and a 360 KB summary into pipes, sockets and terminals, blocking or not, that stall for 130
  seconds. A table that stalls as long.
