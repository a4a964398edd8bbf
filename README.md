# decay

This command makes simulated particle decays for a physicist to analyze. You give it a table of masses
and decay channels, a starting particle and its momentum. It follows the chain of decays until only
stable particles are left, and writes each such event as a tree, followed by a summary of counts.

It can also say where each decay happens and which particles escape a detector, and it can force a
rare chain. It ignores spin.

## Simulating decays

First build the command, from the top of this project.

    stet build -o tmp/decay

Then write a table. This one is in examples/kaon.txt, and its masses are in GeV. It says that a K0S
decays to two charged pions about 69% of the time, and otherwise to two neutral ones, which each decay
to two photons. A particle with no `decay` line is stable.

    # particle NAME MASS
    particle K0S   0.497611
    particle pi+   0.13957039
    particle pi-   0.13957039
    particle pi0   0.1349768
    particle gamma 0

    # decay PARENT FRACTION DAUGHTER DAUGHTER...
    decay K0S 0.692 pi+ pi-
    decay K0S 0.307 pi0 pi0
    decay pi0 1     gamma gamma

This command simulates two events, each of a K0S that has a momentum of 2 GeV along z.

    tmp/decay examples/kaon.txt K0S --momentum 0,0,2 --events 2 --seed 3

It prints the two events, and then their summary.

    event 1
    K0S  m=0.497611  E=2.060974698369924  p=(0, 0, 2)
    ├─ pi+  m=0.13957039  E=1.257292094442653  p=(-0.012664685294565284, -0.19768539060871476, 1.2337194207231688)
    └─ pi-  m=0.13957039  E=0.8036826039272709  p=(0.012664685294565284, 0.19768539060871476, 0.7662805792768311)

    event 2
    K0S  m=0.497611  E=2.060974698369924  p=(0, 0, 2)
    ├─ pi0  m=0.1349768  E=0.33495555898829366  p=(-0.0565394041183661, -0.10267275542319457, 0.2832632892463639)
    │  ├─ gamma  m=0  E=0.16864968604247654  p=(0.03347836110856958, -0.03314423929360628, 0.16193633113467246)
    │  └─ gamma  m=0  E=0.1663058729458171  p=(-0.09001776522693569, -0.0695285161295883, 0.12132695811169145)
    └─ pi0  m=0.1349768  E=1.7260191393816304  p=(0.0565394041183661, 0.10267275542319457, 1.716736710753636)
       ├─ gamma  m=0  E=1.5353389347826287  p=(0.018741305494541664, 0.11930454033579872, 1.5305818615098905)
       └─ gamma  m=0  E=0.1906802045990014  p=(0.03779809862382444, -0.016631784912604152, 0.18615484924374534)

    2 events of K0S, seed 3

    particle  count  per event
    K0S           2     1.0000  decays
    pi+           1     0.5000  stable
    pi-           1     0.5000  stable
    pi0           2     1.0000  decays
    gamma         4     2.0000  stable

    channel             fraction  expected  observed  count
    K0S -> pi+ pi-         0.692   69.269%       50%      1
    K0S -> pi0 pi0         0.307   30.731%       50%      1
    pi0 -> gamma gamma         1      100%      100%      2

    worst four-momentum imbalance: 1.3e-16 of the parent's energy

Each line of a tree gives a particle's mass, energy and momentum in the laboratory's frame, and its
daughters are below it. In the summary, "fraction" is the table's number, "expected" is the channel's
odds, and "observed" is the share of its parent's decays that took it. A channel whose daughters
outweigh the parent is never taken, and its "expected" reads `closed`.

For a real sample, ask for more events and save them as JSON. This uses a larger table, of B0 decays.

    tmp/decay examples/mesons.txt B0 -p 0,0,50 -n 100000 --seed 7 -f jsonl -o tmp/events.jsonl

| Option | What it does | Default |
|-|-|-|
| `-p`, `--momentum PX,PY,PZ` | It sets the starting particle's momentum. | `0,0,0` |
| `-n`, `--events N` | It sets the number of events. | 1 |
| `-s`, `--seed N` | The same integer gives the same events, so give each independent sample its own. | 1 |
| `--detector R,Z` | It lets particles [escape](#the-detector) from a cylinder of this radius and half-length. | none |
| `--force "PARENT -> DAUGHTER DAUGHTER..."` | It makes every PARENT [take this channel](#forcing-a-chain). Give it once for each parent. | none |
| `-f`, `--format NAME` | Choose `tree` to read the events, or `jsonl` to analyze them. | `tree` |
| `-o`, `--out FILE` | It sends the events to this file. `/dev/null` leaves just the summary. | standard output |

The exit code is 1 if a chain couldn't be finished, as when no channel remains, 2 for a bad table or
option, and 3 if the output couldn't be written.

## What's proved, and what's only tested

The proofs are about events as the program holds them. Reading your table and options, and writing
out the events and the summary, are only tested. So is that a good table gives events at all.

These things are proved of every event that's generated, before any detector.
- No decay has daughters that outweigh the parent, even if you force it.
- A forced particle always decays by its forced channel. Forcing one particle changes nothing else in
  the table. That `--force` picks the line that you named is only tested.
- A particle that isn't forced picks its channel by one random draw, weighted by the table's
  fractions. That draw has each channel that its mass allows, apart from any with a fraction of 0.
  That the draw is fair is only tested.
- Every chain ends in stable particles, and each decay has exactly the daughters of its channel.
- The event is a tree. Every particle but the first comes from one decay, and names that parent.
- Every particle's mass field is its table mass, rounded to a float, at any speed. Its E² − p² is that
  mass squared, to within 2e-15 × E² + 1e-50. That's too loose to tell you the mass once E is some 1e7
  times the mass, or if the mass is below 1e-25.
- The starting particle begins at (0, 0, 0, 0). If the table has lifetimes, every daughter begins
  exactly where its parent's [flight](#flight) ends, as floats give it, and not before its parent was
  made. The size of that rounding is only tested.
- Channels and momenta are drawn first, and adding the proper times and origins changes none of them.
  That they'd be the same with other lifetimes is only tested.

These are proved of what a detector sees of an event, with x² + y² and R² worked out in floats.
- Every decay that's left is inside it. A particle that's left has escaped if, and only if, its decay
  would be outside, and then it has no daughters.
- What's left is a tree from the same starting particle. Each particle keeps its name, energy,
  momentum and origin, and unless it escaped, its channel, proper time and daughters. That the list
  keeps its order, and that `--detector` is applied to every event, are only tested.

These are proved of a run.
- Events are generated in order from 1, with none skipped or repeated. That you get as many as you
  asked for is only tested.
- Each event starts one random stream, from your seed and its own number. No clock or file affects it,
  and a signal can only abandon it. That all of its draws come from that stream is only tested.
- If you're told that a particle has no channel left, it really has none. A starting particle that has
  none left is always refused. For a forced particle, only its forced channel counts.
- A run only succeeds if writing its events and its summary gave no error. That you can then read
  both is only tested.
- There's no summary if writing the events failed.

The balance of energy and momentum isn't proved, but is checked at every decay as the program runs.
Energy and each component of momentum have to balance to within 1e-12 of the parent's energy in the
laboratory, or the program stops. It's proved that every decay in an event has passed this check, but
not that the check will pass, and its sums are only tested. The summary gives the worst case, which is
usually below 1e-15. Once a parent's energy is 1e12 times its mass, the check is too coarse to see the
daughters' sideways motion.

These things are only tested.
- The table and the options are read correctly, and a number is rounded to the nearest float.
- Channels are taken at their odds, in whole events and in every generation.
- Forcing gives the same events as deleting the parent's other lines, whatever the fraction.
- The summary's figures are right, including the "expected" odds that normalize a forced sample, and
  the right rows are marked `same daughters`. A particle that appeared never shows as zero per event.
- Daughters favor no direction, plane or handedness in their parent's frame.
- Boosts and phase space agree with known spectra and angles, and with the method of Raubold and Lynch.
- Proper times are exponential, with the table's means.
- Channels, directions and times are independent, within an event, between events and between seeds.
  A few chosen seeds share no event, and the [safe range of seeds](#seeds) was worked out by hand.
- A seed repeats its events, and known seeds give the first version's, to the last digit.
- A run is refused if its chain could reach a particle with no channel left, a massless parent or a
  cycle. Any other chain gets finished.
- E² − p² is right at the smallest energies too.
- The events and the summary are written as this page says, and go where it says, with its exit codes.
- A signal ends a run as this page says, and a run removes the right hidden files. Both are tried on
  the built program.

The statistical tests have fixed seeds, and mostly 4,000 to 10,000 events. They'd notice a bias of a
few percent, and could miss a smaller one.

## The table

A table has three kinds of line, which may come in any order.

    particle NAME MASS
    decay PARENT FRACTION DAUGHTER DAUGHTER...
    lifetime NAME CTAU

Fractions are relative, and needn't add up to 1. Use any one unit for masses and momenta, with c = 1.
A number may have an exponent, as 1.174e-2 does. It may be up to 1e25, with up to 60 decimal places.
Masses are compared exactly as written, so 0.3 can decay to 0.1 and 0.2.

CTAU is c times the mean proper lifetime, in any one unit of length, as in `lifetime pi0 2.5e-5`,
which is in mm. A particle may have one `lifetime` line, and without it decays where it's made. A
stable particle's lifetime is unused.

A `#` begins a comment, even inside a word. The file is UTF-8, and its lines end in LF or CR LF. Any
other line break, such as CR alone, is refused. The last line needs no line break, so a table that
was cut short is accepted if what's left is valid.

## The events

Each line of `jsonl` is `{"event":1,"particles":[…]}`, and each particle is like this one. An id is a
position in that list, and the starting particle's parent is null.

    {"id":1,"name":"c","parent":0,"daughters":[3,4],"mass":1,"energy":3.5,"momentum":[1,2,2.5]}

Both formats give every digit of a 64-bit float. Near light speed, take the mass from its own field:
E² − p² is only good to about 1e-15 of E², so it says nothing once E is some 1e7 times the mass.

Three or more daughters are spread evenly over Lorentz-invariant phase space, and events are
unweighted. examples/mesons.txt runs at about 100,000 events a second. A decay's cost grows as the
cube of its number of daughters, to a few milliseconds for 20 and about half a second for 100.

## The summary

A particle's "per event" figure has four decimals from 0.01 up, five from 0.001 up, and so on, going
by the figure before it's rounded. So 20 in a million events reads `0.0000200`.

## Seeds

Seeds that are less than 1e10 apart give separate samples, of up to a billion events each. Seeds that
are further apart nearly always do too, but a rare pair gives the same events under other numbers.

## Flight

A point is (ct, x, y, z) in the laboratory, and the starting particle is made at (0, 0, 0, 0). Each
unstable particle draws a proper time s, exponentially distributed with mean CTAU. It decays at its
origin plus s × (E, px, py, pz) / mass, which is the origin of all its daughters. Adding or changing
lifetimes changes none of a seed's channels, energies or momenta.

If the table has any `lifetime` line, each particle in `jsonl` has `"origin":[ct,x,y,z],"lived":s`
after its momentum, with null for s if it didn't decay. Its line in a tree gains
`origin=(ct, x, y, z)`, and `lived=s` if it decayed.

## The detector

`--detector R,Z` is the cylinder x² + y² ≤ R², |z| ≤ Z, in the lifetimes' unit. It needs two numbers
above 0, and a table with a `lifetime` line. A particle that would decay outside it escapes, and is
written with no daughters. A stable particle never escapes. Each particle in `jsonl` ends with
`"escaped":true` or `"escaped":false`, and in a tree an escaped one's line ends with `escaped`.

Each event is the one that you'd get without the detector, less the descendants of escaped particles,
so detectors can be compared event by event. The rest keep their order, and ids are still positions
in the list. The summary covers only what was written. A channel's "observed" is its share of the
particles that did decay, or `-` if none did.

The table in this example has lifetimes in mm. Over a quarter of the K0S leave a detector that's 1 m
across and 2 m long.

    tmp/decay examples/mesons_with_lifetimes.txt B0 -p 0,0,50 -n 100000 --detector 500,1000 -o /dev/null

    100,000 events of B0, seed 1

    particle   count  per event
    B0        100000     1.0000  decays
    …
    K0S         1130     0.0113  decays, 316 escaped
    …
    channel                    fraction  expected  observed   count
    …
    K0S -> pi+ pi-                0.692   69.269%   71.376%     581
    K0S -> pi0 pi0                0.307   30.731%   28.624%     233
    …

## Forcing a chain

`--force "PARENT -> DAUGHTER DAUGHTER..."` makes every PARENT take that channel, wherever it comes in
the chain, even if its fraction is 0. Other particles keep their odds. It names one of the table's
`decay` lines, with spaces between the words. The daughters may be in any order, and are written in
the table's. If several lines match, the first is forced. A `--force` that's malformed, matches no
line or is the second for its parent exits with 2.

A seed gives the same events as it would if you deleted the parent's other `decay` lines. A channel
whose daughters outweigh the parent can't be taken even by force, so the run exits with 1 if its chain
could reach that parent. Forcing a particle that the chain can't reach changes nothing.

This gives 10,000 events of B0 -> J/psi K0S, ending in mu+ mu- pi+ pi-.

    tmp/decay examples/mesons.txt B0 -p 0,0,50 -n 10000 -o tmp/signal.txt \
      --force "B0 -> J/psi K0S" --force "J/psi -> mu+ mu-" --force "K0S -> pi+ pi-"

    10,000 events of B0, seed 1
    …
    channel                    fraction  expected  observed  count
    B0 -> D*- mu+ nu_mu           0.049   72.765%        0%      0
    B0 -> D*- pi+ pi+ pi- pi0    0.0176   26.136%        0%      0
    B0 -> J/psi K0S             0.00045  0.66825%      100%  10000  forced
    B0 -> psi(2S) K0S           0.00029  0.43065%        0%      0
    J/psi -> e+ e-               0.0597   50.042%        0%      0
    J/psi -> mu+ mu-             0.0596   49.958%      100%  10000  forced
    K0S -> pi+ pi-                0.692   69.269%      100%  10000  forced
    K0S -> pi0 pi0                0.307   30.731%        0%      0
    …

"fraction" and "expected" are what they'd be without forcing, while "observed" and the counts cover
what was written. For the chain's real odds, multiply the "expected" of the forced rows:
0.66825% × 49.958% × 69.269% = 0.23%. So this sample stands for 4.3 million unforced events.

If the parent has other lines with the forced daughters, in any order, their rows end with
`same daughters`. Add those rows' "expected" to the forced row's before multiplying. Here the odds of
`A -> b g` are 30% + 20% = 50%.

    A -> b g       0.3       30%      100%   1000  forced
    A -> g b       0.2       20%        0%      0  same daughters
    A -> g g       0.5       50%        0%      0

Take a row's factor once for each time that it's used in the event, so twice for two forced pi0. If
that number varies from event to event, so does the product, which is then each event's own weight.

## Where the output goes

The summary goes to standard error, or to standard output if `--out` sends the events elsewhere.

`--out` replaces its file all at once, and may not name the table. It replaces only that one name, so
the summary may go to another hard link of the file. A symbolic link to the file that has standard
output or error is written as a stream, and nothing is replaced.

If saving the events would replace the file that the summary is going to, as in
`-o run.txt > run.txt 2>&1`, the run exits with 2 before any event, and the message is in that file.
To have both in one file, leave out `-o` and write `> run.txt 2>&1`. Don't write
`> run.txt 2> run.txt`, which has the shell put the summary over the first events.

## Stopping a run

Ctrl-C, SIGTERM, SIGHUP, SIGXCPU, SIGUSR1 or SIGUSR2 ends a run by that same signal, with no summary if
it's unfinished. The `--out` file is as it was, or whole if it had just been completed, and nothing is
left beside it. A signal that the run was started to ignore, as `nohup` does with SIGHUP, stays
ignored. Only Linux's /proc says whether SIGUSR1 and SIGUSR2 are ignored, so on a system without it,
those two leave the hidden file that's described below.

A file that the shell opened, as with `> ev.txt` or `-o /dev/fd/3`, is a stream, and a stop may leave
it unfinished.

With examples/mesons.txt, a run stops within a second, unless the disk needs longer to free the events
so far. That takes as long as `rm` would, which was 0.2 s for 500 MB and 2.4 s for 7.5 GB.

SIGKILL (`kill -9`) can't be caught. It doesn't harm the `--out` file, but it leaves the events so far
beside it, in a hidden `.NAME.….saving~` that grows by 100 MB or more for each second of the run. So
can any other fatal signal, such as Ctrl-\\, a crash or a power cut. Remove that file yourself, or run
again with the same `--out`.

A run that completes `--out FILE` removes the hidden files of all the runs for that FILE that were
killed before it began. It leaves those of runs that are still going, those for other names, and your
own files. It passes over any that it can't remove, and so over all of them if it can't list the folder
or the disk has no locks. A hidden file is known by its exact name, so if you give a file of yours
that very name, it's taken for one.
