// These tests run the real main on a simulated machine.
import server/scenarios {
  CommandResult, check_all_or_nothing, read_file, run_command, start_command, write_file,
}

// Every decay of A is at its threshold, so its events can be worked out by hand.
const toy = """
  particle A 4
  particle B 2
  particle c 1
  particle heavy 3
  particle stuck 1.5
  particle V 7
  decay A 0.1 B B
  decay A 0.9 heavy B
  decay B 1 c c
  decay stuck 1 c c
  decay V 0.6 A c
  decay V 0.2 c c c
  """

// Most of the other tables add their decays to one of these sets of particles.
const three_particles = "particle A 5\nparticle a 1\nparticle b 2"
const five_particles = "particle A 10\nparticle K 3\nparticle R 4\nparticle a 1\nparticle b 0.5"
const equal_daughters = "particle A 5\nparticle a 1\nparticle b 1"
const with_photon = "particle A 5\nparticle b 1\nparticle g 0"

const two_channels = "{three_particles}\ndecay A 3 a a\ndecay A 1 a b"
const two_branches = "{five_particles}\ndecay A 1 K R\ndecay K 1 b b\ndecay R 1 a a"
const one_percent = "{equal_daughters}\ndecay A 0.99 a a\ndecay A 0.01 a b"
const repeated_line = "{with_photon}\ndecay A 0.3 b g\ndecay A 0.2 b g\ndecay A 0.5 g g"

// A -> K R is rare enough to need forcing, and R -> K K is closed.
const rare_chain = """
  {five_particles}
  decay A 0.9 R a
  decay A 0.0998 a a b
  decay A 2e-4 K R
  decay K 3 b b
  decay K 1 a b
  decay R 0.6 K b
  decay R 0.4 a a
  decay R 0.1 K K
  """

const golden_table: [u8] = embed "golden/table.txt"
const golden_events: [u8] = embed "golden/events.txt"

// Plays the scene on a machine that starts with these files.
fn with_tool(files: [(Str, [u8])] = [], scene: fn()) {
  // A real machine has this, but the simulated one doesn't by itself.
  var all: List<(Str, [u8])> = [("/dev/stdout", "")]
  all.extend(files)
  scenarios.run(main, autostart: false, files: all, scene)
}

// Saves the table as t.txt, with `ending` after its last line, and runs the command on it.
fn run_table(table: Str, arguments: Str, ending: Str = "\n") -> CommandResult {
  write_file("t.txt", "{table}{ending}")
  run_command("t.txt {arguments}")
}

fn refusal(exit_code: Int, message: Str) -> CommandResult {
  CommandResult { exit_code, stderr: "decay: {message}\n" }
}

test "an event is drawn as a tree, in the laboratory's frame" with scenarios {
  tree = """
    event 1
    A  m=4  E=5  p=(-3, 0, 0)
    ├─ B  m=2  E=2.5  p=(-1.5, 0, 0)
    │  ├─ c  m=1  E=1.25  p=(-0.75, 0, 0)
    │  └─ c  m=1  E=1.25  p=(-0.75, 0, 0)
    └─ B  m=2  E=2.5  p=(-1.5, 0, 0)
       ├─ c  m=1  E=1.25  p=(-0.75, 0, 0)
       └─ c  m=1  E=1.25  p=(-0.75, 0, 0)
    """
  with_tool(() => { expect run_table(toy, "A -p -3,0,0").stdout == "{tree}\n\n" })
}

test "a tree that's written in several pieces arrives whole" with scenarios {
  var table = "particle g 0\nparticle n0 1\n", tree = "n0  m=1  E=1  p=(0, 0, 0)\n"
  for depth in 1..=300 {
    table.add("particle n{depth} 1\ndecay n{depth - 1} 1 g n{depth}\n")
    margin = "   ".repeat(depth - 1)
    tree.add("{margin}├─ g  m=0  E=0  p=(0, 0, 0)\n")
    tree.add("{margin}└─ n{depth}  m=1  E=1  p=(0, 0, 0)\n")
  }

  with_tool(() => {
    expect run_table(table, "n0 -n 2").stdout == "event 1\n{tree}\nevent 2\n{tree}\n"
  })
}

test "an event is written as a line of JSON" with scenarios {
  line = `{"event":1,"particles":[`
    + `{"id":0,"name":"B","parent":null,"daughters":[1,2],"mass":2,"energy":7,"momentum":[2,4,5]},`
    + `{"id":1,"name":"c","parent":0,"daughters":[],"mass":1,"energy":3.5,"momentum":[1,2,2.5]},`
    + `{"id":2,"name":"c","parent":0,"daughters":[],"mass":1,"energy":3.5,"momentum":[1,2,2.5]}]}`
  with_tool(() => {
    expect run_table(toy, "B -p 2,4,5 -f jsonl").stdout == "{line}\n"
  })
}

test "the events can go to a file, but not over the table" with scenarios {
  with_tool(() => {
    expect run_table(toy, "V -n 3 -o events").exit_code == 0
    expect read_file("events") == run_table(toy, "V -n 3").stdout
    expect run_table(toy, "V -o ./t.txt") == refusal(2, "--out would overwrite the table")
    expect read_file("t.txt") == "{toy}\n"
    expect run_table(toy, "V -o missing/events").exit_code == 3
  })
}

test "the summary stays out of the events when --out is standard output" with scenarios {
  with_tool(() => {
    expect run_table(toy, "V -n 3 -f jsonl -o /dev/stdout") == run_table(toy, "V -n 3 -f jsonl")
  })
}

test "whatever fails, a file has all of the events or is as it was" with scenarios {
  files: List<(Str, [u8])> = [("t.txt", toy), ("events", "an earlier run's events\n")]
  with_tool(files, () => check_all_or_nothing("t.txt V -n 3 -o events"))
}

test "the summary counts the particles and the decays" with scenarios {
  summary = """
    10 events of A, seed 1

    particle  count  per event
    A            10     1.0000  decays
    B            20     2.0000  decays
    c            40     4.0000  stable

    channel       fraction  expected  observed  count
    A -> B B           0.1      100%      100%     10
    A -> heavy B       0.9    closed        0%      0
    B -> c c             1      100%      100%     20

    worst four-momentum imbalance: 0 of the parent's energy
    """
  with_tool(() => {
    expect run_table(toy, "A -n 10").stderr == "{summary}\n"
    expect run_table(toy, "A -n 10 -o events") == CommandResult { stdout: "{summary}\n" }
    expect run_table(toy, "A -n 0") == CommandResult { stderr: "0 events of A, seed 1\n" }
  })
}

test "a rare particle's rate isn't shown as zero" with scenarios {
  set_time_limit(120s)
  summary = """
    1,000,000 events of A, seed 1

    particle    count  per event
    A         1000000     1.0000  decays
    a         1999980     2.0000  stable
    b              20  0.0000200  stable

    channel   fraction     expected  observed   count
    A -> a a         1      99.999%   99.999%  999990
    A -> b b   0.00001  0.00099999%    0.001%      10

    worst four-momentum imbalance: 3.6e-16 of the parent's energy
    """
  with_tool(() => {
    expect run_table(
      "{equal_daughters}\ndecay A 1 a a\ndecay A 1e-5 b b",
      "A -n 1000000 -s 1 -o /dev/null",
    ) == CommandResult { stdout: "{summary}\n" }
  })
}

test "a rate of exactly 0.01 has four decimals" with scenarios {
  summary = """
    1,000 events of A, seed 8

    particle  count  per event
    A          1000     1.0000  decays
    a          1990     1.9900  stable
    b            10     0.0100  stable

    channel   fraction  expected  observed  count
    A -> a a      0.99       99%       99%    990
    A -> a b      0.01        1%        1%     10

    worst four-momentum imbalance: 1.8e-16 of the parent's energy
    """
  with_tool(() => {
    expect run_table(one_percent, "A -n 1000 -s 8 -o /dev/null")
      == CommandResult { stdout: "{summary}\n" }
  })
}

test "a rate just under 0.01 has five decimals" with scenarios {
  summary = """
    1,001 events of A, seed 8

    particle  count  per event
    A          1001     1.0000  decays
    a          1992     1.9900  stable
    b            10    0.00999  stable

    channel   fraction  expected  observed  count
    A -> a a      0.99       99%   99.001%    991
    A -> a b      0.01        1%    0.999%     10

    worst four-momentum imbalance: 1.8e-16 of the parent's energy
    """
  with_tool(() => {
    expect run_table(one_percent, "A -n 1001 -s 8 -o /dev/null")
      == CommandResult { stdout: "{summary}\n" }
  })
}

test "the rates' column widens for a very rare particle" with scenarios {
  set_time_limit(120s)
  summary = """
    300,000 events of A, seed 3

    particle   count   per event
    A         300000      1.0000  decays
    a         599998      2.0000  stable
    b              2  0.00000667  stable

    channel   fraction     expected     observed   count
    A -> a a         1      99.999%      99.999%  299998
    A -> a b   0.00001  0.00099999%  0.00066667%       2

    worst four-momentum imbalance: 3.6e-16 of the parent's energy
    """
  with_tool(() => {
    expect run_table(
      "{equal_daughters}\ndecay A 1 a a\ndecay A 1e-5 a b",
      "A -n 300000 -s 3 -o /dev/null",
    ) == CommandResult { stdout: "{summary}\n" }
  })
}

test "the summary's counts are those of the events that were written" with scenarios {
  with_tool(() => {
    result = run_table(toy, "V -n 50")
    count = result.stdout.count("─ A ")
    rows = result.stderr.lines().map(line => line.words().list().join(" "))
    expect rows.has("V -> A c 0.6 75% {2 * count}% {count}")
    expect rows.has("V -> c c c 0.2 25% {100 - 2 * count}% {50 - count}")
  })
}

test "a seed gives the same events, however many more are asked for" with scenarios {
  with_tool(() => {
    first = run_table(toy, "V -n 5 --seed 7")
    expect first.exit_code == 0 and first.stdout.count("event ") == 5
    expect run_table(toy, "V -n 5 --seed 7") == first
    expect run_table(toy, "V -n 9 --seed 7").stdout.starts_with(first.stdout)
    expect run_table(toy, "V -n 5 --seed 8").stdout != first.stdout
  })
}

// The first version wrote these events, which take every open channel. If this fails, users'
// samples have changed (rule 6 in NOTES.md), so mend the code and don't record them again.
test "a known seed gives the events that it always has" with scenarios {
  with_tool(() => {
    result = run_table(golden_table.utf8_lossy(), "A -p 1,-2,30 -n 3 --seed 4")
    expect result.stdout == golden_events.utf8_lossy()
  })
}

// Some seeds are neighbors, and some would be the same without their sign or their upper bits.
test "different seeds share no event" with scenarios {
  seeds = [0, 1, 2, 3, -1, -2, 101, 65_537, 4_294_967_297, Int.max_value(), Int.min_value()]
  with_tool(() => {
    var seen = Set<Text>()
    for seed in seeds {
      for line in run_table(toy, "V -n 200 -f jsonl --seed {seed}").stdout.lines() {
        (_number, particles) = line.cut(',')
        seen.add(particles else "")
      }
    }

    expect seen.size == 200 * seeds.size
  })
}

test "if no channel remains, it says so and writes no event" with scenarios {
  message = "no decay channel remains for stuck, whose mass is 1.5\n"
    + "  stuck -> c c: the daughters weigh 2"
  with_tool(() => { expect run_table(toy, "stuck") == refusal(1, message) })
}

test "a dead end is refused before any event, however rare it is" with scenarios {
  table = """
    {three_particles}
    particle stuck 1.5
    decay A 1 a a
    decay A 1e-60 a stuck
    decay stuck 1 a a
    """
  message = "no decay channel remains for stuck, whose mass is 1.5\n"
    + "  stuck -> a a: the daughters weigh 2"
  with_tool(() => { expect run_table(table, "A") == refusal(1, message) })
}

test "a channel at its threshold is open, even if a photon gets no energy" with scenarios {
  tree = """
    event 1
    A  m=2  E=2  p=(0, 0, 0)
    ├─ a  m=2  E=2  p=(0, 0, 0)
    └─ gamma  m=0  E=0  p=(0, 0, 0)
    """
  with_tool(() => {
    result = run_table("particle A 2\nparticle a 2\nparticle gamma 0\ndecay A 1 a gamma", "A")
    expect result.exit_code == 0 and result.stdout == "{tree}\n\n"
  })
}

test "bad input is refused" with scenarios {
  with_tool(() => {
    expect run_command("x A") == refusal(2, "\"x\": no such file or folder")
    expect run_table("particle A 1\nparticle B x", "A")
      == refusal(2, "t.txt:2: the mass x isn't a number")
    expect run_table(toy, "Q") == refusal(2, "t.txt has no particle named Q")
    expect run_table(toy, "A -p 1,2")
      == refusal(2, "--momentum needs three numbers, as in 0,0,12.5")
    expect run_table(toy, "A -p 1,nan,2") == refusal(2, "--momentum: \"nan\" isn't a number")
    expect run_table(toy, "A -p 0,0,-1e26")
      == refusal(2, "--momentum: \"-1e26\" is larger than 1e25")
    expect run_table(toy, "A -n -1").exit_code == 2
    expect run_command("--help").stdout.contains("usage")
  })
}

test "a reader that goes away ends the tool with 141" with scenarios {
  with_tool([("t.txt", toy)], () => {
    process = start_command("t.txt A")
    process.close_output()
    expect process.wait_for_exit(1m) == 141
  })
}

test "with a lifetime line, JSON has each particle's origin and proper time" with scenarios {
  table = "lifetime A 0\n{two_branches}\nlifetime a 7800  # stable, so unused"
  line = `{"event":1,"particles":[`
    + `{"id":0,"name":"A","parent":null,"daughters":[1,2],"mass":10,"energy":10.677078252031311,`
    + `"momentum":[1,-2,3],`
    + `"origin":[0,0,0,0],"lived":0},`
    + `{"id":1,"name":"K","parent":0,"daughters":[3,4],"mass":3,"energy":3.739186541389569,`
    + `"momentum":[-1.7903081279687179,0.8356536275140136,-1.0382657718815063],`
    + `"origin":[0,0,0,0],"lived":0},`
    + `{"id":2,"name":"R","parent":0,"daughters":[5,6],"mass":4,"energy":6.937891710641743,`
    + `"momentum":[2.790308127968718,-2.835653627514014,4.038265771881506],`
    + `"origin":[0,0,0,0],"lived":0},`
    + `{"id":3,"name":"b","parent":1,"daughters":[],"mass":0.5,"energy":1.1128029118250076,`
    + `"momentum":[-0.03978886030574136,-0.9287516443154312,-0.35237416242279807],`
    + `"origin":[0,0,0,0],"lived":null},`
    + `{"id":4,"name":"b","parent":1,"daughters":[],"mass":0.5,"energy":2.6263836295645615,`
    + `"momentum":[-1.7505192676629768,1.764405271829445,-0.6858916094587084],`
    + `"origin":[0,0,0,0],"lived":null},`
    + `{"id":5,"name":"a","parent":2,"daughters":[],"mass":1,"energy":4.2490176921065546,`
    + `"momentum":[2.3044380850508075,-0.4736807846968576,3.3940157592755584],`
    + `"origin":[0,0,0,0],"lived":null},`
    + `{"id":6,"name":"a","parent":2,"daughters":[],"mass":1,"energy":2.6888740185351887,`
    + `"momentum":[0.48587004291791025,-2.3619728428171562,0.6442500126059478],`
    + `"origin":[0,0,0,0],"lived":null}]}`
  with_tool(() => {
    result = run_table(table, "A -p 1,-2,3 -n 1 -s 1 -f jsonl")
    expect result.exit_code == 0 and result.stdout == "{line}\n"
  })
}

test "a second lifetime is a bad table" with scenarios {
  with_tool(() => {
    expect run_table("{two_channels}\nlifetime A 0.455\nlifetime A 0.455", "A")
      == refusal(2, "t.txt:7: A already has a lifetime")
  })
}

test "a tree marks a particle that escaped, and leaves out its daughters" with scenarios {
  table = "{two_branches}\nlifetime K 1e25"
  trees = """
    event 1
    A  m=10  E=11.180339887498949  p=(0, 0, 5)  origin=(0, 0, 0, 0)  lived=0
    ├─ K  m=3  E=4.938844628824883  p=(3.4511940969926904, 0.6643277752204253, 1.7435923203621573)  origin=(0, 0, 0, 0)  escaped
    └─ R  m=4  E=6.241495258674065  p=(-3.4511940969926904, -0.6643277752204253, 3.2564076796378423)  origin=(0, 0, 0, 0)  lived=0
       ├─ a  m=1  E=4.887856270200063  p=(-3.985306903626973, -0.26459077199416514, 2.6340955801589274)  origin=(0, 0, 0, 0)
       └─ a  m=1  E=1.353638988474001  p=(0.5341128066342828, -0.3997370032262601, 0.6223120994789145)  origin=(0, 0, 0, 0)

    event 2
    A  m=10  E=11.180339887498949  p=(0, 0, 5)  origin=(0, 0, 0, 0)  lived=0
    ├─ K  m=3  E=6.014321941805589  p=(1.7797930086393154, -2.6067050841923947, 4.14843270044583)  origin=(0, 0, 0, 0)  escaped
    └─ R  m=4  E=5.16601794569336  p=(-1.7797930086393154, 2.6067050841923947, 0.8515672995541703)  origin=(0, 0, 0, 0)  lived=0
       ├─ a  m=1  E=3.6000577371398848  p=(-1.5464559912735734, 2.354256785886269, 2.00658031583669)  origin=(0, 0, 0, 0)
       └─ a  m=1  E=1.5659602085534752  p=(-0.2333370173657418, 0.25244829830612525, -1.15501301628252)  origin=(0, 0, 0, 0)
    """
  with_tool(() => {
    result = run_table(table, "A -p 0,0,5 -n 2 -s 7 --detector 1000,3000")
    expect result.exit_code == 0 and result.stdout == "{trees}\n\n"
  })
}

test "JSON says whether each particle escaped, and its ids are still positions" with scenarios {
  table = "{two_branches}\nlifetime K 1e25"
  line = `{"event":1,"particles":[`
    + `{"id":0,"name":"A","parent":null,"daughters":[1,2],"mass":10,"energy":11.180339887498949,`
    + `"momentum":[0,0,5],`
    + `"origin":[0,0,0,0],"lived":0,"escaped":false},`
    + `{"id":1,"name":"K","parent":0,"daughters":[],"mass":3,"energy":4.938844628824883,`
    + `"momentum":[3.4511940969926904,0.6643277752204253,1.7435923203621573],`
    + `"origin":[0,0,0,0],"lived":null,"escaped":true},`
    + `{"id":2,"name":"R","parent":0,"daughters":[3,4],"mass":4,"energy":6.241495258674065,`
    + `"momentum":[-3.4511940969926904,-0.6643277752204253,3.2564076796378423],`
    + `"origin":[0,0,0,0],"lived":0,"escaped":false},`
    + `{"id":3,"name":"a","parent":2,"daughters":[],"mass":1,"energy":4.887856270200063,`
    + `"momentum":[-3.985306903626973,-0.26459077199416514,2.6340955801589274],`
    + `"origin":[0,0,0,0],"lived":null,"escaped":false},`
    + `{"id":4,"name":"a","parent":2,"daughters":[],"mass":1,"energy":1.353638988474001,`
    + `"momentum":[0.5341128066342828,-0.3997370032262601,0.6223120994789145],`
    + `"origin":[0,0,0,0],"lived":null,"escaped":false}]}`
  with_tool(() => {
    result = run_table(table, "A -p 0,0,5 -n 1 -s 7 --detector 1000,3000 -f jsonl")
    expect result.exit_code == 0 and result.stdout == "{line}\n"
  })
}

test "the summary covers only what the detector saw" with scenarios {
  table = """
    particle A 10
    particle K 3
    particle h 7
    particle a 1
    particle b 0.5
    decay A 0.6 K a
    decay A 0.4 K h  # at threshold, so this K is at rest
    decay K 3 b b
    decay K 1 a b b
    decay K 1 h b
    lifetime K 1e25
    lifetime A 1e25
    """
  summary = """
    2,000 events of A, seed 3

    particle  count  per event
    A          2000     1.0000  decays
    K          2000     1.0000  decays, 1202 escaped
    h           798     0.3990  stable
    a          1401     0.7005  stable
    b          1596     0.7980  stable

    channel     fraction  expected  observed  count
    A -> K a         0.6       60%     60.1%   1202
    A -> K h         0.4       40%     39.9%    798
    K -> b b           3       75%   75.063%    599
    K -> a b b         1       25%   24.937%    199
    K -> h b           1    closed        0%      0

    worst four-momentum imbalance: 3.6e-16 of the parent's energy
    """
  with_tool(() => {
    expect run_table(table, "A -p 0,0,0 -n 2000 -s 3 --detector 1,1 -o /dev/null")
      == CommandResult { stdout: "{summary}\n" }
  })
}

test "a particle on the axis stays inside the narrowest detector" with scenarios {
  table = "{two_channels}\nlifetime A 0.455"
  summary = """
    100 events of A, seed 2

    particle  count  per event
    A           100     1.0000  decays
    a           175     1.7500  stable
    b            25     0.2500  stable

    channel   fraction  expected  observed  count
    A -> a a         3       75%       75%     75
    A -> a b         1       25%       25%     25

    worst four-momentum imbalance: 2.8e-16 of the parent's energy
    """
  with_tool(() => {
    expect run_table(table, "A -p 0,0,-50 -n 100 -s 2 --detector 1e-20,1e20 -o /dev/null")
      == CommandResult { stdout: "{summary}\n" }
  })
}

test "the starting particle can escape" with scenarios {
  table = "{two_channels}\nlifetime A 0.455"
  summary = """
    100 events of A, seed 2

    particle  count  per event
    A           100     1.0000  decays, 100 escaped

    channel   fraction  expected  observed  count
    A -> a a         3       75%         -      0
    A -> a b         1       25%         -      0

    worst four-momentum imbalance: 0 of the parent's energy
    """
  with_tool(() => {
    expect run_table(table, "A -p 0,0,-50 -n 100 -s 2 --detector 1e20,1e-20 -o /dev/null")
      == CommandResult { stdout: "{summary}\n" }
  })
}

test "a detector needs a lifetime line, whether or not the chain can be finished" with scenarios {
  with_tool(() => {
    expect run_table(two_channels, "A --detector 1000,3000")
      == refusal(2, "--detector needs a `lifetime` line, and t.txt has none")
    expect run_table(toy, "stuck --detector 1,1").exit_code == 2
  })
}

test "a detector needs two numbers above 0, within the table's limits" with scenarios {
  table = "{two_channels}\nlifetime a 0"
  with_tool(() => {
    for size in ["", "1", "1,2,3", "1,2,"] {
      expect run_table(table, "A --detector={size}")
        == refusal(2, "--detector needs two numbers, as in 1000,3000")
    }

    for (number, problem) in [
      ("0", "isn't above 0"),
      ("-1", "isn't above 0"),
      ("", "isn't a number"),
      ("inf", "isn't a number"),
      ("2e25", "is larger than 1e25"),
      ("1e-61", "has more than 60 decimal places"),
    ] {
      refused = refusal(2, "--detector: \"{number}\" {problem}")
      expect run_table(table, "A --detector {number},1") == refused
      expect run_table(table, "A --detector 1,{number}") == refused
    }

    expect run_table(table, "A --detector 1e-60,1e25").exit_code == 0
  })
}

test "a chain that can't be finished is refused, even if it would always escape" with scenarios {
  ending = each("decay b 1 A A", "decay b 1 b g", "decay b 1 g g\ndecay g 1 g g")
  table = "{two_channels}\nparticle g 0\nlifetime A 1e25\n{ending}"
  with_tool(() => {
    without = run_table(table, "A -p 1,2,3")
    expect without.exit_code == 1
    expect run_table(table, "A -p 1,2,3 --detector 1,1") == without
  })
}

test "a whole chain can be forced, and its daughters are in the table's order" with scenarios {
  trees = """
    event 1
    A  m=10  E=11.180339887498949  p=(0, 0, 5)
    ├─ K  m=3  E=4.938844628824883  p=(3.4511940969926904, 0.6643277752204253, 1.7435923203621573)
    │  ├─ a  m=1  E=4.2049745046317275  p=(3.794509769929885, 0.35597939036279447, 1.4685996269053139)
    │  └─ b  m=0.5  E=0.7338701241931557  p=(-0.3433156729371948, 0.30834838485763083, 0.2749926934568431)
    └─ R  m=4  E=6.241495258674065  p=(-3.4511940969926904, -0.6643277752204253, 3.2564076796378423)
       ├─ K  m=3  E=5.598541778019149  p=(-3.6553807733401102, -0.4843282884293027, 2.9575813684746546)
       │  ├─ a  m=1  E=1.3145462284698446  p=(0.008596087643887973, -0.2859681927999426, 0.8038532744028891)
       │  └─ b  m=0.5  E=4.283995549549304  p=(-3.6639768609839987, -0.19836009562936008, 2.1537280940717656)
       └─ b  m=0.5  E=0.6429534806549162  p=(0.20418667634741938, -0.17999948679112263, 0.2988263111631879)

    event 2
    A  m=10  E=11.180339887498949  p=(0, 0, 5)
    ├─ K  m=3  E=6.014321941805589  p=(1.7797930086393154, -2.6067050841923947, 4.14843270044583)
    │  ├─ a  m=1  E=4.002762421911155  p=(0.7186559741870251, -2.8452672750490167, 2.5318164883270065)
    │  └─ b  m=0.5  E=2.011559519894434  p=(1.0611370344522904, 0.2385621908566219, 1.6166162121188234)
    └─ R  m=4  E=5.16601794569336  p=(-1.7797930086393154, 2.6067050841923947, 0.8515672995541703)
       ├─ K  m=3  E=4.4394142886474866  p=(-1.6630697263331662, 2.4747196861581817, 1.3484660865378655)
       │  ├─ a  m=1  E=1.8526729673858993  p=(-1.5030094347235001, 0.4022057979550626, -0.10765806660882216)
       │  └─ b  m=0.5  E=2.5867413212615866  p=(-0.16006029160966606, 2.072513888203119, 1.4561241531466877)
       └─ b  m=0.5  E=0.726603657045874  p=(-0.11672328230614915, 0.13198539803421305, -0.4968987869836951)
    """
  with_tool(() => {
    result = run_table(
      rare_chain,
      "A -p 0,0,5 -n 2 -s 7 --force 'A -> R K' --force 'R -> K b' --force 'K -> a b'",
    )
    expect result.exit_code == 0 and result.stdout == "{trees}\n\n"
  })
}

test "the summary marks the forced channels, and keeps the table's odds" with scenarios {
  summary = """
    2,000 events of A, seed 3

    particle  count  per event
    A          2000     1.0000  decays
    K          3194     1.5970  decays
    R          2000     1.0000  decays
    a          4806     2.4030  stable
    b          4388     2.1940  stable

    channel     fraction  expected  observed  count
    A -> R a         0.9       90%        0%      0
    A -> a a b    0.0998     9.98%        0%      0
    A -> K R      0.0002     0.02%      100%   2000  forced
    K -> b b           3       75%        0%      0
    K -> a b           1       25%      100%   3194  forced
    R -> K b         0.6       60%     59.7%   1194
    R -> a a         0.4       40%     40.3%    806
    R -> K K         0.1    closed        0%      0

    worst four-momentum imbalance: 4.5e-16 of the parent's energy
    """
  with_tool(() => {
    expect run_table(
      rare_chain,
      "A -p 1,-2,3 -n 2000 -s 3 --force 'K -> a b' --force 'A -> K R' -o /dev/null",
    ) == CommandResult { stdout: "{summary}\n" }
  })
}

test "a channel with a fraction of 0 can be forced" with scenarios {
  table = """
    {two_channels}
    particle X 0.25
    decay A 0 b X X
    """
  summary = """
    100 events of A, seed 2

    particle  count  per event
    A           100     1.0000  decays
    b           100     1.0000  stable
    X           200     2.0000  stable

    channel     fraction  expected  observed  count
    A -> a a           3       75%        0%      0
    A -> a b           1       25%        0%      0
    A -> b X X         0        0%      100%    100  forced

    worst four-momentum imbalance: 1.8e-16 of the parent's energy
    """
  with_tool(() => {
    expect run_table(table, "A -p 0,0,0 -n 100 -s 2 --force 'A -> X b X' -o /dev/null")
      == CommandResult { stdout: "{summary}\n" }
  })
}

test "the first line that matches is forced, and an absent parent changes nothing" with scenarios {
  table = """
    {five_particles}
    particle Z 4
    decay A 1 K K
    decay K 2 a b
    decay K 1 b a b
    decay K 1 a b b
    decay Z 1 a a
    decay Z 1 b b
    """
  summary = """
    500 events of A, seed 5

    particle  count  per event
    A           500     1.0000  decays
    K          1000     2.0000  decays
    a          1000     2.0000  stable
    b          2000     4.0000  stable

    channel     fraction  expected  observed  count
    A -> K K           1      100%      100%    500
    K -> a b           2       50%        0%      0
    K -> b a b         1       25%      100%   1000  forced
    K -> a b b         1       25%        0%      0  same daughters

    worst four-momentum imbalance: 4.4e-16 of the parent's energy
    """
  with_tool(() => {
    expect run_table(
      table,
      "A -p 0,0,50 -n 500 -s 5 --force 'K  ->  a b b' --force 'Z -> b b' -o /dev/null",
    ) == CommandResult { stdout: "{summary}\n" }
  })
}

test "a forced decay has its proper time, and avoids the dead end of another" with scenarios {
  table = """
    {three_particles}
    particle S 1.5
    decay A 3 a S
    decay A 1 a b
    decay S 1 a a
    lifetime A 0.455
    """
  line = `{"event":1,"particles":[`
    + `{"id":0,"name":"A","parent":null,"daughters":[1,2],"mass":5,"energy":7.0710678118654755,`
    + `"momentum":[0,0,5],`
    + `"origin":[0,0,0,0],"lived":0.03797861563012607},`
    + `{"id":1,"name":"a","parent":0,"daughters":[],"mass":1,"energy":1.8672601511076194,`
    + `"momentum":[-1.2112439160746546,0.9084756885182443,0.4407046301752302],`
    + `"origin":[0.0537098733042791,0,0,0.03797861563012607],"lived":null},`
    + `{"id":2,"name":"b","parent":0,"daughters":[],"mass":2,"energy":5.203807660757856,`
    + `"momentum":[1.2112439160746546,-0.9084756885182443,4.55929536982477],`
    + `"origin":[0.0537098733042791,0,0,0.03797861563012607],"lived":null}]}`
  with_tool(() => {
    result = run_table(table, "A -p 0,0,5 -n 1 -s 1 --force 'A -> a b' -f jsonl")
    expect result.exit_code == 0 and result.stdout == "{line}\n"
  })
}

test "a bad --force is refused, with its text" with scenarios {
  with_tool(() => {
    expect run_table(rare_chain, "A --force 'A -> a b'")
      == refusal(2, "--force: \"A -> a b\" matches no `decay` line in the table")
    expect run_table(rare_chain, "A --force 'K -> a b' --force 'K -> b b'")
      == refusal(2, "--force: \"K -> b b\" is the second for its parent")

    form = "PARENT -> DAUGHTER DAUGHTER..., with spaces between the words"
    for text in ["A K R", "A->K  R", "-> K R", ""] {
      expect run_table(rare_chain, "A --force '{text}'")
        == refusal(2, "--force: \"{text}\" isn't of the form {form}")
    }

    // It makes no difference that the parent never appears, or that the chain can't be finished.
    expect run_table(toy, "stuck --force 'V -> c c'").exit_code == 2
  })
}

test "a forced channel that's closed is refused, if a chain could reach it" with scenarios {
  message = "no decay channel remains for R, whose mass is 4\n"
    + "  R -> K b: another channel is forced\n"
    + "  R -> a a: another channel is forced\n"
    + "  R -> K K: the daughters weigh 6"
  with_tool(() => {
    expect run_table(rare_chain, "A --force 'R -> K K'") == refusal(1, message)

    without_r = run_table(rare_chain, "A -n 5 --force 'A -> a a b'")
    expect without_r.exit_code == 0
    expect run_table(rare_chain, "A -n 5 --force 'A -> a a b' --force 'R -> K K'") == without_r
  })
}

test "another line with the forced daughters is marked" with scenarios {
  summary = """
    1,000 events of A, seed 1

    particle  count  per event
    A          1000     1.0000  decays
    b          1000     1.0000  stable
    g          1000     1.0000  stable

    channel   fraction  expected  observed  count
    A -> b g       0.3       30%      100%   1000  forced
    A -> b g       0.2       20%        0%      0  same daughters
    A -> g g       0.5       50%        0%      0

    worst four-momentum imbalance: 3.6e-16 of the parent's energy
    """
  with_tool(() => {
    expect run_table(repeated_line, "A -n 1000 -s 1 --force 'A -> b g' -o /dev/null")
      == CommandResult { stdout: "{summary}\n" }
  })
}

test "the same daughters are marked in any order and at any fraction" with scenarios {
  table = """
    {five_particles}
    decay A 0 b K a
    decay A 4 K a
    decay A 1 a b K
    decay A 2 K a b b
    decay A 3 K b a
    decay A 0 a K b
    decay K 3 a b b
    decay K 1 b a b
    """
  summary = """
    400 events of A, seed 4

    particle  count  per event
    A           400     1.0000  decays
    K           400     1.0000  decays
    a           800     2.0000  stable
    b          1200     3.0000  stable

    channel       fraction  expected  observed  count
    A -> b K a           0        0%      100%    400  forced
    A -> K a             4       40%        0%      0
    A -> a b K           1       10%        0%      0  same daughters
    A -> K a b b         2       20%        0%      0
    A -> K b a           3       30%        0%      0  same daughters
    A -> a K b           0        0%        0%      0  same daughters
    K -> a b b           3       75%     74.5%    298
    K -> b a b           1       25%     25.5%    102

    worst four-momentum imbalance: 3.6e-16 of the parent's energy
    """
  with_tool(() => {
    expect run_table(table, "A -p 0,0,20 -n 400 -s 4 --force 'A -> K a b' -o /dev/null")
      == CommandResult { stdout: "{summary}\n" }
  })
}

test "only a forced channel's own repeats are marked" with scenarios {
  table = """
    {five_particles}
    decay A 1 K K
    decay A 1 a b
    decay A 2 b a
    decay K 5 a b
    decay K 1 a a b
    decay K 1 a b b
    decay K 3 b a
    """
  summary = """
    250 events of A, seed 9

    particle  count  per event
    A           250     1.0000  decays
    K           500     2.0000  decays
    a           500     2.0000  stable
    b           500     2.0000  stable

    channel     fraction  expected  observed  count
    A -> K K           1       25%      100%    250  forced
    A -> a b           1       25%        0%      0
    A -> b a           2       50%        0%      0
    K -> a b           5       50%      100%    500  forced
    K -> a a b         1       10%        0%      0
    K -> a b b         1       10%        0%      0
    K -> b a           3       30%        0%      0  same daughters

    worst four-momentum imbalance: 3.6e-16 of the parent's energy
    """
  with_tool(() => {
    expect run_table(table, "A -n 250 -s 9 --force 'A -> K K' --force 'K -> b a' -o /dev/null")
      == CommandResult { stdout: "{summary}\n" }
  })
}

test "repeats are marked even if every parent escaped" with scenarios {
  table = """
    {five_particles}
    decay A 1 K a
    decay A 3 a K
    decay K 1 a b
    decay K 1 a b
    decay K 2 b b
    lifetime K 1000
    """
  summary = """
    100 events of A, seed 2

    particle  count  per event
    A           100     1.0000  decays
    K           100     1.0000  decays, 100 escaped
    a           100     1.0000  stable

    channel   fraction  expected  observed  count
    A -> K a         1       25%      100%    100  forced
    A -> a K         3       75%        0%      0  same daughters
    K -> a b         1       25%         -      0  forced
    K -> a b         1       25%         -      0  same daughters
    K -> b b         2       50%         -      0

    worst four-momentum imbalance: 4.2e-16 of the parent's energy
    """
  with_tool(() => {
    expect run_table(
      table,
      "A -p 0,0,50 -n 100 -s 2 --detector 1e-20,1e-20 --force 'A -> a K' --force 'K -> a b' -o /dev/null",
    ) == CommandResult { stdout: "{summary}\n" }
  })
}

test "nothing is marked without --force" with scenarios {
  table = """
    {with_photon}
    decay A 0.3 b g
    decay A 0.2 g b
    decay A 0.5 g g
    """
  summary = """
    1,000 events of A, seed 6

    particle  count  per event
    A          1000     1.0000  decays
    b           523     0.5230  stable
    g          1477     1.4770  stable

    channel   fraction  expected  observed  count
    A -> b g       0.3       30%     31.5%    315
    A -> g b       0.2       20%     20.8%    208
    A -> g g       0.5       50%     47.7%    477

    worst four-momentum imbalance: 3.6e-16 of the parent's energy
    """
  with_tool(() => {
    expect run_table(table, "A -n 1000 -s 6 -o /dev/null")
      == CommandResult { stdout: "{summary}\n" }
  })
}

test "a table needs no final line break" with scenarios {
  with_tool(() => {
    without = run_table(two_channels, "A -n 100", ending: "")
    expect read_file("t.txt") is some(table) and table.ends_with("decay A 1 a b")
    expect without.exit_code == 0 and without.stderr.contains("A -> a b")
    expect without == run_table(two_channels, "A -n 100", ending: "\n")
  })
}

test "a table whose name is like a hidden file's is left alone" with scenarios {
  summary = """
    10 events of A, seed 3

    particle  count  per event
    A            10     1.0000  decays
    g            20     2.0000  stable

    channel   fraction  expected  observed  count
    A -> b g       0.3       30%        0%      0
    A -> b g       0.2       20%        0%      0
    A -> g g       0.5       50%      100%     10  forced

    worst four-momentum imbalance: 1.8e-16 of the parent's energy
    """
  with_tool([(".ev.txt.mine-2.saving", repeated_line)], () => {
    expect run_table(toy, "V -n 10 -s 3 -o ev.txt").exit_code == 0
    expect run_command(".ev.txt.mine-2.saving A -n 10 -s 3 --force 'A -> g g' -o ev.txt")
      == CommandResult { stdout: "{summary}\n" }
    expect read_file(".ev.txt.mine-2.saving") == repeated_line
  })
}
