// The summary's counts and rates, with and without a detector.
import server/scenarios { CommandResult }
import ../main { run_table, with_tool }
import ./tables { equal_daughters, one_percent, toy, two_channels }

test "the summary counts the particles and the decays" with scenarios {
  summary = """
    10 events of A, seed 1

    particle  count  per event
    A            10     1.0000  decays
    B            20     2.0000  decays
    c            40     4.0000  stable

    channel       fraction  expected  observed  count
    A -> B B           0.1      100%      100%     10
    A -> heavy B       0.9    closed        0%      0
    B -> c c             1      100%      100%     20

    worst four-momentum imbalance: 0 of the parent's energy
    """
  with_tool(() => {
    expect run_table(toy, "A -n 10").stderr == "{summary}\n"
    expect run_table(toy, "A -n 10 -o events") == CommandResult { stdout: "{summary}\n" }
    expect run_table(toy, "A -n 0") == CommandResult { stderr: "0 events of A, seed 1\n" }
  })
}

test "the summary's counts are those of the events that were written" with scenarios {
  with_tool(() => {
    result = run_table(toy, "V -n 50")
    count = result.stdout.count("─ A ")
    rows = result.stderr.lines().map(line => line.words().list().join(" "))
    expect rows.has("V -> A c 0.6 75% {2 * count}% {count}")
    expect rows.has("V -> c c c 0.2 25% {100 - 2 * count}% {50 - count}")
  })
}

test "a rare particle's rate isn't shown as zero" with scenarios {
  set_time_limit(120s)
  summary = """
    1,000,000 events of A, seed 1

    particle    count  per event
    A         1000000     1.0000  decays
    a         1999980     2.0000  stable
    b              20  0.0000200  stable

    channel   fraction     expected  observed   count
    A -> a a         1      99.999%   99.999%  999990
    A -> b b   0.00001  0.00099999%    0.001%      10

    worst four-momentum imbalance: 3.6e-16 of the parent's energy
    """
  with_tool(() => {
    expect run_table(
      "{equal_daughters}\ndecay A 1 a a\ndecay A 1e-5 b b",
      "A -n 1000000 -s 1 -o /dev/null",
    ) == CommandResult { stdout: "{summary}\n" }
  })
}

test "a rate of exactly 0.01 has four decimals" with scenarios {
  summary = """
    1,000 events of A, seed 8

    particle  count  per event
    A          1000     1.0000  decays
    a          1990     1.9900  stable
    b            10     0.0100  stable

    channel   fraction  expected  observed  count
    A -> a a      0.99       99%       99%    990
    A -> a b      0.01        1%        1%     10

    worst four-momentum imbalance: 1.8e-16 of the parent's energy
    """
  with_tool(() => {
    expect run_table(one_percent, "A -n 1000 -s 8 -o /dev/null")
      == CommandResult { stdout: "{summary}\n" }
  })
}

test "a rate just under 0.01 has five decimals" with scenarios {
  summary = """
    1,001 events of A, seed 8

    particle  count  per event
    A          1001     1.0000  decays
    a          1992     1.9900  stable
    b            10    0.00999  stable

    channel   fraction  expected  observed  count
    A -> a a      0.99       99%   99.001%    991
    A -> a b      0.01        1%    0.999%     10

    worst four-momentum imbalance: 1.8e-16 of the parent's energy
    """
  with_tool(() => {
    expect run_table(one_percent, "A -n 1001 -s 8 -o /dev/null")
      == CommandResult { stdout: "{summary}\n" }
  })
}

test "the rates' column widens for a very rare particle" with scenarios {
  set_time_limit(120s)
  summary = """
    300,000 events of A, seed 3

    particle   count   per event
    A         300000      1.0000  decays
    a         599998      2.0000  stable
    b              2  0.00000667  stable

    channel   fraction     expected     observed   count
    A -> a a         1      99.999%      99.999%  299998
    A -> a b   0.00001  0.00099999%  0.00066667%       2

    worst four-momentum imbalance: 3.6e-16 of the parent's energy
    """
  with_tool(() => {
    expect run_table(
      "{equal_daughters}\ndecay A 1 a a\ndecay A 1e-5 a b",
      "A -n 300000 -s 3 -o /dev/null",
    ) == CommandResult { stdout: "{summary}\n" }
  })
}

test "the summary covers only what the detector saw" with scenarios {
  table = """
    particle A 10
    particle K 3
    particle h 7
    particle a 1
    particle b 0.5
    decay A 0.6 K a
    decay A 0.4 K h  # at threshold, so this K is at rest
    decay K 3 b b
    decay K 1 a b b
    decay K 1 h b
    lifetime K 1e25
    lifetime A 1e25
    """
  summary = """
    2,000 events of A, seed 3

    particle  count  per event
    A          2000     1.0000  decays
    K          2000     1.0000  decays, 1202 escaped
    h           798     0.3990  stable
    a          1401     0.7005  stable
    b          1596     0.7980  stable

    channel     fraction  expected  observed  count
    A -> K a         0.6       60%     60.1%   1202
    A -> K h         0.4       40%     39.9%    798
    K -> b b           3       75%   75.063%    599
    K -> a b b         1       25%   24.937%    199
    K -> h b           1    closed        0%      0

    worst four-momentum imbalance: 3.6e-16 of the parent's energy
    """
  with_tool(() => {
    expect run_table(table, "A -p 0,0,0 -n 2000 -s 3 --detector 1,1 -o /dev/null")
      == CommandResult { stdout: "{summary}\n" }
  })
}

test "a particle on the axis stays inside the narrowest detector" with scenarios {
  table = "{two_channels}\nlifetime A 0.455"
  summary = """
    100 events of A, seed 2

    particle  count  per event
    A           100     1.0000  decays
    a           175     1.7500  stable
    b            25     0.2500  stable

    channel   fraction  expected  observed  count
    A -> a a         3       75%       75%     75
    A -> a b         1       25%       25%     25

    worst four-momentum imbalance: 2.8e-16 of the parent's energy
    """
  with_tool(() => {
    expect run_table(table, "A -p 0,0,-50 -n 100 -s 2 --detector 1e-20,1e20 -o /dev/null")
      == CommandResult { stdout: "{summary}\n" }
  })
}

test "the starting particle can escape" with scenarios {
  table = "{two_channels}\nlifetime A 0.455"
  summary = """
    100 events of A, seed 2

    particle  count  per event
    A           100     1.0000  decays, 100 escaped

    channel   fraction  expected  observed  count
    A -> a a         3       75%         -      0
    A -> a b         1       25%         -      0

    worst four-momentum imbalance: 0 of the parent's energy
    """
  with_tool(() => {
    expect run_table(table, "A -p 0,0,-50 -n 100 -s 2 --detector 1e20,1e-20 -o /dev/null")
      == CommandResult { stdout: "{summary}\n" }
  })
}
