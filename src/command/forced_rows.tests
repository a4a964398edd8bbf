// The summary's rows for a forced channel, and for other lines with its daughters.
import server/scenarios { CommandResult }
import ../main { run_table, with_tool }
import ./tables { five_particles, rare_chain, repeated_line, two_channels, with_photon }

test "the summary marks the forced channels, and keeps the table's odds" with scenarios {
  summary = """
    2,000 events of A, seed 3

    particle  count  per event
    A          2000     1.0000  decays
    K          3194     1.5970  decays
    R          2000     1.0000  decays
    a          4806     2.4030  stable
    b          4388     2.1940  stable

    channel     fraction  expected  observed  count
    A -> R a         0.9       90%        0%      0
    A -> a a b    0.0998     9.98%        0%      0
    A -> K R      0.0002     0.02%      100%   2000  forced
    K -> b b           3       75%        0%      0
    K -> a b           1       25%      100%   3194  forced
    R -> K b         0.6       60%     59.7%   1194
    R -> a a         0.4       40%     40.3%    806
    R -> K K         0.1    closed        0%      0

    worst four-momentum imbalance: 4.5e-16 of the parent's energy
    """
  with_tool(() => {
    expect run_table(
      rare_chain,
      "A -p 1,-2,3 -n 2000 -s 3 --force 'K -> a b' --force 'A -> K R' -o /dev/null",
    ) == CommandResult { stdout: "{summary}\n" }
  })
}

test "a channel with a fraction of 0 can be forced" with scenarios {
  table = """
    {two_channels}
    particle X 0.25
    decay A 0 b X X
    """
  summary = """
    100 events of A, seed 2

    particle  count  per event
    A           100     1.0000  decays
    b           100     1.0000  stable
    X           200     2.0000  stable

    channel     fraction  expected  observed  count
    A -> a a           3       75%        0%      0
    A -> a b           1       25%        0%      0
    A -> b X X         0        0%      100%    100  forced

    worst four-momentum imbalance: 1.8e-16 of the parent's energy
    """
  with_tool(() => {
    expect run_table(table, "A -p 0,0,0 -n 100 -s 2 --force 'A -> X b X' -o /dev/null")
      == CommandResult { stdout: "{summary}\n" }
  })
}

test "the first line that matches is forced, and an absent parent changes nothing" with scenarios {
  table = """
    {five_particles}
    particle Z 4
    decay A 1 K K
    decay K 2 a b
    decay K 1 b a b
    decay K 1 a b b
    decay Z 1 a a
    decay Z 1 b b
    """
  summary = """
    500 events of A, seed 5

    particle  count  per event
    A           500     1.0000  decays
    K          1000     2.0000  decays
    a          1000     2.0000  stable
    b          2000     4.0000  stable

    channel     fraction  expected  observed  count
    A -> K K           1      100%      100%    500
    K -> a b           2       50%        0%      0
    K -> b a b         1       25%      100%   1000  forced
    K -> a b b         1       25%        0%      0  same daughters

    worst four-momentum imbalance: 4.4e-16 of the parent's energy
    """
  with_tool(() => {
    expect run_table(
      table,
      "A -p 0,0,50 -n 500 -s 5 --force 'K  ->  a b b' --force 'Z -> b b' -o /dev/null",
    ) == CommandResult { stdout: "{summary}\n" }
  })
}

test "another line with the forced daughters is marked" with scenarios {
  summary = """
    1,000 events of A, seed 1

    particle  count  per event
    A          1000     1.0000  decays
    b          1000     1.0000  stable
    g          1000     1.0000  stable

    channel   fraction  expected  observed  count
    A -> b g       0.3       30%      100%   1000  forced
    A -> b g       0.2       20%        0%      0  same daughters
    A -> g g       0.5       50%        0%      0

    worst four-momentum imbalance: 3.6e-16 of the parent's energy
    """
  with_tool(() => {
    expect run_table(repeated_line, "A -n 1000 -s 1 --force 'A -> b g' -o /dev/null")
      == CommandResult { stdout: "{summary}\n" }
  })
}

test "the same daughters are marked in any order and at any fraction" with scenarios {
  table = """
    {five_particles}
    decay A 0 b K a
    decay A 4 K a
    decay A 1 a b K
    decay A 2 K a b b
    decay A 3 K b a
    decay A 0 a K b
    decay K 3 a b b
    decay K 1 b a b
    """
  summary = """
    400 events of A, seed 4

    particle  count  per event
    A           400     1.0000  decays
    K           400     1.0000  decays
    a           800     2.0000  stable
    b          1200     3.0000  stable

    channel       fraction  expected  observed  count
    A -> b K a           0        0%      100%    400  forced
    A -> K a             4       40%        0%      0
    A -> a b K           1       10%        0%      0  same daughters
    A -> K a b b         2       20%        0%      0
    A -> K b a           3       30%        0%      0  same daughters
    A -> a K b           0        0%        0%      0  same daughters
    K -> a b b           3       75%     74.5%    298
    K -> b a b           1       25%     25.5%    102

    worst four-momentum imbalance: 3.6e-16 of the parent's energy
    """
  with_tool(() => {
    expect run_table(table, "A -p 0,0,20 -n 400 -s 4 --force 'A -> K a b' -o /dev/null")
      == CommandResult { stdout: "{summary}\n" }
  })
}

test "only a forced channel's own repeats are marked" with scenarios {
  table = """
    {five_particles}
    decay A 1 K K
    decay A 1 a b
    decay A 2 b a
    decay K 5 a b
    decay K 1 a a b
    decay K 1 a b b
    decay K 3 b a
    """
  summary = """
    250 events of A, seed 9

    particle  count  per event
    A           250     1.0000  decays
    K           500     2.0000  decays
    a           500     2.0000  stable
    b           500     2.0000  stable

    channel     fraction  expected  observed  count
    A -> K K           1       25%      100%    250  forced
    A -> a b           1       25%        0%      0
    A -> b a           2       50%        0%      0
    K -> a b           5       50%      100%    500  forced
    K -> a a b         1       10%        0%      0
    K -> a b b         1       10%        0%      0
    K -> b a           3       30%        0%      0  same daughters

    worst four-momentum imbalance: 3.6e-16 of the parent's energy
    """
  with_tool(() => {
    expect run_table(table, "A -n 250 -s 9 --force 'A -> K K' --force 'K -> b a' -o /dev/null")
      == CommandResult { stdout: "{summary}\n" }
  })
}

test "repeats are marked even if every parent escaped" with scenarios {
  table = """
    {five_particles}
    decay A 1 K a
    decay A 3 a K
    decay K 1 a b
    decay K 1 a b
    decay K 2 b b
    lifetime K 1000
    """
  summary = """
    100 events of A, seed 2

    particle  count  per event
    A           100     1.0000  decays
    K           100     1.0000  decays, 100 escaped
    a           100     1.0000  stable

    channel   fraction  expected  observed  count
    A -> K a         1       25%      100%    100  forced
    A -> a K         3       75%        0%      0  same daughters
    K -> a b         1       25%         -      0  forced
    K -> a b         1       25%         -      0  same daughters
    K -> b b         2       50%         -      0

    worst four-momentum imbalance: 4.2e-16 of the parent's energy
    """
  with_tool(() => {
    expect run_table(
      table,
      "A -p 0,0,50 -n 100 -s 2 --detector 1e-20,1e-20 --force 'A -> a K' --force 'K -> a b' -o /dev/null",
    ) == CommandResult { stdout: "{summary}\n" }
  })
}

test "nothing is marked without --force" with scenarios {
  table = """
    {with_photon}
    decay A 0.3 b g
    decay A 0.2 g b
    decay A 0.5 g g
    """
  summary = """
    1,000 events of A, seed 6

    particle  count  per event
    A          1000     1.0000  decays
    b           523     0.5230  stable
    g          1477     1.4770  stable

    channel   fraction  expected  observed  count
    A -> b g       0.3       30%     31.5%    315
    A -> g b       0.2       20%     20.8%    208
    A -> g g       0.5       50%     47.7%    477

    worst four-momentum imbalance: 3.6e-16 of the parent's energy
    """
  with_tool(() => {
    expect run_table(table, "A -n 1000 -s 6 -o /dev/null")
      == CommandResult { stdout: "{summary}\n" }
  })
}
