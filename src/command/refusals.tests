// What the command refuses: bad input with exit code 2, and a chain that can't be finished with 1.
import server/scenarios { run_command }
import ../main { refusal, run_table, with_tool }
import ./tables { one_closed, rare_chain, three_particles, toy, two_channels }

test "bad input is refused" with scenarios {
  with_tool(() => {
    expect run_command("x A") == refusal(2, "\"x\": no such file or folder")
    expect run_table("particle A 1\nparticle B x", "A")
      == refusal(2, "t.txt:2: the mass x isn't a number")
    expect run_table(toy, "Q") == refusal(2, "t.txt has no particle named Q")
    expect run_table(toy, "A -p 1,2")
      == refusal(2, "--momentum needs three numbers, as in 0,0,12.5")
    expect run_table(toy, "A -p 1,nan,2") == refusal(2, "--momentum: \"nan\" isn't a number")
    expect run_table(toy, "A -p 0,0,-1e26")
      == refusal(2, "--momentum: \"-1e26\" is larger than 1e25")
    expect run_table(toy, "A -n -1").exit_code == 2
    expect run_command("--help").stdout.contains("usage")
  })
}

test "a second lifetime is a bad table" with scenarios {
  with_tool(() => {
    expect run_table("{two_channels}\nlifetime A 0.455\nlifetime A 0.455", "A")
      == refusal(2, "t.txt:7: A already has a lifetime")
  })
}

test "a detector needs two numbers above 0, within the table's limits" with scenarios {
  table = "{two_channels}\nlifetime a 0"
  with_tool(() => {
    for size in ["", "1", "1,2,3", "1,2,"] {
      expect run_table(table, "A --detector={size}")
        == refusal(2, "--detector needs two numbers, as in 1000,3000")
    }

    for (number, problem) in [
      ("0", "isn't above 0"),
      ("-1", "isn't above 0"),
      ("", "isn't a number"),
      ("inf", "isn't a number"),
      ("2e25", "is larger than 1e25"),
      ("1e-61", "has more than 60 decimal places"),
    ] {
      refused = refusal(2, "--detector: \"{number}\" {problem}")
      expect run_table(table, "A --detector {number},1") == refused
      expect run_table(table, "A --detector 1,{number}") == refused
    }

    expect run_table(table, "A --detector 1e-60,1e25").exit_code == 0
  })
}

test "a detector needs a lifetime line, whether or not the chain can be finished" with scenarios {
  with_tool(() => {
    expect run_table(two_channels, "A --detector 1000,3000")
      == refusal(2, "--detector needs a `lifetime` line, and t.txt has none")
    expect run_table(toy, "stuck --detector 1,1").exit_code == 2
  })
}

test "a bad --force is refused, with its text" with scenarios {
  with_tool(() => {
    expect run_table(rare_chain, "A --force 'A -> a b'")
      == refusal(2, "--force: \"A -> a b\" matches no `decay` line in the table")
    expect run_table(rare_chain, "A --force 'K -> a b' --force 'K -> b b'")
      == refusal(2, "--force: \"K -> b b\" is the second for its parent")

    form = "PARENT -> DAUGHTER DAUGHTER..., with spaces between the words"
    for text in ["A K R", "A->K  R", "-> K R", ""] {
      expect run_table(rare_chain, "A --force '{text}'")
        == refusal(2, "--force: \"{text}\" isn't of the form {form}")
    }

    // It makes no difference that the parent never appears, or that the chain can't be finished.
    expect run_table(toy, "stuck --force 'V -> c c'").exit_code == 2
  })
}

test "if no channel remains, it says so and writes no event" with scenarios {
  message = "no decay channel remains for stuck, whose mass is 1.5\n"
    + "  stuck -> c c: the daughters weigh 2"
  with_tool(() => { expect run_table(toy, "stuck") == refusal(1, message) })
}

test "a dead end is refused before any event, however rare it is" with scenarios {
  table = """
    {three_particles}
    particle stuck 1.5
    decay A 1 a a
    decay A 1e-60 a stuck
    decay stuck 1 a a
    """
  message = "no decay channel remains for stuck, whose mass is 1.5\n"
    + "  stuck -> a a: the daughters weigh 2"
  with_tool(() => { expect run_table(table, "A") == refusal(1, message) })
}

test "a chain that can't be finished is refused, even if it would always escape" with scenarios {
  ending = each("decay b 1 A A", "decay b 1 b g", "decay b 1 g g\ndecay g 1 g g")
  table = "{two_channels}\nparticle g 0\nlifetime A 1e25\n{ending}"
  with_tool(() => {
    without = run_table(table, "A -p 1,2,3")
    expect without.exit_code == 1
    expect run_table(table, "A -p 1,2,3 --detector 1,1") == without
  })
}

test "a forced channel that's closed is refused, if a chain could reach it" with scenarios {
  message = "no decay channel remains for R, whose mass is 4\n"
    + "  R -> K b: another channel is forced\n"
    + "  R -> a a: another channel is forced\n"
    + "  R -> K K: the daughters weigh 6"
  with_tool(() => {
    expect run_table(rare_chain, "A --force 'R -> K K'") == refusal(1, message)

    without_r = run_table(rare_chain, "A -n 5 --force 'A -> a a b'")
    expect without_r.exit_code == 0
    expect run_table(rare_chain, "A -n 5 --force 'A -> a a b' --force 'R -> K K'") == without_r
  })
}

test "a cycle that's forced is refused, though its particle would always escape" with scenarios {
  table = """
    particle A 5
    particle B 5
    particle g 0
    decay A 1 g g
    decay A 0 B g
    decay B 1 A g
    lifetime A 1e25
    """
  message = "a chain might never end, since a particle can decay back to itself: A -> B -> A"
  with_tool(() => {
    expect run_table(table, "A -p 0,0,50 --detector 1,1 --force 'A -> g B'") == refusal(1, message)
  })
}

test "a massless parent is refused, even in a run of no events" with scenarios {
  table = """
    particle A 5
    particle Z 0
    particle g 0
    decay A 1 g g
    decay A 1e-60 Z g
    decay Z 1 g g
    """
  message = "Z is massless, so it has no rest frame to decay in"
  with_tool(() => { expect run_table(table, "A -n 0") == refusal(1, message) })
}

test "a chain that can't be finished is refused before a bad --out is" with scenarios {
  message = "no decay channel remains for A, whose mass is 5\n"
    + "  A -> a a: another channel is forced\n"
    + "  A -> b b: the daughters weigh 6"
  with_tool(() => {
    expect run_table(one_closed, "A --force 'A -> b b' -o ./t.txt") == refusal(1, message)
  })
}
