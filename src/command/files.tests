// The table's file, and where the events and the summary go. The scripts in test/ try real
// streams, signals and hidden files.
import server/scenarios {
  CommandResult, check_all_or_nothing, read_file, run_command, start_command,
}
import ../main { refusal, run_table, with_tool }
import ./tables { one_closed, repeated_line, toy, two_channels }

test "a table needs no final line break" with scenarios {
  with_tool(() => {
    without = run_table(two_channels, "A -n 100", ending: "")
    expect read_file("t.txt") is some(table) and table.ends_with("decay A 1 a b")
    expect without.exit_code == 0 and without.stderr.contains("A -> a b")
    expect without == run_table(two_channels, "A -n 100", ending: "\n")
  })
}

test "a table may have a byte-order mark, CR LF, tabs and its decays first" with scenarios {
  table = "\u{feff}decay A 9 c c\r\ndecay A 1 b c#exactly at threshold\r\n"
    + "particle A 0.3\r\nparticle\tb 1e-1\r\nparticle c .2"
  particles = `"particles":[`
    + `{"id":0,"name":"A","parent":null,"daughters":[1,2],"mass":0.3,"energy":0.3,`
    + `"momentum":[0,0,0]},`
    + `{"id":1,"name":"b","parent":0,"daughters":[],"mass":0.1,"energy":0.1,"momentum":[0,0,0]},`
    + `{"id":2,"name":"c","parent":0,"daughters":[],"mass":0.2,"energy":0.2,"momentum":[0,0,0]}]`
  with_tool(() => {
    result = run_table(table, "A -n 2 -f jsonl -o /dev/stdout", ending: "\r\n")
    expect result.exit_code == 0 and result.stderr.contains("closed")
    expect result.stdout == "\{\"event\":1,{particles}}\n\{\"event\":2,{particles}}\n"
  })
}

test "the events can go to a file, but not over the table" with scenarios {
  with_tool(() => {
    expect run_table(toy, "V -n 3 -o events").exit_code == 0
    expect read_file("events") == run_table(toy, "V -n 3").stdout
    expect run_table(toy, "V -o ./t.txt") == refusal(2, "--out would overwrite the table")
    expect read_file("t.txt") == "{toy}\n"
    expect run_table(toy, "V -o missing/events").exit_code == 3
  })
}

test "a run of no events leaves an empty file, even after a refusal" with scenarios {
  with_tool(() => {
    expect run_table(one_closed, "A -o ./t.txt") == refusal(2, "--out would overwrite the table")
    expect run_command("t.txt A -n 0 -o ev.txt")
      == CommandResult { stdout: "0 events of A, seed 1\n" }
    expect read_file("ev.txt") == ""
  })
}

test "if the events can't be saved, it says why and has no summary" with scenarios {
  message = `couldn't write the events: "missing/ev.txt": no such file or folder`
  with_tool(() => {
    expect run_table(one_closed, "A -o missing/ev.txt") == refusal(3, message)
  })
}

test "the summary stays out of the events when --out is standard output" with scenarios {
  with_tool(() => {
    expect run_table(toy, "V -n 3 -f jsonl -o /dev/stdout") == run_table(toy, "V -n 3 -f jsonl")
  })
}

test "whatever fails, a file has all of the events or is as it was" with scenarios {
  files: List<(Str, [u8])> = [("t.txt", toy), ("events", "an earlier run's events\n")]
  with_tool(files, () => check_all_or_nothing("t.txt V -n 3 -o events"))
}

test "a table whose name is like a hidden file's is left alone" with scenarios {
  summary = """
    10 events of A, seed 3

    particle  count  per event
    A            10     1.0000  decays
    g            20     2.0000  stable

    channel   fraction  expected  observed  count
    A -> b g       0.3       30%        0%      0
    A -> b g       0.2       20%        0%      0
    A -> g g       0.5       50%      100%     10  forced

    worst four-momentum imbalance: 1.8e-16 of the parent's energy
    """
  with_tool([(".ev.txt.mine-2.saving", repeated_line)], () => {
    expect run_table(toy, "V -n 10 -s 3 -o ev.txt").exit_code == 0
    expect run_command(".ev.txt.mine-2.saving A -n 10 -s 3 --force 'A -> g g' -o ev.txt")
      == CommandResult { stdout: "{summary}\n" }
    expect read_file(".ev.txt.mine-2.saving") == repeated_line
  })
}

test "a reader that goes away ends the tool with 141" with scenarios {
  with_tool([("t.txt", toy)], () => {
    process = start_command("t.txt A")
    process.close_output()
    expect process.wait_for_exit(1m) == 141
  })
}
