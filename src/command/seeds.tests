// What a seed repeats, and what different seeds don't share.
import server/scenarios
import ../main { run_table, with_tool }
import ./tables { toy }

const golden_table: [u8] = embed "../golden/table.txt"
const golden_events: [u8] = embed "../golden/events.txt"

test "a seed gives the same events, however many more are asked for" with scenarios {
  with_tool(() => {
    first = run_table(toy, "V -n 5 --seed 7")
    expect first.exit_code == 0 and first.stdout.count("event ") == 5
    expect run_table(toy, "V -n 5 --seed 7") == first
    expect run_table(toy, "V -n 9 --seed 7").stdout.starts_with(first.stdout)
    expect run_table(toy, "V -n 5 --seed 8").stdout != first.stdout
  })
}

// The first version wrote these events, which take every open channel. If this fails, users'
// samples have changed (rule 6 in NOTES.md), so mend the code and don't record them again.
test "a known seed gives the events that it always has" with scenarios {
  with_tool(() => {
    result = run_table(golden_table.utf8_lossy(), "A -p 1,-2,30 -n 3 --seed 4")
    expect result.stdout == golden_events.utf8_lossy()
  })
}

// Some seeds are neighbors, and some would be the same without their sign or their upper bits.
test "different seeds share no event" with scenarios {
  seeds = [0, 1, 2, 3, -1, -2, 101, 65_537, 4_294_967_297, Int.max_value(), Int.min_value()]
  with_tool(() => {
    var seen = Set<Text>()
    for seed in seeds {
      for line in run_table(toy, "V -n 200 -f jsonl --seed {seed}").stdout.lines() {
        (_number, particles) = line.cut(',')
        seen.add(particles else "")
      }
    }

    expect seen.size == 200 * seeds.size
  })
}
